// These tests run the real main on a simulated machine.
import server/scenarios { CommandResult, run_command, start_command, write_file }

const rain_clauses: [u8] = embed "../examples/rain.clauses"
const rain_log: [u8] = embed "../examples/rain.csv"
const rain_statement: [u8] = embed "../examples/rain.txt"
const new_year_clauses: [u8] = embed "../examples/new-year.clauses"
const new_year_log: [u8] = embed "../examples/new-year.csv"
const new_year_statement: [u8] = embed "../examples/new-year.txt"
const swell_clauses: [u8] = embed "../examples/swell.clauses"
const swell_log: [u8] = embed "../examples/swell.csv"
const swell_statement: [u8] = embed "../examples/swell.txt"

fn with_files(contract: [u8], log: [u8], scene: fn()) {
  scenarios.run(main, autostart: false, () => {
    write_file("contract", contract)
    write_file("log", log)
    scene()
  })
}

test "the first example's statement" with scenarios {
  with_files(rain_clauses, rain_log, () => {
    expect run_command("contract log") == CommandResult { stdout: rain_statement.utf8_lossy() }
  })
}

test "the statement for a call over Chinese New Year" with scenarios {
  with_files(new_year_clauses, new_year_log, () => {
    expect run_command("contract log") == CommandResult { stdout: new_year_statement.utf8_lossy() }
  })
}

test "the statement for time that counts in part" with scenarios {
  with_files(swell_clauses, swell_log, () => {
    expect run_command("contract log") == CommandResult { stdout: swell_statement.utf8_lossy() }
  })
}

test "a quick ship earns despatch, and one that's just on time pays nothing" with scenarios {
  (end, owed) = each(
    (
      "2027-03-01 07:00",
      "The owner owes USD 13,500.00 in despatch, for 36:00 at USD 9,000.00 per day (clause 11).",
    ),
    (
      "2027-03-02 19:00",
      "The owner owes USD 375.00 in despatch, for 1:00 at USD 9,000.00 per day (clause 11).",
    ),
    ("2027-03-02 20:00", "Nothing is owed."),
  )

  log = "event,from,to\nnotice,2027-03-01 02:00,\nloading,2027-03-01 03:00,{end}\n"
  with_files(rain_clauses, log, () => {
    expect run_command("contract log").stdout.lines().last() == owed
  })
}

// Each rate has its own currency and unit, and the clock runs from 08:00 to the end of loading.
const mixed_rates = """
  moments notice
  periods loading
  clause 1: allow 10 hours
  clause 2: start at notice
  clause 3: stop at end of loading
  clause 4: demurrage SGD 1,250.50 per hour
  clause 5: despatch eur 3 per minute
  """

test "the summary gives the time over or saved, at the contract's own rate" with scenarios {
  (end, balance, owed) = each(
    (
      "19:31",
      "Time over        1:31 (0d 01h 31m)",
      "The charterer owes SGD 1,896.59 in demurrage, for 1:31 at SGD 1,250.50 per hour (clause 4).",
    ),
    ("18:00", "Time saved       0:00 (0d 00h 00m)", "Nothing is owed."),
    (
      "15:53",
      "Time saved    2:07 (0d 02h 07m)",
      "The owner owes EUR 381.00 in despatch, for 2:07 at EUR 3.00 per minute (clause 5).",
    ),
  )

  log = "event,from,to\nnotice,2027-03-01 08:00,\nloading,2027-03-01 09:00,2027-03-01 {end}\n"
  with_files(mixed_rates, log, () => {
    expect run_command("contract log").stdout.ends_with("\n{balance}\n\n{owed}\n")
  })
}

test "a title can't send control characters to the terminal" with scenarios {
  contract = "title \"MV \u{1b}[2J\"\n" + mixed_rates.replace("clause 1", "clause 1 \"\u{1b}[8m\"")
  log = "event,from,to\nnotice,2027-03-01 08:00,\nloading,2027-03-01 09:00,2027-03-01 10:00\n"
  with_files(contract, log, () => {
    stdout = run_command("contract log").stdout
    expect stdout.starts_with("MV \u{fffd}[2J\n") and not stdout.has('\u{1b}')
  })
}

test "a ship that finishes within its notice time gets a note" with scenarios {
  log = "event,from,to\nnotice,2027-03-01 02:00,\nloading,2027-03-01 03:00,2027-03-01 07:00\n"
  with_files(rain_clauses, log, () => {
    lines = run_command("contract log").stdout.lines()
    expect lines.has("Note: the clock stops before it's due to start, so no time counts.")
  })
}

test "a mistake is reported with its file and line, and no statement is printed" with scenarios {
  with_files(rain_clauses, "event,from,to\nrian,2027-03-01 02:00,2027-03-01 03:00\n", () => {
    expect run_command("contract log") == CommandResult {
      exit_code: 1,
      stderr: "laytime: log:2: 'rian' isn't among the contract's moments or periods\n",
    }

    write_file("contract", "\nclause 1: allow 3 weeks")
    expect run_command("contract log") == CommandResult {
      exit_code: 1,
      stderr: "laytime: contract:2: expected 'minutes', 'hours' or 'days', but found 'weeks'\n",
    }
  })
}

test "a bill that can't be worked out is blamed on the contract" with scenarios {
  with_files(mixed_rates, "event,from,to\n", () => {
    expect run_command("contract log") == CommandResult {
      exit_code: 1,
      stderr: "laytime: contract:4: the clock never starts: clause 2 doesn't apply, because the "
        + "log has no 'notice'\n",
    }

    write_file("contract", mixed_rates.replace("1,250.50", "9,000,000,000,000,000"))
    write_file(
      "log",
      "event,from,to\nnotice,2027-03-01 08:00,\nloading,2027-03-01 09:00,2027-03-03 09:00\n",
    )

    expect run_command("contract log")
      == CommandResult { exit_code: 1, stderr: "laytime: contract: the amount owed is too large\n" }
  })
}

test "a missing file or operand exits with 2" with scenarios {
  with_files(rain_clauses, rain_log, () => {
    expect run_command("contract x")
      == CommandResult { exit_code: 2, stderr: "laytime: \"x\": no such file or folder\n" }
    expect run_command("contract").exit_code == 2
  })
}

test "a reader that goes away ends the tool with 141" with scenarios {
  with_files(rain_clauses, rain_log, () => {
    process = start_command("contract log")
    process.close_output()
    expect process.wait_for_exit(1m) == 141
  })
}
