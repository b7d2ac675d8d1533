// Tests the command itself: its examples, its option, its exit codes and what it sends to the
// terminal. The statements for each part of the language are in cases/.
import server/scenarios { CommandResult, run_command, start_command }
import ./cases/helpers { expect_refusal, mixed_rates, rain_clauses, rain_log, with_files }

const rain_statement: [u8] = embed "../examples/rain.txt"
const rain_deductions: [u8] = embed "../examples/rain-deductions.txt"
const new_year_clauses: [u8] = embed "../examples/new-year.clauses"
const new_year_log: [u8] = embed "../examples/new-year.csv"
const new_year_statement: [u8] = embed "../examples/new-year.txt"
const swell_clauses: [u8] = embed "../examples/swell.clauses"
const swell_log: [u8] = embed "../examples/swell.csv"
const swell_statement: [u8] = embed "../examples/swell.txt"

test "the first example's statement" with scenarios {
  with_files(rain_clauses, rain_log, () => {
    expect run_command("contract log") == CommandResult { stdout: rain_statement.utf8_lossy() }
  })
}

test "the first example's deductions, wherever the option is" with scenarios {
  command =
    each("--deductions contract log", "contract --deductions log", "contract log --deductions")
  with_files(rain_clauses, rain_log, () => {
    expect run_command(command) == CommandResult { stdout: rain_deductions.utf8_lossy() }
  })
}

test "the statement for a call over Chinese New Year" with scenarios {
  with_files(new_year_clauses, new_year_log, () => {
    expect run_command("contract log") == CommandResult { stdout: new_year_statement.utf8_lossy() }
  })
}

test "the statement for time that counts in part" with scenarios {
  with_files(swell_clauses, swell_log, () => {
    expect run_command("contract log") == CommandResult { stdout: swell_statement.utf8_lossy() }
  })
}

test "a title can't send control characters to the terminal" with scenarios {
  contract = "title \"MV \u{1b}[2J\"\n" + mixed_rates.replace("clause 1", "clause 1 \"\u{1b}[8m\"")
  log = "event,from,to\nnotice,2027-03-01 08:00,\nloading,2027-03-01 09:00,2027-03-01 10:00\n"
  with_files(contract, log, () => {
    stdout = run_command("contract log").stdout
    expect stdout.starts_with("MV \u{fffd}[2J\n") and not stdout.has('\u{1b}')
  })
}

test "a title that's only shown among the deductions can't send control characters" with scenarios {
  contract = mixed_rates + "\nclause 6 \"\u{1b}[8m\": excuse Sunday"
  log = "event,from,to\nnotice,2027-03-01 08:00,\nloading,2027-03-01 09:00,2027-03-01 10:00\n"
  with_files(contract, log, () => {
    expect run_command("--deductions contract log").stdout
      .lines()
      .has("6 \u{fffd}[8m              0:00")
  })
}

test "a mistake is reported with its file and line, and no statement is printed" with scenarios {
  (contract, message) = each(
    (rain_clauses, "log:2: 'rian' isn't among the contract's moments or periods"),
    (
      "\nclause 1: allow 3 weeks",
      "contract:2: expected 'minutes', 'hours' or 'days', but found 'weeks'",
    ),
  )

  expect_refusal(contract, "event,from,to\nrian,2027-03-01 02:00,2027-03-01 03:00\n", message)
}

test "asking for deductions changes no refusal" with scenarios {
  (contract, log, exit_code) = each(
    ("clause 1: allow 3 weeks", "log", 1),
    (mixed_rates, "contract", 1),
    (mixed_rates, "log", 1),
    (mixed_rates, "missing", 2),
    (mixed_rates, "", 2),
  )

  with_files(contract, "event,from,to\n", () => {
    refusal = run_command("contract {log}")
    expect refusal.exit_code == exit_code
    expect run_command("--deductions contract {log}") == refusal
  })
}

test "a missing file or operand exits with 2" with scenarios {
  with_files(rain_clauses, rain_log, () => {
    expect run_command("contract x")
      == CommandResult { exit_code: 2, stderr: "laytime: \"x\": no such file or folder\n" }
    expect run_command("contract").exit_code == 2
  })
}

test "a reader that goes away ends the tool with 141" with scenarios {
  with_files(rain_clauses, rain_log, () => {
    process = start_command("contract log")
    process.close_output()
    expect process.wait_for_exit(1m) == 141
  })
}
