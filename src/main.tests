// These tests run the real main on a simulated machine.
import server/scenarios { CommandResult, run_command, start_command }
import ./cases/helpers {
  contract_allowing, expect_deductions, expect_rain_statement, expect_refusal, expect_statement,
  rain_clauses, rain_log, with_files,
}

const rain_statement: [u8] = embed "../examples/rain.txt"
const rain_deductions: [u8] = embed "../examples/rain-deductions.txt"
const new_year_clauses: [u8] = embed "../examples/new-year.clauses"
const new_year_log: [u8] = embed "../examples/new-year.csv"
const new_year_statement: [u8] = embed "../examples/new-year.txt"
const swell_clauses: [u8] = embed "../examples/swell.clauses"
const swell_log: [u8] = embed "../examples/swell.csv"
const swell_statement: [u8] = embed "../examples/swell.txt"

test "the first example's statement" with scenarios {
  with_files(rain_clauses, rain_log, () => {
    expect run_command("contract log") == CommandResult { stdout: rain_statement.utf8_lossy() }
  })
}

test "the first example's deductions, wherever the option is" with scenarios {
  command =
    each("--deductions contract log", "contract --deductions log", "contract log --deductions")
  with_files(rain_clauses, rain_log, () => {
    expect run_command(command) == CommandResult { stdout: rain_deductions.utf8_lossy() }
  })
}

test "the statement for a call over Chinese New Year" with scenarios {
  with_files(new_year_clauses, new_year_log, () => {
    expect run_command("contract log") == CommandResult { stdout: new_year_statement.utf8_lossy() }
  })
}

test "the statement for time that counts in part" with scenarios {
  with_files(swell_clauses, swell_log, () => {
    expect run_command("contract log") == CommandResult { stdout: swell_statement.utf8_lossy() }
  })
}

test "a quick ship earns despatch, and one that's just on time pays nothing" with scenarios {
  (end, owed) = each(
    (
      "2027-03-01 07:00",
      "The owner owes USD 13,500.00 in despatch, for 36:00 at USD 9,000.00 per day (clause 11).",
    ),
    (
      "2027-03-02 19:00",
      "The owner owes USD 375.00 in despatch, for 1:00 at USD 9,000.00 per day (clause 11).",
    ),
    ("2027-03-02 20:00", "Nothing is owed."),
  )

  log = "event,from,to\nnotice,2027-03-01 02:00,\nloading,2027-03-01 03:00,{end}\n"
  with_files(rain_clauses, log, () => {
    expect run_command("contract log").stdout.lines().last() == owed
  })
}

// Each rate has its own currency and unit, and the clock runs from 08:00 to the end of loading.
const mixed_rates = """
  moments notice
  periods loading
  clause 1: allow 10 hours
  clause 2: start at notice
  clause 3: stop at end of loading
  clause 4: demurrage SGD 1,250.50 per hour
  clause 5: despatch eur 3 per minute
  """

test "the summary gives the time over or saved, at the contract's own rate" with scenarios {
  (end, balance, owed) = each(
    (
      "19:31",
      "Time over        1:31 (0d 01h 31m)",
      "The charterer owes SGD 1,896.59 in demurrage, for 1:31 at SGD 1,250.50 per hour (clause 4).",
    ),
    ("18:00", "Time saved       0:00 (0d 00h 00m)", "Nothing is owed."),
    (
      "15:53",
      "Time saved    2:07 (0d 02h 07m)",
      "The owner owes EUR 381.00 in despatch, for 2:07 at EUR 3.00 per minute (clause 5).",
    ),
  )

  log = "event,from,to\nnotice,2027-03-01 08:00,\nloading,2027-03-01 09:00,2027-03-01 {end}\n"
  with_files(mixed_rates, log, () => {
    expect run_command("contract log").stdout.ends_with("\n{balance}\n\n{owed}\n")
  })
}

test "a title can't send control characters to the terminal" with scenarios {
  contract = "title \"MV \u{1b}[2J\"\n" + mixed_rates.replace("clause 1", "clause 1 \"\u{1b}[8m\"")
  log = "event,from,to\nnotice,2027-03-01 08:00,\nloading,2027-03-01 09:00,2027-03-01 10:00\n"
  with_files(contract, log, () => {
    stdout = run_command("contract log").stdout
    expect stdout.starts_with("MV \u{fffd}[2J\n") and not stdout.has('\u{1b}')
  })
}

test "a title that's only shown among the deductions can't send control characters" with scenarios {
  contract = mixed_rates + "\nclause 6 \"\u{1b}[8m\": excuse Sunday"
  log = "event,from,to\nnotice,2027-03-01 08:00,\nloading,2027-03-01 09:00,2027-03-01 10:00\n"
  with_files(contract, log, () => {
    expect run_command("--deductions contract log").stdout
      .lines()
      .has("6 \u{fffd}[8m              0:00")
  })
}

test "a ship that finishes within its notice time gets a note" with scenarios {
  log = "event,from,to\nnotice,2027-03-01 02:00,\nloading,2027-03-01 03:00,2027-03-01 07:00\n"
  with_files(rain_clauses, log, () => {
    lines = run_command("contract log").stdout.lines()
    expect lines.has("Note: the clock stops before it's due to start, so no time counts.")
  })
}

test "a mistake is reported with its file and line, and no statement is printed" with scenarios {
  (contract, message) = each(
    (rain_clauses, "log:2: 'rian' isn't among the contract's moments or periods"),
    (
      "\nclause 1: allow 3 weeks",
      "contract:2: expected 'minutes', 'hours' or 'days', but found 'weeks'",
    ),
  )

  expect_refusal(contract, "event,from,to\nrian,2027-03-01 02:00,2027-03-01 03:00\n", message)
}

test "a clock that never starts is blamed on the contract" with scenarios {
  expect_refusal(
    mixed_rates,
    "event,from,to\n",
    "contract:4: the clock never starts: clause 2 doesn't apply, because the log has no 'notice'",
  )
}

test "an amount that's too large is blamed on the contract" with scenarios {
  expect_refusal(
    mixed_rates.replace("1,250.50", "9,000,000,000,000,000"),
    "event,from,to\nnotice,2027-03-01 08:00,\nloading,2027-03-01 09:00,2027-03-03 09:00\n",
    "contract: the amount owed is too large",
  )
}

test "asking for deductions changes no refusal" with scenarios {
  (contract, log, exit_code) = each(
    ("clause 1: allow 3 weeks", "log", 1),
    (mixed_rates, "contract", 1),
    (mixed_rates, "log", 1),
    (mixed_rates, "missing", 2),
    (mixed_rates, "", 2),
  )

  with_files(contract, "event,from,to\n", () => {
    refusal = run_command("contract {log}")
    expect refusal.exit_code == exit_code
    expect run_command("--deductions contract {log}") == refusal
  })
}

test "a missing file or operand exits with 2" with scenarios {
  with_files(rain_clauses, rain_log, () => {
    expect run_command("contract x")
      == CommandResult { exit_code: 2, stderr: "laytime: \"x\": no such file or folder\n" }
    expect run_command("contract").exit_code == 2
  })
}

test "a reader that goes away ends the tool with 141" with scenarios {
  with_files(rain_clauses, rain_log, () => {
    process = start_command("contract log")
    process.close_output()
    expect process.wait_for_exit(1m) == 141
  })
}

test "a storm halves demurrage, and not laytime" with scenarios {
  contract = contract_allowing("36 hours", [
    `clause 8 "Storm": count storm at 50% once the allowance is spent`,
  ])
  log = """
    event,from,to
    notice,2027-03-01 02:00,
    loading,2027-03-01 10:30,2027-03-03 09:45
    storm,2027-03-02 18:00,2027-03-03 01:15
    """
  statement = """
    From                  To                    Length  Share   Counted     Total  Verdict      Clause
    Mon 2027-03-01 02:00  Mon 2027-03-01 08:00    6:00      -         -            not started  6 Notice
    Mon 2027-03-01 08:00  Tue 2027-03-02 20:00   36:00   100%  36:00:00  36:00:00  laytime      5 Laytime
    Tue 2027-03-02 20:00  Wed 2027-03-03 01:15    5:15    50%   2:37:30  38:37:30  demurrage    20 Demurrage; 8 Storm (50%)
    Wed 2027-03-03 01:15  Wed 2027-03-03 09:45    8:30   100%   8:30:00  47:07:30  demurrage    20 Demurrage

    Clock starts     Mon 2027-03-01 08:00       6 Notice
    Allowance spent  Tue 2027-03-02 20:00
    Clock stops      Wed 2027-03-03 09:45       7 Completion
    Time allowed     36:00:00 (1d 12h 00m 00s)  5 Laytime
    Time counted     47:07:30 (1d 23h 07m 30s)
    Time over        11:07:30 (0d 11h 07m 30s)

    The charterer owes USD 8,343.75 in demurrage, for 11:07:30 at USD 18,000.00 per day (clause 20).
    """
  expect_statement(contract, log, statement)
}

test "shares overlap each other and an excuse, and one lapses" with scenarios {
  contract = contract_allowing("24 hours", [
    `clause 8 "Crane": count crane-down at 3/4`,
    `clause 9 "Weather": excuse rain until the allowance is spent`,
    `clause 10 "Swell": count swell at 50% until the allowance is spent`,
  ])
  log = """
    event,from,to
    notice,2027-03-01 02:00,
    loading,2027-03-01 08:00,2027-03-02 20:00
    crane-down,2027-03-01 10:00,2027-03-01 14:00
    crane-down,2027-03-01 11:00,2027-03-01 12:30
    swell,2027-03-01 12:00,2027-03-01 18:00
    rain,2027-03-01 13:00,2027-03-01 15:00
    swell,2027-03-02 12:00,2027-03-02 17:00
    crane-down,2027-03-02 16:00,2027-03-02 18:00
    """
  statement = """
    From                  To                    Length  Share   Counted     Total  Verdict      Clause
    Mon 2027-03-01 02:00  Mon 2027-03-01 08:00    6:00      -         -            not started  6 Notice
    Mon 2027-03-01 08:00  Mon 2027-03-01 10:00    2:00   100%   2:00:00   2:00:00  laytime      5 Laytime
    Mon 2027-03-01 10:00  Mon 2027-03-01 12:00    2:00    3/4   1:30:00   3:30:00  laytime      5 Laytime; 8 Crane (3/4)
    Mon 2027-03-01 12:00  Mon 2027-03-01 13:00    1:00    50%   0:30:00   4:00:00  laytime      5 Laytime; 8 Crane (3/4); 10 Swell (50%)
    Mon 2027-03-01 13:00  Mon 2027-03-01 14:00    1:00      -         -            excused      8 Crane (3/4); 9 Weather; 10 Swell (50%)
    Mon 2027-03-01 14:00  Mon 2027-03-01 15:00    1:00      -         -            excused      9 Weather; 10 Swell (50%)
    Mon 2027-03-01 15:00  Mon 2027-03-01 18:00    3:00    50%   1:30:00   5:30:00  laytime      5 Laytime; 10 Swell (50%)
    Mon 2027-03-01 18:00  Tue 2027-03-02 12:00   18:00   100%  18:00:00  23:30:00  laytime      5 Laytime
    Tue 2027-03-02 12:00  Tue 2027-03-02 13:00    1:00    50%   0:30:00  24:00:00  laytime      5 Laytime; 10 Swell (50%)
    Tue 2027-03-02 13:00  Tue 2027-03-02 16:00    3:00   100%   3:00:00  27:00:00  demurrage    20 Demurrage; 10 Swell (lapsed)
    Tue 2027-03-02 16:00  Tue 2027-03-02 17:00    1:00    3/4   0:45:00  27:45:00  demurrage    20 Demurrage; 8 Crane (3/4); 10 Swell (lapsed)
    Tue 2027-03-02 17:00  Tue 2027-03-02 18:00    1:00    3/4   0:45:00  28:30:00  demurrage    20 Demurrage; 8 Crane (3/4)
    Tue 2027-03-02 18:00  Tue 2027-03-02 20:00    2:00   100%   2:00:00  30:30:00  demurrage    20 Demurrage

    Clock starts     Mon 2027-03-01 08:00       6 Notice
    Allowance spent  Tue 2027-03-02 13:00
    Clock stops      Tue 2027-03-02 20:00       7 Completion
    Time allowed     24:00:00 (1d 00h 00m 00s)  5 Laytime
    Time counted     30:30:00 (1d 06h 30m 00s)
    Time over        6:30:00 (0d 06h 30m 00s)

    The charterer owes USD 4,875.00 in demurrage, for 6:30:00 at USD 18,000.00 per day (clause 20).
    """
  expect_statement(contract, log, statement)
}

test "an excuse begins at the end of the minute that the allowance cuts short" with scenarios {
  contract = contract_allowing("12 hours", [
    `clause 8 "Swell": count swell at 50%`,
    `clause 9 "Weather": excuse rain once the allowance is spent`,
  ])
  log = """
    event,from,to
    notice,2027-03-01 02:00,
    loading,2027-03-01 08:00,2027-03-01 23:00
    swell,2027-03-01 09:00,2027-03-01 10:01
    rain,2027-03-01 20:00,2027-03-01 23:00
    """
  statement = """
    From                  To                    Length  Share   Counted     Total  Verdict      Clause
    Mon 2027-03-01 02:00  Mon 2027-03-01 08:00    6:00      -         -            not started  6 Notice
    Mon 2027-03-01 08:00  Mon 2027-03-01 09:00    1:00   100%   1:00:00   1:00:00  laytime      5 Laytime
    Mon 2027-03-01 09:00  Mon 2027-03-01 10:01    1:01    50%   0:30:30   1:30:30  laytime      5 Laytime; 8 Swell (50%)
    Mon 2027-03-01 10:01  Mon 2027-03-01 20:31   10:30   100%  10:29:30  12:00:00  laytime      5 Laytime
    Mon 2027-03-01 20:31  Mon 2027-03-01 23:00    2:29      -         -            excused      9 Weather

    Clock starts     Mon 2027-03-01 08:00       6 Notice
    Allowance spent  Mon 2027-03-01 20:31
    Clock stops      Mon 2027-03-01 23:00       7 Completion
    Time allowed     12:00:00 (0d 12h 00m 00s)  5 Laytime
    Time counted     12:00:00 (0d 12h 00m 00s)
    Time saved       0:00:00 (0d 00h 00m 00s)

    Note: the allowance runs out in the minute from 2027-03-01 20:30, which counts only 0:00:30.

    Nothing is owed.
    """
  expect_statement(contract, log, statement)
}

test "the allowance cuts short a minute that counts in part" with scenarios {
  contract = contract_allowing(
    "10 hours",
    [
      `clause 8 "Crane": count crane-down at 2/3 until the allowance is spent`,
      `clause 9 "Swell": count swell at 25%`,
    ],
    demurrage: "USD 25,000 per day",
  )
  log = """
    event,from,to
    notice,2027-03-01 02:00,
    loading,2027-03-01 08:00,2027-03-02 02:00
    swell,2027-03-01 08:00,2027-03-01 08:07
    crane-down,2027-03-01 16:00,2027-03-01 22:00
    swell,2027-03-02 01:00,2027-03-02 03:00
    """
  statement = """
    From                  To                    Length  Share  Counted     Total  Verdict      Clause
    Mon 2027-03-01 02:00  Mon 2027-03-01 08:00    6:00      -        -            not started  6 Notice
    Mon 2027-03-01 08:00  Mon 2027-03-01 08:07    0:07    25%  0:01:45   0:01:45  laytime      5 Laytime; 9 Swell (25%)
    Mon 2027-03-01 08:07  Mon 2027-03-01 16:00    7:53   100%  7:53:00   7:54:45  laytime      5 Laytime
    Mon 2027-03-01 16:00  Mon 2027-03-01 19:08    3:08    2/3  2:05:15  10:00:00  laytime      5 Laytime; 8 Crane (2/3)
    Mon 2027-03-01 19:08  Mon 2027-03-01 22:00    2:52   100%  2:52:00  12:52:00  demurrage    20 Demurrage; 8 Crane (lapsed)
    Mon 2027-03-01 22:00  Tue 2027-03-02 01:00    3:00   100%  3:00:00  15:52:00  demurrage    20 Demurrage
    Tue 2027-03-02 01:00  Tue 2027-03-02 02:00    1:00    25%  0:15:00  16:07:00  demurrage    20 Demurrage; 9 Swell (25%)
    Tue 2027-03-02 02:00  Tue 2027-03-02 03:00    1:00      -        -            stopped      7 Completion

    Clock starts     Mon 2027-03-01 08:00       6 Notice
    Allowance spent  Mon 2027-03-01 19:08
    Clock stops      Tue 2027-03-02 02:00       7 Completion
    Time allowed     10:00:00 (0d 10h 00m 00s)  5 Laytime
    Time counted     16:07:00 (0d 16h 07m 00s)
    Time over        6:07:00 (0d 06h 07m 00s)

    Note: the allowance runs out in the minute from 2027-03-01 19:07, which counts only 0:00:35.

    The charterer owes USD 6,371.53 in demurrage, for 6:07:00 at USD 25,000.00 per day (clause 20).
    """
  expect_statement(contract, log, statement)
}

test "of equal shares the first written is shown, and despatch is to the second" with scenarios {
  contract = contract_allowing(
    "36 hours",
    [
      `clause 8 "Swell": count swell lasting at least 30 minutes at 1/2`,
      `clause 9 "Shifting": count shifting at 50%`,
      `clause 21 "Despatch": despatch USD 9,250 per day`,
    ],
    demurrage: "USD 18,500 per day",
  )
  log = """
    event,from,to
    notice,2027-03-01 02:00,
    shifting,2027-03-01 07:00,2027-03-01 09:00
    swell,2027-03-01 08:30,2027-03-01 09:45
    loading,2027-03-01 10:00,2027-03-02 10:00
    swell,2027-03-01 15:00,2027-03-01 15:20
    """
  statement = """
    From                  To                    Length  Share   Counted     Total  Verdict      Clause
    Mon 2027-03-01 02:00  Mon 2027-03-01 08:00    6:00      -         -            not started  6 Notice
    Mon 2027-03-01 08:00  Mon 2027-03-01 08:30    0:30    50%   0:15:00   0:15:00  laytime      5 Laytime; 9 Shifting (50%)
    Mon 2027-03-01 08:30  Mon 2027-03-01 09:00    0:30    1/2   0:15:00   0:30:00  laytime      5 Laytime; 8 Swell (1/2); 9 Shifting (50%)
    Mon 2027-03-01 09:00  Mon 2027-03-01 09:45    0:45    1/2   0:22:30   0:52:30  laytime      5 Laytime; 8 Swell (1/2)
    Mon 2027-03-01 09:45  Tue 2027-03-02 10:00   24:15   100%  24:15:00  25:07:30  laytime      5 Laytime

    Clock starts  Mon 2027-03-01 08:00       6 Notice
    Clock stops   Tue 2027-03-02 10:00       7 Completion
    Time allowed  36:00:00 (1d 12h 00m 00s)  5 Laytime
    Time counted  25:07:30 (1d 01h 07m 30s)
    Time saved    10:52:30 (0d 10h 52m 30s)

    The owner owes USD 4,191.41 in despatch, for 10:52:30 at USD 9,250.00 per day (clause 21).
    """
  expect_statement(contract, log, statement)
}

test "an event can still be named count, and then there are no shares or seconds" with scenarios {
  contract = contract_allowing("24 hours", ["periods count", `clause 8 "Tally": excuse count`])
  log = """
    event,from,to
    notice,2027-03-01 02:00,
    loading,2027-03-01 08:00,2027-03-02 12:00
    count,2027-03-01 12:00,2027-03-01 13:30
    """
  statement = """
    From                  To                    Length  Counted  Total  Verdict      Clause
    Mon 2027-03-01 02:00  Mon 2027-03-01 08:00    6:00        -         not started  6 Notice
    Mon 2027-03-01 08:00  Mon 2027-03-01 12:00    4:00     4:00   4:00  laytime      5 Laytime
    Mon 2027-03-01 12:00  Mon 2027-03-01 13:30    1:30        -         excused      8 Tally
    Mon 2027-03-01 13:30  Tue 2027-03-02 09:30   20:00    20:00  24:00  laytime      5 Laytime
    Tue 2027-03-02 09:30  Tue 2027-03-02 12:00    2:30     2:30  26:30  demurrage    20 Demurrage

    Clock starts     Mon 2027-03-01 08:00  6 Notice
    Allowance spent  Tue 2027-03-02 09:30
    Clock stops      Tue 2027-03-02 12:00  7 Completion
    Time allowed     24:00 (1d 00h 00m)    5 Laytime
    Time counted     26:30 (1d 02h 30m)
    Time over        2:30 (0d 02h 30m)

    The charterer owes USD 1,875.00 in demurrage, for 2:30 at USD 18,000.00 per day (clause 20).
    """
  expect_statement(contract, log, statement)
}

test "a share that can't be counted is refused with its line" with scenarios {
  share = each("1/7", "100%")
  contract = contract_allowing("36 hours", ["clause 8 \"Swell\": count swell at {share}"])
  log = """
    event,from,to
    notice,2027-03-01 02:00,
    loading,2027-03-01 10:00,2027-03-02 10:00
    """
  message = "contract:6: {share} of a minute isn't a whole number of seconds from 1 to 59"
  expect_refusal(contract, log, message)
}

test "an excuse's deduction adds up its spells" with scenarios {
  contract = contract_allowing("36 hours", [
    `clause 8 "Weather": excuse rain until the allowance is spent`,
    `clause 9 "Breakdown": excuse breakdown`,
  ])
  log = """
    event,from,to
    notice,2027-03-01 02:00,
    loading,2027-03-01 10:30,2027-03-03 09:45
    rain,2027-03-01 15:00,2027-03-01 17:00
    breakdown,2027-03-02 09:00,2027-03-02 11:30
    rain,2027-03-02 14:00,2027-03-02 15:00
    """
  above = """
    From                  To                    Length  Counted  Total  Verdict      Clause
    Mon 2027-03-01 02:00  Mon 2027-03-01 08:00    6:00        -         not started  6 Notice
    Mon 2027-03-01 08:00  Mon 2027-03-01 15:00    7:00     7:00   7:00  laytime      5 Laytime
    Mon 2027-03-01 15:00  Mon 2027-03-01 17:00    2:00        -         excused      8 Weather
    Mon 2027-03-01 17:00  Tue 2027-03-02 09:00   16:00    16:00  23:00  laytime      5 Laytime
    Tue 2027-03-02 09:00  Tue 2027-03-02 11:30    2:30        -         excused      9 Breakdown
    Tue 2027-03-02 11:30  Tue 2027-03-02 14:00    2:30     2:30  25:30  laytime      5 Laytime
    Tue 2027-03-02 14:00  Tue 2027-03-02 15:00    1:00        -         excused      8 Weather
    Tue 2027-03-02 15:00  Wed 2027-03-03 01:30   10:30    10:30  36:00  laytime      5 Laytime
    Wed 2027-03-03 01:30  Wed 2027-03-03 09:45    8:15     8:15  44:15  demurrage    20 Demurrage

    Clock starts     Mon 2027-03-01 08:00  6 Notice
    Allowance spent  Wed 2027-03-03 01:30
    Clock stops      Wed 2027-03-03 09:45  7 Completion
    Time allowed     36:00 (1d 12h 00m)    5 Laytime
    Time counted     44:15 (1d 20h 15m)
    Time over        8:15 (0d 08h 15m)
    """
  deductions = """
    Clause          Deducted
    8 Weather           3:00
    9 Breakdown         2:30
    Total deducted      5:30
    """
  below = """
    The charterer owes USD 6,187.50 in demurrage, for 8:15 at USD 18,000.00 per day (clause 20).
    """
  expect_deductions(contract, log, above, deductions, below)
}

test "nothing is deducted off the clock, or once a clause has lapsed" with scenarios {
  contract = contract_allowing("10 hours", [
    `clause 8 "Weather": excuse rain until the allowance is spent`,
    "clause 9: excuse strike",
  ])
  log = """
    event,from,to
    notice,2027-03-01 02:00,
    loading,2027-03-01 08:00,2027-03-02 02:00
    rain,2027-03-01 07:00,2027-03-01 09:30
    rain,2027-03-01 21:00,2027-03-01 23:00
    strike,2027-03-02 02:00,2027-03-02 04:00
    """
  above = """
    From                  To                    Length  Counted  Total  Verdict      Clause
    Mon 2027-03-01 02:00  Mon 2027-03-01 08:00    6:00        -         not started  6 Notice
    Mon 2027-03-01 08:00  Mon 2027-03-01 09:30    1:30        -         excused      8 Weather
    Mon 2027-03-01 09:30  Mon 2027-03-01 19:30   10:00    10:00  10:00  laytime      5 Laytime
    Mon 2027-03-01 19:30  Mon 2027-03-01 21:00    1:30     1:30  11:30  demurrage    20 Demurrage
    Mon 2027-03-01 21:00  Mon 2027-03-01 23:00    2:00     2:00  13:30  demurrage    20 Demurrage; 8 Weather (lapsed)
    Mon 2027-03-01 23:00  Tue 2027-03-02 02:00    3:00     3:00  16:30  demurrage    20 Demurrage
    Tue 2027-03-02 02:00  Tue 2027-03-02 04:00    2:00        -         stopped      7 Completion

    Clock starts     Mon 2027-03-01 08:00  6 Notice
    Allowance spent  Mon 2027-03-01 19:30
    Clock stops      Tue 2027-03-02 02:00  7 Completion
    Time allowed     10:00 (0d 10h 00m)    5 Laytime
    Time counted     16:30 (0d 16h 30m)
    Time over        6:30 (0d 06h 30m)
    """
  deductions = """
    Clause          Deducted
    8 Weather           1:30
    9                   0:00
    Total deducted      1:30
    """
  below = """
    The charterer owes USD 4,875.00 in demurrage, for 6:30 at USD 18,000.00 per day (clause 20).
    """
  expect_deductions(contract, log, above, deductions, below)
}

test "a count clause is cited with its share, and deducts the rest" with scenarios {
  contract = contract_allowing("10 hours", [
    `clause 8 "Crane": count crane-down at 3/4`,
    `clause 9 "Breakdown": excuse breakdown`,
    `clause 10 "Storm": count storm at 50% once the allowance is spent`,
  ])
  log = """
    event,from,to
    notice,2027-03-01 02:00,
    loading,2027-03-01 08:00,2027-03-02 02:00
    crane-down,2027-03-01 10:00,2027-03-01 11:00
    breakdown,2027-03-01 13:00,2027-03-01 13:45
    storm,2027-03-01 18:00,2027-03-01 21:15
    """
  above = """
    From                  To                    Length  Share  Counted     Total  Verdict      Clause
    Mon 2027-03-01 02:00  Mon 2027-03-01 08:00    6:00      -        -            not started  6 Notice
    Mon 2027-03-01 08:00  Mon 2027-03-01 10:00    2:00   100%  2:00:00   2:00:00  laytime      5 Laytime
    Mon 2027-03-01 10:00  Mon 2027-03-01 11:00    1:00    3/4  0:45:00   2:45:00  laytime      5 Laytime; 8 Crane (3/4)
    Mon 2027-03-01 11:00  Mon 2027-03-01 13:00    2:00   100%  2:00:00   4:45:00  laytime      5 Laytime
    Mon 2027-03-01 13:00  Mon 2027-03-01 13:45    0:45      -        -            excused      9 Breakdown
    Mon 2027-03-01 13:45  Mon 2027-03-01 19:00    5:15   100%  5:15:00  10:00:00  laytime      5 Laytime
    Mon 2027-03-01 19:00  Mon 2027-03-01 21:15    2:15    50%  1:07:30  11:07:30  demurrage    20 Demurrage; 10 Storm (50%)
    Mon 2027-03-01 21:15  Tue 2027-03-02 02:00    4:45   100%  4:45:00  15:52:30  demurrage    20 Demurrage

    Clock starts     Mon 2027-03-01 08:00       6 Notice
    Allowance spent  Mon 2027-03-01 19:00
    Clock stops      Tue 2027-03-02 02:00       7 Completion
    Time allowed     10:00:00 (0d 10h 00m 00s)  5 Laytime
    Time counted     15:52:30 (0d 15h 52m 30s)
    Time over        5:52:30 (0d 05h 52m 30s)
    """
  deductions = """
    Clause          Deducted
    8 Crane (3/4)    0:15:00
    9 Breakdown      0:45:00
    10 Storm (50%)   1:07:30
    Total deducted   2:07:30
    """
  below = """
    The charterer owes USD 4,406.25 in demurrage, for 5:52:30 at USD 18,000.00 per day (clause 20).
    """
  expect_deductions(contract, log, above, deductions, below)
}

test "a minute cut short is no deduction, and its note follows the table" with scenarios {
  contract = contract_allowing("10 hours", [`clause 8 "Swell": count swell at 50%`])
  log = """
    event,from,to
    notice,2027-03-01 02:00,
    loading,2027-03-01 08:00,2027-03-01 22:00
    swell,2027-03-01 12:00,2027-03-01 14:15
    """
  above = """
    From                  To                    Length  Share  Counted     Total  Verdict      Clause
    Mon 2027-03-01 02:00  Mon 2027-03-01 08:00    6:00      -        -            not started  6 Notice
    Mon 2027-03-01 08:00  Mon 2027-03-01 12:00    4:00   100%  4:00:00   4:00:00  laytime      5 Laytime
    Mon 2027-03-01 12:00  Mon 2027-03-01 14:15    2:15    50%  1:07:30   5:07:30  laytime      5 Laytime; 8 Swell (50%)
    Mon 2027-03-01 14:15  Mon 2027-03-01 19:08    4:53   100%  4:52:30  10:00:00  laytime      5 Laytime
    Mon 2027-03-01 19:08  Mon 2027-03-01 22:00    2:52   100%  2:52:00  12:52:00  demurrage    20 Demurrage

    Clock starts     Mon 2027-03-01 08:00       6 Notice
    Allowance spent  Mon 2027-03-01 19:08
    Clock stops      Mon 2027-03-01 22:00       7 Completion
    Time allowed     10:00:00 (0d 10h 00m 00s)  5 Laytime
    Time counted     12:52:00 (0d 12h 52m 00s)
    Time over        2:52:00 (0d 02h 52m 00s)
    """
  deductions = """
    Clause          Deducted
    8 Swell (50%)    1:07:30
    Total deducted   1:07:30
    """
  below = """
    Note: the allowance runs out in the minute from 2027-03-01 19:07, which counts only 0:00:30.

    The charterer owes USD 2,150.00 in demurrage, for 2:52:00 at USD 18,000.00 per day (clause 20).
    """
  expect_deductions(contract, log, above, deductions, below)
}

test "with nothing to deduct, the table has just its total" with scenarios {
  contract = contract_allowing("36 hours", [`clause 21 "Despatch": despatch USD 9,000 per day`])
  log = """
    event,from,to
    notice,2027-03-01 02:00,
    loading,2027-03-01 10:30,2027-03-02 08:00
    """
  above = """
    From                  To                    Length  Counted  Total  Verdict      Clause
    Mon 2027-03-01 02:00  Mon 2027-03-01 08:00    6:00        -         not started  6 Notice
    Mon 2027-03-01 08:00  Tue 2027-03-02 08:00   24:00    24:00  24:00  laytime      5 Laytime

    Clock starts  Mon 2027-03-01 08:00  6 Notice
    Clock stops   Tue 2027-03-02 08:00  7 Completion
    Time allowed  36:00 (1d 12h 00m)    5 Laytime
    Time counted  24:00 (1d 00h 00m)
    Time saved    12:00 (0d 12h 00m)
    """
  deductions = """
    Clause          Deducted
    Total deducted      0:00
    """
  below = """
    The owner owes USD 4,500.00 in despatch, for 12:00 at USD 9,000.00 per day (clause 21).
    """
  expect_deductions(contract, log, above, deductions, below)
}

test "a weekend's deduction is in hours" with scenarios {
  contract = contract_allowing("72 hours", [
    `clause 8(a) "Weekends": excuse Saturday 12:00 to Monday 08:00 until the allowance is spent`,
    `clause 8(b) "Weather": excuse rain until the allowance is spent`,
    `clause 21 "Despatch": despatch USD 9,000 per day`,
  ])
  log = """
    event,from,to
    notice,2027-03-05 02:00,
    loading,2027-03-05 09:00,2027-03-09 18:00
    rain,2027-03-08 13:10,2027-03-08 14:35
    """
  above = """
    From                  To                    Length  Counted  Total  Verdict      Clause
    Fri 2027-03-05 02:00  Fri 2027-03-05 08:00    6:00        -         not started  6 Notice
    Fri 2027-03-05 08:00  Sat 2027-03-06 12:00   28:00    28:00  28:00  laytime      5 Laytime
    Sat 2027-03-06 12:00  Mon 2027-03-08 08:00   44:00        -         excused      8(a) Weekends
    Mon 2027-03-08 08:00  Mon 2027-03-08 13:10    5:10     5:10  33:10  laytime      5 Laytime
    Mon 2027-03-08 13:10  Mon 2027-03-08 14:35    1:25        -         excused      8(b) Weather
    Mon 2027-03-08 14:35  Tue 2027-03-09 18:00   27:25    27:25  60:35  laytime      5 Laytime

    Clock starts  Fri 2027-03-05 08:00  6 Notice
    Clock stops   Tue 2027-03-09 18:00  7 Completion
    Time allowed  72:00 (3d 00h 00m)    5 Laytime
    Time counted  60:35 (2d 12h 35m)
    Time saved    11:25 (0d 11h 25m)
    """
  deductions = """
    Clause          Deducted
    8(a) Weekends      44:00
    8(b) Weather        1:25
    Total deducted     45:25
    """
  below = """
    The owner owes USD 4,281.25 in despatch, for 11:25 at USD 9,000.00 per day (clause 21).
    """
  expect_deductions(contract, log, above, deductions, below)
}

test "a time after several days is refused, with how to write each meaning" with scenarios {
  (days, on_last) = each(
    ("Monday to Friday", "Monday 00:00 to Friday 08:00"),
    ("Monday or Thursday", "Monday or (Thursday 08:00)"),
  )

  expect_refusal(
    rain_clauses.replace("6 hours after notice", "next {days} 08:00 from notice"),
    rain_log,
    "contract:7: a time after several days is ambiguous: write it like '{days} while 08:00' if "
      + "it's on each day, or like '{on_last}' if it's only on the last",
  )
}

test "a date that's a month early keeps its bill, and gets a note" with scenarios {
  log = rain_log.replace("rain,2027-03-01 15:00", "rain,2027-02-01 15:00")
  statement = """
    From                  To                    Length  Counted  Total  Verdict      Clause
    Mon 2027-02-01 15:00  Mon 2027-03-01 08:00  665:00        -         not started  6 Notice
    Mon 2027-03-01 08:00  Mon 2027-03-01 17:00    9:00        -         excused      8 Weather
    Mon 2027-03-01 17:00  Mon 2027-03-01 18:00    1:00        -         excused      8 Weather; 9 Breakdown
    Mon 2027-03-01 18:00  Mon 2027-03-01 19:30    1:30        -         excused      9 Breakdown
    Mon 2027-03-01 19:30  Wed 2027-03-03 02:00   30:30    30:30  30:30  laytime      5 Laytime
    Wed 2027-03-03 02:00  Wed 2027-03-03 04:00    2:00        -         excused      8 Weather
    Wed 2027-03-03 04:00  Wed 2027-03-03 05:00    1:00        -         excused      8 Weather; 9 Breakdown
    Wed 2027-03-03 05:00  Wed 2027-03-03 06:00    1:00        -         excused      9 Breakdown
    Wed 2027-03-03 06:00  Wed 2027-03-03 09:45    3:45     3:45  34:15  laytime      5 Laytime

    Clock starts  Mon 2027-03-01 08:00  6 Notice
    Clock stops   Wed 2027-03-03 09:45  7 Completion
    Time allowed  36:00 (1d 12h 00m)    5 Laytime
    Time counted  34:15 (1d 10h 15m)
    Time saved    1:45 (0d 01h 45m)

    Note: the log runs for more than 21 days, from 2027-02-01 15:00 to 2027-03-03 09:45.

    The owner owes USD 656.25 in despatch, for 1:45 at USD 9,000.00 per day (clause 11).
    """
  expect_rain_statement(log, statement)
}

test "a log of exactly 21 days gets no note" with scenarios {
  log = rain_log + "rain,2027-02-10 09:45,2027-02-10 11:00,\n"
  statement = """
    From                  To                    Length  Counted  Total  Verdict      Clause
    Wed 2027-02-10 09:45  Mon 2027-03-01 08:00  454:15        -         not started  6 Notice
    Mon 2027-03-01 08:00  Mon 2027-03-01 15:00    7:00     7:00   7:00  laytime      5 Laytime
    Mon 2027-03-01 15:00  Mon 2027-03-01 17:00    2:00        -         excused      8 Weather
    Mon 2027-03-01 17:00  Mon 2027-03-01 18:00    1:00        -         excused      8 Weather; 9 Breakdown
    Mon 2027-03-01 18:00  Mon 2027-03-01 19:30    1:30        -         excused      9 Breakdown
    Mon 2027-03-01 19:30  Wed 2027-03-03 00:30   29:00    29:00  36:00  laytime      5 Laytime
    Wed 2027-03-03 00:30  Wed 2027-03-03 02:00    1:30     1:30  37:30  demurrage    10 Demurrage
    Wed 2027-03-03 02:00  Wed 2027-03-03 04:00    2:00     2:00  39:30  demurrage    10 Demurrage; 8 Weather (lapsed)
    Wed 2027-03-03 04:00  Wed 2027-03-03 05:00    1:00        -         excused      9 Breakdown; 8 Weather (lapsed)
    Wed 2027-03-03 05:00  Wed 2027-03-03 06:00    1:00        -         excused      9 Breakdown
    Wed 2027-03-03 06:00  Wed 2027-03-03 09:45    3:45     3:45  43:15  demurrage    10 Demurrage

    Clock starts     Mon 2027-03-01 08:00  6 Notice
    Allowance spent  Wed 2027-03-03 00:30
    Clock stops      Wed 2027-03-03 09:45  7 Completion
    Time allowed     36:00 (1d 12h 00m)    5 Laytime
    Time counted     43:15 (1d 19h 15m)
    Time over        7:15 (0d 07h 15m)

    The charterer owes USD 5,437.50 in demurrage, for 7:15 at USD 18,000.00 per day (clause 10).
    """
  expect_rain_statement(log, statement)
}

test "a clock that runs for months gets no note, since only logged times matter" with scenarios {
  contract = rain_clauses
    .replace("6 hours after notice", "2027-01-01 00:00")
    .replace("end of loading", "2027-06-01 00:00")
  with_files(contract, each(rain_log, "event,from,to\n"), () => {
    result = run_command("contract log")
    expect result.exit_code == 0 and not result.stdout.contains("Note:")
  })
}

test "a row that's lost to two stray quotes keeps its bill, and gets a note" with scenarios {
  log = rain_log
    + "rain,2027-03-02 01:00,2027-03-02 02:00,\"heavy\n"
    + "rain,2027-03-02 0300,2027-03-02 04:00,swell 6\"\n"
  statement = """
    From                  To                    Length  Counted  Total  Verdict      Clause
    Mon 2027-03-01 02:00  Mon 2027-03-01 08:00    6:00        -         not started  6 Notice
    Mon 2027-03-01 08:00  Mon 2027-03-01 15:00    7:00     7:00   7:00  laytime      5 Laytime
    Mon 2027-03-01 15:00  Mon 2027-03-01 17:00    2:00        -         excused      8 Weather
    Mon 2027-03-01 17:00  Mon 2027-03-01 18:00    1:00        -         excused      8 Weather; 9 Breakdown
    Mon 2027-03-01 18:00  Mon 2027-03-01 19:30    1:30        -         excused      9 Breakdown
    Mon 2027-03-01 19:30  Tue 2027-03-02 01:00    5:30     5:30  12:30  laytime      5 Laytime
    Tue 2027-03-02 01:00  Tue 2027-03-02 02:00    1:00        -         excused      8 Weather
    Tue 2027-03-02 02:00  Wed 2027-03-03 01:30   23:30    23:30  36:00  laytime      5 Laytime
    Wed 2027-03-03 01:30  Wed 2027-03-03 02:00    0:30     0:30  36:30  demurrage    10 Demurrage
    Wed 2027-03-03 02:00  Wed 2027-03-03 04:00    2:00     2:00  38:30  demurrage    10 Demurrage; 8 Weather (lapsed)
    Wed 2027-03-03 04:00  Wed 2027-03-03 05:00    1:00        -         excused      9 Breakdown; 8 Weather (lapsed)
    Wed 2027-03-03 05:00  Wed 2027-03-03 06:00    1:00        -         excused      9 Breakdown
    Wed 2027-03-03 06:00  Wed 2027-03-03 09:45    3:45     3:45  42:15  demurrage    10 Demurrage

    Clock starts     Mon 2027-03-01 08:00  6 Notice
    Allowance spent  Wed 2027-03-03 01:30
    Clock stops      Wed 2027-03-03 09:45  7 Completion
    Time allowed     36:00 (1d 12h 00m)    5 Laytime
    Time counted     42:15 (1d 18h 15m)
    Time over        6:15 (0d 06h 15m)

    Clause          Deducted
    8 Weather           4:00
    9 Breakdown         3:30
    Total deducted      7:30

    Note: lines 8 to 9 of the log were read as one row.

    The charterer owes USD 4,687.50 in demurrage, for 6:15 at USD 18,000.00 per day (clause 10).
    """
  expect_rain_statement(log, statement, options: "--deductions")
}

test "'lasting' before 'while' is refused, and asked for parentheses" with scenarios {
  expect_refusal(
    rain_clauses.replace(
      "excuse rain",
      "excuse rain lasting at least 2 hours while 08:00 to 16:00",
    ),
    rain_log,
    "contract:9: use parentheses to show how much 'lasting' covers",
  )
}

test "a time on each day, a measured part of the rain and a day's own range are read"
    with scenarios {
  contract = contract_allowing(
    "36 hours",
    [
      `clause 8 "Weather": excuse (rain while 08:00 to 16:00) lasting at least 2 hours until the allowance is spent`,
      `clause 9 "Breakdown": excuse breakdown`,
      `clause 11 "Despatch": despatch USD 9,000 per day`,
      `clause 12 "Weekends": excuse 2027-03-02 or Saturday 12:00 to Monday 09:00`,
    ],
    start: "next Monday to Friday while 08:00 from notice",
  )
  statement = """
    From                  To                    Length  Counted  Total  Verdict      Clause
    Mon 2027-03-01 02:00  Mon 2027-03-01 08:00    6:00        -         not started  6 Notice
    Mon 2027-03-01 08:00  Mon 2027-03-01 09:00    1:00        -         excused      12 Weekends
    Mon 2027-03-01 09:00  Mon 2027-03-01 17:00    8:00     8:00   8:00  laytime      5 Laytime
    Mon 2027-03-01 17:00  Mon 2027-03-01 19:30    2:30        -         excused      9 Breakdown
    Mon 2027-03-01 19:30  Tue 2027-03-02 00:00    4:30     4:30  12:30  laytime      5 Laytime
    Tue 2027-03-02 00:00  Wed 2027-03-03 00:00   24:00        -         excused      12 Weekends
    Wed 2027-03-03 00:00  Wed 2027-03-03 04:00    4:00     4:00  16:30  laytime      5 Laytime
    Wed 2027-03-03 04:00  Wed 2027-03-03 06:00    2:00        -         excused      9 Breakdown
    Wed 2027-03-03 06:00  Wed 2027-03-03 09:45    3:45     3:45  20:15  laytime      5 Laytime

    Clock starts  Mon 2027-03-01 08:00  6 Notice
    Clock stops   Wed 2027-03-03 09:45  7 Completion
    Time allowed  36:00 (1d 12h 00m)    5 Laytime
    Time counted  20:15 (0d 20h 15m)
    Time saved    15:45 (0d 15h 45m)

    The owner owes USD 5,906.25 in despatch, for 15:45 at USD 9,000.00 per day (clause 11).
    """
  expect_statement(contract, rain_log, statement)
}

test "a remark of two lines is read when a time follows it" with scenarios {
  with_entered = """
    event,from,to,remarks,entered
    notice,2027-03-01 02:00,,,2027-03-01 02:05
    loading,2027-03-01 10:30,2027-03-03 09:45,,2027-03-03 09:50
    rain,2027-03-01 15:00,2027-03-01 18:00,"hatches closed
    master informed",2027-03-01 18:05
    """
  with_to_last = """
    event,from,remarks,to
    notice,2027-03-01 02:00,,
    loading,2027-03-01 10:30,,2027-03-03 09:45
    rain,2027-03-01 15:00,"hatches closed
    master informed",2027-03-01 18:00
    """
  statement = """
    From                  To                    Length  Counted  Total  Verdict      Clause
    Mon 2027-03-01 02:00  Mon 2027-03-01 08:00    6:00        -         not started  6 Notice
    Mon 2027-03-01 08:00  Mon 2027-03-01 15:00    7:00     7:00   7:00  laytime      5 Laytime
    Mon 2027-03-01 15:00  Mon 2027-03-01 18:00    3:00        -         excused      8 Weather
    Mon 2027-03-01 18:00  Tue 2027-03-02 23:00   29:00    29:00  36:00  laytime      5 Laytime
    Tue 2027-03-02 23:00  Wed 2027-03-03 09:45   10:45    10:45  46:45  demurrage    10 Demurrage

    Clock starts     Mon 2027-03-01 08:00  6 Notice
    Allowance spent  Tue 2027-03-02 23:00
    Clock stops      Wed 2027-03-03 09:45  7 Completion
    Time allowed     36:00 (1d 12h 00m)    5 Laytime
    Time counted     46:45 (1d 22h 45m)
    Time over        10:45 (0d 10h 45m)

    Note: lines 4 to 5 of the log were read as one row.

    The charterer owes USD 8,062.50 in demurrage, for 10:45 at USD 18,000.00 per day (clause 10).
    """
  expect_rain_statement(each(with_entered, with_to_last), statement)
}
