// Statements that get a note, and some that come close to one.
import server/scenarios { run_command }
import ./helpers { expect_rain_statement, rain_clauses, rain_log, with_files }

test "a date that's a month early keeps its bill, and gets a note" with scenarios {
  log = rain_log.replace("rain,2027-03-01 15:00", "rain,2027-02-01 15:00")
  statement = """
    From                  To                    Length  Counted  Total  Verdict      Clause
    Mon 2027-02-01 15:00  Mon 2027-03-01 08:00  665:00        -         not started  6 Notice
    Mon 2027-03-01 08:00  Mon 2027-03-01 17:00    9:00        -         excused      8 Weather
    Mon 2027-03-01 17:00  Mon 2027-03-01 18:00    1:00        -         excused      8 Weather; 9 Breakdown
    Mon 2027-03-01 18:00  Mon 2027-03-01 19:30    1:30        -         excused      9 Breakdown
    Mon 2027-03-01 19:30  Wed 2027-03-03 02:00   30:30    30:30  30:30  laytime      5 Laytime
    Wed 2027-03-03 02:00  Wed 2027-03-03 04:00    2:00        -         excused      8 Weather
    Wed 2027-03-03 04:00  Wed 2027-03-03 05:00    1:00        -         excused      8 Weather; 9 Breakdown
    Wed 2027-03-03 05:00  Wed 2027-03-03 06:00    1:00        -         excused      9 Breakdown
    Wed 2027-03-03 06:00  Wed 2027-03-03 09:45    3:45     3:45  34:15  laytime      5 Laytime

    Clock starts  Mon 2027-03-01 08:00  6 Notice
    Clock stops   Wed 2027-03-03 09:45  7 Completion
    Time allowed  36:00 (1d 12h 00m)    5 Laytime
    Time counted  34:15 (1d 10h 15m)
    Time saved    1:45 (0d 01h 45m)

    Note: the log runs for more than 21 days, from 2027-02-01 15:00 to 2027-03-03 09:45.

    The owner owes USD 656.25 in despatch, for 1:45 at USD 9,000.00 per day (clause 11).
    """
  expect_rain_statement(log, statement)
}

test "a log of exactly 21 days gets no note" with scenarios {
  log = rain_log + "rain,2027-02-10 09:45,2027-02-10 11:00,\n"
  statement = """
    From                  To                    Length  Counted  Total  Verdict      Clause
    Wed 2027-02-10 09:45  Mon 2027-03-01 08:00  454:15        -         not started  6 Notice
    Mon 2027-03-01 08:00  Mon 2027-03-01 15:00    7:00     7:00   7:00  laytime      5 Laytime
    Mon 2027-03-01 15:00  Mon 2027-03-01 17:00    2:00        -         excused      8 Weather
    Mon 2027-03-01 17:00  Mon 2027-03-01 18:00    1:00        -         excused      8 Weather; 9 Breakdown
    Mon 2027-03-01 18:00  Mon 2027-03-01 19:30    1:30        -         excused      9 Breakdown
    Mon 2027-03-01 19:30  Wed 2027-03-03 00:30   29:00    29:00  36:00  laytime      5 Laytime
    Wed 2027-03-03 00:30  Wed 2027-03-03 02:00    1:30     1:30  37:30  demurrage    10 Demurrage
    Wed 2027-03-03 02:00  Wed 2027-03-03 04:00    2:00     2:00  39:30  demurrage    10 Demurrage; 8 Weather (lapsed)
    Wed 2027-03-03 04:00  Wed 2027-03-03 05:00    1:00        -         excused      9 Breakdown; 8 Weather (lapsed)
    Wed 2027-03-03 05:00  Wed 2027-03-03 06:00    1:00        -         excused      9 Breakdown
    Wed 2027-03-03 06:00  Wed 2027-03-03 09:45    3:45     3:45  43:15  demurrage    10 Demurrage

    Clock starts     Mon 2027-03-01 08:00  6 Notice
    Allowance spent  Wed 2027-03-03 00:30
    Clock stops      Wed 2027-03-03 09:45  7 Completion
    Time allowed     36:00 (1d 12h 00m)    5 Laytime
    Time counted     43:15 (1d 19h 15m)
    Time over        7:15 (0d 07h 15m)

    The charterer owes USD 5,437.50 in demurrage, for 7:15 at USD 18,000.00 per day (clause 10).
    """
  expect_rain_statement(log, statement)
}

test "a clock that runs for months gets no note, since only logged times matter" with scenarios {
  contract = rain_clauses
    .replace("6 hours after notice", "2027-01-01 00:00")
    .replace("end of loading", "2027-06-01 00:00")
  with_files(contract, each(rain_log, "event,from,to\n"), () => {
    result = run_command("contract log")
    expect result.exit_code == 0 and not result.stdout.contains("Note:")
  })
}

test "a row that's lost to two stray quotes keeps its bill, and gets a note" with scenarios {
  log = rain_log
    + "rain,2027-03-02 01:00,2027-03-02 02:00,\"heavy\n"
    + "rain,2027-03-02 0300,2027-03-02 04:00,swell 6\"\n"
  statement = """
    From                  To                    Length  Counted  Total  Verdict      Clause
    Mon 2027-03-01 02:00  Mon 2027-03-01 08:00    6:00        -         not started  6 Notice
    Mon 2027-03-01 08:00  Mon 2027-03-01 15:00    7:00     7:00   7:00  laytime      5 Laytime
    Mon 2027-03-01 15:00  Mon 2027-03-01 17:00    2:00        -         excused      8 Weather
    Mon 2027-03-01 17:00  Mon 2027-03-01 18:00    1:00        -         excused      8 Weather; 9 Breakdown
    Mon 2027-03-01 18:00  Mon 2027-03-01 19:30    1:30        -         excused      9 Breakdown
    Mon 2027-03-01 19:30  Tue 2027-03-02 01:00    5:30     5:30  12:30  laytime      5 Laytime
    Tue 2027-03-02 01:00  Tue 2027-03-02 02:00    1:00        -         excused      8 Weather
    Tue 2027-03-02 02:00  Wed 2027-03-03 01:30   23:30    23:30  36:00  laytime      5 Laytime
    Wed 2027-03-03 01:30  Wed 2027-03-03 02:00    0:30     0:30  36:30  demurrage    10 Demurrage
    Wed 2027-03-03 02:00  Wed 2027-03-03 04:00    2:00     2:00  38:30  demurrage    10 Demurrage; 8 Weather (lapsed)
    Wed 2027-03-03 04:00  Wed 2027-03-03 05:00    1:00        -         excused      9 Breakdown; 8 Weather (lapsed)
    Wed 2027-03-03 05:00  Wed 2027-03-03 06:00    1:00        -         excused      9 Breakdown
    Wed 2027-03-03 06:00  Wed 2027-03-03 09:45    3:45     3:45  42:15  demurrage    10 Demurrage

    Clock starts     Mon 2027-03-01 08:00  6 Notice
    Allowance spent  Wed 2027-03-03 01:30
    Clock stops      Wed 2027-03-03 09:45  7 Completion
    Time allowed     36:00 (1d 12h 00m)    5 Laytime
    Time counted     42:15 (1d 18h 15m)
    Time over        6:15 (0d 06h 15m)

    Clause          Deducted
    8 Weather           4:00
    9 Breakdown         3:30
    Total deducted      7:30

    Note: lines 8 to 9 of the log were read as one row.

    The charterer owes USD 4,687.50 in demurrage, for 6:15 at USD 18,000.00 per day (clause 10).
    """
  expect_rain_statement(log, statement, options: "--deductions")
}

test "a remark of two lines is read when a time follows it" with scenarios {
  with_entered = """
    event,from,to,remarks,entered
    notice,2027-03-01 02:00,,,2027-03-01 02:05
    loading,2027-03-01 10:30,2027-03-03 09:45,,2027-03-03 09:50
    rain,2027-03-01 15:00,2027-03-01 18:00,"hatches closed
    master informed",2027-03-01 18:05
    """
  with_to_last = """
    event,from,remarks,to
    notice,2027-03-01 02:00,,
    loading,2027-03-01 10:30,,2027-03-03 09:45
    rain,2027-03-01 15:00,"hatches closed
    master informed",2027-03-01 18:00
    """
  statement = """
    From                  To                    Length  Counted  Total  Verdict      Clause
    Mon 2027-03-01 02:00  Mon 2027-03-01 08:00    6:00        -         not started  6 Notice
    Mon 2027-03-01 08:00  Mon 2027-03-01 15:00    7:00     7:00   7:00  laytime      5 Laytime
    Mon 2027-03-01 15:00  Mon 2027-03-01 18:00    3:00        -         excused      8 Weather
    Mon 2027-03-01 18:00  Tue 2027-03-02 23:00   29:00    29:00  36:00  laytime      5 Laytime
    Tue 2027-03-02 23:00  Wed 2027-03-03 09:45   10:45    10:45  46:45  demurrage    10 Demurrage

    Clock starts     Mon 2027-03-01 08:00  6 Notice
    Allowance spent  Tue 2027-03-02 23:00
    Clock stops      Wed 2027-03-03 09:45  7 Completion
    Time allowed     36:00 (1d 12h 00m)    5 Laytime
    Time counted     46:45 (1d 22h 45m)
    Time over        10:45 (0d 10h 45m)

    Note: lines 4 to 5 of the log were read as one row.

    The charterer owes USD 8,062.50 in demurrage, for 10:45 at USD 18,000.00 per day (clause 10).
    """
  expect_rain_statement(each(with_entered, with_to_last), statement)
}

test "a ship that finishes within its notice time gets a note" with scenarios {
  log = "event,from,to\nnotice,2027-03-01 02:00,\nloading,2027-03-01 03:00,2027-03-01 07:00\n"
  with_files(rain_clauses, log, () => {
    lines = run_command("contract log").stdout.lines()
    expect lines.has("Note: the clock stops before it's due to start, so no time counts.")
  })
}
