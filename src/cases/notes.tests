// Statements that get a note, and some that come close to one.
import server/scenarios { run_command }
import ./helpers {
  contract_allowing, expect_rain_statement, expect_refusal, expect_statement, rain_clauses,
  rain_log, with_files,
}

test "a date that's a month early keeps its bill, and gets a note" with scenarios {
  log = rain_log.replace("rain,2027-03-01 15:00", "rain,2027-02-01 15:00")
  statement = """
    From                  To                    Length  Counted  Total  Verdict      Clause
    Mon 2027-02-01 15:00  Mon 2027-03-01 08:00  665:00        -         not started  6 Notice
    Mon 2027-03-01 08:00  Mon 2027-03-01 17:00    9:00        -         excused      8 Weather
    Mon 2027-03-01 17:00  Mon 2027-03-01 18:00    1:00        -         excused      8 Weather; 9 Breakdown
    Mon 2027-03-01 18:00  Mon 2027-03-01 19:30    1:30        -         excused      9 Breakdown
    Mon 2027-03-01 19:30  Wed 2027-03-03 02:00   30:30    30:30  30:30  laytime      5 Laytime
    Wed 2027-03-03 02:00  Wed 2027-03-03 04:00    2:00        -         excused      8 Weather
    Wed 2027-03-03 04:00  Wed 2027-03-03 05:00    1:00        -         excused      8 Weather; 9 Breakdown
    Wed 2027-03-03 05:00  Wed 2027-03-03 06:00    1:00        -         excused      9 Breakdown
    Wed 2027-03-03 06:00  Wed 2027-03-03 09:45    3:45     3:45  34:15  laytime      5 Laytime

    Clock starts  Mon 2027-03-01 08:00  6 Notice
    Clock stops   Wed 2027-03-03 09:45  7 Completion
    Time allowed  36:00 (1d 12h 00m)    5 Laytime
    Time counted  34:15 (1d 10h 15m)
    Time saved    1:45 (0d 01h 45m)

    Note: the log runs for more than 21 days, from 2027-02-01 15:00 to 2027-03-03 09:45.

    The owner owes USD 656.25 in despatch, for 1:45 at USD 9,000.00 per day (clause 11).
    """
  expect_rain_statement(log, statement)
}

test "a log of exactly 21 days gets no note" with scenarios {
  log = rain_log + "rain,2027-02-10 09:45,2027-02-10 11:00,\n"
  statement = """
    From                  To                    Length  Counted  Total  Verdict      Clause
    Wed 2027-02-10 09:45  Mon 2027-03-01 08:00  454:15        -         not started  6 Notice
    Mon 2027-03-01 08:00  Mon 2027-03-01 15:00    7:00     7:00   7:00  laytime      5 Laytime
    Mon 2027-03-01 15:00  Mon 2027-03-01 17:00    2:00        -         excused      8 Weather
    Mon 2027-03-01 17:00  Mon 2027-03-01 18:00    1:00        -         excused      8 Weather; 9 Breakdown
    Mon 2027-03-01 18:00  Mon 2027-03-01 19:30    1:30        -         excused      9 Breakdown
    Mon 2027-03-01 19:30  Wed 2027-03-03 00:30   29:00    29:00  36:00  laytime      5 Laytime
    Wed 2027-03-03 00:30  Wed 2027-03-03 02:00    1:30     1:30  37:30  demurrage    10 Demurrage
    Wed 2027-03-03 02:00  Wed 2027-03-03 04:00    2:00     2:00  39:30  demurrage    10 Demurrage; 8 Weather (lapsed)
    Wed 2027-03-03 04:00  Wed 2027-03-03 05:00    1:00        -         excused      9 Breakdown; 8 Weather (lapsed)
    Wed 2027-03-03 05:00  Wed 2027-03-03 06:00    1:00        -         excused      9 Breakdown
    Wed 2027-03-03 06:00  Wed 2027-03-03 09:45    3:45     3:45  43:15  demurrage    10 Demurrage

    Clock starts     Mon 2027-03-01 08:00  6 Notice
    Allowance spent  Wed 2027-03-03 00:30
    Clock stops      Wed 2027-03-03 09:45  7 Completion
    Time allowed     36:00 (1d 12h 00m)    5 Laytime
    Time counted     43:15 (1d 19h 15m)
    Time over        7:15 (0d 07h 15m)

    The charterer owes USD 5,437.50 in demurrage, for 7:15 at USD 18,000.00 per day (clause 10).
    """
  expect_rain_statement(log, statement)
}

test "a clock that runs for months gets no note, since only logged times matter" with scenarios {
  contract = rain_clauses
    .replace("6 hours after notice", "2027-01-01 00:00")
    .replace("end of loading", "2027-06-01 00:00")
  with_files(contract, each(rain_log, "event,from,to\n"), () => {
    result = run_command("contract log")
    expect result.exit_code == 0 and not result.stdout.contains("Note:")
  })
}

test "a row that's lost to two stray quotes keeps its bill, and gets a note" with scenarios {
  log = rain_log
    + "rain,2027-03-02 01:00,2027-03-02 02:00,\"heavy\n"
    + "rain,2027-03-02 0300,2027-03-02 04:00,swell 6\"\n"
  statement = """
    From                  To                    Length  Counted  Total  Verdict      Clause
    Mon 2027-03-01 02:00  Mon 2027-03-01 08:00    6:00        -         not started  6 Notice
    Mon 2027-03-01 08:00  Mon 2027-03-01 15:00    7:00     7:00   7:00  laytime      5 Laytime
    Mon 2027-03-01 15:00  Mon 2027-03-01 17:00    2:00        -         excused      8 Weather
    Mon 2027-03-01 17:00  Mon 2027-03-01 18:00    1:00        -         excused      8 Weather; 9 Breakdown
    Mon 2027-03-01 18:00  Mon 2027-03-01 19:30    1:30        -         excused      9 Breakdown
    Mon 2027-03-01 19:30  Tue 2027-03-02 01:00    5:30     5:30  12:30  laytime      5 Laytime
    Tue 2027-03-02 01:00  Tue 2027-03-02 02:00    1:00        -         excused      8 Weather
    Tue 2027-03-02 02:00  Wed 2027-03-03 01:30   23:30    23:30  36:00  laytime      5 Laytime
    Wed 2027-03-03 01:30  Wed 2027-03-03 02:00    0:30     0:30  36:30  demurrage    10 Demurrage
    Wed 2027-03-03 02:00  Wed 2027-03-03 04:00    2:00     2:00  38:30  demurrage    10 Demurrage; 8 Weather (lapsed)
    Wed 2027-03-03 04:00  Wed 2027-03-03 05:00    1:00        -         excused      9 Breakdown; 8 Weather (lapsed)
    Wed 2027-03-03 05:00  Wed 2027-03-03 06:00    1:00        -         excused      9 Breakdown
    Wed 2027-03-03 06:00  Wed 2027-03-03 09:45    3:45     3:45  42:15  demurrage    10 Demurrage

    Clock starts     Mon 2027-03-01 08:00  6 Notice
    Allowance spent  Wed 2027-03-03 01:30
    Clock stops      Wed 2027-03-03 09:45  7 Completion
    Time allowed     36:00 (1d 12h 00m)    5 Laytime
    Time counted     42:15 (1d 18h 15m)
    Time over        6:15 (0d 06h 15m)

    Clause          Deducted
    8 Weather           4:00
    9 Breakdown         3:30
    Total deducted      7:30

    Note: lines 8 to 9 of the log were read as one row.

    The charterer owes USD 4,687.50 in demurrage, for 6:15 at USD 18,000.00 per day (clause 10).
    """
  expect_rain_statement(log, statement, options: "--deductions")
}

test "a remark of two lines is read when a time follows it" with scenarios {
  with_entered = """
    event,from,to,remarks,entered
    notice,2027-03-01 02:00,,,2027-03-01 02:05
    loading,2027-03-01 10:30,2027-03-03 09:45,,2027-03-03 09:50
    rain,2027-03-01 15:00,2027-03-01 18:00,"hatches closed
    master informed",2027-03-01 18:05
    """
  with_to_last = """
    event,from,remarks,to
    notice,2027-03-01 02:00,,
    loading,2027-03-01 10:30,,2027-03-03 09:45
    rain,2027-03-01 15:00,"hatches closed
    master informed",2027-03-01 18:00
    """
  statement = """
    From                  To                    Length  Counted  Total  Verdict      Clause
    Mon 2027-03-01 02:00  Mon 2027-03-01 08:00    6:00        -         not started  6 Notice
    Mon 2027-03-01 08:00  Mon 2027-03-01 15:00    7:00     7:00   7:00  laytime      5 Laytime
    Mon 2027-03-01 15:00  Mon 2027-03-01 18:00    3:00        -         excused      8 Weather
    Mon 2027-03-01 18:00  Tue 2027-03-02 23:00   29:00    29:00  36:00  laytime      5 Laytime
    Tue 2027-03-02 23:00  Wed 2027-03-03 09:45   10:45    10:45  46:45  demurrage    10 Demurrage

    Clock starts     Mon 2027-03-01 08:00  6 Notice
    Allowance spent  Tue 2027-03-02 23:00
    Clock stops      Wed 2027-03-03 09:45  7 Completion
    Time allowed     36:00 (1d 12h 00m)    5 Laytime
    Time counted     46:45 (1d 22h 45m)
    Time over        10:45 (0d 10h 45m)

    Note: lines 4 to 5 of the log were read as one row.

    The charterer owes USD 8,062.50 in demurrage, for 10:45 at USD 18,000.00 per day (clause 10).
    """
  expect_rain_statement(each(with_entered, with_to_last), statement)
}

test "a ship that finishes within its notice time gets a note" with scenarios {
  log = "event,from,to\nnotice,2027-03-01 02:00,\nloading,2027-03-01 03:00,2027-03-01 07:00\n"
  with_files(rain_clauses, log, () => {
    lines = run_command("contract log").stdout.lines()
    expect lines.has("Note: the clock stops before it's due to start, so no time counts.")
  })
}

test "each start or stop clause that doesn't apply gets a note" with scenarios {
  contract = """
    title "MV Tuas Trader, loading at Singapore"
    moments notice, documents
    periods loading, strike
    define working-day = Monday to Friday
    clause 5 "Laytime": allow 10,000 tonnes at 7,000 per day
    clause 6(a) "Morning": start at next 13:00 while working-day from notice if notice is during 00:00 to 12:00
    clause 6(b) "Afternoon": start at next 08:00 while working-day from notice if notice is during 12:00 to 24:00
    clause 7 "Completion": stop at later of end of loading, documents
    clause 8 "Strike": stop at start of strike
    clause 20 "Demurrage": demurrage USD 18,000 per day
    """
  log = """
    event,from,to
    notice,2027-03-05 12:00,
    loading,2027-03-08 09:00,2027-03-09 19:00
    documents,2027-03-09 20:30,
    """
  statement = """
    MV Tuas Trader, loading at Singapore

    From                  To                    Length  Counted  Total  Verdict      Clause
    Fri 2027-03-05 12:00  Mon 2027-03-08 08:00   68:00        -         not started  6(b) Afternoon
    Mon 2027-03-08 08:00  Tue 2027-03-09 18:17   34:17    34:17  34:17  laytime      5 Laytime
    Tue 2027-03-09 18:17  Tue 2027-03-09 20:30    2:13     2:13  36:30  demurrage    20 Demurrage

    Clock starts     Mon 2027-03-08 08:00  6(b) Afternoon
    Allowance spent  Tue 2027-03-09 18:17
    Clock stops      Tue 2027-03-09 20:30  7 Completion
    Time allowed     34:17 (1d 10h 17m)    5 Laytime
    Time counted     36:30 (1d 12h 30m)
    Time over        2:13 (0d 02h 13m)

    Note: clause 6(a) doesn't apply, because its 'if' isn't met at 2027-03-05 12:00.
    Note: clause 8 doesn't apply, because the log has no 'strike'.

    The charterer owes USD 1,662.50 in demurrage, for 2:13 at USD 18,000.00 per day (clause 20).
    """
  expect_statement(contract, log, statement)
}

test "the log's notes come first, and the one on the allowance's last minute comes last"
    with scenarios {
  contract = contract_allowing("10 hours", [
    "moments hull-survey",
    `clause 8 "Swell": count swell at 50%`,
    `clause 9 "Strike": stop at start of strike`,
  ])
  log = """
    \u{feff}Event,From,To,"Master's
    remarks"
    Hull survey,2027-02-08 23:59,,
    Notice,2027-03-01 05:00,,sent again
    Notice,2027-03-01 02:00,,
    ,,,
    Swell,2027-03-01 12:00,2027-03-01 12:01,"one sea,
    no damage"
    Loading,2027-03-01 08:00,2027-03-01 24:00,
    """
  statement = """
    From                  To                    Length  Share  Counted     Total  Verdict      Clause
    Mon 2027-02-08 23:59  Mon 2027-03-01 08:00  488:01      -        -            not started  6 Notice
    Mon 2027-03-01 08:00  Mon 2027-03-01 12:00    4:00   100%  4:00:00   4:00:00  laytime      5 Laytime
    Mon 2027-03-01 12:00  Mon 2027-03-01 12:01    0:01    50%  0:00:30   4:00:30  laytime      5 Laytime; 8 Swell (50%)
    Mon 2027-03-01 12:01  Mon 2027-03-01 18:01    6:00   100%  5:59:30  10:00:00  laytime      5 Laytime
    Mon 2027-03-01 18:01  Tue 2027-03-02 00:00    5:59   100%  5:59:00  15:59:00  demurrage    20 Demurrage

    Clock starts     Mon 2027-03-01 08:00       6 Notice
    Allowance spent  Mon 2027-03-01 18:01
    Clock stops      Tue 2027-03-02 00:00       7 Completion
    Time allowed     10:00:00 (0d 10h 00m 00s)  5 Laytime
    Time counted     15:59:00 (0d 15h 59m 00s)
    Time over        5:59:00 (0d 05h 59m 00s)

    Note: the log runs for more than 21 days, from 2027-02-08 23:59 to 2027-03-02 00:00.
    Note: lines 1 to 2 of the log were read as one row.
    Note: lines 7 to 8 of the log were read as one row.
    Note: clause 9 doesn't apply, because the log has no 'strike'.
    Note: the allowance runs out in the minute from 2027-03-01 18:00, which counts only 0:00:30.

    The charterer owes USD 4,487.50 in demurrage, for 5:59:00 at USD 18,000.00 per day (clause 20).
    """
  expect_statement(contract, "{log}\n".replace("\n", "\r\n"), statement)
}

test "two ditto marks get a refusal, and not just a note" with scenarios {
  contract = contract_allowing("36 hours", [`clause 8 "Weather": excuse rain`])
  log = """
    event,from,to,remarks
    notice,2027-03-01 02:00,,
    loading,2027-03-01 10:30,2027-03-03 09:45,
    rain,2027-03-01 15:00,2027-03-01 18:00,hatches closed
    rain,2027-03-02 01:00,2027-03-02 02:00,"
    rain,2027-03-02 03:00,2027-03-02 04:00,"
    """
  message = "log:5: a \" here isn't closed until a later row, which would be lost: "
    + "remove the stray quote, or put the remark on one line"
  expect_refusal(contract, log, message)
}
