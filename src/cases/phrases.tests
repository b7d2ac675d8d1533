// Phrases that are refused as unclear, and the clear ways to write them.
import server/scenarios
import ./helpers { contract_allowing, expect_refusal, expect_statement, rain_clauses, rain_log }

test "a time after several days is refused, with how to write each meaning" with scenarios {
  (days, on_last) = each(
    ("Monday to Friday", "Monday 00:00 to Friday 08:00"),
    ("Monday or Thursday", "Monday or (Thursday 08:00)"),
  )

  expect_refusal(
    rain_clauses.replace("6 hours after notice", "next {days} 08:00 from notice"),
    rain_log,
    "contract:7: a time after several days is ambiguous: write it like '{days} while 08:00' if "
      + "it's on each day, or like '{on_last}' if it's only on the last",
  )
}

test "'lasting' before 'while' is refused, and asked for parentheses" with scenarios {
  expect_refusal(
    rain_clauses.replace(
      "excuse rain",
      "excuse rain lasting at least 2 hours while 08:00 to 16:00",
    ),
    rain_log,
    "contract:9: use parentheses to show how much 'lasting' covers",
  )
}

test "a time on each day, a measured part of the rain and a day's own range are read"
    with scenarios {
  contract = contract_allowing(
    "36 hours",
    [
      `clause 8 "Weather": excuse (rain while 08:00 to 16:00) lasting at least 2 hours until the allowance is spent`,
      `clause 9 "Breakdown": excuse breakdown`,
      `clause 11 "Despatch": despatch USD 9,000 per day`,
      `clause 12 "Weekends": excuse 2027-03-02 or Saturday 12:00 to Monday 09:00`,
    ],
    start: "next Monday to Friday while 08:00 from notice",
  )
  statement = """
    From                  To                    Length  Counted  Total  Verdict      Clause
    Mon 2027-03-01 02:00  Mon 2027-03-01 08:00    6:00        -         not started  6 Notice
    Mon 2027-03-01 08:00  Mon 2027-03-01 09:00    1:00        -         excused      12 Weekends
    Mon 2027-03-01 09:00  Mon 2027-03-01 17:00    8:00     8:00   8:00  laytime      5 Laytime
    Mon 2027-03-01 17:00  Mon 2027-03-01 19:30    2:30        -         excused      9 Breakdown
    Mon 2027-03-01 19:30  Tue 2027-03-02 00:00    4:30     4:30  12:30  laytime      5 Laytime
    Tue 2027-03-02 00:00  Wed 2027-03-03 00:00   24:00        -         excused      12 Weekends
    Wed 2027-03-03 00:00  Wed 2027-03-03 04:00    4:00     4:00  16:30  laytime      5 Laytime
    Wed 2027-03-03 04:00  Wed 2027-03-03 06:00    2:00        -         excused      9 Breakdown
    Wed 2027-03-03 06:00  Wed 2027-03-03 09:45    3:45     3:45  20:15  laytime      5 Laytime

    Clock starts  Mon 2027-03-01 08:00  6 Notice
    Clock stops   Wed 2027-03-03 09:45  7 Completion
    Time allowed  36:00 (1d 12h 00m)    5 Laytime
    Time counted  20:15 (0d 20h 15m)
    Time saved    15:45 (0d 15h 45m)

    The owner owes USD 5,906.25 in despatch, for 15:45 at USD 9,000.00 per day (clause 11).
    """
  expect_statement(contract, rain_log, statement)
}

test "a holiday's margins are excused unless used, and rows that touch are one spell"
    with scenarios {
  contract = contract_allowing("24 hours", [
    "define holiday = 2027-03-10",
    `clause 8 "Holidays": excuse holiday or 7 hours before holiday or 8 hours after holiday`,
    "  unless loading",
    `clause 9 "Shifting": excuse first 2 hours of each shifting`,
  ])
  log = """
    event,from,to
    notice,2027-03-09 01:00,
    shifting,2027-03-09 06:00,2027-03-09 07:30
    shifting,2027-03-09 07:30,2027-03-09 09:00
    loading,2027-03-09 09:00,2027-03-09 19:00
    loading,2027-03-11 06:00,2027-03-12 00:00
    """
  statement = """
    From                  To                    Length  Counted  Total  Verdict      Clause
    Tue 2027-03-09 01:00  Tue 2027-03-09 07:00    6:00        -         not started  6 Notice
    Tue 2027-03-09 07:00  Tue 2027-03-09 08:00    1:00        -         excused      9 Shifting
    Tue 2027-03-09 08:00  Tue 2027-03-09 19:00   11:00    11:00  11:00  laytime      5 Laytime
    Tue 2027-03-09 19:00  Thu 2027-03-11 06:00   35:00        -         excused      8 Holidays
    Thu 2027-03-11 06:00  Thu 2027-03-11 19:00   13:00    13:00  24:00  laytime      5 Laytime
    Thu 2027-03-11 19:00  Fri 2027-03-12 00:00    5:00     5:00  29:00  demurrage    20 Demurrage

    Clock starts     Tue 2027-03-09 07:00  6 Notice
    Allowance spent  Thu 2027-03-11 19:00
    Clock stops      Fri 2027-03-12 00:00  7 Completion
    Time allowed     24:00 (1d 00h 00m)    5 Laytime
    Time counted     29:00 (1d 05h 00m)
    Time over        5:00 (0d 05h 00m)

    The charterer owes USD 3,750.00 in demurrage, for 5:00 at USD 18,000.00 per day (clause 20).
    """
  expect_statement(contract, log, statement)
}

test "a time after several dates is refused with the line of the last" with scenarios {
  contract = contract_allowing("36 hours", [
    `clause 8 "Holidays": excuse 2027-03-01 to 2027-03-02`,
    "  or 2027-03-03 08:00",
  ])
  log = """
    event,from,to
    notice,2027-03-01 02:00,
    loading,2027-03-01 10:30,2027-03-03 09:45
    """
  message = "contract:7: a time after several days is ambiguous: write it like "
    + "'Monday or Thursday while 08:00' if it's on each day, or like "
    + "'Monday or (Thursday 08:00)' if it's only on the last"
  expect_refusal(contract, log, message)
}
