// Statements for time that counts in part.
import server/scenarios
import ./helpers { contract_allowing, expect_refusal, expect_statement }

test "a storm halves demurrage, and not laytime" with scenarios {
  contract = contract_allowing("36 hours", [
    `clause 8 "Storm": count storm at 50% once the allowance is spent`,
  ])
  log = """
    event,from,to
    notice,2027-03-01 02:00,
    loading,2027-03-01 10:30,2027-03-03 09:45
    storm,2027-03-02 18:00,2027-03-03 01:15
    """
  statement = """
    From                  To                    Length  Share   Counted     Total  Verdict      Clause
    Mon 2027-03-01 02:00  Mon 2027-03-01 08:00    6:00      -         -            not started  6 Notice
    Mon 2027-03-01 08:00  Tue 2027-03-02 20:00   36:00   100%  36:00:00  36:00:00  laytime      5 Laytime
    Tue 2027-03-02 20:00  Wed 2027-03-03 01:15    5:15    50%   2:37:30  38:37:30  demurrage    20 Demurrage; 8 Storm (50%)
    Wed 2027-03-03 01:15  Wed 2027-03-03 09:45    8:30   100%   8:30:00  47:07:30  demurrage    20 Demurrage

    Clock starts     Mon 2027-03-01 08:00       6 Notice
    Allowance spent  Tue 2027-03-02 20:00
    Clock stops      Wed 2027-03-03 09:45       7 Completion
    Time allowed     36:00:00 (1d 12h 00m 00s)  5 Laytime
    Time counted     47:07:30 (1d 23h 07m 30s)
    Time over        11:07:30 (0d 11h 07m 30s)

    The charterer owes USD 8,343.75 in demurrage, for 11:07:30 at USD 18,000.00 per day (clause 20).
    """
  expect_statement(contract, log, statement)
}

test "shares overlap each other and an excuse, and one lapses" with scenarios {
  contract = contract_allowing("24 hours", [
    `clause 8 "Crane": count crane-down at 3/4`,
    `clause 9 "Weather": excuse rain until the allowance is spent`,
    `clause 10 "Swell": count swell at 50% until the allowance is spent`,
  ])
  log = """
    event,from,to
    notice,2027-03-01 02:00,
    loading,2027-03-01 08:00,2027-03-02 20:00
    crane-down,2027-03-01 10:00,2027-03-01 14:00
    crane-down,2027-03-01 11:00,2027-03-01 12:30
    swell,2027-03-01 12:00,2027-03-01 18:00
    rain,2027-03-01 13:00,2027-03-01 15:00
    swell,2027-03-02 12:00,2027-03-02 17:00
    crane-down,2027-03-02 16:00,2027-03-02 18:00
    """
  statement = """
    From                  To                    Length  Share   Counted     Total  Verdict      Clause
    Mon 2027-03-01 02:00  Mon 2027-03-01 08:00    6:00      -         -            not started  6 Notice
    Mon 2027-03-01 08:00  Mon 2027-03-01 10:00    2:00   100%   2:00:00   2:00:00  laytime      5 Laytime
    Mon 2027-03-01 10:00  Mon 2027-03-01 12:00    2:00    3/4   1:30:00   3:30:00  laytime      5 Laytime; 8 Crane (3/4)
    Mon 2027-03-01 12:00  Mon 2027-03-01 13:00    1:00    50%   0:30:00   4:00:00  laytime      5 Laytime; 8 Crane (3/4); 10 Swell (50%)
    Mon 2027-03-01 13:00  Mon 2027-03-01 14:00    1:00      -         -            excused      8 Crane (3/4); 9 Weather; 10 Swell (50%)
    Mon 2027-03-01 14:00  Mon 2027-03-01 15:00    1:00      -         -            excused      9 Weather; 10 Swell (50%)
    Mon 2027-03-01 15:00  Mon 2027-03-01 18:00    3:00    50%   1:30:00   5:30:00  laytime      5 Laytime; 10 Swell (50%)
    Mon 2027-03-01 18:00  Tue 2027-03-02 12:00   18:00   100%  18:00:00  23:30:00  laytime      5 Laytime
    Tue 2027-03-02 12:00  Tue 2027-03-02 13:00    1:00    50%   0:30:00  24:00:00  laytime      5 Laytime; 10 Swell (50%)
    Tue 2027-03-02 13:00  Tue 2027-03-02 16:00    3:00   100%   3:00:00  27:00:00  demurrage    20 Demurrage; 10 Swell (lapsed)
    Tue 2027-03-02 16:00  Tue 2027-03-02 17:00    1:00    3/4   0:45:00  27:45:00  demurrage    20 Demurrage; 8 Crane (3/4); 10 Swell (lapsed)
    Tue 2027-03-02 17:00  Tue 2027-03-02 18:00    1:00    3/4   0:45:00  28:30:00  demurrage    20 Demurrage; 8 Crane (3/4)
    Tue 2027-03-02 18:00  Tue 2027-03-02 20:00    2:00   100%   2:00:00  30:30:00  demurrage    20 Demurrage

    Clock starts     Mon 2027-03-01 08:00       6 Notice
    Allowance spent  Tue 2027-03-02 13:00
    Clock stops      Tue 2027-03-02 20:00       7 Completion
    Time allowed     24:00:00 (1d 00h 00m 00s)  5 Laytime
    Time counted     30:30:00 (1d 06h 30m 00s)
    Time over        6:30:00 (0d 06h 30m 00s)

    The charterer owes USD 4,875.00 in demurrage, for 6:30:00 at USD 18,000.00 per day (clause 20).
    """
  expect_statement(contract, log, statement)
}

test "an excuse begins at the end of the minute that the allowance cuts short" with scenarios {
  contract = contract_allowing("12 hours", [
    `clause 8 "Swell": count swell at 50%`,
    `clause 9 "Weather": excuse rain once the allowance is spent`,
  ])
  log = """
    event,from,to
    notice,2027-03-01 02:00,
    loading,2027-03-01 08:00,2027-03-01 23:00
    swell,2027-03-01 09:00,2027-03-01 10:01
    rain,2027-03-01 20:00,2027-03-01 23:00
    """
  statement = """
    From                  To                    Length  Share   Counted     Total  Verdict      Clause
    Mon 2027-03-01 02:00  Mon 2027-03-01 08:00    6:00      -         -            not started  6 Notice
    Mon 2027-03-01 08:00  Mon 2027-03-01 09:00    1:00   100%   1:00:00   1:00:00  laytime      5 Laytime
    Mon 2027-03-01 09:00  Mon 2027-03-01 10:01    1:01    50%   0:30:30   1:30:30  laytime      5 Laytime; 8 Swell (50%)
    Mon 2027-03-01 10:01  Mon 2027-03-01 20:31   10:30   100%  10:29:30  12:00:00  laytime      5 Laytime
    Mon 2027-03-01 20:31  Mon 2027-03-01 23:00    2:29      -         -            excused      9 Weather

    Clock starts     Mon 2027-03-01 08:00       6 Notice
    Allowance spent  Mon 2027-03-01 20:31
    Clock stops      Mon 2027-03-01 23:00       7 Completion
    Time allowed     12:00:00 (0d 12h 00m 00s)  5 Laytime
    Time counted     12:00:00 (0d 12h 00m 00s)
    Time saved       0:00:00 (0d 00h 00m 00s)

    Note: the allowance runs out in the minute from 2027-03-01 20:30, which counts only 0:00:30.

    Nothing is owed.
    """
  expect_statement(contract, log, statement)
}

test "the allowance cuts short a minute that counts in part" with scenarios {
  contract = contract_allowing(
    "10 hours",
    [
      `clause 8 "Crane": count crane-down at 2/3 until the allowance is spent`,
      `clause 9 "Swell": count swell at 25%`,
    ],
    demurrage: "USD 25,000 per day",
  )
  log = """
    event,from,to
    notice,2027-03-01 02:00,
    loading,2027-03-01 08:00,2027-03-02 02:00
    swell,2027-03-01 08:00,2027-03-01 08:07
    crane-down,2027-03-01 16:00,2027-03-01 22:00
    swell,2027-03-02 01:00,2027-03-02 03:00
    """
  statement = """
    From                  To                    Length  Share  Counted     Total  Verdict      Clause
    Mon 2027-03-01 02:00  Mon 2027-03-01 08:00    6:00      -        -            not started  6 Notice
    Mon 2027-03-01 08:00  Mon 2027-03-01 08:07    0:07    25%  0:01:45   0:01:45  laytime      5 Laytime; 9 Swell (25%)
    Mon 2027-03-01 08:07  Mon 2027-03-01 16:00    7:53   100%  7:53:00   7:54:45  laytime      5 Laytime
    Mon 2027-03-01 16:00  Mon 2027-03-01 19:08    3:08    2/3  2:05:15  10:00:00  laytime      5 Laytime; 8 Crane (2/3)
    Mon 2027-03-01 19:08  Mon 2027-03-01 22:00    2:52   100%  2:52:00  12:52:00  demurrage    20 Demurrage; 8 Crane (lapsed)
    Mon 2027-03-01 22:00  Tue 2027-03-02 01:00    3:00   100%  3:00:00  15:52:00  demurrage    20 Demurrage
    Tue 2027-03-02 01:00  Tue 2027-03-02 02:00    1:00    25%  0:15:00  16:07:00  demurrage    20 Demurrage; 9 Swell (25%)
    Tue 2027-03-02 02:00  Tue 2027-03-02 03:00    1:00      -        -            stopped      7 Completion

    Clock starts     Mon 2027-03-01 08:00       6 Notice
    Allowance spent  Mon 2027-03-01 19:08
    Clock stops      Tue 2027-03-02 02:00       7 Completion
    Time allowed     10:00:00 (0d 10h 00m 00s)  5 Laytime
    Time counted     16:07:00 (0d 16h 07m 00s)
    Time over        6:07:00 (0d 06h 07m 00s)

    Note: the allowance runs out in the minute from 2027-03-01 19:07, which counts only 0:00:35.

    The charterer owes USD 6,371.53 in demurrage, for 6:07:00 at USD 25,000.00 per day (clause 20).
    """
  expect_statement(contract, log, statement)
}

test "of equal shares the first written is shown, and despatch is to the second" with scenarios {
  contract = contract_allowing(
    "36 hours",
    [
      `clause 8 "Swell": count swell lasting at least 30 minutes at 1/2`,
      `clause 9 "Shifting": count shifting at 50%`,
      `clause 21 "Despatch": despatch USD 9,250 per day`,
    ],
    demurrage: "USD 18,500 per day",
  )
  log = """
    event,from,to
    notice,2027-03-01 02:00,
    shifting,2027-03-01 07:00,2027-03-01 09:00
    swell,2027-03-01 08:30,2027-03-01 09:45
    loading,2027-03-01 10:00,2027-03-02 10:00
    swell,2027-03-01 15:00,2027-03-01 15:20
    """
  statement = """
    From                  To                    Length  Share   Counted     Total  Verdict      Clause
    Mon 2027-03-01 02:00  Mon 2027-03-01 08:00    6:00      -         -            not started  6 Notice
    Mon 2027-03-01 08:00  Mon 2027-03-01 08:30    0:30    50%   0:15:00   0:15:00  laytime      5 Laytime; 9 Shifting (50%)
    Mon 2027-03-01 08:30  Mon 2027-03-01 09:00    0:30    1/2   0:15:00   0:30:00  laytime      5 Laytime; 8 Swell (1/2); 9 Shifting (50%)
    Mon 2027-03-01 09:00  Mon 2027-03-01 09:45    0:45    1/2   0:22:30   0:52:30  laytime      5 Laytime; 8 Swell (1/2)
    Mon 2027-03-01 09:45  Tue 2027-03-02 10:00   24:15   100%  24:15:00  25:07:30  laytime      5 Laytime

    Clock starts  Mon 2027-03-01 08:00       6 Notice
    Clock stops   Tue 2027-03-02 10:00       7 Completion
    Time allowed  36:00:00 (1d 12h 00m 00s)  5 Laytime
    Time counted  25:07:30 (1d 01h 07m 30s)
    Time saved    10:52:30 (0d 10h 52m 30s)

    The owner owes USD 4,191.41 in despatch, for 10:52:30 at USD 9,250.00 per day (clause 21).
    """
  expect_statement(contract, log, statement)
}

test "an event can still be named count, and then there are no shares or seconds" with scenarios {
  contract = contract_allowing("24 hours", ["periods count", `clause 8 "Tally": excuse count`])
  log = """
    event,from,to
    notice,2027-03-01 02:00,
    loading,2027-03-01 08:00,2027-03-02 12:00
    count,2027-03-01 12:00,2027-03-01 13:30
    """
  statement = """
    From                  To                    Length  Counted  Total  Verdict      Clause
    Mon 2027-03-01 02:00  Mon 2027-03-01 08:00    6:00        -         not started  6 Notice
    Mon 2027-03-01 08:00  Mon 2027-03-01 12:00    4:00     4:00   4:00  laytime      5 Laytime
    Mon 2027-03-01 12:00  Mon 2027-03-01 13:30    1:30        -         excused      8 Tally
    Mon 2027-03-01 13:30  Tue 2027-03-02 09:30   20:00    20:00  24:00  laytime      5 Laytime
    Tue 2027-03-02 09:30  Tue 2027-03-02 12:00    2:30     2:30  26:30  demurrage    20 Demurrage

    Clock starts     Mon 2027-03-01 08:00  6 Notice
    Allowance spent  Tue 2027-03-02 09:30
    Clock stops      Tue 2027-03-02 12:00  7 Completion
    Time allowed     24:00 (1d 00h 00m)    5 Laytime
    Time counted     26:30 (1d 02h 30m)
    Time over        2:30 (0d 02h 30m)

    The charterer owes USD 1,875.00 in demurrage, for 2:30 at USD 18,000.00 per day (clause 20).
    """
  expect_statement(contract, log, statement)
}

test "a share that can't be counted is refused with its line" with scenarios {
  share = each("1/7", "100%")
  contract = contract_allowing("36 hours", ["clause 8 \"Swell\": count swell at {share}"])
  log = """
    event,from,to
    notice,2027-03-01 02:00,
    loading,2027-03-01 10:00,2027-03-02 10:00
    """
  message = "contract:6: {share} of a minute isn't a whole number of seconds from 1 to 59"
  expect_refusal(contract, log, message)
}
