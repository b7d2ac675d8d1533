// Statements with the table of deductions.
import server/scenarios
import ./helpers { contract_allowing, expect_deductions }

test "an excuse's deduction adds up its spells" with scenarios {
  contract = contract_allowing("36 hours", [
    `clause 8 "Weather": excuse rain until the allowance is spent`,
    `clause 9 "Breakdown": excuse breakdown`,
  ])
  log = """
    event,from,to
    notice,2027-03-01 02:00,
    loading,2027-03-01 10:30,2027-03-03 09:45
    rain,2027-03-01 15:00,2027-03-01 17:00
    breakdown,2027-03-02 09:00,2027-03-02 11:30
    rain,2027-03-02 14:00,2027-03-02 15:00
    """
  above = """
    From                  To                    Length  Counted  Total  Verdict      Clause
    Mon 2027-03-01 02:00  Mon 2027-03-01 08:00    6:00        -         not started  6 Notice
    Mon 2027-03-01 08:00  Mon 2027-03-01 15:00    7:00     7:00   7:00  laytime      5 Laytime
    Mon 2027-03-01 15:00  Mon 2027-03-01 17:00    2:00        -         excused      8 Weather
    Mon 2027-03-01 17:00  Tue 2027-03-02 09:00   16:00    16:00  23:00  laytime      5 Laytime
    Tue 2027-03-02 09:00  Tue 2027-03-02 11:30    2:30        -         excused      9 Breakdown
    Tue 2027-03-02 11:30  Tue 2027-03-02 14:00    2:30     2:30  25:30  laytime      5 Laytime
    Tue 2027-03-02 14:00  Tue 2027-03-02 15:00    1:00        -         excused      8 Weather
    Tue 2027-03-02 15:00  Wed 2027-03-03 01:30   10:30    10:30  36:00  laytime      5 Laytime
    Wed 2027-03-03 01:30  Wed 2027-03-03 09:45    8:15     8:15  44:15  demurrage    20 Demurrage

    Clock starts     Mon 2027-03-01 08:00  6 Notice
    Allowance spent  Wed 2027-03-03 01:30
    Clock stops      Wed 2027-03-03 09:45  7 Completion
    Time allowed     36:00 (1d 12h 00m)    5 Laytime
    Time counted     44:15 (1d 20h 15m)
    Time over        8:15 (0d 08h 15m)
    """
  deductions = """
    Clause          Deducted
    8 Weather           3:00
    9 Breakdown         2:30
    Total deducted      5:30
    """
  below = """
    The charterer owes USD 6,187.50 in demurrage, for 8:15 at USD 18,000.00 per day (clause 20).
    """
  expect_deductions(contract, log, above, deductions, below)
}

test "nothing is deducted off the clock, or once a clause has lapsed" with scenarios {
  contract = contract_allowing("10 hours", [
    `clause 8 "Weather": excuse rain until the allowance is spent`,
    "clause 9: excuse strike",
  ])
  log = """
    event,from,to
    notice,2027-03-01 02:00,
    loading,2027-03-01 08:00,2027-03-02 02:00
    rain,2027-03-01 07:00,2027-03-01 09:30
    rain,2027-03-01 21:00,2027-03-01 23:00
    strike,2027-03-02 02:00,2027-03-02 04:00
    """
  above = """
    From                  To                    Length  Counted  Total  Verdict      Clause
    Mon 2027-03-01 02:00  Mon 2027-03-01 08:00    6:00        -         not started  6 Notice
    Mon 2027-03-01 08:00  Mon 2027-03-01 09:30    1:30        -         excused      8 Weather
    Mon 2027-03-01 09:30  Mon 2027-03-01 19:30   10:00    10:00  10:00  laytime      5 Laytime
    Mon 2027-03-01 19:30  Mon 2027-03-01 21:00    1:30     1:30  11:30  demurrage    20 Demurrage
    Mon 2027-03-01 21:00  Mon 2027-03-01 23:00    2:00     2:00  13:30  demurrage    20 Demurrage; 8 Weather (lapsed)
    Mon 2027-03-01 23:00  Tue 2027-03-02 02:00    3:00     3:00  16:30  demurrage    20 Demurrage
    Tue 2027-03-02 02:00  Tue 2027-03-02 04:00    2:00        -         stopped      7 Completion

    Clock starts     Mon 2027-03-01 08:00  6 Notice
    Allowance spent  Mon 2027-03-01 19:30
    Clock stops      Tue 2027-03-02 02:00  7 Completion
    Time allowed     10:00 (0d 10h 00m)    5 Laytime
    Time counted     16:30 (0d 16h 30m)
    Time over        6:30 (0d 06h 30m)
    """
  deductions = """
    Clause          Deducted
    8 Weather           1:30
    9                   0:00
    Total deducted      1:30
    """
  below = """
    The charterer owes USD 4,875.00 in demurrage, for 6:30 at USD 18,000.00 per day (clause 20).
    """
  expect_deductions(contract, log, above, deductions, below)
}

test "a count clause is cited with its share, and deducts the rest" with scenarios {
  contract = contract_allowing("10 hours", [
    `clause 8 "Crane": count crane-down at 3/4`,
    `clause 9 "Breakdown": excuse breakdown`,
    `clause 10 "Storm": count storm at 50% once the allowance is spent`,
  ])
  log = """
    event,from,to
    notice,2027-03-01 02:00,
    loading,2027-03-01 08:00,2027-03-02 02:00
    crane-down,2027-03-01 10:00,2027-03-01 11:00
    breakdown,2027-03-01 13:00,2027-03-01 13:45
    storm,2027-03-01 18:00,2027-03-01 21:15
    """
  above = """
    From                  To                    Length  Share  Counted     Total  Verdict      Clause
    Mon 2027-03-01 02:00  Mon 2027-03-01 08:00    6:00      -        -            not started  6 Notice
    Mon 2027-03-01 08:00  Mon 2027-03-01 10:00    2:00   100%  2:00:00   2:00:00  laytime      5 Laytime
    Mon 2027-03-01 10:00  Mon 2027-03-01 11:00    1:00    3/4  0:45:00   2:45:00  laytime      5 Laytime; 8 Crane (3/4)
    Mon 2027-03-01 11:00  Mon 2027-03-01 13:00    2:00   100%  2:00:00   4:45:00  laytime      5 Laytime
    Mon 2027-03-01 13:00  Mon 2027-03-01 13:45    0:45      -        -            excused      9 Breakdown
    Mon 2027-03-01 13:45  Mon 2027-03-01 19:00    5:15   100%  5:15:00  10:00:00  laytime      5 Laytime
    Mon 2027-03-01 19:00  Mon 2027-03-01 21:15    2:15    50%  1:07:30  11:07:30  demurrage    20 Demurrage; 10 Storm (50%)
    Mon 2027-03-01 21:15  Tue 2027-03-02 02:00    4:45   100%  4:45:00  15:52:30  demurrage    20 Demurrage

    Clock starts     Mon 2027-03-01 08:00       6 Notice
    Allowance spent  Mon 2027-03-01 19:00
    Clock stops      Tue 2027-03-02 02:00       7 Completion
    Time allowed     10:00:00 (0d 10h 00m 00s)  5 Laytime
    Time counted     15:52:30 (0d 15h 52m 30s)
    Time over        5:52:30 (0d 05h 52m 30s)
    """
  deductions = """
    Clause          Deducted
    8 Crane (3/4)    0:15:00
    9 Breakdown      0:45:00
    10 Storm (50%)   1:07:30
    Total deducted   2:07:30
    """
  below = """
    The charterer owes USD 4,406.25 in demurrage, for 5:52:30 at USD 18,000.00 per day (clause 20).
    """
  expect_deductions(contract, log, above, deductions, below)
}

test "a minute cut short is no deduction, and its note follows the table" with scenarios {
  contract = contract_allowing("10 hours", [`clause 8 "Swell": count swell at 50%`])
  log = """
    event,from,to
    notice,2027-03-01 02:00,
    loading,2027-03-01 08:00,2027-03-01 22:00
    swell,2027-03-01 12:00,2027-03-01 14:15
    """
  above = """
    From                  To                    Length  Share  Counted     Total  Verdict      Clause
    Mon 2027-03-01 02:00  Mon 2027-03-01 08:00    6:00      -        -            not started  6 Notice
    Mon 2027-03-01 08:00  Mon 2027-03-01 12:00    4:00   100%  4:00:00   4:00:00  laytime      5 Laytime
    Mon 2027-03-01 12:00  Mon 2027-03-01 14:15    2:15    50%  1:07:30   5:07:30  laytime      5 Laytime; 8 Swell (50%)
    Mon 2027-03-01 14:15  Mon 2027-03-01 19:08    4:53   100%  4:52:30  10:00:00  laytime      5 Laytime
    Mon 2027-03-01 19:08  Mon 2027-03-01 22:00    2:52   100%  2:52:00  12:52:00  demurrage    20 Demurrage

    Clock starts     Mon 2027-03-01 08:00       6 Notice
    Allowance spent  Mon 2027-03-01 19:08
    Clock stops      Mon 2027-03-01 22:00       7 Completion
    Time allowed     10:00:00 (0d 10h 00m 00s)  5 Laytime
    Time counted     12:52:00 (0d 12h 52m 00s)
    Time over        2:52:00 (0d 02h 52m 00s)
    """
  deductions = """
    Clause          Deducted
    8 Swell (50%)    1:07:30
    Total deducted   1:07:30
    """
  below = """
    Note: the allowance runs out in the minute from 2027-03-01 19:07, which counts only 0:00:30.

    The charterer owes USD 2,150.00 in demurrage, for 2:52:00 at USD 18,000.00 per day (clause 20).
    """
  expect_deductions(contract, log, above, deductions, below)
}

test "with nothing to deduct, the table has just its total" with scenarios {
  contract = contract_allowing("36 hours", [`clause 21 "Despatch": despatch USD 9,000 per day`])
  log = """
    event,from,to
    notice,2027-03-01 02:00,
    loading,2027-03-01 10:30,2027-03-02 08:00
    """
  above = """
    From                  To                    Length  Counted  Total  Verdict      Clause
    Mon 2027-03-01 02:00  Mon 2027-03-01 08:00    6:00        -         not started  6 Notice
    Mon 2027-03-01 08:00  Tue 2027-03-02 08:00   24:00    24:00  24:00  laytime      5 Laytime

    Clock starts  Mon 2027-03-01 08:00  6 Notice
    Clock stops   Tue 2027-03-02 08:00  7 Completion
    Time allowed  36:00 (1d 12h 00m)    5 Laytime
    Time counted  24:00 (1d 00h 00m)
    Time saved    12:00 (0d 12h 00m)
    """
  deductions = """
    Clause          Deducted
    Total deducted      0:00
    """
  below = """
    The owner owes USD 4,500.00 in despatch, for 12:00 at USD 9,000.00 per day (clause 21).
    """
  expect_deductions(contract, log, above, deductions, below)
}

test "a weekend's deduction is in hours" with scenarios {
  contract = contract_allowing("72 hours", [
    `clause 8(a) "Weekends": excuse Saturday 12:00 to Monday 08:00 until the allowance is spent`,
    `clause 8(b) "Weather": excuse rain until the allowance is spent`,
    `clause 21 "Despatch": despatch USD 9,000 per day`,
  ])
  log = """
    event,from,to
    notice,2027-03-05 02:00,
    loading,2027-03-05 09:00,2027-03-09 18:00
    rain,2027-03-08 13:10,2027-03-08 14:35
    """
  above = """
    From                  To                    Length  Counted  Total  Verdict      Clause
    Fri 2027-03-05 02:00  Fri 2027-03-05 08:00    6:00        -         not started  6 Notice
    Fri 2027-03-05 08:00  Sat 2027-03-06 12:00   28:00    28:00  28:00  laytime      5 Laytime
    Sat 2027-03-06 12:00  Mon 2027-03-08 08:00   44:00        -         excused      8(a) Weekends
    Mon 2027-03-08 08:00  Mon 2027-03-08 13:10    5:10     5:10  33:10  laytime      5 Laytime
    Mon 2027-03-08 13:10  Mon 2027-03-08 14:35    1:25        -         excused      8(b) Weather
    Mon 2027-03-08 14:35  Tue 2027-03-09 18:00   27:25    27:25  60:35  laytime      5 Laytime

    Clock starts  Fri 2027-03-05 08:00  6 Notice
    Clock stops   Tue 2027-03-09 18:00  7 Completion
    Time allowed  72:00 (3d 00h 00m)    5 Laytime
    Time counted  60:35 (2d 12h 35m)
    Time saved    11:25 (0d 11h 25m)
    """
  deductions = """
    Clause          Deducted
    8(a) Weekends      44:00
    8(b) Weather        1:25
    Total deducted     45:25
    """
  below = """
    The owner owes USD 4,281.25 in despatch, for 11:25 at USD 9,000.00 per day (clause 21).
    """
  expect_deductions(contract, log, above, deductions, below)
}

test "an overlap goes to the lowest share, and of equal ones to the first written" with scenarios {
  contract = contract_allowing("10 hours", [
    `clause 8 "Crane": count crane-down at 3/4`,
    `clause 9 "Swell": count swell at 1/2`,
    `clause 10 "Shifting": count shifting at 50%`,
    `clause 11 "Weather": excuse rain`,
  ])
  log = """
    event,from,to
    notice,2027-03-01 02:00,
    loading,2027-03-01 08:00,2027-03-01 23:00
    crane-down,2027-03-01 09:00,2027-03-01 12:00
    shifting,2027-03-01 10:00,2027-03-01 13:00
    swell,2027-03-01 11:00,2027-03-01 15:00
    rain,2027-03-01 14:00,2027-03-01 16:00
    """
  above = """
    From                  To                    Length  Share  Counted     Total  Verdict      Clause
    Mon 2027-03-01 02:00  Mon 2027-03-01 08:00    6:00      -        -            not started  6 Notice
    Mon 2027-03-01 08:00  Mon 2027-03-01 09:00    1:00   100%  1:00:00   1:00:00  laytime      5 Laytime
    Mon 2027-03-01 09:00  Mon 2027-03-01 10:00    1:00    3/4  0:45:00   1:45:00  laytime      5 Laytime; 8 Crane (3/4)
    Mon 2027-03-01 10:00  Mon 2027-03-01 11:00    1:00    50%  0:30:00   2:15:00  laytime      5 Laytime; 8 Crane (3/4); 10 Shifting (50%)
    Mon 2027-03-01 11:00  Mon 2027-03-01 12:00    1:00    1/2  0:30:00   2:45:00  laytime      5 Laytime; 8 Crane (3/4); 9 Swell (1/2); 10 Shifting (50%)
    Mon 2027-03-01 12:00  Mon 2027-03-01 13:00    1:00    1/2  0:30:00   3:15:00  laytime      5 Laytime; 9 Swell (1/2); 10 Shifting (50%)
    Mon 2027-03-01 13:00  Mon 2027-03-01 14:00    1:00    1/2  0:30:00   3:45:00  laytime      5 Laytime; 9 Swell (1/2)
    Mon 2027-03-01 14:00  Mon 2027-03-01 15:00    1:00      -        -            excused      9 Swell (1/2); 11 Weather
    Mon 2027-03-01 15:00  Mon 2027-03-01 16:00    1:00      -        -            excused      11 Weather
    Mon 2027-03-01 16:00  Mon 2027-03-01 22:15    6:15   100%  6:15:00  10:00:00  laytime      5 Laytime
    Mon 2027-03-01 22:15  Mon 2027-03-01 23:00    0:45   100%  0:45:00  10:45:00  demurrage    20 Demurrage

    Clock starts     Mon 2027-03-01 08:00       6 Notice
    Allowance spent  Mon 2027-03-01 22:15
    Clock stops      Mon 2027-03-01 23:00       7 Completion
    Time allowed     10:00:00 (0d 10h 00m 00s)  5 Laytime
    Time counted     10:45:00 (0d 10h 45m 00s)
    Time over        0:45:00 (0d 00h 45m 00s)
    """
  deductions = """
    Clause             Deducted
    8 Crane (3/4)       0:15:00
    9 Swell (1/2)       1:30:00
    10 Shifting (50%)   0:30:00
    11 Weather          2:00:00
    Total deducted      4:15:00
    """
  below = """
    The charterer owes USD 562.50 in demurrage, for 0:45:00 at USD 18,000.00 per day (clause 20).
    """
  expect_deductions(contract, log, above, deductions, below)
}
