MV Straits Pioneer, loading at Singapore

From                  To                    Length  Counted  Total  Verdict      Clause
Mon 2027-03-01 02:00  Mon 2027-03-01 08:00    6:00        -         not started  6 Notice
Mon 2027-03-01 08:00  Mon 2027-03-01 15:00    7:00     7:00   7:00  laytime      5 Laytime
Mon 2027-03-01 15:00  Mon 2027-03-01 17:00    2:00        -         excused      8 Weather
Mon 2027-03-01 17:00  Mon 2027-03-01 18:00    1:00        -         excused      8 Weather; 9 Breakdown
Mon 2027-03-01 18:00  Mon 2027-03-01 19:30    1:30        -         excused      9 Breakdown
Mon 2027-03-01 19:30  Wed 2027-03-03 00:30   29:00    29:00  36:00  laytime      5 Laytime
Wed 2027-03-03 00:30  Wed 2027-03-03 02:00    1:30     1:30  37:30  demurrage    10 Demurrage
Wed 2027-03-03 02:00  Wed 2027-03-03 04:00    2:00     2:00  39:30  demurrage    10 Demurrage; 8 Weather (lapsed)
Wed 2027-03-03 04:00  Wed 2027-03-03 05:00    1:00        -         excused      9 Breakdown; 8 Weather (lapsed)
Wed 2027-03-03 05:00  Wed 2027-03-03 06:00    1:00        -         excused      9 Breakdown
Wed 2027-03-03 06:00  Wed 2027-03-03 09:45    3:45     3:45  43:15  demurrage    10 Demurrage

Clock starts     Mon 2027-03-01 08:00  6 Notice
Allowance spent  Wed 2027-03-03 00:30
Clock stops      Wed 2027-03-03 09:45  7 Completion
Time allowed     36:00 (1d 12h 00m)    5 Laytime
Time counted     43:15 (1d 19h 15m)
Time over        7:15 (0d 07h 15m)

Clause          Deducted
8 Weather           3:00
9 Breakdown         3:30
Total deducted      6:30

The charterer owes USD 5,437.50 in demurrage, for 7:15 at USD 18,000.00 per day (clause 10).
