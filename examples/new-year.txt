MV Merlion Grace, loading wheat at Singapore

From                  To                    Length  Counted  Total  Verdict      Clause
Thu 2027-02-04 15:20  Fri 2027-02-05 08:00   16:40        -         not started  6(b) Afternoon notice
Fri 2027-02-05 08:00  Fri 2027-02-05 09:00    1:00     1:00   1:00  laytime      5 Laytime
Fri 2027-02-05 09:00  Fri 2027-02-05 11:00    2:00        -         excused      10 Shifting
Fri 2027-02-05 11:00  Fri 2027-02-05 22:00   11:00    11:00  12:00  laytime      5 Laytime
Fri 2027-02-05 22:00  Sat 2027-02-06 12:00   14:00        -         excused      8(b) Holidays
Sat 2027-02-06 12:00  Mon 2027-02-08 08:00   44:00        -         excused      8(a) Weekends; 8(b) Holidays
Mon 2027-02-08 08:00  Mon 2027-02-08 15:00    7:00     7:00  19:00  laytime      5 Laytime
Mon 2027-02-08 15:00  Mon 2027-02-08 16:00    1:00        -         excused      9 Weather
Mon 2027-02-08 16:00  Mon 2027-02-08 18:30    2:30        -         excused      8(b) Holidays; 9 Weather
Mon 2027-02-08 18:30  Tue 2027-02-09 08:00   13:30        -         excused      8(b) Holidays
Tue 2027-02-09 08:00  Wed 2027-02-10 06:00   22:00    22:00  41:00  laytime      5 Laytime
Wed 2027-02-10 06:00  Wed 2027-02-10 08:15    2:15        -         excused      11 Breakdown
Wed 2027-02-10 08:15  Thu 2027-02-11 03:15   19:00    19:00  60:00  laytime      5 Laytime
Thu 2027-02-11 03:15  Thu 2027-02-11 09:00    5:45     5:45  65:45  demurrage    12 Demurrage
Thu 2027-02-11 09:00  Thu 2027-02-11 12:00    3:00     3:00  68:45  demurrage    12 Demurrage; 9 Weather (lapsed)
Thu 2027-02-11 12:00  Thu 2027-02-11 19:05    7:05     7:05  75:50  demurrage    12 Demurrage

Clock starts     Fri 2027-02-05 08:00  6(b) Afternoon notice
Allowance spent  Thu 2027-02-11 03:15
Clock stops      Thu 2027-02-11 19:05  7 Completion
Time allowed     60:00 (2d 12h 00m)    5 Laytime
Time counted     75:50 (3d 03h 50m)
Time over        15:50 (0d 15h 50m)

Note: clause 6(a) doesn't apply, because its 'if' isn't met at 2027-02-04 15:20.

The charterer owes USD 14,843.75 in demurrage, for 15:50 at USD 22,500.00 per day (clause 12).
