MV Sentosa Dawn, loading at Singapore

From                  To                    Length  Share  Counted     Total  Verdict      Clause
Mon 2027-03-01 02:00  Mon 2027-03-01 08:00    6:00      -        -            not started  6 Notice
Mon 2027-03-01 08:00  Mon 2027-03-01 10:00    2:00   100%  2:00:00   2:00:00  laytime      5 Laytime
Mon 2027-03-01 10:00  Mon 2027-03-01 12:00    2:00    3/4  1:30:00   3:30:00  laytime      5 Laytime; 8 Crane (3/4)
Mon 2027-03-01 12:00  Mon 2027-03-01 13:00    1:00    50%  0:30:00   4:00:00  laytime      5 Laytime; 8 Crane (3/4); 9 Swell (50%)
Mon 2027-03-01 13:00  Mon 2027-03-01 14:15    1:15    50%  0:37:30   4:37:30  laytime      5 Laytime; 9 Swell (50%)
Mon 2027-03-01 14:15  Mon 2027-03-01 19:38    5:23   100%  5:22:30  10:00:00  laytime      5 Laytime
Mon 2027-03-01 19:38  Mon 2027-03-01 22:00    2:22    50%  1:11:00  11:11:00  demurrage    11 Demurrage; 10 Storm (50%)
Mon 2027-03-01 22:00  Mon 2027-03-01 23:15    1:15    50%  0:37:30  11:48:30  demurrage    11 Demurrage; 10 Storm (50%); 9 Swell (lapsed)
Mon 2027-03-01 23:15  Tue 2027-03-02 02:00    2:45   100%  2:45:00  14:33:30  demurrage    11 Demurrage

Clock starts     Mon 2027-03-01 08:00       6 Notice
Allowance spent  Mon 2027-03-01 19:38
Clock stops      Tue 2027-03-02 02:00       7 Completion
Time allowed     10:00:00 (0d 10h 00m 00s)  5 Laytime
Time counted     14:33:30 (0d 14h 33m 30s)
Time over        4:33:30 (0d 04h 33m 30s)

Note: the allowance runs out in the minute from 2027-03-01 19:37, which counts only 0:00:30.

The charterer owes USD 3,418.75 in demurrage, for 4:33:30 at USD 18,000.00 per day (clause 11).
