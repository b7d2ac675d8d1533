Event,From,To,Remarks
Notice,2027-02-04 15:20,,
Shifting,2027-02-05 09:00,2027-02-05 11:45,"anchorage to berth, two tugs"
All fast,2027-02-05 11:45,,
Loading,2027-02-05 13:00,2027-02-05 22:00,
Rain,2027-02-05 14:10,2027-02-05 14:25,light shower
Loading,2027-02-08 08:00,2027-02-08 16:00,overtime gang
Rain,2027-02-08 15:00,2027-02-08 18:30,
Loading,2027-02-09 08:00,2027-02-11 17:40,
Breakdown,2027-02-10 06:00,2027-02-10 08:15,no. 2 hatch cover
Rain,2027-02-11 09:00,2027-02-11 12:00,
Documents on board,2027-02-11 19:05,,
