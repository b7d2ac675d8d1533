event,from,to,remarks
notice,2027-03-01 02:00,,tendered at the anchorage
loading,2027-03-01 10:30,2027-03-03 09:45,
rain,2027-03-01 15:00,2027-03-01 18:00,hatches closed
breakdown,2027-03-01 17:00,2027-03-01 19:30,ship's crane
rain,2027-03-03 02:00,2027-03-03 05:00,
breakdown,2027-03-03 04:00,2027-03-03 06:00,ship's crane again
