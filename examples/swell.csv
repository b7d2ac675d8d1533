event,from,to
notice,2027-03-01 02:00,
loading,2027-03-01 08:00,2027-03-02 02:00
crane-down,2027-03-01 10:00,2027-03-01 13:00
swell,2027-03-01 12:00,2027-03-01 14:15
storm,2027-03-01 18:00,2027-03-01 23:15
swell,2027-03-01 22:00,2027-03-01 23:15
