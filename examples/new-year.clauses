# Weekends and holidays are excused unless the ship works through them.
title "MV Merlion Grace, loading wheat at Singapore"

moments notice, all-fast, documents-on-board
periods loading, rain, shifting, breakdown

define holiday     = 2027-02-06 to 2027-02-08  # Chinese New Year, and the day in lieu
define weekend     = Saturday 12:00 to Monday 08:00
define working-day = Monday to Friday unless holiday

clause 5 "Laytime": allow 30,000 tonnes at 12,000 per day

clause 6(a) "Morning notice":
  start at next 13:00 while working-day from notice if notice is during 00:00 to 12:00
clause 6(b) "Afternoon notice":
  start at next 08:00 while working-day from notice if notice is during 12:00 to 24:00
clause 6(c) "Early loading": start at start of loading

clause 7 "Completion": stop at later of end of loading, documents-on-board

clause 8(a) "Weekends": excuse weekend unless loading until the allowance is spent
clause 8(b) "Holidays":
  excuse holiday or 7 hours before holiday or 8 hours after holiday
  unless loading
  until the allowance is spent

clause 9 "Weather":    excuse rain lasting at least 30 minutes until the allowance is spent
clause 10 "Shifting":  excuse first 2 hours of each shifting
clause 11 "Breakdown": excuse breakdown

clause 12 "Demurrage": demurrage USD 22,500 per day
clause 13 "Despatch":  despatch USD 11,250 per day
