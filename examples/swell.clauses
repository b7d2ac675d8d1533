title "MV Sentosa Dawn, loading at Singapore"

moments notice
periods loading, crane-down, swell, storm

clause 5 "Laytime":    allow 10 hours
clause 6 "Notice":     start 6 hours after notice
clause 7 "Completion": stop at end of loading
clause 8 "Crane":      count crane-down at 3/4
clause 9 "Swell":      count swell at 50% until the allowance is spent
clause 10 "Storm":     count storm at 50% once the allowance is spent
clause 11 "Demurrage": demurrage USD 18,000 per day
