title "MV Straits Pioneer, loading at Singapore"

moments notice
periods loading, rain, breakdown

clause 5 "Laytime":    allow 36 hours
clause 6 "Notice":     start 6 hours after notice
clause 7 "Completion": stop at end of loading
clause 8 "Weather":    excuse rain until the allowance is spent
clause 9 "Breakdown":  excuse breakdown
clause 10 "Demurrage": demurrage USD 18,000 per day
clause 11 "Despatch":  despatch USD 9,000 per day
