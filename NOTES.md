# Notes

## Open questions about the spec
- **Can a minute count in part?** Some contracts count time at half rate. The spec has each minute
  in one stretch, and a half-rate minute could straddle the end of the allowance. So a minute counts
  whole or not at all.
- **Is the allowance spent when it's met, or when it's passed?** When it's met. Rain that begins
  just as the last allowed minute ends isn't excused by a clause that lapses.
- **Do the port's clocks ever change?** Singapore's don't. All times are the port's local time, and
  every day has 24 hours. For a port that changes its clocks during a call, write the log in one
  offset throughout.

## Rules that must always hold
1. Every minute of the port call is in exactly one stretch of the statement.
2. A minute is deducted once, however many excuses or logged events cover it.
3. A clause that depends on the allowance switches at the very minute that the allowance runs out,
   even in the middle of a logged event.
4. The counted stretches add up exactly to the total.
5. Each stretch names the clauses that decided it, and ends just where one changes its answer.
6. Nobody pays for a ship that kept within its allowance, and an overrun is charged pro rata, to
   the nearest cent.
7. A mistake in the contract or the log, such as a misspelled event, is refused with its line. It
   never becomes a wrong bill.
