# Notes

## Open questions about the spec
- **Can a minute count in part?** Some contracts count time at half rate. The spec has each minute
  in one stretch, and a half-rate minute could straddle the end of the allowance. So a minute counts
  whole or not at all.
- **Is the allowance spent when it's met, or when it's passed?** When it's met. Rain that begins
  just as the last allowed minute ends isn't excused by a clause that lapses.
- **Do the port's clocks ever change?** Singapore's don't. All times are the port's local time, and
  every day has 24 hours. For a port that changes its clocks during a call, write the log in one
  offset throughout.
- **Is anything owed for time saved?** The spec only speaks of overruns. Nothing is, unless the
  contract has a despatch clause.
- **Is despatch for the allowance that's left, or for all the time saved?** For the allowance that's
  left. A contract that pays for "all time saved" would also pay for a weekend that the ship didn't
  have to wait through, and can't be written yet.
- **Should `Sunday unless loading or holiday` need parentheses?** It's taken as `Sunday unless
  (loading or holiday)`, as README.md says, so someone who meant to excuse holidays isn't warned.
  To ask would also refuse `Sunday unless loading or shifting`, which reads only one way.

## Rules that must always hold
1. Every minute of the port call is in exactly one stretch of the statement.
2. A minute is deducted once, however many excuses or logged events cover it.
3. A clause that depends on the allowance switches at the very minute that the allowance runs out,
   even in the middle of a logged event.
4. The counted stretches add up exactly to the total.
5. Each stretch names the clauses that decided it, and ends just where one changes its answer.
6. Nobody pays for a ship that kept within its allowance, and an overrun is charged pro rata, to
   the nearest cent.
7. A misspelled event, a malformed time or a clause that can't be read is refused with its line,
   and never skipped on the way to a bill.

## Other rules
- The statement runs from the first logged time to the last, and further if the clock starts earlier
  or stops later. If the clock stops before all of those, the statement begins at the stop.
- A start or stop clause doesn't apply if its event wasn't logged, its `if` isn't met, or what it
  waits for never comes. The statement notes each one. If none applies, there's no statement.
- Of start or stop clauses that tie, the one that's written first is cited.
- If the clock stops before it's due to start, nothing counts, and the statement notes that.
- An excused stretch cites every excuse that applies, in the contract's order. Any stretch also
  cites the excuses that would apply but have lapsed.
- A spell is measured whole, including any part before the clock starts or after it stops.
- A daily or weekly range that ends where it begins, such as `08:00 to 08:00`, is the whole cycle.
  `Monday to Monday` includes its last day, and so is just Monday.
- The calendar runs from 0000-01-01 00:00 up to 9999-12-31 23:59, and a time that would be later
  never comes. Days and weeks go on past both ends, so no spell is cut short there.
- An amount is rounded once, with half a cent going up, and has two decimal places in any currency.
  Half a minute of a cargo's allowance goes up too.
- A log's remark or heading may have several lines, unless its quotes could be strays that swallow a
  row, as two ditto marks (`"`) do. So it's refused if another of its lines has a time in the `from`
  column, or if its first and last lines make whole rows and either quote is alone in its cell.
- A contract's lines may end with any of Unicode's line breaks, such as a word processor's. A log's
  end with LF or CR LF.
- A clause's number is kept as it's written, so 6(a) and 6(A) are different clauses.
- Commas in a number have to group thousands. A log's time may have seconds only if they're `:00`.
- A log's header names `event`, `from` and `to` once each. Other headings may repeat.
- A phrase can be nested 200 deep, and a chain of definitions 1,000. The phrases between one
  definition and the next count toward the 1,000.
