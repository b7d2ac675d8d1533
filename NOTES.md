# Notes

## Open questions about the spec
None.

## Rules that must always hold
1. Every minute of the port call is in exactly one stretch of the statement.
2. A minute counts once, at the lowest share that applies, and not at all if it's excused, however
   many clauses or logged events cover it. Another `count` clause or excuse, or a lower share, never
   raises the total.
3. A clause that depends on the allowance switches at the end of the very minute in which the
   allowance runs out, even in the middle of a logged event. That minute counts only what was left.
4. The counted stretches, as printed, add up to the total to the second, and the laytime ones to the
   allowance, or to the total if that's less. No counted time is rounded.
5. Each stretch names the clauses that decided it, and ends just where one changes its answer.
6. Nobody pays for a ship that kept within its allowance, and an overrun is charged pro rata to the
   second, to the nearest cent.
7. A misspelled event, a malformed time or a clause that can't be read is refused with its line,
   and never skipped on the way to a bill, unless it's inside a remark's quotes, as under rule 11.
8. A contract with no `count` clause gets a statement with no shares and no seconds, and may use
   `count` as a name, as any contract may.
9. No second is deducted twice. `Total deducted` adds up the lines above it, and with the time
   counted and what the allowance cuts from its last minute, it makes up the time that the clock
   ran.
10. `--deductions` only adds its table. It changes no stretch, summary, note, amount or refusal.
11. No row of a log is lost to a quote without a refusal or a note.

## Other rules
- The allowance is spent when it's met. Rain that begins just as the last allowed minute ends isn't
  excused by a clause that lapses.
- Every day has 24 hours. For a port that changes its clocks during a call, write the log in one
  offset throughout.
- Nothing is owed for time saved unless the contract has a despatch clause.
- The statement runs from the first logged time to the last, and further if the clock starts earlier
  or stops later. If the clock stops before all of those, the statement begins at the stop.
- A start or stop clause doesn't apply if its event wasn't logged, its `if` isn't met, or what it
  waits for never comes. The statement notes each one. If none applies, there's no statement.
- Of start or stop clauses that tie, the one that's written first is cited.
- If the clock stops before it's due to start, nothing counts, and the statement notes that.
- A counted or excused stretch cites every excuse and `count` clause that applies, together in the
  contract's order, and then those that would apply but have lapsed. Counted time cites the
  allowance or the demurrage clause first.
- Of equal lowest shares, the `Share` column has the first written. A share is printed as it's
  written, but without any space around its `/` or before its `%`.
- A share's numbers are read like any other, with commas and the same limit on size, but have no
  decimal point. So `50.0%` is refused.
- A minute that the allowance cuts short stays in its stretch, under that stretch's share. Its note
  follows any others.
- What comes off a minute is the deduction of just one clause: the one with the lowest share that
  applies, where an excuse is lower than any, and of those that tie, the first written.
- In a minute that the allowance cuts short, a `count` clause takes off what it does in any other.
- A spell is measured whole, including any part before the clock starts or after it stops.
- A daily or weekly range that ends where it begins, such as `08:00 to 08:00`, is the whole cycle.
  `Monday to Monday` includes its last day, and so is just Monday.
- A time after several days is refused with the line of the day that has the time. A parenthesis or
  a defined name keeps days apart, so `(Monday) or Thursday 08:00` is allowed.
- The calendar runs from 0000-01-01 00:00 up to 9999-12-31 23:59, and a time that would be later
  never comes. Days and weeks go on past both ends, so no spell is cut short there.
- An amount is rounded once, with half a cent going up, and has two decimal places in any currency.
  Half a minute of a cargo's allowance goes up too.
- A log's remark or heading may have several lines, unless its quotes could be strays that swallow a
  row, as two ditto marks (`"`) do. With its quotes taken as plain text, it's refused if its first
  and last lines make whole rows and either quote is alone in its cell. It's also refused if a time
  inside its quotes falls in the `from` column. Just one such time is allowed, where it only takes
  the place of the row's own `from`, which has moved to another column.
- The advice to remove the stray quote or put the remark on one line also ends the refusal of a
  quote that isn't valid CSV, and of a row of several lines with too many or too few cells.
- A row of several lines gets its note even if all its cells are blank.
- A contract's lines may end with any of Unicode's line breaks, such as a word processor's. A log's
  end with LF or CR LF.
- A clause's number is kept as it's written, so 6(a) and 6(A) are different clauses.
- Commas in a number have to group thousands. A log's time may have seconds only if they're `:00`.
- A log's header names `event`, `from` and `to` once each. Other headings may repeat.
- A phrase can be nested 200 deep, and a chain of definitions 1,000. The phrases between one
  definition and the next count toward the 1,000.
