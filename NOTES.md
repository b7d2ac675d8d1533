# Notes

## Open questions about the spec
None.

## Rules that must always hold
1. Every minute of the port call is in exactly one stretch of the statement.
2. A minute counts once, at the lowest share that applies, and not at all if it's excused, however
   many clauses or logged events cover it. Another `count` clause or excuse, or a lower share, never
   raises the total.
3. The allowance is spent at the end of the very minute in which it's met, and the clauses that
   depend on it switch there, even in the middle of a logged event. That minute counts only what was
   left. It stays in its stretch, under that stretch's share, and a `count` clause takes as much off
   it as off any other.
4. The counted stretches, as printed, add up to the total to the second, and the laytime ones to the
   allowance, or to the total if that's less. No counted time is rounded.
5. Each stretch names the clauses that decided it, and ends just where one changes its answer.
6. Nobody pays for a ship that kept within its allowance, and an overrun is charged pro rata to the
   second, to the nearest cent.
7. No second is deducted twice. `Total deducted` adds up the lines above it, and with the time
   counted and what the allowance cuts from its last minute, it makes up the time that the clock
   ran.
8. Nothing is skipped unnoticed on the way to a bill. A misspelled event, a malformed time or a
   clause that can't be read is refused with its line, unless it's in a row that a remark's quotes
   have swallowed. No row is lost in that way without a refusal or a note.

## Other rules
### The contract
- Its lines may end with any of Unicode's line breaks, such as a word processor's.
- A clause's number is kept as it's written, so 6(a) and 6(A) are different clauses.
- `count` isn't a reserved word, so it may be a name.
- Commas in a number have to group thousands. A share's numbers are read like any other, with the
  same limit on size, but have no decimal point. So `50.0%` is refused.
- A daily or weekly range that ends where it begins, such as `08:00 to 08:00`, is the whole cycle.
  `Monday to Monday` includes its last day, and so is just Monday.
- A time after several days is refused with the line of the day that has the time. A parenthesis or
  a defined name keeps days apart, so `(Monday) or Thursday 08:00` is allowed.

### The log
- Its header names `event`, `from` and `to` once each. Other headings may repeat.
- A time may have seconds only if they're `:00`.
- A row of several lines gets its note even if all its cells are blank. One that isn't blank is
  refused if a cell's quotes, taken as plain text, show either sign of a swallowed row:
  - The cell's first and last lines make whole rows, and either quote is alone in its cell.
  - A time inside the quotes falls in the `from` column. Just one such time is allowed, where it
    only takes the place of the row's own `from`, which has moved to another column.

  That refusal ends with advice to remove the stray quote or put the remark on one line. So does
  the refusal of a quote that isn't valid CSV, and of a row of several lines with too many or too
  few cells.

### The clock
- A start or stop clause doesn't apply if its event wasn't logged, its `if` isn't met, or what it
  waits for never comes. The statement notes each one. If none applies, there's no statement.
- If the clock stops before it's due to start, nothing counts, and the statement notes that.
- A spell is measured whole, including any part before the clock starts or after it stops.

### The statement
- A counted or excused stretch cites every excuse and `count` clause that applies, together in the
  contract's order, and then those that would apply but have lapsed. Counted time cites the
  allowance or the demurrage clause first.
- Of equal lowest shares, the `Share` column has the first written. A share is printed as it's
  written, but without any space around its `/` or before its `%`.
- The note on a minute that the allowance cuts short follows any others.
- An amount is rounded once, with half a cent going up, and has two decimal places in any currency.
  Half a minute of a cargo's allowance goes up too.
