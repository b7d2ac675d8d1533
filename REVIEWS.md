# Reviews

## 2027-01-07, at d4aacd7
**No bug found.**

### What was tried
- 4,000 random contracts and logs against a minute-by-minute model, written for this review and not
  kept. They had every kind of condition, ranges of whole days, cargo allowances, shares from 1/60
  to 59/60, `until` and `once`, and dates around 1970, leap days and a year's end. Every stretch,
  deduction and amount agreed, as did the allowance's last minute. `--deductions` only added its
  table.
- Logs with other line ends and encodings, stray quotes and malformed times, and ones that were
  empty, cut short or given twice. Odd numbers, shares and titles in the contract. Swapped files, a
  folder, and a full or closed output. Apart from the gaps below, each was read rightly or refused.
- The limits on depth and one past them, the largest amounts and lengths, 3,000 excuses, and a row
  that ends 5,000 years late. None crashed, and each took under a second.

### Gaps for the owner to decide
None is counted as a bug, since README.md or NOTES.md allows each. "The rain example" is
examples/rain.clauses with examples/rain.csv, where the charterer owes USD 5,437.50.

1. **A mistyped date is billed without a warning.** Nothing questions a row that's far from the
   rest. In the rain example, begin the first rain in 2026, and the *owner* owes USD 656.25, with no
   note. Add a second call's rows, the same but in April, and the two are billed as one, for
   USD 560,062.50. The stretches do show the dates. Should a very long row or call get a note?
2. **Two stray quotes can still lose a row.** NOTES.md's test for them misses some, when there's
   another slip too. Add these rows to the rain example:

       rain,2027-03-02 01:00,2027-03-02 02:00,"heavy
       rain,2027-03-02 0300,2027-03-02 04:00,swell 6"

   The second is read as part of a remark, so its malformed time isn't refused, and the bill is
   USD 4,687.50. With the slips mended it's USD 2,437.50. No time has to be mistyped if the remarks
   come before `from`, and the unclosed one has a comma. This loses Monday's rain:

       event,remarks,from,to
       notice,,2027-03-01 02:00,
       loading,,2027-03-01 10:30,2027-03-03 09:45
       rain,"heavy, hatches closed,2027-03-01 15:00,2027-03-01 18:00
       rain,",2027-03-02 01:00,2027-03-02 02:00

   It bills USD 9,562.50, and USD 7,312.50 once mended. Both logs are valid CSV. Should every remark
   of several lines get a note?
3. **The order of clauses decides whose deduction an overlap is.** This is the open question in
   NOTES.md. The rain example shows Weather 3:00 and Breakdown 3:30. Swap the two clauses, and it
   shows Weather 2:00 and Breakdown 4:30. The total and the bill are the same, but the table doesn't
   tell the other side that an hour was shared.
4. **A log with unusual line ends can be read as having no rows.** Only LF and CR LF end a log's
   lines. A lone CR is refused, but with U+2028, U+0085, VT or FF throughout, the whole of rain.csv
   is taken for its header. That gives a bill if the contract starts and stops at fixed times. With
   `start 2027-03-01 08:00` and `stop at 2027-03-03 09:45`, it's USD 10,312.50 in place of
   USD 5,437.50, with no note. Should a log with no rows get one?
5. **Waiting for what never comes is slow,** since `next` looks as far as the year 9999. One such
   clause took 0.5 s with working days, and 4 s and 500 MB with six daily shifts. Four clauses, each
   with those shifts and office hours, took 27 s.
