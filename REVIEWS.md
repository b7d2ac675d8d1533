# Reviews

## 2027-01-07, at d4aacd7
**No bug found.**

### What was tried
- 4,000 random contracts and logs against a minute-by-minute model, written for this review and not
  kept. They had every kind of condition, ranges of whole days, cargo allowances, shares from 1/60
  to 59/60, `until` and `once`, and dates around 1970, leap days and a year's end. Every stretch,
  deduction and amount agreed, as did the allowance's last minute. `--deductions` only added its
  table.
- Logs with other line ends and encodings, stray quotes and malformed times, and ones that were
  empty, cut short or given twice. Odd numbers, shares and titles in the contract. Swapped files, a
  folder, and a full or closed output. Apart from the gaps below, each was read rightly or refused.
- The limits on depth and one past them, the largest amounts and lengths, 3,000 excuses, and a row
  that ends 5,000 years late. None crashed, and each took under a second.

### Gaps for the owner to decide
None is counted as a bug, since README.md or NOTES.md allows each. "The rain example" is
examples/rain.clauses with examples/rain.csv, where the charterer owes USD 5,437.50.

1. **A mistyped date is billed without a warning.** Nothing questions a row that's far from the
   rest. In the rain example, begin the first rain in 2026, and the *owner* owes USD 656.25, with no
   note. Add a second call's rows, the same but in April, and the two are billed as one, for
   USD 560,062.50. The stretches do show the dates. Should a very long row or call get a note?
2. **Two stray quotes can still lose a row.** NOTES.md's test for them misses some, when there's
   another slip too. Add these rows to the rain example:

       rain,2027-03-02 01:00,2027-03-02 02:00,"heavy
       rain,2027-03-02 0300,2027-03-02 04:00,swell 6"

   The second is read as part of a remark, so its malformed time isn't refused, and the bill is
   USD 4,687.50. With the slips mended it's USD 2,437.50. No time has to be mistyped if the remarks
   come before `from`, and the unclosed one has a comma. This loses Monday's rain:

       event,remarks,from,to
       notice,,2027-03-01 02:00,
       loading,,2027-03-01 10:30,2027-03-03 09:45
       rain,"heavy, hatches closed,2027-03-01 15:00,2027-03-01 18:00
       rain,",2027-03-02 01:00,2027-03-02 02:00

   It bills USD 9,562.50, and USD 7,312.50 once mended. Both logs are valid CSV. Should every remark
   of several lines get a note?
3. **The order of clauses decides whose deduction an overlap is.** This is the open question in
   NOTES.md. The rain example shows Weather 3:00 and Breakdown 3:30. Swap the two clauses, and it
   shows Weather 2:00 and Breakdown 4:30. The total and the bill are the same, but the table doesn't
   tell the other side that an hour was shared.
4. **A log with unusual line ends can be read as having no rows.** Only LF and CR LF end a log's
   lines. A lone CR is refused, but with U+2028, U+0085, VT or FF throughout, the whole of rain.csv
   is taken for its header. That gives a bill if the contract starts and stops at fixed times. With
   `start 2027-03-01 08:00` and `stop at 2027-03-03 09:45`, it's USD 10,312.50 in place of
   USD 5,437.50, with no note. Should a log with no rows get one?
5. **Waiting for what never comes is slow,** since `next` looks as far as the year 9999. One such
   clause took 0.5 s with working days, and 4 s and 500 MB with six daily shifts. Four clauses, each
   with those shifts and office hours, took 27 s.

## 2027-01-07, at 5ad2c15
**One bug found.** It refuses a good log, and gives no wrong bill.

### Bug: a remark of two lines gets a good log refused, if a time follows it
Run examples/rain.clauses over this log. It's valid CSV, as a spreadsheet saves it:

    event,from,to,remarks,entered
    notice,2027-03-01 02:00,,,2027-03-01 02:05
    loading,2027-03-01 10:30,2027-03-03 09:45,,2027-03-03 09:50
    rain,2027-03-01 15:00,2027-03-01 18:00,"hatches closed
    master informed",2027-03-01 18:05

- **The right answer** is a statement for USD 8,062.50 in demurrage. That's what the program gives
  with the remark on one line, or with `Tan` in place of `2027-03-01 18:05`. README.md says that
  other columns are ignored, and NOTES.md that a remark may have several lines, unless its quotes
  could be strays that swallow a row. These couldn't: the remark holds no time and no comma, and its
  last line would make a row of two cells in a log of five. NOTES.md's "a time in the `from` column"
  can be stretched to cover it, but this time is in `entered`.
- **The program** prints no statement, and exits with 1. Its message is untrue, since the quote is
  closed in its own row, and so doesn't tell staff what to mend:

      laytime: log.csv:4: a " here isn't closed until a later row, which would be lost

The same happens with no fifth column, if the header is `event,from,remarks,to`.

### What was tried
- 4,000 valid logs with the rain example's rows, shuffled and repeated, and with extra columns in
  any order, remarks of several lines, either quoting and line end, and byte-order marks. 193 were
  refused with the message above. The rest gave just the example's statement.
- 30,000 copies of the examples with words or characters changed, dropped or added. Each gave a
  statement or a one-line refusal. None crashed.
- Files through links and slow pipes, odd file names, and odd spellings and places of the option.
  Chinese and control characters in titles. The cases in examples.jsonl and ticket.jsonl all pass.
- 200,000 rows under spells or 5,000 holidays, 20,000 `count` clauses, and a remark of a million
  lines each took under 2 s. Ending the loading in 9027, with nights and Sundays excused, took 11 s.

### More gaps for the owner to decide
The five above still stand. Each of these follows README.md's tables, but changes the rain example's
bill of USD 5,437.50 with no note.

6. **A time after several days belongs only to the last.** With
   `start next Monday or Thursday 08:00 from notice`, or `next Monday to Friday 08:00`, the clock
   starts on Monday at 02:00, and the bill is USD 9,937.50. Someone who meant 08:00 on any of those
   days expects USD 5,437.50. README.md says that a phrase with two readings needs parentheses.
   Should these?
7. **`lasting` before `while` has two readings too.** In clause 8,
   `rain lasting at least 2 hours while 08:00 to 16:00` measures the whole shower, and bills
   USD 6,187.50. Measuring only the rain in those hours bills USD 6,937.50. Parentheses are asked
   for only if `lasting` comes second.
8. **Of two notices, the first is used without a word.** Add the row
   `notice,2027-02-28 20:00,,rejected`, and the bill is USD 9,937.50. Should a moment that's logged
   at two different times get a note?
9. **A point is always a decimal point.** `allow 36.30 hours` is 36:18, and bills USD 5,212.50,
   where 36:30 bills USD 5,062.50. `allow 30.000 tonnes at 20,000 per day` is two minutes, and bills
   USD 33,912.50. `Time allowed` does show what was read.
