# laytime

A ship's contract allows it so much time to load, and the charterer pays the owner for any overrun.
`laytime` is a command for the operations staff who work that out. You write the contract's clauses
in a small language, and the command runs them over the port log. It prints a statement that shows
the clause behind every stretch of time, and what is owed.

*Laytime* is time counted within the allowance, *demurrage* is time counted beyond it, and
*despatch* is what some owners pay for time saved.

## Running it
From this folder, build the command, and then give it a contract and a log:

    stet build
    tmp/main examples/rain.clauses examples/rain.csv

The contract, examples/rain.clauses, names the events that may be logged, and then gives its
clauses:

```
title "MV Straits Pioneer, loading at Singapore"

moments notice
periods loading, rain, breakdown

clause 5 "Laytime":    allow 36 hours
clause 6 "Notice":     start 6 hours after notice
clause 7 "Completion": stop at end of loading
clause 8 "Weather":    excuse rain until the allowance is spent
clause 9 "Breakdown":  excuse breakdown
clause 10 "Demurrage": demurrage USD 18,000 per day
clause 11 "Despatch":  despatch USD 9,000 per day
```

The log, examples/rain.csv, says when each event happened:

```
event,from,to,remarks
notice,2027-03-01 02:00,,tendered at the anchorage
loading,2027-03-01 10:30,2027-03-03 09:45,
rain,2027-03-01 15:00,2027-03-01 18:00,hatches closed
breakdown,2027-03-01 17:00,2027-03-01 19:30,ship's crane
rain,2027-03-03 02:00,2027-03-03 05:00,
breakdown,2027-03-03 04:00,2027-03-03 06:00,ship's crane again
```

The command prints this statement:

```
MV Straits Pioneer, loading at Singapore

From                  To                    Length  Counted  Total  Verdict      Clause
Mon 2027-03-01 02:00  Mon 2027-03-01 08:00    6:00        -         not started  6 Notice
Mon 2027-03-01 08:00  Mon 2027-03-01 15:00    7:00     7:00   7:00  laytime      5 Laytime
Mon 2027-03-01 15:00  Mon 2027-03-01 17:00    2:00        -         excused      8 Weather
Mon 2027-03-01 17:00  Mon 2027-03-01 18:00    1:00        -         excused      8 Weather; 9 Breakdown
Mon 2027-03-01 18:00  Mon 2027-03-01 19:30    1:30        -         excused      9 Breakdown
Mon 2027-03-01 19:30  Wed 2027-03-03 00:30   29:00    29:00  36:00  laytime      5 Laytime
Wed 2027-03-03 00:30  Wed 2027-03-03 02:00    1:30     1:30  37:30  demurrage    10 Demurrage
Wed 2027-03-03 02:00  Wed 2027-03-03 04:00    2:00     2:00  39:30  demurrage    10 Demurrage; 8 Weather (lapsed)
Wed 2027-03-03 04:00  Wed 2027-03-03 05:00    1:00        -         excused      9 Breakdown; 8 Weather (lapsed)
Wed 2027-03-03 05:00  Wed 2027-03-03 06:00    1:00        -         excused      9 Breakdown
Wed 2027-03-03 06:00  Wed 2027-03-03 09:45    3:45     3:45  43:15  demurrage    10 Demurrage

Clock starts     Mon 2027-03-01 08:00  6 Notice
Allowance spent  Wed 2027-03-03 00:30
Clock stops      Wed 2027-03-03 09:45  7 Completion
Time allowed     36:00 (1d 12h 00m)    5 Laytime
Time counted     43:15 (1d 19h 15m)
Time over        7:15 (0d 07h 15m)

The charterer owes USD 5,437.50 in demurrage, for 7:15 at USD 18,000.00 per day (clause 10).
```

The allowance runs out at 00:30 on Wednesday. So Monday's rain is excused and Wednesday's isn't,
while a breakdown is excused on both days. examples/new-year.clauses is a fuller contract, with
weekends, holidays and working days.

The statement runs from the first logged time to the last, and further if the clock starts earlier
or stops later. If the clock stops before all of those, the statement begins at the stop.

The exit code is 0 for a statement, 1 for a mistake in the contract or the log, 2 for a wrong
command line or a file that can't be read, and 3 if the statement couldn't be written.

## Writing a contract
A contract declares its events, and then has a rule in each clause. It needs an allowance, a start,
a stop and a demurrage rate. Capitals and line breaks make no difference, and `#` begins a comment.
Declare a name before you use it.

| Write | For |
|-|-|
| `title "MV Example"` | the statement's heading |
| `moments notice, all-fast` | events that are logged with one time |
| `periods loading, rain` | events that are logged with two |
| `define weekend = CONDITION` | a name for a condition |
| `clause 6(a) "Notice": RULE` | a clause. Each has its own number, and the title is optional |

### Rules
| Rule | Meaning |
|-|-|
| `allow 3 days 12 hours` | The allowance, in days, hours and minutes. |
| `allow 30,000 tonnes at 7,000 per day` | The same from a loading rate, to the nearest minute. |
| `start at TIME`, `stop at TIME` | When the clock runs. `at` is optional. If there are several, the earliest that applies wins, and of those that tie, the first written. |
| `start at TIME if TIME is during CONDITION` | A start, or a stop, that only applies sometimes. |
| `excuse CONDITION` | These minutes don't count, even on demurrage. |
| `excuse CONDITION until the allowance is spent` | The excuse lapses when the allowance runs out. |
| `excuse CONDITION once the allowance is spent` | The excuse only applies from then on. |
| `count CONDITION at 50%`, `count CONDITION at 3/4` | These minutes count in part. It may end with `until` or `once`, as an excuse may. |
| `demurrage USD 18,000 per day` | What the charterer pays for an overrun, pro rata. It may be `per hour` or `per minute`. |
| `despatch USD 9,000 per day` | What the owner pays for the allowance that's left. Without this clause, nothing is owed for time saved. |

### Conditions
A condition picks out some minutes.

| Condition | The minutes |
|-|-|
| `rain` | of a logged period, or of a defined name |
| `Sunday`, `Monday to Friday`, `Saturday 12:00 to Monday 08:00` | of each week |
| `22:00 to 06:00`, `13:00` | of each day. A time by itself is that one minute |
| `2027-02-06`, `2027-02-06 to 2027-02-08`, `2027-02-05 17:00 to 2027-02-09 08:00` | of those dates |
| `rain or swell` | in either |
| `rain while loading` | in both |
| `Sunday unless loading` | in the first but not the second |
| `not loading` | outside it |
| `7 hours before holiday`, `8 hours after holiday` | just before or after each spell |
| `first 2 hours of each shifting` | at the start of each spell |
| `rain lasting at least 30 minutes` | of each spell that's so long |

A range includes its last day if that has no time, and otherwise ends as its last time begins, so
12:00 isn't in `08:00 to 12:00`. A *spell* is an unbroken run, so rows that touch or overlap make
one. There's no `and`, since "Sundays and holidays" means `or`.

### Times
A start or a stop is at one of these.

| Time | Meaning |
|-|-|
| `notice` | A logged moment, or the first if there are several. `end of notice` is the last. |
| `start of loading`, `end of loading` | A period's earliest start, or its latest end. |
| `2027-02-04 08:00` | That time. |
| `6 hours after TIME` | So much later, by the clock on the wall. |
| `next CONDITION from TIME` | The first minute that meets it, which may be TIME itself. |
| `later of TIME, TIME` | Whichever is later. Both have to come. |

### Phrases that could be read two ways
Three kinds of phrase have a fixed meaning. Wherever else a phrase could be read two ways, as
`rain while loading or swell` could, the command asks for parentheses.
- `unless` covers all that's on either side of it. `Sunday or holiday unless loading or shifting`
  means `(Sunday or holiday) unless (loading or shifting)`.
- `rain or swell while loading` means `(rain or swell) while loading`.
- `7 hours before holiday or 8 hours after holiday` means `(7 hours before holiday) or (8 hours
  after holiday)`, and likewise with `not` and `first`.

`lasting` and `while` need parentheses in either order.
- `(rain while 08:00 to 16:00) lasting at least 2 hours` measures only the rain in those hours.
- `(rain lasting at least 2 hours) while 08:00 to 16:00` measures the whole shower.

A weekday or date with a time is refused if it comes straight after one with none, joined by `to` or
`or`, since the time could be meant for each day or just the last. A day that begins its own range
is allowed, as in `Sunday or Saturday 12:00 to Monday 08:00`.

| In place of | For 08:00 on each day | For 08:00 on just the last |
|-|-|-|
| `Monday to Friday 08:00` | `Monday to Friday while 08:00` | `Monday 00:00 to Friday 08:00` |
| `Monday or Thursday 08:00` | `Monday or Thursday while 08:00` | `Monday or (Thursday 08:00)` |

## Writing a log
The log is CSV in UTF-8, with the columns `event`, `from` and `to`. Other columns are ignored, and a
remark in double quotes may have several lines. Rows may be in any order, and may overlap. Times are
the port's local time, as `2027-03-01 14:30`, and `24:00` is the end of a day. A moment leaves `to`
empty. `All fast` in the log is `all-fast` in the contract. An event that the contract doesn't
declare is refused, in case it's misspelled.

## Time that counts in part
A `count` clause has the minutes of any condition count at a share. With `once the allowance is
spent`, that gives half-rate demurrage.

    tmp/main examples/swell.clauses examples/swell.csv

That contract has three `count` clauses:

```
title "MV Sentosa Dawn, loading at Singapore"

moments notice
periods loading, crane-down, swell, storm

clause 5 "Laytime":    allow 10 hours
clause 6 "Notice":     start 6 hours after notice
clause 7 "Completion": stop at end of loading
clause 8 "Crane":      count crane-down at 3/4
clause 9 "Swell":      count swell at 50% until the allowance is spent
clause 10 "Storm":     count storm at 50% once the allowance is spent
clause 11 "Demurrage": demurrage USD 18,000 per day
```

In its log, they overlap:

```
event,from,to
notice,2027-03-01 02:00,
loading,2027-03-01 08:00,2027-03-02 02:00
crane-down,2027-03-01 10:00,2027-03-01 13:00
swell,2027-03-01 12:00,2027-03-01 14:15
storm,2027-03-01 18:00,2027-03-01 23:15
swell,2027-03-01 22:00,2027-03-01 23:15
```

The statement shows the share at which each stretch counts:

```
MV Sentosa Dawn, loading at Singapore

From                  To                    Length  Share  Counted     Total  Verdict      Clause
Mon 2027-03-01 02:00  Mon 2027-03-01 08:00    6:00      -        -            not started  6 Notice
Mon 2027-03-01 08:00  Mon 2027-03-01 10:00    2:00   100%  2:00:00   2:00:00  laytime      5 Laytime
Mon 2027-03-01 10:00  Mon 2027-03-01 12:00    2:00    3/4  1:30:00   3:30:00  laytime      5 Laytime; 8 Crane (3/4)
Mon 2027-03-01 12:00  Mon 2027-03-01 13:00    1:00    50%  0:30:00   4:00:00  laytime      5 Laytime; 8 Crane (3/4); 9 Swell (50%)
Mon 2027-03-01 13:00  Mon 2027-03-01 14:15    1:15    50%  0:37:30   4:37:30  laytime      5 Laytime; 9 Swell (50%)
Mon 2027-03-01 14:15  Mon 2027-03-01 19:38    5:23   100%  5:22:30  10:00:00  laytime      5 Laytime
Mon 2027-03-01 19:38  Mon 2027-03-01 22:00    2:22    50%  1:11:00  11:11:00  demurrage    11 Demurrage; 10 Storm (50%)
Mon 2027-03-01 22:00  Mon 2027-03-01 23:15    1:15    50%  0:37:30  11:48:30  demurrage    11 Demurrage; 10 Storm (50%); 9 Swell (lapsed)
Mon 2027-03-01 23:15  Tue 2027-03-02 02:00    2:45   100%  2:45:00  14:33:30  demurrage    11 Demurrage

Clock starts     Mon 2027-03-01 08:00       6 Notice
Allowance spent  Mon 2027-03-01 19:38
Clock stops      Tue 2027-03-02 02:00       7 Completion
Time allowed     10:00:00 (0d 10h 00m 00s)  5 Laytime
Time counted     14:33:30 (0d 14h 33m 30s)
Time over        4:33:30 (0d 04h 33m 30s)

Note: the allowance runs out in the minute from 2027-03-01 19:37, which counts only 0:00:30.

The charterer owes USD 3,418.75 in demurrage, for 4:33:30 at USD 18,000.00 per day (clause 11).
```

- A share is a whole percentage, or a fraction of whole numbers. It has to make a whole number of
  seconds of a minute, from 1 to 59, so that no time is rounded. `5%`, `2/3` and `59/60` do. `1/7`,
  `33%`, `0%`, `100%` and `1/0` are refused.
- Where several `count` clauses apply, the minute counts at the lowest share. Shares are never added
  or multiplied, so two cranes down at once need a clause of their own. Where an excuse applies too,
  nothing counts.
- If the allowance runs out partway through a minute, that minute counts only what was left, and a
  note says so. The allowance is spent at that minute's end, and clauses switch there.
- Demurrage and despatch are pro rata to the second.
- The statement has the `Share` column, and shows seconds, just when the contract has a `count`
  clause, even one that never applies.

## What each clause took off
`--deductions`, before or after the two files, adds a table between the summary and any notes. It
changes no stretch, summary, note, amount or refusal.

    tmp/main --deductions examples/rain.clauses examples/rain.csv

That prints the first statement above, with this table:

```
Clause          Deducted
8 Weather           3:00
9 Breakdown         3:30
Total deducted      6:30
```

- Every excuse and `count` clause has a line, in the contract's order, even if it took nothing off.
- An excuse takes off whole minutes, and a `count` clause the part that doesn't count, so an hour at
  `3/4` takes off `0:15:00`. Nothing comes off before the clock starts, after it stops, or under a
  clause that has lapsed.
- No time is deducted twice. Where several clauses apply, it goes to the one with the lowest share,
  and an excuse is lower than any. Of those that tie, it goes to the first written. Here the hour
  from 17:00 on Monday had both rain and a breakdown, and is on clause 8's line alone.
- What the allowance cuts from its last minute is no clause's deduction, and stays in its note.

## Limits
**A mistyped date is billed as it stands,** since a log can't show that a date is wrong. But if the
log's latest time is more than 21 days after its earliest, the statement's first note says so:

    Note: the log runs for more than 21 days, from 2027-02-01 15:00 to 2027-03-03 09:45.

Only logged times matter, and exactly 21 days gets no note. So a mistyped date that leaves the log
within 21 days gets none.

**Two stray quotes can swallow a row.** They look the same as a remark of several lines, so all the
rows between them become one. The log is refused where that's likely, as with two ditto marks (`"`),
but never because of a time outside the quotes. To mend it, remove the stray quote, or put the
remark on one line. Otherwise it's billed as it was read, and every row of several lines, the header
too, gets a note:

    Note: lines 8 to 9 of the log were read as one row.

So a row that's lost to stray quotes may get only a note, even if its time is malformed. Check those
lines. These notes are in the log's order, after the one for 21 days and before all others.

**A log's lines have to end in LF or CR LF.** One whose lines end in anything else may be read as
having no rows.

**Of a moment that's logged twice, the earlier is used,** and there's no note. So leave a rejected
notice out of the log, or the clock may start from it and not from the good one.

**A point is always a decimal point.** So `36.30 hours` is 36:18, and `30.000 tonnes` is thirty.
The statement's `Time allowed` shows what was read.

**Waiting with `next` for something that never comes can take seconds, and much memory,** since it
looks as far as the year 9999.

**Every day has 24 hours.** For a port that changes its clocks during a call, write the log in one
offset throughout.

**The calendar runs from 0000-01-01 00:00 up to 9999-12-31 23:59,** and a time that would be later
never comes. Days and weeks go on past both ends, so no spell is cut short there.

**A phrase can be nested 200 deep, and a chain of definitions 1,000.** The phrases between one
definition and the next count toward the 1,000.

## What's proved, and what's tested
In short, the counting and the bill are proved, while reading the files and printing the statement
are only tested. `stet prove` checks the proofs, and `stet test --scripts` runs the tests.

The proofs begin with a contract and a log that have been read, and end with the stretches, the
deductions and the bill, before they're printed. So they don't show that the files were read as you
meant them. Nor is it proved that a run never crashes, or that it's quick.

**From the clauses and the log to the clock.** src/meaning.stet says, a minute at a time, what each
kind of condition and time means. It's proved that:
- Each excuse or `count` clause covers just the minutes that its condition means, and each start or
  stop clause gives just the time that it means. So `next` never skips a minute, or gives up on one
  that comes.
- The earliest start and the earliest stop that apply are used, and of those that tie, the first
  written. The clauses that are reported as not applying are just those that give no time.
- The stretches span every logged row, the stop, and the start unless that's after the stop, and go
  no further.

**From the clock to the stretches.** With those times and clauses, and the contract's allowance:
- Every minute of the call is in exactly one stretch.
- A stretch's verdict, its share, and which clauses apply or have lapsed are right for every minute
  in it, and time is only split where one of those changes. So a clause that depends on the
  allowance switches at the end of the very minute in which it runs out.
- A minute on the clock counts once: not at all if an excuse applies, and otherwise at the lowest
  share that applies, or in full if none does. The minute in which the allowance runs out counts
  just what was left.
- A stretch counts its length at its share, unless the allowance cuts its last minute short. Such a
  minute is always found, with the seconds that it counts, and no other is taken for one.
- The stretches add up to the total, to the second.
- The laytime stretches add up to the allowance, or to the total if that's less.
- Repeating or reordering excuses and `count` clauses doesn't change the total. Another of either,
  or a lower share, never raises it.

**From the stretches to the deductions.**
- What comes off a minute goes to one clause: the one with the lowest share that applies, and of
  those that tie, the first written. An excuse takes off the whole minute, and a `count` clause the
  part that its share leaves out. A clause's deduction is the sum of those.
- No second is deducted twice, or lost. The deductions, the time counted and what the allowance cuts
  from its last minute add up to just the time that the clock ran.

**From the total to the bill.**
- Demurrage is owed just when the time counted is over the allowance, and despatch just when it's
  under and the contract has a despatch clause. Each is the exact pro rata amount for its seconds at
  the contract's rate, to the nearest cent.
- Once both files are read, a bill is only refused if the clock never starts or never stops, if
  definitions are nested too deeply, or if a rate is so high that 10,000 years of it would be too
  large an amount to hold.

**A log that runs too long.** A log is found to be long just when one of its times is more than 21
days after another, and the two times that are given for the note are its earliest and its latest.

**What can't happen to either side.**
- No minute counts before a clause has started the clock, or after any has stopped it.
- No minute counts if an excuse covers it, or counts for more than the share of a `count` clause
  that covers it. This is for clauses with no `until` or `once`.
- A minute on the clock that meets no excuse's condition always counts, at least in part.
- Shares are never combined. A minute on the clock that isn't excused counts in full, or at the
  share of one clause whose condition it meets, unless it's the one that ends the allowance.
- Demurrage is never for more time than the clock ran beyond the allowance.

**What is only tested.**
- Reading the two files is only tested. That includes finding every row of the log and which have
  several lines, reading rates and shares, turning dates, weekdays and lengths into minutes, working
  out an allowance from a cargo, grouping a phrase's words, and refusing a mistake with its line. So
  it's only tested that no row is lost to a quote without a refusal or a note. One step is proved:
  once a share's numbers are read, they make exactly 1 to 59 seconds of a minute, with no rounding,
  or are refused.
- Printing is only tested. That includes naming the clauses behind each stretch, the share as it was
  written, the running total, the summary with its `Allowance spent` time, the table of deductions
  with its total, the notes, and the sentence that says what's owed.
- The command itself, which passes the files along and sets the exit code, is only tested. So is the
  rule that `--deductions` changes nothing but its table.

The tests compare every line of a statement, with and without its deductions, with a slow model's,
on generated contracts and logs. Those have every kind of condition and time, several starts and
stops, seven shares, despatch, remarks of several lines, logs of about 21 days, and steps of a
minute, an hour or six hours. Titles, cargo allowances, the minutes in a range of whole days and the
limits on depth only have example tests.
