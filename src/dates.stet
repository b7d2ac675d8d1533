// Reads the conditions that depend only on the calendar: dates, weekdays and times of day.
import ./calendar { Minute, TimeOfDay, day, week }
import ./contract { Condition }
import ./mistake { Mistake }
import ./periods { Span }
import ./words { Words }

// 1970-01-01 was a Thursday, so this is when the first Monday began.
const first_monday = 4 * day

// Returns 0 for Monday and 6 for Sunday. A plural, such as "sundays", is the same day.
pub fn weekday_number(word: Str) -> Size? {
  calendar.weekdays.find_where(name => name.equals_no_case_ascii(word.trim_suffix("s")))
}

type DayKind = weekday | date

// A day as it's written, with its time if it has one.
type Day { line: Int, midnight: Int, time: TimeOfDay? }

// DAY [TIME] [to DAY [TIME]], where both days are of one kind.
type DayRange { first: Day, last: Day? }

// Reads a calendar condition, if one is next.
pub fn condition(edit words: Words) -> Condition? {
  if next_day_kind(words) is some(kind) { return days(edit words, kind) }
  if is_time_next(words) { return daily(edit words) }
  none
}

fn next_day_kind(words: Words) -> DayKind? {
  if weekday_number(words.peek_word()) is not none { return :weekday }
  if is_date_next(words) { :date } else { none }
}

pub fn is_date_next(words: Words) -> Bool { words.peek_figure().count("-") == 2 }

fn is_time_next(words: Words) -> Bool { words.peek_figure().has(':') }

fn time_of_day(edit words: Words) -> TimeOfDay {
  time = calendar.parse_time_of_day(words.peek_figure())
    else fail words.expected("a time of day, such as 08:00")
  words.skip_figure()
  time
}

fn date(edit words: Words) -> Minute {
  start =
    calendar.parse_date(words.peek_figure()) else fail words.expected("a date, such as 2027-02-04")
  words.skip_figure()
  start
}

fn weekday(edit words: Words) -> Int {
  number = weekday_number(words.peek_word()) else fail words.expected("a day of the week")
  words.skip_word()
  first_monday + number * day
}

fn read_day(edit words: Words, kind: DayKind) -> Day {
  line = words.line()
  midnight: Int = match kind {
    :weekday => weekday(edit words)
    :date => date(edit words)
  }

  time: TimeOfDay? = if is_time_next(words) { time_of_day(edit words) } else { none }
  Day { line, midnight, time }
}

fn day_range(edit words: Words, kind: DayKind) -> DayRange {
  first = read_day(edit words, kind)
  last: Day? = if words.eat("to") { read_day(edit words, kind) } else { none }
  DayRange { first, last }
}

fn DayRange.from(self) -> Int { @first.midnight + (@first.time else 0) }

// A day with no time is taken whole, and a single day with a time is that one minute.
fn DayRange.to(self) -> Int {
  if @last is some(last) { return last.midnight + (last.time else day) }
  @from() + if @first.time is none { day } else { 1 }
}

fn days(edit words: Words, kind: DayKind) -> Condition {
  range = day_range(edit words, kind)
  refuse_time_after_days(range, words)
  match kind {
    :weekday => repeating(week, range.from(), range.to())
    :date => :between(dated_span(range))
  }
}

// A day with a time can't come straight after one with none, since the time could be meant for
// both.
fn refuse_time_after_days(range: DayRange, rest: Words) {
  last = range.last else range.first
  if range.first.time is none and last.time is not none {
    fail time_after_days(last.line, "Monday to Friday while 08:00", "Monday 00:00 to Friday 08:00")
  }

  if last.time is none and timed_day_after_or(rest) is some(next) {
    fail time_after_days(next.line, "Monday or Thursday while 08:00", "Monday or (Thursday 08:00)")
  }
}

// Returns the day that an `or` brings next, if it has a time and doesn't begin a range. This looks
// ahead so that its refusal comes before any other, as in `not Monday or Thursday 08:00`.
fn timed_day_after_or(words: Words) -> Day? {
  var ahead = copy words
  if not ahead.eat("or") { return none }
  next = read_day(edit ahead, try next_day_kind(ahead))
  if next.time is none or ahead.peek_word() == "to" { none } else { next }
}

fn time_after_days(line: Int, on_each: Str, on_last: Str) -> Mistake {
  message = "a time after several days is ambiguous: write it like '{on_each}' if it's on each "
    + "day, or like '{on_last}' if it's only on the last"
  Mistake { line, message }
}

fn on_calendar(minute: Int, line: Int) -> Minute {
  Minute.of(minute) else fail Mistake { line, message: "the calendar ends at 9999-12-31 23:59" }
}

fn dated_span(range: DayRange) -> Span {
  (from, to, line) = (range.from(), range.to(), range.first.line)
  if to <= from {
    fail Mistake { line, message: "these dates have to end after they begin" }
  }

  Span { from: on_calendar(from, line), to: on_calendar(to, line) }
}

// Reads a point in time, such as 2027-02-04 08:00.
pub fn date_and_time(edit words: Words) -> Minute {
  line = words.line()
  start = date(edit words)
  on_calendar(start + time_of_day(edit words), line)
}

fn daily(edit words: Words) -> Condition {
  from = time_of_day(edit words)
  repeating(day, from, if words.eat("to") { time_of_day(edit words) } else { from + 1 })
}

// The range runs on to the next time that `to` comes round, as in 22:00 to 06:00.
fn repeating(cycle: contract.Cycle, from: Int, to: Int) -> Condition {
  :repeating(cycle, from.floor_mod(cycle), (to - from - 1).floor_mod(cycle) + 1)
}
