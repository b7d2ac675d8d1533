// Reads the conditions that depend only on the calendar: dates, weekdays and times of day.
import ./calendar { Minute, TimeOfDay, day, week }
import ./contract { Condition }
import ./mistake { Mistake }
import ./periods { Span }
import ./words { Words }

// 1970-01-01 was a Thursday, so this is when the first Monday began.
const first_monday = 4 * day

// Returns 0 for Monday and 6 for Sunday. A plural, such as "sundays", is the same day.
pub fn weekday_number(word: Str) -> Size? {
  calendar.weekdays.find_where(name => name.equals_no_case_ascii(word.trim_suffix("s")))
}

// Reads a calendar condition, if one is next.
pub fn condition(edit words: Words) -> Condition? {
  if is_weekday_next(words) { return weekly(edit words) }
  if is_date_next(words) { return :between(dates(edit words)) }
  if is_time_next(words) { return daily(edit words) }
  none
}

fn is_weekday_next(words: Words) -> Bool { weekday_number(words.peek_word()) is not none }

pub fn is_date_next(words: Words) -> Bool { words.peek_figure().count("-") == 2 }

fn is_time_next(words: Words) -> Bool { words.peek_figure().has(':') }

fn time_of_day(edit words: Words) -> TimeOfDay {
  time = calendar.parse_time_of_day(words.peek_figure())
    else fail words.expected("a time of day, such as 08:00")
  words.skip_figure()
  time
}

fn date(edit words: Words) -> Minute {
  start =
    calendar.parse_date(words.peek_figure()) else fail words.expected("a date, such as 2027-02-04")
  words.skip_figure()
  start
}

fn weekday(edit words: Words) -> Int {
  number = weekday_number(words.peek_word()) else fail words.expected("a day of the week")
  words.skip_word()
  first_monday + number * day
}

// Reads DAY [TIME] [to DAY [TIME]]. A day with no time is taken whole, at either end, and a single
// day with a time is that one minute. A time can't come straight after two days, since it could be
// meant for both.
fn day_range(edit words: Words, read_day: fn(edit Words) -> Int fails Mistake) -> (Int, Int) {
  first_day = read_day(edit words)
  first_time: TimeOfDay? = if is_time_next(words) { time_of_day(edit words) } else { none }
  from = first_day + (first_time else 0)
  if not words.eat("to") {
    if first_time is not none { return (from, from + 1) }
    refuse_time_after_or(words)
    return (from, from + day)
  }

  line = words.line()
  last_day = read_day(edit words)
  if not is_time_next(words) {
    refuse_time_after_or(words)
    return (from, last_day + day)
  }

  to = last_day + time_of_day(edit words)
  if first_time is none {
    fail time_after_days(line, "Monday to Friday while 08:00", "Monday 00:00 to Friday 08:00")
  }

  (from, to)
}

// After a day with no time, `or DAY TIME` is only clear if it begins a range.
fn refuse_time_after_or(words: Words) {
  var ahead = copy words
  if not ahead.eat("or") { return }

  line = ahead.line()
  if is_weekday_next(ahead) {
    _ = weekday(edit ahead)
  } else if is_date_next(ahead) {
    _ = date(edit ahead)
  } else {
    return
  }

  if not is_time_next(ahead) { return }
  _ = time_of_day(edit ahead)
  if ahead.peek_word() != "to" {
    fail time_after_days(line, "Monday or Thursday while 08:00", "Monday or (Thursday 08:00)")
  }
}

fn time_after_days(line: Int, on_each: Str, on_last: Str) -> Mistake {
  message = "a time after several days is ambiguous: write it like '{on_each}' if it's on each "
    + "day, or like '{on_last}' if it's only on the last"
  Mistake { line, message }
}

fn on_calendar(minute: Int, line: Int) -> Minute {
  Minute.of(minute) else fail Mistake { line, message: "the calendar ends at 9999-12-31 23:59" }
}

fn dates(edit words: Words) -> Span {
  line = words.line()
  (from, to) = day_range(edit words, date)
  if to <= from {
    fail Mistake { line, message: "these dates have to end after they begin" }
  }

  Span { from: on_calendar(from, line), to: on_calendar(to, line) }
}

// Reads a point in time, such as 2027-02-04 08:00.
pub fn date_and_time(edit words: Words) -> Minute {
  line = words.line()
  start = date(edit words)
  on_calendar(start + time_of_day(edit words), line)
}

fn weekly(edit words: Words) -> Condition {
  (from, to) = day_range(edit words, weekday)
  repeating(week, from, to)
}

fn daily(edit words: Words) -> Condition {
  from = time_of_day(edit words)
  repeating(day, from, if words.eat("to") { time_of_day(edit words) } else { from + 1 })
}

// The range runs on to the next time that `to` comes round, as in 22:00 to 06:00.
fn repeating(cycle: contract.Cycle, from: Int, to: Int) -> Condition {
  :repeating(cycle, from.floor_mod(cycle), (to - from - 1).floor_mod(cycle) + 1)
}
