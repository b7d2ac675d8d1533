// Times on the port's own clock, to the minute. There are no time zones, so every day has 24 hours.
import time

pub const hour = 60
pub const day = 24 * hour
pub const week = 7 * day

// The calendar is what a four-digit year can name: 0000-01-01 00:00 to 9999-12-31 23:59.
pub const first_minute = -719_528 * day
pub const last_minute = 2_932_897 * day - 1

// A time, in minutes since 1970-01-01 00:00. It also names the minute that begins at that time.
pub type Minute = Int where first_minute <= it <= last_minute

// A minute that may be off the calendar. Each level of a condition may look a calendar's length
// further each way, and there's room here for 3,000 levels.
pub type FarMinute = Int where -16_000_000_000_000 <= it <= 16_000_000_000_000

// A length of time, in minutes.
pub type Length = Int where 0 <= it <= last_minute - first_minute

pub const seconds_per_minute = 60

// A length of counted time, which needn't be whole minutes.
pub type Seconds = Int where 0 <= it <= (last_minute - first_minute) * seconds_per_minute

pub fn in_seconds(length: Length) -> Seconds { length * seconds_per_minute }

// Minutes since midnight. The end of a day, 24:00, is allowed, since ships' logs use it.
pub type TimeOfDay = Int where 0 <= it <= day

pub const weekdays: [Str; 7] = [
  "Monday", "Tuesday", "Wednesday", "Thursday", "Friday", "Saturday", "Sunday",
]

// Reads 08:30 or 8:30. It also reads 08:30:00, as a spreadsheet writes it, but no other seconds.
pub fn parse_time_of_day(text: Str) -> TimeOfDay? {
  (hour_digits, some(rest)) = text.cut(':') else return none
  (minute_digits, seconds) = rest.cut(':')
  if hour_digits.size > 2 or minute_digits.size != 2 { return none }
  if seconds is some(digits) and digits != "00" { return none }

  hours = try hour_digits.parse_digits(10)
  minutes = try minute_digits.parse_digits(10)
  if hours > 24 or minutes >= hour { return none }
  TimeOfDay.of(Int(hours) * hour + Int(minutes))
}

// Reads a date such as 2027-02-04, and returns its first minute.
pub fn parse_date(text: Str) -> Minute? {
  date = try time.Date.parse(text)
  date.day_number() * day
}

// Reads a time such as 2027-02-04 08:30, or 2027-02-04T08:30.
pub fn parse(text: Str) -> Minute? {
  (date, some(time_of_day)) = text.cut(if text.has('T') { 'T' } else { ' ' }) else return none
  Minute.of((try parse_date(date)) + (try parse_time_of_day(time_of_day)))
}

fn date_of(at: Minute) -> time.Date { time.Date.from_day_number(at.floor_div(day)) }

pub fn format(at: Minute) -> Text {
  time_of_day = at.floor_mod(day)
  "{date_of(at)} {(time_of_day / hour).zero_pad(2)}:{(time_of_day % hour).zero_pad(2)}"
}

pub fn format_with_weekday(at: Minute) -> Text {
  "{weekdays[date_of(at).weekday() - 1][..3]} {format(at)}"
}

// Writes hours and minutes, as in 51:20.
pub fn format_hours(length: Length) -> Text { "{length / hour}:{(length % hour).zero_pad(2)}" }

// Writes days, hours and minutes, as in 2d 03h 20m.
pub fn format_days(length: Length) -> Text {
  "{length / day}d {(length % day / hour).zero_pad(2)}h {(length % hour).zero_pad(2)}m"
}

// Writes hours, minutes and seconds, as in 51:20:05.
pub fn format_hours_with_seconds(seconds: Seconds) -> Text {
  "{format_hours(seconds / seconds_per_minute)}:{(seconds % seconds_per_minute).zero_pad(2)}"
}

// Writes days, hours, minutes and seconds, as in 2d 03h 20m 05s.
pub fn format_days_with_seconds(seconds: Seconds) -> Text {
  "{format_days(seconds / seconds_per_minute)} {(seconds % seconds_per_minute).zero_pad(2)}s"
}
