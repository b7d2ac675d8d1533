import ./facts { spells, time_of }
import ./parser { complaint_about }
import ./phrases { condition_in }

// Each of these lists the days of the month and the times, in the week from Monday 2027-02-01.
expect spells("Sundays") == "07 00:00 to 08 00:00"
expect spells("Tuesday to Thursday") == "02 00:00 to 05 00:00"
expect spells("Tuesday to Monday") == "01 00:00 to 08 00:00"
expect spells("Saturday 12:00 to Monday 08:00") == "01 00:00 to 01 08:00, 06 12:00 to 08 00:00"
expect spells("Friday 17:00 to Saturday") == "05 17:00 to 07 00:00"
expect spells("Friday 17:00") == "05 17:00 to 05 17:01"
expect spells("22:00 to 06:00 while Tuesday") == "02 00:00 to 02 06:00, 02 22:00 to 03 00:00"
expect spells("00:00 to 24:00") == "01 00:00 to 08 00:00"
expect spells("13:00 while Tuesday") == "02 13:00 to 02 13:01"

expect spells("2027-02-02 or 2027-02-05 to 2027-02-06")
  == "02 00:00 to 03 00:00, 05 00:00 to 07 00:00"

expect spells("2027-01-30 12:00 to 2027-02-01 08:00") == "01 00:00 to 01 08:00"
expect spells("2026-02-02") == ""
expect time_of("2 hours after 2027-02-03 23:00") == "04 01:00"

expect complaint_about("periods sunday") == "'sunday' is a keyword, and can't be a name"

expect complaint_about("clause 5: excuse 2027-02-30")
  == "expected a date, such as 2027-02-04, but found '2027-02-30'"

expect complaint_about("clause 5: excuse 2027-02-06 to 2027-02-05")
  == "these dates have to end after they begin"

expect complaint_about("clause 5: excuse 9999-12-31") == "the calendar ends at 9999-12-31 23:59"

expect complaint_about("clause 5: excuse Friday 17:00 to 20:00")
  == "expected a day of the week, but found '20:00'"

expect complaint_about("clause 5: excuse 17:00 to 25:00")
  == "expected a time of day, such as 08:00, but found '25:00'"

test "a day with a time, straight after a day with none, is refused with its own line" {
  (first, last) = (each("Monday", "2027-03-01"), each("Fridays", "2027-03-05"))
  before = each("", "rain or", "rain unless", "{first} 06:00 or", "{first} 06:00 to {first} or")
  days = each("{first} or", "{first} to {first} or", "{first} 06:00 to {first} or")
  expect condition_in("{before} {days}\n{last} 08:00\nor snow") fails Mistake(mistake)
    and mistake.line == 2
    and mistake.message.starts_with("a time after several days")
}

test "a range that gives only its last day a time is refused with that day's line" {
  (first, last) = each(("Monday", "Friday"), ("2027-03-01", "2027-03-05"))
  before = each("", "not", "rain while", "Sunday or", "first 2 hours of each")
  time = each("00:00", "8:00", "24:00")
  expect condition_in("{before} {first} to\n{last} {time}\nunless snow") fails Mistake(mistake)
    and mistake.line == 2
    and mistake.message.starts_with("a time after several days")
}

test "a time that can only belong to one day is allowed after 'or'" {
  (first, second) = each(
    ("Sunday", "Saturday 12:00 to Monday 08:00"),
    ("Sunday", "Saturday 12:00 to Monday"),
    ("Monday to Friday", "2027-03-06 12:00 to 2027-03-08 08:00"),
    ("Monday 06:00", "Thursday 08:00"),
    ("Monday 00:00 to Tuesday 06:00", "Thursday 08:00"),
    ("Monday", "(Thursday 08:00)"),
    ("(Monday)", "Thursday 08:00"),
    ("Monday", "08:00"),
    ("rain", "Thursday 08:00"),
    ("not Monday", "not Thursday 08:00"),
  )

  expect condition_in("{first} or {second}") == :any_of([condition_in(first), condition_in(second)])
}

expect condition_in("Monday or rain or Thursday 08:00") succeeds

test "a time after several days is the mistake that's reported, where a phrase has another too" {
  text = each(
    "not Monday or Thursday 08:00",
    "rain while Monday or Thursday 08:00",
    "2027-03-05 to 2027-03-01 or 2027-03-08 08:00",
    "2027-03-05 to 2027-03-01 08:00",
  )

  expect complaint_about("clause 5: excuse {text}").starts_with("a time after several days")
}
