expect parse("1970-01-02 01:05") == 1505
expect parse("1969-12-31T23:59") == -1
expect parse("1970-01-01 8:30:00") == 510
expect parse("2027-02-28 24:00") == parse("2027-03-01 00:00")
expect parse("0000-01-01 00:00") == first_minute
expect parse("9999-12-31 23:59") == last_minute

test "what isn't a whole minute of local time is refused" {
  text = each(
    "",
    "2027-02-04",
    "2027-02-29 08:00",
    "04/02/2027 08:00",
    "2027-02-04 24:01",
    "2027-02-04 08:60",
    "2027-02-04 08:3",
    "2027-02-04 0830",
    "2027-02-04 008:30",
    "2027-02-04 :30",
    "2027-02-04 -8:30",
    "2027-02-04 08:30:15",
    "2027-02-04T08:30Z",
    "2027-02-04T08:30+08:00",
    "9999-12-31 24:00",
  )

  expect parse(text) is none
}

test "a time reads back as it was written" (at: Minute) { expect parse(format(at)) == at }

expect format_with_weekday(-1) == "Wed 1969-12-31 23:59"
expect format_with_weekday(3 * day + 5) == "Sun 1970-01-04 00:05"
expect format_hours(3080) == "51:20"
expect format_days(3080) == "2d 03h 20m"
expect format_hours_with_seconds(3080 * 60 + 5) == "51:20:05"
expect format_days_with_seconds(3080 * 60 + 5) == "2d 03h 20m 05s"
