import ./samples { Sample }

// Lists when a condition holds in the week that begins on Monday 2027-02-01.
pub fn spells(condition: Str, rows: Str = "") -> Text {
  (contract, log) = Sample { clauses: "clause 5: excuse {condition}", rows }.read()
  from = calendar.parse_date("2027-02-01") else panic("that's a date")
  window = Span { from, to: from + calendar.week }
  periods = Facts { definitions: contract.definitions, log }.periods(
    contract.reductions[0].rule.condition,
    window,
  )
  periods.spans.map(span => "{day_and_time(span.from)} to {day_and_time(span.to)}").join(", ")
}

fn day_and_time(at: Minute) -> Text { calendar.format(at).trim_prefix("2027-02-") }

pub fn time_of(time: Str, rows: Str = "") -> Text {
  (contract, log) = Sample { stop: "at {time}", rows }.read()
  day_and_time(Facts { definitions: contract.definitions, log }.minute(contract.stops[0].rule))
}

// The first two rows touch, and so are one spell.
const showers = """
  rain,2027-02-02 10:00,2027-02-02 10:20
  rain,2027-02-02 10:20,2027-02-02 11:00
  rain,2027-02-03 10:00,2027-02-03 10:59
  """

expect spells("rain lasting at least 1 hour", showers) == "02 10:00 to 02 11:00"

expect spells("first 30 minutes of each rain", showers)
  == "02 10:00 to 02 10:30, 03 10:00 to 03 10:30"

expect spells("first 2 hours of each rain", showers) == spells("rain", showers)

expect spells("7 hours before Wednesday or 8 hours after Wednesday")
  == "02 17:00 to 03 00:00, 04 00:00 to 04 08:00"

// These depend on spells that begin or end outside the week.
expect spells("8 hours after Sunday") == "01 00:00 to 01 08:00"
expect spells("7 hours before Monday") == "07 17:00 to 08 00:00"

expect spells("first 25 hours of each Sunday to Tuesday")
  == "01 00:00 to 01 01:00, 07 00:00 to 08 00:00"

expect spells("Sunday to Monday lasting at least 2 days")
  == "01 00:00 to 02 00:00, 07 00:00 to 08 00:00"

const friday_notice = "notice,2027-02-05 13:00,\nloading,2027-02-05 15:00,2027-02-05 16:00"

expect time_of("next 13:00 from notice", friday_notice) == "05 13:00"
expect time_of("next 12:59 from notice", friday_notice) == "06 12:59"
expect time_of("next 08:00 unless Saturday or Sunday from notice", friday_notice) == "08 08:00"
expect time_of("1 hour after next loading from notice", friday_notice) == "05 16:00"
expect time_of("next 2031-01-01 from notice", friday_notice) == "2031-01-01 00:00"

// The search looks at one week, then the next two, then the next four, and so on.
test "a wait finds a single minute at either side of where its search resumes" {
  notice = calendar.parse("2027-02-05 13:00") else panic("that's a time")
  at = notice + each(1, 3, 7, 15) * calendar.week + each(-1, 0, 1)
  expect time_of("next {calendar.format(at)} from notice", friday_notice) == day_and_time(at)
}

expect time_of("next rain from notice", friday_notice) fails NeverCame {
  reason: "what it waits for doesn't come after 2027-02-05 13:00",
}

// Every night is that long, and every Friday evening is before a Saturday, even the calendar's
// last.
test "what never comes isn't found where the calendar ends" {
  awaited = each(
    "18:00 to 06:00 unless (18:00 to 06:00 lasting at least 8 hours)",
    "Friday 18:00 unless 7 hours before Saturday",
  )

  expect time_of("next {awaited} from notice", friday_notice) fails NeverCame { .. }
}

expect time_of("next 23:59 from 9999-12-31 12:00") == "9999-12-31 23:59"

expect time_of("later of 1 hour after notice, start of loading", friday_notice) == "05 15:00"
expect time_of("later of 2027-02-05 14:00, notice", friday_notice) == "05 14:00"
expect time_of("later of 3 hours after notice, start of loading", friday_notice) == "05 16:00"

expect time_of("later of notice, end of rain", friday_notice) fails NeverCame {
  reason: "the log has no 'rain'",
}

expect time_of("end of loading if notice is during 13:00 to 17:00", friday_notice) == "05 16:00"

expect time_of("end of loading if notice is during 08:00 to 13:00", friday_notice) fails NeverCame {
  reason: "its 'if' isn't met at 2027-02-05 13:00",
}

expect time_of("1 minute after 9999-12-31 23:59") fails NeverCame {
  reason: "its time is after the year 9999",
}
