import ./samples { Sample, one_day }

fn run(clauses: Str, rows: Str) -> Outcome {
  Sample { clauses, rows: "{one_day}\n{rows}" }.outcome()
}

fn hours_counted(clauses: Str, rows: Str) -> Text {
  seconds = run(clauses, rows).sheet.counted
  expect seconds % 60 == 0
  calendar.format_hours(seconds / 60)
}

test "an overrun is billed" {
  expect run("", "").bill is :demurrage(charge) and charge.seconds == 7200 and charge.amount == 200
}

test "showers that overlap are deducted once" {
  rain = "rain,2027-02-04 10:00,2027-02-04 12:00\nrain,2027-02-04 11:00,2027-02-04 13:00"
  expect hours_counted("clause 5: excuse rain", rain) == "9:00"
}

test "conditions combine" {
  rain = "rain,2027-02-04 07:00,2027-02-04 09:15"
  expect hours_counted("clause 5: excuse rain while loading", rain) == "11:45"
  expect hours_counted("clause 5: excuse rain unless loading", rain) == "11:00"
  expect hours_counted("clause 5: excuse rain or not loading", rain) == "10:45"
}

test "rain after the allowance is spent is excused only by a clause that doesn't lapse" {
  rain = "rain,2027-02-04 18:30,2027-02-04 19:00"
  expect hours_counted("clause 5: excuse rain", rain) == "11:30"
  expect hours_counted("clause 5: excuse rain until the allowance is spent", rain) == "12:00"
}

test "the earliest start wins, and the first written of two that tie" {
  expect run("clause 5: start at start of loading", "").start.clause.label == "2"
  expect run("clause 5: start 360 minutes after notice", "").start.clause.label == "2"
  expect run("clause 5: start 359 minutes after notice", "").start.clause.label == "5"
}

test "the earliest stop wins, and the first written of two that tie" {
  (time, label, amount) = each(("19:30", "5", 150), ("20:00", "3", 200), ("20:30", "3", 200))
  outcome = run("clause 5: stop at 2027-02-04 {time}", "")
  expect outcome.stop.clause.label == label
  expect outcome.bill is :demurrage(charge) and charge.amount.units == amount * 100
}

test "a clause whose event wasn't logged is passed over, and reported" {
  outcome = run("clause 5: stop at start of rain", "")
  expect outcome.stop.clause.label == "3"
  expect outcome.unused.map(each => explain(each))
    == ["clause 5 doesn't apply, because the log has no 'rain'"]
}

test "there's no bill if the clock never stops" {
  expect Sample { rows: "notice,2027-02-04 02:00," }.outcome() fails Mistake {
    line: 5,
    message: "the clock never stops: clause 3 doesn't apply, because the log has no 'loading'",
  }
}

test "a definition stands for its whole condition" {
  clauses = """
    define meal = 12:00 to 13:00 or 18:00 to 18:30
    define wet-meal = meal while rain
    clause 5: excuse wet-meal
    """
  expect hours_counted(clauses, "rain,2027-02-04 12:45,2027-02-04 19:00") == "11:15"
}

test "a chain of 1,000 definitions is followed, and a longer one is refused with its clause's line" {
  var chain = "define d1 = 10:00 to 11:00"
  for level in 1..2000 { chain.add(" define d{level + 1} = d{level}") }
  rule = each("excuse @", "stop at next @ from notice", "stop at notice if notice is during @")
  expect run("{chain} clause 5: {rule.replace("@", "d1000")}", "") succeeds
  expect run("{chain} clause 5: {rule.replace("@", each("d1001", "d2000"))}", "") fails Mistake {
    line: 7,
    message: "the definitions are nested too deeply",
  }
}

test "the deepest definitions can each look the calendar's whole length away" {
  var chain = "define d1 = rain"
  for level in 1..500 {
    chain.add(" define d{level + 1} = first 3,652,424 days of each d{level}")
  }

  rain = "rain,2027-02-04 10:00,2027-02-04 11:00"
  expect hours_counted("{chain} clause 5: excuse d500", rain) == "11:00"
}
