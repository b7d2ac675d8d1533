import ./samples { Sample, one_day }

const weather = """
  rain,2027-02-04 09:00,2027-02-04 12:00
  swell,2027-02-04 11:00,2027-02-04 13:00
  """

// Returns what each rule takes off, in that weather, while the clock runs from 08:00 to 20:00.
fn seconds_off(allowance: Str, rules: [Str]) -> List<Seconds> {
  var sample = Sample { allowance, clauses: "periods swell", rows: "{one_day}\n{weather}" }
  for at, rule in rules { sample.clauses.add("\nclause {5 + at}: {rule}") }
  by_clause(sample.contract().reductions, sample.outcome().sheet.stretches)
}

const hour = 3600

test "an excuse takes off its minutes, and a count clause the part that doesn't count" {
  expect seconds_off("1 day", ["excuse rain", "count 14:00 to 15:00 at 3/4"])
    == [3 * hour, hour / 4]
}

test "nothing comes off before the clock starts, or after it stops" {
  expect seconds_off("1 day", ["excuse 19:00 to 08:30", "excuse 20:00 to 08:00"])
    == [hour + hour / 2, 0]
}

test "a clause only takes time off while it's in force" {
  expect seconds_off("1 hour", ["excuse rain until the allowance is spent"]) == [0]
  expect seconds_off("2 hours", ["excuse rain once the allowance is spent"]) == [2 * hour]
}

test "where excuses overlap, the first written takes the time off" {
  expect seconds_off("1 day", ["excuse rain", "excuse swell"]) == [3 * hour, hour]
  expect seconds_off("1 day", ["excuse swell", "excuse rain"]) == [2 * hour, 2 * hour]
  expect seconds_off("1 day", ["excuse rain", "excuse rain"]) == [3 * hour, 0]
}

test "the lowest share takes the time off, and an excuse is lower than any" {
  expect seconds_off("1 day", ["count rain at 3/4", "count swell at 50%"]) == [hour / 2, hour]
  expect seconds_off("1 day", ["count rain at 1/2", "count swell at 50%"])
    == [hour + hour / 2, hour / 2]
  expect seconds_off("1 day", ["count rain at 50%", "excuse swell"]) == [hour, 2 * hour]
}

test "a clause that has lapsed leaves the time to the next" {
  expect seconds_off("1 hour", ["excuse rain until the allowance is spent", "excuse swell"])
    == [0, 2 * hour]
}

test "what the allowance cuts from its last minute is no clause's" {
  // The second minute of rain counts 15 seconds where it would have counted 45.
  expect seconds_off("61 minutes", ["count rain at 3/4 until the allowance is spent"]) == [2 * 15]
}
