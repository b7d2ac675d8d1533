fn number_in(text: Str) -> Number {
  var words = Words.new(text)
  words.number("a number")
}

fn length_in(text: Str) -> Length {
  var words = Words.new(text)
  words.length()
}

expect name_key(" Hoses  Off ") == "hoses-off"
expect name_key("hoses_off") == "hoses-off"

expect number_in("18000") == 18_000
expect number_in("1,234,567.125") == 1_234_567.125
expect number_in("1.0005") fails Mistake { message: "1.0005 has more than 3 decimal places", .. }
expect number_in("99999999999999999999") fails Mistake { .. }

test "a number that could be misread is refused" {
  text = each("12,50", "1234,567", "1,,000", ",5", ".5", "5.", "1.000,5", "-5", "1:30", "five")
  expect number_in(text) fails Mistake { line: 1, .. }
}

test "a number with a comma is read just when that's how it's written in thousands" {
  groups = ["0", "00", "000", "5", "05", "50", "005", "500", "0500", "5000", "5,000"]
  text = "{each(groups)},{each(groups)}"
  value = text.replace(",", "").to_int() else panic("those are digits")
  if text == value.with_commas() {
    expect number_in(text).units == value * 1000
  } else {
    expect number_in(text) fails Mistake { .. }
  }
}

expect length_in("6 hours") == 360
expect length_in("1.5 Days") == 2160
expect length_in("1 day 2 hours 1 minute") == 1561
expect length_in("0,750 days") fails Mistake { .. }
expect length_in("0.01 hours") fails Mistake { .. }
expect length_in("9,000,000,000,000 days") fails Mistake { .. }

expect length_in("# turn time\n6 weeks") fails Mistake {
  line: 2,
  message: "expected 'minutes', 'hours' or 'days', but found 'weeks'",
}

test "a clause's heading is read, whatever its capitals" {
  var words = Words.new("\u{feff}CLAUSE 6(c) \"Notice #1\":  # a comment\n")
  words.insist_on("clause")
  expect words.label() == "6(c)"
  expect words.quoted() == "Notice #1"
  words.insist_on(":")
  expect words.is_at_end()
}

test "a title has to end on its line" {
  var words = Words.new("\"Notice\n\n\"")
  expect words.quoted() fails Mistake { line: 1, .. }
}

test "a copy reads on without moving the original, and each knows its own line" {
  words = Words.new("one two\n\nthree\n")
  var ahead = copy words, lines = List<Int>()
  for word in ["one", "two", "three"] {
    lines.push(ahead.line())
    ahead.insist_on(word)
  }

  expect lines == [1, 1, 3] and ahead.line() == 4
  expect words.peek_word() == "one" and words.line() == 1
}
