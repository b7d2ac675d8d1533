import ./mistake { Mistake }

fn share_in(text: Str) -> WrittenShare {
  var words = Words.new(text)
  read(edit words)
}

test "a share keeps the form that it was written in" {
  (text, seconds) =
    each(("50%", 30), ("3/4", 45), ("6/8", 45), ("1/60", 1), ("59/60", 59), ("500/1,000", 30))
  expect share_in(text) == WrittenShare { seconds, text }
}

expect share_in("50 %").text == "50%"
expect share_in("3 / # of four cranes\n4").text == "3/4"
expect share_in("4,500,000,000,000,000/9,000,000,000,000,000").seconds == 30

test "a percentage is a share just if it's a multiple of 5 from 5 to 95" {
  percent = each(0..=200)
  if 5 <= percent <= 95 and percent % 5 == 0 {
    expect share_in("{percent}%").seconds == percent / 5 * 3
  } else {
    expect share_in("{percent}%") fails Mistake { .. }
  }
}

test "a share that isn't 1 to 59 whole seconds is refused with its line" {
  text = each("1/7", "33%", "0%", "100%", "1/0", "0/0", "0/4", "4/4", "5/4", "1/120", "119/120")
  expect share_in("\n{text}\nclause") fails Mistake { line: 2, message }
    and message == "{text} of a minute isn't a whole number of seconds from 1 to 59"
}

test "what isn't a share in whole numbers is refused with its line" {
  text = each("50", "0.5", "50.0%", "1.5/3", "1/2.0", "-50%", "-1/-2", "1:2", "half", "%", "/2")
  expect share_in("\n{text}\nclause") fails Mistake { line: 2, message }
    and message.starts_with("expected a share in whole numbers, such as 50% or 3/4, but found")
}

expect share_in("1/99999999999999999999") fails Mistake { line: 1, .. }
