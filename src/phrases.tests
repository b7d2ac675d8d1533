fn names() -> Names {
  Names {
    events: Map.of_pairs([
      ("notice", :moment),
      ("rain", :period),
      ("snow", :period),
      ("loading", :period),
    ]),
  }
}

pub fn condition_in(text: Str) -> Condition {
  var words = Words.new(text)
  condition = names().condition(edit words)
  expect words.is_at_end()
  condition
}

fn time_in(text: Str) -> Time {
  var words = Words.new(text)
  time = names().time(edit words)
  expect words.is_at_end()
  time
}

expect condition_in("Rain or snow") == :any_of([:logged("rain"), :logged("snow")])
expect condition_in("rain unless snow") == :all_of([:logged("rain"), :outside(:logged("snow"))])
expect condition_in("rain or snow while loading") == condition_in("(rain or snow) while loading")

expect condition_in("loading unless rain or snow")
  == condition_in("loading while not (rain or snow)")

expect condition_in("rain while snow while loading")
  == :all_of([:logged("rain"), :logged("snow"), :logged("loading")])

expect condition_in("(".repeat(1000)) fails TooDeep {}

table Unclear | text: Str                         | message: Str {
  conjunction | "rain and snow"                   | "'and' is ambiguous: write 'or' for either, or 'while' for both at once"
  reach       | "rain unless snow while loading"  | "use parentheses to show how much 'unless' covers"
  two_unless  | "rain unless snow unless loading" | "use parentheses to show how much 'unless' covers"
  misspelled  | "rian"                            | "'rian' isn't declared above"
  moment      | "notice"                          | "'notice' is a moment, so no minutes are during it"
  unclosed    | "(rain"                           | "expected ')', but found the end of the file"
}

test "an unclear condition is refused" {
  unclear = each(Unclear.all)
  expect condition_in(unclear.text) fails Mistake(mistake) and mistake.message == unclear.message
}

expect time_in("6 hours after notice") == :after(360, :start_of("notice"))
expect time_in("start of loading") == :start_of("loading")
expect time_in("end of loading") == :end_of("loading")

expect time_in("2 hours after loading") fails Mistake {
  message: "'loading' is a period, so write 'start of loading' or 'end of loading'",
  ..,
}

test "a phrase that could cover more or less of an 'or' needs parentheses" {
  text = each(
    "not rain or snow",
    "2 hours after rain or snow",
    "first 2 hours of each rain or snow",
    "rain or snow lasting at least 1 hour",
    "rain lasting at least 1 hour or snow",
    "not rain lasting at least 1 hour",
  )

  expect condition_in(text) fails Mistake(mistake)
    and mistake.message.starts_with("use parentheses")
}

test "a phrase that could cover more or less of a 'while' needs parentheses" {
  text = each(
    "rain while loading or snow while loading",
    "rain while loading or snow",
    "rain while loading lasting at least 30 minutes",
    "rain lasting at least 30 minutes while loading",
    "(rain or snow) lasting at least 30 minutes while loading unless snow",
    "rain unless loading lasting at least 30 minutes",
    "first 2 hours of each rain while loading",
    "2 hours after rain while loading",
    "not rain while loading",
  )

  expect condition_in(text) fails Mistake(mistake)
    and mistake.message.starts_with("use parentheses")
}

test "each request for parentheses names its keyword, and the line where the doubt begins" {
  (text, keyword) = each(
    ("rain or snow\nlasting\nat least 1 hour", "lasting"),
    ("rain lasting at least 1 hour\nor\nsnow", "or"),
    ("rain lasting at least 1 hour\nwhile\nloading", "lasting"),
    ("rain while loading or\nsnow", "while"),
    ("rain while not loading or\nsnow", "while"),
    ("rain while loading\nlasting\nat least 1 hour", "lasting"),
    ("rain unless snow\nlasting\nat least 1 hour", "lasting"),
    ("rain unless snow\nwhile\nloading", "unless"),
    ("rain unless not snow\nwhile\nloading", "while"),
    ("not rain or\nsnow", "or"),
    ("not rain\nwhile\nloading", "while"),
    ("not rain\nlasting\nat least 1 hour", "lasting"),
  )

  expect condition_in(text) fails Mistake(mistake)
    and mistake
      == Mistake { line: 2, message: "use parentheses to show how much '{keyword}' covers" }
}

expect condition_in("(rain lasting at least 1 hour) while loading")
  == :all_of([:per_spell(:whole, 60, :logged("rain")), :logged("loading")])

expect condition_in("rain lasting at least 1 hour unless loading")
  == condition_in("(rain lasting at least 1 hour) unless loading")

// What someone means by a condition, before they write it.
type Meant =
  | rain
  | snow
  | loading
  | either(Meant, Meant)
  | both(Meant, Meant)
  | except(Meant, Meant)
  | prefixed(Prefix, Meant)
  | lasting(Meant)
  | both_lasting(Meant, Meant)  // Only the minutes that are in both are measured.
  | at_eight_on(SeveralDays)

table Days | text: Str {
  weekday  | "Sunday"
  weekdays | "Monday to Friday"
  date     | "2027-03-01"
  dates    | "2027-03-04 to 2027-03-06"
}

type SeveralDays = List<Days> where it.size > 1 or it.any(days => days is :weekdays | :dates)

table Prefix | text: Str {
  negated    | "not"
  opening    | "first 1 hour of each"
  before     | "1 hour before"
  after      | "1 hour after"
}

// Bare phrases have parentheses only where README.md gives the words another meaning.
fn written(meant: Meant, is_bare: Bool) -> Text {
  match meant {
    :rain => "rain"
    :snow => "snow"
    :loading => "loading"
    :either(a, b) => "{operand(a, is_bare)} or {operand(b, is_bare and b is not :both(_, _))}"
    :both(a, b) => "{operand(a, is_bare)} while {operand(b, is_bare)}"
    :except(a, b) => "{operand(a, is_bare)} unless {operand(b, is_bare)}"
    :prefixed(prefix, a) => "{prefix.text} {operand(a, is_bare and a is not :either(_, _))}"
    :lasting(a) => "{operand(a, is_bare)} lasting at least 1 hour"
    :both_lasting(a, b) => if is_bare {
      "{operand(a, is_bare)} lasting at least 1 hour while {operand(b, is_bare)}"
    } else {
      written(:lasting(:both(a, b)), is_bare)
    }
    :at_eight_on(several) => {
      days = several.map(each => "{each.text}").join(" or ")
      if is_bare { "{days} 08:00" } else { "({days}) while 08:00" }
    }
  }
}

fn operand(meant: Meant, is_bare: Bool) -> Text {
  text = written(meant, is_bare)
  if is_bare and meant is not :except(_, _) { text } else { "({text})" }
}

// Writes a condition so that it makes no difference how a run of `or`, or of `while`, is grouped.
fn flattened(condition: Condition, within: Str = "") -> Text {
  match condition {
    :any_of(parts) | :all_of(parts) => {
      word = if condition is :any_of(_) { " or " } else { " while " }
      text = parts.map(part => flattened(part, word)).join(word)
      if word == within { text } else { "({text})" }
    }
    :outside(inner) => "(not {flattened(inner)})"
    :per_spell(part, _, inner) => "({part} {flattened(inner)})"
    else => "{condition}"
  }
}

test "a phrase without parentheses means what its writer meant, or is refused" (meant: Meant) {
  in_full = condition_in(written(meant, is_bare: false))
  var words = Words.new(written(meant, is_bare: true))
  bare = names().condition(edit words) catch Mistake(_) { return }

  // The contract's parser refuses any words that are left over.
  if words.is_at_end() { expect flattened(bare) == flattened(in_full) }
}
