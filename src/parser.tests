import ./contract { Condition }
import ./samples { Sample, basic }

test "each kind of clause is read" {
  contract = parse("""
    title "MV Test"
    {basic}
    clause 5(a) "Weather": excuse rain
      until the allowance is spent
    clause 5(b): excuse not loading once the allowance is spent
    clause 6: despatch sgd 50.25 per hour
    """)

  expect contract.title == "MV Test"
  expect contract.allowance.rule == 600
  expect contract.demurrage.rule == Rate { currency: "USD", amount: 2400, per: 1440 }
  expect contract.despatch?.rule == Rate { currency: "SGD", amount: 50.25, per: 60 }
  expect contract.starts[0].rule == :after(360, :start_of("notice"))
  expect contract.stops[0].rule == :end_of("loading")
  expect contract.reductions[0].heading == Heading { label: "5(a)", title: "Weather", line: 8 }
  expect contract.reductions[0].rule
    == Reduction { condition: :logged("rain"), phase: :until_spent }
  expect contract.reductions[1].rule.phase == :once_spent
}

test "a count clause has a condition, a share and a phase, and keeps its place among the excuses" {
  contract = parse("""
    {basic}
    clause 5: COUNT rain lasting at least 30 minutes at 3/4 once the allowance is spent
    clause 6: excuse rain clause 7: count rain at 50%
    """)

  rain = Condition.logged("rain")
  expect contract.reductions.map(clause => clause.rule) == [
    Reduction {
      condition: :per_spell(:whole, 30, rain),
      phase: :once_spent,
      written_share: share.WrittenShare { seconds: 45, text: "3/4" },
    },
    Reduction { condition: rain, phase: :always },
    Reduction {
      condition: rain,
      phase: :always,
      written_share: share.WrittenShare { seconds: 30, text: "50%" },
    },
  ]
}

test "a comment doesn't hide the clauses after it, however its line ends" {
  line_end = each("\n", "\r\n", "\r")
  contract = parse("{basic}\n# Weather\nclause 5: excuse rain".replace("\n", line_end))
  expect contract.reductions.map(excuse => excuse.heading)
    == [Heading { label: "5", title: none, line: 8 }]
}

// A word processor writes this for Shift-Enter.
expect parse("{basic}\n# Weather\u{b}clause 5: excuse rain").reductions.size == 1

// These are all that Unicode says must break a line.
const line_ends: List<Text> = [
  "\n",
  "\r\n",
  "\r",
  "\u{b}",
  "\u{c}",
  "\u{85}",
  "\u{2028}",
  "\u{2029}",
]

test "comments and line ends, in any mixture, change neither the clauses nor their lines" {
  (usual, odd) = (each(line_ends), each(line_ends))
  lines = "{basic}\nclause 5: excuse rain\nclause 6: despatch USD 1 per day".lines()
  at = each(0..lines.size)
  var text = ""
  for index, line in lines {
    text.add(if index == at { "{line} # sic{odd}" } else { line + usual })
  }

  expect parse(text) == parse(lines.join("\n"))
}

// Returns the complaint about a seventh line.
pub fn complaint_about(line: Str) -> Text {
  _ = parse("{basic}\n{line}") catch mistake {
    expect mistake.line == 7
    return mistake.message
  }

  "no complaint"
}

expect complaint_about("clause 4: excuse rain") == "there's already a clause 4"
expect complaint_about("clause 5: allow 1 day") == "clause 1 already sets the allowance"
expect complaint_about("clause 5: demurrage USD 1 per day") == "clause 4 already sets demurrage"

expect complaint_about("clause 5: despatch USD 1 per day clause 6: despatch USD 2 per day")
  == "clause 5 already sets despatch"

expect complaint_about("periods hoses-off, Hoses_Off") == "'hoses-off' is already declared"
expect complaint_about("moments Rain") == "'rain' is already declared"
expect complaint_about("define wet = rain or wet") == "'wet' isn't declared above"
expect complaint_about("define wet = rain periods wet") == "'wet' is already declared"

expect complaint_about("define wet = rain clause 5: stop at end of wet")
  == "'wet' is a condition, and not an event"

expect complaint_about("periods end") == "'end' is a keyword, and can't be a name"
expect complaint_about("clause 5 excuse rain") == "expected ':', but found 'excuse'"

expect complaint_about("clause 5: despatch USD 9.000 per day")
  == "9.000 has more than 2 decimal places"

expect complaint_about("clause 5: despatch 9000 per day")
  == "expected a currency's three letters, such as USD, but found '9000'"

expect complaint_about("clause 5: excuse rain until loading")
  == "expected 'the allowance is spent', but found 'loading'"

expect complaint_about("periods count clause 5: count count at 50%") == "no complaint"
expect complaint_about("clause 5: count rain 50%") == "expected 'at', but found '50%'"
expect complaint_about("clause 5: excuse rain at 50%").ends_with("but found 'at'")
expect complaint_about("clause 5: count rain at 1/2/3").ends_with("but found '/3'")
expect complaint_about("clause 5: count rain at 1/2%").ends_with("but found '%'")
expect complaint_about("clause 5: excuse rain loading").ends_with("but found 'loading'")
expect complaint_about("clause 5: excuse {"not ".repeat(1000)} rain") == "this is nested too deeply"

test "a phrase can be nested 200 deep, and no deeper" {
  (rule, layer, core) = each(("excuse", "not ", "rain"), ("start", "1 hour after ", "notice"))
  expect complaint_about("clause 5: {rule} {layer.repeat(200)}{core}") == "no complaint"
  expect complaint_about("clause 5: {rule} {layer.repeat(201)}{core}")
    == "this is nested too deeply"
}

expect complaint_about("clause: excuse rain") == "expected the clause's number, but found ':'"
expect complaint_about("periods 5") == "expected a name, but found '5'"
expect complaint_about(`title "A" title "B"`) == "the contract already has a title"
expect complaint_about("title A") == "expected a title in double quotes, but found 'A'"

// Between them, these use every keyword of a rule.
const rules: List<Text> = [
  "despatch USD 9,000 per day",
  "start at next 08:00 while Monday to Friday from notice if notice is during 12:00 to 24:00",
  "stop at later of end of loading , 2 hours after start of rain",
  "stop at 2027-02-04 08:00",
  "excuse rain lasting at least 1 hour 30 minutes unless loading until the allowance is spent",
  "excuse first 2 hours of each rain or 7 hours before 2027-02-06 or 1 day after Sunday",
  "excuse not loading once the allowance is spent",
  "count 22:00 to 06:00 at 50% until the allowance is spent",
  "count 2027-02-06 at 3/4",
]

test "a rule with any word misspelled, or a stray one, is refused with its line" {
  rule = each(rules)
  expect complaint_about("clause 5: {rule}") == "no complaint"

  var words = rule.words().map(word => "{word}")
  at = each(0..words.size)
  words[at] = each("{words[at]}x", "x{words[at]}", "x {words[at]}", "{words[at]} x")
  expect complaint_about("clause 5: {words.join(" ")}") != "no complaint"
}

test "a contract can't leave out a clause that the bill needs" {
  var lines = basic.lines()
  _ = lines.remove(each(2..6))
  expect parse(lines.join("\n")) fails Mistake { line: none, message }
    and message.starts_with("the contract needs")
}

fn allowance_of(text: Str) -> Length { Sample { allowance: text }.contract().allowance.rule }

expect allowance_of("30,000 tonnes at 10,000 tonnes per day") == 4320
expect allowance_of("30,000 tonnes at 7,000 per day") == 6171  // It's 6171.43 minutes.
expect allowance_of("1,012.5 tonnes at 1,500 per hour") == 41  // It's 40.5 minutes.

expect allowance_of("1 tonnes at 0 per day") fails Mistake {
  line: 3,
  message: "a loading rate has to be above zero",
}

expect allowance_of("9,000,000,000,000,000 tonnes at 0.001 per day") fails Mistake { line: 3, .. }
