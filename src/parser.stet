// Reads a contract. README.md describes the language.
import ./bill { Money, Rate }
import ./calendar { Length }
import ./contract { Clause, Contract, EventKind, Reduction, Heading, Time }
import ./mistake { Mistake }
import ./phrases { Names }
import ./share
import ./timesheet { Phase }
import ./words { Words }

// What has been read so far.
type Draft {
  title: Text? = none,
  names: Names = Names {},
  labels: Set<Text> = Set(),
  allowance: Clause<Length>? = none,
  demurrage: Clause<Rate>? = none,
  despatch: Clause<Rate>? = none,
  starts: List<Clause<Time>> = [],
  stops: List<Clause<Time>> = [],
  reductions: List<Clause<Reduction>> = [],
}

// Each of these looks like a line break in some editor, so it has to end a comment too.
const line_breaks: [Str; 7] = ["\r\n", "\r", "\u{b}", "\u{c}", "\u{85}", "\u{2028}", "\u{2029}"]

pub fn parse(text: Str) -> Contract {
  var lines = copy text
  for line_break in line_breaks { lines = lines.replace(line_break, "\n") }

  var words = Words.new(lines), draft = Draft {}
  while not words.is_at_end() {
    draft.read_entry(edit words) catch TooDeep(_) {
      fail words.mistake("this is nested too deeply")
    }
  }

  draft.finish()
}

fn Draft.read_entry(edit self, edit words: Words) {
  if words.eat("clause") {
    @read_clause(edit words)
  } else if words.eat("moments") {
    @read_events(edit words, :moment)
  } else if words.eat("periods") {
    @read_events(edit words, :period)
  } else if words.eat("define") {
    @read_definition(edit words)
  } else if words.eat("title") {
    if @title is not none { fail words.mistake("the contract already has a title") }
    @title = words.quoted() else fail words.expected("a title in double quotes")
  } else {
    fail words.expected("'clause', 'define', 'moments', 'periods' or 'title'")
  }
}

fn Draft.read_events(edit self, edit words: Words, kind: EventKind) {
  loop {
    name = @names.new_name(edit words)
    @names.events[name] = kind
    if not words.eat_mark(",") { return }
  }
}

// A name is only known after its definition, so none can refer to itself.
fn Draft.read_definition(edit self, edit words: Words) {
  name = @names.new_name(edit words)
  words.insist_on("=")
  condition = @names.condition(edit words)
  @names.definitions[name] = condition
}

fn Draft.read_clause(edit self, edit words: Words) {
  heading = Heading { line: words.line(), label: words.label(), title: words.quoted() }
  if @labels.has(heading.label) {
    fail Mistake { line: heading.line, message: "there's already a clause {heading.label}" }
  }

  @labels.add(heading.label)
  words.insist_on(":")
  if words.eat("allow") {
    set_once(edit @allowance, Clause { heading, rule: read_allowance(edit words) }, "the allowance")
  } else if words.eat("demurrage") {
    set_once(edit @demurrage, Clause { heading, rule: read_rate(edit words) }, "demurrage")
  } else if words.eat("despatch") {
    set_once(edit @despatch, Clause { heading, rule: read_rate(edit words) }, "despatch")
  } else if words.eat("start") {
    @starts.push(Clause { heading, rule: @read_trigger(edit words) })
  } else if words.eat("stop") {
    @stops.push(Clause { heading, rule: @read_trigger(edit words) })
  } else if words.eat("excuse") {
    condition = @names.condition(edit words)
    @reductions.push(Clause {
      heading,
      rule: Reduction { condition, phase: read_phase(edit words) },
    })
  } else if words.eat("count") {
    @reductions.push(Clause { heading, rule: @read_count(edit words) })
  } else {
    fail words.expected("'allow', 'start', 'stop', 'excuse', 'count', 'demurrage' or 'despatch'")
  }
}

fn set_once<T>(edit slot: Clause<T>?, take clause: Clause<T>, what: Str) {
  if slot is some(earlier) {
    message = "clause {earlier.heading.label} already sets {what}"
    fail Mistake { line: clause.heading.line, message }
  }

  slot = clause
}

// Reads a length of time, or a cargo and a loading rate, as in 30,000 tonnes at 7,000 per day.
fn read_allowance(edit words: Words) -> Length {
  var ahead = copy words
  cargo = ahead.number("a length of time, or a cargo in tonnes")
  if not ahead.eat("tonnes") { return words.length() }

  words = ahead
  line = words.line()
  words.insist_on("at")
  rate = words.number("a loading rate, such as 7,000")
  if rate == 0 {
    fail Mistake { line, message: "a loading rate has to be above zero" }
  }

  _ = words.eat("tonnes")
  minutes = cargo.units.mul_div(read_per(edit words), rate.units, :half_up)
  if minutes is some(rounded) and Length.of(rounded) is some(length) { return length }
  fail Mistake { line, message: "that allowance is longer than the calendar" }
}

fn read_per(edit words: Words) -> Length {
  words.insist_on("per")
  words.eat_unit() else fail words.expected("'day' or 'hour'")
}

fn Draft.read_trigger(self, edit words: Words) -> Time {
  _ = words.eat("at")
  time = @names.time(edit words)
  if not words.eat("if") { return time }
  tested = @names.time(edit words)
  words.insist_on("is during")
  :only_if(time, tested, @names.condition(edit words))
}

// `count` isn't a reserved word, since contracts already use it as a name.
fn Draft.read_count(self, edit words: Words) -> Reduction {
  condition = @names.condition(edit words)
  words.insist_on("at")
  Reduction { condition, written_share: share.read(edit words), phase: read_phase(edit words) }
}

fn read_phase(edit words: Words) -> Phase {
  phase: Phase = if words.eat("until") {
    :until_spent
  } else if words.eat("once") {
    :once_spent
  } else {
    return :always
  }

  words.insist_on("the allowance is spent")
  phase
}

// Reads a rate such as USD 18,000 per day.
fn read_rate(edit words: Words) -> Rate {
  currency = words.peek_word().upper_ascii()
  if currency.size != 3 or not currency.bytes.all(byte => byte.is_letter()) {
    fail words.expected("a currency's three letters, such as USD")
  }

  words.skip_word()
  number = words.number("an amount, such as 18,000.00", max_places: 2)
  amount = Money.from_decimal(number, :down) else panic("an amount has at most two places")
  Rate { currency, amount, per: read_per(edit words) }
}

fn missing(example: Str) -> Mistake {
  Mistake { message: "the contract needs a clause such as '{example}'" }
}

fn Draft.finish(take self) -> Contract {
  allowance = @allowance else fail missing("allow 72 hours")
  demurrage = @demurrage else fail missing("demurrage USD 18,000 per day")
  if @starts.is_empty() { fail missing("start 6 hours after notice") }
  if @stops.is_empty() { fail missing("stop at end of loading") }

  Contract {
    title: @title,
    events: @names.events,
    definitions: @names.definitions,
    allowance,
    demurrage,
    despatch: @despatch,
    starts: @starts,
    stops: @stops,
    reductions: @reductions,
  }
}
