// Reads the phrases that clauses are built from: conditions, and points in time.
import ./contract { Condition, EventKind, Time }
import ./dates
import ./mistake { Mistake }
import ./words { Words }

// This only keeps the parser within its stack. No real clause comes near it. It allows 200 phrases
// around the innermost.
const max_nesting = 201

// The words that would be ambiguous as the name of an event.
const reserved = """
  title moments periods define clause start stop end of at after to
  or and not while unless until once first before lasting next from later if
  """

fn is_reserved(word: Str) -> Bool {
  reserved.words().has(word) or dates.weekday_number(word) is not none
}

// The names that the contract has declared so far.
pub data Names { events: Map<Text, EventKind> = Map(), definitions: Map<Text, Condition> = Map() }

// Reads a name that's being declared.
pub fn Names.new_name(self, edit words: Words) -> Text {
  name = words.peek_word()
  if name.is_empty() { fail words.expected("a name") }
  if is_reserved(name) {
    fail words.mistake("'{name}' is a keyword, and can't be a name")
  }

  if @events.has(name) or @definitions.has(name) {
    fail words.mistake("'{name}' is already declared")
  }

  words.skip_word()
  name
}

// Reads the name of an event. `what` describes all that could have come here.
fn Names.event(self, edit words: Words, what: Str) -> Text {
  name = words.peek_word()
  if name.is_empty() or is_reserved(name) { fail words.expected(what) }
  if @definitions.has(name) {
    fail words.mistake("'{name}' is a condition, and not an event")
  }

  if not @events.has(name) { fail words.mistake("'{name}' isn't declared above") }

  words.skip_word()
  name
}

// Reads OPENING [while TERM]... [unless ALTERNATIVES]. So `unless` covers all that's on either side
// of it, as in English: "rain or snow unless loading or shifting".
//
// A phrase that a reader could take two ways needs parentheses. Each line below that asks for them
// has an example of what it refuses.
pub fn Names.condition(self, edit words: Words) -> Condition {
  var parts: List<Condition> = [@opening(edit words)]
  while words.eat("while") { parts.push(@after_while(edit words)) }
  if words.eat("unless") { parts.push(:outside(@after_unless(edit words))) }

  // Contracts write "Sundays and holidays" for either, and programs write `and` for both at once.
  if words.peek_word() == "and" {
    fail words.mistake("'and' is ambiguous: write 'or' for either, or 'while' for both at once")
  }

  if parts.size == 1 { parts.remove(0) } else { :all_of(parts) }
}

// Reads ALTERNATIVES, or TERM lasting at least LENGTH.
fn Names.opening(self, edit words: Words) -> Condition {
  parts = @alternatives(edit words)
  if words.peek_word() != "lasting" { return any_of(parts) }
  if parts.size > 1 { fail unclear_reach(words, "lasting") }  // rain or snow lasting ...

  words.insist_on("lasting at least")
  length = words.length()
  match words.peek_word() {
    "or" => fail unclear_reach(words, "or")          // rain lasting ... or snow
    "while" => fail unclear_reach(words, "lasting")  // rain lasting ... while loading
    else => :per_spell(:whole, length, any_of(parts))
  }
}

fn Names.after_while(self, edit words: Words) -> Condition {
  term = @term(edit words)
  if words.eat("or") { fail unclear_reach(words, "while") }  // rain while loading or snow
  match words.peek_word() {
    "lasting" => fail unclear_reach(words, "lasting")  // rain while loading lasting ...
    else => term.condition
  }
}

fn Names.after_unless(self, edit words: Words) -> Condition {
  parts = @alternatives(edit words)
  match words.peek_word() {
    "lasting" => fail unclear_reach(words, "lasting")          // rain unless snow lasting ...
    "while" | "unless" => fail unclear_reach(words, "unless")  // rain unless snow while loading
    else => any_of(parts)
  }
}

// Reads TERM [or TERM]...
fn Names.alternatives(self, edit words: Words) -> List<Condition> {
  var parts = List<Condition>()
  loop {
    Term { condition, has_prefix } = @term(edit words)
    parts.push(condition)
    if not words.eat("or") { return parts }
    if has_prefix and not is_prefix_next(words) {
      fail unclear_reach(words, "or")  // not Sunday or holiday
    }
  }
}

fn any_of(take parts: List<Condition>) -> Condition {
  if parts.size == 1 { parts.remove(0) } else { :any_of(parts) }
}

// A simple condition. Its prefix is a `not`, a `first 2 hours of each` or a `2 hours after`.
type Term { condition: Condition, has_prefix: Bool }

fn Names.term(self, edit words: Words) -> Term {
  has_prefix = is_prefix_next(words)
  condition = @simple_condition(edit words)
  if has_prefix {
    match words.peek_word() {
      "while" => fail unclear_reach(words, "while")      // not rain while loading
      "lasting" => fail unclear_reach(words, "lasting")  // not rain lasting ...
      else => {}
    }
  }

  Term { condition, has_prefix }
}

fn is_prefix_next(words: Words) -> Bool {
  words.peek_word() is "not" | "first" or is_length_next(words)
}

fn unclear_reach(words: Words, keyword: Str) -> Mistake {
  words.mistake("use parentheses to show how much '{keyword}' covers")
}

fn is_length_next(words: Words) -> Bool {
  figure = words.peek_figure()
  not figure.is_empty() and not figure.has('-') and not figure.has(':')
}

fn Names.simple_condition(self, edit words: Words) -> Condition {
  max_depth max_nesting

  if words.eat("not") { return :outside(@simple_condition(edit words)) }
  if words.eat_mark("(") {
    inner = @condition(edit words)
    words.insist_on(")")
    return inner
  }

  if words.eat("first") {
    length = words.length()
    words.insist_on("of each")
    return :per_spell(:opening, length, @simple_condition(edit words))
  }

  if is_length_next(words) {
    length = words.length()
    if words.eat("before") {
      return :per_spell(:before, length, @simple_condition(edit words))
    }

    if words.eat("after") {
      return :per_spell(:after, length, @simple_condition(edit words))
    }

    fail words.expected("'before' or 'after'")
  }

  if dates.condition(edit words) is some(on_calendar) { return on_calendar }

  name = words.peek_word()
  if @definitions.has(name) {
    words.skip_word()
    return :defined(name)
  }

  if @events.get(name) == :moment {
    fail words.mistake("'{name}' is a moment, so no minutes are during it")
  }

  :logged(@event(edit words, "a condition, such as the name of a period"))
}

pub fn Names.time(self, edit words: Words) -> Time {
  max_depth max_nesting

  if dates.is_date_next(words) { return :fixed(dates.date_and_time(edit words)) }
  if is_length_next(words) {
    delay = words.length()
    words.insist_on("after")
    return :after(delay, @time(edit words))
  }

  if words.eat("next") {
    condition = @condition(edit words)
    words.insist_on("from")
    return :next(condition, @time(edit words))
  }

  if words.eat("later") {
    words.insist_on("of")
    first = @time(edit words)
    words.insist_on(",")
    return :later(first, @time(edit words))
  }

  if words.eat("start") {
    words.insist_on("of")
    return :start_of(@event(edit words, "an event"))
  }

  if words.eat("end") {
    words.insist_on("of")
    return :end_of(@event(edit words, "an event"))
  }

  // "2 hours after loading" could mean either end of it.
  name = words.peek_word()
  if @events.get(name) == :period {
    fail words.mistake("'{name}' is a period, so write 'start of {name}' or 'end of {name}'")
  }

  :start_of(@event(edit words, "a time, such as 6 hours after notice"))
}
