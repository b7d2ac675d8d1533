// Compares whole statements with a slow model, which is written from README.md and calls none of
// the program's code. It works in slots of six hours, so that times often tie.
import ./parser
import ./port_log

type Slot = Int where 0 <= it <= 20  // Slot 0 begins on Friday 2027-02-05.
type Few = Int where 0 <= it <= 3
type Weather = rain | swell

type Phrase =
  | weather(Weather)
  | loading
  | sunday
  | weekend
  | night
  | dates(Slot, Few)
  | either(Phrase, Phrase)
  | both(Phrase, Phrase)
  | except(Phrase, Phrase)
  | negated(Phrase)
  | before(Few, Phrase)
  | after(Few, Phrase)
  | opening(Few, Phrase)
  | lasting(Few, Phrase)

fn depth(phrase: Phrase) -> Int {
  match phrase {
    :weather(_) | :loading | :sunday | :weekend | :night | :dates(_, _) => 0
    :either(a, b) | :both(a, b) | :except(a, b) => 1 + max(depth(a), depth(b))
    :negated(a) | :before(_, a) | :after(_, a) | :opening(_, a) | :lasting(_, a) => 1 + depth(a)
  }
}

// The model's time grows exponentially with the depth.
type ShallowPhrase = Phrase where depth(it) <= 4

table Suffix  | text: Str {
  always      | ""
  until_spent | "until the allowance is spent"
  once_spent  | "once the allowance is spent"
}

data Voyage {
  allowed: Slot,
  notice: Few,
  turn_time: Few,
  loading_from: Few,
  loading_length: Slot,
  excuses: List<(ShallowPhrase, Suffix)>,
  spells: List<(Weather, Slot, Few)>,
}

fn stamp(slot: Int) -> Text {
  "2027-02-{(5 + slot / 4).zero_pad(2)} {(slot % 4 * 6).zero_pad(2)}:00"
}

fn written(phrase: Phrase) -> Text {
  text: Text = match phrase {
    :weather(weather) => weather.name
    :loading => "loading"
    :sunday => "Sunday"
    :weekend => "Saturday 12:00 to Monday 06:00"
    :night => "night"
    :dates(from, more) => "{stamp(from)} to {stamp(from + more + 1)}"
    :either(a, b) => "{written(a)} or {written(b)}"
    :both(a, b) => "{written(a)} while {written(b)}"
    :except(a, b) => "{written(a)} unless {written(b)}"
    :negated(a) => "not {written(a)}"
    :before(n, a) => "{6 * n} hours before {written(a)}"
    :after(n, a) => "{6 * n} hours after {written(a)}"
    :opening(n, a) => "first {6 * n} hours of each {written(a)}"
    :lasting(n, a) => "{written(a)} lasting at least {6 * n} hours"
  }

  "({text})"
}

fn Voyage.loading_to(self) -> Int { @loading_from + @loading_length }

fn Voyage.printed(self) -> Text {
  var clauses = """
    moments notice
    periods loading, rain, swell
    define night = 18:00 to 06:00
    clause A: allow {6 * @allowed} hours
    clause B: start {6 * @turn_time} hours after notice
    clause C: stop at end of loading
    clause D: demurrage USD 400 per day
    """
  for at, (phrase, suffix) in @excuses {
    clauses.add("\nclause {at}: excuse {written(phrase)} {suffix.text}")
  }

  var rows = "event,from,to\nloading,{stamp(@loading_from)},{stamp(@loading_to())}\n"
  for (weather, from, length) in @spells {
    rows.add("{weather.name},{stamp(from)},{stamp(from + length)}\n")
  }

  rows.add("notice,{stamp(@notice)},\n")
  contract = parser.parse(clauses)
  as_text(contract, apply.apply(contract, port_log.parse(rows, contract.events)))
}

// Counts the slots in a row that meet the phrase, going one way from `slot`, up to a limit.
fn Voyage.run(self, phrase: Phrase, slot: Int, direction: Int, limit: Int) -> Int {
  var count = 0
  while count < limit and @holds(phrase, slot + count * direction) { count += 1 }
  count
}

fn Voyage.holds(self, phrase: Phrase, slot: Int) -> Bool {
  match phrase {
    :weather(weather) =>
      @spells.any(((kind, from, length)) => kind == weather and from <= slot < from + length)
    :loading => @loading_from <= slot < @loading_to()
    :sunday => slot.floor_mod(28) is 8..=11
    :weekend => slot.floor_mod(28) is 6..=12
    :night => slot.floor_mod(4) is 0 | 3
    :dates(from, more) => from <= slot <= from + more
    :either(a, b) => @holds(a, slot) or @holds(b, slot)
    :both(a, b) => @holds(a, slot) and @holds(b, slot)
    :except(a, b) => @holds(a, slot) and not @holds(b, slot)
    :negated(a) => not @holds(a, slot)
    :before(n, a) => [1, 2, 3][..n].any(k => @holds(a, slot + k) and not @holds(a, slot + k - 1))
    :after(n, a) => [1, 2, 3][..n].any(k => @holds(a, slot - k) and not @holds(a, slot - k + 1))
    :opening(n, a) => 1 <= @run(a, slot, -1, n + 1) <= n
    :lasting(n, a) => @holds(a, slot) and @run(a, slot, -1, n) + @run(a, slot + 1, 1, n) >= n
  }
}

data Line { from: Int, to: Int, verdict: Text, clauses: Text, total: Int }

// Decides one slot, given how many have counted so far.
fn Voyage.line(self, slot: Int, used: Int) -> Line {
  is_spent = used >= @allowed
  idle = Line { from: slot, to: slot + 1, verdict: "stopped", clauses: "C", total: used }
  if slot >= @loading_to() { return idle }
  if slot < @notice + @turn_time { return Line { ..idle, verdict: "not started", clauses: "B" } }

  var excusing = List<Text>(), lapsed = List<Text>()
  for at, (phrase, suffix) in @excuses {
    if not @holds(phrase, slot) or (suffix == :once_spent and not is_spent) { continue }
    if suffix == :until_spent and is_spent {
      lapsed.push("{at} (lapsed)")
    } else {
      excusing.push("{at}")
    }
  }

  if not excusing.is_empty() {
    return Line { ..idle, verdict: "excused", clauses: (excusing + lapsed).join("; ") }
  }

  if not is_spent {
    return Line { ..idle, verdict: "laytime", clauses: "A", total: used + 1 }
  }

  lapsed.insert(0, "D")
  Line { ..idle, verdict: "demurrage", clauses: lapsed.join("; "), total: used + 1 }
}

fn Voyage.lines(self) -> List<Line> {
  var from = min(@notice, @loading_from), to = max(@notice, @loading_to())
  for (_, start, length) in @spells {
    from = min(from, start)
    to = max(to, start + length)
  }

  var lines = List<Line>()
  for slot in from..to {
    var line = @line(slot, lines.last()?.total else 0)
    if lines.last() is some(last)
        and last.verdict == line.verdict
        and last.clauses == line.clauses {
      line.from = last.from
      _ = lines.pop()
    }

    lines.push(line)
  }

  lines
}

fn shown(slot: Int) -> Text {
  "{["Fri", "Sat", "Sun", "Mon", "Tue", "Wed", "Thu"][slot / 4]} {stamp(slot)}"
}

fn Line.row(self) -> Text {
  length = "{6 * (@to - @from)}:00"
  counted: Text = if @verdict is "laytime" | "demurrage" { "{length} {6 * @total}:00" } else { "-" }
  "{shown(@from)} {shown(@to)} {length} {counted} {@verdict} {@clauses}"
}

test "a statement matches the model's" (voyage: Voyage) {
  printed = voyage.printed().lines().map(line => line.words().list().join(" "))
  lines = voyage.lines()
  expect printed[1..lines.size + 2] == lines.map(line => line.row()) + [""]

  used = lines.last()?.total else 0
  expect printed.any(line => line.starts_with("Time counted {6 * used}:00 "))

  last_allowed =
    lines.first_where(line => line.verdict == "laytime" and line.total == voyage.allowed)
  expect printed.first_where(line => line.starts_with("Allowance spent"))
    == last_allowed.map(line => "Allowance spent {shown(line.to)}")

  over = used - voyage.allowed
  owed: Text = if over <= 0 {
    "Nothing is owed."
  } else {
    "The charterer owes USD {(100 * over).with_commas()}.00 in demurrage, for {6 * over}:00 at "
      + "USD 400.00 per day (clause D)."
  }

  expect printed.last() == owed
}
