// Compares whole statements with a slow model, which is written from README.md and calls none of
// the program's code. It works in a few slots of equal length, so that times often tie.
import ./log_reader
import ./parser

const hour = 60
const day = 24 * hour

// A slot lasts `step` minutes. Slot 0 begins `origin` minutes into Friday 9999-10-01, which puts
// the shorter slots around a time at which a day, a night or a weekend begins or ends. It's so late
// because the program looks to the end of the calendar for something that never comes.
table Grid      | step: Int | origin: Int {
  six_hours     | 6 * hour  | 0
  hours         | hour      | day + 10 * hour
  sunday_begins | 1         | 2 * day - 8
  sunday_ends   | 1         | 3 * day - 8
  weekend_ends  | 1         | 3 * day + 6 * hour - 8
}

type Slot = Int where 0 <= it <= 20
type Few = Int where 0 <= it <= 3
type Weather = rain | swell

type Phrase =
  | weather(Weather)
  | loading
  | sunday
  | weekend
  | night
  | dates(Slot, Few)
  | daily(Slot, Slot)
  | weekly(Slot, Slot)
  | either(Phrase, Phrase)
  | both(Phrase, Phrase)
  | except(Phrase, Phrase)
  | negated(Phrase)
  | before(Few, Phrase)
  | after(Few, Phrase)
  | opening(Few, Phrase)
  | lasting(Few, Phrase)

fn depth(phrase: Phrase) -> Int {
  match phrase {
    :weather(_) | :loading | :sunday | :weekend | :night => 0
    :dates(_, _) | :daily(_, _) | :weekly(_, _) => 0
    :either(a, b) | :both(a, b) | :except(a, b) => 1 + max(depth(a), depth(b))
    :negated(a) | :before(_, a) | :after(_, a) | :opening(_, a) | :lasting(_, a) => 1 + depth(a)
  }
}

// The model's time grows exponentially with the depth.
type ShallowPhrase = Phrase where depth(it) <= 4

type Event = notice | loading | rain | swell

type When =
  | notice
  | start_of(Event)
  | end_of(Event)
  | at(Slot)
  | after(Slot, When)
  | next(ShallowPhrase, When)
  | later(When, When)

fn steps(when: When) -> Int {
  match when {
    :notice | :start_of(_) | :end_of(_) | :at(_) => 0
    :after(_, a) | :next(_, a) => 1 + steps(a)
    :later(a, b) => 1 + max(steps(a), steps(b))
  }
}

// This keeps every time within October and November.
type NearWhen = When where steps(it) <= 3

// A start or stop clause.
data Trigger { when: NearWhen, only_if: (NearWhen, ShallowPhrase)? = none }

type Triggers = List<Trigger> where it.size > 0

table Suffix  | text: Str {
  always      | ""
  until_spent | "until the allowance is spent"
  once_spent  | "once the allowance is spent"
}

table Portion | text: Str | seconds: Int {
  half        | "1/2"     | 30
  fifty       | "50%"     | 30
  most        | "3/4"     | 45
  two_thirds  | "4/6"     | 40
  awkward     | "35%"     | 21
  least       | "1/60"    | 1
  nearly_all  | "59/60"   | 59
}

table Unit | minutes: Int {
  day      | day
  hour     | hour
  minute   | 1
}

type Currency = usd | sgd | eur

data Price { currency: Currency, cents: u32, unit: Unit }

data Voyage {
  grid: Grid,
  allowed: Slot,
  notice: Few,
  second_notice: Few?,
  starts: Triggers,
  stops: Triggers,
  loading_from: Few,
  loading_length: Slot,
  reductions: List<(ShallowPhrase, Suffix, Portion?)>,  // An excuse has no portion.
  spells: List<(Weather, Slot, Few)>,
  survey: Few?,  // A moment that no clause mentions, so many slots past 21 days from slot 0.
  line_breaks: List<Few>,  // How many are in the remark of the header, and then of each row.
  demurrage: Price,
  despatch: Price?,
}

fn Grid.minute(self, slot: Int) -> Int { @origin + slot * @step }

fn time_of_day(minute: Int) -> Text {
  "{(minute % day / hour).zero_pad(2)}:{(minute % hour).zero_pad(2)}"
}

fn weekday(minute: Int) -> Text {
  names = ["Friday", "Saturday", "Sunday", "Monday", "Tuesday", "Wednesday", "Thursday"]
  names[minute / day % 7]
}

fn stamp(minute: Int) -> Text {
  days = minute / day
  (month, day_of_month) = if days < 31 { (10, days + 1) } else { (11, days - 30) }
  "9999-{month}-{day_of_month.zero_pad(2)} {time_of_day(minute)}"
}

fn Grid.time_of_day(self, slot: Int) -> Text { time_of_day(@minute(slot)) }

fn Grid.weekday(self, slot: Int) -> Text { weekday(@minute(slot)) }

fn Grid.stamp(self, slot: Int) -> Text { stamp(@minute(slot)) }

fn Grid.length(self, slots: Int) -> Text {
  minutes = slots * @step
  if @step == 1 { "{minutes} minutes" } else { "{minutes / hour} hours" }
}

// A time by itself is that one minute.
fn Grid.range(self, slots: Int, from: Str, to: Str) -> Text {
  if slots * @step == 1 { from } else { "{from} to {to}" }
}

fn Grid.written(self, phrase: Phrase) -> Text {
  text: Text = match phrase {
    :weather(weather) => weather.name
    :loading => "loading"
    :sunday => "Sunday"
    :weekend => "Saturday 12:00 to Monday 06:00"
    :night => "night"
    :dates(from, more) => @range(more + 1, @stamp(from), @stamp(from + more + 1))
    :daily(from, to) => @range(to - from, @time_of_day(from), @time_of_day(to))
    :weekly(from, to) => @range(
      to - from,
      "{@weekday(from)} {@time_of_day(from)}",
      "{@weekday(to)} {@time_of_day(to)}",
    )
    :either(a, b) => "{@written(a)} or {@written(b)}"
    :both(a, b) => "{@written(a)} while {@written(b)}"
    :except(a, b) => "{@written(a)} unless {@written(b)}"
    :negated(a) => "not {@written(a)}"
    :before(n, a) => "{@length(n)} before {@written(a)}"
    :after(n, a) => "{@length(n)} after {@written(a)}"
    :opening(n, a) => "first {@length(n)} of each {@written(a)}"
    :lasting(n, a) => "{@written(a)} lasting at least {@length(n)}"
  }

  "({text})"
}

// Nothing that's logged or dated has any effect on a clause from this slot on.
const quiet = 40

// A week of single minutes is too many for the model to search, so there a wait is given an end.
fn Grid.awaited(self, phrase: Phrase) -> Text {
  if @step > 1 { return @written(phrase) }
  "{@written(phrase)} while {@stamp(0)} to {@stamp(quiet)}"
}

fn Grid.written_time(self, when: When) -> Text {
  match when {
    :notice => "notice"
    :start_of(event) => "start of {event.name}"
    :end_of(event) => "end of {event.name}"
    :at(slot) => @stamp(slot)
    :after(n, a) => "{@length(n)} after {@written_time(a)}"
    :next(phrase, a) => "next {@awaited(phrase)} from {@written_time(a)}"
    :later(a, b) => "later of {@written_time(a)}, {@written_time(b)}"
  }
}

fn Grid.written_trigger(self, trigger: Trigger) -> Text {
  (tested, phrase) = trigger.only_if else return @written_time(trigger.when)
  "at {@written_time(trigger.when)} if {@written_time(tested)} is during {@written(phrase)}"
}

fn Price.money(self, cents: Int) -> Text {
  "{@currency.name.upper_ascii()} {(cents / 100).with_commas()}.{(cents % 100).zero_pad(2)}"
}

fn Price.written(self) -> Text { "{@money(@cents)} per {@unit.name}" }

fn Voyage.loading_to(self) -> Int { @loading_from + @loading_length }

fn Voyage.clauses(self) -> Text {
  var clauses = """
    moments notice, survey
    periods loading, rain, swell
    define night = 18:00 to 06:00
    clause A: allow {@grid.length(@allowed)}
    clause D: demurrage {@demurrage.written()}
    """
  if @despatch is some(price) { clauses.add("\nclause E: despatch {price.written()}") }
  for at, start in @starts {
    clauses.add("\nclause B{at}: start {@grid.written_trigger(start)}")
  }

  for at, stop in @stops {
    clauses.add("\nclause C{at}: stop {@grid.written_trigger(stop)}")
  }

  for at, (phrase, suffix, portion) in @reductions {
    rule = match portion {
      some(share) => "count {@grid.written(phrase)} at {share.text}"
      none => "excuse {@grid.written(phrase)}"
    }

    clauses.add("\nclause {at}: {rule} {suffix.text}")
  }

  clauses
}

data Row { event: Text, from: Int, to: Int }

fn Voyage.rows(self) -> List<Row> {
  var rows: List<Row> = [Row { event: "loading", from: @loading_from, to: @loading_to() }]
  for (weather, from, length) in @spells {
    rows.push(Row { event: weather.name, from, to: from + length })
  }

  rows.push(Row { event: "notice", from: @notice, to: @notice })
  if @second_notice is some(at) { rows.push(Row { event: "notice", from: at, to: at }) }
  if @survey is some(late) {
    at = 21 * day / @grid.step + late
    rows.push(Row { event: "survey", from: at, to: at })
  }

  rows
}

// The header is row 0.
fn Voyage.line_breaks_in(self, row: Int) -> Int { @line_breaks.get(row) else 0 }

fn Voyage.remark(self, row: Int) -> Text { "\"remark{"\nmore".repeat(@line_breaks_in(row))}\"" }

fn Voyage.log(self) -> Text {
  var text = "event,from,to,{@remark(0)}\n"
  for at, row in @rows() {
    to: Text = if row.event is "notice" | "survey" { "" } else { @grid.stamp(row.to) }
    text.add("{row.event},{@grid.stamp(row.from)},{to},{@remark(at + 1)}\n")
  }

  text
}

// Returns the statement's lines, with one space between their words, or why there's no statement.
fn Voyage.printed(self, with_deductions: Bool) -> List<Text> {
  contract = parser.parse(@clauses())
  log = log_reader.parse(@log(), contract.events)
  outcome = apply.apply(contract, log) catch mistake { return [mistake.message] }
  as_text(contract, log, outcome, with_deductions)
    .lines()
    .map(line => line.words().list().join(" "))
}

// A range may wrap around its cycle, and one that ends where it begins is the whole of it.
fn is_in_cycle(minute: Int, cycle: Int, from: Int, to: Int) -> Bool {
  (now, first, last) = (minute.floor_mod(cycle), from % cycle, to % cycle)
  if first < last { first <= now < last } else { now >= first or now < last }
}

// Counts the slots in a row that meet the phrase, going one way from `slot`, up to a limit.
fn Voyage.run(self, phrase: Phrase, slot: Int, direction: Int, limit: Int) -> Int {
  var count = 0
  while count < limit and @holds(phrase, slot + count * direction) { count += 1 }
  count
}

fn Voyage.holds(self, phrase: Phrase, slot: Int) -> Bool {
  minute = @grid.minute(slot)
  match phrase {
    :weather(weather) =>
      @spells.any(((kind, from, length)) => kind == weather and from <= slot < from + length)
    :loading => @loading_from <= slot < @loading_to()
    :sunday => is_in_cycle(minute, 7 * day, 2 * day, 3 * day)
    :weekend => is_in_cycle(minute, 7 * day, day + 12 * hour, 3 * day + 6 * hour)
    :night => is_in_cycle(minute, day, 18 * hour, 6 * hour)
    :daily(from, to) => is_in_cycle(minute, day, @grid.minute(from), @grid.minute(to))
    :weekly(from, to) => is_in_cycle(minute, 7 * day, @grid.minute(from), @grid.minute(to))
    :dates(from, more) => from <= slot <= from + more
    :either(a, b) => @holds(a, slot) or @holds(b, slot)
    :both(a, b) => @holds(a, slot) and @holds(b, slot)
    :except(a, b) => @holds(a, slot) and not @holds(b, slot)
    :negated(a) => not @holds(a, slot)
    :before(n, a) => [1, 2, 3][..n].any(k => @holds(a, slot + k) and not @holds(a, slot + k - 1))
    :after(n, a) => [1, 2, 3][..n].any(k => @holds(a, slot - k) and not @holds(a, slot - k + 1))
    :opening(n, a) => 1 <= @run(a, slot, -1, n + 1) <= n
    :lasting(n, a) => @holds(a, slot) and @run(a, slot, -1, n) + @run(a, slot + 1, 1, n) >= n
  }
}

data NoTime { reason: Text }

fn Voyage.slot_of(self, when: When) -> Int {
  match when {
    :notice => min(@notice, @second_notice else @notice)
    :start_of(event) => @rows().filter(row => row.event == event.name).map(row => row.from).min()
      else fail NoTime { reason: "the log has no '{event.name}'" }
    :end_of(event) => @rows().filter(row => row.event == event.name).map(row => row.to).max()
      else fail NoTime { reason: "the log has no '{event.name}'" }
    :at(slot) => slot
    :after(n, a) => @slot_of(a) + n
    :next(phrase, a) => {
      from = @slot_of(a)
      end = if @grid.step == 1 { quiet } else { max(from, quiet) + 7 * day / @grid.step }
      for slot in from..end {
        if @holds(phrase, slot) { return slot }
      }

      fail NoTime { reason: "what it waits for doesn't come after {@grid.stamp(from)}" }
    }
    :later(a, b) => max(@slot_of(a), @slot_of(b))
  }
}

fn Voyage.slot_set_by(self, trigger: Trigger) -> Int {
  if trigger.only_if is some((tested, phrase)) and not @holds(phrase, @slot_of(tested)) {
    fail NoTime { reason: "its 'if' isn't met at {@grid.stamp(@slot_of(tested))}" }
  }

  @slot_of(trigger.when)
}

// The clause that starts or stops the clock.
data Winner { slot: Int, label: Text }

fn Voyage.winner(self, triggers: [Trigger], letter: Str, edit unused: List<Text>) -> Winner? {
  var winner: Winner? = none
  for at, trigger in triggers {
    slot = @slot_set_by(trigger) catch NoTime { reason } {
      unused.push("clause {letter}{at} doesn't apply, because {reason}")
      continue
    }

    if winner is some(earlier) and earlier.slot <= slot { continue }
    winner = Winner { slot, label: "{letter}{at}" }
  }

  winner
}

// What's said of a minute, and how many of its seconds count unless the allowance runs out. The
// rest of its seconds are the deduction of the reduction at `taken_by`.
data Finding {
  verdict: Text,
  clauses: Text,
  share: Text = "-",
  seconds: Int = 0,
  taken_by: Int? = none,
}

fn Voyage.finding(self, start: Winner, stop: Winner, slot: Int, is_spent: Bool) -> Finding {
  if slot >= stop.slot { return Finding { verdict: "stopped", clauses: stop.label } }
  if slot < start.slot {
    return Finding { verdict: "not started", clauses: start.label }
  }

  var applying = List<Text>(), lapsed = List<Text>()
  var is_excused = false, share = "100%", seconds = 60, taken_by: Int? = none
  for at, (phrase, suffix, portion) in @reductions {
    if not @holds(phrase, slot) or (suffix == :once_spent and not is_spent) { continue }
    if suffix == :until_spent and is_spent {
      lapsed.push("{at} (lapsed)")
    } else if portion is some(given) {
      applying.push("{at} ({given.text})")
      if given.seconds < seconds {
        share = given.text
        seconds = given.seconds
        if not is_excused { taken_by = at }
      }
    } else {
      applying.push("{at}")
      if not is_excused { taken_by = at }
      is_excused = true
    }
  }

  if is_excused {
    return Finding { verdict: "excused", clauses: (applying + lapsed).join("; "), taken_by }
  }

  applying.insert(0, if is_spent { "D" } else { "A" })
  verdict = if is_spent { "demurrage" } else { "laytime" }
  Finding { verdict, clauses: (applying + lapsed).join("; "), share, seconds, taken_by }
}

fn Voyage.allowed_seconds(self) -> Int { @allowed * @grid.step * 60 }

// `from` and `to` are minutes, and `counted` and `total` are seconds.
data Line { from: Int, to: Int, finding: Finding, counted: Int, total: Int }

// Counts a minute at a time, since the allowance can run out anywhere in a slot.
fn Voyage.lines(self, start: Winner, stop: Winner, edit notes: List<Text>) -> List<Line> {
  var from = min(start.slot, stop.slot), to = stop.slot
  for row in @rows() {
    from = min(from, row.from)
    to = max(to, row.to)
  }

  var lines = List<Line>(), total = 0
  for slot in from..to {
    var decided_as_spent: Bool? = none
    for minute in @grid.minute(slot)..@grid.minute(slot + 1) {
      left = @allowed_seconds() - total
      is_spent = left <= 0
      if decided_as_spent != is_spent {
        decided_as_spent = is_spent
        finding = @finding(start, stop, slot, is_spent)
        if lines.last()?.finding != finding {
          lines.push(Line { from: minute, to: minute, finding, counted: 0, total })
        }
      }

      edit line = lines[lines.size - 1]
      var seconds = line.finding.seconds
      if 0 < left < seconds {
        seconds = left
        notes.push(
          "the allowance runs out in the minute from {stamp(minute)}, which counts only "
            + @in_hours(left)
        )
      }

      total += seconds
      line.to += 1
      line.counted += seconds
      line.total = total
    }
  }

  lines
}

fn shown(minute: Int) -> Text { "{weekday(minute)[..3]} {stamp(minute)}" }

fn Grid.shown(self, slot: Int) -> Text { shown(@minute(slot)) }

fn Voyage.has_count_clause(self) -> Bool { @reductions.any(reduction => reduction.2 is not none) }

fn hours_and_minutes(minutes: Int) -> Text { "{minutes / hour}:{(minutes % hour).zero_pad(2)}" }

fn Voyage.in_hours(self, seconds: Int) -> Text {
  text = hours_and_minutes(seconds / 60)
  if @has_count_clause() { "{text}:{(seconds % 60).zero_pad(2)}" } else { text }
}

fn Voyage.in_full(self, seconds: Int) -> Text {
  minutes = seconds / 60
  var text = "{minutes / day}d {(minutes / hour % 24).zero_pad(2)}h {(minutes % hour).zero_pad(2)}m"
  if @has_count_clause() { text.add(" {(seconds % 60).zero_pad(2)}s") }
  "{@in_hours(seconds)} ({text})"
}

fn Voyage.row(self, line: Line) -> Text {
  var text = "{shown(line.from)} {shown(line.to)} {hours_and_minutes(line.to - line.from)}"
  if @has_count_clause() { text.add(" {line.finding.share}") }
  counted: Text = if line.finding.verdict is "laytime" | "demurrage" {
    "{@in_hours(line.counted)} {@in_hours(line.total)}"
  } else {
    "-"
  }

  "{text} {counted} {line.finding.verdict} {line.finding.clauses}"
}

fn Voyage.deductions(self, lines: [Line]) -> List<Text> {
  var text: List<Text> = ["Clause Deducted"], total = 0
  for at, (_, _, portion) in @reductions {
    var seconds = 0
    for line in lines.filter(line => line.finding.taken_by == at) {
      for _ in line.from..line.to { seconds += 60 - line.finding.seconds }
    }

    cited = if portion is some(share) { "{at} ({share.text})" } else { "{at}" }
    text.push("{cited} {@in_hours(seconds)}")
    total += seconds
  }

  text + ["Total deducted {@in_hours(total)}"]
}

fn Voyage.charge(self, seconds: Int, price: Price, kind: Str) -> Text {
  half_cents = 2 * seconds * Int(price.cents) / (price.unit.minutes * 60)
  "{price.money((half_cents + 1) / 2)} in {kind}, for {@in_hours(seconds)} at "
    + "{price.money(price.cents)} per {price.unit.name}"
}

fn Voyage.owed(self, used: Int) -> Text {
  allowed = @allowed_seconds()
  if used > allowed {
    "The charterer owes {@charge(used - allowed, @demurrage, "demurrage")} (clause D)."
  } else if used < allowed and @despatch is some(price) {
    "The owner owes {@charge(allowed - used, price, "despatch")} (clause E)."
  } else {
    "Nothing is owed."
  }
}

fn Voyage.log_notes(self) -> List<Text> {
  times = @rows().flat_map(row => [@grid.minute(row.from), @grid.minute(row.to)]).sorted()
  (earliest, latest) = (times[0], times[times.size - 1])
  var notes = List<Text>()
  if latest - earliest > 21 * day {
    notes.push("the log runs for more than 21 days, from {stamp(earliest)} to {stamp(latest)}")
  }

  var line = 1
  for row in 0..=@rows().size {
    last = line + @line_breaks_in(row)
    if last > line {
      notes.push("lines {line} to {last} of the log were read as one row")
    }

    line = last + 1
  }

  notes
}

fn Voyage.expected(self, with_deductions: Bool) -> List<Text> {
  var unused_starts = List<Text>(), unused_stops = List<Text>()
  start = @winner(@starts, "B", edit unused_starts)
    else return ["the clock never starts: {unused_starts.join("; ")}"]
  stop = @winner(@stops, "C", edit unused_stops)
    else return ["the clock never stops: {unused_stops.join("; ")}"]

  var notes = @log_notes() + unused_starts + unused_stops
  if stop.slot < start.slot {
    notes.push("the clock stops before it's due to start, so no time counts")
  }

  lines = @lines(start, stop, edit notes)
  allowed = @allowed_seconds()
  share = if @has_count_clause() { " Share" } else { "" }
  var text: List<Text> = ["From To Length{share} Counted Total Verdict Clause"]
  text.append(lines.map(line => @row(line)))
  text.append(["", "Clock starts {@grid.shown(start.slot)} {start.label}"])
  spending = lines.first_where(line => line.finding.verdict == "laytime" and line.total == allowed)
  if spending is some(last) { text.push("Allowance spent {shown(last.to)}") }

  used = lines.last()?.total else 0
  text.append([
    "Clock stops {@grid.shown(stop.slot)} {stop.label}",
    "Time allowed {@in_full(allowed)} A",
    "Time counted {@in_full(used)}",
    "Time {if used > allowed { "over" } else { "saved" }} {@in_full((used - allowed).abs())}",
    "",
  ])

  if with_deductions { text.append(@deductions(lines) + [""]) }
  if not notes.is_empty() { text.append(notes.map(note => "Note: {note}.") + [""]) }
  text + [@owed(used)]
}

fn Voyage.expect_both_statements(self) {
  for with_deductions in [false, true] {
    expect @printed(with_deductions) == @expected(with_deductions)
  }
}

// Compares the voyage's statements with the model's, and again with each `count` made an excuse.
fn Voyage.expect_as_modeled(self) {
  @expect_both_statements()
  if not @has_count_clause() { return }

  var excused = copy self
  for edit reduction in excused.reductions { reduction.2 = none }
  excused.expect_both_statements()
}

test "a statement matches the model's, whatever starts and stops the clock" (voyage: Voyage) {
  voyage.expect_as_modeled()
}

// Generated clauses often stop the clock early. These leave more time for the excuses to act in.
test "a statement matches the model's, from notice to completion" (drawn: Voyage, turn_time: Few) {
  voyage = Voyage {
    ..drawn,
    starts: [Trigger { when: :after(turn_time, :notice) }],
    stops: [Trigger { when: :end_of(:loading) }],
  }

  voyage.expect_as_modeled()
}

// Here the clock always runs well past a short allowance, with shares on either side of its end.
test "a statement matches the model's, when the allowance runs out among shares" (
  drawn: Voyage,
  allowed: Few,
  counts: List<(Slot, Few, Suffix, Portion)>,
) {
  var voyage = Voyage {
    ..drawn,
    allowed: allowed + 1,
    starts: [Trigger { when: :at(0) }],
    // The first of these never applies, so that there's another note.
    stops: [
      Trigger { when: :notice, only_if: (:notice, :dates(20, 0)) },
      Trigger { when: :at(20) },
    ],
  }

  for (from, more, suffix, portion) in counts {
    voyage.reductions.push((:dates(from % 5, more), suffix, portion))
  }

  voyage.expect_as_modeled()
}
