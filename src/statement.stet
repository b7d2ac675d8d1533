// Writes the statement: each stretch with the clauses behind it, and then what's owed.
import printf
import unicode
import ./apply { Outcome }
import ./bill { Charge, Money, Rate }
import ./calendar { Minute, Seconds, format_hours, format_with_weekday, seconds_per_minute }
import ./contract { Clause, Contract, Reduction, Heading }
import ./deductions
import ./periods { DatedSpan }
import ./port_log { Lines, PortLog }
import ./timesheet { Answer, Ruling, Stretch, Verdict }

// Without a `count` clause, all that's counted is whole minutes.
type Detail = whole_minutes | shares_and_seconds

fn detail_for(contract: Contract) -> Detail {
  has_count_clause = contract.reductions.any(clause => clause.rule.written_share is not none)
  if has_count_clause { :shares_and_seconds } else { :whole_minutes }
}

fn Detail.in_hours(self, seconds: Seconds) -> Text {
  match self {
    :whole_minutes => format_hours(seconds / seconds_per_minute)
    :shares_and_seconds => calendar.format_hours_with_seconds(seconds)
  }
}

fn Detail.both_ways(self, seconds: Seconds) -> Text {
  in_days = match self {
    :whole_minutes => calendar.format_days(seconds / seconds_per_minute)
    :shares_and_seconds => calendar.format_days_with_seconds(seconds)
  }

  "{@in_hours(seconds)} ({in_days})"
}

table verdict_text(verdict: Verdict) -> Str {
  :not_started => "not started"
  :laytime     => "laytime"
  :demurrage   => "demurrage"
  :excused     => "excused"
  :stopped     => "stopped"
}

fn cite(clause: Heading) -> Text {
  if clause.title is some(title) { "{clause.label} {title}" } else { clause.label }
}

fn cite_with_share(clause: Clause<Reduction>) -> Text {
  share = clause.rule.written_share else return cite(clause.heading)
  "{cite(clause.heading)} ({share.text})"
}

fn cite_each(
  answer: Answer,
  contract: Contract,
  ruling: Ruling,
  cite_one: fn(Clause<Reduction>) -> Text,
) -> List<Text> {
  var cited = List<Text>()
  for at, clause in contract.reductions {
    if ruling.answers[at] == answer { cited.push(cite_one(clause)) }
  }

  cited
}

// Names the clause behind a stretch's verdict, then each excuse and `count` clause that applies,
// and then any that would apply but have lapsed.
fn clauses_behind(ruling: Ruling, contract: Contract, outcome: Outcome) -> Text {
  deciding: List<Text> = match ruling.verdict {
    :not_started => [cite(outcome.start.clause)]
    :laytime => [cite(contract.allowance.heading)]
    :demurrage => [cite(contract.demurrage.heading)]
    :excused => []
    :stopped => [cite(outcome.stop.clause)]
  }

  applying = cite_each(:applies, contract, ruling, cite_with_share)
  lapsed = cite_each(:lapsed, contract, ruling, clause => "{cite(clause.heading)} (lapsed)")
  (deciding + applying + lapsed).join("; ")
}

// A share is shown as the first clause that gives it wrote it.
fn share_text(ruling: Ruling, contract: Contract) -> Text {
  if ruling.share == 0 { return "-" }
  if ruling.share == seconds_per_minute { return "100%" }
  at = deductions.deciding_clause(contract.reductions, ruling)
    else panic("a minute only counts in part under a count clause")
  contract.reductions[at].rule.written_share?.text
    else panic("an excuse leaves no part of a minute")
}

// The table of stretches has these, in this order.
table Column | heading: Str | alignment: unicode.Align {
  from       | "From"       | :left
  to         | "To"         | :left
  length     | "Length"     | :right
  share      | "Share"      | :right
  counted    | "Counted"    | :right
  total      | "Total"      | :right
  verdict    | "Verdict"    | :left
  clause     | "Clause"     | :left
}

fn Detail.columns(self) -> List<Column> {
  Column.all.filter(column => column != :share or self == :shares_and_seconds)
}

fn stretch_table(contract: Contract, outcome: Outcome, detail: Detail) -> Text {
  columns = detail.columns()
  var rows: List<List<Text>> = [columns.map(column => "{column.heading}")], total: Seconds = 0
  for stretch in outcome.sheet.stretches {
    total += stretch.counted
    is_counted = stretch.counted > 0
    row: List<Text> = columns.map(column => match column {
      :from => format_with_weekday(stretch.span.from)
      :to => format_with_weekday(stretch.span.to)
      :length => format_hours(stretch.span.length())
      :share => share_text(stretch.ruling, contract)
      :counted => if is_counted { detail.in_hours(stretch.counted) } else { "-" }
      :total => if is_counted { detail.in_hours(total) } else { "" }
      :verdict => verdict_text(stretch.ruling.verdict)
      :clause => clauses_behind(stretch.ruling, contract, outcome)
    })

    rows.push(row)
  }

  unicode.format_table(rows, columns.map(column => column.alignment))
}

// Returns the moment that the allowance ran out, if it did.
fn spent_at(allowance: Seconds, outcome: Outcome) -> Minute? {
  if allowance == 0 or outcome.sheet.counted < allowance { return none }
  outcome.sheet.stretches.last_where(stretch => stretch.ruling.verdict is :laytime)?.span.to
}

fn summary(contract: Contract, outcome: Outcome, detail: Detail) -> Text {
  allowance = calendar.in_seconds(contract.allowance.rule)
  counted = outcome.sheet.counted
  var rows = List<List<Text>>()
  rows.push(["Clock starts", format_with_weekday(outcome.start.at), cite(outcome.start.clause)])
  if spent_at(allowance, outcome) is some(at) {
    rows.push(["Allowance spent", format_with_weekday(at)])
  }

  rows.push(["Clock stops", format_with_weekday(outcome.stop.at), cite(outcome.stop.clause)])
  rows.push(["Time allowed", detail.both_ways(allowance), cite(contract.allowance.heading)])
  rows.push(["Time counted", detail.both_ways(counted)])
  if counted > allowance {
    rows.push(["Time over", detail.both_ways(counted - allowance)])
  } else {
    rows.push(["Time saved", detail.both_ways(allowance - counted)])
  }

  unicode.format_table(rows, [])
}

fn deduction_table(contract: Contract, outcome: Outcome, detail: Detail) -> Text {
  deducted = deductions.by_clause(contract.reductions, outcome.sheet.stretches)
  var rows: List<List<Text>> = [["Clause", "Deducted"]]
  for at, clause in contract.reductions {
    rows.push([cite_with_share(clause), detail.in_hours(deducted[at])])
  }

  rows.push(["Total deducted", detail.in_hours(deducted.sum())])
  unicode.format_table(rows, [:left, :right])
}

fn format_money(amount: Money, rate: Rate) -> Text {
  "{rate.currency} {amount.text().with_commas()}"
}

fn describe(charge: Charge, kind: Str, clause: Heading, detail: Detail) -> Text {
  rate = charge.rate
  unit = match rate.per {
    calendar.day => "day"
    calendar.hour => "hour"
    1 => "minute"
    else => panic("a rate is per day, hour or minute")
  }

  "{format_money(charge.amount, rate)} in {kind}, for {detail.in_hours(charge.seconds)} at "
    + "{format_money(rate.amount, rate)} per {unit} (clause {clause.label})."
}

fn what_is_owed(contract: Contract, outcome: Outcome, detail: Detail) -> Text {
  match outcome.bill {
    :demurrage(charge) =>
      "The charterer owes " + describe(charge, "demurrage", contract.demurrage.heading, detail)
    :despatch(charge) => {
      clause = contract.despatch else panic("despatch is only billed under a despatch clause")
      "The owner owes " + describe(charge, "despatch", clause.heading, detail)
    }
    :nothing_owed => "Nothing is owed."
  }
}

fn overlong_log_note(span: DatedSpan) -> Text {
  "the log runs for more than {port_log.usual_days} days, "
    + "from {calendar.format(span.from)} to {calendar.format(span.to)}"
}

fn joined_lines_note(lines: Lines) -> Text {
  "lines {lines.first} to {lines.last} of the log were read as one row"
}

const early_stop_note = "the clock stops before it's due to start, so no time counts"

fn cut_short_note(stretch: Stretch) -> Text? {
  seconds = try stretch.cut_short_to()
  "the allowance runs out in the minute from {calendar.format(stretch.span.to - 1)}, "
    + "which counts only {calendar.format_hours_with_seconds(seconds)}"
}

// Points out what's allowed, but could also come from a slip in the log, or look like one.
fn notes_on(log: PortLog, outcome: Outcome) -> List<Text> {
  var notes = List<Text>()
  if log.overlong_span() is some(span) { notes.push(overlong_log_note(span)) }
  for lines in log.joined_lines { notes.push(joined_lines_note(lines)) }
  for unused in outcome.unused { notes.push(apply.explain(unused)) }
  if outcome.stop.at < outcome.start.at { notes.push(early_stop_note) }
  notes.append(outcome.sheet.stretches.filter_map(stretch => cut_short_note(stretch)))
  notes
}

pub fn as_text(
  contract: Contract,
  log: PortLog,
  outcome: Outcome,
  with_deductions: Bool = false,
) -> Text {
  detail = detail_for(contract)
  var sections = List<Text>()
  if contract.title is some(title) { sections.push("{printf.replace_control_chars(title)}\n") }
  sections.push(stretch_table(contract, outcome, detail))
  sections.push(summary(contract, outcome, detail))
  if with_deductions { sections.push(deduction_table(contract, outcome, detail)) }
  notes = notes_on(log, outcome)
  if not notes.is_empty() { sections.push(notes.map(note => "Note: {note}.\n").join("")) }
  sections.push("{what_is_owed(contract, outcome, detail)}\n")
  sections.join("\n")
}
