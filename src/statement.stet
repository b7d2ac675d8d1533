// Writes the statement: each stretch with the clauses behind it, and then what's owed.
import printf
import unicode
import ./apply { Outcome }
import ./bill { Charge, Money, Rate }
import ./calendar { Minute, Seconds, format_days, format_hours, format_with_weekday, in_seconds }
import ./contract { Contract, Heading }
import ./timesheet { Answer, Ruling, Verdict }

table verdict_text(verdict: Verdict) -> Str {
  :not_started => "not started"
  :laytime     => "laytime"
  :demurrage   => "demurrage"
  :excused     => "excused"
  :stopped     => "stopped"
}

fn cite(clause: Heading) -> Text {
  if clause.title is some(title) { "{clause.label} {title}" } else { clause.label }
}

fn excuses_that(answer: Answer, contract: Contract, ruling: Ruling) -> List<Text> {
  var cited = List<Text>()
  for at, excuse in contract.exceptions {
    if ruling.answers[at] == answer { cited.push(cite(excuse.heading)) }
  }

  cited
}

// Names the clauses that decided a stretch, and then any that would have excused it but had lapsed.
fn clauses_behind(ruling: Ruling, contract: Contract, outcome: Outcome) -> Text {
  deciding: List<Text> = match ruling.verdict {
    :not_started => [cite(outcome.start.clause)]
    :laytime => [cite(contract.allowance.heading)]
    :demurrage => [cite(contract.demurrage.heading)]
    :excused => excuses_that(:applies, contract, ruling)
    :stopped => [cite(outcome.stop.clause)]
  }

  lapsed = excuses_that(:lapsed, contract, ruling).map(clause => "{clause} (lapsed)")
  (deciding + lapsed).join("; ")
}

fn stretch_table(contract: Contract, outcome: Outcome) -> Text {
  var rows: List<List<Text>> = [["From", "To", "Length", "Counted", "Total", "Verdict", "Clause"]]
  var total: Seconds = 0
  for stretch in outcome.sheet.stretches {
    total += stretch.counted
    is_counted = stretch.counted > 0
    rows.push([
      format_with_weekday(stretch.span.from),
      format_with_weekday(stretch.span.to),
      format_hours(stretch.span.length()),
      if is_counted { format_counted(stretch.counted) } else { "-" },
      if is_counted { format_counted(total) } else { "" },
      verdict_text(stretch.ruling.verdict),
      clauses_behind(stretch.ruling, contract, outcome),
    ])
  }

  unicode.format_table(rows, [:left, :left, :right, :right, :right])
}

// Returns the moment that the allowance ran out, if it did.
fn spent_at(allowance: Seconds, outcome: Outcome) -> Minute? {
  if allowance == 0 or outcome.sheet.counted < allowance { return none }
  outcome.sheet.stretches.last_where(stretch => stretch.ruling.verdict is :laytime)?.span.to
}

fn summary(contract: Contract, outcome: Outcome) -> Text {
  allowance = in_seconds(contract.allowance.rule)
  counted = outcome.sheet.counted
  var rows = List<List<Text>>()
  rows.push(["Clock starts", format_with_weekday(outcome.start.at), cite(outcome.start.clause)])
  if spent_at(allowance, outcome) is some(at) {
    rows.push(["Allowance spent", format_with_weekday(at)])
  }

  rows.push(["Clock stops", format_with_weekday(outcome.stop.at), cite(outcome.stop.clause)])
  rows.push(["Time allowed", both_ways(allowance), cite(contract.allowance.heading)])
  rows.push(["Time counted", both_ways(counted)])
  if counted > allowance {
    rows.push(["Time over", both_ways(counted - allowance)])
  } else {
    rows.push(["Time saved", both_ways(allowance - counted)])
  }

  unicode.format_table(rows, [])
}

fn format_counted(seconds: Seconds) -> Text { format_hours(seconds / calendar.seconds_per_minute) }

fn both_ways(seconds: Seconds) -> Text {
  "{format_counted(seconds)} ({format_days(seconds / calendar.seconds_per_minute)})"
}

fn format_money(amount: Money, rate: Rate) -> Text {
  "{rate.currency} {amount.text().with_commas()}"
}

fn describe(charge: Charge, kind: Str, clause: Heading) -> Text {
  rate = charge.rate
  unit = match rate.per {
    calendar.day => "day"
    calendar.hour => "hour"
    1 => "minute"
    else => panic("a rate is per day, hour or minute")
  }

  "{format_money(charge.amount, rate)} in {kind}, for {format_counted(charge.seconds)} at "
    + "{format_money(rate.amount, rate)} per {unit} (clause {clause.label})."
}

fn what_is_owed(contract: Contract, outcome: Outcome) -> Text {
  match outcome.bill {
    :demurrage(charge) =>
      "The charterer owes " + describe(charge, "demurrage", contract.demurrage.heading)
    :despatch(charge) => {
      clause = contract.despatch else panic("despatch is only billed under a despatch clause")
      "The owner owes " + describe(charge, "despatch", clause.heading)
    }
    :nothing_owed => "Nothing is owed."
  }
}

// Points out what's allowed, but could also come from a slip in the log.
fn notes(outcome: Outcome) -> Text? {
  var remarks = outcome.unused.map(unused => apply.explain(unused))
  if outcome.stop.at < outcome.start.at {
    remarks.push("the clock stops before it's due to start, so no time counts")
  }

  if remarks.is_empty() { return none }
  remarks.map(remark => "Note: {remark}.\n").join("")
}

pub fn as_text(contract: Contract, outcome: Outcome) -> Text {
  var sections = List<Text>()
  if contract.title is some(title) { sections.push("{printf.replace_control_chars(title)}\n") }
  sections.push(stretch_table(contract, outcome))
  sections.push(summary(contract, outcome))
  if notes(outcome) is some(text) { sections.push(text) }
  sections.push("{what_is_owed(contract, outcome)}\n")
  sections.join("\n")
}
