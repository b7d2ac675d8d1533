// Runs a contract's clauses over a log.
part apply_rules, apply_harms

import ./bill { Bill }
import ./calendar { Minute, in_seconds }
import ./contract { Clause, Contract, Reduction, Heading, Time }
import ./facts { Facts, NeverCame, holds, is_shallow, is_shallow_time, time_meant }
import ./mistake { Mistake }
import ./periods { DatedSpan, Span, covers }
import ./port_log { PortLog }
import ./timesheet { TimedReduction, Terms, Timesheet }

// When the clock starts or stops, and the clause that says so.
pub data Turn { at: Minute, clause: Heading }

// A start or stop clause that gave no time, and why.
pub data Unused { clause: Heading, reason: Text }

// Each stretch's answers are in the order of the contract's reductions. `terms` is what the sheet
// was counted from, and is only there for claims to name.
pub data Outcome {
  start: Turn,
  stop: Turn,
  unused: List<Unused>,
  sheet: Timesheet,
  bill: Bill,
  terms: ProofOnly<Terms>,
}

// A mistake that this fails with is in the contract, or at least has its line there.
pub fn apply(contract: Contract, log: PortLog) -> Outcome {
  spec facts = Facts { definitions: contract.definitions, log }

  // The earliest clause that applies starts the clock, or stops it. Each that doesn't is reported.
  claim if succeeds {
    is_earliest(facts, contract.starts, result.start)
      and is_earliest(facts, contract.stops, result.stop)
      and result.unused.map(each => each.clause)
        == never_came(facts, contract.starts) + never_came(facts, contract.stops)
  }

  // The sheet is counted from the contract's own terms, so all that `count` claims is true of them.
  claim if succeeds {
    are_terms_of(facts, contract, result.start.at, result.stop.at, result.terms)
      and result.sheet == timesheet.count(result.terms)
  }

  // The bill is for that sheet's total, at the contract's rates.
  claim if succeeds {
    result.bill == bill.settle(
      result.sheet.counted,
      60 * contract.allowance.rule,
      contract.demurrage.rule,
      contract.despatch?.rule,
    )
  }

  claim if can_bill(facts, contract) { never fails }

  outcome_of(contract, log) catch e {
    fail match e {
      Mistake(mistake) => mistake
      bill.AmountTooLarge(_) => Mistake { message: "the amount owed is too large" }
    }
  }
}

fn outcome_of(contract: Contract, log: PortLog) -> Outcome {
  facts = Facts { definitions: contract.definitions, log }
  var unused = List<Unused>()
  start = earliest(facts, contract.starts, "starts", edit unused)
  stop = earliest(facts, contract.stops, "stops", edit unused)
  call = whole_call(log, start.at, stop.at)
  reductions = contract.reductions.map(clause => reduction_in(facts, clause, call))

  allowance = in_seconds(contract.allowance.rule)
  terms = Terms { call, start: start.at, stop: stop.at, allowance, reductions }
  sheet = timesheet.count(terms)
  owed = bill.settle(sheet.counted, allowance, contract.demurrage.rule, contract.despatch?.rule)
  Outcome { start, stop, unused, sheet, bill: owed, terms: proof_only(terms) }
}

fn reduction_in(facts: Facts, clause: Clause<Reduction>, call: Span) -> TimedReduction {
  claim fails == not is_shallow(facts, clause.rule.condition)
  claim if succeeds { is_reduction_of(facts, clause.rule, call, result) }

  periods = facts.periods(clause.rule.condition, call) catch TooDeep(_) {
    fail too_deep(clause.heading)
  }

  TimedReduction { periods, phase: clause.rule.phase, share: clause.rule.share() }
}

// Of the clauses that give a time, the earliest decides, and of those that tie, the first written.
fn earliest(facts: Facts, clauses: [Clause<Time>], verb: Str, edit unused: List<Unused>) -> Turn {
  claim if succeeds { is_earliest(facts, clauses, result) }
  claim if succeeds {
    unused.map(each => each.clause)
      == (old unused).map(each => each.clause) + never_came(facts, clauses)
  }

  claim if fails { not can_decide(facts, clauses) }

  var turns = List<Turn>(), passed_over = List<Unused>()
  for index, clause in clauses {
    invariant if turns.min_by(turn => turn.at) is some(turn) {
      is_earliest(facts, clauses[..index], turn)
    } else {
      every done in clauses[..index] { time_meant(facts, done.rule) is none }
    }

    at = facts.minute(clause.rule) catch e {
      NeverCame { reason } = e else fail too_deep(clause.heading)
      passed_over.push(Unused { clause: clause.heading, reason })
      continue
    }

    turns.push(Turn { at, clause: clause.heading })
  }

  first = turns.min_by(turn => turn.at) else {
    reasons = passed_over.map(each => explain(each)).join("; ")
    fail Mistake { line: clauses[0].heading.line, message: "the clock never {verb}: {reasons}" }
  }

  unused.append(passed_over)
  first
}

fn too_deep(clause: Heading) -> Mistake {
  Mistake { line: clause.line, message: "the definitions are nested too deeply" }
}

pub fn explain(unused: Unused) -> Text {
  "clause {unused.clause.label} doesn't apply, because {unused.reason}"
}

// The statement covers all that was logged, and all the time that the clock ran.
fn whole_call(log: PortLog, start: Minute, stop: Minute) -> DatedSpan {
  claim is_whole_call(log, start, stop, result)

  clock = Span { from: min(start, stop), to: stop }
  logged = log.whole_extent() else return clock
  Span { from: min(clock.from, logged.from), to: max(clock.to, logged.to) }
}
