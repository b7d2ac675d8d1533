// What must never happen to the owner or the charterer, in terms of the contract and the log
// themselves. Nothing calls these proofs.
part of apply

pub spec fn is_counted(outcome: Outcome, minute: Int) -> Bool {
  any stretch in outcome.sheet.stretches {
    stretch.span.from <= minute < stretch.span.to
      and stretch.ruling.verdict is :laytime | :demurrage
  }
}

// The charterer is never charged for a minute that a clause excuses outright.
pub proof fn an_excused_minute_never_counts(contract: Contract, log: PortLog, minute: Int) {
  spec facts = Facts { definitions: contract.definitions, log }
  claim if apply(contract, log) returns outcome and is_counted(outcome, minute) {
    every clause in contract.reductions {
      if clause.rule.written_share is none and clause.rule.phase == :always {
        not holds(facts, clause.rule.condition, minute)
      }
    }
  }
}

// Nor for one before any clause has started the clock, or after any has stopped it.
pub proof fn only_the_clocks_minutes_count(contract: Contract, log: PortLog, minute: Int) {
  spec facts = Facts { definitions: contract.definitions, log }
  claim if apply(contract, log) returns outcome and is_counted(outcome, minute) {
    (any clause in contract.starts { time_meant(facts, clause.rule) is some(at) and at <= minute })
      and not any clause in contract.stops {
        time_meant(facts, clause.rule) is some(at) and at <= minute
      }
  }
}

// The owner never loses a minute on the clock that no excuse mentions.
pub proof fn an_unexcused_minute_always_counts(contract: Contract, log: PortLog, minute: Int) {
  spec facts = Facts { definitions: contract.definitions, log }

  require every clause in contract.reductions {
    if clause.rule.written_share is none { not holds(facts, clause.rule.condition, minute) }
  }

  claim if apply(contract, log) returns outcome and outcome.start.at <= minute < outcome.stop.at {
    is_counted(outcome, minute)
  }

  if apply(contract, log) returns outcome and outcome.start.at <= minute < outcome.stop.at {
    prove every reduction in outcome.terms.reductions {
      reduction.share > 0 or not covers(reduction.periods.spans, minute)
    }

    timesheet.each_minute_is_shown_once(outcome.terms, minute)
    prove any stretch in outcome.sheet.stretches { stretch.span.has(minute) }
    prove every stretch in outcome.sheet.stretches {
      if stretch.span.has(minute) { stretch.ruling.verdict is :laytime | :demurrage }
    }
  }
}

// The charterer is never charged for more of a minute than a clause with no `until` or `once`
// gives.
pub proof fn no_minute_counts_above_a_share(contract: Contract, log: PortLog, minute: Int) {
  spec facts = Facts { definitions: contract.definitions, log }
  claim if apply(contract, log) returns outcome {
    every clause in contract.reductions {
      if clause.rule.phase == :always and holds(facts, clause.rule.condition, minute) {
        timesheet.seconds_in(outcome.terms, minute) <= share_given(clause.rule)
      }
    }
  }
}

// The owner never loses by shares that are combined. A minute on the clock counts in full, or at
// the share of one clause whose condition it meets, unless it's the one that ends the allowance.
pub proof fn shares_are_never_combined(contract: Contract, log: PortLog, minute: Int) {
  spec facts = Facts { definitions: contract.definitions, log }
  claim if apply(contract, log) returns outcome and outcome.start.at <= minute < outcome.stop.at {
    seconds = timesheet.seconds_in(outcome.terms, minute)
    used = timesheet.used_before(outcome.terms, minute)
    seconds == 60
      or (seconds > 0 and used + seconds == 60 * contract.allowance.rule)
      or any clause in contract.reductions {
        holds(facts, clause.rule.condition, minute) and seconds == share_given(clause.rule)
      }
  }
}

// Demurrage is never for more time than the clock ran beyond the allowance.
pub proof fn a_quick_ship_never_pays(contract: Contract, log: PortLog) {
  claim if apply(contract, log) returns outcome and outcome.bill is :demurrage(charge) {
    0 < charge.seconds <= 60 * (outcome.stop.at - outcome.start.at - contract.allowance.rule)
  }

  if apply(contract, log) returns outcome {
    timesheet.never_more_than_the_clock_ran(outcome.terms, outcome.terms.call.to)
  }
}
