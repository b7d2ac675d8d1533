// What a contract's clauses require of an outcome. None of this is run.
part of apply

// A clause gives this turn, no other gives an earlier time, and none above it gives the same.
pub spec fn is_earliest(facts: Facts, clauses: [Clause<Time>], turn: Turn) -> Bool {
  any index, clause in clauses {
    clause.heading == turn.clause
      and time_meant(facts, clause.rule) == turn.at
      and every other_index, other in clauses {
        if time_meant(facts, other.rule) is some(at) {
          turn.at < at or (turn.at == at and index <= other_index)
        }
      }
  }
}

pub spec fn never_came(facts: Facts, clauses: [Clause<Time>]) -> [Heading] {
  clauses.filter(clause => time_meant(facts, clause.rule) is none).map(clause => clause.heading)
}

pub spec fn can_decide(facts: Facts, clauses: [Clause<Time>]) -> Bool {
  (every clause in clauses { is_shallow_time(facts, clause.rule) })
    and any clause in clauses { time_meant(facts, clause.rule) is not none }
}

// The call takes in every row, the start unless that's after the stop, and the stop, and no more.
pub spec fn is_whole_call(log: PortLog, start: Int, stop: Int, call: Span) -> Bool {
  call.from <= min(start, stop)
    and stop <= call.to
    and (every _, rows in log.rows {
      every row in rows { call.from <= row.from and row.to <= call.to }
    })
    and (call.from == min(start, stop) or any _, rows in log.rows {
      any row in rows { row.from == call.from }
    })
    and (call.to == stop or any _, rows in log.rows {
      any row in rows { row.to == call.to }
    })
}

// An excuse gives a minute no seconds.
pub spec fn share_given(rule: Reduction) -> Int {
  if rule.written_share is some(share) { share.seconds } else { 0 }
}

pub spec fn is_reduction_of(
  facts: Facts,
  rule: Reduction,
  call: Span,
  reduction: TimedReduction,
) -> Bool {
  reduction.phase == rule.phase
    and reduction.share == share_given(rule)
    and every minute in call.from..call.to {
      covers(reduction.periods.spans, minute) == holds(facts, rule.condition, minute)
    }
}

pub spec fn are_terms_of(
  facts: Facts,
  contract: Contract,
  start: Int,
  stop: Int,
  terms: Terms,
) -> Bool {
  terms.start == start
    and terms.stop == stop
    and terms.allowance == 60 * contract.allowance.rule
    and is_whole_call(facts.log, start, stop, terms.call)
    and terms.reductions.size == contract.reductions.size
    and every index, clause in contract.reductions {
      is_reduction_of(facts, clause.rule, terms.call, terms.reductions[index])
    }
}

// The clock starts and stops, no definitions go too deep, and no rate could make an amount too
// large.
pub spec fn can_bill(facts: Facts, contract: Contract) -> Bool {
  longest = 60 * (calendar.last_minute - calendar.first_minute)
  can_decide(facts, contract.starts)
    and can_decide(facts, contract.stops)
    and (every clause in contract.reductions { is_shallow(facts, clause.rule.condition) })
    and not bill.is_too_large(longest, contract.demurrage.rule)
    and not (contract.despatch is some(clause) and bill.is_too_large(longest, clause.rule))
}
