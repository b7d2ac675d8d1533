// What a contract's clauses require of an outcome. None of this is run.
part of apply

// A clause gives this turn, no other gives an earlier time, and none above it gives the same.
pub spec fn is_earliest(facts: Facts, clauses: [Clause<Time>], turn: Turn) -> Bool {
  any index, clause in clauses {
    clause.heading == turn.clause
      and time_meant(facts, clause.rule) == turn.at
      and every other_index, other in clauses {
        if time_meant(facts, other.rule) is some(at) {
          turn.at < at or (turn.at == at and index <= other_index)
        }
      }
  }
}

pub spec fn never_came(facts: Facts, clauses: [Clause<Time>]) -> [Heading] {
  clauses.filter(clause => time_meant(facts, clause.rule) is none).map(clause => clause.heading)
}

pub spec fn can_decide(facts: Facts, clauses: [Clause<Time>]) -> Bool {
  (every clause in clauses { is_shallow_time(facts, clause.rule) })
    and any clause in clauses { time_meant(facts, clause.rule) is not none }
}

// The call takes in every row, the start unless that's after the stop, and the stop, and no more.
pub spec fn is_whole_call(log: PortLog, start: Int, stop: Int, call: Span) -> Bool {
  call.from <= min(start, stop)
    and stop <= call.to
    and (every _, rows in log.rows {
      every row in rows { call.from <= row.from and row.to <= call.to }
    })
    and (call.from == min(start, stop) or any _, rows in log.rows {
      any row in rows { row.from == call.from }
    })
    and (call.to == stop or any _, rows in log.rows {
      any row in rows { row.to == call.to }
    })
}
