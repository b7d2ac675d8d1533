// Works out how much time each excuse and `count` clause took off.
//
// Several clauses may apply to a minute, but its time only comes off once. So it all goes to the
// clause that sets the minute's share.
part deductions_rules

import ./apply { apply, share_given }
import ./calendar { Seconds, seconds_per_minute }
import ./contract { Clause, Contract, Reduction }
import ./port_log { PortLog }
import ./timesheet { Ruling, Stretch, Terms, applies, is_right_throughout, tiles, used_before }

// Returns the position of the first clause that applies and gives the ruling's share, if any does.
pub fn deciding_clause(clauses: [Clause<Reduction>], ruling: Ruling) -> Size? {
  claim match result {
    some(at) => is_first_to_give(clauses, ruling, at)
    none => every at in 0..clauses.size { not gives_share(clauses, ruling, at) }
  }

  for at, clause in clauses {
    if ruling.answers[at] == :applies and clause.rule.share() == ruling.share { return at }
  }

  none
}

// Returns a time for each clause, in their order.
pub fn by_clause(clauses: [Clause<Reduction>], stretches: [Stretch]) -> List<Seconds> {
  claim result.size == clauses.size
  claim every at in 0..clauses.size {
    result[at] == stretches.sum(stretch => taken_by(clauses, stretch, at))
  }

  claim result.sum() == stretches.sum(stretch => taken_by_any(clauses, stretch))

  var deducted: List<Seconds> = List.filled(clauses.size, 0)
  for index, stretch in stretches {
    invariant deducted.sum() == stretches[..index].sum(done => taken_by_any(clauses, done))

    at = deciding_clause(clauses, stretch.ruling) else continue

    // This goes by the share and not by what was counted, which the allowance may have cut short.
    deducted[at] += stretch.span.length() * (seconds_per_minute - stretch.ruling.share)
  }

  deducted
}
