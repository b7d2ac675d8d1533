// Works out how much time each excuse and `count` clause took off.
//
// Several clauses may apply to a minute, but its time only comes off once. So it all goes to the
// clause that sets the minute's share.
import ./calendar { Seconds, seconds_per_minute }
import ./contract { Clause, Exception }
import ./timesheet { Ruling, Stretch }

// Returns the position of the first clause that applies and gives the ruling's share, if any does.
pub fn deciding_clause(clauses: [Clause<Exception>], ruling: Ruling) -> Size? {
  for at, clause in clauses {
    share = clause.rule.share?.seconds else 0
    if ruling.answers[at] == :applies and share == ruling.share { return at }
  }

  none
}

// Returns a time for each clause, in their order.
pub fn by_clause(clauses: [Clause<Exception>], stretches: [Stretch]) -> List<Seconds> {
  var deducted: List<Seconds> = List.filled(clauses.size, 0)
  for stretch in stretches {
    at = deciding_clause(clauses, stretch.ruling) else continue

    // This goes by the share and not by what was counted, which the allowance may have cut short.
    deducted[at] += stretch.span.length() * (seconds_per_minute - stretch.ruling.share)
  }

  deducted
}
