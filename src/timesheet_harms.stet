// What must never happen to the owner or the charterer, whatever the clauses say. No code calls
// these proofs.
part of timesheet

// No minute of the call is left off the statement or shown twice, and no other minute is on it.
pub proof fn each_minute_is_shown_once(terms: Terms, minute: Int) {
  claim count(terms).stretches.count(stretch => stretch.span.has(minute))
    == if terms.call.has(minute) { 1 } else { 0 }

  tiles_hold_once(count(terms).stretches, terms.call.from, terms.call.to, minute)
}

proof fn tiles_hold_once(stretches: [Stretch], from: Int, to: Int, minute: Int) {
  require tiles(stretches, from, to)
  claim from <= to
  claim stretches.count(stretch => stretch.span.has(minute))
    == if from <= minute < to { 1 } else { 0 }

  if stretches.last() is some(last) {
    tiles_hold_once(stretches[..stretches.size - 1], from, last.span.from, minute)
  }
}

// No more time is ever counted than the clock has run.
pub proof fn never_more_than_the_clock_ran(terms: Terms, minute: Int) {
  claim used_before(terms, minute) <= 60 * max(min(minute, terms.stop) - terms.start, 0)
  decreases minute - terms.call.from

  if minute > terms.call.from { never_more_than_the_clock_ran(terms, minute - 1) }
}

// The second terms differ only in their reductions. They have all of the first's, in any order, at
// the same share or a lower one.
pub spec fn reduces_as_much(first: Terms, second: Terms) -> Bool {
  first.call == second.call
    and first.start == second.start
    and first.stop == second.stop
    and first.allowance == second.allowance
    and every given in first.reductions {
      any kept in second.reductions {
        kept.periods == given.periods and kept.phase == given.phase and kept.share <= given.share
      }
    }
}

// The charterer is never worse off for another excuse or `count` clause, or for a lower share,
// though it moves the end of the allowance.
pub proof fn another_reduction_never_costs_time(first: Terms, second: Terms) {
  require reduces_as_much(first, second)
  claim count(second).counted <= count(first).counted

  never_ahead(first, second, first.call.to)
}

// The owner loses nothing to a clause that's given twice, and the order of clauses is no matter.
pub proof fn repeating_a_reduction_changes_nothing(first: Terms, second: Terms) {
  require reduces_as_much(first, second) and reduces_as_much(second, first)
  claim count(second).counted == count(first).counted

  never_ahead(first, second, first.call.to)
  never_ahead(second, first, first.call.to)
}

proof fn never_ahead(first: Terms, second: Terms, minute: Int) {
  require reduces_as_much(first, second)
  claim used_before(second, minute) <= used_before(first, minute)
  decreases minute - first.call.from

  if minute > first.call.from { never_ahead(first, second, minute - 1) }
}
