// What must never happen to the owner or the charterer, whatever the clauses say. No code calls
// these proofs.
part of timesheet

// No minute of the call is left off the statement or shown twice, and no other minute is on it.
pub proof fn each_minute_is_shown_once(terms: Terms, minute: Int) {
  claim count(terms).stretches.count(stretch => stretch.span.has(minute))
    == if terms.call.has(minute) { 1 } else { 0 }

  tiles_hold_once(count(terms).stretches, terms.call.from, terms.call.to, minute)
}

proof fn tiles_hold_once(stretches: [Stretch], from: Int, to: Int, minute: Int) {
  require tiles(stretches, from, to)
  claim from <= to
  claim stretches.count(stretch => stretch.span.has(minute))
    == if from <= minute < to { 1 } else { 0 }

  if stretches.last() is some(last) {
    tiles_hold_once(stretches[..stretches.size - 1], from, last.span.from, minute)
  }
}

// No more time is ever counted than the clock has run.
pub proof fn never_more_than_the_clock_ran(terms: Terms, minute: Int) {
  claim used_before(terms, minute) <= 60 * max(min(minute, terms.stop) - terms.start, 0)
  decreases minute - terms.call.from

  if minute > terms.call.from { never_more_than_the_clock_ran(terms, minute - 1) }
}

// A stretch counts its length at its share. If it counts less, that's all in its last minute, which
// ends the allowance, and `cut_short_to` tells what that minute counts.
pub proof fn no_second_is_lost_unreported(terms: Terms, stretch: Stretch) {
  require count(terms).stretches.has(stretch)

  spec last = stretch.span.to - 1
  claim stretch.cut_short_to() returns _
  claim match stretch.cut_short_to() {
    none => stretch.counted == stretch.span.length() * stretch.ruling.share
    some(seconds) => 0 < seconds < stretch.ruling.share
      and seconds == seconds_in(terms, last)
      and stretch.counted == (stretch.span.length() - 1) * stretch.ruling.share + seconds
      and used_before(terms, last + 1) == terms.allowance
  }

  counts_at_its_share(terms, stretch, stretch.span.to - 1)
}

proof fn counts_at_its_share(terms: Terms, stretch: Stretch, minute: Int) {
  require terms.call.from <= stretch.span.from <= minute < stretch.span.to
  require is_right_throughout(terms, stretch)
  claim used_before(terms, minute)
    == used_before(terms, stretch.span.from) + (minute - stretch.span.from) * stretch.ruling.share
  decreases minute - stretch.span.from

  if minute > stretch.span.from { counts_at_its_share(terms, stretch, minute - 1) }
}

// The second terms differ only in their reductions. They have all of the first's, in any order, at
// the same share or a lower one.
pub spec fn reduces_as_much(first: Terms, second: Terms) -> Bool {
  first.call == second.call
    and first.start == second.start
    and first.stop == second.stop
    and first.allowance == second.allowance
    and every given in first.reductions {
      any kept in second.reductions {
        kept.periods == given.periods and kept.phase == given.phase and kept.share <= given.share
      }
    }
}

// The charterer is never worse off for another excuse or `count` clause, or for a lower share,
// though it moves the end of the allowance.
pub proof fn another_reduction_never_costs_time(first: Terms, second: Terms) {
  require reduces_as_much(first, second)
  claim count(second).counted <= count(first).counted

  never_ahead(first, second, first.call.to)
}

// The owner loses nothing to a clause that's given twice, and the order of clauses is no matter.
pub proof fn repeating_a_reduction_changes_nothing(first: Terms, second: Terms) {
  require reduces_as_much(first, second) and reduces_as_much(second, first)
  claim count(second).counted == count(first).counted

  never_ahead(first, second, first.call.to)
  never_ahead(second, first, first.call.to)
}

proof fn never_ahead(first: Terms, second: Terms, minute: Int) {
  require reduces_as_much(first, second)
  claim used_before(second, minute) <= used_before(first, minute)
  decreases minute - first.call.from

  if minute > first.call.from { never_ahead(first, second, minute - 1) }
}
