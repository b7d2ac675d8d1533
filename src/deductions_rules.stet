// What the deductions have to be, for any contract and log. None of this is run.
part of deductions

// The clause applies, no other that does has a lower share, and none above it has the same.
spec fn owns(terms: Terms, at: Int, minute: Int) -> Bool {
  reduction = terms.reductions.get(at) else return false
  used = used_before(terms, minute)
  applies(terms, reduction, minute, used) and every other_at, other in terms.reductions {
    if applies(terms, other, minute, used) {
      reduction.share < other.share or (reduction.share == other.share and at <= other_at)
    }
  }
}

// How many seconds a clause has taken off before this minute.
spec fn deducted_before(terms: Terms, at: Int, minute: Int) -> Int {
  decreases minute - terms.call.from

  if minute <= terms.call.from { return 0 }
  earlier = deducted_before(terms, at, minute - 1)
  if owns(terms, at, minute - 1) { earlier + 60 - terms.reductions[at].share } else { earlier }
}

// Each clause's deduction is what doesn't count, at its share, of the minutes that it owns.
pub proof fn each_clause_deducts_its_own_minutes(contract: Contract, log: PortLog, at: Int) {
  require 0 <= at < contract.reductions.size
  claim if apply(contract, log) returns outcome
      and by_clause(contract.reductions, outcome.sheet.stretches) returns deducted {
    deducted[at] == deducted_before(outcome.terms, at, outcome.terms.call.to)
  }

  if apply(contract, log) returns outcome {
    stretches_deduct_their_minutes(
      contract.reductions, outcome.terms, outcome.sheet.stretches, outcome.terms.call.to, at,
    )
  }
}

// Neither side can be shown a second twice, or lose sight of one. All that the clock ran was
// counted, deducted, or cut from the allowance's last minute.
pub proof fn no_second_is_deducted_twice(contract: Contract, log: PortLog) {
  claim if apply(contract, log) returns outcome
      and by_clause(contract.reductions, outcome.sheet.stretches) returns deducted {
    deducted.sum()
        + outcome.sheet.counted
        + outcome.sheet.stretches.sum(stretch => cut_from(stretch))
      == 60 * max(outcome.stop.at - outcome.start.at, 0)
  }

  if apply(contract, log) returns outcome {
    stretches_make_up_the_clock(
      contract.reductions, outcome.terms, outcome.sheet.stretches, outcome.terms.call.to,
    )
  }
}

// How far a stretch falls short of its length at its share. `no_second_is_lost_unreported` shows
// that it's 0 unless the allowance cut the stretch's last minute short.
spec fn cut_from(stretch: Stretch) -> Int {
  (stretch.span.to - stretch.span.from) * stretch.ruling.share - stretch.counted
}

spec fn gives_share(clauses: [Clause<Reduction>], ruling: Ruling, at: Int) -> Bool {
  0 <= at < min(clauses.size, ruling.answers.size)
    and ruling.answers[at] == :applies
    and share_given(clauses[at].rule) == ruling.share
}

spec fn is_first_to_give(clauses: [Clause<Reduction>], ruling: Ruling, at: Int) -> Bool {
  gives_share(clauses, ruling, at)
    and every above in 0..at { not gives_share(clauses, ruling, above) }
}

spec fn left_out_of(stretch: Stretch) -> Int {
  (stretch.span.to - stretch.span.from) * (60 - stretch.ruling.share)
}

spec fn taken_by(clauses: [Clause<Reduction>], stretch: Stretch, at: Int) -> Int {
  if is_first_to_give(clauses, stretch.ruling, at) { left_out_of(stretch) } else { 0 }
}

spec fn taken_by_any(clauses: [Clause<Reduction>], stretch: Stretch) -> Int {
  is_reduced = any at in 0..clauses.size { gives_share(clauses, stretch.ruling, at) }
  if is_reduced { left_out_of(stretch) } else { 0 }
}

spec fn has_shares_of(terms: Terms, clauses: [Clause<Reduction>]) -> Bool {
  terms.reductions.size == clauses.size
    and every at, clause in clauses { terms.reductions[at].share == share_given(clause.rule) }
}

proof fn stretches_deduct_their_minutes(
  clauses: [Clause<Reduction>],
  terms: Terms,
  stretches: [Stretch],
  to: Int,
  at: Int,
) {
  require has_shares_of(terms, clauses) and tiles(stretches, terms.call.from, to)
  require every stretch in stretches { is_right_throughout(terms, stretch) }
  claim terms.call.from <= to
  claim stretches.sum(stretch => taken_by(clauses, stretch, at)) == deducted_before(terms, at, to)

  if stretches.last() is some(last) {
    stretches_deduct_their_minutes(
      clauses,
      terms,
      stretches[..stretches.size - 1],
      last.span.from,
      at,
    )
    deducts_steadily(clauses, terms, last, to, at)
  }
}

proof fn deducts_steadily(
  clauses: [Clause<Reduction>],
  terms: Terms,
  stretch: Stretch,
  minute: Int,
  at: Int,
) {
  require has_shares_of(terms, clauses) and is_right_throughout(terms, stretch)
  require terms.call.from <= stretch.span.from <= minute <= stretch.span.to
  claim deducted_before(terms, at, minute) - deducted_before(terms, at, stretch.span.from)
    == if is_first_to_give(clauses, stretch.ruling, at) {
      (minute - stretch.span.from) * (60 - stretch.ruling.share)
    } else {
      0
    }

  decreases minute - stretch.span.from

  if minute > stretch.span.from { deducts_steadily(clauses, terms, stretch, minute - 1, at) }
}

proof fn stretches_make_up_the_clock(
  clauses: [Clause<Reduction>],
  terms: Terms,
  stretches: [Stretch],
  to: Int,
) {
  require has_shares_of(terms, clauses) and tiles(stretches, terms.call.from, to)
  require terms.call.from <= min(terms.start, terms.stop)
  require every stretch in stretches { is_right_throughout(terms, stretch) }
  claim stretches.sum(stretch => taken_by_any(clauses, stretch))
      + stretches.sum(stretch => stretch.counted)
      + stretches.sum(stretch => cut_from(stretch))
    == 60 * max(min(to, terms.stop) - terms.start, 0)

  if stretches.last() is some(last) {
    stretches_make_up_the_clock(clauses, terms, stretches[..stretches.size - 1], last.span.from)
    stretch_makes_up_its_time(clauses, terms, last)
  }
}

proof fn stretch_makes_up_its_time(clauses: [Clause<Reduction>], terms: Terms, stretch: Stretch) {
  require has_shares_of(terms, clauses) and is_right_throughout(terms, stretch)
  require stretch.span.from < stretch.span.to
  claim taken_by_any(clauses, stretch) + stretch.counted + cut_from(stretch)
    == 60 * max(min(stretch.span.to, terms.stop) - max(stretch.span.from, terms.start), 0)
}
