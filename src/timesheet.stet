// Splits a port call into stretches, and counts the seconds that go against the allowance.
//
// The spec functions at the end say what the answer is, a minute at a time. The code jumps from one
// change to the next, and is proved to agree with them on every minute.
part timesheet_harms

import ./calendar { Minute, Seconds, seconds_per_minute }
import ./periods { DatedSpan, Periods, Span, covers }
import ./share { Share }

// When a clause is in force, relative to the moment that the allowance runs out.
pub type Phase = always | until_spent | once_spent

// One of a contract's reductions, with the minutes of this call that meet its condition.
pub data TimedReduction { periods: Periods, phase: Phase, share: Share }

// A contract's clauses, once they've been given the times in a log. The clock runs from `start` up
// to `stop`, and so never if the work was over before it was due to start.
pub data Terms {
  call: DatedSpan,
  start: Minute,
  stop: Minute,
  allowance: Seconds,
  reductions: List<TimedReduction>,
}

// What one clause says of a minute. It has `lapsed` if only the spent allowance stops it applying.
pub type Answer = silent | applies | lapsed

pub type Verdict = not_started | laytime | demurrage | excused | stopped

// There's an answer for each of the reductions, in their order. The share is 0 unless time counts.
pub data Ruling { verdict: Verdict, answers: List<Answer>, share: Share }

// Each minute counts at the ruling's share, except that the allowance may cut the last one short.
pub data Stretch { span: DatedSpan, ruling: Ruling, counted: Seconds }

pub data Timesheet { stretches: List<Stretch>, counted: Seconds }

// Returns what the last minute counts, if the allowance ran out partway through it.
pub fn Stretch.cut_short_to(self) -> Seconds? {
  shortfall = @span.length() * @ruling.share - @counted
  if shortfall > 0 { @ruling.share - shortfall } else { none }
}

table answer_when_met(phase: Phase, is_spent: Bool) -> Answer {
  :always      | _     => :applies
  :until_spent | false => :applies
  :until_spent | true  => :lapsed
  :once_spent  | false => :silent
  :once_spent  | true  => :applies
}

// Decides one minute, given how much was counted before it.
fn Terms.ruling_at(self, minute: Minute, used: Seconds) -> Ruling {
  claim is_right(self, result, minute, used)

  is_running = @start <= minute < @stop
  is_spent = used >= @allowance
  answers = @reductions.map(reduction => {
    is_met = is_running and reduction.periods.has(minute)
    if is_met { answer_when_met(reduction.phase, is_spent) } else { Answer.silent }
  })

  var share: Share = if is_running { seconds_per_minute } else { 0 }
  for at, reduction in @reductions {
    invariant share
      == if is_running { lowest_share(self, @reductions[..at], minute, used) } else { 0 }

    if answers[at] == :applies { share = min(share, reduction.share) }
  }

  verdict: Verdict = if minute >= @stop {
    :stopped
  } else if minute < @start {
    :not_started
  } else if share == 0 {
    :excused
  } else if is_spent {
    :demurrage
  } else {
    :laytime
  }

  Ruling { verdict, answers, share }
}

// Returns the next minute at which the clock starts or stops, or a clause's condition changes.
fn Terms.next_change(self, minute: Minute) -> Minute {
  require minute < @call.to
  claim minute < result <= @call.to
  claim not (minute < @start < result) and not (minute < @stop < result)
  claim every reduction in @reductions { is_steady(reduction, minute, result) }

  var change = @call.to
  if minute < @start { change = min(change, @start) }
  if minute < @stop { change = min(change, @stop) }
  for reduction in @reductions { change = reduction.periods.next_change(minute, change) }

  change
}

// Returns a stretch from this minute in which nothing can change, though the next may match it.
fn Terms.step(self, minute: Minute, used: Seconds) -> Stretch {
  proved require @call.from <= minute < @call.to and used == used_before(self, minute)
  claim minute == result.span.from < result.span.to <= @call.to
  claim is_right_throughout(self, result)
  claim used + result.counted == used_before(self, result.span.to)
  claim min(used, @allowance) + laytime_in(result) == min(used + result.counted, @allowance)

  ruling = @ruling_at(minute, used)
  var to = @next_change(minute)
  var counted = (to - minute) * ruling.share

  // The stretch ends with the minute in which the allowance runs out, which counts what was left.
  left = @allowance - used
  if ruling.verdict is :laytime and counted > left {
    to = minute + left.ceil_div(ruling.share)
    counted = left
  }

  proof ruling_lasts(self, ruling, minute, to)
  Stretch { span: Span { from: minute, to }, ruling, counted }
}

pub fn count(terms: Terms) -> Timesheet {
  // Every minute of the call is in exactly one stretch.
  claim tiles(result.stretches, terms.call.from, terms.call.to)

  // Each stretch says of each of its minutes just what the clauses do.
  claim every stretch in result.stretches { is_right_throughout(terms, stretch) }

  // Time is split only where an answer changes.
  claim has_no_needless_split(result.stretches)

  // Each stretch counts what its own minutes do, and they add up to the total.
  claim every stretch in result.stretches { is_counted_right(terms, stretch) }
  claim result.counted == result.stretches.sum(stretch => stretch.counted)
  claim result.counted == used_before(terms, terms.call.to)

  // No second of the allowance is lost to demurrage, and none is given beyond it.
  claim result.stretches.sum(stretch => laytime_in(stretch)) == min(result.counted, terms.allowance)

  var stretches = List<Stretch>(), minute = terms.call.from, used: Seconds = 0
  while minute < terms.call.to {
    invariant terms.call.from <= minute <= terms.call.to
    invariant tiles(stretches, terms.call.from, minute)
    invariant every stretch in stretches { is_right_throughout(terms, stretch) }
    invariant every stretch in stretches { is_counted_right(terms, stretch) }
    invariant has_no_needless_split(stretches)
    invariant used == stretches.sum(stretch => stretch.counted)
    invariant used == used_before(terms, minute)
    invariant stretches.sum(stretch => laytime_in(stretch)) == min(used, terms.allowance)

    next = terms.step(minute, used)
    minute = next.span.to
    used += next.counted
    if stretches.last() is some(last) and last.ruling == next.ruling {
      edit joined = stretches[stretches.size - 1]
      joined.span.to = minute
      joined.counted += next.counted
    } else {
      stretches.push(next)
    }
  }

  Timesheet { stretches, counted: used }
}

// The stretches run from `from` to `to`, each beginning where the one before it ends.
pub spec fn tiles(stretches: [Stretch], from: Int, to: Int) -> Bool {
  if stretches.size == 0 { return from == to }
  stretches[0].span.from == from
    and stretches[stretches.size - 1].span.to == to
    and (every stretch in stretches { stretch.span.from < stretch.span.to })
    and every i in 1..stretches.size { stretches[i - 1].span.to == stretches[i].span.from }
}

pub spec fn has_no_needless_split(stretches: [Stretch]) -> Bool {
  every i in 1..stretches.size { stretches[i - 1].ruling != stretches[i].ruling }
}

pub spec fn laytime_in(stretch: Stretch) -> Int {
  if stretch.ruling.verdict is :laytime { stretch.counted } else { 0 }
}

spec fn is_steady(reduction: TimedReduction, from: Int, to: Int) -> Bool {
  every minute in from..to {
    covers(reduction.periods.spans, minute) == covers(reduction.periods.spans, from)
  }
}

spec fn answer_of(terms: Terms, reduction: TimedReduction, minute: Int, used: Int) -> Answer {
  if minute < terms.start or minute >= terms.stop { return :silent }
  if not covers(reduction.periods.spans, minute) { return :silent }
  match reduction.phase {
    :always => :applies
    :until_spent => if used < terms.allowance { :applies } else { :lapsed }
    :once_spent => if used < terms.allowance { :silent } else { :applies }
  }
}

pub spec fn applies(terms: Terms, reduction: TimedReduction, minute: Int, used: Int) -> Bool {
  answer_of(terms, reduction, minute, used) == :applies
}

spec fn is_excused(terms: Terms, minute: Int, used: Int) -> Bool {
  any reduction in terms.reductions {
    reduction.share == 0 and applies(terms, reduction, minute, used)
  }
}

spec fn counts(terms: Terms, minute: Int, used: Int) -> Bool {
  terms.start <= minute < terms.stop and not is_excused(terms, minute, used)
}

// The lowest share among the reductions that apply, or the whole minute if none does.
spec fn lowest_share(terms: Terms, reductions: [TimedReduction], minute: Int, used: Int) -> Int {
  claim 0 <= result <= 60
  claim every reduction in reductions {
    if applies(terms, reduction, minute, used) { result <= reduction.share }
  }

  claim result == 60 or any reduction in reductions {
    applies(terms, reduction, minute, used) and result == reduction.share
  }

  last = reductions.last() else return 60
  others = lowest_share(terms, reductions[..reductions.size - 1], minute, used)
  if applies(terms, last, minute, used) { min(others, last.share) } else { others }
}

spec fn share_of(terms: Terms, minute: Int, used: Int) -> Int {
  if minute < terms.start or minute >= terms.stop { return 0 }
  lowest_share(terms, terms.reductions, minute, used)
}

// How many seconds of the call have counted before this minute.
pub spec fn used_before(terms: Terms, minute: Int) -> Int {
  claim 0 <= result <= 60 * max(minute - terms.call.from, 0)
  decreases minute - terms.call.from

  if minute <= terms.call.from { return 0 }
  used = used_before(terms, minute - 1)
  after = used + share_of(terms, minute - 1, used)
  if used < terms.allowance { min(after, terms.allowance) } else { after }
}

pub spec fn seconds_in(terms: Terms, minute: Int) -> Int {
  used_before(terms, minute + 1) - used_before(terms, minute)
}

spec fn is_right(terms: Terms, ruling: Ruling, minute: Int, used: Int) -> Bool {
  is_right_verdict = match ruling.verdict {
    :not_started => minute < terms.start and minute < terms.stop
    :stopped => minute >= terms.stop
    :excused => is_excused(terms, minute, used)
    :laytime => counts(terms, minute, used) and used < terms.allowance
    :demurrage => counts(terms, minute, used) and used >= terms.allowance
  }

  is_right_verdict
    and ruling.share == share_of(terms, minute, used)
    and ruling.answers.size == terms.reductions.size
    and every i in 0..terms.reductions.size {
      ruling.answers[i] == answer_of(terms, terms.reductions[i], minute, used)
    }
}

pub spec fn is_right_throughout(terms: Terms, stretch: Stretch) -> Bool {
  every minute in stretch.span.from..stretch.span.to {
    is_right(terms, stretch.ruling, minute, used_before(terms, minute))
  }
}

pub spec fn is_counted_right(terms: Terms, stretch: Stretch) -> Bool {
  stretch.counted == used_before(terms, stretch.span.to) - used_before(terms, stretch.span.from)
}

// A ruling holds for as long as no clause's condition changes and the allowance doesn't run out.
proof fn ruling_lasts(terms: Terms, ruling: Ruling, from: Int, to: Int) {
  require terms.call.from <= from <= to
  require is_right(terms, ruling, from, used_before(terms, from))
  require not (from < terms.start < to) and not (from < terms.stop < to)
  require every reduction in terms.reductions { is_steady(reduction, from, to) }
  require if ruling.verdict is :laytime {
    used_before(terms, from) + (to - 1 - from) * ruling.share < terms.allowance
  }

  claim every minute in from..to { is_right(terms, ruling, minute, used_before(terms, minute)) }
  claim used_before(terms, to) == match ruling.verdict {
    :laytime => min(used_before(terms, from) + (to - from) * ruling.share, terms.allowance)
    :demurrage => used_before(terms, from) + (to - from) * ruling.share
    :not_started | :excused | :stopped => used_before(terms, from)
  }

  decreases to - from

  if from < to { ruling_lasts(terms, ruling, from, to - 1) }
}
