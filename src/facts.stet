// Works out when a contract's conditions held, and when its times fell, in one port call.
//
// meaning.stet says what they mean, a minute at a time. The code works on whole spans, and is
// proved to agree with it.
part meaning, facts_lemmas

import ./calendar { Length, Minute }
import ./contract { Condition, Cycle, SpellPart, Time }
import ./periods { DatedSpan, Periods, Span, covers }
import ./port_log { PortLog }

const whole_calendar = Span { from: calendar.first_minute, to: calendar.last_minute + 1 }

// The parser limits one phrase, but definitions can be chained. This allows 1,000 of them.
const max_levels = 1001

pub data Facts { definitions: read Map<Text, Condition>, log: read PortLog }

// A time that never came in this call. The reason completes "The clause doesn't apply, because".
pub data NeverCame { reason: Text }

// Returns the minutes of the window in which the condition holds.
pub fn Facts.periods(self, condition: Condition, window: Span) -> Periods {
  claim fails == not is_shallow(self, condition)
  claim if succeeds {
    every minute: Int {
      covers(result.spans, minute) == (window.has(minute) and holds(self, condition, minute))
    }
  }

  @periods_within(condition, window, max_levels)
}

fn Facts.periods_within(self, condition: Condition, window: Span, levels: Int) -> Periods {
  claim fails == not fits_within(self, condition, levels)
  claim if succeeds {
    every minute: Int {
      covers(result.spans, minute)
        == (window.has(minute) and holds_within(self, condition, minute, levels))
    }
  }

  decreases levels

  if levels <= 0 { fail TooDeep {} }
  below = levels - 1
  match condition {
    :logged(event) => {
      rows = @log.rows.get(event) else return Periods.of([])
      Periods.of(rows.map(row => window.clip(row.from, row.to)))
    }
    :between(span) => Periods.of([window.clip(span.from, span.to)])
    :repeating(cycle, offset, length) => repeats(cycle, offset, length, window)
    :defined(name) => @periods_within(@definitions[name], window, below)
    :any_of(parts) => {
      var spans = List<Span>()
      for at, part in parts {
        invariant every done in parts[..at] { fits_within(self, done, below) }
        invariant every minute: Int {
          covers(spans, minute)
            == (window.has(minute)
              and any done in parts[..at] { holds_within(self, done, minute, below) })
        }

        spans.extend(@periods_within(part, window, below).spans)
      }

      Periods.of(spans)
    }
    :all_of(parts) => {
      var common = Periods.of([window])
      for at, part in parts {
        invariant every done in parts[..at] { fits_within(self, done, below) }
        invariant every minute: Int {
          covers(common.spans, minute)
            == (window.has(minute)
              and every done in parts[..at] { holds_within(self, done, minute, below) })
        }

        common = common.intersection(@periods_within(part, window, below), window)
      }

      common
    }
    :outside(inner) => @periods_within(inner, window, below).gaps(window)
    :per_spell(part, length, inner) => {
      // Spells outside the window can reach into it. Those that are cut off this far away either
      // can't, or are known to be long enough.
      wider = Span { from: window.from - length, to: window.to + length }
      parts_of(@periods_within(inner, wider, below), part, length, window)
    }
  }
}

fn parts_of(spells: Periods, part: SpellPart, length: Length, window: Span) -> Periods {
  claim every minute: Int {
    covers(result.spans, minute)
      == (window.has(minute) and is_in_part(spells.spans, part, length, minute))
  }

  prove every minute: Int {
    is_in_part(spells.spans, part, length, minute)
      == any spell in spells.spans { is_in_part_of(spell, part, length, minute) }
  } by {
    parts_are_of_spells(spells, part, length, minute)
  }

  Periods.of(spells.spans.filter_map(spell => part_of(spell, part, length, window)))
}

fn part_of(spell: Span, part: SpellPart, length: Length, window: Span) -> Span? {
  claim every minute: Int {
    (result is some(span) and span.has(minute))
      == (window.has(minute) and is_in_part_of(spell, part, length, minute))
  }

  match part {
    :before => window.clip(spell.from - length, spell.from)
    :opening => window.clip(spell.from, min(spell.from + length, spell.to))
    :whole => if spell.length() >= length { window.clip(spell.from, spell.to) } else { none }
    :after => window.clip(spell.to, spell.to + length)
  }
}

fn repeats(cycle: Cycle, offset: Length, length: Length, window: Span) -> Periods {
  claim every minute: Int {
    covers(result.spans, minute)
      == (window.has(minute) and (minute - offset).floor_mod(cycle) < length)
  }

  // The latest that begins by the start of the window. None is longer than a cycle.
  var from = window.from - (window.from - offset).floor_mod(cycle), spans = List<Span>()
  while from < window.to {
    invariant (from - offset).floor_mod(cycle) == 0
    invariant every minute: Int {
      is_met = window.has(minute) and (minute - offset).floor_mod(cycle) < length
      if covers(spans, minute) { is_met } else { not is_met or minute >= from }
    }

    // `from` begins a cycle, so the minutes that meet the condition are the first `length` from it.
    prove every minute in from..from + cycle { (minute - offset).floor_mod(cycle) == minute - from }
    spans.push(window.clip(from, from + length))
    from += cycle
  }

  Periods.of(spans)
}

pub fn Facts.minute(self, time: Time) -> Minute {
  claim if succeeds { time_meant(self, time) == result }
  claim if fails NeverCame(_) { time_meant(self, time) is none }
  claim if fails TooDeep(_) { not is_shallow_time(self, time) }

  match time {
    :start_of(event) => @extent(event).from
    :end_of(event) => @extent(event).to
    :fixed(at) => at
    :after(delay, earlier) => Minute.of(@minute(earlier) + delay)
      else fail NeverCame { reason: "its time is after the year 9999" }
    :next(condition, from) => @next_minute(condition, @minute(from))
    :later(first, second) => max(@minute(first), @minute(second))
    :only_if(inner, tested, during) => {
      at = @minute(tested)
      if not @periods(during, Span { from: at, to: at + 1 }).has(at) {
        fail NeverCame { reason: "its 'if' isn't met at {calendar.format(at)}" }
      }

      @minute(inner)
    }
  }
}

// Returns the first minute in which the condition holds, starting with `from` itself.
fn Facts.next_minute(self, condition: Condition, from: Minute) -> Minute {
  claim if succeeds { first_from(self, condition, from) == result }
  claim if fails NeverCame(_) { first_from(self, condition, from) is none }
  claim if fails TooDeep(_) { not is_shallow(self, condition) }

  // It's nearly always within days, but may be after the log ends, or never.
  var window = whole_calendar.clip(from, from + calendar.week)
  while window.length() > 0 {
    invariant from <= window.from and (window.from < window.to or window.to == whole_calendar.to)
    invariant every minute in from..window.from { not holds(self, condition, minute) }

    found = @periods(condition, window)
    if found.spans.first() is some(spell) {
      prove covers(found.spans, spell.from)
      return spell.from
    }

    window = whole_calendar.clip(window.to, window.to + 2 * window.length())
  }

  fail NeverCame { reason: "what it waits for doesn't come after {calendar.format(from)}" }
}

fn Facts.extent(self, event: Str) -> DatedSpan {
  @log.extent(event) else fail NeverCame { reason: "the log has no '{event}'" }
}
