// What a contract's conditions and times mean, a minute at a time. None of this is run.
part of facts

pub spec fn holds(facts: Facts, condition: Condition, minute: Int) -> Bool {
  holds_within(facts, condition, minute, max_levels)
}

// The program refuses any other condition, so its meaning never depends on the limit on levels.
pub spec fn is_shallow(facts: Facts, condition: Condition) -> Bool {
  fits_within(facts, condition, max_levels)
}

// Days and weeks go on past both ends of the calendar, so no spell is cut short there.
//
// `levels` makes this well defined even if a definition refers to itself, which the parser refuses.
pub spec fn holds_within(facts: Facts, condition: Condition, minute: Int, levels: Int) -> Bool {
  decreases levels

  if levels <= 0 { return false }
  below = levels - 1
  match condition {
    :logged(event) => facts.log.rows.get(event) is some(rows) and covers(rows, minute)
    :between(span) => span.from <= minute < span.to
    :repeating(cycle, offset, length) => (minute - offset).floor_mod(cycle) < length
    :defined(name) =>
      facts.definitions.get(name) is some(meant) and holds_within(facts, meant, minute, below)
    :any_of(parts) => any part in parts { holds_within(facts, part, minute, below) }
    :all_of(parts) => every part in parts { holds_within(facts, part, minute, below) }
    :outside(inner) => not holds_within(facts, inner, minute, below)
    // A spell begins within `length` after this minute.
    :per_spell(:before, length, inner) => any start in minute + 1..=minute + length {
      holds_within(facts, inner, start, below) and not holds_within(facts, inner, start - 1, below)
    }
    // A spell's last minute was within `length` before this one.
    :per_spell(:after, length, inner) => any last in minute - length..minute {
      holds_within(facts, inner, last, below) and not holds_within(facts, inner, last + 1, below)
    }
    // It's in a spell that hasn't yet run for `length`.
    :per_spell(:opening, length, inner) => holds_within(facts, inner, minute, below)
      and any gap in minute - length..minute { not holds_within(facts, inner, gap, below) }
    // It's in, or straight after, `length` minutes that all meet the condition, and meets it too.
    :per_spell(:whole, length, inner) => holds_within(facts, inner, minute, below)
      and any start in minute - length..=minute {
        every other in start..start + length { holds_within(facts, inner, other, below) }
      }
  }
}

pub spec fn fits_within(facts: Facts, condition: Condition, levels: Int) -> Bool {
  decreases levels

  levels > 0 and match condition {
    :logged(_) | :between(_) | :repeating(_, _, _) => true
    :defined(name) =>
      facts.definitions.get(name) is some(meant) and fits_within(facts, meant, levels - 1)
    :any_of(parts) | :all_of(parts) => every part in parts { fits_within(facts, part, levels - 1) }
    :outside(inner) | :per_spell(_, _, inner) => fits_within(facts, inner, levels - 1)
  }
}

// When a time falls, or none if it never comes.
pub spec fn time_meant(facts: Facts, time: Time) -> Int? {
  match time {
    :start_of(event) => (try facts.log.rows.get(event)).map(row => row.from).min()
    :end_of(event) => (try facts.log.rows.get(event)).map(row => row.to).max()
    :fixed(at) => at
    :after(delay, earlier) => {
      at = (try time_meant(facts, earlier)) + delay
      if at <= calendar.last_minute { at } else { none }
    }
    :next(condition, from) => first_from(facts, condition, try time_meant(facts, from))
    :later(first, second) => max(try time_meant(facts, first), try time_meant(facts, second))
    :only_if(inner, tested, during) => if holds(facts, during, try time_meant(facts, tested)) {
      time_meant(facts, inner)
    } else {
      none
    }
  }
}

pub spec fn first_from(facts: Facts, condition: Condition, from: Int) -> Int? {
  claim if result is some(at) { from <= at and holds(facts, condition, at) }
  claim every minute in from..(result else calendar.last_minute + 1) {
    not holds(facts, condition, minute)
  }

  decreases calendar.last_minute + 1 - from

  if from > calendar.last_minute { return none }
  if holds(facts, condition, from) { from } else { first_from(facts, condition, from + 1) }
}

pub spec fn is_shallow_time(facts: Facts, time: Time) -> Bool {
  match time {
    :start_of(_) | :end_of(_) | :fixed(_) => true
    :after(_, earlier) => is_shallow_time(facts, earlier)
    :next(condition, from) => is_shallow(facts, condition) and is_shallow_time(facts, from)
    :later(first, second) => is_shallow_time(facts, first) and is_shallow_time(facts, second)
    :only_if(inner, tested, during) =>
      is_shallow(facts, during) and is_shallow_time(facts, inner) and is_shallow_time(facts, tested)
  }
}
