// Steps in the proof that facts.stet agrees with meaning.stet.
part of facts

// What `holds_within` says of a part of each spell, given the spells.
spec fn is_in_part(spells: [Span], part: SpellPart, length: Int, minute: Int) -> Bool {
  match part {
    :before => any start in minute + 1..=minute + length {
      covers(spells, start) and not covers(spells, start - 1)
    }
    :after => any last in minute - length..minute {
      covers(spells, last) and not covers(spells, last + 1)
    }
    :opening => covers(spells, minute)
      and any gap in minute - length..minute { not covers(spells, gap) }
    :whole => covers(spells, minute)
      and any start in minute - length..=minute { is_unbroken(spells, start, length) }
  }
}

spec fn is_unbroken(spells: [Span], start: Int, length: Int) -> Bool {
  opaque

  every other in start..start + length { covers(spells, other) }
}

spec fn is_in_part_of(spell: Span, part: SpellPart, length: Int, minute: Int) -> Bool {
  match part {
    :before => spell.from - length <= minute < spell.from
    :opening => spell.from <= minute < spell.to and minute < spell.from + length
    :whole => spell.from <= minute < spell.to and spell.to - spell.from >= length
    :after => spell.to <= minute < spell.to + length
  }
}

// A tidy set's spans are its spells, since the minute on either side of each is outside the set.
proof fn parts_are_of_spells(spells: Periods, part: SpellPart, length: Length, minute: Int) {
  claim is_in_part(spells.spans, part, length, minute)
    == any spell in spells.spans { is_in_part_of(spell, part, length, minute) }

  prove every spell in spells.spans {
    covers(spells.spans, spell.from)
      and covers(spells.spans, spell.to - 1)
      and not covers(spells.spans, spell.from - 1)
      and not covers(spells.spans, spell.to)
  }

  // A long spell has a run of `length` that begins with it, or else one that ends at this minute.
  if part is :whole
      and spells.spans.first_where(spell => is_in_part_of(spell, part, length, minute))
        is some(spell) {
    prove is_unbroken(spells.spans, max(spell.from, minute - length), length)
  }
}
