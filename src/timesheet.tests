import ./calendar { Length, in_seconds }
import ./periods { Early, spans_of }

fn at_share(share: Share, phase: Phase, pairs: [(Early, Early)]) -> TimedReduction {
  TimedReduction { periods: Periods.of(spans_of(pairs)), phase, share }
}

fn excuse(phase: Phase, pairs: [(Early, Early)]) -> TimedReduction { at_share(0, phase, pairs) }

// The call is from 0 to 12, and the clock runs from 1 to 11.
fn terms_of(allowance: Length, take reductions: List<TimedReduction>) -> Terms {
  call = Span { from: 0, to: 12 }
  Terms { call, start: 1, stop: 11, allowance: in_seconds(allowance), reductions }
}

// Writes each stretch as its end and its verdict.
fn outline(terms: Terms) -> Text {
  count(terms).stretches
    .map(stretch => "{stretch.ruling.verdict.name} {stretch.span.to}")
    .join(", ")
}

test "overlapping excuses deduct a minute once, and each is named" {
  terms = terms_of(10, [excuse(:always, [(2, 6)]), excuse(:always, [(4, 8)])])
  expect outline(terms)
    == "not_started 1, laytime 2, excused 4, excused 6, excused 8, laytime 11, stopped 12"
  expect count(terms).stretches[3].ruling.answers == [Answer.applies, Answer.applies]
  expect count(terms).counted == 4 * 60
}

test "an excuse that begins as the allowance runs out has lapsed" {
  rain = excuse(:until_spent, [(4, 8)])
  expect outline(terms_of(4, [rain]))
    == "not_started 1, laytime 4, excused 8, laytime 9, demurrage 11, stopped 12"
  expect outline(terms_of(3, [rain]))
    == "not_started 1, laytime 4, demurrage 8, demurrage 11, stopped 12"
  expect count(terms_of(3, [rain])).stretches[2].ruling.answers == [Answer.lapsed]
}

test "a clause switches in the middle of its event" {
  expect outline(terms_of(4, [excuse(:once_spent, [(2, 8)])]))
    == "not_started 1, laytime 5, excused 8, demurrage 11, stopped 12"
}

test "with no allowance, every counted minute is on demurrage" {
  expect outline(terms_of(0, [])) == "not_started 1, demurrage 11, stopped 12"
}

test "nothing counts if the clock stops before it starts" {
  terms = Terms { ..terms_of(4, []), start: 9, stop: 5 }
  expect outline(terms) == "not_started 5, stopped 12"
  expect count(terms).counted == 0
}

fn seconds_counted(terms: Terms) -> List<Seconds> {
  count(terms).stretches.map(stretch => stretch.counted)
}

test "a minute counts at the lowest share that applies, and not at all if it's excused" {
  (crane, swell) = (at_share(45, :always, [(2, 8)]), at_share(30, :always, [(4, 9)]))
  terms = terms_of(10, [crane, swell, excuse(:always, [(6, 7)])])
  expect outline(terms)
    == "not_started 1, laytime 2, laytime 4, laytime 6, excused 7, laytime 8, "
      + "laytime 9, laytime 11, stopped 12"
  expect seconds_counted(terms) == [0, 60, 90, 60, 0, 30, 30, 120, 0]
}

test "the minute in which the allowance runs out counts what was left, and then clauses switch" {
  terms = terms_of(2, [at_share(45, :until_spent, [(1, 6)]), at_share(20, :once_spent, [(1, 8)])])
  expect outline(terms)
    == "not_started 1, laytime 4, demurrage 6, demurrage 8, demurrage 11, stopped 12"
  expect seconds_counted(terms) == [0, 45 + 45 + 30, 40, 40, 180, 0]
}

test "the clock's last minute is cut short too, and leaves nothing on demurrage" {
  terms = terms_of(9, [at_share(59, :always, [(1, 2)])])
  expect outline(terms) == "not_started 1, laytime 2, laytime 11, stopped 12"
  expect seconds_counted(terms) == [0, 59, 8 * 60 + 1, 0]
}
