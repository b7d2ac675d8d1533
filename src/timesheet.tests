import ./calendar { Length }
import ./periods { Early, spans_of }

fn excuse(phase: Phase, pairs: [(Early, Early)]) -> Excuse {
  Excuse { periods: Periods.of(spans_of(pairs)), phase }
}

// The call is from 0 to 12, and the clock runs from 1 to 11.
fn terms_of(allowance: Length, take excuses: List<Excuse>) -> Terms {
  call = Span { from: 0, to: 12 }
  Terms { call, start: 1, stop: 11, allowance: in_seconds(allowance), excuses }
}

// Writes each stretch as its end and its verdict.
fn outline(terms: Terms) -> Text {
  count(terms).stretches
    .map(stretch => "{stretch.ruling.verdict.name} {stretch.span.to}")
    .join(", ")
}

test "overlapping excuses deduct a minute once, and each is named" {
  terms = terms_of(10, [excuse(:always, [(2, 6)]), excuse(:always, [(4, 8)])])
  expect outline(terms)
    == "not_started 1, laytime 2, excused 4, excused 6, excused 8, laytime 11, stopped 12"
  expect count(terms).stretches[3].ruling.answers == [Answer.applies, Answer.applies]
  expect count(terms).counted == 4 * 60
}

test "an excuse that begins as the allowance runs out has lapsed" {
  rain = excuse(:until_spent, [(4, 8)])
  expect outline(terms_of(4, [rain]))
    == "not_started 1, laytime 4, excused 8, laytime 9, demurrage 11, stopped 12"
  expect outline(terms_of(3, [rain]))
    == "not_started 1, laytime 4, demurrage 8, demurrage 11, stopped 12"
  expect count(terms_of(3, [rain])).stretches[2].ruling.answers == [Answer.lapsed]
}

test "a clause switches in the middle of its event" {
  expect outline(terms_of(4, [excuse(:once_spent, [(2, 8)])]))
    == "not_started 1, laytime 5, excused 8, demurrage 11, stopped 12"
}

test "with no allowance, every counted minute is on demurrage" {
  expect outline(terms_of(0, [])) == "not_started 1, demurrage 11, stopped 12"
}

test "nothing counts if the clock stops before it starts" {
  terms = Terms { ..terms_of(4, []), start: 9, stop: 5 }
  expect outline(terms) == "not_started 5, stopped 12"
  expect count(terms).counted == 0
}
