// Sets of minutes. However the spans that make a set overlap, a minute is in it once or not at all.
import ./calendar { FarMinute }

// The minutes from `from` up to, but not including, `to`.
pub data Span { from: FarMinute, to: FarMinute } where from <= to

// A span whose ends are on the calendar, and so can be printed.
pub type DatedSpan = Span where calendar.first_minute <= it.from and it.to <= calendar.last_minute

pub fn Span.has(self, minute: Int) -> Bool { @from <= minute < @to }

pub fn Span.length(self) -> Int { @to - @from }

// The spans are in order, none is empty, and there's a gap between each and the next.
pub type Periods { pub readonly spans: List<Span> }
  claim is_tidy(@spans)

spec fn is_tidy(spans: [Span]) -> Bool {
  (every span in spans { span.from < span.to }) and every i in 0..spans.size {
    every j in i + 1..spans.size { spans[i].to < spans[j].from }
  }
}

pub spec fn covers(spans: [Span], minute: Int) -> Bool {
  any span in spans { span.from <= minute < span.to }
}

// The spans may be in any order, and may overlap, touch or be empty.
pub fn Periods.of(spans: [Span]) -> Periods {
  claim every minute: Int { covers(result.spans, minute) == covers(spans, minute) }

  sorted = spans.sorted_by(span => span.from)
  var merged = List<Span>()
  for at, span in sorted {
    invariant every minute: Int { covers(merged, minute) == covers(sorted[..at], minute) }

    add_span(edit merged, span)
  }

  Periods { spans: merged }
}

// Adds a span that starts no earlier than any of the others.
fn add_span(edit spans: List<Span>, span: Span) {
  proved require is_tidy(spans) and every other in spans { other.from <= span.from }
  claim is_tidy(spans) and every other in spans { other.from <= span.from }
  claim every minute: Int {
    covers(spans, minute) == (covers(old spans, minute) or span.from <= minute < span.to)
  }

  if span.from == span.to { return }
  if spans.last() is some(last) and span.from <= last.to {
    spans[spans.size - 1] = Span { from: last.from, to: max(last.to, span.to) }
  } else {
    spans.push(span)
  }
}

// Returns the first span that ends after the minute, which may be the one that holds it.
fn Periods.first_ending_after(self, minute: FarMinute) -> Span? {
  claim match result {
    some(span) => minute < span.to
      and every later in minute..span.to { covers(@spans, later) == (span.from <= later) }
    none => every later: Int {
      if later >= minute { not covers(@spans, later) }
    }
  }

  @spans.get(@spans.partition_point(span => span.to <= minute))
}

pub fn Periods.has(self, minute: FarMinute) -> Bool {
  claim result == covers(@spans, minute)

  @first_ending_after(minute) is some(span) and span.from <= minute
}

// Returns the first minute after this one at which `has` changes, or `limit` if that's sooner.
pub fn Periods.next_change(self, minute: FarMinute, limit: FarMinute) -> FarMinute {
  require minute < limit
  claim minute < result <= limit
  claim every later in minute..result { covers(@spans, later) == covers(@spans, minute) }

  span = @first_ending_after(minute) else return limit
  min(if span.from <= minute { span.to } else { span.from }, limit)
}

pub fn Periods.union(self, other: Periods) -> Periods {
  claim every minute: Int {
    covers(result.spans, minute) == (covers(@spans, minute) or covers(other.spans, minute))
  }

  Periods.of(@spans + other.spans)
}

// Returns the minutes of the window that aren't in this set.
pub fn Periods.gaps(self, window: Span) -> Periods {
  claim every minute: Int {
    covers(result.spans, minute) == (window.has(minute) and not covers(@spans, minute))
  }

  var gaps = List<Span>(), from = window.from
  for at, span in @spans {
    invariant window.from <= from <= window.to
    invariant every done in @spans[..at] { min(done.to, window.to) <= from }
    invariant every minute: Int {
      covers(gaps, minute) == (window.from <= minute < from and not covers(@spans, minute))
    }

    if from < span.from { gaps.push(Span { from, to: min(span.from, window.to) }) }
    from = span.to.clamp(from, window.to)
  }

  gaps.push(Span { from, to: window.to })
  Periods.of(gaps)
}

// Returns the minutes of the window that are in both sets.
pub fn Periods.intersection(self, other: Periods, window: Span) -> Periods {
  claim every minute: Int {
    covers(result.spans, minute)
      == (window.has(minute) and covers(@spans, minute) and covers(other.spans, minute))
  }

  @gaps(window).union(other.gaps(window)).gaps(window)
}

// Returns the part of a range of minutes that's in this span. It's empty if they don't meet.
pub fn Span.clip(self, from: Int, to: Int) -> Span {
  claim every minute: Int { result.has(minute) == (@has(minute) and from <= minute < to) }

  start = from.clamp(@from, @to)
  Span { from: start, to: to.clamp(start, @to) }
}
