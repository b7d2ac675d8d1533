// A port log once it has been read, by log_reader.stet, and the times that it spans.
import ./calendar
import ./periods { DatedSpan, Span }

pub data PortLog {
  rows: Map<Text, List<DatedSpan>>,  // The rows of each logged event. A moment's span is empty.
  joined_lines: List<Lines>,         // Each row of several lines, in the log's order.
}

pub data Lines { first: Int, last: Int }

// Returns the span from an event's earliest start to its latest end, or none if it wasn't logged.
pub fn PortLog.extent(self, event: Str) -> DatedSpan? { extent_of(try @rows.get(event)) }

// Returns the span from the earliest logged time to the latest, or none if the log has no rows.
pub fn PortLog.whole_extent(self) -> DatedSpan? {
  claim match result {
    some(whole) => is_whole_extent(self, whole)
    none => every _, spans in @rows { spans.size == 0 }
  }

  extent_of(@rows.filter_map((_, spans) => extent_of(spans)))
}

// The span takes in every row, and goes no further.
spec fn is_whole_extent(log: PortLog, whole: Span) -> Bool {
  (every _, spans in log.rows {
    every span in spans { whole.from <= span.from and span.to <= whole.to }
  })
    and (any _, spans in log.rows {
      any span in spans { span.from == whole.from }
    })
    and (any _, spans in log.rows {
      any span in spans { span.to == whole.to }
    })
}

fn extent_of(spans: [DatedSpan]) -> DatedSpan? {
  from = try spans.map(span => span.from).min()
  to = try spans.map(span => span.to).max()
  Span { from, to }
}

// A log that runs for longer may have a mistyped date.
pub const usual_days = 21

// Returns the log's whole extent, if that's unusually long.
pub fn PortLog.overlong_span(self) -> DatedSpan? {
  claim (result is not none) == any _, spans in @rows {
    any early in spans {
      any _, others in @rows {
        any late in others { late.to - early.from > 21 * 24 * 60 }
      }
    }
  }

  claim if result is some(whole) { is_whole_extent(self, whole) }

  whole = try @whole_extent()
  if whole.length() > usual_days * calendar.day { whole } else { none }
}
