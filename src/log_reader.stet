// Reads a port log, which is CSV with the columns event, from and to. Rows may be in any order, and
// other columns, such as remarks, are ignored.
import csv
import ./calendar { Minute }
import ./contract { EventKind }
import ./mistake { Mistake }
import ./periods { DatedSpan, Span }
import ./port_log { Lines, PortLog }
import ./words { name_key }

type Columns { event: Size, from: Size, to: Size, count: Size }

const quote_advice = "remove the stray quote, or put the remark on one line"

pub fn parse(text: Str, events: Map<Text, EventKind>) -> PortLog {
  read_rows(text, events) catch csv.ParseError(e) {
    var message = "{e.kind.message()}"
    if e.kind is :bare_quote | :text_after_quote | :unclosed_quote {
      message.add(": {quote_advice}")
    }

    fail Mistake { line: e.line, message }
  }
}

fn read_rows(text: Str, events: Map<Text, EventKind>) -> PortLog {
  // A reader that knows the headings would refuse two of the same, even among those we ignore.
  var reader = csv.reader(text, ','), joined_lines = List<Lines>()
  _ = next_row(edit reader, edit joined_lines)
  columns = read_header(reader.row) catch mistake { fail Mistake { ..mistake, line: reader.line } }

  var rows = Map<Text, List<DatedSpan>>()
  while next_row(edit reader, edit joined_lines) {
    // A spreadsheet saves an empty row as its commas.
    if reader.row.all(cell => cell.is_blank()) { continue }

    (name, span) = read_row(reader.row, columns, events) catch mistake {
      fail Mistake { ..mistake, line: reader.line }
    }

    rows.get_or_insert(name, []).push(span)
  }

  PortLog { rows, joined_lines }
}

// Any row of several lines could hide another between two stray quotes, so each is recorded.
fn next_row(edit reader: csv.Reader, edit joined_lines: List<Lines>) -> Bool {
  if not reader.next() { return false }
  breaks = line_breaks_in(reader.row)
  if breaks > 0 {
    joined_lines.push(Lines { first: reader.line, last: reader.line + breaks })
  }

  true
}

fn line_breaks_in(row: [Text]) -> Int { row.sum(cell => cell.count("\n")) }

fn read_header(row: [Text]) -> Columns {
  names = row.map(cell => name_key(cell))
  columns = Columns {
    event: column(names, "event"),
    from: column(names, "from"),
    to: column(names, "to"),
    count: row.size,
  }

  refuse_swallowed_rows(row, columns)
  columns
}

fn column(names: [Text], name: Str) -> Size {
  if names.count(other => other == name) > 1 {
    fail Mistake { message: "two columns are named '{name}'" }
  }

  names.find(name) else fail Mistake {
    message: "the first row has to name the columns event, from and to, and '{name}' is missing",
  }
}

fn read_row(row: [Text], columns: Columns, events: Map<Text, EventKind>) -> (Text, DatedSpan) {
  if row.size != columns.count {
    var message = "a row has a different number of cells than the header"
    if line_breaks_in(row) > 0 { message.add(": {quote_advice}") }
    fail Mistake { message }
  }

  refuse_swallowed_rows(row, columns)
  name = name_key(row[columns.event])
  if name.is_empty() { fail Mistake { message: "this row names no event" } }

  // To skip an unknown event would be to bill for the rain that someone misspelled.
  kind = events.get(name)
    else fail Mistake { message: "'{name}' isn't among the contract's moments or periods" }

  from = read_time(row[columns.from], "from")
  has_end = not row[columns.to].is_blank()
  to = if has_end { read_time(row[columns.to], "to") } else { from }
  match kind {
    :moment => if to != from {
      fail Mistake { message: "'{name}' is a moment, so leave its 'to' empty" }
    }
    :period => {
      if not has_end {
        fail Mistake { message: "'{name}' is a period, so it needs a 'to'" }
      }

      if to < from { fail Mistake { message: "'{name}' ends before it begins" } }
    }
  }

  (name, Span { from, to })
}

// A remark may have several lines. But to CSV, a ditto mark in each of two rows is also one cell in
// quotes, which holds all that's between them.
fn refuse_swallowed_rows(row: [Text], columns: Columns) {
  for at, cell in row {
    if cell.has('\n') and holds_other_rows(row, at, columns) {
      fail Mistake {
        message: "a \" here isn't closed until a later row, which would be lost: {quote_advice}",
      }
    }
  }
}

// Looks at the rows that a cell of several lines would make if its quotes were plain text.
fn holds_other_rows(row: [Text], at: Size, columns: Columns) -> Bool {
  // The row's own start is still one if it stays in its column. No other time outside the quotes
  // can be a row's start, even if it lands there.
  var outside: List<Text> = List.filled(row.size, "")
  outside[columns.from] = row[columns.from]

  var lines = row[at].split('\n').map(line => line.split(',').map(cell => "{cell}"))
  last = lines.size - 1
  lines[0] = outside[..at] + copy lines[0]
  lines[last].extend(outside[at + 1..])

  // This goes by the shape alone, since the lost row's times may be mistyped.
  ends = [lines[0], lines[last]]
  has_ditto = ends.all(cells => cells.size == row.size) and ends.any(cells => cells[at].is_blank())
  own_times = if has_time(row, columns) { 1 } else { 0 }
  has_ditto or lines.count(cells => has_time(cells, columns)) > own_times
}

fn has_time(row: [Text], columns: Columns) -> Bool {
  row.get(columns.from) is some(cell) and calendar.parse(cell.trim()) is not none
}

fn read_time(cell: Str, column_name: Str) -> Minute {
  calendar.parse(cell.trim()) else fail Mistake {
    message: "'{column_name}' has to be a time such as 2027-02-04 08:30, but is '{cell}'",
  }
}
