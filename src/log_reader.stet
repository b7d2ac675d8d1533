// Reads a port log, which is CSV with the columns event, from and to. Rows may be in any order, and
// other columns, such as remarks, are ignored.
import ./calendar { Minute }
import ./contract { EventKind }
import ./mistake { Mistake }
import ./periods { DatedSpan, Span }
import ./port_log { PortLog }
import ./stray_quotes { RowReader }
import ./words { name_key }

type Columns { event: Size, from: Size, to: Size, count: Size }

pub fn parse(text: Str, events: Map<Text, EventKind>) -> PortLog {
  var reader = RowReader.new(text)
  _ = reader.next()
  columns = read_header(reader.row()) catch mistake { fail reader.mistake(mistake.message) }
  reader.refuse_broken_row(columns.count, columns.from)

  var rows = Map<Text, List<DatedSpan>>()
  while reader.next() {
    // A spreadsheet saves an empty row as its commas.
    if reader.row().all(cell => cell.is_blank()) { continue }

    reader.refuse_broken_row(columns.count, columns.from)
    (name, span) = read_row(reader.row(), columns, events) catch mistake {
      fail reader.mistake(mistake.message)
    }

    rows.get_or_insert(name, []).push(span)
  }

  PortLog { rows, joined_lines: reader.joined_lines }
}

fn read_header(row: [Text]) -> Columns {
  names = row.map(cell => name_key(cell))
  Columns {
    event: column(names, "event"),
    from: column(names, "from"),
    to: column(names, "to"),
    count: row.size,
  }
}

fn column(names: [Text], name: Str) -> Size {
  if names.count(other => other == name) > 1 {
    fail Mistake { message: "two columns are named '{name}'" }
  }

  names.find(name) else fail Mistake {
    message: "the first row has to name the columns event, from and to, and '{name}' is missing",
  }
}

fn read_row(row: [Text], columns: Columns, events: Map<Text, EventKind>) -> (Text, DatedSpan) {
  name = name_key(row[columns.event])
  if name.is_empty() { fail Mistake { message: "this row names no event" } }

  // To skip an unknown event would be to bill for the rain that someone misspelled.
  kind = events.get(name)
    else fail Mistake { message: "'{name}' isn't among the contract's moments or periods" }

  from = read_time(row[columns.from], "from")
  has_end = not row[columns.to].is_blank()
  to = if has_end { read_time(row[columns.to], "to") } else { from }
  match kind {
    :moment => if to != from {
      fail Mistake { message: "'{name}' is a moment, so leave its 'to' empty" }
    }
    :period => {
      if not has_end {
        fail Mistake { message: "'{name}' is a period, so it needs a 'to'" }
      }

      if to < from { fail Mistake { message: "'{name}' ends before it begins" } }
    }
  }

  (name, Span { from, to })
}

fn read_time(cell: Str, column_name: Str) -> Minute {
  calendar.parse(cell.trim()) else fail Mistake {
    message: "'{column_name}' has to be a time such as 2027-02-04 08:30, but is '{cell}'",
  }
}
