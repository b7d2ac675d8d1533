// Splits a log into rows, and sees that none is lost to a quote without a refusal or a note.
//
// A remark in quotes may have several lines. But to CSV, a stray quote in each of two rows is also
// one cell in quotes, which swallows all that's between them. So every row of several lines is
// recorded for a note, and one that shows signs of having swallowed another is refused.
import csv
import ./calendar
import ./mistake { Mistake }
import ./port_log { Lines }

pub type RowReader {
  input: csv.Reader,
  line_breaks: Int = 0,                         // How many are inside the current row.
  pub readonly joined_lines: List<Lines> = [],  // Each row of several lines so far.
}

// A reader that knows the headings would refuse two of the same, even among those we ignore.
pub fn RowReader.new(text: Str) -> RowReader { RowReader { input: csv.reader(text, ',') } }

pub fn RowReader.row(self) -> [Text] { @input.row }

pub fn RowReader.mistake(self, take message: Text) -> Mistake {
  Mistake { line: @input.line, message }
}

// Goes on to the next row, and returns false if there's none.
pub fn RowReader.next(edit self) -> Bool {
  has_row = @input.next() catch csv.ParseError(e) { fail invalid_csv(e) }
  if not has_row { return false }

  @line_breaks = @row().sum(cell => cell.count("\n"))
  if @line_breaks > 0 {
    @joined_lines.push(Lines { first: @input.line, last: @input.line + @line_breaks })
  }

  true
}

// Refuses the current row unless it has the header's size, and seems to hold no other row.
pub fn RowReader.refuse_broken_row(self, size: Size, from_column: Size) {
  if @row().size != size {
    problem = "a row has a different number of cells than the header"
    fail @mistake(if @line_breaks > 0 { with_advice(problem) } else { problem })
  }

  if @line_breaks == 0 { return }
  for at, cell in @row() {
    if cell.has('\n') and holds_other_rows(@row(), at, from_column) {
      fail @mistake(with_advice("a \" here isn't closed until a later row, which would be lost"))
    }
  }
}

fn invalid_csv(error: csv.ParseError) -> Mistake {
  problem = "{error.kind.message()}"
  is_about_a_quote = error.kind is :bare_quote | :text_after_quote | :unclosed_quote
  Mistake {
    line: error.line,
    message: if is_about_a_quote { with_advice(problem) } else { problem },
  }
}

fn with_advice(problem: Str) -> Text {
  "{problem}: remove the stray quote, or put the remark on one line"
}

// Looks at the rows that a cell of several lines would make if its quotes were plain text.
fn holds_other_rows(row: [Text], at: Size, from_column: Size) -> Bool {
  // The row's own start is still one if it stays in its column. No other time outside the quotes
  // can be a row's start, even if it lands there.
  var outside: List<Text> = List.filled(row.size, "")
  outside[from_column] = row[from_column]

  var lines = row[at].split('\n').map(line => line.split(',').map(cell => "{cell}"))
  last = lines.size - 1
  lines[0] = outside[..at] + copy lines[0]
  lines[last].extend(outside[at + 1..])

  // This goes by the shape alone, since the lost row's times may be mistyped.
  ends = [lines[0], lines[last]]
  has_ditto = ends.all(cells => cells.size == row.size) and ends.any(cells => cells[at].is_blank())
  own_times = if has_time(row, from_column) { 1 } else { 0 }
  has_ditto or lines.count(cells => has_time(cells, from_column)) > own_times
}

fn has_time(row: [Text], from_column: Size) -> Bool {
  row.get(from_column) is some(cell) and calendar.parse(cell.trim()) is not none
}
