// Splits a log into rows, and sees that none is lost to a quote without a refusal or a note.
//
// A remark in quotes may have several lines. But to CSV, a stray quote in each of two rows is also
// one cell in quotes, which swallows all that's between them. So every row of several lines is
// recorded for a note, and one that shows signs of having swallowed another is refused.
import csv
import ./calendar
import ./mistake { Mistake }
import ./port_log { Lines }

pub type RowReader {
  input: csv.Reader,
  line_breaks: Int = 0,                         // How many are inside the current row.
  pub readonly joined_lines: List<Lines> = [],  // Each row of several lines so far.
}

// A reader that knows the headings would refuse two of the same, even among those we ignore.
pub fn RowReader.new(text: Str) -> RowReader { RowReader { input: csv.reader(text, ',') } }

pub fn RowReader.row(self) -> [Text] { @input.row }

pub fn RowReader.mistake(self, take message: Text) -> Mistake {
  Mistake { line: @input.line, message }
}

// Goes on to the next row, and returns false if there's none.
pub fn RowReader.next(edit self) -> Bool {
  has_row = @input.next() catch csv.ParseError(e) { fail invalid_csv(e) }
  if not has_row { return false }

  @line_breaks = @row().sum(cell => cell.count("\n"))
  if @line_breaks > 0 {
    @joined_lines.push(Lines { first: @input.line, last: @input.line + @line_breaks })
  }

  true
}

// Refuses the current row unless it has the header's size, and seems to hold no other row.
pub fn RowReader.refuse_broken_row(self, size: Size, from_column: Size) {
  if @row().size != size {
    problem = "a row has a different number of cells than the header"
    fail @mistake(if @line_breaks > 0 { with_advice(problem) } else { problem })
  }

  if @line_breaks == 0 { return }
  for at, cell in @row() {
    if not cell.has('\n') { continue }

    unquoted = Unquoted.new(cell, at)
    if unquoted.has_ditto_mark(size) or unquoted.has_another_start(@row(), from_column) {
      fail @mistake(with_advice("a \" here isn't closed until a later row, which would be lost"))
    }
  }
}

fn invalid_csv(error: csv.ParseError) -> Mistake {
  problem = "{error.kind.message()}"
  is_about_a_quote = error.kind is :bare_quote | :text_after_quote | :unclosed_quote
  Mistake {
    line: error.line,
    message: if is_about_a_quote { with_advice(problem) } else { problem },
  }
}

fn with_advice(problem: Str) -> Text {
  "{problem}: remove the stray quote, or put the remark on one line"
}

// The cells that a cell of several lines would make if its quotes were plain text. Its first line
// would carry on its row from `column`, and each later line would begin a row of its own.
type Unquoted { column: Size, lines: List<List<Str>> }

fn Unquoted.new(cell: Str, column: Size) -> Unquoted {
  Unquoted { column, lines: cell.split('\n').map(line => line.split(',').list()) }
}

fn Unquoted.last_line(self) -> [Str] { @lines[@lines.size - 1] }

// If so, the cells that follow the closing quote stay in their columns.
fn Unquoted.ends_in_its_column(self) -> Bool { @last_line().size == @column + 1 }

// The first sign: the first and last lines make whole rows, and a quote is alone in its cell. This
// goes by the shape alone, since the lost row's times may be mistyped.
fn Unquoted.has_ditto_mark(self, row_size: Size) -> Bool {
  makes_whole_rows = @column + @lines[0].size == row_size and @ends_in_its_column()
  makes_whole_rows and (@lines[0][0].is_blank() or @last_line()[@column].is_blank())
}

// The second sign: a time inside the quotes falls in the `from` column, as a lost row's would. But
// if the row's own `from` wouldn't stay there, one such time only takes its place.
fn Unquoted.has_another_start(self, row: [Text], from_column: Size) -> Bool {
  keeps_own_start = from_column < @column or (from_column > @column and @ends_in_its_column())
  allowed = if not keeps_own_start and is_time(row[from_column]) { 1 } else { 0 }
  @times_in(from_column) > allowed
}

fn Unquoted.times_in(self, column: Size) -> Int {
  var times = 0
  for at, cells in @lines {
    first_column = if at == 0 { @column } else { 0 }
    if cells.get(column - first_column) is some(cell) and is_time(cell) { times += 1 }
  }

  times
}

fn is_time(cell: Str) -> Bool { calendar.parse(cell.trim()) is not none }
