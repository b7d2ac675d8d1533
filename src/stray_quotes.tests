import ./apply
import ./log_reader { read }
import ./periods { Span }
import ./port_log { PortLog }
import ./samples { Sample }
import ./statement

const advice = ": remove the stray quote, or put the remark on one line"
const swallows_a_row = "a \" here isn't closed until a later row, which would be lost{advice}"

test "a row isn't lost between two ditto marks" {
  text = each(
    "event,from,to,remarks\nnotice,2027-02-04 08:00,,\"\nnotice,2027-02-04 09:00,,\"\n",
    "event,remarks,from,to\nnotice,\",2027-02-04 08:00,\nnotice,\",2027-02-04 09:00,\n",
    "remarks,event,from,to\r\n\",notice,2027-02-04 08:00,\r\n\",notice,2027-02-04 09:00,\r\n",
  )

  expect read(text) fails Mistake { line: 2, message: swallows_a_row }
}

test "a row isn't lost to a quote after a comma in quotes, before a bad time or in the header" {
  (text, line) = each(
    (
      "place,event,from,to,remarks\n\"Jurong, berth 5\",notice,2027-02-04 08:00,,\"\n"
        + ",notice,2027-02-04 09:00,,\"\n",
      2,
    ),
    ("event,from,to,remarks\nnotice,2027-02-04 08:00,,\"\nnotice,2027-02-04 0900,,\"\n", 2),
    ("event,from,to,\"remarks\nnotice,2027-02-04 09:00,,\"\n", 1),
  )

  expect read(text) fails Mistake(mistake)
    and mistake.line == line
    and mistake.message == swallows_a_row
}

test "a refusal for invalid quotes, or for the cells of joined lines, says what to do" {
  (first, second, complaint) = each(
    ("swell 6\",", ",", "an unquoted cell contains a quote"),
    ("\"heavy\" rain,", ",", "there's text after a cell's closing quote"),
    ("\"heavy,", ",", "a quote isn't closed"),
    ("\",", ",\"", "a row has a different number of cells than the header"),
  )

  row = "notice,2027-02-04 08:00,"
  expect read("event,from,to,remarks,place\n{row},{first}\n{row},{second}\n") fails Mistake(mistake)
    and mistake == Mistake { line: 2, message: "{complaint}{advice}" }
}

test "a remark may have several lines, which count toward a later mistake's line" {
  text =
    "event,from,to,remarks\nnotice,1970-01-01 00:30,,\"by radio,\n1970-01-01 00:40, by mail\"\n"
  expect read(text).rows["notice"] == [Span { from: 30, to: 30 }]
  expect read("{text}\nnotise,1970-01-01 00:50,,\n") fails Mistake { line: 5, .. }
}

test "a time in a remark before 'from' is only refused if the row's own start makes a second" {
  opening = "event,remarks,from,to\nheavy rain,\"stopped,1970-01-01 00:30,1970-01-01 00:40\n"
  times = "1970-01-01 01:00,1970-01-01 02:00"
  expect read("{opening}master informed\",{times}").rows["heavy-rain"].size == 1
  expect read("{opening}heavy rain,swell 6\",{times}") fails Mistake { line: 2, .. }
}

// What someone may type in a column that the program ignores.
table Remark | text: Str {
  empty      | ""
  plain      | "hatches closed"
  comma      | "\"Jurong, berth 5\""
  lines      | "\"stopped:\nholds 1, 2, 3, 4, 5\""
  two_lines  | "\"hatches closed\nmaster informed\""
  time       | "1970-01-01 02:05"
}

type Slip = event | from | to
type PlaceColumn = Int where 0 <= it <= 3
type RemarkColumn = Int where 0 <= it <= 4
type Entries = List<Entry> where it.size <= 4

data Entry { place: Remark, remark: Remark, slip: Slip? }

// The two ignored columns may be anywhere among the others.
data Sheet { place_at: PlaceColumn, remark_at: RemarkColumn, entries: Entries }

fn Sheet.cells(self, take needed: List<Text>, place: Str, remark: Str) -> List<Text> {
  needed.insert(@place_at, place)
  needed.insert(@remark_at, remark)
  needed
}

// Returns each line's cells, as they're typed. The header is first.
fn Sheet.lines(self) -> List<List<Text>> {
  var lines: List<List<Text>> = [@cells(["event", "from", "to"], "place", "remarks")]
  for entry in @entries {
    var needed: List<Text> = ["heavy rain", "1970-01-01 01:00", "1970-01-01 02:00"]
    if entry.slip is some(slip) { needed[Int(slip)] = "0100" }
    lines.push(@cells(needed, entry.place.text, entry.remark.text))
  }

  lines
}

fn read_lines(lines: [List<Text>]) -> PortLog {
  read(lines.map(cells => cells.join(",")).join("\n"))
}

test "every row is read, whatever is in the other columns, unless one has a slip" (sheet: Sheet) {
  if sheet.entries.any(entry => entry.slip is not none) {
    expect read_lines(sheet.lines()) fails Mistake { .. }
  } else {
    rows = read_lines(sheet.lines()).rows
    expect (rows.get("heavy-rain")?.size else 0) == sheet.entries.size
  }
}

test "a quote that runs from any row to a ditto mark in a later one is refused" (sheet: Sheet) {
  lines = sheet.lines()
  for opens in 0..lines.size {
    for closes in opens + 1..lines.size {
      for opening in ["\"", "\"hatches closed"] {
        var typed = copy lines
        typed[opens][sheet.remark_at] = opening
        typed[closes][sheet.remark_at] = "\""
        expect read_lines(typed) fails Mistake { .. }
      }
    }
  }
}

// What may be between a remark's commas.
table Piece | text: Str {
  blank     | ""
  word      | "stopped"
  time      | "1970-01-01 00:40"
}

type RemarkLine = List<Piece> where 1 <= it.size <= 4
type RemarkLines = List<RemarkLine> where 2 <= it.size <= 3

test "the times outside a remark make no difference to whether it's refused" (lines: RemarkLines) {
  remark = lines.map(line => line.map(piece => "{piece.text}").join(",")).join("\n")
  sheet = Sheet { place_at: each(0..=3), remark_at: each(0..=4), entries: [] }
  var verdicts = Set<Bool>()
  for to in ["", "1970-01-01 01:00"] {
    for place in ["Jurong", "1970-01-01 01:05"] {
      row = sheet.cells(["notice", "1970-01-01 01:00", to], place, "\"{remark}\"")
      verdicts.add(read_lines(sheet.lines() + [row]) succeeds)
    }
  }

  expect verdicts.size == 1
}

fn printed_notes(log: PortLog) -> List<Text> {
  contract = Sample { start: "1970-01-01 00:00", stop: "1970-01-01 03:00" }.contract()
  printed = statement.as_text(contract, log, apply.apply(contract, log))
  printed.lines().filter(line => line.starts_with("Note:")).map(line => "{line}")
}

// In any text that's valid CSV, a row goes on to the next line while its quotes are odd in number.
fn notes_due(text: Str) -> List<Text> {
  var notes = List<Text>(), quotes = 0, first = 1
  for at, line in text.lines() {
    quotes += line.count("\"")
    if quotes % 2 == 1 { continue }
    last = at + 1
    if last > first {
      notes.push("Note: lines {first} to {last} of the log were read as one row.")
    }

    first = last + 1
  }

  notes
}

type BlankLines = Int where 0 <= it <= 3

test "wherever two stray quotes are, the log is refused or the lines they join get a note" (
  sheet: Sheet,
  has_crlf: Bool,
  blank_lines: BlankLines,
) {
  lines = sheet.lines()
  line_end = (if has_crlf { "\r\n" } else { "\n" }).repeat(1 + blank_lines)
  for opens in 0..lines.size {
    for closes in opens + 1..lines.size {
      for opening in ["\"", "\"heavy", "\"heavy, hatches closed"] {
        for closing in ["\"", "swell 6\"", "swell, 6\""] {
          var typed = copy lines
          typed[opens][sheet.remark_at] = opening
          typed[closes][sheet.remark_at] = closing
          text = typed.map(cells => cells.join(",")).join(line_end)
          log = read(text) catch _ { continue }
          expect not notes_due(text).is_empty() and printed_notes(log) == notes_due(text)
        }
      }
    }
  }
}

test "any row of several lines gets a note, even the header or one that's blank" {
  (text, lines) = each(
    ("\u{feff}event,from,to,\"master's\nremarks\"\n", "1 to 2"),
    ("\r\n\r\nevent,from,to,\"master's\r\n\r\nremarks\"", "3 to 5"),
    ("event,from,to,remarks\n,,,\"\n\"\n", "2 to 3"),
    ("event,from,to\n\"heavy\nrain\",1970-01-01 01:00,1970-01-01 02:00\n", "2 to 3"),
    ("event,from,to,a,b\nnotice,1970-01-01 01:00,,\"x\ny\",\"x\ry\nz\"\n", "2 to 4"),
  )

  expect printed_notes(read(text)) == ["Note: lines {lines} of the log were read as one row."]
}
