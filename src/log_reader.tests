pub fn read(text: Str) -> PortLog {
  parse(text, Map.of_pairs([("notice", EventKind.moment), ("heavy-rain", EventKind.period)]))
}

test "a log is read as a spreadsheet saves it" {
  log = read(
    "\u{feff}Remarks,Event,From,To\r\n"
      + "\"hatches, closed\",Heavy rain,1970-01-01 03:00,1970-01-01 04:00\r\n"
      + ",,,\r\n"
      + ",NOTICE, 1970-01-01 00:30 ,\r\n"
      + ",heavy_rain,1970-01-01 01:00,1970-01-01 24:00\r\n"
  )

  expect log.rows["heavy-rain"] == [Span { from: 180, to: 240 }, Span { from: 60, to: 1440 }]
  expect log.extent("heavy-rain") == Span { from: 60, to: 1440 }
  expect log.extent("notice") == Span { from: 30, to: 30 }
  expect log.extent("loading") is none
}

// Returns the complaint about a log's only row.
fn complaint_about(row: Str) -> Text {
  _ = read("event,from,to\n{row}\n") catch mistake {
    expect mistake.line == 2
    return mistake.message
  }

  "no complaint"
}

expect complaint_about("hevy rain,2027-02-04 08:00,2027-02-04 09:00")
  == "'hevy-rain' isn't among the contract's moments or periods"

expect complaint_about(",2027-02-04 08:00,") == "this row names no event"

expect complaint_about("heavy rain,2027-02-04 08:00,")
  == "'heavy-rain' is a period, so it needs a 'to'"

expect complaint_about("heavy rain,2027-02-04 08:00,2027-02-04 07:59")
  == "'heavy-rain' ends before it begins"

expect complaint_about("notice,2027-02-04 08:00,2027-02-04 09:00")
  == "'notice' is a moment, so leave its 'to' empty"

expect complaint_about("notice,2027-02-04 08:00,2027-02-04 07:00")
  == "'notice' is a moment, so leave its 'to' empty"

expect complaint_about("notice,4/2/2027 8:00,")
  == "'from' has to be a time such as 2027-02-04 08:30, but is '4/2/2027 8:00'"

expect complaint_about("notice,2027-02-04 08:00,,extra") != "no complaint"
expect read("event,start,end\n") fails Mistake { line: 1, .. }
expect read("") fails Mistake { line: 1, .. }

test "a slip in any cell of any row is refused with its line" {
  var rows: List<List<Text>> = [
    ["heavy rain", "2027-02-04 08:00", "2027-02-04 09:00"],
    ["notice", "2027-02-04 08:00", ""],
    ["heavy rain", "2027-02-04 10:00", "2027-02-04 24:00"],
  ]

  (row, cell) = (each(0..3), each(0..3))
  rows[row][cell] = each("{rows[row][cell]}x", "#{rows[row][cell]}", "2027-02-30 08:00", "09:00")
  text = rows.map(cells => cells.join(",")).join("\n")
  expect read("event,from,to\n{text}") fails Mistake(mistake) and mistake.line == row + 2
}

test "two columns that are ignored may have the same heading" {
  log = read("event,from,Remarks,to,Remarks\nnotice,1970-01-01 00:30,by radio,,by mail\n")
  expect log.rows["notice"] == [Span { from: 30, to: 30 }]
}

expect read("\n\nevent,start,end\n") fails Mistake { line: 3, .. }

test "only a heading that's needed has to be unique, wherever the header is" {
  headings = ["", " ", "Remarks", "remarks", "Event", "from", " TO "]
  (first, second, blank_lines) = (each(headings), each(headings), each(0..3))
  text = "\n".repeat(blank_lines) + "{first},event,from,to,{second}\n,notice,1970-01-01 00:30,,\n"
  if [first, second].any(heading => heading is "Event" | "from" | " TO ") {
    expect read(text) fails Mistake(mistake) and mistake.line == blank_lines + 1
  } else {
    expect read(text).rows["notice"] == [Span { from: 30, to: 30 }]
  }
}

expect complaint_about("notice,2027-02-04 08:00")
  == "a row has a different number of cells than the header"

test "a row with more or fewer cells than the header is refused" {
  row = each("notice,1970-01-01 00:30", "notice,1970-01-01 00:30,", "notice,1970-01-01 00:30,,,")
  expect read("event,from,to,remarks\n{row}\n") fails Mistake { line: 2, .. }
}
