fn piles_problem(text: Str) -> Text {
  _ = read_piles(text) catch e { return e.reason }
  "none"
}

fn spacing_problem(rows: Str) -> Text {
  _ = read_spacing("until_hours,distance_m\n{rows}") catch e { return e.reason }
  "none"
}

test "a spreadsheet's export is read, whatever other columns it has" {
  expect read_piles("\u{feff}y, name, depth, x\r\n5712345.6789, Pier 3/A, 40, -0.5\r\n")
    == [Pile { name: "Pier 3/A", center: Point { x: -0.5, y: 5712345.6789 } }]
}

test "a pile list with a mistake is refused" {
  expect piles_problem("name,x,y\n") == "it has no rows"
  expect piles_problem("name,x\nA,1\n").contains("y")
  expect piles_problem("name,x,y\nA,0,0\nB,1,\n").contains("line 3")
  expect piles_problem("name,x,y\nA,1,5,2,5\n").contains("line 2")
  expect piles_problem("name,x,y\nA,1000000000.1,0\n").contains("line 2")
  expect piles_problem("name,x,y\nA,0.0000001,0\n").contains("line 2")
  expect piles_problem("name,x,y\n,0,0\n").contains("blank")
  expect piles_problem("name,x,y\n\"A\nB\",0,0\n").contains("line 2 has a line break")
  expect piles_problem("name,x,y\nA\u{1b}B,0,0\n").contains("control characters")
}

test "a pile's name can't begin or end with something that nobody sees" {
  unseen = each("\u{a0}", "\u{2009}", "\u{3000}", "\u{ad}", "\u{200b}", "\u{feff}")
  name = each("W1{unseen}", "{unseen}W1", "{unseen}")
  expect piles_problem("name,x,y\nW1,0,0\n{name},0,0\n").contains("line 3")
  expect piles_problem("name,x,y\nSüd{unseen}1,0,0\n") == "none"
}

test "a table is read in hours and meters" {
  expect read_spacing("until_hours,distance_m\n0,9\n1.5,9\n48,2.75\n").rows == [
    Row { until_hours: 0, distance: 9 },
    Row { until_hours: 1.5, distance: 9 },
    Row { until_hours: 48, distance: 2.75 },
  ]
}

test "a table with a mistake is refused" {
  expect spacing_problem("") == "it has no rows"
  expect spacing_problem("12,8\n12,3") == "row 2 has to have more hours than the row above it"
  expect spacing_problem("12,3\n48,8") == "row 2 can't have a wider distance than the row above it"
  expect spacing_problem("1,8\n12,3\n48,5").starts_with("row 3 can't have a wider distance")
  expect spacing_problem("1,8\n48,5\n12,3").starts_with("row 3 has to have more hours")
  expect spacing_problem("0.001,8").contains("line 2")
  expect spacing_problem("-1,8").contains("from 0 to a million")
  expect spacing_problem("12,0").contains("above 0")
}

// What people put in a column of notes. Each is written as it stands, on its row's line.
table Note     | cell: Str          | is_one_field: Bool {
  blank        | ""                 | true
  plain        | "soft clay"        | true
  quoted       | `"soft, wet clay"` | true
  quoted_ditto | `""""`             | true
  hash         | "# see above"      | true
  ditto        | `"`                | false
  opening      | `"as above`        | false
  closing      | `casing of 30"`    | false
  with_comma   | "soft, wet clay"   | false
  with_return  | "\"soft\rclay\""   | false
}

data NotedLine { note: Note, ends_in_crlf: Bool, has_gap_below: Bool }

// The first line is the header, whose note is that column's name. Row n has the cells `row(n)`.
fn noted_sheet(header: Str, lines: [NotedLine], is_note_first: Bool, row: fn(Int) -> Text) -> Text {
  var text = ""
  for at, line in lines {
    cells: Text = if at == 0 { header } else { row(at) }
    text.add(if is_note_first { "{line.note.cell},{cells}" } else { "{cells},{line.note.cell}" })
    ending = if line.ends_in_crlf { "\r\n" } else { "\n" }
    text.add(ending.repeat(if line.has_gap_below { 2 } else { 1 }))
  }

  text
}

test "whatever its notes, a file's rows are all used or it's refused" (
  lines: [NotedLine; 4],
  is_note_first: Bool,
) {
  piles = noted_sheet("name,x,y", lines, is_note_first, row => "P{row},{row},0")
  spacing = noted_sheet("until_hours,distance_m", lines, is_note_first, row => "{row},5")
  names = read_piles(piles).map(pile => "{pile.name}") catch _ { [] }
  waits = read_spacing(spacing).rows.map(row => row.wait()) catch _ { [] }
  expect names.is_empty() or names == ["P1", "P2", "P3"]
  expect waits.is_empty() or waits == [1h, 2h, 3h]
  if lines.all(line => line.note.is_one_field) { expect names.size == 3 and waits.size == 3 }
}

test "a line break is refused by the line on which its row begins, whatever follows" {
  first = each(Note.ditto, Note.opening, Note.with_return)
  notes = [Note.plain, Note.quoted, first, each(Note.all)]
  ends_in_crlf = each(false, true)
  lines = notes.map(note => NotedLine { note, ends_in_crlf, has_gap_below: true })
  sheet = noted_sheet("name,x,y", lines, each(false, true), row => "P{row},{row},0")
  expect piles_problem(sheet).starts_with("the row that begins on line 5 has a line break")
}

test "a row that has only a note is refused, and one with nothing is passed over" {
  expect piles_problem("name,x,y,note\nA,0,0,\n,,,as above\n").contains("line 3")
  expect piles_problem("name,x,y,note\nA,0,0,\n,,,\n") == "none"
}
