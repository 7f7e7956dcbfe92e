// Reads the engineer's two CSV files.
import csv
import unicode
import ./map { Coordinate, Distance, Point }
import ./piles { Name, Pile }
import ./spacing { Hours, Row, Spacing }

pub data BadSheet { reason: Text }

// A crew has to type the name that it sees. This isn't part of Name, since a site that already has
// such a pile has to stay readable.
type PileName = Name where has_visible_ends(it), "can't begin or end with an invisible character"

fn has_visible_ends(name: Str) -> Bool {
  name == unicode.trim_where(name, char => char.is_space() or unicode.is_default_ignorable(char))
}

data PileLine { name: PileName, x: Coordinate, y: Coordinate }
PileLine is csv.Csv

data SpacingLine { until_hours: Hours, distance_m: Distance }
SpacingLine is csv.Csv

// Whether the row that begins on this line has a line break in a field. Any other mistake is left
// for the reader of the whole file to find.
fn has_line_break(line: Str) -> Bool {
  rows = csv.rows(line, ',') catch e { return e.kind is :unclosed_quote }
  rows.any(row => row.any(field => field.has('\r')))
}

fn read_lines<T: csv.Csv + Owned>(text: Str) -> List<T> {
  // CSV lets a quoted field run over several lines, so two stray quotes would hide the rows
  // between.
  if text.lines().find_where(has_line_break) is some(at) {
    advice = "Keep each row on one line, and use no quote as a ditto mark"
    fail BadSheet {
      reason: "the row that begins on line {at + 1} has a line break in a field. {advice}",
    }
  }

  lines = csv.decode<T>(text, ',', csv.RecordOptions { trim_cells: true }) catch e {
    fail BadSheet { reason: "{e}" }
  }

  if lines.is_empty() { fail BadSheet { reason: "it has no rows" } }
  lines
}

pub fn read_piles(text: Str) -> List<Pile> {
  read_lines<PileLine>(text)
    .map(line => Pile { name: line.name, center: Point { x: line.x, y: line.y } })
}

// The rules would work with rows in any order. But a zone that grows with age is a slip in typing,
// and the value that was meant may be the stricter one.
pub fn read_spacing(text: Str) -> Spacing {
  rows = read_lines<SpacingLine>(text)
    .map(line => Row { until_hours: line.until_hours, distance: line.distance_m })
  for i in 1..rows.size {
    if rows[i].until_hours <= rows[i - 1].until_hours {
      fail BadSheet { reason: "row {i + 1} has to have more hours than the row above it" }
    }

    if rows[i].distance > rows[i - 1].distance {
      fail BadSheet { reason: "row {i + 1} can't have a wider distance than the row above it" }
    }
  }

  Spacing { rows }
}
