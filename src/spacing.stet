// The engineer's table of how far to keep from concrete of each age.
import json { Json }
import ./map { Distance, Point, are_closer }

pub type DecimalHours = Decimal(2)
pub type Hours = DecimalHours where 0 <= it <= 1_000_000, "must be from 0 to a million"

// Keep `distance` from a pile, from when it's claimed until this long after its pour has ended. So
// a row of 0 hours is about active work alone.
pub data Row { until_hours: Hours, distance: Distance }

pub fn Row.wait(self) -> Duration {
  claim result.micros() * 100 == @until_hours.units * 3_600_000_000

  Duration.from_seconds(@until_hours.units * 36)
}

pub data Spacing { rows: List<Row> } where rows.size > 0, "the table has no rows"
pub Spacing is Json

// The distance to keep from active work. It's the widest of all the rows, since a hole may be
// filled with fresh concrete at any moment while its neighbor is still being bored.
pub fn Spacing.widest(self) -> Distance {
  claim every row in @rows { row.distance <= result }
  claim any row in @rows { row.distance == result }

  row = @rows.max_by(row => row.distance) else panic("a table has a row")
  row.distance
}

// Returns how long after a pour at one point drilling may start at the other, or none if the two
// are too far apart to matter to each other.
pub fn Spacing.wait_between(self, a: Point, b: Point) -> Duration? {
  claim every row in @rows {
    if are_closer(a, b, row.distance) { result is some(wait) and row.wait() <= wait }
  }

  claim if result is some(wait) {
    any row in @rows { are_closer(a, b, row.distance) and row.wait() == wait }
  }

  var longest: Duration? = none
  for row in @rows {
    if a.is_closer(b, row.distance) { longest = max(row.wait(), longest else 0s) }
  }

  longest
}

// Returns the row that sets the zone around concrete of this age, or none once it has hardened.
pub fn Spacing.row_at(self, age: Duration) -> Row? {
  claim if result is some(found) { @rows.has(found) and age < found.wait() }

  // No row that still applies is wider, or as wide for longer.
  claim every row in @rows {
    if age < row.wait() {
      result is some(found)
        and row.distance <= found.distance
        and if row.distance == found.distance { row.wait() <= found.wait() }
    }
  }

  @rows.filter(row => age < row.wait()).max_by(row => (row.distance, row.until_hours))
}

// A row that another row covers adds nothing, so a table can lose one and be just as strict.
pub fn Spacing.is_less_strict(self, than: Spacing) -> Bool {
  than.rows.any(was => {
    not @rows.any(row => row.until_hours >= was.until_hours and row.distance >= was.distance)
  })
}
