// Places on the site's map, and the squares that it's divided into.
//
// Lengths are exact decimals and are compared as squares, so rounding never decides whether a pile
// is too near.
import json { Json }

pub type Meters = Decimal(6)

// These ranges hold any survey grid on Earth, and keep a squared distance within an i128.
pub type Coordinate = Meters where -1_000_000_000 <= it <= 1_000_000_000
pub type Distance = Meters where 0 < it <= 1_000_000_000, "must be above 0 and at most a billion"

pub data Point { x: Coordinate, y: Coordinate }
pub Point is Json

// In square micrometers.
pub fn squared_distance(a: Point, b: Point) -> i128 {
  east = i128(a.x.units - b.x.units)
  north = i128(a.y.units - b.y.units)
  east * east + north * north
}

// What claims mean by "too near". Two points exactly `limit` apart are far enough.
pub spec fn are_closer(a: Point, b: Point, limit: Distance) -> Bool {
  east = a.x.units - b.x.units
  north = a.y.units - b.y.units
  east * east + north * north < limit.units * limit.units
}

pub fn Point.is_closer(self, other: Point, limit: Distance) -> Bool {
  claim result == are_closer(self, other, limit)

  squared_distance(self, other) < i128(limit.units) * i128(limit.units)
}

// A square includes its west and south edges.
pub data Square { column: Int, row: Int }

pub fn Point.square(self, side: Distance) -> Square {
  Square { column: @x.units.floor_div(side.units), row: @y.units.floor_div(side.units) }
}

// Returns the point's square and the eight around it. Any two calls list the squares that they
// share in the same order, so commands that lock them in this order can't deadlock.
pub fn Point.squares_around(self, side: Distance) -> [Square; 9] {
  claim every other: Point {
    if are_closer(self, other, side) { result.has(other.square(side)) }
  } by {
    near_points_have_near_squares(self, other, side)
  }

  claim every i in 1..9 {
    (result[i - 1].column, result[i - 1].row) < (result[i].column, result[i].row)
  }

  Square { column, row } = @square(side)
  [
    Square { column: column - 1, row: row - 1 },
    Square { column: column - 1, row },
    Square { column: column - 1, row: row + 1 },
    Square { column, row: row - 1 },
    Square { column, row },
    Square { column, row: row + 1 },
    Square { column: column + 1, row: row - 1 },
    Square { column: column + 1, row },
    Square { column: column + 1, row: row + 1 },
  ]
}

proof fn near_points_have_near_squares(a: Point, b: Point, side: Distance) {
  claim if are_closer(a, b, side) { -1 <= a.square(side).column - b.square(side).column <= 1 }
  claim if are_closer(a, b, side) { -1 <= a.square(side).row - b.square(side).row <= 1 }

  prove if are_closer(a, b, side) { -side.units < a.x.units - b.x.units < side.units }
  prove if are_closer(a, b, side) { -side.units < a.y.units - b.y.units < side.units }
}
