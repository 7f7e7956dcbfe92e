test "a point exactly at the limit is far enough" {
  origin = Point { x: 0, y: 0 }
  expect not origin.is_closer(Point { x: 3, y: -4 }, 5)
  expect origin.is_closer(Point { x: 3, y: -3.999999 }, 5)
}

test "opposite corners of the map can be compared" {
  south_west = Point { x: -1_000_000_000, y: -1_000_000_000 }
  expect not south_west.is_closer(Point { x: 1_000_000_000, y: 1_000_000_000 }, 1_000_000_000)
}

test "squares are the same size on both sides of zero" {
  expect Point { x: 0, y: 7.999999 }.square(8) == Square { column: 0, row: 0 }
  expect Point { x: -0.000001, y: 8 }.square(8) == Square { column: -1, row: 1 }
  expect Point { x: -8, y: -8.000001 }.square(8) == Square { column: -1, row: -2 }
}

test "the squares around a point reach across a corner" {
  around = Point { x: 7.9, y: 7.9 }.squares_around(8)
  expect around.has(Point { x: 8.1, y: 8.1 }.square(8))
  expect around[0] == Square { column: -1, row: -1 } and around[4] == Square { column: 0, row: 0 }
}
