fn sample() -> Spacing {
  Spacing {
    rows: [
      Row { until_hours: 0, distance: 9 },
      Row { until_hours: 12.5, distance: 8 },
      Row { until_hours: 48, distance: 3 },
    ],
  }
}

fn wait_at(x: map.Coordinate) -> Duration? {
  sample().wait_between(Point { x: 0, y: 0 }, Point { x, y: 0 })
}

test "a nearer pile waits longer" {
  expect wait_at(9) is none
  expect wait_at(8) == 0s
  expect wait_at(7.999999) == 750m
  expect wait_at(3) == 750m
  expect wait_at(2.999999) == 48h
  expect wait_at(0) == 48h
}

test "active work needs the widest distance" { expect sample().widest() == 9 }

test "the zone shrinks as the concrete ages" {
  expect sample().row_at(-1s)?.distance == 9
  expect sample().row_at(0s)?.distance == 8
  expect sample().row_at(750m - 1us)?.distance == 8
  expect sample().row_at(750m)?.distance == 3
  expect sample().row_at(48h) is none
}

fn table_of(rows: [(Hours, Distance)]) -> Spacing {
  Spacing { rows: rows.map(((until_hours, distance)) => Row { until_hours, distance }) }
}

test "a table is less strict unless each old row is covered by one new row" {
  was = table_of([(12, 8), (48, 5)])
  expect not was.is_less_strict(was)
  expect not table_of([(48, 8)]).is_less_strict(was)
  expect not table_of([(0, 9), (12, 8), (24, 6), (48, 5), (99, 1)]).is_less_strict(was)
  expect table_of([(12, 8.5), (47.99, 5)]).is_less_strict(was)
  expect table_of([(12, 7.999999), (96, 5)]).is_less_strict(was)
  expect table_of([(11, 20), (1000, 7)]).is_less_strict(was)
  expect table_of([(12, 8)]).is_less_strict(was)
}
