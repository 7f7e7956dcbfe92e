fn sample() -> Spacing {
  Spacing {
    rows: [
      Row { until_hours: 0, distance: 9 },
      Row { until_hours: 12.5, distance: 8 },
      Row { until_hours: 48, distance: 3 },
    ],
  }
}

fn wait_at(x: map.Coordinate) -> Duration? {
  sample().wait_between(Point { x: 0, y: 0 }, Point { x, y: 0 })
}

test "a nearer pile waits longer" {
  expect wait_at(9) is none
  expect wait_at(8) == 0s
  expect wait_at(7.999999) == 750m
  expect wait_at(3) == 750m
  expect wait_at(2.999999) == 48h
  expect wait_at(0) == 48h
}

test "active work needs the widest distance" { expect sample().widest() == 9 }

test "the zone shrinks as the concrete ages" {
  expect sample().row_at(-1s)?.distance == 9
  expect sample().row_at(0s)?.distance == 8
  expect sample().row_at(750m - 1us)?.distance == 8
  expect sample().row_at(750m)?.distance == 3
  expect sample().row_at(48h) is none
}
