import ./piles { Pile, Pour, Work }
import ./spacing { Row }

const noon = Moment.from_seconds(1_800_014_400)
const origin = Point { x: 0, y: 0 }

const table_of_two = Spacing {
  rows: [Row { until_hours: 12, distance: 8 }, Row { until_hours: 48, distance: 3 }],
}

fn east(x: map.Coordinate, state: State) -> Position {
  Position { pile: Pile { name: "P", center: Point { x, y: 0 } }, state }
}

fn poured(ended: Moment) -> State { :poured(Pour { rig: "a", ended }) }

fn opens(others: [Position], now: Moment) -> Moment? {
  opening(obstacles(table_of_two, others, origin, now), now)
}

test "planned piles are in nobody's way" { expect opens([east(1, :planned)], noon) == noon }

test "active work is in the way however old it is" {
  work = Work { rig: "a", since: noon }
  state: State = each(State.claimed(work), State.bored(work))
  expect opens([east(7.9, state)], noon + 24h * 36_500) is none
  expect opens([east(8, state)], noon) == noon
}

test "the wait runs from the end of the pour, and ends on the dot" {
  fresh = [east(5, poured(noon))]
  expect opens(fresh, noon + 3h) == noon + 12h
  expect obstacles(table_of_two, fresh, origin, noon + 12h - 1us).size == 1
  expect obstacles(table_of_two, fresh, origin, noon + 12h).is_empty()
}

test "the opening is set by the pour that hardens last" {
  expect opens([east(5, poured(noon)), east(-2, poured(noon - 30h))], noon) == noon + 18h
}

test "a clock that has been set back doesn't shorten a wait" {
  expect opens([east(5, poured(noon))], noon - 100h) == noon + 12h
}

test "two pours clash if they're too near in both place and time, in either order" {
  order = each(1, -1)
  first = east(0, poured(noon))
  waits: [(map.Coordinate, Duration)] = [(7.999999, 12h), (3, 12h), (2.999999, 48h), (0, 48h)]
  for (x, wait) in waits {
    expect pours_clash(table_of_two, first, east(x, poured(noon + (wait - 1us) * order)))
    expect not pours_clash(table_of_two, first, east(x, poured(noon + wait * order)))
  }

  expect not pours_clash(table_of_two, first, east(8, poured(noon)))
}

test "a row of 0 hours is never broken by two pours, even if they end together" {
  spacing = Spacing { rows: [Row { until_hours: 0, distance: 8 }] }
  expect not pours_clash(spacing, east(0, poured(noon)), east(1, poured(noon)))
}

test "a zone lasts as long as the last row of its width" {
  spacing = Spacing {
    rows: [
      Row { until_hours: 1, distance: 8 },
      Row { until_hours: 12, distance: 8 },
      Row { until_hours: 48, distance: 3 },
    ],
  }

  pour = east(0, poured(noon))
  expect zone(spacing, pour, noon) == Zone { radius: 8, until: noon + 12h }
  expect zone(spacing, pour, noon + 12h) == Zone { radius: 3, until: noon + 48h }
  expect zone(spacing, pour, noon + 48h) is none
  expect zone(spacing, east(0, :planned), noon) is none
}
