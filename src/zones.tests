import ./samples { active_only_table, at, bored, claimed, noon, poured, usual_table }
import ./spacing { Row }

const origin = Point { x: 0, y: 0 }

fn opens(others: [Position], now: Moment) -> Moment? {
  opening(obstacles(usual_table, others, origin, now), now)
}

test "planned piles are in nobody's way" { expect opens([at("B", 1, :planned)], noon) == noon }

test "active work is in the way however old it is" {
  state = each(claimed("red"), bored("red"))
  expect opens([at("B", 7.9, state)], noon + 24h * 36_500) is none
  expect opens([at("B", 8, state)], noon) == noon
}

test "the wait runs from the end of the pour, and ends on the dot" {
  fresh = [at("B", 5, poured("red", noon))]
  expect opens(fresh, noon + 3h) == noon + 12h
  expect obstacles(usual_table, fresh, origin, noon + 12h - 1us).size == 1
  expect obstacles(usual_table, fresh, origin, noon + 12h).is_empty()
}

test "the opening is set by the pour that hardens last" {
  expect opens([at("B", 5, poured("red", noon)), at("C", -2, poured("red", noon - 30h))], noon)
    == noon + 18h
}

test "a clock that has been set back doesn't shorten a wait" {
  expect opens([at("B", 5, poured("red", noon))], noon - 100h) == noon + 12h
}

test "two pours clash if they're too near in both place and time, in either order" {
  order = each(1, -1)
  first = at("A", 0, poured("red", noon))
  waits: [(map.Coordinate, Duration)] = [(7.999999, 12h), (3, 12h), (2.999999, 48h), (0, 48h)]
  for (x, wait) in waits {
    expect pours_clash(usual_table, first, at("B", x, poured("red", noon + (wait - 1us) * order)))
    expect not pours_clash(usual_table, first, at("B", x, poured("red", noon + wait * order)))
  }

  expect not pours_clash(usual_table, first, at("B", 8, poured("red", noon)))
}

test "a row of 0 hours is never broken by two pours, even if they end together" {
  expect not pours_clash(
    active_only_table,
    at("A", 0, poured("red", noon)),
    at("B", 1, poured("red", noon)),
  )
}

test "a zone lasts as long as the last row of its width" {
  spacing = Spacing {
    rows: [
      Row { until_hours: 1, distance: 8 },
      Row { until_hours: 12, distance: 8 },
      Row { until_hours: 48, distance: 3 },
    ],
  }

  pour = at("A", 0, poured("red", noon))
  expect zone(spacing, pour, noon) == Zone { radius: 8, until: noon + 12h }
  expect zone(spacing, pour, noon + 12h) == Zone { radius: 3, until: noon + 48h }
  expect zone(spacing, pour, noon + 48h) is none
  expect zone(spacing, at("A", 0, :planned), noon) is none
}
