import ./plan { Design }
import ./samples { at, bored, claimed, noon, poured, with_survey }
import ./spacing { Row, Spacing }

// The samples' table, with this in place of its 8 m.
fn plan_of(positions: [Position], widest: Distance = 8) -> Plan {
  rows: List<Row> = [
    Row { until_hours: 12, distance: widest },
    Row { until_hours: 48, distance: 3 },
  ]

  Plan(Design { spacing: Spacing { rows }, piles: positions.map(position => position.pile) })
}

test "only a planned pile can be moved or removed, even with --relax" {
  work = at("A", 0, each(claimed("red"), bored("red"), poured("red", noon - 1000h)))
  with_survey([work, at("B", 20), at("C", 40)], seen => {
    expect objections(seen, plan_of([at("B", 21), at("A", 0), at("D", 0)]), false).is_empty()
    expect objections(seen, plan_of([at("A", 0.000001)]), true).displaced
      == [Displaced { work, is_moved: true }]
    expect objections(seen, plan_of([at("a", 0)]), true).displaced
      == [Displaced { work, is_moved: false }]
  })
}

test "two claims are compared where they stand, by the new table's widest distance" {
  positions = [at("B", 9, claimed("red")), at("A", 0, claimed("blue")), at("C", 1, bored("green"))]
  pair = (positions[1].pile, positions[0].pile)
  with_survey(positions, seen => {
    expect objections(seen, plan_of(positions, 9), false).is_empty()
    expect objections(seen, plan_of(positions, 9.000001), true).crowded == [pair]
    expect objections(seen, plan_of([at("A", -50)], 10), true).crowded == [pair]
    expect objections(seen, plan_of([at("A", 9), at("B", 9)]), true).crowded.is_empty()
  })
}

test "a narrower table needs --relax" {
  positions = [at("A", 0)]
  with_survey(positions, seen => {
    expect objections(seen, plan_of(positions, 7), false).needs_relax
    expect objections(seen, plan_of(positions, 7), true).is_empty()
  })
}
