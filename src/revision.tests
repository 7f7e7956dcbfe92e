import ./samples { at, bored, claimed, noon, plan_of, poured, with_survey }

test "only a planned pile can be moved or removed, even with --relax" {
  work = at("A", 0, each(claimed("red"), bored("red"), poured("red", noon - 1000h)))
  with_survey([work, at("B", 20), at("C", 40)], seen => {
    expect objections(seen, plan_of([at("B", 21), at("A", 0), at("D", 0)]), false).is_empty()
    expect objections(seen, plan_of([at("A", 0.000001)]), true).displaced
      == [Displaced { work, is_moved: true }]
    expect objections(seen, plan_of([at("a", 0)]), true).displaced
      == [Displaced { work, is_moved: false }]
  })
}

test "two claims are compared where they stand, by the new table's widest distance" {
  positions = [at("B", 9, claimed("red")), at("A", 0, claimed("blue")), at("C", 1, bored("green"))]
  pair = (positions[1], positions[0])
  with_survey(positions, seen => {
    expect objections(seen, plan_of(positions, 9), false).is_empty()
    expect objections(seen, plan_of(positions, 9.000001), true).crowded == [pair]
    expect objections(seen, plan_of([at("A", -50)], 10), true).crowded == [pair]
    expect objections(seen, plan_of([at("A", 9), at("B", 9)]), true).crowded.is_empty()
  })
}

test "a narrower table needs --relax" {
  positions = [at("A", 0)]
  with_survey(positions, seen => {
    expect objections(seen, plan_of(positions, 7), false).needs_relax
    expect objections(seen, plan_of(positions, 7), true).is_empty()
  })
}

test "work keeps its state on a plan with another order and other squares" {
  positions = [
    at("A", 0, claimed("red")),
    at("B", 9, poured("blue", noon - 1us)),
    at("C", -30, bored("green")),
    at("D", 40),
  ]

  next = [at("D", 1), positions[2], at("E", 9), positions[1], positions[0]]
  plan = plan_of(next, each(3, 8, 100))
  with_survey(positions, seen => { expect seen.carried_to(plan).positions() == next })
}
