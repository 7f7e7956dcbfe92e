import ./map
import ./samples { at, bored, claimed, noon, plan_of, poured, with_survey }

test "a printed time is never early" {
  expect time_text(noon) == "2027-01-15T12:00:00Z"
  expect time_text(noon + 1us) == "2027-01-15T12:00:01Z"
}

test "a claim gives the pile's exact place" {
  pile = Pile { name: "A", center: map.Point { x: -512000.000001, y: -5712340.5 } }
  expect reply_text(:granted(pile), "red")
    == "claimed A for red at x -512000.000001 m, y -5712340.5 m\n"
}

test "the status shows each pile's zone, or what it's waiting for" {
  positions = [
    at("A", 0, poured("red", noon - 1h)),
    at("B", 7),
    at("C", 9, poured("red", noon - 20h)),
    at("D", 20, poured("red", noon - 48h)),
    at("E", 21),
    at("F", 40, claimed("red")),
    at("G", 47),
    at("H", 54, bored("blue")),
    at("I", -7, bored("green")),
  ]

  with_survey(positions, survey => {
    expect status_table(survey).lines() == [
      "A  poured by red, ended 2027-01-15T11:00:00Z  keep 8 m clear until 2027-01-15T23:00:00Z",
      "B  planned                                    opens 2027-01-16T16:00:00Z (A, C)",
      "C  poured by red, ended 2027-01-14T16:00:00Z  keep 3 m clear until 2027-01-16T16:00:00Z",
      "D  poured by red, ended 2027-01-13T12:00:00Z  hardened",
      "E  planned                                    clear",
      "F  claimed by red                             keep 8 m clear, since 2027-01-15T12:00:00Z",
      "G  planned                                    no known opening (F, H)",
      "H  bored by blue                              keep 8 m clear, since 2027-01-15T12:00:00Z",
      "I  bored by green                             keep 8 m clear, since 2027-01-15T12:00:00Z; TOO NEAR A",
    ]
  })
}

test "a refused revision gives every reason, by kind and then by name" {
  positions = [
    at("D", 0, claimed("red")),
    at("C", 8, claimed("blue")),
    at("A", 16, claimed("green")),
    at("B", 40, poured("red", noon)),
  ]

  next = plan_of([at("D", 1), at("C", 8)], 17)
  with_survey(positions, seen => {
    objections = Objections { ..revision.objections(seen, next, false), needs_relax: true }
    expect objections_text(objections).lines() == [
      "not revised: A is claimed by green, so it can't be removed",
      "not revised: B is poured by red, ended 2027-01-15T12:00:00Z, so it can't be removed",
      "not revised: D is claimed by red, so it can't be moved",
      "not revised: A and C are both claimed, and would be too near each other",
      "not revised: A and D are both claimed, and would be too near each other",
      "not revised: C and D are both claimed, and would be too near each other",
      "not revised: the new table is less strict. Add --relax if that is meant",
    ]
  })
}

test "a revision lists its changes, and then all the open work that's in a zone" {
  work = [
    at("Z", 0, claimed("red")),
    at("Y", -9, poured("red", noon - 1h)),
    at("X", -8, poured("red", noon - 2h)),
    at("W", 9, bored("blue")),
    at("V", 1, poured("red", noon - 48h)),
  ]

  next = plan_of(work + [at("C", 2), at("A", 30.5)], 10)
  with_survey(work + [at("A", 30), at("B", 40)], seen => {
    expect summary_text(revision.summary(seen.plan, seen.carried_to(next)), false).lines() == [
      "revised: 7 piles",
      "  moved A to x 30.5 m, y 0 m",
      "  removed B",
      "  added C at x 2 m, y 0 m",
      "  the table changed",
      "warning: W is bored by blue, and is too near Z. Tell that crew",
      "warning: Z is claimed by red, and is too near W. Tell that crew",
      "warning: Z is claimed by red, and is too near X. Tell that crew",
      "warning: Z is claimed by red, and is too near Y. Tell that crew",
    ]
  })
}
