import ./map
import ./samples { at, bored, claimed, noon, poured, with_survey }

test "a printed time is never early" {
  expect time_text(noon) == "2027-01-15T12:00:00Z"
  expect time_text(noon + 1us) == "2027-01-15T12:00:01Z"
}

test "a claim gives the pile's exact place" {
  pile = Pile { name: "A", center: map.Point { x: -512000.000001, y: -5712340.5 } }
  expect reply_text(:granted(pile), "red")
    == "claimed A for red at x -512000.000001 m, y -5712340.5 m\n"
}

test "the status shows each pile's zone, or what it's waiting for" {
  positions = [
    at("A", 0, poured("red", noon - 1h)),
    at("B", 7),
    at("C", 9, poured("red", noon - 20h)),
    at("D", 20, poured("red", noon - 48h)),
    at("E", 21),
    at("F", 40, claimed("red")),
    at("G", 47),
    at("H", 54, bored("blue")),
    at("I", -7, bored("green")),
  ]

  with_survey(positions, survey => {
    expect status_table(survey).lines() == [
      "A  poured by red, ended 2027-01-15T11:00:00Z  keep 8 m clear until 2027-01-15T23:00:00Z",
      "B  planned                                    opens 2027-01-16T16:00:00Z (A, C)",
      "C  poured by red, ended 2027-01-14T16:00:00Z  keep 3 m clear until 2027-01-16T16:00:00Z",
      "D  poured by red, ended 2027-01-13T12:00:00Z  hardened",
      "E  planned                                    clear",
      "F  claimed by red                             keep 8 m clear, since 2027-01-15T12:00:00Z",
      "G  planned                                    no known opening (F, H)",
      "H  bored by blue                              keep 8 m clear, since 2027-01-15T12:00:00Z",
      "I  bored by green                             keep 8 m clear, since 2027-01-15T12:00:00Z; TOO NEAR A",
    ]
  })
}
