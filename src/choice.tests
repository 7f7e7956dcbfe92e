import ./piles { Position }
import ./survey
import ./samples { at, bored, noon, poured, with_survey }

// The name of the pile that's picked for a rig at the first of these.
fn pick(positions: [Position], within: survey.Reach) -> Text {
  var name = "none"
  with_survey(positions, seen => {
    if seen.best(positions[0].pile.center, within) is some(chosen) { name = chosen.pile.name }
  })

  name
}

test "the end of a row is taken before its middle, if it's within reach" {
  row = [at("C", 0), at("A", -10), at("B", -5), at("D", 5), at("E", 11)]
  expect pick(row, 11) == "A"
  expect pick(row, 10) == "A"
  expect pick(row, 9.999999) == "C"
}

test "a pile that's out of reach still counts as blocked" {
  expect pick([at("A", 0), at("B", 7), at("C", -7), at("D", -14)], 7) == "B"
}

test "a pile that's finished doesn't count as blocked" {
  done = poured("red", noon - 99h)
  expect pick([at("A", 0), at("B", 1, done), at("C", -1, done), at("D", 20)], 20) == "A"
}

test "a tie goes to the first in the engineer's list" {
  expect pick([at("M", 0, bored("red")), at("Z", 9), at("A", -9)], 20) == "Z"
}

test "any clear pile beats one that has to wait" {
  positions = [at("A", 0, poured("red", noon - 11h)), at("B", -5), at("C", 10), at("D", 11)]
  expect pick(positions, 20) == "C"
}

test "with none clear, the earliest known opening is picked" {
  positions = [
    at("A", 0, bored("red")),
    at("B", 1),
    at("C", 20, poured("red", noon - 1h)),
    at("D", 21),
    at("E", 25),
  ]

  expect pick(positions, 25) == "E"
  expect pick(positions, 24) == "D"
  expect pick(positions, 20) == "B"
  expect pick(positions, 0) == "none"
}
