import ./samples { at, bored, claimed, noon, poured, with_survey }

fn names(positions: [Position]) -> List<Text> {
  positions.map(position => copy position.pile.name[..]).sorted()
}

test "a pile's neighbors include one at the same place, and none at exactly the widest distance" {
  positions = [
    at("A", 0),
    at("B", 0),
    at("C", -7.999999),
    at("D", 7.999999),
    at("E", -8),
    at("F", 8),
  ]
  with_survey(positions, seen => {
    expect names(seen.neighbors(positions[0].pile)) == ["B", "C", "D"]
  })
}

test "a pile isn't clear of work or concrete at the same place" {
  state = each(claimed("red"), bored("red"), poured("red", noon - 47h))
  positions = [at("A", 0), at("B", 0, state)]
  with_survey(positions, seen => {
    expect names(seen.obstacles(positions[0].pile).map(found => found.source)) == ["B"]
    expect seen.prospects(positions[0].pile.center, 0).map(each => each.is_clear) == [false]
  })
}

test "a rig holds only its own unreported claim" {
  positions = [at("A", 0, bored("red")), at("B", 20, claimed("blue")), at("C", 40, bored("blue"))]
  with_survey(positions, seen => {
    expect seen.held_by("red") is none
    expect seen.held_by("blue") == positions[1].pile
  })
}
