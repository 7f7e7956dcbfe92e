import ./spacing { Row }

fn design(names: [Name]) -> Design {
  var piles = List<Pile>()
  for index, name in names {
    x = map.Coordinate.of(map.Meters(5 * index - 5)) else panic("the line is short")
    piles.push(Pile { name, center: Point { x, y: 0 } })
  }

  Design {
    spacing: Spacing { rows: [Row { until_hours: 12, distance: 8 }] },
    piles: PileList(piles),
  }
}

test "squares are as wide as the widest zone" {
  plan = Plan(design(["A", "B", "C", "D"]))
  expect plan.squares.map((square, listed) => (square.column, listed.size))
    == [(-1, 1), (0, 2), (1, 1)]
}

test "a name stands for exactly one pile" {
  expect Plan(design(["A", "B"])).pile("B").center.x == 0
  expect Plan(design(["A", "B"])).pile("b") fails NoSuchPile { name: "b" }
  expect design(["A", "B", "A"]) fails RepeatedName { name: "A" }
}
