// Why looking in the map squares gives the same answers as looking at the whole site.
part of survey

spec fn has_no_repeats(piles: [Pile]) -> Bool {
  every later in 0..piles.size, earlier in 0..later { piles[earlier] != piles[later] }
}

proof fn filter_adds_no_repeats(piles: [Pile], side: map.Distance, square: Square) {
  require has_no_repeats(piles)
  claim has_no_repeats(piles.filter(pile => pile.center.square(side) == square))

  if piles.size > 0 {
    filter_adds_no_repeats(piles[..piles.size - 1], side, square)
  }
}

proof fn Survey.records_are_as_listed(self, square: Square) {
  spec listed = @squares.get(square) else []
  spec piles = @plan.piles.filter(pile => pile.center.square(@plan.side) == square)
  claim every position in listed {
    @plan.piles.has(position.pile) and position == @record(position.pile)
  }

  claim listed == piles.map(pile => @record(pile))

  filter_adds_no_repeats(@plan.piles, @plan.side, square)
}

proof fn Survey.filter_before_or_after(self, piles: [Pile], square: Square) {
  claim piles.filter(pile => pile.center.square(@plan.side) == square).map(pile => @record(pile))
    == piles
      .map(pile => @record(pile))
      .filter(other => other.pile.center.square(@plan.side) == square)
}

proof fn Survey.square_has_its_records(self, square: Square) {
  claim (@squares.get(square) else [])
    == @records().filter(other => other.pile.center.square(@plan.side) == square)

  @records_are_as_listed(square)
  @filter_before_or_after(@plan.piles, square)
}

proof fn Survey.squares_hold_the_records(self) {
  claim every square, listed in @squares {
    every position in listed { @records().has(position) }
  } by {
    @square_has_its_records(square)
  }

  claim every position in @records() {
    @squares.get(position.pile.center.square(@plan.side)) is some(listed) and listed.has(position)
  }
}

spec fn Survey.are_records(self, by_name: Map<Text, Position>) -> Bool {
  every name, known in by_name { known.pile.name == name and @records().has(known) }
}

spec fn Survey.neighbors_in(self, squares: [Square], pile: Pile) -> [Position] {
  @records().filter(
    other => squares.has(other.pile.center.square(@plan.side)) and @is_neighbor(other.pile, pile)
  )
}

spec fn Survey.gathered(self, squares: [Square], pile: Pile) -> [Position] {
  squares.flat_map(
    square => (@squares.get(square) else []).filter(other => @is_neighbor(other.pile, pile))
  )
}

proof fn Survey.one_more_square(self, done: [Square], square: Square, pile: Pile) {
  require not done.has(square)
  claim is_permutation(
    @neighbors_in(done, pile)
      + (@squares.get(square) else []).filter(other => @is_neighbor(other.pile, pile)),
    @neighbors_in(done + [square], pile),
  )

  @square_has_its_records(square)
}

proof fn Survey.gathers_each_once(self, squares: [Square], pile: Pile) {
  require every later in 0..squares.size, earlier in 0..later { squares[earlier] != squares[later] }
  claim is_permutation(@gathered(squares, pile), @neighbors_in(squares, pile))

  if squares.last() is some(square) {
    spec done = squares[..squares.size - 1]
    @gathers_each_once(done, pile)
    @one_more_square(done, square, pile)
  }
}

proof fn Survey.nine_squares_have_all_neighbors(self, around: [Square], pile: Pile) {
  require around == pile.center.squares_around(@plan.side)
  claim is_permutation(
    @gathered(around, pile),
    @records().filter(other => @is_neighbor(other.pile, pile)),
  )

  @gathers_each_once(around, pile)
  prove every other in @records() {
    if @is_neighbor(other.pile, pile) {
      are_closer(pile.center, other.pile.center, @plan.side)
        and around.has(other.pile.center.square(@plan.side))
    }
  }
}

proof fn Survey.only_neighbors_forbid(self, neighbors: [Position], pile: Pile) {
  require is_permutation(neighbors, @records().filter(other => @is_neighbor(other.pile, pile)))
  claim every other in neighbors { @ground(pile).others.has(other) }
  claim every other in @ground(pile).others {
    if forbids(@plan.spacing, other, pile.center, @now) { neighbors.has(other) }
  }
}
