// What only the engineer changes on a site: its piles, its spacing table and its map squares.
import ./map { Distance, Point, Square }
import ./piles { Name, Pile }
import ./spacing { Spacing }

pub data RepeatedName { name: Name }
pub data NoSuchPile { name: Name }

// Piles in the engineer's order, of which no two have the same name.
pub type PileList { pub readonly all: List<Pile> }
  claim every later in 0..@all.size, earlier in 0..later { @all[earlier].name != @all[later].name }

pub fn PileList.new(take piles: List<Pile>) -> PileList {
  claim if succeeds { result.all == old piles }

  var names = Set<Name>()
  for pile in piles {
    if names.has(pile.name) { fail RepeatedName { name: pile.name } }
    names.add(pile.name)
  }

  PileList { all: piles }
}

// What the engineer supplies.
pub data Design { spacing: Spacing, piles: PileList }

pub type Plan {
  pub readonly spacing: Spacing,
  pub readonly piles: List<Pile>,
  pub readonly side: Distance,                    // of a map square
  pub readonly squares: Map<Square, List<Pile>>,  // only those that have a pile
}
  // No zone reaches past the next square, and the widest is as wide as one.
  claim every row in @spacing.rows { row.distance <= @side }
  claim any row in @spacing.rows { row.distance == @side }

  // A name stands for one pile.
  claim every later in 0..@piles.size, earlier in 0..later {
    @piles[earlier].name != @piles[later].name
  }

  // Each pile is listed in its square.
  claim every pile in @piles {
    @squares.get(pile.center.square(@side)) is some(listed) and listed.has(pile)
  }

  // A square lists its own piles, each once, and no others.
  claim every square, listed in @squares {
    listed == @piles.filter(pile => pile.center.square(@side) == square)
  }

pub fn Plan.new(design: Design) -> Plan {
  claim result.piles == design.piles.all and result.spacing == design.spacing

  piles = design.piles.all
  side = design.spacing.widest()
  var squares = Map<Square, List<Pile>>()
  for done, pile in piles {
    // Without this, the proof takes a long search.
    invariant every square: Square {
      (squares.get(square) else [])
        == piles[..done].filter(other => other.center.square(side) == square)
    }

    squares.get_or_insert(pile.center.square(side), []).push(pile)
  }

  Plan { spacing: design.spacing, piles, side, squares }
}

pub fn Plan.pile_list(self) -> PileList { PileList { all: @piles } }

pub fn Plan.design(self) -> Design {
  claim result.spacing == @spacing and result.piles.all == @piles

  Design { spacing: @spacing, piles: @pile_list() }
}

pub fn Plan.pile(self, name: Name) -> Pile {
  claim if succeeds { result.name == name and @piles.has(result) }

  @piles.first_where(pile => pile.name == name) else fail NoSuchPile { name }
}

pub fn Plan.names(self) -> Set<Name> { Set.of(@piles.map(pile => pile.name)) }

// The piles of each place that has more than one.
pub fn Plan.shared_places(self) -> List<List<Pile>> {
  @piles.group_by(pile => pile.center).values().filter(here => here.size > 1)
}
