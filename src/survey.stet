// A look at the whole site at one moment. It's taken without locks, so it can advise a crew or
// turn one away, but never grants a claim.
import ./choice { Prospect }
import ./map { Meters, Point, Square, squared_distance }
import ./piles { Name, Pile, Position }
import ./plan { Plan }
import ./zones { Obstacle }

// How far a rig will go. The top of the range crosses the whole map.
pub type Reach = Meters where 0 <= it <= 3_000_000_000, "must be from 0 to three billion"

pub data Survey { plan: read Plan, squares: Map<Square, List<Position>>, now: Moment }

// In the order of the engineer's list.
pub fn Survey.positions(self) -> List<Position> {
  var by_name = Map<Text, Position>()
  for _, positions in @squares {
    for position in positions { by_name[position.pile.name] = position }
  }

  @plan.piles.map(pile => by_name.get(pile.name) else panic("every square was read"))
}

// The other piles that are near enough to block this one, or to be blocked by it.
fn Survey.neighbors(self, pile: Pile) -> List<Position> {
  var found = List<Position>()
  for square in pile.center.squares_around(@plan.side) {
    for other in @squares.get(square) else continue {
      if other.pile.center.is_closer(pile.center, @plan.side) and other.pile != pile {
        found.push(other)
      }
    }
  }

  found
}

pub fn Survey.obstacles(self, pile: Pile) -> List<Obstacle> {
  zones.obstacles(@plan.spacing, @neighbors(pile), pile.center, @now)
}

// The pile that this rig has claimed and not yet reported on.
pub fn Survey.held_by(self, rig: Name) -> Pile? {
  for _, positions in @squares {
    for position in positions {
      if position.state is :claimed(work) and work.rig == rig { return position.pile }
    }
  }

  none
}

fn Survey.prospect(self, pile: Pile, rig_at: Point) -> Prospect {
  neighbors = @neighbors(pile)
  in_the_way = zones.obstacles(@plan.spacing, neighbors, pile.center, @now)
  Prospect {
    pile,
    is_clear: in_the_way.is_empty(),
    opening: zones.opening(in_the_way, @now),
    blocks: neighbors.count(other => other.state is :planned),
    squared_distance: squared_distance(pile.center, rig_at),
  }
}

pub fn Survey.remaining(self) -> List<Pile> {
  @positions().filter(position => position.state is :planned).map(position => position.pile)
}

pub fn Survey.prospects(self, rig_at: Point, within: Reach) -> List<Prospect> {
  limit = i128(within.units) * i128(within.units)
  @remaining()
    .filter(pile => squared_distance(pile.center, rig_at) <= limit)
    .map(pile => @prospect(pile, rig_at))
}
