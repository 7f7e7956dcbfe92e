// A look at the whole site at one moment. It's taken without locks, so it can advise a crew or
// turn one away, but never grants a claim.
part proofs/survey

import ./choice { Prospect }
import ./map { Meters, Point, Square, are_closer, squared_distance }
import ./piles { Name, Pile, Position, State }
import ./plan { Plan }
import ./zones { Ground, Obstacle, forbids }

// How far a rig will go. The top of the range crosses the whole map.
pub type Reach = Meters where 0 <= it <= 3_000_000_000, "must be from 0 to three billion"

pub type Survey {
  pub readonly plan: read Plan,
  pub readonly squares: Map<Square, List<Position>>,
  pub readonly now: Moment,
}
  claim covers(@squares, @plan)

// Whether there's a record for each pile that the plan has in each square, and for no other.
pub spec fn covers(squares: Map<Square, List<Position>>, plan: Plan) -> Bool {
  every square: Square {
    (squares.get(square) else []).map(position => position.pile)
      == (plan.squares.get(square) else [])
  }
}

pub fn Survey.new(plan: Plan, take squares: Map<Square, List<Position>>, now: Moment) -> Survey {
  proved require covers(squares, plan)

  Survey { plan, squares, now }
}

// What the survey says of a pile.
spec fn Survey.record(self, pile: Pile) -> Position {
  listed = @squares.get(pile.center.square(@plan.side)) else []
  Position { pile, state: listed.first_where(other => other.pile == pile)?.state else :planned }
}

// The whole site as one list. Claims are about this, so they don't depend on the map squares.
pub spec fn Survey.records(self) -> [Position] { @plan.piles.map(pile => @record(pile)) }

// In the order of the engineer's list.
pub fn Survey.positions(self) -> List<Position> {
  claim result == @records()

  proof @squares_hold_the_records()
  var by_name = Map<Text, Position>()
  for _, positions in @squares {
    invariant @are_records(by_name)

    for position in positions { by_name[position.pile.name] = position }
  }

  @plan.piles.map(pile => by_name.get(pile.name) else panic("every square was read"))
}

// The same moment on another plan. A pile that's in both keeps its state, and any other is planned.
pub fn Survey.carried_to(self, plan: Plan) -> Survey {
  claim identical(result.plan, plan) and result.now == @now
  claim every work in @records() {
    if plan.piles.has(work.pile) { result.records().has(work) }
  }

  claim every work in result.records() { work.state is :planned or @records().has(work) }

  states = @states()
  var squares = Map<Square, List<Position>>()
  for square, piles in plan.squares {
    invariant every _, listed in squares {
      every position in listed { position.state == (states.get(position.pile) else :planned) }
    }

    squares[square] = piles.map(pile => Position { pile, state: states.get(pile) else :planned })
  }

  carried = Survey(plan, squares, @now)
  proof carried.squares_hold_the_records()
  prove every work in carried.records() { work.state == (states.get(work.pile) else :planned) }
  carried
}

fn Survey.states(self) -> Map<Pile, State> {
  claim every position in @records() { result.get(position.pile) == position.state }
  claim every pile, state in result { @records().has(Position { pile, state }) }

  var states = Map<Pile, State>()
  for position in @positions() { states[position.pile] = position.state }
  states
}

// Whether another pile is near enough to block this one, or to be blocked by it. Two piles at the
// same place are.
spec fn Survey.is_neighbor(self, other: Pile, pile: Pile) -> Bool {
  other != pile and are_closer(other.center, pile.center, @plan.side)
}

fn Survey.neighbors(self, pile: Pile) -> List<Position> {
  // The nine squares give each of the site's records that's near enough, once, and no other.
  claim is_permutation(result, @records().filter(other => @is_neighbor(other.pile, pile)))

  var found = List<Position>()
  around = pile.center.squares_around(@plan.side)
  for done, square in around {
    invariant found == @gathered(around[..done], pile)

    spec earlier = found
    listed = @squares.get(square) else continue
    for at, other in listed {
      invariant found == earlier + listed[..at].filter(each => @is_neighbor(each.pile, pile))

      if other.pile.center.is_closer(pile.center, @plan.side) and other.pile != pile {
        found.push(other)
      }
    }
  }

  proof @nine_squares_have_all_neighbors(around, pile)
  found
}

// A pile among all the others on the site, however far away they are.
pub spec fn Survey.ground(self, pile: Pile) -> Ground {
  others = @records().filter(other => other.pile != pile)
  Ground { spacing: @plan.spacing, others, point: pile.center }
}

pub fn Survey.obstacles(self, pile: Pile) -> List<Obstacle> {
  claim @ground(pile).is_blocked_by(result, @now)

  neighbors = @neighbors(pile)
  proof @only_neighbors_forbid(neighbors, pile)
  zones.obstacles(@plan.spacing, neighbors, pile.center, @now)
}

pub spec fn Survey.holds_nothing(self, rig: Name) -> Bool {
  every other in @records() { not other.state.is_claim_of(rig) }
}

pub spec fn Survey.holds(self, rig: Name, pile: Pile) -> Bool {
  any held in @records() { held.pile == pile and held.state.is_claim_of(rig) }
}

// The pile that this rig has claimed and not yet reported on.
pub fn Survey.held_by(self, rig: Name) -> Pile? {
  claim if result is some(pile) { @holds(rig, pile) } else { @holds_nothing(rig) }

  proof @squares_hold_the_records()
  for _, positions in @squares {
    invariant every square, listed in @squares {
      _rest.has(square) or every other in listed { not other.state.is_claim_of(rig) }
    }

    for position in positions {
      if position.state is :claimed(work) and work.rig == rig { return position.pile }
    }
  }

  none
}

// How many remaining piles a claim on this one would put out of reach.
pub spec fn Survey.blocked_by(self, pile: Pile) -> Int {
  @records().count(other => other.state is :planned and @is_neighbor(other.pile, pile))
}

spec fn Survey.agrees_with(self, prospect: Prospect, rig_at: Point) -> Bool {
  prospect.is_clear == @ground(prospect.pile).is_clear(@now)
    and @ground(prospect.pile).opens_at(prospect.opening, @now)
    and prospect.blocks == @blocked_by(prospect.pile)
    and prospect.squared_distance == squared_distance(prospect.pile.center, rig_at)
}

fn Survey.prospect(self, pile: Pile, rig_at: Point) -> Prospect {
  claim result.pile == pile and @agrees_with(result, rig_at)

  neighbors = @neighbors(pile)
  in_the_way = zones.obstacles(@plan.spacing, neighbors, pile.center, @now)
  prove in_the_way == @obstacles(pile)
  prove in_the_way.is_empty() == @ground(pile).is_clear(@now)
  proof @ground(pile).opens_with_last_obstacle(in_the_way, @now)
  Prospect {
    pile,
    is_clear: in_the_way.is_empty(),
    opening: zones.opening(in_the_way, @now),
    blocks: neighbors.count(other => other.state is :planned),
    squared_distance: squared_distance(pile.center, rig_at),
  }
}

pub spec fn Survey.is_planned(self, pile: Pile) -> Bool {
  @records().has(Position { pile, state: :planned })
}

pub fn Survey.remaining(self) -> List<Pile> {
  claim every pile in result { @is_planned(pile) }
  claim every pile in @plan.piles {
    if @is_planned(pile) { result.has(pile) }
  }

  @positions().filter(position => position.state is :planned).map(position => position.pile)
}

// Whether the pile is planned, and the rig would go that far for it.
pub spec fn Survey.is_nearby(self, pile: Pile, rig_at: Point, within: Reach) -> Bool {
  east = pile.center.x.units - rig_at.x.units
  north = pile.center.y.units - rig_at.y.units
  @is_planned(pile) and east * east + north * north <= within.units * within.units
}

pub fn Survey.prospects(self, rig_at: Point, within: Reach) -> List<Prospect> {
  claim every prospect in result {
    @is_nearby(prospect.pile, rig_at, within) and @agrees_with(prospect, rig_at)
  }

  claim every pile in @plan.piles {
    if @is_nearby(pile, rig_at, within) { result.any(prospect => prospect.pile == pile) }
  }

  limit = i128(within.units) * i128(within.units)
  @remaining()
    .filter(pile => squared_distance(pile.center, rig_at) <= limit)
    .map(pile => @prospect(pile, rig_at))
}

// Whether this pile is nearby and clear, and no other such pile blocks fewer remaining ones.
pub spec fn Survey.is_best(self, pile: Pile, rig_at: Point, within: Reach) -> Bool {
  @is_nearby(pile, rig_at, within) and @ground(pile).is_clear(@now) and every other in @plan.piles {
    if @is_nearby(other, rig_at, within) and @ground(other).is_clear(@now) {
      @blocked_by(pile) <= @blocked_by(other)
    }
  }
}

// Whether no nearby pile is clear now, and waiting clears none before this opening.
pub spec fn Survey.is_closed_until(self, opening: Moment?, rig_at: Point, within: Reach) -> Bool {
  every pile in @plan.piles, time: Moment {
    if @is_nearby(pile, rig_at, within) and time >= @now and @ground(pile).is_clear(time) {
      time > @now and opening is some(first) and first <= time
    }
  }
}

// The pile to claim, or else the one to wait for.
pub fn Survey.best(self, rig_at: Point, within: Reach) -> Prospect? {
  claim if result is some(best) {
    @is_nearby(best.pile, rig_at, within)
      and @agrees_with(best, rig_at)
      and if best.is_clear {
        @is_best(best.pile, rig_at, within)
      } else {
        @is_closed_until(best.opening, rig_at, within)
      }
  } else {
    every pile in @plan.piles { not @is_nearby(pile, rig_at, within) }
  }

  choice.best(@prospects(rig_at, within))
}
