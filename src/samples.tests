// Small sites for the tests of the rules, with their piles on one line.
import ./map { Coordinate, Distance, Point, Square }
import ./piles { Name, Pile, Position, Pour, State, Work }
import ./plan { Design, PileList, Plan }
import ./spacing { Row, Spacing }
import ./survey { Survey }

pub const noon = Moment.from_seconds(1_800_014_400)  // 2027-01-15T12:00:00Z

pub fn claimed(rig: Name) -> State { :claimed(Work { rig, since: noon }) }
pub fn bored(rig: Name) -> State { :bored(Work { rig, since: noon }) }
pub fn poured(rig: Name, ended: Moment) -> State { :poured(Pour { rig, ended }) }

pub fn at(name: Name, x: Coordinate, state: State = :planned) -> Position {
  Position { pile: Pile { name, center: Point { x, y: 0 } }, state }
}

// Concrete needs the widest distance for 12 hours, and 3 m until it's 48 hours old.
fn table_of(widest: Distance) -> Spacing {
  Spacing {
    rows: [Row { until_hours: 12, distance: widest }, Row { until_hours: 48, distance: 3 }],
  }
}

pub const usual_table = table_of(8)

// Only a claim or an open hole has a zone.
pub const active_only_table = Spacing { rows: [Row { until_hours: 0, distance: 8 }] }

pub fn plan_of(positions: [Position], widest: Distance = 8) -> Plan {
  piles = PileList(positions.map(position => position.pile))
  Plan(Design { spacing: table_of(widest), piles })
}

// Looks at these piles at noon.
pub fn with_survey(positions: [Position], look: fn(Survey)) {
  plan = plan_of(positions)
  var squares = Map<Square, List<Position>>()
  for position in positions {
    squares.get_or_insert(position.pile.center.square(plan.side), []).push(position)
  }

  look(Survey(plan, squares, noon))
}
