// The rules for putting a new design in the place of a site's own.
import ./map { Distance, Point, are_closer }
import ./piles { Pile, Position }
import ./plan { Design, PileList, Plan }
import ./spacing { Spacing }
import ./survey { Survey }
import ./zones { Obstacle, forbids }

// What the engineer asks for.
pub data Proposal {
  piles: PileList? = none,
  spacing: Spacing? = none,
  may_relax: Bool,
  is_dry_run: Bool,
}

// What isn't given stays as it is.
pub fn Proposal.design(self, current: Plan) -> Design {
  Design { spacing: @spacing else current.spacing, piles: @piles else current.pile_list() }
}

// Recorded work whose pile the new design moves, or else removes.
pub data Displaced { work: Position, is_moved: Bool }

// Every reason to refuse a revision.
pub data Objections {
  displaced: List<Displaced>,
  crowded: List<(Position, Position)>,  // pairs of claims, each with its names in order
  needs_relax: Bool,
}

pub fn Objections.is_empty(self) -> Bool {
  @displaced.is_empty() and @crowded.is_empty() and not @needs_relax
}

spec fn keeps_claims_apart(spacing: Spacing, positions: [Position], now: Moment) -> Bool {
  every a in positions, b in positions {
    if a.state is :claimed(_) and b.state is :claimed(_) and a.pile.name != b.pile.name {
      not forbids(spacing, a, b.pile.center, now)
    }
  }
}

spec fn keeps_every_zone(was: Spacing, next: Spacing) -> Bool {
  every source: Position, point: Point, time: Moment {
    if forbids(was, source, point, time) { forbids(next, source, point, time) }
  }
}

// Whether the new plan does no harm. No work loses its place, no claim is in another's zone, and
// unless the engineer says so, no ground opens any sooner.
pub spec fn is_harmless(seen: Survey, next: Plan, may_relax: Bool) -> Bool {
  (every work in seen.records() { work.state is :planned or next.piles.has(work.pile) })
    and keeps_claims_apart(next.spacing, seen.records(), seen.now)
    and (may_relax or keeps_every_zone(seen.plan.spacing, next.spacing))
}

proof fn strict_tables_keep_every_zone(was: Spacing, next: Spacing) {
  claim next.is_less_strict(was) or keeps_every_zone(was, next)
}

proof fn uncrowded_claims_are_apart(next: Plan, positions: [Position], now: Moment) {
  claim if lists_crowded_claims([], positions, next.side) {
    keeps_claims_apart(next.spacing, positions, now)
  }
}

pub fn objections(seen: Survey, next: Plan, may_relax: Bool) -> Objections {
  claim if result.is_empty() { is_harmless(seen, next, may_relax) }

  // Each reason is given just where it applies.
  claim result.displaced.map(each => each.work)
    == seen.records().filter(work => work.state is not :planned and not next.piles.has(work.pile))
  claim every each in result.displaced {
    each.is_moved == next.piles.any(pile => pile.name == each.work.pile.name)
  }

  claim lists_crowded_claims(result.crowded, seen.records(), next.side)
  claim result.needs_relax
    == (not may_relax and any was in seen.plan.spacing.rows {
      every row in next.spacing.rows {
        row.until_hours < was.until_hours or row.distance < was.distance
      }
    })

  positions = seen.positions()
  proof strict_tables_keep_every_zone(seen.plan.spacing, next.spacing)
  proof uncrowded_claims_are_apart(next, positions, seen.now)
  (kept, names) = (Set.of(next.piles), next.names())
  Objections {
    displaced: positions
      .filter(position => position.state is not :planned and not kept.has(position.pile))
      .map(work => Displaced { work, is_moved: names.has(work.pile.name) }),
    crowded: crowded_claims(positions, next.side),
    needs_relax: next.spacing.is_less_strict(seen.plan.spacing) and not may_relax,
  }
}

spec fn are_crowded(a: Position, b: Position, widest: Distance) -> Bool {
  a.state is :claimed(_)
    and b.state is :claimed(_)
    and a.pile.name < b.pile.name
    and are_closer(a.pile.center, b.pile.center, widest)
}

spec fn lists_crowded_claims(
  pairs: [(Position, Position)],
  positions: [Position],
  widest: Distance,
) -> Bool {
  (every a in positions, b in positions {
    if are_crowded(a, b, widest) { pairs.has((a, b)) }
  })
    and every pair in pairs {
      positions.has(pair.0) and positions.has(pair.1) and are_crowded(pair.0, pair.1, widest)
    }
}

// A rig holds one claim at a time, so there are few enough to try every pair.
fn crowded_claims(positions: [Position], widest: Distance) -> List<(Position, Position)> {
  claim lists_crowded_claims(result, positions, widest)

  claimed = positions.filter(position => position.state is :claimed(_))
  var pairs = List<(Position, Position)>()
  for done, a in claimed {
    invariant every first in claimed[..done], b in claimed {
      if are_crowded(first, b, widest) { pairs.has((first, b)) }
    }

    for b in claimed {
      if a.pile.center.is_closer(b.pile.center, widest) and a.pile.name < b.pile.name {
        pairs.push((a, b))
      }
    }
  }

  pairs
}

pub type Change = added | moved | removed

// A claim or an open hole, and the piles whose zones it's in.
pub data Exposure { work: Position, in_the_way: List<Obstacle> }

// What the engineer is told of a revision that isn't refused.
pub data Summary {
  pile_count: Size,
  changes: List<(Pile, Change)>,  // with its new center, unless it was removed
  is_table_changed: Bool,
  exposures: List<Exposure>,
  shared_places: List<List<Pile>>,  // those to which it adds or moves a pile
}

pub fn summary(was: Plan, revised: Survey) -> Summary {
  // Every claim and open hole is listed, with exactly the piles whose zones it's in.
  claim result.exposures.map(each => each.work)
    == revised.records().filter(work => work.state is :claimed(_) | :bored(_))
  claim every each in result.exposures {
    revised.ground(each.work.pile).is_blocked_by(each.in_the_way, revised.now)
  }

  old_piles = Set.of(was.piles)
  Summary {
    pile_count: revised.plan.piles.size,
    changes: changes(was, revised.plan),
    is_table_changed: revised.plan.spacing != was.spacing,
    exposures: revised.positions()
      .filter(position => position.state.is_active())
      .map(work => Exposure { work, in_the_way: revised.obstacles(work.pile) }),
    shared_places: revised.plan.shared_places()
      .filter(here => here.any(pile => not old_piles.has(pile))),
  }
}

fn changes(was: Plan, next: Plan) -> List<(Pile, Change)> {
  (old_piles, old_names, new_names) = (Set.of(was.piles), was.names(), next.names())
  gone = was.piles.filter(pile => not new_names.has(pile.name))
  placed = next.piles.filter(pile => not old_piles.has(pile))
  gone.map(pile => (pile, Change.removed))
    + placed.map(pile => (pile, if old_names.has(pile.name) { Change.moved } else { Change.added }))
}
