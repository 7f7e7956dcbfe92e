// The rules for putting a new design in the place of a site's own.
import ./map { Distance }
import ./piles { Pile, Position }
import ./plan { Design, Plan }
import ./spacing { Spacing }
import ./survey { Survey }
import ./zones { Obstacle }

// What the engineer asks for.
pub data Proposal {
  piles: List<Pile>? = none,
  spacing: Spacing? = none,
  may_relax: Bool,
  is_dry_run: Bool,
}

// What isn't given stays as it is.
pub fn Proposal.design(self, current: Plan) -> Design {
  Design { spacing: @spacing else current.spacing, piles: @piles else current.piles }
}

// Recorded work whose pile the new design moves, or else removes.
pub data Displaced { work: Position, is_moved: Bool }

// Every reason to refuse a revision.
pub data Objections {
  displaced: List<Displaced>,
  crowded: List<(Pile, Pile)>,  // pairs of claims, each with its names in order
  needs_relax: Bool,
}

pub fn Objections.is_empty(self) -> Bool {
  @displaced.is_empty() and @crowded.is_empty() and not @needs_relax
}

pub fn objections(seen: Survey, next: Plan, may_relax: Bool) -> Objections {
  positions = seen.positions()
  (kept, names) = (Set.of(next.piles), next.names())
  Objections {
    displaced: positions
      .filter(position => position.state is not :planned and not kept.has(position.pile))
      .map(work => Displaced { work, is_moved: names.has(work.pile.name) }),
    crowded: crowded_claims(positions, next.side),
    needs_relax: next.spacing.is_less_strict(seen.plan.spacing) and not may_relax,
  }
}

// A rig holds one claim at a time, so there are few enough to try every pair.
fn crowded_claims(positions: [Position], widest: Distance) -> List<(Pile, Pile)> {
  claimed = positions.filter(position => position.state is :claimed(_)).map(held => held.pile)
  claimed.flat_map(first => {
    claimed
      .filter(second => first.center.is_closer(second.center, widest) and first.name < second.name)
      .map(second => (first, second))
  })
}

pub type Change = added | moved | removed

// A claim or an open hole, and the piles whose zones it's in.
pub data Exposure { work: Position, in_the_way: List<Obstacle> }

// What the engineer is told of a revision that isn't refused.
pub data Summary {
  pile_count: Size,
  changes: List<(Pile, Change)>,  // with its new center, unless it was removed
  is_table_changed: Bool,
  exposures: List<Exposure>,
}

pub fn summary(was: Plan, revised: Survey) -> Summary {
  Summary {
    pile_count: revised.plan.piles.size,
    changes: changes(was, revised.plan),
    is_table_changed: revised.plan.spacing != was.spacing,
    exposures: revised.positions()
      .filter(position => position.state.is_active())
      .map(work => Exposure { work, in_the_way: revised.obstacles(work.pile) }),
  }
}

fn changes(was: Plan, next: Plan) -> List<(Pile, Change)> {
  (old_piles, old_names, new_names) = (Set.of(was.piles), was.names(), next.names())
  gone = was.piles.filter(pile => not new_names.has(pile.name))
  placed = next.piles.filter(pile => not old_piles.has(pile))
  gone.map(pile => (pile, Change.removed))
    + placed.map(pile => (pile, if old_names.has(pile.name) { Change.moved } else { Change.added }))
}
