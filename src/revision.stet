// The rules for putting a new design in the place of a site's own.
import ./map { Distance }
import ./piles { Pile, Position }
import ./plan { Plan }
import ./survey { Survey }

// Recorded work whose pile the new design moves, or else removes.
pub data Displaced { work: Position, is_moved: Bool }

// Every reason to refuse a revision.
pub data Objections {
  displaced: List<Displaced>,
  crowded: List<(Pile, Pile)>,  // pairs of claims, each with its names in order
  needs_relax: Bool,
}

pub fn Objections.is_empty(self) -> Bool {
  @displaced.is_empty() and @crowded.is_empty() and not @needs_relax
}

pub fn objections(seen: Survey, next: Plan, may_relax: Bool) -> Objections {
  positions = seen.positions()
  (kept, names) = (Set.of(next.piles), next.names())
  Objections {
    displaced: positions
      .filter(position => position.state is not :planned and not kept.has(position.pile))
      .map(work => Displaced { work, is_moved: names.has(work.pile.name) }),
    crowded: crowded_claims(positions, next.side),
    needs_relax: next.spacing.is_less_strict(seen.plan.spacing) and not may_relax,
  }
}

// A rig holds one claim at a time, so there are few enough to try every pair.
fn crowded_claims(positions: [Position], widest: Distance) -> List<(Pile, Pile)> {
  claimed = positions.filter(position => position.state is :claimed(_)).map(held => held.pile)
  claimed.flat_map(first => {
    claimed
      .filter(second => first.center.is_closer(second.center, widest) and first.name < second.name)
      .map(second => (first, second))
  })
}
