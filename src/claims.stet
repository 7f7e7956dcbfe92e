// Carries out a rig's requests and reports, each in that rig's turn.
import ./locks { Locks }
import ./map { Point, squared_distance }
import ./piles { Name, Pile, Position, State }
import ./reports { Report }
import ./site { Area, LockedSite, Receipt, Site, is_saved_and_clear }
import ./survey { Reach, Survey }
import ./zones { Obstacle, break_a_row }

pub type Wish = exactly(Pile) | near(rig_at: Pile, within: Reach)

pub type Reply =
  | granted(Pile)
  | granted_before(Pile)
  | endangered(Pile, List<Obstacle>)  // The rig holds it, but later reports have put it in a zone.
  | holds_another(Pile)
  | taken(Position)
  | blocked(pile: Pile, in_the_way: List<Obstacle>, opening: Moment?)
  | none_nearby(within: Reach, nearest: Pile)
  | none_left

pub fn Reply.may_drill(self) -> Bool { self is :granted(_) | :granted_before(_) }

// What a crew that asks for a nearby pile is owed: the best one that's clear, or else the earliest
// known opening and the piles responsible.
spec fn Reply.is_fair(self, seen: Survey, rig_at: Point, within: Reach) -> Bool {
  match self {
    :granted(pile) | :granted_before(pile) => seen.is_best(pile, rig_at, within)
    :blocked(pile, in_the_way, opening) => seen.is_closed_until(opening, rig_at, within)
      and seen.is_nearby(pile, rig_at, within)
      and seen.ground(pile).opens_at(opening, seen.now)
      and seen.ground(pile).is_blocked_by(in_the_way, seen.now)
    :none_nearby(_, nearest) => seen.is_planned(nearest) and every pile in seen.plan.piles {
      not seen.is_nearby(pile, rig_at, within)
        and if seen.is_planned(pile) {
          squared_distance(nearest.center, rig_at) <= squared_distance(pile.center, rig_at)
        }
    }
    :none_left => every pile in seen.plan.piles { not seen.is_planned(pile) }
    :endangered(_, _) | :holds_another(_) | :taken(_) => false
  }
}

// What a crew is owed for one pile, given the records around it.
spec fn Reply.is_right(self, area: Area, rig: Name) -> Bool {
  state = area.position.state
  is_clear = area.ground().is_clear(area.now)
  match self {
    :granted(_) => state is :planned and is_clear
    :granted_before(_) => state.is_claim_of(rig) and is_clear
    :endangered(pile, in_the_way) => pile == area.position.pile
      and state.is_claim_of(rig)
      and not is_clear
      and area.ground().is_blocked_by(in_the_way, area.now)
    :taken(position) =>
      position == area.position and state is not :planned and not state.is_claim_of(rig)
    :blocked(pile, in_the_way, opening) => pile == area.position.pile
      and state is :planned
      and not is_clear
      and area.ground().is_blocked_by(in_the_way, area.now)
      and area.ground().opens_at(opening, area.now)
    :holds_another(_) | :none_nearby(_, _) | :none_left => false
  }
}

// Whether a record isn't the one that the survey saw, or the clock has been set back since.
spec fn has_changed(seen: Survey, area: Area) -> Bool {
  area.now < seen.now
    or not seen.records().has(area.position)
    or any other in area.neighbors { not seen.records().has(other) }
}

// A rig holds one unreported claim at a time. So a crew whose command died before it answered can
// ask again, and learns which pile it has.
pub fn request(locked: LockedSite, rig: Name, wish: Wish) -> Reply {
  claim if succeeds and result is :granted(pile) | :granted_before(pile) {
    is_saved_and_clear(pile, rig) and if wish is :exactly(wanted) { pile == wanted }
  }

  // A rig that was seen to hold a claim gets no other, and it's only looked for in the rig's turn.
  claim before Site.survey(_) { Locks.lock_rig(rig: rig) returned _ }
  claim if succeeds and result is :granted(pile) | :granted_before(pile) {
    last Site.survey returned seen and (seen.holds_nothing(rig) or seen.holds(rig, pile))
  }

  claim if succeeds and wish is :near(rig_at, within) {
    last Site.survey returned seen
      and if seen.holds_nothing(rig) { result.is_fair(seen, rig_at.center, within) }
  }

  // A crew that would take any nearby pile is never turned away because one has gone to another.
  claim if succeeds and wish is :near(_, _) { result is not :taken(_) }

  // A crew that names its pile is only refused for what the survey or the locked squares show.
  claim if succeeds and wish is :exactly(wanted) {
    if result is :holds_another(held) {
      held != wanted and last Site.survey returned seen and seen.holds(rig, held)
    } else {
      any LockedSite.lock_area(_, _) returned area {
        area.position.pile == wanted and result.is_right(area, rig)
      }
    }
  }

  // The survey and the check under the locks agree, so it only looks again if something changed.
  claim before Site.survey(_) {
    after Site.survey(_) returned seen {
      any LockedSite.lock_area(_, _) returned area { has_changed(seen, area) }
    }
  }

  _turn = locked.locks.lock_rig(rig)
  loop {
    seen = locked.site.survey()
    if seen.held_by(rig) is some(held) {
      if wish is :exactly(pile) and pile != held { return :holds_another(held) }
      reply = try_pile(locked, rig, held)
      if reply is not :taken(_) { return reply }
      continue  // Another rig has just reported a hole there, so this one may claim again.
    }

    match wish {
      :exactly(pile) => return try_pile(locked, rig, pile)
      :near(rig_at, within) => {
        best = seen.best(rig_at.center, within) else {
          nearest = seen.remaining().min_by(pile => squared_distance(pile.center, rig_at.center))
          return :none_nearby(within, nearest else return :none_left)
        }

        if not best.is_clear {
          return :blocked(best.pile, seen.obstacles(best.pile), best.opening)
        }

        reply = try_pile(locked, rig, best.pile)
        if reply.may_drill() { return reply }
        // Another crew got there between the survey and the locks, so look again.
      }
    }
  }
}

fn try_pile(locked: LockedSite, rig: Name, pile: Pile) -> Reply {
  claim if succeeds and result is :granted(given) | :granted_before(given) {
    given == pile and is_saved_and_clear(pile, rig)
  }

  claim if succeeds {
    any LockedSite.lock_area(_, _) returned area {
      area.position.pile == pile
        and area.spacing == locked.site.plan.spacing
        and area.neighbors.all(other => other.pile != pile)
        and result.is_right(area, rig)
    }
  }

  area = locked.lock_area(pile)
  (position, now) = (area.position, area.now)
  spec ground = area.ground()
  match area.claim_for(rig) {
    :granted => :granted(pile)
    :still_held([]) => :granted_before(pile)
    :still_held(in_the_way) => :endangered(pile, in_the_way)
    :taken => :taken(position)
    :blocked(in_the_way) => {
      proof ground.opens_with_last_obstacle(in_the_way, now)
      :blocked(pile, in_the_way, zones.opening(in_the_way, now))
    }
  }
}

// The rig's lock keeps its own report from ending the claim that a request has just found.
pub fn report(locked: LockedSite, pile: Pile, news: Report) -> Receipt {
  claim before LockedSite.lock_area(_, _) { Locks.lock_rig(rig: news.rig) returned _ }

  // No pour is missed for being in another square: a pile that wasn't read couldn't break the
  // table with this one, whatever its state.
  claim if succeeds {
    plan = locked.site.plan
    any LockedSite.lock_area(_, _) returned area {
      result.clashing_pours
          == area.neighbors.filter(other => break_a_row(plan.spacing, result.position, other))
        and every other in plan.piles, state: State {
          if break_a_row(plan.spacing, result.position, Position { pile: other, state }) {
            other == pile or area.neighbors.any(neighbor => neighbor.pile == other)
          }
        }
    }
  }

  _turn = locked.locks.lock_rig(news.rig)
  locked.lock_area(pile).record(news)
}
