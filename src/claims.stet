// Carries out a rig's requests and reports, each in that rig's turn.
import ./choice
import ./map { squared_distance }
import ./piles { Name, Pile, Position }
import ./reports { Report }
import ./site { Receipt, Site, is_saved_and_clear }
import ./survey { Reach }
import ./zones { Obstacle }

pub type Wish = exactly(Pile) | near(rig_at: Pile, within: Reach)

pub type Reply =
  | granted(Pile)
  | granted_before(Pile)
  | endangered(Pile, List<Obstacle>)  // The rig holds it, but later reports have put it in a zone.
  | holds_another(Pile)
  | taken(Position)
  | blocked(pile: Pile, in_the_way: List<Obstacle>, opening: Moment?)
  | none_nearby(within: Reach, nearest: Pile)
  | none_left

pub fn Reply.may_drill(self) -> Bool { self is :granted(_) | :granted_before(_) }

// A rig holds one unreported claim at a time. So a crew whose command died before it answered can
// ask again, and learns which pile it has.
pub fn request(site: Site, rig: Name, wish: Wish) -> Reply {
  claim if succeeds and result is :granted(pile) | :granted_before(pile) {
    is_saved_and_clear(pile, rig) and if wish is :exactly(wanted) { pile == wanted }
  }

  _turn = site.lock_rig(rig)
  loop {
    seen = site.survey()
    if seen.held_by(rig) is some(held) {
      if wish is :exactly(pile) and pile != held { return :holds_another(held) }
      return try_pile(site, rig, held)
    }

    match wish {
      :exactly(pile) => return try_pile(site, rig, pile)
      :near(rig_at, within) => {
        best = choice.best(seen.prospects(rig_at.center, within)) else {
          nearest = seen.remaining().min_by(pile => squared_distance(pile.center, rig_at.center))
          return :none_nearby(within, nearest else return :none_left)
        }

        if not best.is_clear {
          return :blocked(best.pile, seen.obstacles(best.pile), best.opening)
        }

        reply = try_pile(site, rig, best.pile)
        if reply.may_drill() { return reply }
        // Another crew got there between the survey and the locks, so look again.
      }
    }
  }
}

fn try_pile(site: Site, rig: Name, pile: Pile) -> Reply {
  claim if succeeds and result is :granted(given) | :granted_before(given) {
    given == pile and is_saved_and_clear(pile, rig)
  }

  area = site.lock_area(pile)
  (position, now) = (area.position, area.now)
  match area.claim_for(rig) {
    :granted => :granted(pile)
    :still_held([]) => :granted_before(pile)
    :still_held(in_the_way) => :endangered(pile, in_the_way)
    :taken => :taken(position)
    :blocked(in_the_way) => :blocked(pile, in_the_way, zones.opening(in_the_way, now))
  }
}

// The rig's lock keeps a report from ending the claim that a request has just found.
pub fn report(site: Site, pile: Pile, news: Report) -> Receipt {
  _turn = site.lock_rig(news.rig)
  site.lock_area(pile).record(news)
}
