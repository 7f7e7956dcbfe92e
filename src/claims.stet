// Answers a rig's request for a pile.
import ./piles { Name, Pile, Position }
import ./site { Site }
import ./zones { Obstacle }

pub type Reply =
  | granted(Pile)
  | granted_before(Pile)
  | endangered(Pile, List<Obstacle>)  // The rig holds it, but later reports have put it in a zone.
  | holds_another(Pile)
  | taken(Position)
  | blocked(pile: Pile, in_the_way: List<Obstacle>, opening: Moment?)

pub fn Reply.may_drill(self) -> Bool { self is :granted(_) | :granted_before(_) }

// A rig holds one unreported claim at a time. So a crew whose command died before it answered can
// ask again, and learns which pile it has.
pub fn request(site: Site, rig: Name, pile: Pile) -> Reply {
  _turn = site.lock_rig(rig)
  if site.survey().held_by(rig) is some(held) and held != pile { return :holds_another(held) }
  try_pile(site, rig, pile)
}

fn try_pile(site: Site, rig: Name, pile: Pile) -> Reply {
  area = site.lock_area(pile)
  (position, now) = (area.position, area.now)
  match area.claim_for(rig) {
    :granted => :granted(pile)
    :still_held([]) => :granted_before(pile)
    :still_held(in_the_way) => :endangered(pile, in_the_way)
    :taken => :taken(position)
    :blocked(in_the_way) => :blocked(pile, in_the_way, zones.opening(in_the_way, now))
  }
}
