// A pile, and how far its work has got.
import json { Json }
import ./map { Point }

// The name of a pile or a rig. Names are printed as they are, so none can act on a terminal.
pub type Name = Text
  where is_name(it), "can't be blank, or have control characters or spaces at its ends"

fn is_name(text: Str) -> Bool {
  not text.is_empty()
    and text == text.trim()
    and text.char_list().all(char => not char.is_unsafe_to_print())
}

pub data Pile { name: Name, center: Point }
pub Pile is Json

pub data Work { rig: Name, since: Moment }

// `since` is when its work began. That's unknown if the pile was never claimed or bored, or if an
// older version recorded the pour.
pub data Pour { rig: Name, ended: Moment, since: Moment? = none }

// A claimed pile may already be a hole, since its crew may have failed to report that. So the two
// states restrict their neighbors alike, and neither expires.
pub type State = planned | claimed(Work) | bored(Work) | poured(Pour)
pub State is Json { tag = :member("is") }

pub fn State.is_active(self) -> Bool { self is :claimed(_) | :bored(_) }

pub spec fn State.is_claim_of(self, rig: Name) -> Bool {
  self is :claimed(work) and work.rig == rig
}

pub fn State.rig(self) -> Name? {
  match self {
    :planned => none
    :claimed(work) | :bored(work) => work.rig
    :poured(pour) => pour.rig
  }
}

pub fn State.since(self) -> Moment? {
  match self {
    :planned => none
    :claimed(work) | :bored(work) => work.since
    :poured(pour) => pour.since
  }
}

pub data Position { pile: Pile, state: State }
pub Position is Json
