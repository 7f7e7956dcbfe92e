// Picks the pile to offer a crew, from those that are near it.
import ./piles { Pile }

// A planned pile, as a crew sees it. `blocks` counts the other planned piles that claiming it would
// put out of reach, and `opening` is none if it's waiting for active work.
pub data Prospect {
  pile: Pile,
  is_clear: Bool,
  opening: Moment?,
  blocks: Size,
  squared_distance: i128,
}

// Lower is better. Clear piles come first, and then those with a known opening, soonest first.
fn Prospect.rank(self) -> (Int, Int, Size, i128) {
  if @is_clear { return (0, 0, @blocks, @squared_distance) }
  time = @opening else return (2, 0, @blocks, @squared_distance)
  (1, time.micros(), @blocks, @squared_distance)
}

// Among equals, this returns the first.
pub fn best(prospects: [Prospect]) -> Prospect? {
  claim (result is none) == prospects.is_empty()
  claim if result is some(chosen) { prospects.has(chosen) }

  // If any is clear, so is the chosen one, and none that's clear blocks fewer, or as few but
  // nearer.
  claim every other in prospects {
    if other.is_clear and result is some(chosen) {
      chosen.is_clear
        and chosen.blocks <= other.blocks
        and if chosen.blocks == other.blocks { chosen.squared_distance <= other.squared_distance }
    }
  }

  // If the crew has to wait, no known opening is earlier than the one that it's told of.
  claim every other in prospects {
    if other.opening is some(time) and result is some(chosen) and not chosen.is_clear {
      chosen.opening is some(earliest) and earliest <= time
    }
  }

  prospects.min_by(prospect => prospect.rank())
}
