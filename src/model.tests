// A slow and obvious site, written from the brief. It has no squares, locks or files, counts in
// whole meters and hours, and calls none of the program's code.

pub type Place = Int where -7 <= it <= 7
pub data Spot { x: Place, y: Place }

// Each row is the age until which a distance has to be kept.
pub const rows: [(Int, Int)] = [(0, 5), (2, 4), (5, 2)]

type Stage = planned | claimed(rig: Text) | bored(rig: Text) | poured(rig: Text, hour: Int)

pub type Model { spots: List<Spot>, stages: List<Stage>, pub hour: Int = 0 }

pub type Expected = pile(Int) | wait(pile: Int, hour: Int?, responsible: List<Int>) | refusal

pub fn Model.new(spots: [Spot]) -> Model {
  Model { spots: copy spots, stages: spots.map(_ => Stage.planned) }
}

fn Model.gap_squared(self, a: Int, b: Int) -> Int {
  (@spots[a].x - @spots[b].x).pow(2) + (@spots[a].y - @spots[b].y).pow(2)
}

fn Model.piles_where(self, is_wanted: fn(Int) -> Bool) -> List<Int> {
  var found = List<Int>()
  for pile in 0..@spots.size {
    if is_wanted(pile) { found.push(pile) }
  }

  found
}

fn Model.responsible(self, pile: Int, hour: Int) -> List<Int> {
  @piles_where(
    other => other != pile and rows.any(((until, meters)) => {
      @gap_squared(pile, other) < meters * meters and match @stages[other] {
        :planned => false
        :claimed(_) | :bored(_) => true
        :poured(_, ended) => hour - ended < until
      }
    })
  )
}

// Tries each hour in turn. All concrete is hard within a day.
fn Model.opening(self, pile: Int) -> Int? {
  for hour in @hour..@hour + 24 {
    if @responsible(pile, hour).is_empty() { return hour }
  }

  none
}

fn Model.blocks(self, pile: Int) -> Int {
  @piles_where(other => {
    other != pile and @stages[other] is :planned and @gap_squared(pile, other) < 25
  }).size
}

pub fn Model.held_by(self, rig: Str) -> Int? {
  @piles_where(pile => @stages[pile] == :claimed(rig)).first()
}

// A hole if the rig has one, or else its claim.
pub fn Model.next_to_pour(self, rig: Str) -> Int? {
  @piles_where(pile => @stages[pile] == :bored(rig)).first() else @held_by(rig)
}

fn Model.offer(edit self, rig: Str, pile: Int) -> Expected {
  responsible = @responsible(pile, @hour)
  if not responsible.is_empty() { return :wait(pile, @opening(pile), responsible) }
  @stages[pile] = :claimed(rig)
  :pile(pile)
}

pub fn Model.claim_exactly(edit self, rig: Str, pile: Int) -> Expected {
  if @held_by(rig) is some(held) {
    return if held == pile { :pile(pile) } else { :refusal }
  }

  if @stages[pile] is :planned { @offer(rig, pile) } else { :refusal }
}

pub fn Model.claim_near(edit self, rig: Str, near: Int, within: Int) -> Expected {
  if @held_by(rig) is some(held) { return :pile(held) }
  nearby = @piles_where(pile => {
    @stages[pile] is :planned and @gap_squared(pile, near) <= within * within
  })

  best = nearby.min_by(pile => {
    (@opening(pile) else Int.max_value(), @blocks(pile), @gap_squared(pile, near))
  })

  @offer(rig, best else return :refusal)
}

pub fn Model.bore(edit self, pile: Int, rig: Str) { @stages[pile] = :bored(rig) }
pub fn Model.pour(edit self, pile: Int, rig: Str) { @stages[pile] = :poured(rig, @hour) }
pub fn Model.release(edit self, pile: Int) { @stages[pile] = :planned }
