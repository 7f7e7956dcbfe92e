// A slow and obvious site, written from the brief. It has no squares, locks or files, counts in
// whole meters and hours, and calls none of the program's code.
import time
import ./samples { noon }

pub type Place = Int where -7 <= it <= 7
pub data Spot { x: Place, y: Place }

// Each row is the age until which a distance has to be kept.
pub table Table | rows: [(Int, Int)] {
  usual         | [(0, 5), (2, 4), (5, 2)]
  longer        | [(3, 5), (9, 3)]
  wider         | [(0, 7), (2, 4), (5, 2)]
  shorter       | [(1, 6), (5, 2)]
  narrow        | [(9, 3)]
}

type Stage = planned | claimed(rig: Text) | bored(rig: Text) | poured(rig: Text, hour: Int)

pub type Model {
  spots: List<Spot>,
  stages: List<Stage>,
  pub listed: List<Int>,  // the piles that the design has, in its order
  spacing: Table = :usual,
  began: Map<Int, Int> = Map(),  // the hour when each pile's work began
  pub hour: Int = 0,
}

pub type Expected =
  | pile(Int)
  | wait(pile: Int, hour: Int?, responsible: List<Int>)
  | stop(pile: Int, responsible: List<Int>)
  | refusal

pub fn Model.new(spots: [Spot]) -> Model {
  listed = List.filled_by(spots.size, pile => pile)
  Model { spots: copy spots, stages: spots.map(_ => Stage.planned), listed }
}

fn Table.widest(self) -> Int { @rows[0].1 }

fn Model.gap_squared(self, a: Int, b: Int) -> Int {
  (@spots[a].x - @spots[b].x).pow(2) + (@spots[a].y - @spots[b].y).pow(2)
}

fn Model.piles_where(self, is_wanted: fn(Int) -> Bool) -> List<Int> {
  var found = List<Int>()
  for pile in @listed {
    if is_wanted(pile) { found.push(pile) }
  }

  found
}

fn Model.responsible(self, pile: Int, hour: Int) -> List<Int> {
  @piles_where(
    other => other != pile and @spacing.rows.any(((until, meters)) => {
      @gap_squared(pile, other) < meters * meters and match @stages[other] {
        :planned => false
        :claimed(_) | :bored(_) => true
        :poured(_, ended) => hour - ended < until
      }
    })
  )
}

// Tries each hour in turn. All concrete is hard within a day.
fn Model.opening(self, pile: Int) -> Int? {
  for hour in @hour..@hour + 24 {
    if @responsible(pile, hour).is_empty() { return hour }
  }

  none
}

fn Model.blocks(self, pile: Int) -> Int {
  @piles_where(other => {
    other != pile
      and @stages[other] is :planned
      and @gap_squared(pile, other) < @spacing.widest().pow(2)
  }).size
}

pub fn Model.held_by(self, rig: Str) -> Int? {
  @piles_where(pile => @stages[pile] == :claimed(rig)).first()
}

// A hole if the rig has one, or else its claim.
pub fn Model.next_to_pour(self, rig: Str) -> Int? {
  @piles_where(pile => @stages[pile] == :bored(rig)).first() else @held_by(rig)
}

fn Model.offer(edit self, rig: Str, pile: Int) -> Expected {
  responsible = @responsible(pile, @hour)
  if not responsible.is_empty() { return :wait(pile, @opening(pile), responsible) }
  @stages[pile] = :claimed(rig)
  @began[pile] = @hour
  :pile(pile)
}

fn Model.offer_again(self, pile: Int) -> Expected {
  responsible = @responsible(pile, @hour)
  if responsible.is_empty() { :pile(pile) } else { :stop(pile, responsible) }
}

pub fn Model.claim_exactly(edit self, rig: Str, pile: Int) -> Expected {
  if @held_by(rig) is some(held) {
    return if held == pile { @offer_again(pile) } else { :refusal }
  }

  if @stages[pile] is :planned { @offer(rig, pile) } else { :refusal }
}

pub fn Model.claim_near(edit self, rig: Str, near: Int, within: Int) -> Expected {
  if @held_by(rig) is some(held) { return @offer_again(held) }
  nearby = @piles_where(pile => {
    @stages[pile] is :planned and @gap_squared(pile, near) <= within * within
  })

  best = nearby.min_by(pile => {
    (@opening(pile) else Int.max_value(), @blocks(pile), @gap_squared(pile, near))
  })

  @offer(rig, best else return :refusal)
}

pub fn Model.bore(edit self, pile: Int, rig: Str) { @stages[pile] = :bored(rig) }
pub fn Model.pour(edit self, pile: Int, rig: Str) { @stages[pile] = :poured(rig, @hour) }

pub fn Model.release(edit self, pile: Int) {
  @stages[pile] = :planned
  _ = @began.swap_remove(pile)
}

pub type HoursAgo = Int where -1 <= it <= 5
pub type News = bored | poured(HoursAgo) | corrected(HoursAgo) | untouched

// Returns whether the report is accepted. It may be about any pile, and from any rig.
pub fn Model.report(edit self, rig: Str, pile: Int, news: News, is_unclaimed: Bool) -> Bool {
  stage = @stages[pile]
  is_allowed = match stage {
    :planned => is_unclaimed or news is :untouched
    :claimed(owner) => owner == rig or (news is :bored and is_unclaimed)
    :bored(owner) | :poured(owner, _) => owner == rig
  }

  if not is_allowed { return false }
  match news {
    :untouched => {
      if stage is :bored(_) | :poured(_, _) { return false }
      @release(pile)
    }
    :bored => {
      if stage is :poured(_, _) { return false }
      if stage is :planned { @began[pile] = @hour }
      @bore(pile, rig)
    }
    :poured(hours_ago) => {
      ended = @hour - hours_ago
      if ended > @hour or (stage is :poured(_, recorded) and ended < recorded) { return false }
      if @is_open(pile) and ended < @began[pile] { return false }
      @stages[pile] = :poured(rig, ended)
    }
    :corrected(hours_ago) => {
      ended = @hour - hours_ago
      if stage is not :poured(_, _) or ended > @hour { return false }
      if @began.get(pile) is some(start) and ended < start { return false }
      @stages[pile] = :poured(rig, ended)
    }
  }

  true
}

pub fn Model.has_zone(self, pile: Int) -> Bool {
  @stages[pile] is not :planned and @remark(pile) != "hardened"
}

pub fn Model.end(self, pile: Int) -> Int? {
  if @stages[pile] is :poured(_, hour) { hour } else { none }
}

fn Model.is_open(self, pile: Int) -> Bool { @stages[pile] is :claimed(_) | :bored(_) }

// The piles whose zones this claim or hole is in.
pub fn Model.threats(self, pile: Int) -> List<Int> {
  if @is_open(pile) { @responsible(pile, @hour) } else { [] }
}

// The claims and holes that are in this pile's zone.
pub fn Model.threatened_by(self, pile: Int) -> List<Int> {
  @piles_where(other => @threats(other).has(pile))
}

// The warning about each other pour with which this pile's pour breaks a row of the table.
pub fn Model.engineer_warnings(self, pile: Int) -> List<Text> {
  :poured(_, own_end) = @stages[pile] else return []
  var lines = List<Text>()
  for other, stage in @stages {
    :poured(rig, ended) = stage else continue
    is_broken = @spacing.rows.any(((hours, meters)) => {
      @gap_squared(pile, other) < meters * meters and -hours < ended - own_end < hours
    })

    if other != pile and is_broken {
      pour = "P{other} is poured by {rig}, ended {hour_text(ended)}"
      lines.push("warning: {pour}, and was too near P{pile} while one was fresh. Tell the engineer")
    }
  }

  lines.sorted()
}

pub fn hour_text(hour: Int) -> Text { time.Timestamp.of(noon + 1h * hour).text() }

pub fn names(piles: [Int]) -> List<Text> { piles.map(pile => "P{pile}").sorted() }

// The last column of the pile's line in the status.
pub fn Model.remark(self, pile: Int) -> Text {
  responsible = names(@responsible(pile, @hour)).join(", ")
  match @stages[pile] {
    :planned => {
      hour = @opening(pile) else return "no known opening ({responsible})"
      if hour == @hour { "clear" } else { "opens {hour_text(hour)} ({responsible})" }
    }
    :claimed(_) | :bored(_) => {
      zone = "keep {@spacing.widest()} m clear, since {hour_text(@began[pile])}"
      if responsible.is_empty() { zone } else { "{zone}; TOO NEAR {responsible}" }
    }
    :poured(_, ended) => {
      (until, meters) =
        @spacing.rows.first_where(row => @hour - ended < row.0) else return "hardened"
      "keep {meters} m clear until {hour_text(ended + until)}"
    }
  }
}

pub fn Model.pile_sheet(self) -> Text {
  "name,x,y\n" + @listed.map(pile => "P{pile},{@spots[pile].x},{@spots[pile].y}\n").join("")
}

pub fn Model.spacing_sheet(self) -> Text {
  "until_hours,distance_m\n" + @spacing.rows.map(row => "{row.0},{row.1}\n").join("")
}

pub type Edit = put(Spot) | put_last | remove

// What the engineer would have, whether or not it's allowed.
pub fn Model.edited(self, edits: [(Int, Edit)], spacing: Table?) -> Model {
  var next = Model { ..self, spacing: spacing else @spacing }
  for (pile, change) in edits {
    if change is :put(spot) { next.spots[pile] = spot } else { next.listed.retain(p => p != pile) }
    if change is not :remove { next.listed.push_unique(pile) }
  }

  next
}

fn by_name(piles: [Int]) -> List<Int> { piles.sorted_by(pile => "P{pile}") }

pub fn Model.describe(self, pile: Int) -> Text {
  match @stages[pile] {
    :planned => "P{pile} is planned"
    :claimed(rig) => "P{pile} is claimed by {rig}"
    :bored(rig) => "P{pile} is bored by {rig}"
    :poured(rig, hour) => "P{pile} is poured by {rig}, ended {hour_text(hour)}"
  }
}

pub fn Model.refusals(self, next: Model, may_relax: Bool) -> List<Text> {
  var reasons = List<Text>()
  for pile in by_name(@piles_where(pile => @stages[pile] is not :planned)) {
    if not next.listed.has(pile) {
      reasons.push("{@describe(pile)}, so it can't be removed")
    } else if next.spots[pile] != @spots[pile] {
      reasons.push("{@describe(pile)}, so it can't be moved")
    }
  }

  claimed = by_name(@piles_where(pile => @stages[pile] is :claimed(_)))
  for at, a in claimed {
    for b in claimed[at + 1..] {
      if @gap_squared(a, b) < next.spacing.widest().pow(2) {
        reasons.push("P{a} and P{b} are both claimed, and would be too near each other")
      }
    }
  }

  is_as_strict =
    @spacing.rows.all(was => next.spacing.rows.any(row => row.0 >= was.0 and row.1 >= was.1))
  if not is_as_strict and not may_relax {
    reasons.push("the new table is less strict. Add --relax if that is meant")
  }

  reasons.map(reason => "not revised: {reason}")
}

// A warning for each place that one of these piles shares with any other.
pub fn Model.place_warnings(self, placed: [Int]) -> List<Text> {
  var lines = List<Text>()
  for pile in by_name(@listed) {
    here = @piles_where(other => @spots[other] == @spots[pile])
    if here.size > 1 and here.any(other => placed.has(other)) {
      lines.push_unique("warning: these piles share a place: {names(here).join(", ")}")
    }
  }

  lines
}

// The lines below the count, in the answer to a revision that isn't refused.
pub fn Model.news(self, next: Model) -> List<Text> {
  var lines = List<Text>()
  for pile in by_name(List.filled_by(@spots.size, pile => pile)) {
    place = "x {next.spots[pile].x} m, y {next.spots[pile].y} m"
    match (@listed.has(pile), next.listed.has(pile)) {
      (true, false) => lines.push("  removed P{pile}")
      (false, true) => lines.push("  added P{pile} at {place}")
      (true, true) if next.spots[pile] != @spots[pile] => lines.push("  moved P{pile} to {place}")
      else => {}
    }
  }

  if next.spacing != @spacing { lines.push("  the table changed") }
  for pile in by_name(next.listed) {
    for other in names(next.threats(pile)) {
      lines.push("warning: {@describe(pile)}, and is too near {other}. Tell that crew")
    }
  }

  placed = next.piles_where(pile => not @listed.has(pile) or next.spots[pile] != @spots[pile])
  lines + next.place_warnings(placed)
}
