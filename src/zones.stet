// The exclusion zones around active work and fresh concrete.
import ./map { Distance, Point, are_closer }
import ./piles { Pile, Position, State }
import ./spacing { Spacing }

// The engineer's rule, straight from the table: whether `source` forbids drilling at `point`.
pub spec fn forbids(spacing: Spacing, source: Position, point: Point, now: Moment) -> Bool {
  any row in spacing.rows {
    are_closer(source.pile.center, point, row.distance) and match source.state {
      :planned => false
      :claimed(_) | :bored(_) => true
      :poured(pour) =>
        (now.micros() - pour.ended.micros()) * 100 < row.until_hours.units * 3_600_000_000
    }
  }
}

// Whether a pile keeps rigs off some ground now, and would keep them off none in its next state.
// Every zone has the pile's own center in it.
pub spec fn loses_its_zone(spacing: Spacing, was: Position, next: State, now: Moment) -> Bool {
  forbids(spacing, was, was.pile.center, now)
    and not forbids(spacing, Position { pile: was.pile, state: next }, was.pile.center, now)
}

// Sums of times are clamped here, in about the year 20,000.
const end_of_time = Moment.from_seconds(576_460_752_303)

// A pile that's in the way. `until` is none for active work, whose end nobody knows.
pub data Obstacle { source: Position, until: Moment? }

// Whether the pile is in the way until just the time that's given, or with none, for good.
pub spec fn Obstacle.ends_as_told(self, spacing: Spacing, point: Point) -> Bool {
  every time: Moment {
    if @until is some(until) and until <= time {
      until >= end_of_time or not forbids(spacing, @source, point, time)
    } else {
      forbids(spacing, @source, point, time)
    }
  }
}

// For claims: a point where a crew wants to drill, and the other piles that may be in its way.
pub spec data Ground { spacing: Spacing, others: List<Position>, point: Point }

pub spec fn Ground.is_clear(self, time: Moment) -> Bool {
  every other in @others { not forbids(@spacing, other, @point, time) }
}

// Whether the list names all the piles that are in the way and no others, each with its true end.
pub spec fn Ground.is_blocked_by(self, in_the_way: [Obstacle], now: Moment) -> Bool {
  (every found in in_the_way {
    @others.has(found.source)
      and forbids(@spacing, found.source, @point, now)
      and found.ends_as_told(@spacing, @point)
  })
    and every other in @others {
      if forbids(@spacing, other, @point, now) { in_the_way.any(found => found.source == other) }
    }
}

// Whether this is the first moment from now on at which the ground is clear. It's none if waiting
// alone never clears it.
pub spec fn Ground.opens_at(self, opening: Moment?, now: Moment) -> Bool {
  if opening is some(first) {
    now <= first and (first >= end_of_time or @is_clear(first)) and every time: Moment {
      if now <= time < first { not @is_clear(time) }
    }
  } else {
    every time: Moment { not @is_clear(time) }
  }
}

pub fn obstacle(spacing: Spacing, source: Position, point: Point, now: Moment) -> Obstacle? {
  claim (result is not none) == forbids(spacing, source, point, now)
  claim if result is some(found) { found.source == source }
  claim if result is some(found) { (found.until is none) == source.state.is_active() }
  claim if result is some(found) { found.ends_as_told(spacing, point) }

  if source.state is :planned { return none }
  wait = try spacing.wait_between(source.pile.center, point)
  :poured(pour) = source.state else return Obstacle { source, until: none }
  if now - pour.ended < wait { Obstacle { source, until: pour.ended + wait } } else { none }
}

pub fn obstacles(
  spacing: Spacing,
  others: [Position],
  point: Point,
  now: Moment,
) -> List<Obstacle> {
  claim every other in others {
    if forbids(spacing, other, point, now) { result.any(found => found.source == other) }
  }

  claim every found in result {
    others.has(found.source) and forbids(spacing, found.source, point, now)
  }

  claim every found in result { found.ends_as_told(spacing, point) }

  others.filter_map(other => obstacle(spacing, other, point, now))
}

// Returns when the last of these is out of the way, or none if that isn't known.
pub fn opening(in_the_way: [Obstacle], now: Moment) -> Moment? {
  claim (result is none) == in_the_way.any(found => found.until is none)
  claim if result is some(time) {
    every found in in_the_way { found.until is some(until) and until <= time }
  }

  claim if result is some(time) { now <= time }
  claim if result is some(time) { time == now or in_the_way.any(found => found.until == time) }

  var latest = now
  for found in in_the_way { latest = max(latest, try found.until) }
  latest
}

pub proof fn Ground.opens_with_last_obstacle(self, in_the_way: [Obstacle], now: Moment) {
  require @is_blocked_by(in_the_way, now)
  claim @opens_at(opening(in_the_way, now), now)
}

// Whether both piles are poured, nearer than a row's distance and less than its hours apart.
pub spec fn break_a_row(spacing: Spacing, a: Position, b: Position) -> Bool {
  a.state is :poured(one) and b.state is :poured(other) and any row in spacing.rows {
    apart = (one.ended.micros() - other.ended.micros()) * 100
    limit = row.until_hours.units * 3_600_000_000
    are_closer(a.pile.center, b.pile.center, row.distance) and -limit < apart < limit
  }
}

// This goes by the two ends alone, even where the pours have a start. So it can miss drilling that
// began in a zone and ended after the zone had gone.
pub fn pours_clash(spacing: Spacing, a: Position, b: Position) -> Bool {
  claim result == break_a_row(spacing, a, b)

  // The engineer hears of a pair just if the later pour ended inside the earlier one's zone.
  claim if a.state is :poured(one) and b.state is :poured(other) {
    result
      == if one.ended <= other.ended {
        forbids(spacing, a, b.pile.center, other.ended)
      } else {
        forbids(spacing, b, a.pile.center, one.ended)
      }
  }

  (:poured(one), :poured(other)) = (a.state, b.state) else return false
  wait = spacing.wait_between(a.pile.center, b.pile.center) else return false
  (one.ended - other.ended).abs() < wait
}

// The circle to keep clear around a pile, and when it next shrinks. That's none for active work.
pub data Zone { radius: Distance, until: Moment? }

pub fn zone(spacing: Spacing, source: Position, now: Moment) -> Zone? {
  // The zone that's shown is exactly the ground on which a crew is refused.
  claim every point: Point {
    forbids(spacing, source, point, now)
      == (result is some(shown) and are_closer(source.pile.center, point, shown.radius))
  }

  claim if result is some(shown) { (shown.until is none) == source.state.is_active() }

  // It keeps that size until the time that's given.
  claim if result is some(shown) and shown.until is some(until) {
    every point: Point, time: Moment {
      if now <= time < until {
        forbids(spacing, source, point, time) == are_closer(source.pile.center, point, shown.radius)
      }
    }
  }

  // From then on, only narrower rows apply.
  claim if result is some(shown) and shown.until is some(until) and until < end_of_time {
    source.state is :poured(pour) and every row in spacing.rows {
      if row.distance >= shown.radius { pour.ended + row.wait() <= until }
    }
  }

  match source.state {
    :planned => none
    :claimed(_) | :bored(_) => Zone { radius: spacing.widest(), until: none }
    :poured(pour) => {
      row = try spacing.row_at(now - pour.ended)
      Zone { radius: row.distance, until: pour.ended + row.wait() }
    }
  }
}

pub fn has_zone(spacing: Spacing, state: State, now: Moment) -> Bool {
  claim every pile: Pile {
    result == forbids(spacing, Position { pile, state }, pile.center, now)
  }

  match state {
    :planned => false
    :claimed(_) | :bored(_) => true
    :poured(pour) => spacing.row_at(now - pour.ended) is not none
  }
}

// A zone never grows with age, so waiting can't bring a pile back into one.
pub proof fn zones_only_shrink(
  spacing: Spacing,
  source: Position,
  point: Point,
  now: Moment,
  later: Moment,
) {
  require now <= later
  claim if forbids(spacing, source, point, later) { forbids(spacing, source, point, now) }
}

// Once a pile has been found clear of active work, neither of the two can ever be in the other's
// zone, whichever is poured first and whenever that is.
pub proof fn claims_never_harm_each_other(
  spacing: Spacing,
  first: Position,
  second: Position,
  now: Moment,
) {
  require first.state.is_active() and not forbids(spacing, first, second.pile.center, now)
  claim every state: State, time: Moment {
    not forbids(spacing, Position { pile: first.pile, state }, second.pile.center, time)
      and not forbids(spacing, Position { pile: second.pile, state }, first.pile.center, time)
  }
}
