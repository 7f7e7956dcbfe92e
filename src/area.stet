// Checks and saves a crew's claim or report, under the locks of the map squares around its pile.
//
// A lock lasts only as long as a command, and the kernel drops it if the command dies. A claim is
// a record in a square's file, so it outlasts any crash.
part of site

import ./reports { Refusal, Report, is_as_reported, keeps_ground_safe }
import ./zones { Ground, Obstacle, break_a_row, forbids }

// The map squares around one pile, as they were read under locks that are held until this is
// dropped. It's the only way to change a pile's state.
pub type Area {
  locks: List<io.File>,
  path: Path,  // the file of the pile's own square
  own_square: List<Position>,
  pub readonly spacing: Spacing,
  pub readonly position: Position,
  pub readonly neighbors: List<Position>,
  pub readonly now: Moment,
}
  claim @own_square.has(@position)

pub fn LockedSite.lock_area(self, pile: Pile) -> Area {
  claim before Site.read_square(_, wanted, _) { Locks.lock_square(square: wanted) returned _ }

  // The Area keeps every lock that was taken.
  claim if succeeds {
    every Locks.lock_square(_, _) returned taken {
      result.locks.any(kept => kept.name == taken.name)
    }
  }

  // Every command takes its locks in the same order, so two never wait for each other.
  claim before Locks.lock_square(_, next) {
    every Locks.lock_square(_, earlier) returned _ {
      (earlier.column, earlier.row) < (next.column, next.row)
    }
  }

  // The folder that holds the squares is synced after the last of them has been read.
  claim if succeeds {
    after Site.read_square(_, _, _) returned _ {
      any io.sync(path) returned _ { path == @site.squares_folder() }
    }
  }

  // So is the one that holds the plan, in case a revision was killed as it saved that.
  claim if succeeds {
    any io.sync(path) returned _ { path == @site.folder }
  }

  // The site's own name is synced too, since nothing in the site lasts without it.
  claim if succeeds {
    any io.real_path(given) returned real {
      given == @site.folder
        and any io.sync_parent(path) returned _ { path == system.any_path(real) }
    }
  }

  claim if succeeds { last Clock.now returned time and time == result.now }
  claim if succeeds {
    result.position.pile == pile and result.spacing == @site.plan.spacing
  }

  // The file that a save will replace is the one that the pile's own square was read from.
  claim if succeeds {
    any Site.read_square(site, square, _) returned found {
      site.square_path(square) == result.path and found == result.own_square
    }
  }

  // The neighbors are exactly the other piles in the files that were read, in their saved states.
  claim if succeeds {
    every Site.read_square(_, _, _) returned found {
      every other in found { other.pile == pile or result.neighbors.has(other) }
    }
  }

  claim if succeeds {
    every other in result.neighbors {
      other.pile != pile and any Site.read_square(_, _, _) returned found { found.has(other) }
    }
  }

  // No pile that any row of the table reaches is left out, whichever square it's in.
  claim if succeeds {
    every other in @site.plan.piles, row in @site.plan.spacing.rows {
      if other != pile and are_closer(other.center, pile.center, row.distance) {
        result.neighbors.any(neighbor => neighbor.pile == other)
      }
    }
  }

  var held = List<io.File>(), positions = List<Position>(), own_square = List<Position>()
  home = pile.center.square(@site.plan.side)
  around = pile.center.squares_around(@site.plan.side)
  for at, square in around {
    invariant every other in @site.plan.piles {
      if around[..at].has(other.center.square(@site.plan.side)) {
        positions.any(position => position.pile == other)
      }
    }

    piles = @site.plan.squares.get(square) else continue
    held.push(@locks.lock_square(square))
    found = @site.read_square(square, piles)
    if square == home { own_square = found }
    positions.append(found)
  }

  @site.sync_names()

  Area {
    locks: held,
    path: @site.square_path(home),
    own_square,
    spacing: @site.plan.spacing,
    position: own_square.first_where(other => other.pile == pile)
      else panic("the pile is from the plan"),
    neighbors: positions.filter(other => other.pile != pile),
    now: Clock.now(),
  }
}

pub fn Area.obstacles(self) -> List<Obstacle> {
  claim @ground().is_blocked_by(result, @now)
  claim result.map(found => found.source)
    == @neighbors.filter(other => forbids(@spacing, other, @position.pile.center, @now))

  zones.obstacles(@spacing, @neighbors, @position.pile.center, @now)
}

pub spec fn Area.ground(self) -> Ground {
  Ground { spacing: @spacing, others: @neighbors, point: @position.pile.center }
}

spec fn Area.is_free(self) -> Bool { @position.state is :planned and @ground().is_clear(@now) }

// What a crew needs before it drills: the latest save succeeded, and it was this rig's claim on
// this pile, which was nobody else's and was outside every zone.
pub spec fn is_saved_and_clear(pile: Pile, rig: Name) -> Bool {
  last Area.save(area, state) returned _
    and area.position.pile == pile
    and state is :claimed(work)
    and work.rig == rig
    and (area.position.state is :planned or area.position.state == state)
    and area.ground().is_clear(area.now)
}

// Every change is one pile's, so it replaces one file, and a crash can't leave half of it.
fn Area.save(self, state: State) {
  // A new claim is only ever saved on a planned pile that's outside every zone.
  proved require if state is :claimed(_) and state != @position.state { @is_free() }
  proved require keeps_ground_safe(@position.state, state)
  claim if succeeds { io.save(durable: true) returned _ }
  claim io.save.calls.size <= 1
  claim never uses files except [io.save]

  // In the file that's written, this pile has the new state, and every other keeps its own.
  claim before io.save(path, contents, _) {
    path == @path and any file: SquareFile {
      json.means_as_saved(contents, file)
        and file.positions.size == @own_square.size
        and every i, was in @own_square {
          file.positions[i].pile == was.pile
            and file.positions[i].state
              == if was.pile == @position.pile { state } else { was.state }
        }
    }
  }

  positions = @own_square.map(other => {
    if other.pile == @position.pile { Position { pile: other.pile, state } } else { other }
  })

  io.save(@path, file_text(SquareFile { positions }))
}

pub type Verdict =
  | granted
  | still_held(in_the_way: List<Obstacle>)  // by the rig that asked
  | taken
  | blocked(in_the_way: List<Obstacle>)

// This uses up the Area, whose records are out of date once it has saved.
pub fn Area.claim_for(take self, rig: Name) -> Verdict {
  claim if succeeds { (result is :granted) == (old self).is_free() }
  claim if fails { Area.save failed }
  claim if succeeds and result is :granted | :still_held(_) {
    any Area.save(_, state) returned _ { state is :claimed(work) and work.rig == rig }
  }

  claim if succeeds and result is :granted | :still_held([]) {
    is_saved_and_clear(old @position.pile, rig)
  }

  in_the_way = @obstacles()
  match @position.state {
    :planned => {
      if not in_the_way.is_empty() { return :blocked(in_the_way) }
      @save(:claimed(Work { rig, since: @now.round_down(1s) }))
      :granted
    }
    :claimed(work) if work.rig == rig => {
      @save(@position.state)  // The run that made the claim may have failed to sync it.
      :still_held(in_the_way)
    }
    :claimed(_) | :bored(_) | :poured(_) => :taken
  }
}

pub data Refused { position: Position, reason: Refusal }

// Work without a claim, or a pour that ended later than was thought, can leave active work inside a
// zone. `in_the_way` is about the pile's own work, and `endangered` about that of its neighbors.
pub data Receipt {
  position: Position,
  is_repeat: Bool,
  taken_from: Name?,      // the other rig whose claim this hole has ended
  replaced_end: Moment?,  // what was recorded before a correction changed it
  in_the_way: List<Obstacle>,
  endangered: List<Position>,
  clashing_pours: List<Position>,  // which this pour may have harmed, or been harmed by
}

// The latest save succeeded, and gave the pile of this name the state that its crew reported.
pub spec fn is_recorded(pile: Name, report: Report) -> Bool {
  last Area.save(area, state) returned _
    and area.position.pile.name == pile
    and is_as_reported(area.position.state, state, report, area.now)
}

// This saves even if nothing has changed, since an earlier try may have failed to sync.
pub fn Area.record(take self, report: Report) -> Receipt {
  claim if succeeds { Area.save(state: result.position.state) returned _ }
  claim if succeeds { is_recorded(old @position.pile.name, report) }
  claim before Area.save(area, state) {
    if state is :planned and area.position.state is :claimed(work) {
      report.finding is :untouched and report.rig == work.rig
    }
  }

  claim before Area.save(area, state) {
    if area.position.state is :poured(was) and state is :poured(next) and next.ended < was.ended {
      report.finding == :corrected(next.ended) and report.rig == was.rig
    }
  }

  // Whoever has claimed the pile, only a failed save keeps a new hole off the record.
  claim if fails and report.finding is :bored and report.is_unclaimed {
    if old @position.state is :planned | :claimed(_) { Area.save failed }
  }

  // No rig loses its claim to another without a warning, and none is said to that hasn't.
  claim if succeeds {
    every rig: Name {
      (result.taken_from == rig) == ((old @position.state).is_claim_of(rig) and rig != report.rig)
    }
  }

  // The warnings name exactly the claims and open holes that are now in this pile's zone.
  claim if succeeds {
    result.endangered == (old @neighbors).filter(other => {
      other.state is :claimed(_) | :bored(_)
        and forbids(old @spacing, result.position, other.pile.center, old @now)
    })
  }

  // If the pile is a hole, they also name exactly the piles whose zones it's in.
  claim if succeeds and result.position.state is :bored(_) {
    result.in_the_way == (old self).obstacles()
  }

  // If it's a pour, they name exactly the other pours with which it breaks the table.
  claim if succeeds {
    result.clashing_pours
      == (old @neighbors).filter(other => break_a_row(old @spacing, result.position, other))
  }

  state = reports.apply(@position.state, report, @spacing, @now) catch reason {
    fail Refused { position: @position, reason }
  }

  @save(state)
  position = Position { pile: @position.pile, state }
  is_repeat = state == @position.state
  Receipt {
    position,
    is_repeat,
    taken_from: if @position.state.rig() != report.rig { @position.state.rig() } else { none },
    replaced_end: match (report.finding, @position.state) {
      (:corrected(_), :poured(was)) if not is_repeat => was.ended
      else => none
    },
    in_the_way: if state.is_active() { @obstacles() } else { [] },
    endangered: @neighbors.filter(other => {
      other.state.is_active()
        and zones.obstacle(@spacing, position, other.pile.center, @now) is not none
    }),
    clashing_pours: @neighbors.filter(other => zones.pours_clash(@spacing, position, other)),
  }
}
