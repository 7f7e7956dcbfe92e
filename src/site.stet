// Makes and reads the folder that the crews share. layout.stet says what's in it.
//
// A lock lasts only as long as a command, and the kernel drops it if the command dies. A claim is
// a record in a square's file, so it outlasts any crash.
part revising

import codec
import file_trees
import io
import json { Json }
import sha256
import system
import ./access { Access, LostAccess }
import ./layout {
  lock_path, locks_folder, numbered_squares, original_squares, plan_path, square_name, square_path,
  with_draft,
}
import ./map { Square, are_closer }
import ./piles { Name, Pile, Position, State, Work }
import ./plan { Design, PileList, Plan }
import ./reports { Refusal, Report, is_as_reported, keeps_ground_safe }
import ./spacing { Spacing }
import ./survey { Survey }
import ./zones { Ground, Obstacle, break_a_row, forbids }

pub data Damaged { file: Text, reason: Text }
pub data Busy { lock: Text }
pub data MissingLock { path: Text }  // a square's, or the folder of them all

pub type Site {
  folder: Path,
  patience: Duration,
  design_lock: io.File?,  // While this is held, no other command can revise the plan.
  revision: Size,         // how many revisions it has had
  is_fenced: Bool,        // whether the squares have been moved to where older copies don't look
  pub readonly plan: Plan,
}
  claim @is_fenced or @revision == 0

// Older copies of this program don't know `revision`, and refuse a plan that has one. So it's left
// out until the first revision.
data PlanFile { revision: Size? = none, spacing: Spacing, piles: List<Pile> }
PlanFile is Json { is_saved = true }

data SquareFile { positions: List<Position> }
SquareFile is Json { is_saved = true }

fn file_text<T: Json>(value: T) -> Text {
  claim if json.is_lossless<T>() { json.means_as_saved(result, value) }

  "{json.pretty(json.encode(value))}\n"
}

// The folder appears whole or not at all, and never replaces one that is there already. Every
// square gets its files now, so a missing one is always damage, and never taken for clear ground.
pub fn create(folder: Path, plan: Plan) {
  claim never uses files except [file_trees.save_tree_with, file_trees.TreeWriter.add_file]
  claim before file_trees.save_tree_with(_, asked, _) { not asked.replace_target }

  options = system.TreeOptions {
    max_total_bytes: Size.largest(),
    max_entries: Size.largest(),
    mode: 0o666,
  }

  file_trees.save_tree_with(folder, options, tree => {
    plan_file = PlanFile { spacing: plan.spacing, piles: plan.piles }
    tree.add_file("plan.json", add => add(file_text(plan_file)))
    for name in ["design", "queue"] {
      tree.add_file("locks/{name}", _ => {})
    }

    for square, piles in plan.squares {
      positions = piles.map(pile => Position { pile, state: :planned })
      name = square_name(square)
      tree.add_file("squares/{name}.json", add => add(file_text(SquareFile { positions })))
      tree.add_file("locks/{name}", _ => {})
    }
  })
}

fn take_lock(file: io.File, patience: Duration, is_shared: Bool) {
  file.lock(patience, shared: is_shared) catch io.Error { reason: :busy, .. } {
    fail Busy { lock: file.name }
  }
}

// Crews open this lock to read and revisions to write, as they do the plan, so it's shared as the
// plan is. It only gets its name after that, or a kill could leave one that nobody else can open.
fn make_site_lock(folder: Path, path: Path, is_for_crew: Bool) {
  _ = io.open(plan_path(folder))  // Nothing is made in a folder that isn't a site.
  locks = locks_folder(folder)
  if not io.exists(locks) { fail MissingLock { path: locks.display() } }

  access = Access.of_files(folder, [plan_path(folder)]).writable_by_owner()
  with_draft(locks, draft => {
    // A crew's hole has to be recorded, even if the site's owner then can't write this lock. On
    // a disk with no ACLs the draft is then left with the crew's umask, and is used as it is.
    _ = access.make_file(draft) catch LostAccess(lost) {
      if not is_for_crew or lost is not :owner(_) { fail lost }
    }

    io.rename_new(draft, path) catch io.Error { reason: :exists, .. } {}
  })
}

// A site from an older version doesn't have these two locks yet.
fn lock_whole_site(folder: Path, name: Str, patience: Duration, is_shared: Bool) -> io.File {
  claim never uses files except [files.read, make_site_lock, io.open_to_write, io.File.lock]

  path = lock_path(folder, name)
  if not io.exists(path) { make_site_lock(folder, path, is_for_crew: is_shared) }
  file = if is_shared { io.open(path) } else { io.open_to_write(path, create: false) }
  take_lock(file, patience, is_shared)
  file
}

// Take this before any other lock. Crews whose commands kept overlapping could keep a revision out
// for good, so once one is waiting, they queue behind it.
fn lock_design(folder: Path, patience: Duration, is_shared: Bool) -> io.File {
  claim if succeeds { result.name == lock_path(folder, "design").display() }
  claim if succeeds {
    any io.File.lock(file, _, shared) returned _ {
      file.name == result.name and shared == is_shared
    }
  }

  _queue = lock_whole_site(folder, "queue", patience, is_shared)
  lock_whole_site(folder, "design", patience, is_shared)
}

pub spec fn Site.holds_design(self) -> Bool {
  @design_lock is some(file) and file.name == lock_path(@folder, "design").display()
}

// For a crew's command. `patience` is how long to wait for each lock.
pub fn Site.open(folder: Path, patience: Duration) -> Site {
  claim before Site.read(_, _, _) { lock_design returned _ }
  claim if succeeds { result.holds_design() }

  Site.read(folder, patience, lock_design(folder, patience, is_shared: true))
}

pub fn Site.read(folder: Path, patience: Duration, take design_lock: io.File?) -> Site {
  // The piles and the table are the ones in the plan's file.
  claim if succeeds {
    any io.read(from, _) returned contents {
      from == plan_path(folder) and any file: PlanFile {
        json.means_as_saved(json.unmarked(contents), file)
          and file.spacing == result.plan.spacing
          and file.piles == result.plan.piles
          and (file.revision else 0) == result.revision
      }
    }
  }

  // The first revision fences the squares off in this folder, and removes it after it has saved the
  // plan, so look for it first.
  has_begun_revising = io.exists(numbered_squares(folder, 0))
  path = plan_path(folder)
  saved = io.read(path)
  file = json.decode_saved<PlanFile>(saved) catch e {
    fail Damaged { file: path.display(), reason: "{e}" }
  }

  piles = PileList(take file.piles) catch e {
    fail Damaged { file: path.display(), reason: "it lists {e.name} twice" }
  }

  Site {
    folder,
    patience,
    design_lock,
    revision: file.revision else 0,
    is_fenced: has_begun_revising or file.revision is not none,
    plan: Plan(Design { spacing: file.spacing, piles }),
  }
}

fn Site.squares_folder(self) -> Path {
  if @is_fenced { numbered_squares(@folder, @revision) } else { original_squares(@folder) }
}

// Whether a revision has moved the squares since this was read.
pub fn Site.is_outdated(self) -> Bool {
  latest = Site.read(@folder, @patience, none)
  latest.revision != @revision or latest.is_fenced != @is_fenced
}

fn Site.square_path(self, square: Square) -> Path { square_path(@squares_folder(), square) }

fn Site.read_square(self, square: Square, piles: [Pile]) -> List<Position> {
  claim if succeeds { result.map(position => position.pile) == piles }

  // The records are the ones in that square's file. So a file that can't be read is never taken
  // for clear ground.
  claim if succeeds {
    any io.read(path, _) returned contents {
      path == @square_path(square)
        and json.means_as_saved(json.unmarked(contents), SquareFile { positions: result })
    }
  }

  path = @square_path(square)
  saved = io.read(path)
  file = json.decode_saved<SquareFile>(saved) catch e {
    fail Damaged { file: path.display(), reason: "{e}" }
  }

  if file.positions.map(position => position.pile) != piles {
    fail Damaged { file: path.display(), reason: "its piles aren't the ones in the plan" }
  }

  file.positions
}

// A save puts a new file in the old one's place, so it changes this.
fn Site.square_stats(self) -> List<system.Stat?> {
  @plan.squares.map((square, _) => io.stat(@square_path(square)))
}

// This takes no locks, so that a stuck command can't hide the site from everyone. Squares that were
// read on either side of a save may never have stood together, so then it starts again. The result
// is the site as it was at one moment, though that may be out of date at once.
pub fn Site.survey(self) -> Survey {
  claim if succeeds { identical(result.plan, @plan) }
  claim if succeeds { last Clock.now returned time and time == result.now }
  claim if succeeds {
    every square, positions in result.squares {
      any Site.read_square(_, from, _) returned found { from == square and found == positions }
    }
  }

  loop {
    stats = @square_stats()
    var squares = Map<Square, List<Position>>()
    for square, piles in @plan.squares { squares[square] = @read_square(square, piles) }
    now = Clock.now()
    if @square_stats() == stats { return Survey(@plan, squares, now) }
  }
}

// Files are locked, and not folders, since a folder's lock doesn't reach other machines on NFS.
fn Site.lock(self, name: Str, create: Bool) -> io.File {
  claim never uses files except [io.open_to_write, io.File.lock]
  claim if succeeds { result.name == lock_path(@folder, name).display() }
  claim if succeeds {
    any io.File.lock(file, _, is_shared) returned _ { file.name == result.name and not is_shared }
  }

  file = io.open_to_write(lock_path(@folder, name), create: create, durable: false)
  take_lock(file, @patience, is_shared: false)
  file
}

// Keeps out the rig's other commands until the result is dropped. Take it before any square's lock.
pub fn Site.lock_rig(self, rig: Name) -> io.File {
  @lock("rig-{codec.hex(sha256.sha256(rig))}", create: true)
}

// A crew doesn't make a lock file that has gone, because someone may still hold the old one. Only a
// revision does, once people have stopped all commands.
fn Site.lock_square(self, square: Square) -> io.File {
  claim if succeeds { io.File.lock(shared: false) returned _ }
  claim if succeeds {
    result.name == lock_path(@folder, square_name(square)).display()
  }

  claim before io.open_to_write(_, create, _) { not create }

  @lock(square_name(square), create: false) catch io.Error { reason: :missing, path, .. } {
    fail MissingLock { path }
  }
}

// A command may have been killed before it could sync the file that it replaced, or the site that
// it made. Nothing may be built on that change while a power cut could still undo it.
fn Site.sync_names(self) {
  claim never uses files except [files.read, io.sync, io.sync_parent]

  // The crew may have named the site by a link, or as `.`, so this needs its real path.
  io.sync_parent(system.any_path(io.real_path(@folder)))
  io.sync(@folder)
  io.sync(@squares_folder())
}

// The map squares around one pile, as they were read under locks that are held until this is
// dropped. It's the only way to change a pile's state.
pub type Area {
  locks: List<io.File>,
  path: Path,  // the file of the pile's own square
  own_square: List<Position>,
  pub readonly spacing: Spacing,
  pub readonly position: Position,
  pub readonly neighbors: List<Position>,
  pub readonly now: Moment,
}
  claim @own_square.has(@position)

pub fn Site.lock_area(self, pile: Pile) -> Area {
  proved require @holds_design()
  claim before Site.read_square(_, wanted, _) { Site.lock_square(square: wanted) returned _ }

  // The Area keeps every lock that was taken.
  claim if succeeds {
    every Site.lock_square(_, _) returned taken {
      result.locks.any(kept => kept.name == taken.name)
    }
  }

  // Every command takes its locks in the same order, so two never wait for each other.
  claim before Site.lock_square(_, next) {
    every Site.lock_square(_, earlier) returned _ {
      (earlier.column, earlier.row) < (next.column, next.row)
    }
  }

  // The folder that holds the squares is synced after the last of them has been read.
  claim if succeeds {
    after Site.read_square(_, _, _) returned _ {
      any io.sync(path) returned _ { path == @squares_folder() }
    }
  }

  // So is the one that holds the plan, in case a revision was killed as it saved that.
  claim if succeeds {
    any io.sync(path) returned _ { path == @folder }
  }

  // The site's own name is synced too, since nothing in the site lasts without it.
  claim if succeeds {
    any io.real_path(given) returned real {
      given == @folder and any io.sync_parent(path) returned _ { path == system.any_path(real) }
    }
  }

  claim if succeeds { last Clock.now returned time and time == result.now }
  claim if succeeds {
    result.position.pile == pile and result.spacing == @plan.spacing
  }

  // The file that a save will replace is the one that the pile's own square was read from.
  claim if succeeds {
    any Site.read_square(site, square, _) returned found {
      site.square_path(square) == result.path and found == result.own_square
    }
  }

  // The neighbors are exactly the other piles in the files that were read, in their saved states.
  claim if succeeds {
    every Site.read_square(_, _, _) returned found {
      every other in found { other.pile == pile or result.neighbors.has(other) }
    }
  }

  claim if succeeds {
    every other in result.neighbors {
      other.pile != pile and any Site.read_square(_, _, _) returned found { found.has(other) }
    }
  }

  // No pile that any row of the table reaches is left out, whichever square it's in.
  claim if succeeds {
    every other in @plan.piles, row in @plan.spacing.rows {
      if other != pile and are_closer(other.center, pile.center, row.distance) {
        result.neighbors.any(neighbor => neighbor.pile == other)
      }
    }
  }

  var locks = List<io.File>(), positions = List<Position>(), own_square = List<Position>()
  home = pile.center.square(@plan.side)
  around = pile.center.squares_around(@plan.side)
  for at, square in around {
    invariant every other in @plan.piles {
      if around[..at].has(other.center.square(@plan.side)) {
        positions.any(position => position.pile == other)
      }
    }

    piles = @plan.squares.get(square) else continue
    locks.push(@lock_square(square))
    found = @read_square(square, piles)
    if square == home { own_square = found }
    positions.append(found)
  }

  @sync_names()

  Area {
    locks,
    path: @square_path(home),
    own_square,
    spacing: @plan.spacing,
    position: own_square.first_where(other => other.pile == pile)
      else panic("the pile is from the plan"),
    neighbors: positions.filter(other => other.pile != pile),
    now: Clock.now(),
  }
}

pub fn Area.obstacles(self) -> List<Obstacle> {
  claim @ground().is_blocked_by(result, @now)
  claim result.map(found => found.source)
    == @neighbors.filter(other => forbids(@spacing, other, @position.pile.center, @now))

  zones.obstacles(@spacing, @neighbors, @position.pile.center, @now)
}

pub spec fn Area.ground(self) -> Ground {
  Ground { spacing: @spacing, others: @neighbors, point: @position.pile.center }
}

spec fn Area.is_free(self) -> Bool { @position.state is :planned and @ground().is_clear(@now) }

// What a crew needs before it drills: the latest save succeeded, and it was this rig's claim on
// this pile, which was nobody else's and was outside every zone.
pub spec fn is_saved_and_clear(pile: Pile, rig: Name) -> Bool {
  last Area.save(area, state) returned _
    and area.position.pile == pile
    and state is :claimed(work)
    and work.rig == rig
    and (area.position.state is :planned or area.position.state == state)
    and area.ground().is_clear(area.now)
}

// Every change is one pile's, so it replaces one file, and a crash can't leave half of it.
fn Area.save(self, state: State) {
  // A new claim is only ever saved on a planned pile that's outside every zone.
  proved require if state is :claimed(_) and state != @position.state { @is_free() }
  proved require keeps_ground_safe(@position.state, state)
  claim if succeeds { io.save(durable: true) returned _ }
  claim io.save.calls.size <= 1
  claim never uses files except [io.save]

  // In the file that's written, this pile has the new state, and every other keeps its own.
  claim before io.save(path, contents, _) {
    path == @path and any file: SquareFile {
      json.means_as_saved(contents, file)
        and file.positions.size == @own_square.size
        and every i, was in @own_square {
          file.positions[i].pile == was.pile
            and file.positions[i].state
              == if was.pile == @position.pile { state } else { was.state }
        }
    }
  }

  positions = @own_square.map(other => {
    if other.pile == @position.pile { Position { pile: other.pile, state } } else { other }
  })

  io.save(@path, file_text(SquareFile { positions }))
}

pub type Verdict =
  | granted
  | still_held(in_the_way: List<Obstacle>)  // by the rig that asked
  | taken
  | blocked(in_the_way: List<Obstacle>)

// This uses up the Area, whose records are out of date once it has saved.
pub fn Area.claim_for(take self, rig: Name) -> Verdict {
  claim if succeeds { (result is :granted) == (old self).is_free() }
  claim if fails { Area.save failed }
  claim if succeeds and result is :granted | :still_held(_) {
    any Area.save(_, state) returned _ { state is :claimed(work) and work.rig == rig }
  }

  claim if succeeds and result is :granted | :still_held([]) {
    is_saved_and_clear(old @position.pile, rig)
  }

  in_the_way = @obstacles()
  match @position.state {
    :planned => {
      if not in_the_way.is_empty() { return :blocked(in_the_way) }
      @save(:claimed(Work { rig, since: @now.round_down(1s) }))
      :granted
    }
    :claimed(work) if work.rig == rig => {
      @save(@position.state)  // The run that made the claim may have failed to sync it.
      :still_held(in_the_way)
    }
    :claimed(_) | :bored(_) | :poured(_) => :taken
  }
}

pub data Refused { position: Position, reason: Refusal }

// Work without a claim, or a pour that ended later than was thought, can leave active work inside a
// zone. `in_the_way` is about the pile's own work, and `endangered` about that of its neighbors.
pub data Receipt {
  position: Position,
  is_repeat: Bool,
  taken_from: Name?,      // the other rig whose claim this hole has ended
  replaced_end: Moment?,  // what was recorded before a correction changed it
  in_the_way: List<Obstacle>,
  endangered: List<Position>,
  clashing_pours: List<Position>,  // which this pour may have harmed, or been harmed by
}

// The latest save succeeded, and gave the pile of this name the state that its crew reported.
pub spec fn is_recorded(pile: Name, report: Report) -> Bool {
  last Area.save(area, state) returned _
    and area.position.pile.name == pile
    and is_as_reported(area.position.state, state, report, area.now)
}

// This saves even if nothing has changed, since an earlier try may have failed to sync.
pub fn Area.record(take self, report: Report) -> Receipt {
  claim if succeeds { Area.save(state: result.position.state) returned _ }
  claim if succeeds { is_recorded(old @position.pile.name, report) }
  claim before Area.save(area, state) {
    if state is :planned and area.position.state is :claimed(work) {
      report.finding is :untouched and report.rig == work.rig
    }
  }

  claim before Area.save(area, state) {
    if area.position.state is :poured(was) and state is :poured(next) and next.ended < was.ended {
      report.finding == :corrected(next.ended) and report.rig == was.rig
    }
  }

  // Whoever has claimed the pile, only a failed save keeps a new hole off the record.
  claim if fails and report.finding is :bored and report.is_unclaimed {
    if old @position.state is :planned | :claimed(_) { Area.save failed }
  }

  // No rig loses its claim to another without a warning, and none is said to that hasn't.
  claim if succeeds {
    every rig: Name {
      (result.taken_from == rig) == ((old @position.state).is_claim_of(rig) and rig != report.rig)
    }
  }

  // The warnings name exactly the claims and open holes that are now in this pile's zone.
  claim if succeeds {
    result.endangered == (old @neighbors).filter(other => {
      other.state is :claimed(_) | :bored(_)
        and forbids(old @spacing, result.position, other.pile.center, old @now)
    })
  }

  // If the pile is a hole, they also name exactly the piles whose zones it's in.
  claim if succeeds and result.position.state is :bored(_) {
    result.in_the_way == (old self).obstacles()
  }

  // If it's a pour, they name exactly the other pours with which it breaks the table.
  claim if succeeds {
    result.clashing_pours
      == (old @neighbors).filter(other => break_a_row(old @spacing, result.position, other))
  }

  state = reports.apply(@position.state, report, @spacing, @now) catch reason {
    fail Refused { position: @position, reason }
  }

  @save(state)
  position = Position { pile: @position.pile, state }
  is_repeat = state == @position.state
  Receipt {
    position,
    is_repeat,
    taken_from: if @position.state.rig() != report.rig { @position.state.rig() } else { none },
    replaced_end: match (report.finding, @position.state) {
      (:corrected(_), :poured(was)) if not is_repeat => was.ended
      else => none
    },
    in_the_way: if state.is_active() { @obstacles() } else { [] },
    endangered: @neighbors.filter(other => {
      other.state.is_active()
        and zones.obstacle(@spacing, position, other.pile.center, @now) is not none
    }),
    clashing_pours: @neighbors.filter(other => zones.pours_clash(@spacing, position, other)),
  }
}
