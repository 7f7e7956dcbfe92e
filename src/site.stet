// Makes and reads the folder that the crews share. layout.stet says what's in it.
part area, revising

import codec
import file_trees
import io
import json { Json }
import sha256
import system
import ./access { Access, LostAccess }
import ./layout {
  lock_path, locks_folder, numbered_squares, original_squares, plan_path, square_name, square_path,
  with_draft,
}
import ./map { Square, are_closer }
import ./piles { Name, Pile, Position, State, Work }
import ./plan { Design, PileList, Plan }
import ./spacing { Spacing }
import ./survey { Survey }

pub data Damaged { file: Text, reason: Text }
pub data Busy { lock: Text }
pub data MissingLock { path: Text }  // a square's, or the folder of them all

pub type Site {
  folder: Path,
  patience: Duration,
  design_lock: io.File?,  // While this is held, no other command can revise the plan.
  revision: Size,         // how many revisions it has had
  is_fenced: Bool,        // whether the squares have been moved to where older copies don't look
  pub readonly plan: Plan,
}
  claim @is_fenced or @revision == 0

// Older copies of this program don't know `revision`, and refuse a plan that has one. So it's left
// out until the first revision.
data PlanFile { revision: Size? = none, spacing: Spacing, piles: List<Pile> }
PlanFile is Json { is_saved = true }

data SquareFile { positions: List<Position> }
SquareFile is Json { is_saved = true }

fn file_text<T: Json>(value: T) -> Text {
  claim if json.is_lossless<T>() { json.means_as_saved(result, value) }

  "{json.pretty(json.encode(value))}\n"
}

// The folder appears whole or not at all, and never replaces one that is there already. Every
// square gets its files now, so a missing one is always damage, and never taken for clear ground.
pub fn create(folder: Path, plan: Plan) {
  claim never uses files except [file_trees.save_tree_with, file_trees.TreeWriter.add_file]
  claim before file_trees.save_tree_with(_, asked, _) { not asked.replace_target }

  options = system.TreeOptions {
    max_total_bytes: Size.largest(),
    max_entries: Size.largest(),
    mode: 0o666,
  }

  file_trees.save_tree_with(folder, options, tree => {
    plan_file = PlanFile { spacing: plan.spacing, piles: plan.piles }
    tree.add_file("plan.json", add => add(file_text(plan_file)))
    for name in ["design", "queue"] {
      tree.add_file("locks/{name}", _ => {})
    }

    for square, piles in plan.squares {
      positions = piles.map(pile => Position { pile, state: :planned })
      name = square_name(square)
      tree.add_file("squares/{name}.json", add => add(file_text(SquareFile { positions })))
      tree.add_file("locks/{name}", _ => {})
    }
  })
}

fn take_lock(file: io.File, patience: Duration, is_shared: Bool) {
  file.lock(patience, shared: is_shared) catch io.Error { reason: :busy, .. } {
    fail Busy { lock: file.name }
  }
}

// Crews open this lock to read and revisions to write, as they do the plan, so it's shared as the
// plan is. It only gets its name after that, or a kill could leave one that nobody else can open.
fn make_site_lock(folder: Path, path: Path, is_for_crew: Bool) {
  _ = io.open(plan_path(folder))  // Nothing is made in a folder that isn't a site.
  locks = locks_folder(folder)
  if not io.exists(locks) { fail MissingLock { path: locks.display() } }

  access = Access.of_files(folder, [plan_path(folder)]).writable_by_owner()
  with_draft(locks, draft => {
    // A crew's hole has to be recorded, even if the site's owner then can't write this lock. On
    // a disk with no ACLs the draft is then left with the crew's umask, and is used as it is.
    _ = access.make_file(draft) catch LostAccess(lost) {
      if not is_for_crew or lost is not :owner(_) { fail lost }
    }

    io.rename_new(draft, path) catch io.Error { reason: :exists, .. } {}
  })
}

// A site from an older version doesn't have these two locks yet.
fn lock_whole_site(folder: Path, name: Str, patience: Duration, is_shared: Bool) -> io.File {
  claim never uses files except [files.read, make_site_lock, io.open_to_write, io.File.lock]

  path = lock_path(folder, name)
  if not io.exists(path) { make_site_lock(folder, path, is_for_crew: is_shared) }
  file = if is_shared { io.open(path) } else { io.open_to_write(path, create: false) }
  take_lock(file, patience, is_shared)
  file
}

// Take this before any other lock. Crews whose commands kept overlapping could keep a revision out
// for good, so once one is waiting, they queue behind it.
fn lock_design(folder: Path, patience: Duration, is_shared: Bool) -> io.File {
  claim if succeeds { result.name == lock_path(folder, "design").display() }
  claim if succeeds {
    any io.File.lock(file, _, shared) returned _ {
      file.name == result.name and shared == is_shared
    }
  }

  _queue = lock_whole_site(folder, "queue", patience, is_shared)
  lock_whole_site(folder, "design", patience, is_shared)
}

pub spec fn Site.holds_design(self) -> Bool {
  @design_lock is some(file) and file.name == lock_path(@folder, "design").display()
}

// For a crew's command. `patience` is how long to wait for each lock.
pub fn Site.open(folder: Path, patience: Duration) -> Site {
  claim before Site.read(_, _, _) { lock_design returned _ }
  claim if succeeds { result.holds_design() }

  Site.read(folder, patience, lock_design(folder, patience, is_shared: true))
}

pub fn Site.read(folder: Path, patience: Duration, take design_lock: io.File?) -> Site {
  // The piles and the table are the ones in the plan's file.
  claim if succeeds {
    any io.read(from, _) returned contents {
      from == plan_path(folder) and any file: PlanFile {
        json.means_as_saved(json.unmarked(contents), file)
          and file.spacing == result.plan.spacing
          and file.piles == result.plan.piles
          and (file.revision else 0) == result.revision
      }
    }
  }

  // The first revision fences the squares off in this folder, and removes it after it has saved the
  // plan, so look for it first.
  has_begun_revising = io.exists(numbered_squares(folder, 0))
  path = plan_path(folder)
  saved = io.read(path)
  file = json.decode_saved<PlanFile>(saved) catch e {
    fail Damaged { file: path.display(), reason: "{e}" }
  }

  piles = PileList(take file.piles) catch e {
    fail Damaged { file: path.display(), reason: "it lists {e.name} twice" }
  }

  Site {
    folder,
    patience,
    design_lock,
    revision: file.revision else 0,
    is_fenced: has_begun_revising or file.revision is not none,
    plan: Plan(Design { spacing: file.spacing, piles }),
  }
}

fn Site.squares_folder(self) -> Path {
  if @is_fenced { numbered_squares(@folder, @revision) } else { original_squares(@folder) }
}

// Whether a revision has moved the squares since this was read.
pub fn Site.is_outdated(self) -> Bool {
  latest = Site.read(@folder, @patience, none)
  latest.revision != @revision or latest.is_fenced != @is_fenced
}

fn Site.square_path(self, square: Square) -> Path { square_path(@squares_folder(), square) }

fn Site.read_square(self, square: Square, piles: [Pile]) -> List<Position> {
  claim if succeeds { result.map(position => position.pile) == piles }

  // The records are the ones in that square's file. So a file that can't be read is never taken
  // for clear ground.
  claim if succeeds {
    any io.read(path, _) returned contents {
      path == @square_path(square)
        and json.means_as_saved(json.unmarked(contents), SquareFile { positions: result })
    }
  }

  path = @square_path(square)
  saved = io.read(path)
  file = json.decode_saved<SquareFile>(saved) catch e {
    fail Damaged { file: path.display(), reason: "{e}" }
  }

  if file.positions.map(position => position.pile) != piles {
    fail Damaged { file: path.display(), reason: "its piles aren't the ones in the plan" }
  }

  file.positions
}

// A save puts a new file in the old one's place, so it changes this.
fn Site.square_stats(self) -> List<system.Stat?> {
  @plan.squares.map((square, _) => io.stat(@square_path(square)))
}

// This takes no locks, so that a stuck command can't hide the site from everyone. Squares that were
// read on either side of a save may never have stood together, so then it starts again. The result
// is the site as it was at one moment, though that may be out of date at once.
pub fn Site.survey(self) -> Survey {
  claim if succeeds { identical(result.plan, @plan) }
  claim if succeeds { last Clock.now returned time and time == result.now }
  claim if succeeds {
    every square, positions in result.squares {
      any Site.read_square(_, from, _) returned found { from == square and found == positions }
    }
  }

  loop {
    stats = @square_stats()
    var squares = Map<Square, List<Position>>()
    for square, piles in @plan.squares { squares[square] = @read_square(square, piles) }
    now = Clock.now()
    if @square_stats() == stats { return Survey(@plan, squares, now) }
  }
}

// Files are locked, and not folders, since a folder's lock doesn't reach other machines on NFS.
fn Site.lock(self, name: Str, create: Bool) -> io.File {
  claim never uses files except [io.open_to_write, io.File.lock]
  claim if succeeds { result.name == lock_path(@folder, name).display() }
  claim if succeeds {
    any io.File.lock(file, _, is_shared) returned _ { file.name == result.name and not is_shared }
  }

  file = io.open_to_write(lock_path(@folder, name), create: create, durable: false)
  take_lock(file, @patience, is_shared: false)
  file
}

// Keeps out the rig's other commands until the result is dropped. Take it before any square's lock.
pub fn Site.lock_rig(self, rig: Name) -> io.File {
  @lock("rig-{codec.hex(sha256.sha256(rig))}", create: true)
}

// A crew doesn't make a lock file that has gone, because someone may still hold the old one. Only a
// revision does, once people have stopped all commands.
fn Site.lock_square(self, square: Square) -> io.File {
  claim if succeeds { io.File.lock(shared: false) returned _ }
  claim if succeeds {
    result.name == lock_path(@folder, square_name(square)).display()
  }

  claim before io.open_to_write(_, create, _) { not create }

  @lock(square_name(square), create: false) catch io.Error { reason: :missing, path, .. } {
    fail MissingLock { path }
  }
}

// A command may have been killed before it could sync the file that it replaced, or the site that
// it made. Nothing may be built on that change while a power cut could still undo it.
fn Site.sync_names(self) {
  claim never uses files except [files.read, io.sync, io.sync_parent]

  // The crew may have named the site by a link, or as `.`, so this needs its real path.
  io.sync_parent(system.any_path(io.real_path(@folder)))
  io.sync(@folder)
  io.sync(@squares_folder())
}
