// Makes and reads the folder that the crews share. layout.stet says what's in it.
part area, revising

import file_trees
import io
import json { Json }
import system
import ./access { Access, SiteAccess }
import ./layout { numbered_squares, original_squares, plan_path, square_name, square_path }
import ./locks { Holder, Locks }
import ./map { Square, are_closer }
import ./piles { Name, Pile, Position, State, Work }
import ./plan { Design, PileList, Plan }
import ./spacing { Spacing }
import ./survey { Survey }

pub data Damaged { file: Text, reason: Text }

// The plan as it was read, and where its squares are. Reading it takes no lock.
pub type Site {
  folder: Path,
  revision: Size,   // how many revisions it has had
  is_fenced: Bool,  // whether the squares have been moved to where older copies don't look
  pub readonly plan: Plan,
}
  claim @is_fenced or @revision == 0

// A site whose design is locked, so that no other command can revise it while this is held. Only
// this can check and save a crew's work.
pub type LockedSite { pub readonly locks: Locks, pub readonly site: Site }
  claim @locks.folder == @site.folder

// Older copies of this program don't know `revision`, and refuse a plan that has one. So it's left
// out until the first revision.
data PlanFile { revision: Size? = none, spacing: Spacing, piles: List<Pile> }
PlanFile is Json { is_saved = true }

data SquareFile { positions: List<Position> }
SquareFile is Json { is_saved = true }

fn file_text<T: Json>(value: T) -> Text {
  claim if json.is_lossless<T>() { json.means_as_saved(result, value) }

  "{json.pretty(json.encode(value))}\n"
}

// The folder appears whole or not at all, and never replaces one that is there already. Every
// square gets its files now, so a missing one is always damage, and never taken for clear ground.
pub fn create(folder: Path, plan: Plan) {
  claim never uses files except [file_trees.save_tree_with, file_trees.TreeWriter.add_file]
  claim before file_trees.save_tree_with(_, asked, _) { not asked.replace_target }

  options = system.TreeOptions {
    max_total_bytes: Size.largest(),
    max_entries: Size.largest(),
    mode: 0o666,
  }

  file_trees.save_tree_with(folder, options, tree => {
    plan_file = PlanFile { spacing: plan.spacing, piles: plan.piles }
    tree.add_file("plan.json", add => add(file_text(plan_file)))
    for name in ["design", "queue"] {
      tree.add_file("locks/{name}", _ => {})
    }

    for square, piles in plan.squares {
      positions = piles.map(pile => Position { pile, state: :planned })
      name = square_name(square)
      tree.add_file("squares/{name}.json", add => add(file_text(SquareFile { positions })))
      tree.add_file("locks/{name}", _ => {})
    }
  })
}

// `patience` is how long to wait for each lock.
pub fn LockedSite.open(folder: Path, patience: Duration, holder: Holder) -> LockedSite {
  claim before Site.read(_) { Locks.new(holder: holder) returned _ }

  held = Locks(folder, patience, holder)
  LockedSite { locks: held, site: Site.read(folder) }
}

pub fn Site.read(folder: Path) -> Site {
  // The piles and the table are the ones in the plan's file.
  claim if succeeds {
    any io.read(from, _) returned contents {
      from == plan_path(folder) and any file: PlanFile {
        json.means_as_saved(json.unmarked(contents), file)
          and file.spacing == result.plan.spacing
          and file.piles == result.plan.piles
          and (file.revision else 0) == result.revision
      }
    }
  }

  // The first revision fences the squares off in this folder, and removes it after it has saved the
  // plan, so look for it first.
  has_begun_revising = io.exists(numbered_squares(folder, 0))
  path = plan_path(folder)
  saved = io.read(path)
  file = json.decode_saved<PlanFile>(saved) catch e {
    fail Damaged { file: path.display(), reason: "{e}" }
  }

  piles = PileList(take file.piles) catch e {
    fail Damaged { file: path.display(), reason: "it lists {e.name} twice" }
  }

  Site {
    folder,
    revision: file.revision else 0,
    is_fenced: has_begun_revising or file.revision is not none,
    plan: Plan(Design { spacing: file.spacing, piles }),
  }
}

fn Site.squares_folder(self) -> Path {
  if @is_fenced { numbered_squares(@folder, @revision) } else { original_squares(@folder) }
}

// Whether a revision has moved the squares since this was read.
pub fn Site.is_outdated(self) -> Bool {
  latest = Site.read(@folder)
  latest.revision != @revision or latest.is_fenced != @is_fenced
}

fn Site.square_path(self, square: Square) -> Path { square_path(@squares_folder(), square) }

fn Site.read_square(self, square: Square, piles: [Pile]) -> List<Position> {
  claim if succeeds { result.map(position => position.pile) == piles }

  // The records are the ones in that square's file. So a file that can't be read is never taken
  // for clear ground.
  claim if succeeds {
    any io.read(path, _) returned contents {
      path == @square_path(square)
        and json.means_as_saved(json.unmarked(contents), SquareFile { positions: result })
    }
  }

  path = @square_path(square)
  saved = io.read(path)
  file = json.decode_saved<SquareFile>(saved) catch e {
    fail Damaged { file: path.display(), reason: "{e}" }
  }

  if file.positions.map(position => position.pile) != piles {
    fail Damaged { file: path.display(), reason: "its piles aren't the ones in the plan" }
  }

  file.positions
}

// A save puts a new file in the old one's place, so it changes this.
fn Site.square_stats(self) -> List<system.Stat?> {
  @plan.squares.map((square, _) => io.stat(@square_path(square)))
}

// This takes no locks, so that a stuck command can't hide the site from everyone. Squares that were
// read on either side of a save may never have stood together, so then it starts again. The result
// is the site as it was at one moment, though that may be out of date at once.
pub fn Site.survey(self) -> Survey {
  claim if succeeds { identical(result.plan, @plan) }
  claim if succeeds { last Clock.now returned time and time == result.now }
  claim if succeeds {
    every square, positions in result.squares {
      any Site.read_square(_, from, _) returned found { from == square and found == positions }
    }
  }

  loop {
    stats = @square_stats()
    var squares = Map<Square, List<Position>>()
    for square, piles in @plan.squares { squares[square] = @read_square(square, piles) }
    now = Clock.now()
    if @square_stats() == stats { return Survey(@plan, squares, now) }
  }
}

// A command may have been killed before it could sync the file that it replaced, or the site that
// it made. Nothing may be built on that change while a power cut could still undo it.
fn Site.sync_names(self) {
  claim never uses files except [files.read, io.sync, io.sync_parent]

  // The crew may have named the site by a link, or as `.`, so this needs its real path.
  io.sync_parent(system.any_path(io.real_path(@folder)))
  io.sync(@folder)
  io.sync(@squares_folder())
}
