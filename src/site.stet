// The folder that the crews share.
//
//     plan.json            the piles and the spacing table, which never change
//     squares/C_R.json     the state of each pile in one map square
//     locks/C_R            an empty file, whose flock is that square's lock
import file_trees
import io
import json { Json }
import system
import ./map { Square }
import ./piles { Pile, Position }
import ./plan { Design, Plan }
import ./survey { Survey }

pub data Damaged { file: Text, reason: Text }

pub type Site { folder: Path, pub readonly plan: Plan }

data SquareFile { positions: List<Position> }
SquareFile is Json { is_saved = true }

fn file_text<T: Json>(value: T) -> Text { "{json.pretty(json.encode(value))}\n" }

fn file_name(square: Square) -> Text { "{square.column}_{square.row}" }

// The folder appears whole or not at all, and never replaces one that has anything in it. Every
// square gets its files now, so a missing one is always damage, and never taken for clear ground.
pub fn create(folder: Path, plan: Plan) {
  options = system.TreeOptions {
    max_total_bytes: Size.largest(),
    max_entries: Size.largest(),
    mode: 0o666,
  }

  file_trees.save_tree_with(folder, options, tree => {
    tree.add_file("plan.json", add => add(file_text(plan.design())))
    for square, piles in plan.squares {
      positions = piles.map(pile => Position { pile, state: :planned })
      name = file_name(square)
      tree.add_file("squares/{name}.json", add => add(file_text(SquareFile { positions })))
      tree.add_file("locks/{name}", _ => {})
    }
  })
}

pub fn Site.open(folder: Path) -> Site {
  path: Path = "{folder}/plan.json"
  saved = io.read(path)
  design = json.decode_saved<Design>(saved) catch e {
    fail Damaged { file: path.display(), reason: "{e}" }
  }

  plan = Plan(design) catch e {
    fail Damaged { file: path.display(), reason: "it lists {e.name} twice" }
  }

  Site { folder, plan }
}

fn Site.square_path(self, square: Square) -> Path { "{@folder}/squares/{file_name(square)}.json" }

fn Site.read_square(self, square: Square, piles: [Pile]) -> List<Position> {
  claim if succeeds { result.map(position => position.pile) == piles }

  path = @square_path(square)
  saved = io.read(path)
  file = json.decode_saved<SquareFile>(saved) catch e {
    fail Damaged { file: path.display(), reason: "{e}" }
  }

  if file.positions.map(position => position.pile) != piles {
    fail Damaged { file: path.display(), reason: "its piles aren't the ones in the plan" }
  }

  file.positions
}

// This takes no locks, so that a stuck command can't hide the site from everyone. Each square is
// whole, since its file is replaced in one step, but any of them may be out of date at once.
pub fn Site.survey(self) -> Survey {
  var squares = Map<Square, List<Position>>()
  for square, piles in @plan.squares { squares[square] = @read_square(square, piles) }
  Survey { plan: @plan, squares, now: Clock.now() }
}
