// Where everything is in a site's folder.
//
//     plan.json              the piles, the spacing table, and how often they've been revised
//     squares/C_R.json       the state of each pile in the map square of column C and row R
//     squares-revN/C_R.json  the same, in its place, after N revisions. N is 0 during the first
//     locks/C_R              an empty file, whose flock is that square's lock
//     locks/rig-HASH         the same for one rig's commands
//     locks/design           the same for the plan
//     locks/queue            held while waiting for that one
//     draft-N                a folder on which a revision tries permissions, or a new locks folder
//     locks/draft-N          a new lock, or a folder of them, until it has its permissions
//
// A draft's N is random. A kill can leave one behind, and nothing reads it.
import io
import ./map { Square }

pub fn plan_path(folder: Path) -> Path { "{folder}/plan.json" }

// The only folder of squares that a copy of the program from before `revise` knows.
pub fn original_squares(folder: Path) -> Path { "{folder}/squares" }

pub fn numbered_squares(folder: Path, revision: Size) -> Path { "{folder}/squares-rev{revision}" }

pub fn square_name(square: Square) -> Text { "{square.column}_{square.row}" }

pub fn square_path(squares: Path, square: Square) -> Path { "{squares}/{square_name(square)}.json" }

pub fn locks_folder(folder: Path) -> Path { "{folder}/locks" }

pub fn lock_path(folder: Path, name: Str) -> Path { "{locks_folder(folder)}/{name}" }

// Passes `use` a name in `folder` that no other command has, and then removes what's left there.
pub fn with_draft<E>(folder: Path, use: fn(Path) fails E | io.Error) {
  draft: Path = "{folder}/draft-{Random.below(1 << 60)}"
  use(draft) catch e {
    io.remove_tree(draft, durable: false) catch _ {}
    fail e
  }

  io.remove_tree(draft, durable: false)
}
