// The sites that tests start from.
import server/scenarios { run_command, write_file }
import ../../main { with_files }
import ../../samples { noon }
import ./commands { run_all, says, set_clock }

// The squares are 8 m wide. A and B are in one, C is over its east edge, D is over its corner, and
// E is too far away to matter.
const pile_list = "name,x,y\nA,1,7\nB,7,7\nC,9,7\nD,10,11\nE,40,7\n"
const spacing_table = "until_hours,distance_m\n12,8\n48,3\n"
pub const init_command = "site init --piles piles.csv --spacing spacing.csv"

pub fn with_sheets(scene: fn()) {
  with_files([("piles.csv", pile_list), ("spacing.csv", spacing_table)], scene)
}

pub fn with_site(scene: fn()) {
  with_sheets(() => {
    expect run_command(init_command) == says("set up 5 piles in 4 map squares")
    scene()
  })
}

// Red claimed B at noon, which is now 20 hours ago.
pub fn with_claim_on_b(scene: fn()) {
  with_site(() => {
    run_all(["claim B --rig red"])
    set_clock(noon + 20h)
    scene()
  })
}

// Each way in which that claim can end.
pub table ReportOnB | command: Str {
  bored             | "site bored B --rig red"
  poured            | "site poured B --rig red --ended 2027-01-15T13:00:00Z"
  untouched         | "site untouched B --rig red"
  taken_over        | "site bored B --rig blue --unclaimed"
}

// B was claimed at noon and poured at five, but it's recorded as ending at seven the next morning.
pub fn with_late_pour(scene: fn()) {
  with_site(() => {
    run_all(["claim B --rig red", "bored B --rig red"])
    set_clock(noon + 19h)
    run_all(["poured B --rig red --ended 2027-01-16T07:00:00Z"])
    scene()
  })
}

// This gives that pour its true end.
pub const correct_command = "site poured B --rig red --correct --ended 2027-01-15T17:00:00Z"

// This moves A, removes D, adds F in a new square, and makes the squares 10 m wide.
pub const revise_command = "site revise --piles new-piles.csv --spacing new-spacing.csv"

// B is claimed, and the files for that revision are ready.
pub fn with_revision_ahead(scene: fn()) {
  with_claim_on_b(() => {
    write_file("new-piles.csv", "name,x,y\nF,-30,0\nA,-2,7\nB,7,7\nC,9,7\nE,40,7\n")
    write_file("new-spacing.csv", "until_hours,distance_m\n24,10\n48,3\n")
    scene()
  })
}

pub data SavedPile { name: Text, x: Int, y: Int = 0, state: Text = `{"is": "planned"}` }

// The JSON of a claim or a hole.
pub fn saved_work(stage: Str, rig: Str, since: Str) -> Text {
  "\{\"is\": \"{stage}\", \"rig\": \"{rig}\", \"since\": \"{since}\"}"
}

// The JSON of a pour that has no start.
pub fn saved_pour(rig: Str, ended: Str) -> Text {
  "\{\"is\": \"poured\", \"rig\": \"{rig}\", \"ended\": \"{ended}\"}"
}

// W1 is in this state, and W2 is planned 4 m from it.
pub fn w1_and_w2(state: Str) -> List<SavedPile> {
  [SavedPile { name: "W1", x: 0, state }, SavedPile { name: "W2", x: 4 }]
}

// A site as the version before `revise` saved it, written without any of the program's code. Its
// table asks for 8 m until 12 hours, and then 5 m until `last_hours`.
pub fn with_saved_site(piles: [SavedPile], last_hours: Int = 48, scene: fn()) {
  var listed = List<Text>(), squares = Map<Text, List<Text>>()
  for SavedPile { name, x, y, state } in piles {
    pile = "\{\"name\": \"{name}\", \"center\": \{\"x\": {x}, \"y\": {y}}}"
    square = "{x.floor_div(8)}_{y.floor_div(8)}"
    squares.get_or_insert(square, []).push("\{\"pile\": {pile}, \"state\": {state}}")
    listed.push(pile)
  }

  rows =
    "\{\"until_hours\": 12, \"distance\": 8}, \{\"until_hours\": {last_hours}, \"distance\": 5}"
  var files: List<(Text, Text)> = [
    ("site/plan.json", "\{\"spacing\": \{\"rows\": [{rows}]}, \"piles\": [{listed.join(", ")}]}"),
  ]

  for square, positions in squares {
    files.push(("site/squares/{square}.json", "\{\"positions\": [{positions.join(", ")}]}"))
    files.push(("site/locks/{square}", ""))
  }

  var borrowed = List<(Str, [u8])>()
  for (path, text) in files { borrowed.push((path, text.bytes)) }
  with_files(borrowed, scene)
}
