// What a revision answers, and what it changes.
import server/scenarios { run_command, write_file }
import ./helpers/commands { complains, refuses, run_all, says, says_lines, status_lines }
import ./helpers/disk { site_files }
import ./helpers/sites {
  SavedPile, revise_command, saved_pour, saved_work, w1_and_w2, with_revision_ahead,
  with_saved_site, with_sheets, with_site,
}

test "an older site is revised, and every later command goes by the new design" with scenarios {
  pour = saved_pour("red", "2026-03-01T08:00:00Z")
  piles = [
    SavedPile { name: "W1", x: 0, state: pour },
    SavedPile { name: "W2", x: 4 },
    SavedPile { name: "W3", x: 17, state: saved_work("claimed", "blue", "2026-03-01T09:00:00Z") },
    SavedPile { name: "E1", x: 60 },
  ]

  with_saved_site(piles, () => {
    write_file("wrong.csv", "name,x,y\nW1,0,0.5\nW2,4,0\nE1,60,0\n")
    write_file("piles.csv", "name,x,y\nW7,-19,0\nW1,0.0,0\nW2,4.5,0\nW3,17,0\n")
    write_file("strict.csv", "until_hours,distance_m\n87600,20\n")
    write_file("usual.csv", "until_hours,distance_m\n12,8\n48,5\n")
    expect run_command("site revise --piles wrong.csv --spacing strict.csv") == refuses([
      "not revised: W1 is poured by red, ended 2026-03-01T08:00:00Z, so it can't be moved",
      "not revised: W3 is claimed by blue, so it can't be removed",
    ])

    revise = "site revise --piles piles.csv --spacing strict.csv"
    warning = "warning: W3 is claimed by blue, and is too near W1. Tell that crew"
    news: List<Text> = [
      "  removed E1",
      "  moved W2 to x 4.5 m, y 0 m",
      "  added W7 at x -19 m, y 0 m",
      "  the table changed",
      warning,
    ]

    expect run_command("{revise} --dry-run") == says_lines(["would be revised: 4 piles"] + news)
    expect run_command(revise) == says_lines(["revised: 4 piles"] + news)
    expect run_command(revise) == says_lines(["revised: 4 piles", warning])
    expect run_command("site claim W7 --rig green") == refuses([
      "no claim: the earliest known opening is W7 at 2036-02-27T08:00:00Z",
      "  W1 is in the way until 2036-02-27T08:00:00Z: poured by red, ended 2026-03-01T08:00:00Z",
    ])

    expect run_command("site revise --spacing usual.csv")
      == refuses(["not revised: the new table is less strict. Add --relax if that is meant"])
    expect run_command("site revise --spacing usual.csv --relax")
      == says_lines(["revised: 4 piles", "  the table changed"])
    expect run_command("site claim W2 --rig green")
      == says("claimed W2 for green at x 4.5 m, y 0 m")
    expect run_command("site claim E1 --rig red") == complains(2, "there's no pile named E1")
  })
}

test "a revision is refused for every reason at once, in a dry run too" with scenarios {
  flag = each("", "--dry-run")
  piles = [
    SavedPile { name: "W3", x: 8, state: saved_work("claimed", "blue", "2026-03-01T09:00:00Z") },
    SavedPile { name: "W1", x: 0, state: saved_work("claimed", "red", "2026-03-01T09:00:00Z") },
    SavedPile { name: "W2", x: 4, state: saved_work("bored", "green", "2026-03-01T09:00:00Z") },
  ]

  with_saved_site(piles, () => {
    write_file("piles.csv", "name,x,y\nW3,8,0\nW1,0,0\n")
    write_file("spacing.csv", "until_hours,distance_m\n12,8.5\n47.99,5\n")
    expect run_command("site revise --piles piles.csv --spacing spacing.csv {flag}") == refuses([
      "not revised: W2 is bored by green, so it can't be removed",
      "not revised: W1 and W3 are both claimed, and would be too near each other",
      "not revised: the new table is less strict. Add --relax if that is meant",
    ])
  })
}

test "a revision's files are checked as init checks them, before the site" with scenarios {
  with_sheets(() => {
    expect run_command("site revise --relax")
      == complains(2, "revise takes --piles, --spacing or both")
    expect run_command("site revise --piles piles.csv")
      == complains(3, "site/plan.json: no such file or folder")
    expect run_command("site revise --spacing lost.csv")
      == complains(2, "lost.csv: no such file or folder")
    write_file("piles.csv", "name,x,y\nA,0,0\nA,9,0\n")
    expect run_command("site revise --piles piles.csv")
      == complains(2, "piles.csv: it lists A twice")
    write_file("spacing.csv", "until_hours,distance_m\n12,3\n48,8\n")
    expect run_command("site revise --spacing spacing.csv")
      == complains(2, "spacing.csv: row 2 can't have a wider distance than the row above it")
  })
}

test "a new order alone is saved, and a new table sets the default reach" with scenarios {
  with_site(() => {
    write_file("piles.csv", "name,x,y\nE,40,7\nD,10,11\nC,9,7\nB,7,7\nA,1,7\n")
    expect run_command("site revise --piles piles.csv") == says("revised: 5 piles")
    expect status_lines("").map(line => copy line[..1]).join("") == "EDCBA"

    // E blocks no other pile, and is 31 m from C.
    write_file("spacing.csv", "until_hours,distance_m\n48,10.4\n")
    run_all(["revise --spacing spacing.csv"])
    expect run_command("site claim --rig red --near C").stdout.starts_with("claimed E ")
  })
}

test "a revision that adds a pile on top of a finished one says so" with scenarios {
  with_saved_site(w1_and_w2(saved_pour("red", "2026-03-01T08:00:00Z")), () => {
    write_file("piles.csv", "name,x,y\nW1,0,0\nW2,4,0\nW1a,0,0\n")
    expect run_command("site revise --piles piles.csv") == says_lines([
      "revised: 3 piles",
      "  added W1a at x 0 m, y 0 m",
      "warning: these piles share a place: W1, W1a",
    ])
  })
}

test "a dry run, a refusal and a repeat change no file" with scenarios {
  with_revision_ahead(() => {
    write_file("spacing.csv", "until_hours,distance_m\n1,1\n")
    before = site_files()
    expect run_command("{revise_command} --dry-run").exit_code == 0
    expect run_command("site revise --spacing spacing.csv").exit_code == 1
    expect site_files() == before

    expect run_command(revise_command).exit_code == 0
    revised = site_files()
    expect run_command(revise_command) == says("revised: 5 piles")
    expect site_files() == revised
    expect revised.all((path, _) => not path.contains("/squares") or path.contains("-rev1/"))
  })
}
