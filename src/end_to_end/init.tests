// Setting up a site from the engineer's files.
import server/scenarios { check_all_or_nothing, remove_file, run_command, write_file }
import ./helpers/commands { complains, says, says_lines }
import ./helpers/disk { site_files }
import ./helpers/sites { init_command, with_sheets, with_site }

test "every pile of a new site is clear" with scenarios {
  with_site(() => {
    expect run_command("site status").stdout
      == ["A", "B", "C", "D", "E"].map(name => "{name}  planned  clear\n").join("")
  })
}

test "a site is never set up twice" with scenarios {
  with_site(() => {
    before = run_command("site status")
    write_file("piles.csv", "name,x,y\nZ,0,0\n")
    expect run_command(init_command) == complains(3, "can't make site: it already exists")
    expect run_command("site status") == before
  })
}

test "a mistake in a sheet makes no site" with scenarios {
  with_sheets(() => {
    write_file("piles.csv", "name,x,y\nA,0,0\nA,9,0\n")
    expect run_command(init_command) == complains(2, "piles.csv: it lists A twice")
    write_file("spacing.csv", "until_hours,distance_m\n")
    expect run_command(init_command) == complains(2, "spacing.csv: it has no rows")
    remove_file("piles.csv")
    expect run_command(init_command) == complains(2, "piles.csv: no such file or folder")
    expect run_command("site status") == complains(3, "site/plan.json: no such file or folder")
  })
}

test "ditto marks in a column of notes are refused, and drop no row" with scenarios {
  (file, sheet) = each(
    ("spacing.csv", "until_hours,distance_m,note\n12,8,soft clay\n48,6,\"\n168,5,\"\n"),
    ("piles.csv", "name,x,y,note\nW1,0,0,soft clay\nW2,4,0,\"\nW3,8,0,\"\n"),
  )

  with_site(() => {
    write_file(file, sheet)
    before = site_files()
    reason = "the row that begins on line 3 has a line break in a field. Keep each row on one line, and use no quote as a ditto mark"
    for command in ["other init", "site revise --relax"] {
      expect run_command("{command} --piles piles.csv --spacing spacing.csv")
        == complains(2, "{file}: {reason}")
    }

    expect site_files() == before
  })
}

test "init points out each shared place, and a revision those that it adds to" with scenarios {
  with_sheets(() => {
    write_file("piles.csv", "name,x,y\nW2,4,0\nW1a,0.0,0\nW1,0,0\nW3,0,0.001\n")
    expect run_command(init_command) == says_lines([
      "set up 4 piles in 1 map square",
      "warning: these piles share a place: W1, W1a",
    ])

    write_file("new.csv", "name,x,y\nW2a,4,0\nW2,4,0\nW1a,0,0\nW1,0,0\nW3,4,0\n")
    news: List<Text> = [
      "  added W2a at x 4 m, y 0 m",
      "  moved W3 to x 4 m, y 0 m",
      "warning: these piles share a place: W2, W2a, W3",
    ]

    revise = "site revise --piles new.csv"
    expect run_command("{revise} --dry-run") == says_lines(["would be revised: 5 piles"] + news)
    expect run_command(revise) == says_lines(["revised: 5 piles"] + news)
    expect run_command(revise) == says("revised: 5 piles")
  })
}

test "whatever fails, a site is set up whole or not at all" with scenarios {
  with_sheets(() => check_all_or_nothing(init_command, reads: ["site status"]))
}
