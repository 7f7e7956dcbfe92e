// Claiming a pile, by its name or with --near.
import server/scenarios { run_command, wait, write_file }
import ../samples { noon }
import ./helpers/commands { complains, refuses, run_all, says, says_lines, set_clock }
import ./helpers/sites {
  SavedPile, init_command, saved_pour, saved_work, with_saved_site, with_sheets, with_site,
}

test "a claim keeps others out across an edge and a corner, however long it's left" with scenarios {
  with_site(() => {
    expect run_command("site claim B --rig red") == says("claimed B for red at x 7 m, y 7 m")
    wait(24h * 365)
    for pile in ["A", "C", "D"] {
      expect run_command("site claim {pile} --rig blue") == refuses([
        "no claim: no opening is known, since {pile} is waiting for active work",
        "  B is in the way until it's reported: claimed by red",
      ])
    }

    expect run_command("site claim B --rig blue") == refuses(["no claim: B is claimed by red"])
    expect run_command("site claim E --rig blue") == says("claimed E for blue at x 40 m, y 7 m")
  })
}

test "a rig that asks again gets the claim that it has, and no other" with scenarios {
  with_site(() => {
    expect run_command("site claim A --rig red").exit_code == 0
    expect run_command("site claim A --rig red") == says(
      "claimed A for red at x 1 m, y 7 m\n  red held it already, and gets no other until it reports on it"
    )
    expect run_command("site claim E --rig red")
      == refuses(["no claim: red has to report on A first"])
    expect run_command("site claim Z --rig red") == complains(2, "there's no pile named Z")
  })
}

test "a pour's zone outlasts its claim, and shrinks from the recorded end" with scenarios {
  with_site(() => {
    run_all(["claim B --rig red"])
    expect run_command("site bored B --rig red") == says("recorded: B is bored by red")
    set_clock(noon + 5h)
    expect run_command("site poured B --rig red --ended 2027-01-15T15:00:00+01:00")
      == says("recorded: B is poured by red, ended 2027-01-15T14:00:00Z")

    set_clock(noon + 14h - 1s)
    expect run_command("site claim A --rig red") == refuses([
      "no claim: the earliest known opening is A at 2027-01-16T02:00:00Z",
      "  B is in the way until 2027-01-16T02:00:00Z: poured by red, ended 2027-01-15T14:00:00Z",
    ])

    set_clock(noon + 14h)
    run_all(["claim A --rig red"])
    expect run_command("site claim C --rig blue").stdout.contains("C at 2027-01-17T14:00:00Z")
    set_clock(noon + 50h)
    run_all(["claim C --rig blue"])
  })
}

test "every row of a long table holds, to its last decimal place" with scenarios {
  with_sheets(() => {
    write_file(
      "spacing.csv",
      "until_hours,distance_m\n0.01,9\n0.5,7.5\n7.25,6\n24,4.000001\n168,2\n672.99,0.5\n",
    )
    write_file(
      "piles.csv",
      "name,x,y\nP,0,0\nA,9,0\nB,-7.5,0\nC,0,7.499999\nD,0,-4.000001\nE,4,0\nF,-0.3,-0.4\nG,0.3,0.399999\n",
    )
    expect run_command(init_command).exit_code == 0
    run_all(["poured P --rig red --unclaimed --ended 2027-01-15T12:00:00Z"])
    openings: List<(Text, Text)> = [
      ("B", "2027-01-15T12:00:36Z"),
      ("C", "2027-01-15T12:30:00Z"),
      ("D", "2027-01-15T19:15:00Z"),
      ("E", "2027-01-16T12:00:00Z"),
      ("F", "2027-01-22T12:00:00Z"),
      ("G", "2027-02-12T12:59:24Z"),
    ]

    for (pile, time) in openings {
      expect run_command("site claim {pile} --rig blue") == refuses([
        "no claim: the earliest known opening is {pile} at {time}",
        "  P is in the way until {time}: poured by red, ended 2027-01-15T12:00:00Z",
      ])
    }

    run_all(["claim A --rig blue"])
  })
}

test "a crew gets the nearby pile that blocks the fewest others" with scenarios {
  with_site(() => {
    // A blocks only B. E blocks none, but it's more than three zones away.
    expect run_command("site claim --rig red --near C") == says("claimed A for red at x 1 m, y 7 m")
    expect run_command("site claim --rig red --near E").stdout.starts_with("claimed A for red")
    expect run_command("site claim --rig blue --near C --within 31")
      == says("claimed E for blue at x 40 m, y 7 m")

    // C is exactly 8 m from A, so it's clear. It blocks as many as D does, and is nearer.
    expect run_command("site claim --rig green --near B")
      == says("claimed C for green at x 9 m, y 7 m")
  })
}

test "a crew that's turned away is told the earliest opening, and why" with scenarios {
  with_site(() => {
    run_all([
      "poured A --rig red --unclaimed --ended 2027-01-15T11:00:00Z",
      "poured D --rig red --unclaimed --ended 2027-01-15T09:00:00Z",
    ])

    expect run_command("site claim --rig red --near B") == refuses([
      "no claim: the earliest known opening is C at 2027-01-15T21:00:00Z",
      "  D is in the way until 2027-01-15T21:00:00Z: poured by red, ended 2027-01-15T09:00:00Z",
    ])

    set_clock(noon + 9h)
    expect run_command("site claim --rig red --near B").stdout.starts_with("claimed C")
    expect run_command("site claim --rig blue --near B") == refuses([
      "no claim: no opening is known, since B is waiting for active work",
      "  A is in the way until 2027-01-15T23:00:00Z: poured by red, ended 2027-01-15T11:00:00Z",
      "  C is in the way until it's reported: claimed by red",
    ])
  })
}

test "a crew is told when nothing is left near it" with scenarios {
  with_site(() => {
    run_all(["A", "B", "C", "D"].map(pile => "poured {pile} --rig red --unclaimed"))
    expect run_command("site claim --rig red --near A")
      == refuses(["no claim: no pile is left within 24 m. The nearest is E"])
    run_all(["claim E --rig blue"])
    expect run_command("site claim --rig red --near A")
      == refuses(["no claim: no pile is left on this site"])
  })
}

test "a rig that's told to stop gives up its claim, and gets a clear pile instead" with scenarios {
  piles = [
    SavedPile { name: "W1", x: 0, state: saved_pour("red", "2026-03-01T17:00:00Z") },
    SavedPile { name: "W2", x: 4 },
    SavedPile { name: "W5", x: 12, y: 7 },
    SavedPile { name: "W4", x: 6, y: 7 },
    SavedPile { name: "W3", x: 0, y: 7 },
    SavedPile { name: "E1", x: 40, state: saved_work("bored", "blue", "2026-03-01T08:00:00Z") },
    SavedPile { name: "E2", x: 44, state: saved_work("claimed", "green", "2026-03-01T07:00:00Z") },
    SavedPile { name: "E3", x: 47 },
  ]

  with_saved_site(piles, last_hours: 87_600, () => {
    expect run_command("site status") == says_lines([
      "W1  poured by red, ended 2026-03-01T17:00:00Z  keep 5 m clear until 2036-02-27T17:00:00Z",
      "W2  planned                                    opens 2036-02-27T17:00:00Z (W1)",
      "W5  planned                                    clear",
      "W4  planned                                    clear",
      "W3  planned                                    clear",
      "E1  bored by blue                              keep 8 m clear, since 2026-03-01T08:00:00Z; TOO NEAR E2",
      "E2  claimed by green                           keep 8 m clear, since 2026-03-01T07:00:00Z; TOO NEAR E1",
      "E3  planned                                    no known opening (E1, E2)",
    ])

    expect run_command("site claim --rig green --near W4") == refuses([
      "stop: green holds E2, but it's no longer clear",
      "  E1 is in the way until it's reported: bored by blue",
    ])

    expect run_command("site untouched E2 --rig green") == says("recorded: E2 is planned")
    expect run_command("site claim --rig green --near W4")
      == says("claimed W5 for green at x 12 m, y 7 m")
    expect run_command("site claim --rig blue --near E1 --within 3.5")
      == refuses(["no claim: no pile is left within 3.5 m. The nearest is E2"])
  })
}
