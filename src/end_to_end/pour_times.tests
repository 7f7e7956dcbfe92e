// When a pour is recorded as ending: --ended, --hardened and --correct.
import server/scenarios { run_command, write_file }
import ../samples { noon }
import ./helpers/commands {
  complains, opens_ground, refuses, run_all, says, says_lines, set_clock, status_lines,
}
import ./helpers/sites {
  SavedPile, correct_command, saved_pour, saved_work, w1_and_w2, with_late_pour, with_saved_site,
  with_site,
}

test "a pour that's reported twice keeps its first end, and says so" with scenarios {
  with_site(() => {
    run_all(["poured B --rig red --unclaimed --ended 2027-01-15T09:00:00Z"])
    expect run_command("site poured B --rig red").stdout.lines() == [
      "recorded: B is poured by red, ended 2027-01-15T09:00:00Z",
      "  that end was recorded before. If the pour ended later, give the time with --ended",
    ]
  })
}

test "a pour with an impossible end is refused, and changes nothing" with scenarios {
  with_site(() => {
    run_all(["claim B --rig red", "bored B --rig red"])
    set_clock(noon + 2h)
    pour = "site poured B --rig red --ended"
    expect run_command("{pour} 2027-01-15T14:00:01Z")
      == refuses(["not recorded: B is bored by red. A pour can't be reported before it has ended"])
    expect run_command("{pour} 2027-01-15T11:59:59Z") == refuses([
      "not recorded: B is bored by red. The pour would end before its work began at 2027-01-15T12:00:00Z. Check the time",
    ])

    run_all(["poured B --rig red --ended 2027-01-15T13:00:00Z"])
    recorded = run_command("site status")
    expect run_command("{pour} 2027-01-15T12:59:59Z --unclaimed") == refuses([
      "not recorded: B is poured by red, ended 2027-01-15T13:00:00Z. An earlier end needs --correct",
    ])

    expect run_command("site status") == recorded
  })
}

test "a hole that had no claim can be poured from the start that the status shows" with scenarios {
  with_site(() => {
    set_clock(noon + 100ms)
    run_all(["bored B --rig red --unclaimed"])
    expect status_lines("bored by red")[0].ends_with("since 2027-01-15T12:00:00Z")
    pour = "site poured B --rig red --unclaimed --ended"
    expect run_command("{pour} 2027-01-15T11:59:59.999999Z").stdout.ends_with("Check the time\n")
    expect run_command("{pour} 2027-01-15T12:00:00Z")
      == says("recorded: B is poured by red, ended 2027-01-15T12:00:00Z")
  })
}

test "a mistyped year can't harden a new pile, even with --unclaimed" with scenarios {
  with_saved_site(w1_and_w2(saved_work("bored", "red", "2026-03-01T08:00:00Z")), () => {
    expect run_command("site poured W1 --rig red --ended 2025-03-01T14:00:00Z --unclaimed")
      == refuses([
        "not recorded: W1 is bored by red. The pour would end before its work began at 2026-03-01T08:00:00Z. Check the time",
      ])

    expect run_command("site claim W2 --rig blue").stdout.contains("W1 is in the way until it's")
  })
}

test "a mistyped day can't harden a pile that was claimed days before it was bored" with scenarios {
  with_saved_site(w1_and_w2(saved_work("claimed", "red", "2027-01-11T08:00:00Z")), () => {
    run_all(["bored W1 --rig red"])
    expect run_command("site poured W1 --rig red --ended 2027-01-12T11:00:00Z")
      == refuses(["not recorded: W1 is bored by red. {opens_ground}"])
    expect run_command("site claim W2 --rig blue").stdout.contains("W1 is in the way until it's")
  })
}

test "--hardened lets a pour be recorded days late, but not before its start" with scenarios {
  with_saved_site(w1_and_w2(saved_work("bored", "red", "2026-03-01T08:00:00Z")), () => {
    expect run_command("site poured W1 --rig red --ended 2026-03-01T07:59:59Z --hardened")
      == refuses([
        "not recorded: W1 is bored by red. The pour would end before its work began at 2026-03-01T08:00:00Z. Check the time",
      ])

    expect run_command("site poured W1 --rig red --ended 2026-03-01T08:00:00Z --hardened")
      == says("recorded: W1 is poured by red, ended 2026-03-01T08:00:00Z")
    run_all(["claim W2 --rig blue"])
  })
}

test "a pour that was recorded too late is put right, on an older site" with scenarios {
  piles = [
    SavedPile { name: "W1", x: 0, state: saved_work("bored", "red", "2026-03-01T08:00:00Z") },
    SavedPile { name: "W2", x: 4 },
    SavedPile { name: "W3", x: 0, y: 7, state: saved_pour("blue", "2026-03-01T06:00:00Z") },
  ]

  with_saved_site(piles, last_hours: 87_600, () => {
    late = "W1 is poured by red, ended 2026-03-02T07:00:00Z"
    right = "W1 is poured by red, ended 2026-03-01T17:00:00Z"
    warning = "warning: W3 is poured by blue, ended 2026-03-01T06:00:00Z, and was too near W1 while one was fresh. Tell the engineer"
    expect run_command("site poured W1 --rig red --ended 2026-03-02T07:00:00Z")
      == says("recorded: {late}")
    expect run_command("site poured W1 --rig red --ended 2026-03-01T17:00:00Z")
      == refuses(["not recorded: {late}. An earlier end needs --correct"])
    expect run_command("site poured W1 --rig blue --ended 2026-03-01T17:00:00Z --correct")
      == refuses(["not recorded: {late}. Only that rig can report on it"])
    expect run_command("site poured W1 --rig red --ended 2026-03-01T18:00:00+01:00 --correct")
      == says_lines([
        "corrected: {right}",
        "  it was recorded as ending 2026-03-02T07:00:00Z",
        warning,
      ])
    expect run_command("site claim W2 --rig blue") == refuses([
      "no claim: the earliest known opening is W2 at 2036-02-27T17:00:00Z",
      "  W1 is in the way until 2036-02-27T17:00:00Z: poured by red, ended 2026-03-01T17:00:00Z",
    ])

    expect run_command("site poured W1 --rig red --ended 2026-03-01T17:00:00Z --correct")
      == says_lines([
        "recorded: {right}",
        "  that end was recorded before. If the pour ended later, give the time with --ended",
        warning,
      ])

    expect run_command(
      "site poured W2 --rig red --ended 2026-03-01T17:00:00Z --correct --unclaimed"
    ) == refuses(["not recorded: W2 is planned. It has no pour to correct"])
    expect run_command("site poured W1 --rig red --correct")
      == complains(2, "--correct needs the time, with --ended")
  })
}

test "a pour that an older version recorded can be corrected" with scenarios {
  with_saved_site(w1_and_w2(saved_pour("red", "2027-01-15T07:00:00Z")), () => {
    expect run_command("site poured W1 --rig red --ended 2027-01-13T12:00:00Z --correct --hardened")
      == says_lines([
        "corrected: W1 is poured by red, ended 2027-01-13T12:00:00Z",
        "  it was recorded as ending 2027-01-15T07:00:00Z",
      ])

    run_all(["claim W2 --rig blue"])
  })
}

test "a correction opens the ground at once, and one to a later end warns the crew there"
    with scenarios {
  with_late_pour(() => {
    expect run_command("site claim A --rig blue").exit_code == 1
    expect run_command(correct_command).exit_code == 0
    expect status_lines("poured by red")[0].ends_with("keep 3 m clear until 2027-01-17T17:00:00Z")
    run_all(["claim A --rig blue"])
    expect run_command("site poured B --rig red --correct --ended 2027-01-15T20:00:00Z")
      == says_lines([
        "corrected: B is poured by red, ended 2027-01-15T20:00:00Z",
        "  it was recorded as ending 2027-01-15T17:00:00Z",
        "warning: A is claimed by blue, and is too near B. Tell that crew",
      ])
  })
}

test "a mistyped year in a correction can't harden a new pile, even after a revision"
    with scenarios {
  with_late_pour(() => {
    write_file("spacing.csv", "until_hours,distance_m\n48,9\n")
    if each(false, true) { run_all(["revise --spacing spacing.csv"]) }
    recorded = run_command("site status")
    pour = "site poured B --rig red --correct {each("", "--unclaimed")} --ended"
    refusal = "not recorded: B is poured by red, ended 2027-01-16T07:00:00Z"
    expect run_command("{pour} 2026-01-15T17:00:00Z") == refuses([
      "{refusal}. The pour would end before its work began at 2027-01-15T12:00:00Z. Check the time",
    ])

    expect run_command("{pour} 2028-01-15T17:00:00Z")
      == refuses(["{refusal}. A pour can't be reported before it has ended"])
    expect run_command("site status") == recorded
  })
}

test "a correction to the wrong year can't harden a pour that has no start" with scenarios {
  with_saved_site(w1_and_w2(saved_pour("red", "2027-01-15T07:00:00Z")), () => {
    expect run_command("site poured W1 --rig red --ended 2007-01-15T07:00:00Z --correct")
      == refuses(["not recorded: W1 is poured by red, ended 2027-01-15T07:00:00Z. {opens_ground}"])
    expect run_command("site claim W2 --rig blue").stdout.contains("W1 is in the way until 2027")
  })
}
