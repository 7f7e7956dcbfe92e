// Who may report on a pile, and whom a report warns.
import server/scenarios { run_command, write_file }
import ./helpers/commands { opens_ground, refuses, run_all, says }
import ./helpers/sites {
  init_command, saved_pour, saved_work, w1_and_w2, with_saved_site, with_sheets, with_site,
}

test "only untouched ground is freed, and only by its own rig" with scenarios {
  with_site(() => {
    run_all(["claim B --rig red"])
    expect run_command("site untouched B --rig blue")
      == refuses(["not recorded: B is claimed by red. Only that rig can report on it"])
    expect run_command("site untouched B --rig red") == says("recorded: B is planned")

    run_all(["claim C --rig red", "bored C --rig red", "claim E --rig red"])
    expect run_command("site untouched C --rig red")
      == refuses(["not recorded: C is bored by red. That can't be taken back"])
    expect run_command("site claim B --rig blue").stdout.contains("C is in the way until it's")
  })
}

test "a hole on another rig's claim is recorded, and that rig can't free it" with scenarios {
  with_saved_site(w1_and_w2(saved_work("claimed", "red", "2026-03-01T08:00:00Z")), () => {
    expect run_command("site bored W1 --rig blue --unclaimed") == says(
      "recorded: W1 is bored by blue\nwarning: red had claimed W1, and no longer holds it. Tell that crew"
    )
    expect run_command("site untouched W1 --rig red")
      == refuses(["not recorded: W1 is bored by blue. Only that rig can report on it"])
    expect run_command("site claim W2 --rig red").stdout.contains("W1 is in the way until it's")

    // The hole has kept the claim's start.
    pour = "site poured W1 --rig blue --ended 2026-03-01T08:00:00Z"
    expect run_command(pour) == refuses(["not recorded: W1 is bored by blue. {opens_ground}"])
    expect run_command("{pour} --hardened")
      == says("recorded: W1 is poured by blue, ended 2026-03-01T08:00:00Z")
  })
}

test "a crew that reports other work on another rig's claim is told what to do" with scenarios {
  report = each("poured W1 --unclaimed", "poured W1", "bored W1")
  with_saved_site(w1_and_w2(saved_work("claimed", "red", "2026-03-01T08:00:00Z")), () => {
    expect run_command("site {report} --rig blue") == refuses([
      "not recorded: W1 is claimed by red. If your rig drilled it, report that first with bored --unclaimed",
    ])
  })
}

test "a rig whose claim was drilled by another is warned first, and may claim again"
    with scenarios {
  with_site(() => {
    run_all(["claim B --rig red", "bored C --rig green --unclaimed"])
    expect run_command("site bored B --rig blue --unclaimed").stdout.lines() == [
      "recorded: B is bored by blue",
      "warning: red had claimed B, and no longer holds it. Tell that crew",
      "warning: B isn't clear",
      "  C is in the way until it's reported: bored by green",
      "warning: C is bored by green, and is too near B. Tell that crew",
    ]

    for report in ["bored B", "bored B --unclaimed", "poured B --unclaimed"] {
      expect run_command("site {report} --rig red")
        == refuses(["not recorded: B is bored by blue. Only that rig can report on it"])
    }

    run_all(["claim E --rig red", "bored B --rig blue --unclaimed"])
  })
}

test "work without a claim is recorded, and the crews near it are warned" with scenarios {
  with_site(() => {
    run_all(["claim B --rig red"])
    expect run_command("site bored C --rig blue").stdout.contains("Add --unclaimed")
    expect run_command("site bored C --rig blue --unclaimed").stdout.lines() == [
      "recorded: C is bored by blue",
      "warning: C isn't clear",
      "  B is in the way until it's reported: claimed by red",
      "warning: B is claimed by red, and is too near C. Tell that crew",
    ]

    expect run_command("site claim B --rig red") == refuses([
      "stop: red holds B, but it's no longer clear",
      "  C is in the way until it's reported: bored by blue",
    ])
  })
}

test "a crew with an open hole is warned of new work or concrete near it" with scenarios {
  report = each("bored", "poured")
  with_site(() => {
    run_all(["claim B --rig red", "bored B --rig red"])
    expect run_command("site {report} C --rig blue --unclaimed").stdout.lines().last()
      == "warning: B is bored by red, and is too near C. Tell that crew"
  })
}

test "a crew is told of every pile that has put its work in a zone" with scenarios {
  with_site(() => {
    run_all([
      "claim B --rig red",
      "bored C --rig blue --unclaimed",
      "poured A --rig blue --unclaimed --ended 2027-01-15T11:20:30Z",
    ])
    causes: List<Text> = [
      "  A is in the way until 2027-01-15T23:20:30Z: poured by blue, ended 2027-01-15T11:20:30Z",
      "  C is in the way until it's reported: bored by blue",
    ]

    for request in ["B", "--near E"] {
      expect run_command("site claim {request} --rig red")
        == refuses(["stop: red holds B, but it's no longer clear"] + causes)
    }

    expect run_command("site bored B --rig red").stdout.lines() == [
      "recorded: B is bored by red",
      "warning: B isn't clear",
      causes[0],
      causes[1],
      "warning: C is bored by blue, and is too near B. Tell that crew",
    ]
  })
}

test "every crew in a pour's zone is warned, and no other" with scenarios {
  with_site(() => {
    run_all(["claim A --rig red", "bored A --rig red", "claim C --rig blue", "claim E --rig green"])
    pour = "site poured B --rig grey --unclaimed --ended"
    expect run_command("{pour} 2027-01-13T12:00:00Z").stdout.lines()[1..].is_empty()
    expect run_command("{pour} 2027-01-15T00:00:00Z").stdout.lines()[1..]
      == ["warning: C is claimed by blue, and is too near B. Tell that crew"]
    expect run_command("{pour} 2027-01-15T01:00:00Z").stdout.lines()[1..] == [
      "warning: A is bored by red, and is too near B. Tell that crew",
      "warning: C is claimed by blue, and is too near B. Tell that crew",
    ]
  })
}

test "a later end warns of a claim that it now reaches" with scenarios {
  with_site(() => {
    run_all(["poured B --rig red --unclaimed --ended 2027-01-14T12:00:00Z", "claim A --rig blue"])
    expect run_command("site poured B --rig red --ended 2027-01-15T09:00:00Z").stdout.lines() == [
      "recorded: B is poured by red, ended 2027-01-15T09:00:00Z",
      "warning: A is claimed by blue, and is too near B. Tell that crew",
    ]
  })
}

test "a pour that's near fresh concrete warns of it, whichever ended first" with scenarios {
  with_saved_site(w1_and_w2(saved_pour("red", "2026-03-01T08:00:00Z")), () => {
    expect run_command("site poured W2 --rig blue --unclaimed --ended 2026-03-03T07:59:59Z")
      == says(
        "recorded: W2 is poured by blue, ended 2026-03-03T07:59:59Z\nwarning: W1 is poured by red, ended 2026-03-01T08:00:00Z, and was too near W2 while one was fresh. Tell the engineer"
      )
    expect run_command("site poured W2 --rig blue --ended 2026-03-03T08:00:00Z")
      == says("recorded: W2 is poured by blue, ended 2026-03-03T08:00:00Z")
    expect run_command("site poured W1 --rig red --ended 2026-03-01T09:00:00Z") == says(
      "recorded: W1 is poured by red, ended 2026-03-01T09:00:00Z\nwarning: W2 is poured by blue, ended 2026-03-03T08:00:00Z, and was too near W1 while one was fresh. Tell the engineer"
    )
  })
}

test "a repeated pour names each pour that it clashes with, last and by name" with scenarios {
  with_sheets(() => {
    // Z, Y and X are read in that order, and each is in another square than P.
    write_file("piles.csv", "name,x,y\nP,1,1\nZ,-1,-1\nY,-1,1\nX,1,-1\nQ,2,2\n")
    expect run_command(init_command).exit_code == 0
    pour = "--rig red --unclaimed --ended 2027-01-15T11:00:00Z"
    run_all(["P", "Y", "Z", "X"].map(pile => "poured {pile} {pour}"))
    run_all(["bored Q --rig blue --unclaimed"])
    lines: List<Text> = [
      "recorded: P is poured by red, ended 2027-01-15T11:00:00Z",
      "  that end was recorded before. If the pour ended later, give the time with --ended",
      "warning: Q is bored by blue, and is too near P. Tell that crew",
    ]

    for_engineer = ["X", "Y", "Z"].map(pile => {
      "warning: {pile} is poured by red, ended 2027-01-15T11:00:00Z, and was too near P while one was fresh. Tell the engineer"
    })

    expect run_command("site poured P --rig red") == says((lines + for_engineer).join("\n"))
  })
}
