// Locks that are busy or have been deleted.
import io
import server/scenarios { main_host, remove_file, run_command, wait, write_file }
import ./helpers/commands { complains, run_all, says, says_lines, status_lines }
import ./helpers/disk {
  expect_site_still_shared, give_site_away, remove_locks_folder, site_paths, while_locked,
}
import ./helpers/faults { check_both_ways, cut_power, kill_at_each_operation }
import ./helpers/sites {
  SavedPile, revise_command, saved_work, with_claim_on_b, with_revision_ahead, with_saved_site,
  with_site,
}

test "a crew waits while the design is locked, and the status doesn't" with scenarios {
  lock = each("design", "queue")
  with_site(() => while_locked(lock, () => {
    for command in ["claim B --rig red", "bored B --rig red --unclaimed"] {
      expect run_command("site {command}")
        == complains(4, "another command is holding site/locks/{lock}, so try again")
    }

    run_all(["status"])
  }))
}

test "a revision that's waiting goes before the crews that come after it" with scenarios {
  with_revision_ahead(() => {
    main_host().run_function(() => {
      crew = io.lock("site/locks/design", shared: true)
      revision = main_host().start_command(revise_command)
      wait(1s)
      later = main_host().start_command("site claim F --rig blue")
      wait(1s)
      _ = take crew
      expect revision.wait_for_exit(10s) == 0 and later.wait_for_exit(10s) == 0
    })
  })
}

test "a revision doesn't need to open another rig's lock" with scenarios {
  with_revision_ahead(() => {
    write_file("site/locks/rig-private", "")
    main_host().edit_disk(disk => { disk.denied = ["site/locks/rig-private"] })
    expect run_command(revise_command).exit_code == 0
  })
}

const remake_locks = "Stop all commands, and then run revise to make the locks again. The site's current piles or table will do"

test "nothing is claimed while a square's lock file is missing" with scenarios {
  with_site(() => {
    remove_file("site/locks/1_1")
    expect run_command("site claim B --rig red")
      == complains(3, "site/locks/1_1 is missing. {remake_locks}")
  })
}

test "after the locks are cleared out, crews are told to revise, and that mends the site"
    with scenarios {
  has_folder = each(true, false)
  with_claim_on_b(() => {
    remove_locks_folder()
    if has_folder {
      main_host().run_function(() => io.make_folders("site/locks"))
    }

    lost = if has_folder { "site/locks/0_0" } else { "site/locks" }
    for command in ["bored B --rig red", "claim A --rig blue"] {
      expect run_command("site {command}") == complains(3, "{lost} is missing. {remake_locks}")
    }

    expect run_command("site revise --spacing spacing.csv") == says("revised: 5 piles")
    expect run_command("site bored B --rig red") == says("recorded: B is bored by red")
  })
}

test "a dry run answers without the locks' folder, and doesn't make it" with scenarios {
  piles = [
    SavedPile { name: "W1", x: 0, state: saved_work("claimed", "red", "2026-03-01T08:00:00Z") },
    SavedPile { name: "W2", x: 9 },
  ]

  with_saved_site(piles, last_hours: 87_600, () => {
    remove_locks_folder()
    write_file("new.csv", "name,x,y\nW1,0,0\nW2,9,0\nW2a,9,0\n")
    expect run_command("site revise --piles new.csv --dry-run") == says_lines([
      "would be revised: 3 piles",
      "  added W2a at x 9 m, y 0 m",
      "warning: these piles share a place: W2, W2a",
    ])

    expect run_command("site bored W1 --rig red")
      == complains(3, "site/locks is missing. {remake_locks}")
  })
}

type LockLoss = files([Bool; 6]) | folder

fn lose_locks(loss: LockLoss) {
  :files(is_lost) = loss else return remove_locks_folder()
  for at, name in ["design", "queue", "0_0", "1_0", "1_1", "5_0"] {
    if is_lost[at] { remove_file("site/locks/{name}") }
  }
}

// Apart from the two locks that any command makes, if their folder is there.
fn lasting_paths() -> List<Text> {
  main_host()
    .run_function(() => site_paths().map(path => path.display()))
    .filter(name => not name.ends_with("/design") and not name.ends_with("/queue"))
}

fn expect_every_pile_usable() {
  for line in status_lines("planned") {
    pile = line.cut(' ').0
    run_all(["untouched {pile} --rig blue"])
  }

  expect run_command("site bored B --rig red") == says("recorded: B is bored by red")
}

test "whichever locks are lost, a revision that goes through makes them again, and no other does" (
  loss: LockLoss,
  is_same_design: Bool,
  was_revised: Bool,
) with scenarios {
  with_revision_ahead(() => {
    write_file("spacing.csv", "until_hours,distance_m\n24,8\n48,3\n")
    write_file("weak.csv", "until_hours,distance_m\n1,1\n")
    if was_revised { run_all(["revise --spacing spacing.csv"]) }
    command = if is_same_design { "site revise --piles piles.csv" } else { revise_command }
    preview = run_command("{command} --dry-run")
    give_site_away()
    lose_locks(loss)

    before = lasting_paths()
    expect run_command("{command} --dry-run") == preview
    expect run_command("site revise --spacing weak.csv").exit_code == 1
    expect lasting_paths() == before

    expect run_command(command).exit_code == 0
    cut_power(0)
    expect_site_still_shared()
    expect_every_pile_usable()
  })
}

test "wherever a revision that makes the locks again is killed, a second try finishes it"
    with scenarios {
  command = each("site revise --piles piles.csv", revise_command)
  with_revision_ahead(() => {
    give_site_away()
    remove_locks_folder()
    kill_at_each_operation(command, limit: 600)
    expect run_command(command).exit_code == 0
    cut_power(0)
    expect_site_still_shared()
    expect_every_pile_usable()
  })
}

test "two revisions of a site with no locks act as if one came after the other" with scenarios {
  other = each("site revise --piles piles.csv", "site revise --spacing new-spacing.csv --dry-run")
  with_revision_ahead(() => {
    remove_locks_folder()
    check_both_ways(revise_command, other)
  })
}
