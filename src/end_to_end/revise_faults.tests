// Revisions that meet a fault, another command or an older copy of the program.
import io
import json { Json }
import sim
import tasks
import server/scenarios {
  check_all_or_nothing, main_host, power_loss, read_file, remove_file, run_command, write_file,
}
import ../piles { Pile }
import ../spacing { Spacing }
import ./helpers/commands { complains, refuses, run_all, says, status_lines }
import ./helpers/disk { expect_site_still_shared, give_site_away, site_files, while_locked }
import ./helpers/faults { check_both_ways, cut_power, kill_at_each_operation }
import ./helpers/sites { ReportOnB, revise_command, with_revision_ahead }

test "any damaged square or busy lock stops a revision, and nothing changes" with scenarios {
  command = "{revise_command} {each("", "--dry-run")}"
  with_revision_ahead(() => {
    before = site_files()
    for lock in ["queue", "design", "5_0"] {
      while_locked(lock, () => {
        expect run_command(command)
          == complains(4, "another command is holding site/locks/{lock}, so try again")
      })
    }

    expect site_files() == before

    // This square has only D, which the revision removes.
    file = "site/squares/1_1.json"
    write_file(file, `{"positions": []}`)
    damaged = site_files()
    expect run_command(command)
      == complains(3, "{file} is damaged: its piles aren't the ones in the plan")
    expect site_files() == damaged
  })
}

test "a revision that fills the disk gives the room back" with scenarios {
  with_revision_ahead(() => {
    before = run_command("site status")
    main_host().edit_disk(disk => { disk.free_bytes = 500 })
    expect run_command(revise_command).exit_code == 3
    expect run_command("site status") == before
    run_all(["claim E --rig blue"])
  })
}

test "a revision stands if the earlier squares can't be removed, and a repeat removes them"
    with scenarios {
  with_revision_ahead(() => {
    stray = "site/squares-rev0/kept/note"
    write_file("site/squares/kept/note", "")
    main_host().edit_disk(disk => { disk.denied = [stray] })
    reply = run_command(revise_command)
    expect reply.exit_code == 0 and reply.stdout.starts_with("revised: 5 piles\n  moved A")
    expect reply.stderr.starts_with("pileclaim: an earlier design's squares are left behind")

    main_host().edit_disk(disk => { disk.denied = [] })
    expect run_command(revise_command) == says("revised: 5 piles")
    expect read_file(stray) is none
  })
}

test "whatever fails, a revision is made whole or not at all" with scenarios {
  is_first = each(true, false)
  with_revision_ahead(() => {
    write_file("spacing.csv", "until_hours,distance_m\n12,9\n48,3\n")
    if not is_first { run_all(["revise --spacing spacing.csv"]) }
    check_all_or_nothing(revise_command, reads: ["site status"])
  })
}

test "wherever a revision is killed, a second try leaves an older site shared as it was"
    with scenarios {
  with_revision_ahead(() => {
    for name in ["design", "queue"] { remove_file("site/locks/{name}") }
    give_site_away()
    kill_at_each_operation(revise_command, limit: 460)
    expect run_command(revise_command).exit_code == 0
    expect_site_still_shared()
  })
}

test "work that's saved after a killed revision outlasts a power cut and a second try"
    with scenarios {
  with_revision_ahead(() => {
    kill_at_each_operation(revise_command, limit: 340)
    run_all(["claim E --rig blue"])
    recorded = run_command("site status")
    cut_power(0)
    expect run_command("site status") == recorded

    expect run_command(revise_command).exit_code == 0
    run_all(["claim F --rig green"])
    cut_power(0)
    expect status_lines("claimed by").map(line => copy line[..1]) == ["F", "B", "E"]
  })
}

test "a revision and any other command act as if one came after the other" with scenarios {
  other = each(
    "site status",
    "site claim E --rig blue",
    "site claim F --rig blue",
    "site claim --near C --within 50 --rig blue",
    "site bored D --rig blue --unclaimed",
    "site poured A --rig blue --unclaimed --ended 2027-01-15T13:00:00Z",
    ReportOnB.untouched.command,
    ReportOnB.taken_over.command,
    "site revise --piles piles.csv",
    "site revise --spacing new-spacing.csv",
  )

  with_revision_ahead(() => check_both_ways(revise_command, other))
}

test "crews race a revision through crashes and power cuts, and lose nothing" with scenarios {
  commands: List<Text> = [
    revise_command,
    "site bored D --rig blue --unclaimed",
    "site claim E --rig green",
  ]

  with_revision_ahead(() => {
    replies = simulate(() => tasks.map_index(3, i => run_command(commands[i])))
    power_loss()
    is_done = replies.map(reply => reply.exit_code == 0)
    expect status_lines("claimed by red").size == 1
    if is_done[0] { expect status_lines("")[0].starts_with("F ") }
    if is_done[1] { expect status_lines("bored by blue").size == 1 }
    if is_done[2] { expect status_lines("claimed by green").size == 1 }
  })
}

// Saves a hole on the only pile of a square, as a copy of the program from before `revise` would
// once it had read the plan. Returns whether it could.
fn bore_with_older_copy(square: Str) -> Bool {
  main_host().run_function(() => {
    {
      _lock = io.lock("site/locks/{square}")
      file: Path = "site/squares/{square}.json"
      saved = io.read_text(file)
      _ = tasks.sleep(2s)
      io.save(
        file,
        saved.replace(`"planned"`, `"bored", "rig": "old", "since": "2027-01-15T12:00:00Z"`),
      )
      true
    } catch _ {
      false
    }
  })
}

test "a hole that an older copy saves during the first revision is never lost" with scenarios {
  limit = 340
  operation = each(1..=limit)
  (square, pile) = each(("1_1", "D"), ("5_0", "E"))
  with_revision_ahead(() => {
    // The older copy is still at work when the revision goes on.
    (reply, is_saved) = sim.pause_at_file_operation(
      operation,
      each(1s, 1h),
      () => run_command(revise_command),
      _ => bore_with_older_copy(square),
    )

    if operation == limit { expect is_saved is none }  // So no operation was left out.
    holes = status_lines("bored by old").size
    if is_saved == true { expect holes == 1 }
    if holes == 1 and pile == "D" {
      expect reply == refuses(["not revised: D is bored by old, so it can't be removed"])
      expect bore_with_older_copy("5_0")
    } else {
      expect reply.exit_code == 0
      expect not bore_with_older_copy("1_0")
    }
  })
}

data OlderPlan { spacing: Spacing, piles: List<Pile> }
OlderPlan is Json

test "an older copy can read the plan until it's revised, and not afterward" with scenarios {
  with_revision_ahead(() => {
    expect json.decode_saved<OlderPlan>(read_file("site/plan.json") else "").piles.size == 5
    expect run_command(revise_command).exit_code == 0
    expect json.decode_saved<OlderPlan>(read_file("site/plan.json") else "") fails json.Error { .. }
  })
}
