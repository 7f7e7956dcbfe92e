// Crews' commands that meet a kill, a power cut or a failing disk.
import tasks
import server/scenarios { check_all_or_nothing, power_loss, read_file, run_command }
import ./helpers/commands { run_all, status_lines }
import ./helpers/faults { cut_power, kill_at_each_operation, kill_before_sync }
import ./helpers/sites {
  ReportOnB, correct_command, init_command, with_claim_on_b, with_late_pour, with_sheets, with_site,
}

test "whatever fails, a claim is made whole or not at all" with scenarios {
  with_site(() => check_all_or_nothing("site claim B --rig red", reads: ["site status"]))
}

test "whatever fails, asking again for a nearby pile takes only one" with scenarios {
  with_site(() => check_all_or_nothing("site claim --rig red --near C", reads: ["site status"]))
}

test "whatever fails, a report is recorded whole or not at all" with scenarios {
  report = each(ReportOnB.all)
  with_claim_on_b(() => check_all_or_nothing(report.command, reads: ["site status"]))
}

test "whatever fails, a correction is recorded whole or not at all" with scenarios {
  with_late_pour(() => check_all_or_nothing(correct_command, reads: ["site status"]))
}

test "three crews race across square boundaries, through crashes and power cuts" with scenarios {
  // Each of these is too near both of the others, and in a square of its own.
  wanted: List<Text> = ["B", "C", "D"]
  with_site(() => {
    replies = simulate(() => {
      tasks.map_index(3, i => run_command("site claim {wanted[i]} --rig rig{i}"))
    })

    power_loss()
    held = status_lines("claimed by")
    expect held.size <= 1
    for i, reply in replies {
      if reply.exit_code == 0 { expect held.any(line => line.starts_with(wanted[i])) }
    }

    // No lock is left behind, so exactly one of them has a claim once they've all asked again.
    codes = tasks.map_index(3, i => run_command("site claim {wanted[i]} --rig rig{i}").exit_code)
    expect codes.sorted() == [0, 1, 1]
  })
}

test "whatever happens to the report of a pour, the hole stays restricted" with scenarios {
  with_site(() => {
    run_all(["claim B --rig red", "bored B --rig red"])
    _ = simulate(() => run_command("site poured B --rig red"))
    power_loss()
    reply = run_command("site claim C --rig blue")
    expect reply.exit_code == 1 and reply.stdout.contains("B is in the way")
  })
}

test "a power cut can't bring back a claim whose ground has been given to another" with scenarios {
  with_site(() => {
    run_all(["claim B --rig red"])
    simulate(() => {
      _ = run_command("site untouched B --rig red")
      _ = run_command("site claim C --rig blue")
    })

    power_loss()
    expect status_lines("claimed by").size <= 1
  })
}

test "a killed report can't be undone once a pile has been checked against it" with scenarios {
  is_answered = each(false, true)
  with_site(() => {
    run_all(["claim B --rig red"])
    kill_before_sync("site poured B --rig red", "site/squares/0_0.json")

    // A refusal saves nothing, so only the sync before the decision can make the pour last.
    if is_answered {
      expect run_command("site claim C --rig blue").stdout.contains("earliest known opening is C")
    }

    cut_power(0)
    expect status_lines("poured by red").size == if is_answered { 1 } else { 0 }
  })
}

test "two kills and a power cut can't leave a new claim beside a released one" with scenarios {
  seed = each(0..12)
  with_site(() => {
    run_all(["claim B --rig red"])
    kill_before_sync("site untouched B --rig red", "site/squares/0_0.json")
    kill_before_sync("site claim C --rig blue", "site/squares/1_0.json")
    cut_power(seed)
    expect status_lines("claimed by red").is_empty()
    expect status_lines("TOO NEAR").is_empty()
  })
}

test "a power cut can't undo a killed correction once its ground has been claimed" with scenarios {
  seed = each(0..6)
  with_late_pour(() => {
    kill_before_sync(correct_command, "site/squares/0_0.json")
    run_all(["claim D --rig blue"])
    cut_power(seed)
    expect status_lines("claimed by blue").size == 1
    expect status_lines("TOO NEAR").is_empty()
  })
}

test "a claim outlasts a power cut, even if init was killed before its last sync" with scenarios {
  spelling = each("site", "site/squares/..")
  with_sheets(() => {
    kill_before_sync(init_command, "site/plan.json")
    expect run_command("{spelling} claim B --rig red").exit_code == 0
    cut_power(0)
    expect status_lines("claimed by red").size == 1
  })
}

test "whichever command was killed, what the next one recorded outlasts a power cut"
    with scenarios {
  job: List<Text> = [init_command, "site claim B --rig red", "site poured B --rig red"]
  victim = each(0..3)
  next = each("claim E --rig blue", "bored E --rig blue --unclaimed")
  with_sheets(() => {
    for command in job[..victim] { expect run_command(command).exit_code == 0 }
    kill_at_each_operation(job[victim], limit: if victim == 0 { 300 } else { 80 })
    has_site = read_file("site/plan.json") is not none
    expect run_command("site {next}").exit_code == if has_site { 0 } else { 3 }
    recorded = run_command("site status")
    cut_power(0)
    expect run_command("site status") == recorded
  })
}
