// Crews' commands that run at the same time.
import sim
import tasks
import server/scenarios { run_command, write_file }
import ./helpers/commands { run_all }
import ./helpers/faults { check_both_ways, check_together }
import ./helpers/sites { ReportOnB, correct_command, with_claim_on_b, with_late_pour, with_site }

test "two claims at once act as if one came after the other" with scenarios {
  second = each("B --rig blue", "D --rig blue", "E --rig blue", "B --rig red", "E --rig red")
  with_site(() => {
    check_together("site claim B --rig red", "site claim {second}")
  })
}

test "a crew that loses a race for the best pile gets the next one" with scenarios {
  first = "site claim --rig red --near C"
  with_site(() => check_together(first, "site claim --rig {each("red", "blue")} --near C"))
}

test "a crew isn't turned away while another moves between the last two piles" with scenarios {
  operation = each(1..=60)
  with_site(() => {
    old_pour = "--rig grey --unclaimed --ended 2027-01-01T00:00:00Z"
    run_all(["B", "C", "D"].map(pile => "poured {pile} {old_pour}"))
    run_all(["claim A --rig red"])

    // At every moment, A or E is clear.
    (reply, moved) = sim.pause_at_file_operation(
      operation,
      1h,
      () => run_command("site claim --rig blue --near A --within 50"),
      _ => ["untouched A", "claim E"].map(command => run_command("site {command} --rig red")),
    )

    if operation == 60 { expect moved is none }  // So no operation was left out.
    expect reply.stdout.starts_with("claimed ") and reply.exit_code == 0
  })
}

test "a report and a neighbor's claim act as if one came after the other" with scenarios {
  report = each(ReportOnB.all)
  request = "site claim {each("A", "D")} --rig blue"
  with_claim_on_b(() => check_both_ways(report.command, request))
}

test "a rig's request and a report on its claim act as if one came after the other" with scenarios {
  report = each(ReportOnB.all)
  with_claim_on_b(() => check_together("site claim --rig red --near E", report.command))
}

test "a hole on a claim and any command for that pile act as if one came after the other"
    with scenarios {
  hole = ReportOnB.taken_over.command
  other = each(
    "site untouched B --rig red",
    "site bored B --rig red",
    ReportOnB.poured.command,
    "site claim B --rig red",
    "site claim E --rig red",
    "site bored B --rig green --unclaimed",
  )

  with_claim_on_b(() => check_both_ways(hole, other))
}

test "of two pours at once in different squares, the second warns of the first" with scenarios {
  pour = "--unclaimed --ended 2027-01-15T11:00:00Z"
  with_site(() => {
    check_together("site poured B --rig red {pour}", "site poured D --rig blue {pour}")
  })
}

test "two reports in one square are both kept" with scenarios {
  with_claim_on_b(() => {
    other = "site poured A --rig blue --unclaimed --ended 2027-01-01T00:00:00Z"
    check_together(each(ReportOnB.all).command, other)
  })
}

test "a correction and any other command act as if one came after the other" with scenarios {
  other = each(
    "site claim A --rig blue",
    "site poured A --rig blue --unclaimed --ended 2027-01-16T06:00:00Z",
    "site poured D --rig blue --unclaimed --ended 2027-01-16T06:00:00Z",
    "site poured B --rig red --ended 2027-01-15T20:00:00Z",
    "site poured B --rig red --ended 2027-01-15T16:00:00Z --correct",
    "site revise --spacing wider.csv",
  )

  with_late_pour(() => {
    write_file("wider.csv", "until_hours,distance_m\n48,9\n")
    check_both_ways(correct_command, other)
  })
}

test "a stuck command holds up only the crews near it" with scenarios {
  with_site(() => {
    var was_held_up = false
    for operation in 1..=60 {
      (_, others) = sim.pause_at_file_operation(
        operation,
        1h,
        () => run_command("site untouched B --rig red"),
        _ => ["untouched C --rig blue", "untouched E --rig blue", "status"].map(command => {
          run_command("site {command}").exit_code
        }),
      )

      if operation == 60 { expect others is none }  // So no operation was left out.
      if others is some(codes) {
        expect codes == [0, 0, 0] or codes == [4, 0, 0]
        was_held_up = was_held_up or codes[0] == 4
      }
    }

    expect was_held_up
  })
}

type Operations = Int where 1 <= it <= 6
type SitePile = Int where 0 <= it <= 4

// Once a reader has done a few more file operations, red ends its claim and asks for another.
data Move { delay: Operations, pours: Bool, next: SitePile }

fn status_after(command: Str) -> Text {
  _ = run_command("site {command} --rig red")
  run_command("site status").stdout
}

// Makes the moves while a reader is running, and returns the status after each command.
fn interrupt_with(moves: [Move]) -> List<Text> {
  var held = "A", moments = List<Text>()
  for move in moves {
    next = "ABCDE"[move.next..=move.next]
    ending = if move.pours { "poured" } else { "untouched" }

    // The reader goes on when either function ends. They end together, so the next pause catches
    // it.
    end = Clock.monotonic() + 1s
    (_, passed) = sim.pause_at_file_operation(
      move.delay,
      1h,
      () => tasks.sleep(1s),
      _ => {
        statuses = [status_after("{ending} {held}"), status_after("claim {next}")]
        _ = tasks.sleep(end - Clock.monotonic())
        statuses
      },
    )

    moments.extend(passed else break)
    held = next
  }

  moments
}

test "however it's interrupted, the status is of one moment" (moves: [Move; 8]) with scenarios {
  with_site(() => {
    at_first = status_after("claim A")
    (later, reply) = tasks.all(() => interrupt_with(moves), () => run_command("site status"))
    expect reply.exit_code == 0
    expect reply.stdout == at_first or later.has(reply.stdout)
  })
}
