// Random work and revisions, with each answer compared to that of src/model.tests.
import server/scenarios { CommandResult, run_command, write_file }
import ../model { Expected, Model, News, Spot, hour_text }
import ../samples { noon }
import ./helpers/commands { opens_ground, refuses, run_all, says_lines, set_clock, status_lines }
import ./helpers/sites { init_command, with_sheets }

type Rig = red | green | blue
type Few = Int where 0 <= it <= 11

type Step =
  | ask_for(Rig, pile: Few)
  | ask_near(Rig, pile: Few, within: Few)
  | bore(Rig)
  | pour(Rig)
  | release(Rig)
  | next_hour

// The piles that an answer lists as being in the way.
fn listed_piles(answer: Str) -> List<Text> {
  answer.lines()
    .filter(line => line.contains(" is in the way "))
    .map(line => copy line.trim().cut(' ').0)
}

fn expect_reply(reply: CommandResult, expected: Expected) {
  lines = reply.stdout.lines()
  expect reply.exit_code == if expected is :pile(_) { 0 } else { 1 }
  match expected {
    :pile(pile) => expect lines[0].starts_with("claimed P{pile} ")
    :refusal => expect lines.size == 1 and lines[0].starts_with("no claim")
    :wait(pile, opening, responsible) => {
      expect lines[0].ends_with(
        if opening is some(hour) {
          "opening is P{pile} at {hour_text(hour)}"
        } else {
          "since P{pile} is waiting for active work"
        }
      )

      expect lines.size == 1 + responsible.size
      expect listed_piles(reply.stdout) == model.names(responsible)
    }
    :stop(pile, responsible) => {
      expect lines[0].starts_with("stop: ") and lines[0].contains(" holds P{pile},")
      expect listed_piles(reply.stdout) == model.names(responsible)
    }
  }
}

fn play(edit expected: Model, step: Step) {
  set_clock(noon + 1h * expected.hour)
  match step {
    :ask_for(rig, pile) => expect_reply(
      run_command("site claim P{pile} --rig {rig.name}"),
      expected.claim_exactly(rig.name, pile),
    )
    :ask_near(rig, pile, within) => expect_reply(
      run_command("site claim --near P{pile} --within {within} --rig {rig.name}"),
      expected.claim_near(rig.name, pile, within),
    )
    :bore(rig) => if expected.held_by(rig.name) is some(pile) {
      run_all(["bored P{pile} --rig {rig.name}"])
      expected.bore(pile, rig.name)
    }
    :pour(rig) => if expected.next_to_pour(rig.name) is some(pile) {
      run_all(["poured P{pile} --rig {rig.name} --ended {hour_text(expected.hour)}"])
      expected.pour(pile, rig.name)
    }
    :release(rig) => if expected.held_by(rig.name) is some(pile) {
      run_all(["untouched P{pile} --rig {rig.name}"])
      expected.release(pile)
    }
    :next_hour => expected.hour += 1
  }
}

fn with_model(spots: [Spot], scene: fn(edit Model)) {
  with_sheets(() => {
    var expected = Model(spots)
    write_file("piles.csv", expected.pile_sheet())
    write_file("spacing.csv", expected.spacing_sheet())
    reply = run_command(init_command)
    expect reply.exit_code == 0
    expect reply.stdout.lines()[1..].join("\n")
      == expected.place_warnings(expected.listed).join("\n")
    scene(edit expected)
  })
}

test "every answer matches a simple model" (spots: [Spot; 12], steps: List<Step>) with scenarios {
  with_model(spots, (edit expected) => {
    for step in steps { play(edit expected, step) }

    // Random steps seldom pour many piles, so the rigs go on working until most are done.
    for round in 0..6 {
      for rig in Rig.all { play(edit expected, :ask_near(rig, round, 11)) }
      for rig in Rig.all { play(edit expected, :pour(rig)) }
      play(edit expected, :next_hour)
    }

    expect status_lines("TOO NEAR").is_empty()
  })
}

// A report that follows no plan: it may be a mistake, a correction or work without a claim.
data AnyReport { rig: Rig, pile: Few, news: News, is_unclaimed: Bool, is_hardened: Bool = false }

fn send(edit expected: Model, report: AnyReport) {
  AnyReport { rig, pile, news, is_unclaimed, is_hardened } = report
  flag = if is_unclaimed { "--unclaimed" } else { "" }
  words = match news {
    :bored => "bored P{pile} {flag}"
    :poured(hours_ago) => "poured P{pile} --ended {hour_text(expected.hour - hours_ago)} {flag}"
    :corrected(hours_ago) =>
      "poured P{pile} --ended {hour_text(expected.hour - hours_ago)} --correct {flag}"
    :untouched => "untouched P{pile}"
  }

  set_clock(noon + 1h * expected.hour)
  has_time = news is :poured(_) | :corrected(_)
  hardened = if has_time and is_hardened { "--hardened" } else { "" }
  reply = run_command("site {words} --rig {rig.name} {hardened}")
  losers = Rig.all.filter(other => other != rig and expected.held_by(other.name) == pile)
  old_end = expected.end(pile)
  var next = copy expected
  if not next.report(rig.name, pile, news, is_unclaimed) {
    expect reply.exit_code == 1 and not reply.stdout.contains(opens_ground)
    expect reply.stdout.starts_with("not recorded: {expected.describe(pile)}. ")
    expect reply.stdout.ends_with("It has no pour to correct\n")
      == (news is :corrected(_) and old_end is none)
    return
  }

  if has_time and not is_hardened and expected.has_zone(pile) and not next.has_zone(pile) {
    expect reply == refuses(["not recorded: {expected.describe(pile)}. {opens_ground}"])
    return
  }

  expected = next
  expect reply.exit_code == 0
  if news is :corrected(_) and old_end is some(hour) and old_end != expected.end(pile) {
    expect reply.stdout.lines()[..2]
      == ["corrected: {expected.describe(pile)}", "  it was recorded as ending {hour_text(hour)}"]
  } else {
    expect reply.stdout.starts_with("recorded: P{pile} ")
  }

  expect reply.stdout.contains("that end was recorded before")
    == (old_end is not none and old_end == expected.end(pile))
  expect listed_piles(reply.stdout) == model.names(expected.threats(pile))
  warned = reply.stdout.lines().filter(line => line.ends_with("Tell that crew"))
  for at, loser in losers {
    expect warned[at]
      == "warning: {loser.name} had claimed P{pile}, and no longer holds it. Tell that crew"
  }

  expect warned[losers.size..].map(line => copy line.trim_prefix("warning: ").cut(' ').0).sorted()
    == model.names(expected.threatened_by(pile))

  for_engineer = expected.engineer_warnings(pile)
  expect reply.stdout.count("Tell the engineer") == for_engineer.size
  expect reply.stdout.ends_with(for_engineer.map(line => "{line}\n").join(""))
}

fn expect_status(expected: Model) {
  set_clock(noon + 1h * expected.hour)
  lines = status_lines("")
  expect lines.size == expected.listed.size
  for at, line in lines {
    pile = expected.listed[at]
    expect line.starts_with("P{pile} ") and line.ends_with("  {expected.remark(pile)}")
  }
}

test "any report, its warnings and the status match the model" (
  spots: [Spot; 12],
  turns: [(Step, AnyReport); 16],
) with scenarios {
  with_model(spots, (edit expected) => {
    for rig in Rig.all { play(edit expected, :ask_near(rig, 0, 11)) }
    for (step, report) in turns {
      send(edit expected, report)
      play(edit expected, step)
      expect_status(expected)
    }
  })
}

// Each pile is poured, and then has its end reported again.
test "a pour warns of exactly the pours that the model does" (
  spots: [Spot; 12],
  ends: [model.HoursAgo; 24],
) with scenarios {
  with_model(spots, (edit expected) => {
    for turn, hours_ago in ends {
      pile = turn % 12
      rig = Rig.all[pile % 3]
      send(edit expected, AnyReport { rig, pile, news: :poured(hours_ago), is_unclaimed: true })
    }
  })
}

// Random reports seldom meet a pour of their own rig, so here red pours eight piles first.
test "corrections, and the claims between them, match the model" (
  spots: [Spot; 12],
  were_bored: [Bool; 8],
  turns: [(Few, model.HoursAgo, Bool, Step); 12],
) with scenarios {
  with_model(spots, (edit expected) => {
    for pile in 0..8 {
      if were_bored[pile] {
        send(edit expected, AnyReport { rig: :red, pile, news: :bored, is_unclaimed: true })
      }
    }

    expected.hour += 3
    for pile in 0..8 {
      send(edit expected, AnyReport { rig: :red, pile, news: :poured(0), is_unclaimed: true })
    }

    for (pile, hours_ago, is_hardened, step) in turns {
      news = News.corrected(hours_ago)
      send(edit expected, AnyReport { rig: :red, pile, news, is_unclaimed: false, is_hardened })
      play(edit expected, step)
      expect_status(expected)
    }
  })
}

data AnyRevision {
  edits: [(Few, model.Edit); 2]?,
  spacing: model.Table?,
  may_relax: Bool,
  is_dry_run: Bool,
}

fn try_revision(edit expected: Model, revision: AnyRevision) {
  AnyRevision { edits, spacing, may_relax, is_dry_run } = revision
  changes = if edits is some(some_edits) {
    some_edits.map(((pile, change)) => (Int(pile), change))
  } else {
    []
  }

  next = expected.edited(changes, spacing)
  write_file("piles.csv", next.pile_sheet())
  write_file("spacing.csv", next.spacing_sheet())

  var command = "site revise"
  if edits is not none { command.add(" --piles piles.csv") }
  if spacing is not none { command.add(" --spacing spacing.csv") }
  if may_relax { command.add(" --relax") }
  if is_dry_run { command.add(" --dry-run") }
  set_clock(noon + 1h * expected.hour)
  reply = run_command(command)

  refusals = expected.refusals(next, may_relax)
  if (edits is none and spacing is none) or next.listed.is_empty() {
    expect reply.exit_code == 2
  } else if not refusals.is_empty() {
    expect reply == refuses(refusals)
  } else {
    count = next.listed.size.with_noun("pile", "piles")
    headline = if is_dry_run { "would be revised: {count}" } else { "revised: {count}" }
    expect reply == says_lines([headline] + expected.news(next))
    if not is_dry_run { expected = next }
  }
}

test "any revision, and all the work after it, matches the model" (
  spots: [Spot; 12],
  turns: [(AnyRevision, Step, AnyReport); 10],
) with scenarios {
  with_model(spots, (edit expected) => {
    for rig in Rig.all { play(edit expected, :ask_near(rig, 0, 11)) }
    for (revision, step, report) in turns {
      try_revision(edit expected, revision)
      expect_status(expected)
      if step is :ask_for(rig, pile) | :ask_near(rig, pile, _) and not expected.listed.has(pile) {
        expect run_command("site claim P{pile} --rig {rig.name}").exit_code == 2
      } else {
        play(edit expected, step)
      }

      if expected.listed.has(report.pile) { send(edit expected, report) }
    }
  })
}

type Corner = Int where 0 <= it <= 5

fn Corner.spot(self) -> Spot { Spot { x: self % 3 * 7 - 7, y: self / 3 } }

// Random piles seldom meet, so here twelve have only six places, and some are at work.
test "the warnings of shared places match the model" (
  corners: [Corner; 12],
  turns: [(Few, Corner, Few, Corner?, Bool, AnyReport); 6],
) with scenarios {
  with_model(corners.map(corner => corner.spot()), (edit expected) => {
    for (pile, to, other, other_to, is_dry_run, report) in turns {
      second = if other_to is some(corner) {
        model.Edit.put(corner.spot())
      } else {
        model.Edit.remove
      }

      edits: [(Few, model.Edit); 2] = [(pile, :put(to.spot())), (other, second)]
      try_revision(edit expected, AnyRevision {
        edits,
        spacing: none,
        may_relax: false,
        is_dry_run,
      })

      if expected.listed.has(report.pile) { send(edit expected, report) }
    }
  })
}
