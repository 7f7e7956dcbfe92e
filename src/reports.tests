import ./samples { active_only_table, bored, claimed, noon, poured, usual_table }

const evening = noon + 6h

fn by_red(state: State, finding: Finding) -> State {
  apply(state, Report { rig: "red", finding }, usual_table, evening)
}

fn without_claim(state: State, finding: Finding) -> State {
  apply(state, Report { rig: "red", finding, is_unclaimed: true }, usual_table, evening)
}

// Red's pour on a pile that it claimed at noon.
fn poured_since_noon(ended: Moment) -> State { :poured(Pour { rig: "red", ended, since: noon }) }

test "a claim ends in a hole, a pour or untouched ground" {
  expect by_red(claimed("red"), :bored) == bored("red")
  expect by_red(claimed("red"), :poured(none)) == poured_since_noon(evening)
  expect by_red(bored("red"), :poured(noon + 1h)) == poured_since_noon(noon + 1h)
  expect by_red(claimed("red"), :untouched) == :planned
}

test "a hole or a pour can't be taken back" {
  expect by_red(bored("red"), :untouched) fails :goes_backward
  expect by_red(poured("red", noon), each(Finding.untouched, Finding.bored)) fails :goes_backward
}

test "a rig can't report on another's hole or pour" {
  state = each(bored("blue"), poured("blue", noon))
  finding = each(Finding.untouched, Finding.bored, Finding.poured(none))
  expect by_red(state, finding) fails :other_rig
  expect without_claim(state, finding) fails :other_rig
}

test "another rig's claim can only be taken over by a hole, which keeps its start" {
  state = claimed("blue")
  expect without_claim(state, :bored) == bored("red")
  expect by_red(state, each(Finding.bored, Finding.poured(none))) fails :needs_hole_first
  expect without_claim(state, :poured(none)) fails :needs_hole_first
  expect by_red(state, :untouched) fails :other_rig
  expect without_claim(state, :untouched) fails :other_rig
}

test "a pour ends between its claim and now" {
  expect by_red(bored("red"), :poured(evening + 1us)) fails :ends_in_future
  expect by_red(bored("red"), :poured(noon - 1us)) fails Refusal.ends_before_start(_)
  expect by_red(bored("red"), :poured(noon)) == poured_since_noon(noon)
}

test "saying that the work had no claim doesn't let a pour end before its start" {
  state = each(claimed("red"), bored("red"))
  expect without_claim(state, :poured(noon - each(1us, 1h))) fails Refusal.ends_before_start(_)
  expect without_claim(state, :poured(noon)) == poured_since_noon(noon)
}

test "a clock that has been set back can't date a pour before its claim" {
  report = Report { rig: "red", finding: :poured(none), is_unclaimed: each(false, true) }
  expect apply(bored("red"), report, usual_table, noon - 24h) fails Refusal.ends_before_start(_)
}

test "a report that isn't a correction can only move a pour's end later" {
  state = poured("red", noon + 1h)
  expect by_red(state, :poured(noon + 2h)) == poured("red", noon + 2h)
  expect by_red(state, :poured(noon)) fails :shortens_wait
  expect without_claim(state, :poured(noon)) fails :shortens_wait
}

test "after a clock is set back, a future time is refused as that and not as an earlier end" {
  state = poured("red", evening + 2h)
  expect by_red(state, :poured(evening + each(1us, 2h))) fails :ends_in_future
  expect by_red(state, :poured(evening)) fails :shortens_wait
  expect by_red(state, :poured(none)) == state
}

test "a pour keeps its start when it's repeated or given a later end" {
  state = poured_since_noon(noon + 1h)
  expect by_red(state, :poured(none)) == state
  expect by_red(state, :poured(noon + 2h)) == poured_since_noon(noon + 2h)
}

fn correct(state: State, ended: Moment) -> State {
  report = Report { rig: "red", finding: :corrected(ended), is_unclaimed: each(false, true) }
  apply(state, report, usual_table, evening)
}

test "a correction gives a pour any end between its start and now" {
  state = poured_since_noon(noon + 1h)
  ended = each(noon, noon + 1h - 1us, noon + 1h, noon + 2h, evening)
  expect correct(state, ended) == poured_since_noon(ended)
}

test "a correction can't end a pour before its start, or in the future" {
  state = poured_since_noon(noon + 1h)
  expect correct(state, noon - 1us) fails Refusal.ends_before_start(_)
  expect correct(state, evening + 1us) fails :ends_in_future
}

test "a pour with no start can be corrected to any past end, if it's said to have hardened" {
  report = Report { rig: "red", finding: :corrected(noon - 9999h), is_hardened: true }
  expect apply(poured("red", noon), report, usual_table, evening) == poured("red", noon - 9999h)
}

test "a time that leaves a pile no zone needs --hardened, from exactly the table's last hour" {
  (state, finding) = each(
    (claimed("red"), Finding.poured(noon)),
    (bored("red"), Finding.poured(noon)),
    (poured("red", noon + 1us), Finding.corrected(noon)),
    (poured_since_noon(noon + 40h), Finding.corrected(noon)),
  )

  report = Report { rig: "red", finding, is_unclaimed: each(false, true) }
  next = apply(state, report, usual_table, noon + 48h - 1us)
  expect apply(state, report, usual_table, noon + 48h) fails :opens_ground
  expect apply(state, Report { ..report, is_hardened: true }, usual_table, noon + 48h) == next
}

test "a pile that has no zone to lose needs no --hardened" {
  long_ago = noon - 99h
  expect by_red(poured("red", long_ago), :poured(long_ago + 1h)) == poured("red", long_ago + 1h)
  expect correct(poured("red", long_ago), long_ago - 1h) == poured("red", long_ago - 1h)
}

test "where only active work has a zone, any time needs --hardened, and a pour with none doesn't" {
  report = Report { rig: "red", finding: :poured(none) }
  expect apply(bored("red"), report, active_only_table, evening) == poured_since_noon(evening)
  expect apply(
    bored("red"),
    Report { ..report, finding: :poured(evening) },
    active_only_table,
    evening,
  ) fails :opens_ground
}

test "every other refusal comes first, and --hardened does nothing else" {
  now = noon + 100h
  ended = each(noon - 1h, noon, now - 1h, now + 1h)
  owner: Name = each("red", "blue")
  state = each(State.planned, claimed(owner), bored(owner), poured(owner, now - 2h))
  finding = each(Finding.poured(ended), Finding.corrected(ended), Finding.poured(none))
  report = Report { rig: "red", finding, is_unclaimed: each(false, true) }
  with_flag = apply(state, Report { ..report, is_hardened: true }, usual_table, now) catch reason {
    expect reason != :opens_ground
    _ = apply(state, report, usual_table, now) catch same {
      expect same == reason
      return
    }

    panic("--hardened caused a refusal")
  }

  without = apply(state, report, usual_table, now) catch :opens_ground { return }
  expect without == with_flag
}

test "an end that was edited to before the start can be repeated, or put right" {
  state = poured_since_noon(noon - 2h)
  expect correct(state, noon - 2h) == state
  expect correct(state, noon - each(1h, 3h)) fails Refusal.ends_before_start(_)
  expect correct(state, noon) == poured_since_noon(noon)
}

test "only a pour can be corrected, and only by its rig, whatever the time" {
  ended = each(noon, evening + 1h)
  state = each(State.planned, claimed("red"), claimed("blue"), bored("red"), bored("blue"))
  expect correct(state, ended) fails :no_pour
  expect correct(poured("blue", noon), ended) fails :other_rig
}

test "work without a claim is recorded only if the crew says that's what it was" {
  expect by_red(:planned, each(Finding.bored, Finding.poured(none))) fails :not_claimed
  expect without_claim(:planned, :bored) == :bored(Work { rig: "red", since: evening })
  expect without_claim(:planned, :poured(noon - 99h)) == poured("red", noon - 99h)
}

test "a report that's repeated later changes nothing" {
  state = each(State.planned, claimed("red"), claimed("blue"), bored("red"), poured("red", noon))
  finding = each(Finding.untouched, Finding.bored, Finding.poured(none), Finding.poured(noon + 1h))
  report = Report { rig: "red", finding, is_unclaimed: each(false, true) }
  once = apply(state, report, usual_table, evening) catch _ { return }
  expect apply(once, report, usual_table, evening + 1h) == once
}
