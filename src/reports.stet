// What a crew may report about a pile, and the state that follows.
import ./piles { Name, Pour, State, Work }
import ./spacing { Spacing }
import ./zones { has_zone }

pub type Finding =
  | bored
  | poured(ended: Moment?)    // With no time, the pour has just ended.
  | corrected(ended: Moment)  // The pour ended then, and not when it's recorded as ending.
  | untouched

// Two kinds of true report look just like a slip in typing, so the crew has to confirm them. Work
// without a claim looks like a wrong name, and a pour that has hardened looks like a wrong date.
pub data Report {
  rig: Name,
  finding: Finding,
  is_unclaimed: Bool = false,  // The work was done without a claim.
  is_hardened: Bool = false,   // The pour ended so long ago that its zone has gone.
}

pub type Refusal =
  | not_claimed
  | other_rig
  | needs_hole_first  // It's another rig's claim, which only a hole can take over.
  | goes_backward
  | ends_in_future
  | ends_before_start(since: Moment)
  | shortens_wait
  | no_pour
  | opens_ground

// Whether a pile may go from one state to the other by any command at all. Work keeps its start,
// and its pour ends no earlier, so a wrong date can't make its concrete older than the work. A hole
// or a pour also keeps its rig. Which command may move an end earlier is claimed in main.stet.
pub spec fn keeps_ground_safe(was: State, next: State) -> Bool {
  match was {
    :planned => true
    :claimed(work) | :bored(work) => match next {
      :planned => was is :claimed(_)
      :claimed(_) => next == was
      :bored(hole) => hole.since == work.since and (hole.rig == work.rig or was is :claimed(_))
      :poured(pour) =>
        pour.since == work.since and pour.ended >= work.since and pour.rig == work.rig
    }
    :poured(pour) => next is :poured(changed)
      and changed.rig == pour.rig
      and changed.since == pour.since
      and if changed != pour and pour.since is some(since) { changed.ended >= since }
  }
}

// Whether `next` says what the crew reported. A pour ends when the crew says, or else when it's
// first reported, and never in the future.
pub spec fn is_as_reported(was: State, next: State, report: Report, now: Moment) -> Bool {
  match report.finding {
    :untouched => next is :planned
    :bored => next is :bored(work) and work.rig == report.rig
    :poured(ended) => next is :poured(pour)
      and pour.rig == report.rig
      and if ended is some(time) {
        pour.ended == time and time <= now
      } else {
        if was is :poured(_) { next == was } else { pour.ended == now }
      }
    :corrected(time) => was is :poured(_)
      and next is :poured(pour)
      and pour.rig == report.rig
      and pour.ended == time
      and time <= now
  }
}

// No run of reports, whoever sends them, makes concrete older than the work on its pile. This is
// the step from one report to the next.
pub proof fn concrete_is_never_older_than_its_work(was: State, next: State, start: Moment) {
  require was.since() == start and keeps_ground_safe(was, next) and next is not :planned
  require if was is :poured(pour) { pour.ended >= start }
  claim next.since() == start
  claim if next is :poured(pour) { pour.ended >= start }
}

// Whether the report gives a time that would leave a pile that has a zone with none, and doesn't
// say that this is meant.
spec fn needs_hardened(state: State, report: Report, spacing: Spacing, now: Moment) -> Bool {
  report.finding is :poured(some(ended)) | :corrected(ended)
    and not report.is_hardened
    and has_zone(spacing, state, now)
    and every row in spacing.rows { now - ended >= row.wait() }
}

// A report that's sent again changes nothing, so a crew can repeat one whose answer it never saw.
pub fn apply(state: State, report: Report, spacing: Spacing, now: Moment) -> State {
  claim if succeeds {
    keeps_ground_safe(state, result) and result is not :claimed(_)
  }

  claim if state.rig() is some(rig) and rig != report.rig {
    succeeds == (state is :claimed(_) and report.finding is :bored and report.is_unclaimed)
  }

  claim if succeeds { (result is :planned) == (report.finding is :untouched) }
  claim if succeeds { is_as_reported(state, result, report, now) }

  claim if needs_hardened(state, report, spacing, now) { fails }

  // A wrong name can't leave the real pour unrecorded, unless the crew says that it had no claim.
  claim if succeeds and result is :poured(_) and state is :planned { report.is_unclaimed }

  // A crew can always report its own hole or pour, so it's never left with work that it can't end.
  claim if state is :claimed(work) | :bored(work) and work.rig == report.rig {
    match report.finding {
      :bored => succeeds
      :poured(ended) => if work.since <= (ended else now) <= now {
        fails == needs_hardened(state, report, spacing, now)
      }
      :corrected(_) => fails
      :untouched => succeeds == (state is :claimed(_))
    }
  }

  // Work without a claim can always be recorded, so that others are kept away from it.
  claim if state is :planned and report.is_unclaimed and report.finding is not :corrected(_) {
    fails == (report.finding is :poured(some(ended)) and ended > now)
  }

  // A rig can give its own pour any end from its start until now, and can correct nothing else.
  claim if report.finding is :corrected(ended) {
    succeeds
      == (state is :poured(pour)
        and pour.rig == report.rig
        and ended <= now
        and (ended == pour.ended or (pour.since else ended) <= ended)
        and not needs_hardened(state, report, spacing, now))
  }

  if report.finding is :corrected(_) and state is not :poured(_) { fail Refusal.no_pour }

  if state.rig() is some(rig) and rig != report.rig {
    if state is not :claimed(_) or report.finding is :untouched { fail Refusal.other_rig }
    if report.finding is not :bored or not report.is_unclaimed { fail Refusal.needs_hole_first }
  }

  if state is :planned and report.finding is not :untouched and not report.is_unclaimed {
    fail Refusal.not_claimed
  }

  match report.finding {
    :untouched => match state {
      :planned | :claimed(_) => :planned
      :bored(_) | :poured(_) => fail Refusal.goes_backward
    }
    :bored => match state {
      :planned => :bored(Work { rig: report.rig, since: now.round_down(1s) })
      :claimed(work) | :bored(work) => :bored(Work { rig: report.rig, since: work.since })
      :poured(_) => fail Refusal.goes_backward
    }
    :poured(none) => if state is :poured(_) { state } else { pour_ending(state, report.rig, now) }
    :poured(some(ended)) => {
      // A time in the future is refused as that, even if it's also before the recorded end.
      if state is :poured(pour) and ended < pour.ended and ended <= now {
        fail Refusal.shortens_wait
      }

      with_stated_end(state, report, ended, spacing, now)
    }
    :corrected(ended) => with_stated_end(state, report, ended, spacing, now)
  }
}

// The crew has typed this time, so it may be a slip.
fn with_stated_end(
  state: State,
  report: Report,
  ended: Moment,
  spacing: Spacing,
  now: Moment,
) -> State {
  if ended > now { fail Refusal.ends_in_future }
  if state is :poured(pour) and ended == pour.ended { return state }

  next = pour_ending(state, report.rig, ended)
  opens_ground = has_zone(spacing, state, now) and not has_zone(spacing, next, now)
  if opens_ground and not report.is_hardened { fail Refusal.opens_ground }
  next
}

// A pour keeps the start of the work on its pile, and can't end before it.
fn pour_ending(state: State, rig: Name, ended: Moment) -> State {
  if state.since() is some(since) and ended < since { fail Refusal.ends_before_start(since) }
  :poured(Pour { rig, ended, since: state.since() })
}
