// The words that a crew or the engineer reads.
import time
import unicode
import ./access { LostAccess }
import ./claims { Reply }
import ./map { Meters, Point }
import ./piles { Name, Pile, Position, State }
import ./revision { Objections, Summary }
import ./site { Receipt, Refused }
import ./survey { Survey }
import ./zones { Obstacle }

// Rounds up to a whole second, so that a crew that comes back at a printed time is never early.
pub fn time_text(moment: Moment) -> Text { time.Timestamp.of(moment.round_up(1s)).text() }

pub fn meters_text(length: Meters) -> Text { "{length.text().without_trailing_zeros()} m" }

fn place_text(point: Point) -> Text { "x {meters_text(point.x)}, y {meters_text(point.y)}" }

pub fn state_text(state: State) -> Text {
  match state {
    :planned => "planned"
    :claimed(work) => "claimed by {work.rig}"
    :bored(work) => "bored by {work.rig}"
    :poured(pour) => "poured by {pour.rig}, ended {time_text(pour.ended)}"
  }
}

fn position_text(position: Position) -> Text {
  "{position.pile.name} is {state_text(position.state)}"
}

fn names(in_the_way: [Obstacle]) -> Text {
  in_the_way.map(found => found.source.pile.name).sorted().join(", ")
}

fn outlook(in_the_way: [Obstacle], now: Moment) -> Text {
  if in_the_way.is_empty() { return "clear" }
  opening = zones.opening(in_the_way, now) else return "no known opening ({names(in_the_way)})"
  "opens {time_text(opening)} ({names(in_the_way)})"
}

fn zone_text(survey: Survey, position: Position) -> Text {
  zone = zones.zone(survey.plan.spacing, position, survey.now) else return "hardened"
  keep = "keep {meters_text(zone.radius)} clear"
  if zone.until is some(until) { "{keep} until {time_text(until)}" } else { keep }
}

fn remark(survey: Survey, position: Position) -> Text {
  match position.state {
    :planned => outlook(survey.obstacles(position.pile), survey.now)
    :claimed(work) | :bored(work) => {
      zone = "{zone_text(survey, position)}, since {time_text(work.since)}"
      in_the_way = survey.obstacles(position.pile)
      if in_the_way.is_empty() { zone } else { "{zone}; TOO NEAR {names(in_the_way)}" }
    }
    :poured(_) => zone_text(survey, position)
  }
}

pub fn status_table(survey: Survey) -> Text {
  rows = survey.positions().map(position => {
    cells: List<Text> = [position.pile.name, state_text(position.state), remark(survey, position)]
    cells
  })

  unicode.format_table(rows, [])
}

fn obstacle_lines(in_the_way: [Obstacle]) -> Text {
  in_the_way
    .sorted_by(found => found.source.pile.name[..])
    .map(found => {
      end = if found.until is some(until) {
        "until {time_text(until)}"
      } else {
        "until it's reported"
      }

      "  {found.source.pile.name} is in the way {end}: {state_text(found.source.state)}\n"
    })
    .join("")
}

pub spec fn announces(text: [u8], pile: Pile, rig: Name) -> Bool {
  opaque
  text.starts_with("claimed {pile.name} for {rig} at ")
}

fn claim_line(pile: Pile, rig: Name) -> Text {
  claim announces(result, pile, rig)

  "claimed {pile.name} for {rig} at {place_text(pile.center)}\n"
}

pub fn reply_text(reply: Reply, rig: Name) -> Text {
  claim if reply is :granted(pile) | :granted_before(pile) { announces(result, pile, rig) }

  match reply {
    :granted(pile) => claim_line(pile, rig)
    :granted_before(pile) =>
      "{claim_line(pile, rig)}  {rig} held it already, and gets no other until it reports on it\n"
    :endangered(pile, in_the_way) =>
      "stop: {rig} holds {pile.name}, but it's no longer clear\n{obstacle_lines(in_the_way)}"
    :holds_another(pile) => "no claim: {rig} has to report on {pile.name} first\n"
    :taken(position) => "no claim: {position_text(position)}\n"
    :blocked(pile, in_the_way, opening) => {
      headline = if opening is some(time) {
        "the earliest known opening is {pile.name} at {time_text(time)}"
      } else {
        "no opening is known, since {pile.name} is waiting for active work"
      }

      "no claim: {headline}\n{obstacle_lines(in_the_way)}"
    }
    :none_nearby(within, nearest) =>
      "no claim: no pile is left within {meters_text(within)}. The nearest is {nearest.name}\n"
    :none_left => "no claim: no pile is left on this site\n"
  }
}

fn crew_warning(work: Position, too_near: Name) -> Text {
  "warning: {position_text(work)}, and is too near {too_near}. Tell that crew\n"
}

pub fn receipt_text(receipt: Receipt) -> Text {
  name = receipt.position.pile.name
  verb = if receipt.replaced_end is none { "recorded" } else { "corrected" }
  var text = "{verb}: {position_text(receipt.position)}\n"
  if receipt.replaced_end is some(ended) {
    text.add("  it was recorded as ending {time_text(ended)}\n")
  }

  if receipt.taken_from is some(rig) {
    text.add("warning: {rig} had claimed {name}, and no longer holds it. Tell that crew\n")
  }

  if receipt.is_repeat and receipt.position.state is :poured(_) {
    text.add(
      "  that end was recorded before. If the pour ended later, give the time with --ended\n"
    )
  }

  if not receipt.in_the_way.is_empty() {
    text.add("warning: {name} isn't clear\n{obstacle_lines(receipt.in_the_way)}")
  }

  for other in receipt.endangered { text.add(crew_warning(other, name)) }

  for other in receipt.clashing_pours.sorted_by(pour => pour.pile.name[..]) {
    harm = "was too near {name} while one was fresh"
    text.add("warning: {position_text(other)}, and {harm}. Tell the engineer\n")
  }

  text
}

pub fn refusal_text(refused: Refused) -> Text {
  reason = match refused.reason {
    :not_claimed => "Add --unclaimed if the work was done without a claim"
    :other_rig => "Only that rig can report on it"
    :needs_hole_first => "If your rig drilled it, report that first with bored --unclaimed"
    :goes_backward => "That can't be taken back"
    :ends_in_future => "A pour can't be reported before it has ended"
    :ends_before_start(since) =>
      "The pour would end before its work began at {time_text(since)}. Check the time"
    :shortens_wait => "An earlier end needs --correct"
    :no_pour => "It has no pour to correct"
    :opens_ground =>
      "The time given would open the ground at once. Check the date, or add --hardened"
  }

  "not recorded: {position_text(refused.position)}. {reason}\n"
}

pub fn objections_text(objections: Objections) -> Text {
  var reasons = List<Text>()
  for displaced in objections.displaced.sorted_by(each => each.work.pile.name[..]) {
    change = if displaced.is_moved { "moved" } else { "removed" }
    reasons.push("{position_text(displaced.work)}, so it can't be {change}")
  }

  for (a, b) in objections.crowded.map(pair => (pair.0.pile.name, pair.1.pile.name)).sorted() {
    reasons.push("{a} and {b} are both claimed, and would be too near each other")
  }

  if objections.needs_relax {
    reasons.push("the new table is less strict. Add --relax if that is meant")
  }

  reasons.map(reason => "not revised: {reason}\n").join("")
}

pub fn missing_lock_text(path: Str) -> Text {
  advice = "Stop all commands, and then run revise to make the locks again"
  "{path} is missing. {advice}. The site's current piles or table will do"
}

pub fn lost_access_text(lost: LostAccess) -> Text {
  match lost {
    :owner(id) => "account {id} would lose access to the site, since this disk has no ACLs to keep it by. Run revise from that account, or as root"
    :group(id) => "group {id} would lose access to the site, since this account can't share new files with it. Run revise from an account in that group, or as root"
    :mixed_groups => "someone would lose access to the site, since its squares are shared with different groups. Give them all one group with chgrp, and run revise again"
  }
}

pub fn shared_places_text(places: [List<Pile>]) -> Text {
  places
    .map(here => here.map(pile => pile.name).sorted())
    .sorted()
    .map(sharers => "warning: these piles share a place: {sharers.join(", ")}\n")
    .join("")
}

pub fn summary_text(summary: Summary, is_dry_run: Bool) -> Text {
  verb = if is_dry_run { "would be revised" } else { "revised" }
  var text = "{verb}: {summary.pile_count.with_noun("pile", "piles")}\n"
  for (pile, change) in summary.changes.sorted_by(each => each.0.name[..]) {
    text.add(match change {
      :added => "  added {pile.name} at {place_text(pile.center)}\n"
      :moved => "  moved {pile.name} to {place_text(pile.center)}\n"
      :removed => "  removed {pile.name}\n"
    })
  }

  if summary.is_table_changed { text.add("  the table changed\n") }
  for exposure in summary.exposures.sorted_by(each => each.work.pile.name[..]) {
    for found in exposure.in_the_way.sorted_by(each => each.source.pile.name[..]) {
      text.add(crew_warning(exposure.work, found.source.pile.name))
    }
  }

  text + shared_places_text(summary.shared_places)
}
