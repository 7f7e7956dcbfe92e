// The words that a crew reads.
import time
import unicode
import ./map { Meters }
import ./piles { Position, State }
import ./spacing { Spacing }
import ./survey { Survey }
import ./zones { Obstacle }

// Rounds up to a whole second, so that a crew that comes back at a printed time is never early.
pub fn time_text(moment: Moment) -> Text { time.Timestamp.of(moment.round_up(1s)).text() }

pub fn meters_text(length: Meters) -> Text { "{length.text().without_trailing_zeros()} m" }

pub fn state_text(state: State) -> Text {
  match state {
    :planned => "planned"
    :claimed(work) => "claimed by {work.rig}"
    :bored(work) => "bored by {work.rig}"
    :poured(pour) => "poured by {pour.rig}, ended {time_text(pour.ended)}"
  }
}

fn names(in_the_way: [Obstacle]) -> Text {
  in_the_way.map(found => found.source.pile.name).sorted().join(", ")
}

fn outlook(in_the_way: [Obstacle], now: Moment) -> Text {
  if in_the_way.is_empty() { return "clear" }
  opening = zones.opening(in_the_way, now) else return "no known opening ({names(in_the_way)})"
  "opens {time_text(opening)} ({names(in_the_way)})"
}

fn zone_text(spacing: Spacing, ended: Moment, now: Moment) -> Text {
  row = spacing.row_at(now - ended) else return "hardened"
  "keep {meters_text(row.distance)} clear until {time_text(ended + row.wait())}"
}

fn remark(survey: Survey, position: Position) -> Text {
  match position.state {
    :planned => outlook(survey.obstacles(position.pile), survey.now)
    :claimed(work) | :bored(work) => {
      zone = "keep {meters_text(survey.plan.side)} clear, since {time_text(work.since)}"
      in_the_way = survey.obstacles(position.pile)
      if in_the_way.is_empty() { zone } else { "{zone}; TOO NEAR {names(in_the_way)}" }
    }
    :poured(pour) => zone_text(survey.plan.spacing, pour.ended, survey.now)
  }
}

pub fn status_table(survey: Survey) -> Text {
  rows = survey.positions().map(position => {
    cells: List<Text> = [position.pile.name, state_text(position.state), remark(survey, position)]
    cells
  })

  unicode.format_table(rows, [])
}
