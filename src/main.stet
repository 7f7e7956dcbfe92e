// pileclaim SITE COMMAND
//
// Reads the command line, runs the command on the site's folder, and prints its answer.
import cli
import error
import io
import system
import ./access { LostAccess }
import ./claims { Wish }
import ./locks { Busy, MissingLock }
import ./piles { Name, Pile }
import ./plan { Design, NoSuchPile, PileList, Plan }
import ./reports { Finding, Report }
import ./revision { Objections, Proposal }
import ./sheets { BadSheet }
import ./site { Damaged, LockedSite, Refused, Site, is_recorded, is_saved_and_clear }
import ./survey { Reach }
import ./wording
import ./zones { loses_its_zone }

// Once the site is made, a pile's state is only written by the function whose callers have to prove
// the rules, or by a revision.
claim never uses files except [
  files.read,
  access.SiteAccess.try_in,
  locks.lock_whole_site,
  locks.Locks.lock,
  locks.make_files,
  locks.make_folder,
  locks.sync_folder,
  site.create,
  site.Site.sync_names,
  site.Area.save,
  site.Site.fence,
  site.Site.unfence,
  site.Site.save_design,
  site.remove_squares_before,
]

// A claim is only ever freed by the command `untouched`, for that pile and from the rig that has
// it.
claim before site.Area.save(area, state) {
  if state is :planned and area.position.state is :claimed(work) {
    any cli.read<Options>(_, _, _, _, _) returned options {
      options.command is :untouched(pile, news)
        and pile == area.position.pile.name
        and news.rig == work.rig
    }
  }
}

// A pour's end only ever moves earlier by `poured --correct`, for that pile, from the rig that
// poured it and to the time that was typed.
claim before site.Area.save(area, state) {
  if area.position.state is :poured(was) and state is :poured(next) and next.ended < was.ended {
    any cli.read<Options>(_, _, _, _, _) returned options {
      options.command is :poured(pile, news)
        and news.correct
        and pile == area.position.pile.name
        and news.rig == was.rig
        and news.ended == next.ended
    }
  }
}

// No save takes away all of a pile's zone by a time that was typed, unless the crew also typed
// --hardened. The only other ways are to give up a claim, or to have just ended the pour.
claim before site.Area.save(area, state) {
  if loses_its_zone(area.spacing, area.position, state, area.now) {
    any cli.read<Options>(_, _, _, _, _) returned options {
      options.command is :untouched(_, _)
        or (options.command is :poured(_, news) and (news.hardened or news.ended is none))
    }
  }
}

// Lets drilling crews claim piles, and keeps them clear of each other and of fresh concrete.
data Options {
  site: cli.File,
  wait: Patience = 10s,  // how long to wait for each lock that another command holds
  command: Command,
}

type Patience = Duration where it >= 0s, "can't be negative"

type Command =
  | init(Init)                        // make the site's folder from the engineer's two CSV files
  | revise(Revise)                    // replace the piles, the table or both, and keep all the work
  | claim(pile: Name?, Claim)         // ask for this pile, or with --near for the best one nearby
  | bored(pile: Name, Bored)          // report that the hole has been started
  | poured(pile: Name, Poured)        // report that the pour has ended
  | untouched(pile: Name, Untouched)  // give up a claim on ground that wasn't drilled
  | status                            // list every pile, with its zone or what it's waiting for

data Init {
  piles: cli.File,    // has the columns name, x and y, in meters
  spacing: cli.File,  // has the columns until_hours and distance_m
}

data Revise {
  piles: cli.File?,    // the whole new list, as for init
  spacing: cli.File?,  // the whole new table, as for init
  relax: Bool,         // the new table is meant to be less strict
  dry_run: Bool,       // give the answer, but change nothing
}

data Claim {
  rig: Name,       // who is asking
  near: Name?,     // the pile that the rig is standing by
  within: Reach?,  // how far it will go (default: 3 times the table's widest distance)
}

data Bored {
  rig: Name,        // who is reporting
  unclaimed: Bool,  // the work was done without a claim
}

data Poured {
  rig: Name,        // who is reporting
  ended: Moment?,   // when the pour ended, if that wasn't just now
  correct: Bool,    // replace the recorded end with --ended, even if that's earlier
  hardened: Bool,   // --ended is meant to be so long ago that the pile's zone has gone
  unclaimed: Bool,  // the work was done without a claim
}

data Untouched {
  rig: Name,  // who is reporting
}

Options is cli.Cli { site as "SITE", command as "COMMAND" }
Init is cli.Cli
Revise is cli.Cli

Claim is cli.Cli {
  rig as "--rig NAME", near as "--near PILE", within as "--within METERS"
}

Bored is cli.Cli { rig as "--rig NAME" }
Poured is cli.Cli { rig as "--rig NAME" }
Untouched is cli.Cli { rig as "--rig NAME" }

table Outcome | exit_code: u8 {
  done        | 0
  refused     | 1
  bad_input   | 2
  site_failed | 3
  busy        | 4
}

data Answer { outcome: Outcome, text: Text }
data BadInput { message: Text }

fn read_sheet<T: Owned>(path: Path, parse: fn(Str) -> T fails BadSheet) -> T {
  text = io.read_text(path) catch e { fail BadInput { message: e.unquoted() } }
  parse(text) catch e { fail BadInput { message: "{path.display()}: {e.reason}" } }
}

fn pile_list(file: cli.File, take piles: List<Pile>) -> PileList {
  PileList(piles) catch repeated {
    fail BadInput { message: "{file.text()}: it lists {repeated.name} twice" }
  }
}

fn init(folder: Path, options: Init) -> Answer {
  piles = read_sheet(options.piles.path(), sheets.read_piles)
  spacing = read_sheet(options.spacing.path(), sheets.read_spacing)
  new_plan = Plan(Design { spacing, piles: pile_list(options.piles, piles) })
  site.create(folder, new_plan)
  squares = new_plan.squares.size.with_noun("map square", "map squares")
  headline = "set up {new_plan.piles.size.with_noun("pile", "piles")} in {squares}\n"
  Answer { outcome: :done, text: headline + wording.shared_places_text(new_plan.shared_places()) }
}

fn revise(folder: Path, patience: Duration, options: Revise) -> Answer {
  if options.piles is none and options.spacing is none {
    fail BadInput { message: "revise takes --piles, --spacing or both" }
  }

  var proposal = Proposal { may_relax: options.relax, is_dry_run: options.dry_run }
  if options.piles is some(file) {
    proposal.piles = pile_list(file, read_sheet(file.path(), sheets.read_piles))
  }

  if options.spacing is some(file) {
    proposal.spacing = read_sheet(file.path(), sheets.read_spacing)
  }

  summary = site.revise(folder, patience, proposal) catch Objections(objections) {
    return Answer { outcome: :refused, text: wording.objections_text(objections) }
  }

  Answer { outcome: :done, text: wording.summary_text(summary, options.dry_run) }
}

// A rig's own fresh pour closes off the widest distance around it, so the default reaches well
// past.
const default_reach_in_zones = 3

fn wish(site_plan: Plan, name: Name?, options: Claim) -> Wish {
  match (name, options.near, options.within) {
    (some(pile), none, none) => :exactly(site_plan.pile(pile))
    (none, some(near), within) =>
      :near(site_plan.pile(near), within else site_plan.side * default_reach_in_zones)
    else => fail BadInput { message: "claim takes either a pile, or --near and perhaps --within" }
  }
}

// The pile that this text names is saved for the rig, and is clear. If the crew asked for a pile by
// name, it's that one.
spec fn is_true_grant(text: [u8], wanted: Name?, rig: Name) -> Bool {
  last claims.request returned reply
    and reply is :granted(pile) | :granted_before(pile)
    and wording.announces(text, pile, rig)
    and is_saved_and_clear(pile, rig)
    and (wanted is none or wanted == pile.name)
}

fn claim_pile(locked: LockedSite, name: Name?, options: Claim) -> Answer {
  claim if succeeds and result.outcome is :done { is_true_grant(result.text, name, options.rig) }

  reply = claims.request(locked, options.rig, wish(locked.site.plan, name, options))
  outcome: Outcome = if reply.may_drill() { :done } else { :refused }
  Answer { outcome, text: wording.reply_text(reply, options.rig) }
}

fn record(locked: LockedSite, name: Name, report: Report) -> Answer {
  claim if succeeds and result.outcome is :done { is_recorded(name, report) }

  receipt = claims.report(locked, locked.site.plan.pile(name), report) catch Refused(refused) {
    return Answer { outcome: :refused, text: wording.refusal_text(refused) }
  }

  Answer { outcome: :done, text: wording.receipt_text(receipt) }
}

// This takes no lock, so a revision may take the squares away while they're being read. If it's
// then refused and puts them back, only the folder's own time shows that.
fn status(folder: Path) -> Answer {
  loop {
    stat = io.stat(folder)
    site = Site.read(folder)
    seen = site.survey() catch e {
      if site.is_outdated() or io.stat(folder) != stat { continue }
      fail e
    }

    return Answer { outcome: :done, text: wording.status_table(seen) }
  }
}

fn Options.open_site(self) -> LockedSite { LockedSite.open(@site.path(), @wait, :crew) }

fn run(options: Options) -> Answer {
  match options.command {
    :init(sheets) => init(options.site.path(), sheets)
    :revise(request) => revise(options.site.path(), options.wait, request)
    :claim(pile, request) => claim_pile(options.open_site(), pile, request)
    :bored(pile, Bored { rig, unclaimed }) =>
      record(options.open_site(), pile, Report { rig, finding: :bored, is_unclaimed: unclaimed })
    :poured(pile, Poured { rig, ended, correct, hardened, unclaimed }) => {
      finding: Finding = if correct {
        :corrected(ended else fail BadInput { message: "--correct needs the time, with --ended" })
      } else {
        :poured(ended)
      }

      report = Report { rig, finding, is_unclaimed: unclaimed, is_hardened: hardened }
      record(options.open_site(), pile, report)
    }
    :untouched(pile, Untouched { rig }) =>
      record(options.open_site(), pile, Report { rig, finding: :untouched })
    :status => status(options.site.path())
  }
}

fn complain(outcome: Outcome, message: Str) -> u8 {
  io.report(outcome.exit_code, "pileclaim: {system.unquoted_line(message)}")
}

fn main() -> u8 {
  // Crews drill on exit code 0.
  claim if result == 0 {
    after cli.read<Options>(_, _, _, _, _) returned options {
      if options.command is :claim(wanted, request) {
        last io.write_stdout(text) returned _ and is_true_grant(text, wanted, request.rig)
      }
    }
  }

  claim io.write_stdout.calls.size <= 1

  // A report exits with 0 only if what the crew typed has been saved.
  claim if result == 0 {
    after cli.read<Options>(_, _, _, _, _) returned options {
      match options.command {
        :bored(pile, news) => is_recorded(pile, Report { rig: news.rig, finding: :bored })
        :poured(pile, news) if news.correct => news.ended is some(time)
          and is_recorded(pile, Report { rig: news.rig, finding: :corrected(time) })
        :poured(pile, news) =>
          is_recorded(pile, Report { rig: news.rig, finding: :poured(news.ended) })
        :untouched(pile, news) => is_recorded(pile, Report { rig: news.rig, finding: :untouched })
        :init(_) | :revise(_) | :claim(_, _) | :status => true
      }
    }
  }

  // A command takes two words or more, and doesn't exit with 0 unless it ran. A stray -h, or a pile
  // of that name, only gets the help.
  claim if result == 0 {
    cli.read<Options> returned _ or any Env.args() returned words { words.size < 2 }
  }

  options = cli.read<Options>("pileclaim", prints_help: false) catch stop {
    exit_code = cli.report(stop)
    return if Env.args().size >= 2 { Outcome.bad_input.exit_code } else { exit_code }
  }

  answer = run(options) catch failure {
    return match failure {
      BadInput(bad) => complain(:bad_input, bad.message)
      NoSuchPile(pile) => complain(:bad_input, "there's no pile named {pile.name}")
      Busy(busy) => complain(:busy, "another command is holding {busy.lock}, so try again")
      Damaged(damage) => complain(:site_failed, "{damage.file} is damaged: {damage.reason}")
      MissingLock(lock) => complain(:site_failed, wording.missing_lock_text(lock.path))
      LostAccess(lost) => complain(:site_failed, wording.lost_access_text(lost))
      io.Error(e) => complain(:site_failed, e.unquoted())
      error.Error(e) => complain(:site_failed, "can't make {options.site.text()}: {e}")
    }
  }

  io.write_stdout(answer.text) catch e {
    return complain(:site_failed, "the command ran, but its answer was lost: {e}")
  }

  answer.outcome.exit_code
}
