// Puts a new design in the place of a site's own.
//
// A new table can change every map square, so a revision writes them all to a new folder, which
// nobody reads until plan.json names it. Saving that one file is the whole change.
part of site

import file_details
import ./revision { Proposal, Summary }

// Fails with the Objections if it's refused.
pub fn revise(folder: Path, patience: Duration, proposal: Proposal) -> Summary {
  site = Site.read(folder, patience, lock_design(folder, patience, is_shared: false))
  next = Plan(proposal.design(site.plan)) catch _ { panic("the names were checked") }
  seen = site.survey_at_rest()
  objections = revision.objections(seen, next, proposal.may_relax)
  if not objections.is_empty() { fail objections }

  revised = seen.carried_to(next)
  if not proposal.is_dry_run {
    is_new = next.design() != site.plan.design()
    if is_new { site.save_design(revised) }
    remove_squares_before(folder, if is_new { site.revision + 1 } else { site.revision })
  }

  revision.summary(site.plan, revised)
}

// Waits for whoever holds a square's lock. It takes them one at a time, since a site may have more
// squares than a program can have open files.
fn Site.survey_at_rest(self) -> Survey {
  for square, _ in @plan.squares { _ = @lock_square(square) }
  seen = @survey()
  @sync_names()
  seen
}

fn Site.save_design(self, revised: Survey) {
  revision = @revision + 1
  squares = squares_folder(@folder, revision)
  @write_squares(squares, revised) catch e {
    io.remove_tree(squares, durable: false) catch _ {}  // Crews may need the room on the disk.
    fail e
  }

  Design { spacing, piles } = revised.plan.design()
  io.save(plan_path(@folder), file_text(PlanFile { revision, spacing, piles }))
}

// What's new gets the permissions of what it replaces, so that the engineer's umask can't shut the
// crews out.
fn Site.write_squares(self, to: Path, revised: Survey) {
  sample = @plan.squares.keys().first().map(square => @square_path(square))
  io.remove_tree(to, durable: false)  // A revision that was cut short may have left it.
  io.make_folders(to)
  if file_details.metadata(@squares_folder(), follow: true) is some(was) {
    file_details.chmod(to, was.mode)
  }

  for square, positions in revised.squares {
    file = io.create_new("{to}/{file_name(square)}.json", replacing: sample)
    file.add(file_text(SquareFile { positions }))
    file.close()

    if not @plan.squares.has(square) {
      lock = lock_path(@folder, file_name(square))
      io.remove(lock, durable: false)  // The same goes for this, and nobody can be using it.
      io.create_new(lock, replacing: sample).close()
    }
  }

  io.sync_tree(to)
  io.sync_tree("{@folder}/locks")
}

// The revision stands even if this fails, and its warnings have to be printed. The next one tries
// again.
fn remove_squares_before(folder: Path, revision: Size) {
  for earlier in 0..revision {
    io.remove_tree(squares_folder(folder, earlier), durable: false) catch e {
      io.print_error("pileclaim: an earlier design's squares are left behind: {e.unquoted()}")
    }
  }
}
