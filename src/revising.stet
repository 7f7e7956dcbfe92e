// Puts a new design in the place of a site's own.
//
// A new table can change every map square, so a revision writes them all to a new folder, which
// nobody reads until plan.json names it. Saving that one file is the whole change.
//
// Every revision is first rehearsed, which finds any reason to refuse it and leaves the site as it
// was. A dry run stops there.
part of site

import ./revision { Proposal, Summary, is_harmless }

// A revision that nothing refuses: the site as it was seen, the new plan, and what's left to do.
data Rehearsal { seen: Survey, next: Plan, job: Job }

type Job =
  | nothing                     // The site has that design already, and all its locks.
  | mend_locks(SiteAccess)      // It has that design, but has lost some locks.
  | replace_design(SiteAccess)  // It has another design, and may have lost locks too.

// Fails with the Objections if it's refused.
pub fn revise(folder: Path, patience: Duration, proposal: Proposal) -> Summary {
  claim if succeeds and not proposal.is_dry_run { revise_under_lock(proposal: proposal) returned _ }
  claim never uses Area.save
  claim never uses Site.save_design except [revise_under_lock]
  claim if proposal.is_dry_run {
    Site.fence never called
      and Site.unfence never called
      and Site.save_design never called
      and locks.make_files never called
      and locks.make_folder never called
      and remove_squares_before never called
  }

  // With no folder there's no lock to take, and no crew can work. Only a revision that will go
  // through may make it, so this one is rehearsed without a lock.
  if not locks.has_folder(folder) {
    {
      site = Site.read(folder)
      rehearsal = site.rehearse(proposal)
      if proposal.is_dry_run { return rehearsal.summary() }
      if rehearsal.job is :mend_locks(access) | :replace_design(access) {
        locks.make_folder(folder, access)
      }
    } catch e {
      if not locks.has_folder(folder) { fail e }  // Otherwise another revision has begun.
    }
  }

  revise_under_lock(folder, patience, proposal)
}

fn revise_under_lock(folder: Path, patience: Duration, proposal: Proposal) -> Summary {
  claim before Site.read(_) { Locks.new(holder: :revision) returned _ }

  // What's saved is the design that was asked for, with all the work that was last read and no
  // other.
  claim before Site.save_design(_, _, revised, _) {
    last Site.survey returned seen
      and revised.plan.piles == (proposal.piles?.all else seen.plan.piles)
      and revised.plan.spacing == (proposal.spacing else seen.plan.spacing)
      and is_harmless(seen, revised.plan, proposal.may_relax)
      and (every work in seen.records() { work.state is :planned or revised.records().has(work) })
      and every work in revised.records() { work.state is :planned or seen.records().has(work) }
  }

  // It only answers without saving if the site has that design already.
  claim if succeeds and not proposal.is_dry_run {
    Site.save_design returned _
      or last Site.survey returned seen and proposal.design(seen.plan) == seen.plan.design()
  }

  // The squares that are in use are never removed.
  claim before remove_squares_before(_, number) {
    Site.save_design(revision: number) returned _
      or any Site.read(_) returned site { number == site.revision }
  }

  locked = LockedSite.open(folder, patience, :revision)
  site = locked.site
  locked.locks.wait_for_squares(site.plan)  // An older copy of the program takes only these.
  rehearsal = site.rehearse(proposal)
  if proposal.is_dry_run { return rehearsal.summary() }

  match rehearsal.job {
    :nothing => locks.sync_folder(folder)  // An earlier try may have been killed before its sync.
    :mend_locks(access) => site.make_locks(site.plan, access)
    :replace_design(access) => return locked.replace_design(rehearsal, access, proposal.may_relax)
  }

  remove_squares_before(folder, site.revision)  // An earlier try may have left them.
  rehearsal.summary()
}

// Fails with the Objections, or else with LostAccess if this account can't make the files it needs.
fn Site.rehearse(self, proposal: Proposal) -> Rehearsal {
  claim if succeeds {
    last Site.survey returned seen and identical(seen, result.seen)
  }

  claim if succeeds {
    identical(result.seen.plan, @plan)
      and result.next.design() == proposal.design(@plan)
      and is_harmless(result.seen, result.next, proposal.may_relax)
  }

  claim if succeeds {
    (result.job is :replace_design(_)) == (result.next.design() != @plan.design())
  }

  next = Plan(proposal.design(@plan))
  seen = @review(next, proposal.may_relax)
  is_same_design = next.piles == @plan.piles and next.spacing == @plan.spacing
  if is_same_design and locks.are_all_there(@folder, @plan) {
    return Rehearsal { seen, next, job: :nothing }
  }

  access = @read_access()
  access.try_in(@folder)
  job: Job = if is_same_design { :mend_locks(access) } else { :replace_design(access) }
  Rehearsal { seen, next, job }
}

fn Rehearsal.summary(self) -> Summary { revision.summary(@seen.plan, @seen.carried_to(@next)) }

// Reads the site, and fails if it can't take the new plan.
fn Site.review(self, next: Plan, may_relax: Bool) -> Survey {
  from self
  claim if succeeds { last Site.survey returned seen and identical(seen, result) }
  claim if succeeds {
    identical(result.plan, @plan) and is_harmless(result, next, may_relax)
  }

  seen = @survey()
  @sync_names()

  objections = revision.objections(seen, next, may_relax)
  if not objections.is_empty() { fail objections }
  seen
}

fn Site.read_access(self) -> SiteAccess {
  plan_access = Access.of_files(@folder, [plan_path(@folder)])
  squares = @plan.squares.map((square, _) => @square_path(square))
  SiteAccess {
    folder: Access.of_folder(@folder, @squares_folder()),
    square: if squares.is_empty() { plan_access } else { Access.of_files(@folder, squares) },
    plan: plan_access,
  }
}

fn LockedSite.replace_design(
  self,
  rehearsal: Rehearsal,
  access: SiteAccess,
  may_relax: Bool,
) -> Summary {
  next = rehearsal.next
  if @site.is_fenced { return @site.save_revision(next, rehearsal.seen, access) }

  // An older copy of the program knows nothing of the design's lock, and may be running now. It
  // can't begin a save once the squares are fenced off, so wait for any that it has begun, and look
  // again. The rehearsal has kept a revision that won't go through from disturbing it.
  fenced = @site.fence()
  seen = {
    @locks.wait_for_squares(fenced.plan)
    fenced.review(next, may_relax)
  } catch e {
    fenced.unfence()
    fail e
  }

  fenced.save_revision(next, seen, access)
}

// Moves the squares to where an older copy doesn't look, and returns the site as it then is.
fn Site.fence(self) -> Site {
  io.rename(original_squares(@folder), numbered_squares(@folder, 0))
  Site { ..self, is_fenced: true }
}

fn Site.unfence(self) {
  io.rename(numbered_squares(@folder, 0), original_squares(@folder))
}

// Saves the new plan with all the work that was seen, as the site's next revision.
fn Site.save_revision(self, next: Plan, seen: Survey, access: SiteAccess) -> Summary {
  revised = seen.carried_to(next)
  @make_locks(next, access)
  @save_design(@revision + 1, revised, access)
  remove_squares_before(@folder, @revision + 1)
  revision.summary(@plan, revised)
}

// A square that's new to the design gets a new lock even if it has one, since that may have been
// left by a revision that was cut short.
fn Site.make_locks(self, next: Plan, access: SiteAccess) {
  needed = next.squares.keys()
    .filter(square => not @plan.squares.has(square) or not locks.has_file(@folder, square))
  locks.make_files(@folder, needed, access, @square_template())
}

// New squares and their locks take their other attributes from the first of the current squares.
fn Site.square_template(self) -> Path? {
  @plan.squares.keys().first().map(square => @square_path(square))
}

fn Site.save_design(self, revision: Size, revised: Survey, access: SiteAccess) {
  proved require revision > @revision

  // The plan is saved last, and names the folder that has just been written.
  claim if succeeds { io.rename(durable: true) returned _ }
  claim before io.rename(from, to, _) {
    to == plan_path(@folder)
      and Site.write_squares(to: numbered_squares(@folder, revision)) returned _
      and any io.File.add(file, contents) returned _ {
        file.name == from.display() and json.means_as_saved(contents, PlanFile {
          revision,
          spacing: revised.plan.spacing,
          piles: revised.plan.piles,
        })
      }
  }

  squares = numbered_squares(@folder, revision)
  draft: Path = "{squares}/plan.json"
  (spacing, piles) = (revised.plan.spacing, revised.plan.piles)
  {
    _ = io.open_to_write(plan_path(@folder), create: false)  // A rename wouldn't ask if it may.
    @write_squares(squares, revised, access)

    // A plain save would take the plan from its owner, who may not be in its group.
    file = access.plan.make_file(draft, template: plan_path(@folder))
    file.add(file_text(PlanFile { revision, spacing, piles }))
    file.close()
  } catch e {
    io.remove_tree(squares, durable: false) catch _ {}  // Crews may need the room on the disk.
    fail e
  }

  io.rename(draft, plan_path(@folder))
}

fn Site.write_squares(self, to: Path, revised: Survey, access: SiteAccess) {
  claim if succeeds {
    every square, listed in revised.squares {
      any write_square(path, positions, _, _) returned _ {
        path == square_path(to, square) and positions == listed
      }
    }
  }

  claim if succeeds {
    after write_square(_, _, _, _) returned _ {
      any io.sync_tree(path) returned _ { path == to }
    }
  }

  template = @square_template()
  io.remove_tree(to, durable: false)  // A revision that was cut short may have left it.
  access.folder.make_folder(to)
  for square, positions in revised.squares {
    write_square(square_path(to, square), positions, access.square, template)
  }

  io.sync_tree(to)
  io.sync(@folder)
}

fn write_square(path: Path, positions: [Position], access: Access, template: Path?) {
  claim if succeeds {
    any io.File.add(file, contents) returned _ {
      file.name == path.display() and json.means_as_saved(contents, SquareFile { positions })
    }
  }

  file = access.make_file(path, template)
  file.add(file_text(SquareFile { positions }))
  file.close()
}

// The revision stands even if this fails, and its warnings have to be printed. The next one tries
// again.
fn remove_squares_before(folder: Path, revision: Size) {
  for earlier in 0..revision {
    io.remove_tree(numbered_squares(folder, earlier), durable: false) catch e {
      io.print_error("pileclaim: an earlier design's squares are left behind: {e.unquoted()}")
    }
  }
}
