// Puts a new design in the place of a site's own.
//
// A new table can change every map square, so a revision writes them all to a new folder, which
// nobody reads until plan.json names it. Saving that one file is the whole change.
part of site

import ./revision { Proposal, Summary, is_harmless }

// Fails with the Objections if it's refused.
pub fn revise(folder: Path, patience: Duration, proposal: Proposal) -> Summary {
  claim if succeeds and not proposal.is_dry_run { revise_under_lock(proposal: proposal) returned _ }
  claim never uses Area.save
  claim never uses Site.save_design except [revise_under_lock]
  claim if proposal.is_dry_run {
    Site.fence never called
      and Site.unfence never called
      and Site.save_design never called
      and locks.make_files never called
      and locks.make_folder never called
      and remove_squares_before never called
  }

  // With no folder there's no lock to take, and no crew can work. Only a revision that will go
  // through may make it, so this one is tried first without a lock.
  if not locks.has_folder(folder) {
    {
      site = Site.read(folder)
      next = Plan(proposal.design(site.plan))
      seen = site.review(next, proposal.may_relax)
      sharing = site.sharing()
      if proposal.is_dry_run { return revision.summary(site.plan, seen.carried_to(next)) }
      locks.make_folder(folder, sharing)
    } catch e {
      if not locks.has_folder(folder) { fail e }  // Otherwise another revision has begun.
    }
  }

  revise_under_lock(folder, patience, proposal)
}

fn revise_under_lock(folder: Path, patience: Duration, proposal: Proposal) -> Summary {
  claim before Site.read(_) { Locks.new(holder: :revision) returned _ }

  // What's saved is the design that was asked for, with all the work that was last read and no
  // other.
  claim before Site.save_design(_, _, revised, _) {
    last Site.survey returned seen
      and revised.plan.piles == (proposal.piles?.all else seen.plan.piles)
      and revised.plan.spacing == (proposal.spacing else seen.plan.spacing)
      and is_harmless(seen, revised.plan, proposal.may_relax)
      and (every work in seen.records() { work.state is :planned or revised.records().has(work) })
      and every work in revised.records() { work.state is :planned or seen.records().has(work) }
  }

  // It only answers without saving if the site has that design already.
  claim if succeeds and not proposal.is_dry_run {
    Site.save_design returned _
      or last Site.survey returned seen and proposal.design(seen.plan) == seen.plan.design()
  }

  // The squares that are in use are never removed.
  claim before remove_squares_before(_, number) {
    Site.save_design(revision: number) returned _
      or any Site.read(_) returned site { number == site.revision }
  }

  var locked = LockedSite.open(folder, patience, :revision)
  next = Plan(proposal.design(locked.site.plan))
  is_changed = next.design() != locked.site.plan.design()
  will_save = is_changed and not proposal.is_dry_run
  var seen = locked.review(next, proposal.may_relax)
  makes_files = is_changed or next.squares.any((square, _) => not locks.has_file(folder, square))
  sharing: SiteAccess? = if makes_files { locked.site.sharing() } else { none }

  // An older copy of the program knows nothing of the design's lock, and may be running now. It
  // can't begin a save once the squares have another name, and the second review waits for any that
  // it has begun. The first keeps a revision that won't go through from disturbing it.
  if will_save and not locked.site.is_fenced {
    locked.site.fence()
    seen = locked.review(next, proposal.may_relax) catch e {
      locked.site.unfence()
      fail e
    }
  }

  revised = seen.carried_to(next)
  number = locked.site.revision + if will_save { 1 } else { 0 }
  if not proposal.is_dry_run {
    if sharing is some(kept) {
      locked.site.make_locks(next, kept)
      if will_save { locked.site.save_design(number, revised, kept) }
    } else {
      // An earlier try may have made them, and been killed before its sync.
      locks.sync_folder(folder)
    }

    remove_squares_before(folder, number)
  }

  revision.summary(locked.site.plan, revised)
}

fn LockedSite.review(self, next: Plan, may_relax: Bool) -> Survey {
  @locks.wait_for_squares(@site.plan)
  @site.review(next, may_relax)
}

// Reads the site, and fails if it can't take the new plan.
fn Site.review(self, next: Plan, may_relax: Bool) -> Survey {
  claim if succeeds { last Site.survey returned seen and identical(seen, result) }
  claim if succeeds {
    identical(result.plan, @plan) and is_harmless(result, next, may_relax)
  }

  seen = @survey()
  @sync_names()

  objections = revision.objections(seen, next, may_relax)
  if not objections.is_empty() { fail objections }
  seen
}

fn Site.fence(edit self) {
  io.rename(original_squares(@folder), numbered_squares(@folder, 0))
  @is_fenced = true
}

fn Site.unfence(edit self) {
  proved require @revision == 0

  io.rename(numbered_squares(@folder, 0), original_squares(@folder))
  @is_fenced = false
}

// Fails with LostAccess if this account can't make files that are shared as the site's are.
fn Site.sharing(self) -> SiteAccess {
  plan_access = Access.of_files(@folder, [plan_path(@folder)])
  squares = @plan.squares.map((square, _) => @square_path(square))
  sharing = SiteAccess {
    folder: Access.of_folder(@folder, @squares_folder()),
    square: if squares.is_empty() { plan_access } else { Access.of_files(@folder, squares) },
    plan: plan_access,
  }

  // Only the kernel can say what else this account may do, so that's tried before anything changes.
  if not [sharing.folder, sharing.square, sharing.plan].all(each => each.is_own()) {
    with_draft(@folder, trial => {
      sharing.folder.make_folder(trial)
      _ = sharing.square.make_file("{trial}/square")
      _ = sharing.plan.make_file("{trial}/plan")
    })
  }

  sharing
}

// A square that's new to the design gets a new lock even if it has one, since that may have been
// left by a revision that was cut short.
fn Site.make_locks(self, next: Plan, access: SiteAccess) {
  needed = next.squares.keys()
    .filter(square => not @plan.squares.has(square) or not locks.has_file(@folder, square))
  locks.make_files(@folder, needed, access, @template_square())
}

fn Site.template_square(self) -> Path? {
  @plan.squares.keys().first().map(square => @square_path(square))
}

fn Site.save_design(self, revision: Size, revised: Survey, sharing: SiteAccess) {
  proved require revision > @revision

  // The plan is saved last, and names the folder that has just been written.
  claim if succeeds { io.rename(durable: true) returned _ }
  claim before io.rename(from, to, _) {
    to == plan_path(@folder)
      and Site.write_squares(to: numbered_squares(@folder, revision)) returned _
      and any io.File.add(file, contents) returned _ {
        file.name == from.display() and json.means_as_saved(contents, PlanFile {
          revision,
          spacing: revised.plan.spacing,
          piles: revised.plan.piles,
        })
      }
  }

  squares = numbered_squares(@folder, revision)
  draft: Path = "{squares}/plan.json"
  (spacing, piles) = (revised.plan.spacing, revised.plan.piles)
  {
    _ = io.open_to_write(plan_path(@folder), create: false)  // A rename wouldn't ask if it may.
    @write_squares(squares, revised, sharing)

    // A plain save would take the plan from its owner, who may not be in its group.
    file = sharing.plan.make_file(draft, template: plan_path(@folder))
    file.add(file_text(PlanFile { revision, spacing, piles }))
    file.close()
  } catch e {
    io.remove_tree(squares, durable: false) catch _ {}  // Crews may need the room on the disk.
    fail e
  }

  io.rename(draft, plan_path(@folder))
}

fn Site.write_squares(self, to: Path, revised: Survey, sharing: SiteAccess) {
  claim if succeeds {
    every square, listed in revised.squares {
      any write_square(path, positions, _, _) returned _ {
        path == square_path(to, square) and positions == listed
      }
    }
  }

  claim if succeeds {
    after write_square(_, _, _, _) returned _ {
      any io.sync_tree(path) returned _ { path == to }
    }
  }

  template = @template_square()
  io.remove_tree(to, durable: false)  // A revision that was cut short may have left it.
  sharing.folder.make_folder(to)
  for square, positions in revised.squares {
    write_square(square_path(to, square), positions, sharing.square, template)
  }

  io.sync_tree(to)
  io.sync(@folder)
}

fn write_square(path: Path, positions: [Position], access: Access, template: Path?) {
  claim if succeeds {
    any io.File.add(file, contents) returned _ {
      file.name == path.display() and json.means_as_saved(contents, SquareFile { positions })
    }
  }

  file = access.make_file(path, template)
  file.add(file_text(SquareFile { positions }))
  file.close()
}

// The revision stands even if this fails, and its warnings have to be printed. The next one tries
// again.
fn remove_squares_before(folder: Path, revision: Size) {
  for earlier in 0..revision {
    io.remove_tree(numbered_squares(folder, earlier), durable: false) catch e {
      io.print_error("pileclaim: an earlier design's squares are left behind: {e.unquoted()}")
    }
  }
}
