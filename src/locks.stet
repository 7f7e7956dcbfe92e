// Takes a site's locks, and makes their files. A command takes the four kinds in this order, so two
// never wait for each other:
//
// 1. The queue's, until it has the next. Crews whose commands kept overlapping could keep a
//    revision out for good, so once one is waiting, they queue behind it.
// 2. The design's. Any number of crews can hold this at once, but a revision holds it alone.
// 3. One rig's, which keeps out that rig's other commands.
// 4. Map squares', which keep out every other command that would check or save a pile there.
//
// Files are locked, and not folders, since a folder's lock doesn't reach other machines on NFS.
import codec
import io
import sha256
import ./access { Access, LostAccess, SiteAccess }
import ./layout { lock_path, locks_folder, plan_path, square_name, with_draft }
import ./map { Square }
import ./piles { Name }
import ./plan { Plan }

pub data Busy { lock: Text }
pub data MissingLock { path: Text }  // a square's, or the folder of them all

pub type Holder = crew | revision

// A command's hold on the design's lock, until this is dropped. It's the only way to take a rig's
// lock or a square's.
pub type Locks { pub readonly folder: Path, patience: Duration, design: io.File }
  claim @design.name == lock_path(@folder, "design").display()

// `patience` is how long to wait for each lock.
pub fn Locks.new(folder: Path, patience: Duration, holder: Holder) -> Locks {
  claim if succeeds { result.folder == folder }
  claim if succeeds {
    any io.File.lock(file, _, shared) returned _ {
      file.name == result.design.name and shared == (holder is :crew)
    }
  }

  _queue = lock_whole_site(folder, "queue", patience, holder)
  Locks { folder, patience, design: lock_whole_site(folder, "design", patience, holder) }
}

fn lock_whole_site(folder: Path, name: Str, patience: Duration, holder: Holder) -> io.File {
  claim never uses files except [files.read, make_whole_site_lock, io.open_to_write, io.File.lock]

  // A site from an older version doesn't have these two locks yet.
  path = lock_path(folder, name)
  if not io.exists(path) { make_whole_site_lock(folder, path, holder) }

  file = match holder {
    :crew => io.open(path)
    :revision => io.open_to_write(path, create: false)
  }

  take_lock(file, patience, is_exclusive: holder is :revision)
  file
}

pub fn Locks.lock_rig(self, rig: Name) -> io.File {
  @lock("rig-{codec.hex(sha256.sha256(rig))}", create: true)
}

// A crew doesn't make a lock file that has gone, because someone may still hold the old one. Only a
// revision does, once people have stopped all commands.
pub fn Locks.lock_square(self, square: Square) -> io.File {
  claim if succeeds { io.File.lock(shared: false) returned _ }
  claim if succeeds {
    result.name == lock_path(@folder, square_name(square)).display()
  }

  claim before io.open_to_write(_, create, _) { not create }

  @lock(square_name(square), create: false) catch io.Error { reason: :missing, path, .. } {
    fail MissingLock { path }
  }
}

// Returns once each square's lock has been free or missing. It takes one at a time, since a site
// may have more than a program can have open files.
pub fn Locks.wait_for_squares(self, plan: Plan) {
  for square, _ in plan.squares {
    _ = @lock_square(square) catch MissingLock(_) { continue }
  }
}

fn Locks.lock(self, name: Str, create: Bool) -> io.File {
  claim never uses files except [io.open_to_write, io.File.lock]
  claim if succeeds { result.name == lock_path(@folder, name).display() }
  claim if succeeds {
    any io.File.lock(file, _, shared) returned _ { file.name == result.name and not shared }
  }

  file = io.open_to_write(lock_path(@folder, name), create: create, durable: false)
  take_lock(file, @patience, is_exclusive: true)
  file
}

fn take_lock(file: io.File, patience: Duration, is_exclusive: Bool) {
  file.lock(patience, shared: not is_exclusive) catch io.Error { reason: :busy, .. } {
    fail Busy { lock: file.name }
  }
}

pub fn has_folder(folder: Path) -> Bool { io.exists(locks_folder(folder)) }

pub fn has_file(folder: Path, square: Square) -> Bool {
  io.exists(lock_path(folder, square_name(square)))
}

// This leaves out the locks that any command can make.
pub fn are_all_there(folder: Path, plan: Plan) -> Bool {
  has_folder(folder) and plan.squares.all((square, _) => has_file(folder, square))
}

// Crews open this lock to read and revisions to write, as they do the plan, so it has the plan's
// access. It only gets its name after that, or a kill could leave one that nobody else can open.
fn make_whole_site_lock(folder: Path, path: Path, holder: Holder) {
  _ = io.open(plan_path(folder))  // Nothing is made in a folder that isn't a site.
  if not has_folder(folder) { fail MissingLock { path: locks_folder(folder).display() } }

  access = Access.of_files(folder, [plan_path(folder)]).writable_by_owner()
  with_draft(locks_folder(folder), draft => {
    // A crew's hole has to be recorded, even if the site's owner then can't write this lock. So on
    // a disk with no ACLs, a crew uses the draft as it was left, with the mode from its own umask.
    _ = access.make_file(draft) catch LostAccess(lost) {
      if not (holder is :crew and lost is :owner(_)) { fail lost }
    }

    io.rename_new(draft, path) catch io.Error { reason: :exists, .. } {}
  })
}

// Makes a lock for each of these squares, in place of any that's there.
//
// Each lock, and their folder, only gets its name once it has its access and is synced. Otherwise a
// kill or a power cut could leave one that no crew can open, and that a second try would take as it
// is.
pub fn make_files(folder: Path, squares: [Square], access: SiteAccess, template: Path?) {
  if not squares.is_empty() {
    names = squares.map(square_name)
    with_draft(locks_folder(folder), draft => {
      access.folder.make_folder(draft)
      for name in names { access.square.make_file("{draft}/{name}", template).close() }

      io.sync_tree(draft)
      for name in names {
        io.rename("{draft}/{name}", lock_path(folder, name), durable: false)
      }
    })
  }

  sync_folder(folder)
}

pub fn make_folder(folder: Path, access: SiteAccess) {
  with_draft(folder, draft => {
    access.folder.make_folder(draft)
    io.rename_new(draft, locks_folder(folder))
  })
}

pub fn sync_folder(folder: Path) { io.sync(locks_folder(folder)) }
