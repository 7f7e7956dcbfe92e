// The simulated disk doesn't enforce other accounts' modes, so test/access.py tries those.
import system { FakeDisk }

const engineer = 2001
const crew = 2003
const crews = 3000

with Fs, Disk, FileInfo, FileControl = FakeDisk.new()

fn put(path: Path, owner: Id, group: Id, mode: Int) {
  io.save(path, "")
  file_details.chown(path, owner, group)
  file_details.chmod(path, mode)
}

fn make_site() {
  io.make_folders("site")
  file_details.chown("site", engineer, crews)
}

fn described(path: Path) -> (Int, Int, Int) {
  found = file_details.metadata(path, follow: true) else panic("the test made it")
  (found.user, found.group, found.mode)
}

test "a new file belongs to the site's owner, and allows what any of the old ones did" {
  make_site()
  put("site/saved", crew, crews, 0o660)
  put("site/restored", engineer, crews, 0o644)
  _ = Access.of_files("site", ["site/saved", "site/restored"]).make_file("site/new")
  expect described("site/new") == (engineer, crews, 0o664)
}

test "files that are shared with different groups are refused, unless one group adds nothing" {
  make_site()
  put("site/a", engineer, 3001, 0o644)
  put("site/b", engineer, crews, 0o664)
  expect Access.of_files("site", ["site/a", "site/b"]).group == crews
  file_details.chmod("site/a", 0o664)
  expect Access.of_files("site", ["site/a", "site/b"]) fails LostAccess.mixed_groups
}

test "only an owner that may be outside the group needs an ACL, and a disk with none is refused" {
  (owner, needs_acl) = each((engineer, true), (crew, false), (root, false))
  make_site()
  put("site/old", owner, crews, 0o664)
  access = Access.of_files("site", ["site/old"])
  put("site/new", 2004, crews, 0o600)
  file = io.open_to_write("site/new")

  FileControl.chown_in.answer_next(:failed(:denied))
  if needs_acl {
    FileControl.set_attribute.answer_next(:failed(:unsupported))
    expect access.give(file.handle, file.name) fails LostAccess.owner(2001)

    // It keeps the mode that it was made with.
    expect described("site/new") == (2004, crews, 0o600)  // as it was made
  } else {
    access.give(file.handle, file.name)
    expect described("site/new") == (2004, crews, 0o664)
    expect FileControl.set_attribute never called
  }
}
