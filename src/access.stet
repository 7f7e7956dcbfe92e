// Who may use one of a site's files or folders, and how a new one is made to allow the same.
//
// A new file belongs to whoever made it, and has that account's umask. So its owner, its group and
// its mode are all set and then read back, since Linux drops some of them without an error.
import file_details
import io
import system { OpenFile }
import unix { FileControl, FileInfo, Process, ProcessControl }
import ./acl { Entry, Grantee, Rights }

// Why a new file can't allow all that the old ones did.
pub type LostAccess = owner(id: Int) | group(id: Int) | mixed_groups

const write_right: Rights = 2
const root = 0

type Id = Int where 0 <= it < 0xffff_ffff

pub type Access {
  site_owner: Id,  // of the site's own folder, which a revision never replaces
  owner: Id,
  group: Id,
  special_bits: Int,             // such as setgid
  rights: Map<Grantee, Rights>,  // with the mask applied, so it has no entry of its own
}

// A file that has no ACL, or is on a disk with none, has no entries.
fn read_acl(file: OpenFile, name: Str) -> List<Entry> {
  match FileInfo.get_attribute(file, acl.attribute) {
    :ok(bytes) => acl.decode(bytes) else fail io.Error { path: name, reason: :invalid }
    :failed(:missing | :unsupported) => []
    :failed(reason) => fail io.Error { path: name, reason }
  }
}

fn read_access(file: OpenFile, name: Str, site_owner: Id) -> Access {
  found = file_details.metadata_of(file)
  mode = u16(found.mode)
  var rights = Map<Grantee, Rights>()
  rights[:owner] = mode >> 6 & 7
  rights[:group] = mode >> 3 & 7
  rights[:others] = mode & 7

  // With an ACL, the mode has the mask in place of the group's rights.
  mask = mode >> 3 & 7
  for entry in read_acl(file, name) {
    if entry.grantee.is_limited_by_mask() { rights[entry.grantee] = entry.rights & mask }
  }

  Access {
    site_owner,
    owner: found.user,
    group: found.group,
    special_bits: found.mode & 0o7000,
    rights,
  }
}

fn owner_of(site: Path) -> Id {
  found = file_details.metadata(site, follow: true) else fail io.error(site, :missing)
  found.user
}

pub fn Access.of_folder(site: Path, path: Path) -> Access {
  read_access(io.Folder.open_to_read(path).handle, path.display(), owner_of(site))
}

// Allows whatever any of these files does. They differ at least in their owners, since a save
// makes a file the saver's own.
pub fn Access.of_files(site: Path, paths: [Path]) -> Access {
  require not paths.is_empty()

  site_owner = owner_of(site)
  found = paths.map(path => read_access(io.open(path).handle, path.display(), site_owner))
  owner = found.first_where(each => each.owner == site_owner)?.owner else found[0].owner
  group = found.first_where(each => each.needs_group())?.group else found[0].group
  var all = Access { site_owner, owner, group, special_bits: 0, rights: Map() }
  for each in found {
    alike = each.handed_to(owner, group) catch _ { fail LostAccess.mixed_groups }
    for grantee, rights in alike.rights { all.grant(grantee, rights) }
  }

  all
}

pub fn Access.writable_by_owner(take self) -> Access {
  @grant(:owner, write_right)
  self
}

fn Access.rights_of(self, grantee: Grantee) -> Rights { @rights.get(grantee) else 0 }

fn Access.grant(edit self, grantee: Grantee, rights: Rights) {
  @rights[grantee] = @rights_of(grantee) | rights
}

// A mode alone can say all the rest.
fn Access.has_acl(self) -> Bool { @rights.any((grantee, _) => grantee.is_named()) }

fn Access.owner_by_name(self) -> Grantee { :named_user(u32(@owner)) }

fn Access.needs_group(self) -> Bool { @has_acl() or @rights_of(:group) != @rights_of(:others) }

// Nothing in a site says who is in its group. The site's owner needn't be. Any other account that
// owns a file there has made it, which it could only do by the rights that it still has.
fn Access.needs_owner(self) -> Bool {
  var left = @rights.get(@owner_by_name()) else @rights_of(:group)
  if @owner == @site_owner and not @rights.has(@owner_by_name()) { left &= @rights_of(:others) }
  @owner != root and @rights_of(:owner) & ~left != 0
}

// The same access, on a file with this owner and group. An owner that would lose by that is named
// in the ACL. A group can't be, since its members could then no longer replace the file.
fn Access.handed_to(self, owner: Id, group: Id) -> Access {
  var next = Access { ..self, owner, group }
  if owner != @owner and @needs_owner() { next.grant(@owner_by_name(), @rights_of(:owner)) }
  if group != @group and next.needs_group() { fail LostAccess.group(@group) }
  next
}

// An entry that names the owner has no effect.
fn Access.in_effect(self) -> Access {
  var plain = copy self
  _ = plain.rights.swap_remove(@owner_by_name())
  plain
}

fn Access.mask(self) -> Rights {
  var mask: Rights = 0
  for grantee, rights in @rights {
    if grantee.is_limited_by_mask() { mask |= rights }
  }

  mask
}

fn Access.mode(self) -> Int {
  @special_bits | Int(@rights_of(:owner) << 6 | @mask() << 3 | @rights_of(:others))
}

fn Access.acl_entries(self) -> List<Entry> {
  var entries = @rights.map((grantee, rights) => Entry { grantee, rights })
  if @has_acl() { entries.push(Entry { grantee: :mask, rights: @mask() }) }
  entries
}

// Whether this account is sure to be able to give it.
pub fn Access.is_own(self) -> Bool {
  @owner == Process.user()
    and (@group == Process.group() or (Process.groups() is :ok(groups) and groups.has(@group)))
}

// Gives this access to a file or a folder that has just been made, or fails with LostAccess. It
// sets only what differs, since setting a mode or an ACL from outside the group clears the setgid
// bit.
pub fn Access.give(self, made: OpenFile, name: Str) {
  var found = read_access(made, name, @site_owner)
  if found == self { return }
  if found.owner != @owner {
    file_details.set_metadata(made, user: @owner) catch io.Error { reason: :denied, .. } {}
  }

  if found.group != @group {
    file_details.set_metadata(made, group: @group) catch io.Error { reason: :denied, .. } {}
  }

  found = read_access(made, name, @site_owner)
  wanted = @handed_to(found.owner, found.group)
  if found.in_effect() == wanted.in_effect() { return }
  if wanted.has_acl() or found.has_acl() {
    match FileControl.set_attribute(made, acl.attribute, acl.encode(wanted.acl_entries())) {
      :done => {}
      :failed(:unsupported) => fail LostAccess.owner(@owner)
      :failed(reason) => fail io.Error { path: name, reason }
    }
  }

  file_details.set_metadata(made, mode: wanted.mode())
  if read_access(made, name, @site_owner) != wanted { fail LostAccess.group(@group) }
}

// `like` is a file whose other attributes it should have.
pub fn Access.make_file(self, path: Path, like: Path?) -> io.File {
  claim if succeeds { result.name == path.display() }

  file = io.create_new(path, replacing: like)
  @give(file.handle, file.name)
  file
}

// The folder gets its mode as it's made, so that it keeps a setgid bit that it inherits.
pub fn Access.make_folder(self, path: Path) {
  umask = ProcessControl.umask(0)
  file_details.make_folder(path, @mode(), durable: false) catch e {
    _ = ProcessControl.umask(umask)
    fail e
  }

  _ = ProcessControl.umask(umask)
  @give(io.Folder.open_to_edit(path).handle, path.display())
}
