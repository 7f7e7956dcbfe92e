// Who may use one of a site's files or folders, and how a new one is made to allow the same.
//
// A new file belongs to whoever made it, and has that account's umask. So its owner, its group and
// its mode all have to be set. Only the kernel knows which of those an account may set, so they're
// then read back.
import file_details
import io
import system { OpenFile }
import unix { FileControl, FileInfo, Process, ProcessControl }
import ./acl { Entry, Grantee, Rights }
import ./layout { with_draft }

// Why a new file can't allow all that the old ones did.
pub type LostAccess = owner(id: Int) | group(id: Int) | mixed_groups

const write_right: Rights = 2
const root = 0

type Id = Int where 0 <= it < 0xffff_ffff

pub type Access {
  site_owner: Id,  // of the site's own folder, which a revision never replaces
  owner: Id,
  group: Id,
  special_bits: Int,             // such as setgid
  rights: Map<Grantee, Rights>,  // with the mask applied, so it has no entry of its own
}

// Who may use each kind of thing that a revision makes. A square's lock is like a square.
pub data SiteAccess { folder: Access, square: Access, plan: Access }

// A file that has no ACL, or is on a disk with none, has no entries.
fn read_acl(file: OpenFile, name: Str) -> List<Entry> {
  match FileInfo.get_attribute(file, acl.attribute) {
    :ok(bytes) => acl.decode(bytes) else fail io.Error { path: name, reason: :invalid }
    :failed(:missing | :unsupported) => []
    :failed(reason) => fail io.Error { path: name, reason }
  }
}

fn read_access(file: OpenFile, name: Str, site_owner: Id) -> Access {
  found = file_details.metadata_of(file)
  mode = u16(found.mode)
  var rights = Map<Grantee, Rights>()
  rights[:owner] = mode >> 6 & 7
  rights[:group] = mode >> 3 & 7
  rights[:others] = mode & 7

  // With an ACL, the mode has the mask in place of the group's rights.
  mask = mode >> 3 & 7
  for entry in read_acl(file, name) {
    if entry.grantee.is_limited_by_mask() { rights[entry.grantee] = entry.rights & mask }
  }

  Access {
    site_owner,
    owner: found.user,
    group: found.group,
    special_bits: found.mode & 0o7000,
    rights,
  }
}

fn owner_of(site: Path) -> Id {
  found = file_details.metadata(site, follow: true) else fail io.error(site, :missing)
  found.user
}

pub fn Access.of_folder(site: Path, path: Path) -> Access {
  read_access(io.Folder.open_to_read(path).handle, path.display(), owner_of(site))
}

// Allows whatever any of these files does. They differ at least in their owners, since a save
// makes a file the saver's own.
pub fn Access.of_files(site: Path, paths: [Path]) -> Access {
  require not paths.is_empty()

  site_owner = owner_of(site)
  found = paths.map(path => read_access(io.open(path).handle, path.display(), site_owner))
  owner = found.first_where(each => each.owner == site_owner)?.owner else found[0].owner
  group = found.first_where(each => each.needs_group())?.group else found[0].group
  var all = Access { site_owner, owner, group, special_bits: 0, rights: Map() }
  for each in found {
    alike = each.handed_to(owner, group) catch _ { fail LostAccess.mixed_groups }
    for grantee, rights in alike.rights { all.grant(grantee, rights) }
  }

  all
}

pub fn Access.writable_by_owner(take self) -> Access {
  @grant(:owner, write_right)
  self
}

fn Access.rights_of(self, grantee: Grantee) -> Rights { @rights.get(grantee) else 0 }

fn Access.grant(edit self, grantee: Grantee, rights: Rights) {
  @rights[grantee] = @rights_of(grantee) | rights
}

// Only those who are named need an ACL, since a mode can give all the other rights.
fn Access.has_acl(self) -> Bool { @rights.any((grantee, _) => grantee.is_named()) }

fn Access.owner_by_name(self) -> Grantee { :named_user(u32(@owner)) }

// Whether anyone's rights could change if the file had another group. With an ACL, that's assumed.
fn Access.needs_group(self) -> Bool { @has_acl() or @rights_of(:group) != @rights_of(:others) }

// What the file's owner could be sure of still doing, if the file became another account's. Nothing
// in a site says who is in its group, so that has to be worked out.
fn Access.rights_left_to_owner(self) -> Rights {
  if @rights.get(@owner_by_name()) is some(named) { return named }

  // The site's owner may or may not be in the group.
  if @owner == @site_owner { return @rights_of(:group) & @rights_of(:others) }

  // Any other account that owns a file there has made it, so it's taken to be in the group.
  @rights_of(:group)
}

// Whether the owner would lose a right if the file became another account's. Root never does.
fn Access.owner_would_lose_rights(self) -> Bool {
  lost = @rights_of(:owner) & ~@rights_left_to_owner()
  @owner != root and lost != 0
}

// The same access, on a file with this owner and group. An owner that would lose by that is named
// in the ACL. A group can't be, since its members could then no longer replace the file.
fn Access.handed_to(self, owner: Id, group: Id) -> Access {
  var next = Access { ..self, owner, group }
  if owner != @owner and @owner_would_lose_rights() {
    next.grant(@owner_by_name(), @rights_of(:owner))
  }

  if group != @group and next.needs_group() { fail LostAccess.group(@group) }
  next
}

// Leaves out any entry that names the owner, since Linux goes by the owner's own entry first.
fn Access.in_effect(self) -> Access {
  var plain = copy self
  _ = plain.rights.swap_remove(@owner_by_name())
  plain
}

// The narrowest mask that takes nothing away.
fn Access.mask(self) -> Rights {
  var mask: Rights = 0
  for grantee, rights in @rights {
    if grantee.is_limited_by_mask() { mask |= rights }
  }

  mask
}

// Without an ACL, the mask is just the group's rights.
fn Access.mode(self) -> Int {
  @special_bits | Int(@rights_of(:owner) << 6 | @mask() << 3 | @rights_of(:others))
}

fn Access.acl_entries(self) -> List<Entry> {
  var entries = @rights.map((grantee, rights) => Entry { grantee, rights })
  if @has_acl() { entries.push(Entry { grantee: :mask, rights: @mask() }) }
  entries
}

// Whether this account is sure to be able to give it.
fn Access.is_own(self) -> Bool {
  @owner == Process.user()
    and (@group == Process.group() or (Process.groups() is :ok(groups) and groups.has(@group)))
}

// Gives this access to a file or a folder that has just been made, or as much as leaves nobody out.
// It sets only what differs, since setting a mode or an ACL from outside the group clears the
// setgid bit.
//
// If it fails, the file is still there, and nothing is undone:
// - After LostAccess.owner, the disk has no ACL in which to name the owner. The file has any group
//   that it needs, but it's still this account's, and has the mode that it was made with.
// - After any other failure, its owner, group and mode may each be the old or the new.
fn Access.give(self, made: OpenFile, name: Str) {
  as_made = read_access(made, name, @site_owner)
  if as_made == self { return }
  @give_ownership(made, as_made)

  // The rights that it needs depend on the owner and the group that the kernel let it have.
  @give_rights(made, name, read_access(made, name, @site_owner))
}

// Only root may change the owner, and only a member may choose a group, so a refusal is no failure.
fn Access.give_ownership(self, made: OpenFile, found: Access) {
  if found.owner != @owner {
    file_details.set_metadata(made, user: @owner) catch io.Error { reason: :denied, .. } {}
  }

  if found.group != @group {
    file_details.set_metadata(made, group: @group) catch io.Error { reason: :denied, .. } {}
  }
}

fn Access.give_rights(self, made: OpenFile, name: Str, found: Access) {
  wanted = @handed_to(found.owner, found.group)
  if found.in_effect() == wanted.in_effect() { return }

  // An ACL that the file has inherited is replaced, even if it needs none.
  if wanted.has_acl() or found.has_acl() {
    match FileControl.set_attribute(made, acl.attribute, acl.encode(wanted.acl_entries())) {
      :done => {}
      :failed(:unsupported) => fail LostAccess.owner(@owner)
      :failed(reason) => fail io.Error { path: name, reason }
    }
  }

  file_details.set_metadata(made, mode: wanted.mode())

  // Linux drops the setgid bit without an error if this account isn't in the group.
  if read_access(made, name, @site_owner) != wanted { fail LostAccess.group(@group) }
}

// `template` is an existing file whose other attributes the new one should have. If this fails once
// the file is made, that's left as `give` says.
pub fn Access.make_file(self, path: Path, template: Path? = none) -> io.File {
  claim if succeeds { result.name == path.display() }

  file = io.create_new(path, template)
  @give(file.handle, file.name)
  file
}

// The folder gets its mode as it's made, so that it keeps a setgid bit that it inherits.
pub fn Access.make_folder(self, path: Path) {
  umask = ProcessControl.umask(0)
  file_details.make_folder(path, @mode(), durable: false) catch e {
    _ = ProcessControl.umask(umask)
    fail e
  }

  _ = ProcessControl.umask(umask)
  @give(io.Folder.open_to_edit(path).handle, path.display())
}

// Fails with LostAccess if this account can't make files with this access. Only the kernel can say
// what it may do with files that aren't its own, so this makes a trial folder, and then removes it.
pub fn SiteAccess.try_in(self, site: Path) {
  if [@folder, @square, @plan].all(each => each.is_own()) { return }

  with_draft(site, trial => {
    @folder.make_folder(trial)
    _ = @square.make_file("{trial}/square")
    _ = @plan.make_file("{trial}/plan")
  })
}
