// Reads and writes a file's access control list (ACL), in the form that Linux gives it.
//
// The list is an extended attribute: a 32-bit version, and then 8 bytes for each entry, with every
// number little-endian. See linux/posix_acl_xattr.h, and linux/posix_acl.h for the tags.
//
//     16 bits  a tag, for the kind of grantee
//     16 bits  its rights
//     32 bits  the id of a named user or group, or else all ones

pub const attribute = "system.posix_acl_access"

const version: u32 = 2
const header_size = 4
const entry_size = 8
const no_id: u32 = 0xffff_ffff

// As in one digit of a mode: 4 to read, 2 to write and 1 to run or search.
pub type Rights = u16

// Whom an entry is for. A file with no ACL has just the owner, the group and others, in its mode.
pub type Grantee =
  | owner
  | named_user(id: u32)
  | group
  | named_group(id: u32)
  | mask  // the most that the group, or anyone who is named, may do
  | others

pub data Entry { grantee: Grantee, rights: Rights }

pub fn Grantee.is_named(self) -> Bool { self is :named_user(_) | :named_group(_) }

pub fn Grantee.is_limited_by_mask(self) -> Bool { self is :group or @is_named() }

fn Grantee.tag_and_id(self) -> (u16, u32) {
  match self {
    :owner => (0x01, no_id)
    :named_user(id) => (0x02, id)
    :group => (0x04, no_id)
    :named_group(id) => (0x08, id)
    :mask => (0x10, no_id)
    :others => (0x20, no_id)
  }
}

fn grantee_of(tag: u16, id: u32) -> Grantee? {
  kinds: [Grantee] = [:owner, :named_user(id), :group, :named_group(id), :mask, :others]
  kinds.first_where(kind => kind.tag_and_id().0 == tag)
}

// Returns none if an entry is cut short, or has a tag that Linux doesn't use.
pub fn decode(bytes: [u8]) -> List<Entry>? {
  var entries = List<Entry>()
  for at in header_size..bytes.size by entry_size {
    (tag, rights, id) = (try bytes.le16(at), try bytes.le16(at + 2), try bytes.le32(at + 4))
    entries.push(Entry { grantee: try grantee_of(tag, id), rights })
  }

  entries
}

// The entries are sorted, since Linux refuses a list whose tags are out of order.
pub fn encode(entries: [Entry]) -> List<u8> {
  var bytes = List<u8>()
  bytes.put_le32(version)
  for entry in entries.sorted_by(each => each.grantee.tag_and_id()) {
    (tag, id) = entry.grantee.tag_and_id()
    bytes.put_le16(tag)
    bytes.put_le16(entry.rights)
    bytes.put_le32(id)
  }

  bytes
}
