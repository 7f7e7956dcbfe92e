import codec

// What Linux stores for u::rw,u:2001:rw,g::r,g:3000:rw,m::rw,o::-
const stored = "02000000"
  + "01000600ffffffff"
  + "02000600d1070000"
  + "04000400ffffffff"
  + "08000600b80b0000"
  + "10000600ffffffff"
  + "20000000ffffffff"

fn stored_bytes() -> List<u8> { codec.from_hex(stored) else panic("it's hex") }

const listed: List<Entry> = [
  Entry { grantee: :owner, rights: 6 },
  Entry { grantee: :named_user(2001), rights: 6 },
  Entry { grantee: :group, rights: 4 },
  Entry { grantee: :named_group(3000), rights: 6 },
  Entry { grantee: :mask, rights: 6 },
  Entry { grantee: :others, rights: 0 },
]

test "each kind of entry is read, and is written in the order that Linux wants" {
  expect decode(stored_bytes()) == listed
  expect encode(listed.reversed()) == stored_bytes()
}

test "a missing list has no entries, and one that's cut short is refused" {
  expect decode([])?.size == 0
  expect decode(stored_bytes()[..each(5..12)]) is none
}
