// These tests call the real C code.

test "users are read with the end of their lines" {
  expect Glibc.read_passwd("ann:x:1000:50::/:/bin/sh\n# a comment\nbob:x:7:8::/:") == [
    Record { end: 25, name: copy "ann".bytes, id: 1000, primary_gid: 50 },
    Record { end: 50, name: copy "bob".bytes, id: 7, primary_gid: 8 },
  ]
}

test "a group is read with its members" {
  members: List<List<u8>> = [copy "ann".bytes, copy "bob".bytes]
  expect Glibc.read_group("ops:x:50:ann,bob\n")
    == [Record { end: 17, name: copy "ops".bytes, id: 50, members }]
}

test "an empty file has no records" {
  expect Glibc.read_passwd("").is_empty() and Glibc.read_group("").is_empty()
}

test "a malformed line leaves only a gap in the offsets" {
  expect Glibc.read_group("a:x:1:\nb:x:two:\nc:x:3:\n").map(record => record.end) == [7, 23]
}

test "a line of any length is read whole, as are those around it" {
  for count in [0, 100, 113, 500, 512, 1024, 50_000] {
    groups = Glibc.read_group("a:x:1:\nbig:x:2:{"u,".repeat(count)}\nc:x:3:\n")
    expect groups.map(group => (Int(group.id), group.members.size)) == [(1, 0), (2, count), (3, 0)]
  }

  ending = each("", "\n")
  for size in 990..1030 {
    users = Glibc.read_passwd("a:x:1:1::/:\nb:x:2:2:{"g".repeat(size)}:/:{ending}")
    expect users.map(user => user.id) == [1, 2]
  }
}
