import server/scenarios
import ./folders { Files, every_output, printed, refused, run_on, user }

const passwd = "root:x:0:0:root:/root:/bin/sh\n\n  # staff\nann:x:01000:50:Ann:/home/ann:/bin/sh"
const group = "root:x:0:\n# staff\nops:x:50:ann, bob,\n"

test "users are read, apart from blank lines and comments" {
  expect read(:user, passwd) == AccountFile {
    entries: [
      Entry {
        line: 1,
        name: "root",
        id: 0,
        primary_gid: 0,
        original: "root:x:0:0:root:/root:/bin/sh",
      },
      Entry {
        line: 4,
        name: "ann",
        id: 1000,
        primary_gid: 50,
        original: "ann:x:01000:50:Ann:/home/ann:/bin/sh",
      },
    ],
    bad_lines: [],
  }
}

test "a group has the members that glibc finds" {
  expect read(:group, group).entries[1] == Entry {
    line: 3,
    name: "ops",
    id: 50,
    members: ["ann", "bob"],
    original: "ops:x:50:ann, bob,",
  }
}

// Reads the line between two good ones, which mustn't be affected.
fn flaw_in(kind: Kind, line: [u8]) -> Flaw? {
  rest = if kind is :user { "1::/:" } else { "" }
  file = read(kind, concat(["before:x:1:{rest}\n", line, "\nafter:x:2:{rest}\n"]))
  expect file.entries.size + file.bad_lines.size == 3
  expect file.entries.first()?.line == 1 and file.entries.last()?.line == 3
  file.bad_lines.first()?.flaw
}

test "an ID has to be plain digits, and in range" {
  id = each(
    "",
    "1o",
    "-1",
    "-0",
    "+5",
    " 5",
    "5 ",
    "0x10",
    "4294967295",
    "4294967296",
    "99999999999999999999",
  )
  expect flaw_in(:user, "ann:x:{id}:1::/:") == :bad_id(:user, id)
  expect flaw_in(:user, "ann:x:1:{id}::/:") == :bad_id(:group, id)
  expect flaw_in(:group, "ops:x:{id}:") == :bad_id(:group, id)
}

test "the largest ID, and a full name in Latin-1, are fine" {
  expect flaw_in(:user, concat(["rene:x:4294967294:4294967294:Ren", [0xe9], ":/:"])) is none
}

test "lines that glibc would guess at are reported" {
  expect flaw_in(:user, "ann:x:7:7") == :field_count(4, 7)
  expect flaw_in(:user, "ann:x:7:7::/:/bin/shbob:x:8:8::/:") == :field_count(13, 7)
  expect flaw_in(:group, "ops:x:7") == :field_count(3, 4)
  expect flaw_in(:user, "+::::::") == :network_accounts
  expect flaw_in(:group, "-ops:x:7:") == :network_accounts
  expect flaw_in(:group, "ops:x:7:ann\r") == :stray_byte("a carriage return")
  expect flaw_in(:group, "\0ops:x:7:") == :stray_byte("a zero byte")
  expect flaw_in(:group, "# teams\0ops:x:7:") == :stray_byte("a zero byte")
  expect flaw_in(:group, "\u{feff}ops:x:7:") == :stray_byte("a byte order mark")
}

test "a name has to be one printable word, used once" {
  name = each("", " ann", "a b", "a,b", "a\x1b[2J")
  expect flaw_in(:user, "{name}:x:7:7::/:") == :bad_name(name)
  expect flaw_in(:group, concat([[0xff], ":x:7:"])) == :bad_name("\u{fffd}")
  expect flaw_in(:group, "ops:x:7:ann ,bob") == :bad_name("ann ")
  expect flaw_in(:group, "before:x:7:") == :repeated_name("before", 1)
}

test "a name can't be one that find reads as part of its own command" {
  name = each(";", "\{}", "a\{}b")
  expect flaw_in(:user, "{name}:x:7:7::/:") == :bad_name(name)
  expect flaw_in(:group, "{name}:x:7:") == :bad_name(name)
}

test "a good line is reported if glibc drops it, or reads it differently" {
  Glibc.read_group.answer_next([])
  expect read(:group, "ops:x:7:\n").bad_lines == [BadLine { line: 1, flaw: :skipped_by_glibc }]

  ann = Record { end: 14, name: copy "ann".bytes, id: 7, primary_gid: 8 }
  Glibc.read_passwd.answer_next([
    each(Record { ..ann, id: 0 }, Record { ..ann, primary_gid: 0 }, Record { ..ann, name: [] }),
  ])
  expect read(:user, "ann:x:7:8::/:\n").bad_lines == [BadLine { line: 1, flaw: :misread_by_glibc }]
}

test "a group is reported if glibc drops, adds or changes a member" {
  members = each("ann", "ann bob eve", "ann eve", "").words().map(name => copy name.bytes)
  Glibc.read_group.answer_next([Record { end: 16, name: copy "ops".bytes, id: 7, members }])
  expect read(:group, "ops:x:7:ann,bob\n")
    == AccountFile { entries: [], bad_lines: [BadLine { line: 1, flaw: :misread_by_glibc }] }
}

test "glibc agrees about every line that's well formed, whichever byte is damaged" {
  (kind, sample) = each((Kind.user, passwd), (Kind.group, group))
  for at in 0..sample.size {
    for byte in "\0\t\n\x0b\x0c\r #+-,:09a\x7f".bytes {
      var damaged = copy sample.bytes
      damaged[at] = byte
      flaws = read(kind, damaged).bad_lines.map(bad => bad.flaw)
      expect not flaws.has(:skipped_by_glibc) and not flaws.has(:misread_by_glibc)
    }
  }
}

test "a control character is reported in any field of free text, and no other byte is" {
  (kind, before, after) = each(
    (Kind.user, "ann:", ":7:7::/:"),
    (Kind.user, "ann:x:7:7:", ":/:"),
    (Kind.user, "ann:x:7:7::/", ":"),
    (Kind.user, "ann:x:7:7::/:", ""),
    (Kind.group, "ops:", ":7:"),
  )
  for byte in 1..=255 {
    if "\n\r:".bytes.has(u8(byte)) { continue }
    expected: Flaw? = if byte <= 31 or byte == 127 { :control_character } else { none }
    expect flaw_in(kind, concat([before, [u8(byte)], after])) == expected
  }
}

test "a space is the only blank that a member list may have" {
  blank = each("\t", "\x0b", "\x0c")
  members = each("{blank}", "{blank}ann", "ann, {blank}bob", "ann,{blank}")
  expect flaw_in(:group, "ops:x:7:{members}") == :control_character
}

test "a control character hides no other flaw" {
  expect flaw_in(:group, "ops:\t:7") == :field_count(3, 4)
  expect flaw_in(:group, "+ops:\t:7:") == :network_accounts
  expect flaw_in(:group, "ops:x:\t7:") == :bad_id(:group, "\t7")
  expect flaw_in(:group, "ops:x:7:ann\t") == :bad_name("ann\t")
  expect flaw_in(:group, "before:\t:7:") == :repeated_name("before", 1)
  expect read(:group, "ops:\t:7:\nops:x:8:\n").bad_lines.map(bad => bad.flaw)
    == [:control_character, :repeated_name("ops", 1)]
}

test "a commented-out group is reported however large its GID, and only once" {
  gid = each("7", "-7", "4294967296", "99999999999999999999")
  expect flaw_in(:group, "#ops:x:{gid}:ann") == :commented_out_group
  expect flaw_in(:group, "#ops:x:{gid}:ann\r") == :stray_byte("a carriage return")
}

// Every text of up to three of these bytes.
fn short_texts(bytes: [u8]) -> List<List<u8>> {
  var texts: List<List<u8>> = [[]]
  for _ in 0..3 {
    texts = [List<u8>()] + texts.flat_map(text => bytes.map(byte => text + [byte]))
  }

  texts
}

// A login puts each line through the parser that fgetgrent_r has, but doesn't skip comments first.
// So with a letter in front, fgetgrent_r shows what a login makes of one.
test "a comment is refused just if it's a group's, and glibc's parser finds a member in it" {
  start = each("#", "#:", "#ops:x:", " \t# old ops::", "#a:b:c:")
  gids = short_texts(" \t\x0b\x0c+-0x:").map(gid => concat([start, gid, ":ann"]))
  lists =
    short_texts(concat([" \t\x0b\x0c,:#a\x01", [0xa0]])).map(list => concat([start, "7:", list]))
  for line in gids + lists {
    has_members = Glibc.read_group(concat(["x", line])).any(record => not record.members.is_empty())
    expect read(:group, line).bad_lines.size == if has_members { 1 } else { 0 }
    expect read(:user, line).bad_lines.is_empty()
  }
}

test "a name is fit for an account just if a line with it is read as that account's" {
  kind = each(Kind.all)
  marks = List.filled_by(128, byte => "{Char(u8(byte))}") + ["é", "\u{feff}", "\u{2028}", "\{}"]
  for mark in marks {
    for name in [mark, "{mark}a", "a{mark}", "a{mark}b"] {
      file = read(kind, if kind is :user { "{name}:x:7:7::/:" } else { "{name}:x:7:" })
      expect is_safe_first_field(name) == file.entries.any(entry => entry.name == name)
    }
  }
}

test "what was read is written back, without comments, leading zeros or gaps in a list" {
  expect write(:user, read(:user, passwd).entries)
    == "root:x:0:0:root:/root:/bin/sh\nann:x:1000:50:Ann:/home/ann:/bin/sh\n"
  expect write(:group, read(:group, group).entries) == "root:x:0:\nops:x:50:ann,bob\n"
}

test "the other fields are written byte for byte, in any encoding" {
  rest = concat([": Ren", [0xe9], ",, :/home/rene #1: \n"])
  var entries = read(:user, concat(["rene:", [0xff], "$6$:7:8", rest])).entries
  entries[0].name = "rené"
  entries[0].id = 70
  entries[0].primary_gid = 80
  expect write(:user, entries) == concat(["rené:", [0xff], "$6$:70:80", rest])
}

fn still_given(place: Str) -> Text {
  "{place}: glibc still gives this commented-out group to its members. "
    + "Delete the line on the server itself, and copy the file again."
}

test "no group is moved to the number of one that's commented out" with scenarios {
  expect run_on(
    "common group users",
    Files { passwd: [user("ann", 1000, 100)], group: ["users:x:100:", "dev:x:1000:ann"] },
    Files {
      passwd: [user("bob", 1001, 100), user("eve", 1002, 100)],
      group: ["users:x:100:", "payroll:x:1000:bob", "#interns:x:1001:eve"],
    },
    each(every_output),
  ) == refused([still_given("b/group:3")])
}

test "a commented-out group is refused even if nothing moves" with scenarios {
  expect run_on(
    "common group users",
    Files {
      passwd: [user("ann", 1000, 100)],
      group: ["users:x:100:", "  # old sudo:x: +027:ann, gone: 2020"],
    },
    Files { passwd: [user("bob", 1001, 100), user("eve", 1002, 100)], group: ["users:x:100:"] },
    each(every_output),
  ) == refused([still_given("a/group:2")])
}

test "other comments are left alone, and they and blank lines may have tabs" with scenarios {
  expect run_on(
    "common group users",
    Files {
      passwd: ["#old:x:1005:100:Old\tHand:/home/old:/bin/sh", user("ann", 1000, 100)],
      group: ["users:x:100:", "#old:x:1002:", "#older:x:1003: ,", "\t"],
    },
    Files {
      passwd: ["rene:x:1000:100:René:/home/rene:/bin/sh"],
      group: ["users:x:100:", "#\tname:password:GID:members"],
    },
    "--combined passwd m",
  ) == printed([user("ann", 1000, 100), "rene:x:1001:100:René:/home/rene:/bin/sh"])
}

fn has_control(place: Str) -> Text {
  "{place}: the line has a control character in it. "
    + "Mend it on the server itself, and copy the file again."
}

test "a tab in a full name is refused, since groupmod would fail halfway" with scenarios {
  expect run_on(
    "common group users\ncommon group payroll\npin group a:payroll",
    Files { passwd: [user("ann", 1000, 1000)], group: ["users:x:100:", "payroll:x:1000:"] },
    Files {
      passwd: ["bob:x:1001:1000:Bob\tSmith:/home/bob:/bin/sh"],
      group: ["users:x:100:", "lab:x:1000:", "payroll:x:1001:"],
    },
    each(every_output),
  ) == refused([has_control("b/passwd:1")])
}

test "a control character is refused in either file, even if nothing moves" with scenarios {
  expect run_on(
    "common group users",
    Files { passwd: ["ann:x:1000:100:Ann\x7f:/home/ann:/bin/sh"], group: ["users:x:100:"] },
    Files {
      passwd: [user("bob", 1001, 100), user("eve", 1002, 100)],
      group: ["users:x:100:", "lab:x:60:bob,\teve"],
    },
    each(every_output),
  ) == refused([has_control("a/passwd:1"), has_control("b/group:2")])
}

test "a tab before a user who's to be renamed is a bad line, in one round with the rest"
    with scenarios {
  expect run_on(
    "common group staff\nrename user b:ann annb",
    Files { passwd: [user("ann", 1000, 50)], group: ["staff:x:50:", "#old:x:\t7:\tann", "ops"] },
    Files {
      passwd: [user("bob", 1001, 50), user("ann", 1002, 50)],
      group: ["staff:x:50:", "lab:x:60:bob,\tann, "],
    },
    each(every_output),
  )
    == refused([
      still_given("a/group:2"),
      "a/group:3: expected 4 fields between colons, but found 1",
      has_control("b/group:2"),
    ])
}

test "a bad line's number counts the comments above it" with scenarios {
  expect run_on(
    "common group staff",
    Files { passwd: [user("ann", 1000, 50)], group: ["staff:x:50:"] },
    Files { passwd: ["# People", "bob:x:1OO1:50::/home/bob:/bin/sh"], group: ["staff:x:50:"] },
  ) == refused(["b/passwd:2: the UID \"1OO1\" isn't a number from 0 to 4294967294"])
}
