// Runs the real main on lines that look harmless, but with which a plan would change someone's
// groups.
import server/scenarios
import ./folders { Files, every_output, printed, refused, run_on, user }

fn still_given(place: Str) -> Text {
  "{place}: glibc still gives this commented-out group to its members. "
    + "Delete the line on the server itself, and copy the file again."
}

test "no group is moved to the number of one that's commented out" with scenarios {
  expect run_on(
    "common group users",
    Files { passwd: [user("ann", 1000, 100)], group: ["users:x:100:", "dev:x:1000:ann"] },
    Files {
      passwd: [user("bob", 1001, 100), user("eve", 1002, 100)],
      group: ["users:x:100:", "payroll:x:1000:bob", "#interns:x:1001:eve"],
    },
    each(every_output),
  ) == refused([still_given("b/group:3")])
}

test "a commented-out group is refused even if nothing moves" with scenarios {
  expect run_on(
    "common group users",
    Files {
      passwd: [user("ann", 1000, 100)],
      group: ["users:x:100:", "  # old sudo:x: +027:ann, gone: 2020"],
    },
    Files { passwd: [user("bob", 1001, 100), user("eve", 1002, 100)], group: ["users:x:100:"] },
    each(every_output),
  ) == refused([still_given("a/group:2")])
}

test "other comments are left alone, and they and blank lines may have tabs" with scenarios {
  expect run_on(
    "common group users",
    Files {
      passwd: ["#old:x:1005:100:Old\tHand:/home/old:/bin/sh", user("ann", 1000, 100)],
      group: ["users:x:100:", "#old:x:1002:", "#older:x:1003: ,", "\t"],
    },
    Files {
      passwd: ["rene:x:1000:100:René:/home/rene:/bin/sh"],
      group: ["users:x:100:", "#\tname:password:GID:members"],
    },
    "--combined passwd m",
  ) == printed([user("ann", 1000, 100), "rene:x:1001:100:René:/home/rene:/bin/sh"])
}

fn has_control(place: Str) -> Text {
  "{place}: the line has a control character in it. "
    + "Mend it on the server itself, and copy the file again."
}

test "a tab in a full name is refused, since groupmod would fail halfway" with scenarios {
  expect run_on(
    "common group users\ncommon group payroll\npin group a:payroll",
    Files { passwd: [user("ann", 1000, 1000)], group: ["users:x:100:", "payroll:x:1000:"] },
    Files {
      passwd: ["bob:x:1001:1000:Bob\tSmith:/home/bob:/bin/sh"],
      group: ["users:x:100:", "lab:x:1000:", "payroll:x:1001:"],
    },
    each(every_output),
  ) == refused([has_control("b/passwd:1")])
}

test "a control character is refused in either file, even if nothing moves" with scenarios {
  expect run_on(
    "common group users",
    Files { passwd: ["ann:x:1000:100:Ann\x7f:/home/ann:/bin/sh"], group: ["users:x:100:"] },
    Files {
      passwd: [user("bob", 1001, 100), user("eve", 1002, 100)],
      group: ["users:x:100:", "lab:x:60:bob,\teve"],
    },
    each(every_output),
  ) == refused([has_control("a/passwd:1"), has_control("b/group:2")])
}

test "a tab before a user who's to be renamed is a bad line, in one round with the rest"
    with scenarios {
  expect run_on(
    "common group staff\nrename user b:ann annb",
    Files { passwd: [user("ann", 1000, 50)], group: ["staff:x:50:", "#old:x:\t7:\tann", "ops"] },
    Files {
      passwd: [user("bob", 1001, 50), user("ann", 1002, 50)],
      group: ["staff:x:50:", "lab:x:60:bob,\tann, "],
    },
    each(every_output),
  )
    == refused([
      still_given("a/group:2"),
      "a/group:3: expected 4 fields between colons, but found 1",
      has_control("b/group:2"),
    ])
}
