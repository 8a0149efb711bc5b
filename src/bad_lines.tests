// Runs the real main on lines that look harmless, but with which a plan would change someone's
// groups.
import server/scenarios
import ./combining { Files, printed, refused, run_on, user }

const every_output: List<Text> = ["m", "--combined passwd m", "--combined group m"]

fn still_given(place: Str) -> Text {
  "{place}: glibc still gives this commented-out group to its members. "
    + "Delete the line on the server itself, and copy the file again."
}

test "no group is moved to the number of one that's commented out" with scenarios {
  expect run_on(
    "common group users",
    Files { passwd: [user("ann", 1000, 100)], group: ["users:x:100:", "dev:x:1000:ann"] },
    Files {
      passwd: [user("bob", 1001, 100), user("eve", 1002, 100)],
      group: ["users:x:100:", "payroll:x:1000:bob", "#interns:x:1001:eve"],
    },
    each(every_output),
  ) == refused([still_given("b/group:3")])
}

test "a commented-out group is refused even if nothing moves" with scenarios {
  expect run_on(
    "common group users",
    Files {
      passwd: [user("ann", 1000, 100)],
      group: ["users:x:100:", "  # old sudo:x: +027:ann, gone: 2020"],
    },
    Files { passwd: [user("bob", 1001, 100), user("eve", 1002, 100)], group: ["users:x:100:"] },
    each(every_output),
  ) == refused([still_given("a/group:2")])
}

test "other comments are left alone, and they and blank lines may have tabs" with scenarios {
  expect run_on(
    "common group users",
    Files {
      passwd: ["#old:x:1005:100:Old\tHand:/home/old:/bin/sh", user("ann", 1000, 100)],
      group: ["users:x:100:", "#old:x:1002:", "#older:x:1003: ,", "\t"],
    },
    Files {
      passwd: ["rene:x:1000:100:René:/home/rene:/bin/sh"],
      group: ["users:x:100:", "#\tname:password:GID:members"],
    },
    "--combined passwd m",
  ) == printed([user("ann", 1000, 100), "rene:x:1001:100:René:/home/rene:/bin/sh"])
}
