// Runs the real main on people whose primary groups may differ between the servers.
import server/scenarios { CommandResult }
import ./folders { Files, planned, run_on, user }

test "a person whose primary groups differ gets a warning, and a plan" with scenarios {
  expect run_on(
    "common groups staff\ncommon user ann",
    Files { passwd: [user("ann", 1000, 50)], group: ["staff:x:50:"] },
    Files { passwd: [user("ann", 1000, 60)], group: ["staff:x:50:", "lab:x:60:"] },
  )
    == planned("""
      Renumbering plan for a and b
        a: move 0 of 1 user and 0 of 1 group, in 0 steps
        b: move 0 of 1 user and 0 of 2 groups, in 0 steps

      Check these first
        - a:ann and b:ann have different primary groups, a:staff and b:lab. A combined passwd can keep only one.

      Final numbers for users
         UID  a    b
        1000  ann  ann

      Final numbers for groups
        GID  a      b
         50  staff  staff
         60  -      lab

      """)
}

// The lines below "Check these first", of a run that has to give a plan.
fn to_check(result: CommandResult) -> Text {
  expect result.exit_code == 0
  rest = result.stdout.cut_text("\nCheck these first\n").1 else return ""
  rest.cut_text("\n\n").0
}

test "primary groups are the same just if merge.txt says so, whatever their names and GIDs"
    with scenarios {
  expect to_check(
    run_on(
      "same group a:staff b:users\ncommon users ann bob",
      Files {
        passwd: [user("ann", 1000, 50), user("bob", 1001, 60)],
        group: ["staff:x:50:", "lab:x:60:"],
      },
      Files {
        passwd: [user("ann", 1000, 100), user("bob", 1001, 60)],
        group: ["users:x:100:", "lab:x:60:"],
      },
    )
  ) == """
      - a:lab and b:lab are planned as different groups. Rename one, or add "common group lab" to merge.txt.
      - a:bob and b:bob have different primary groups, a:lab and b:lab. A combined passwd can keep only one.
    """
}

test "each person gets one warning, in the order of the accounts that are named" with scenarios {
  expect to_check(
    run_on(
      "common groups staff\nsame user a:ann a:ann2 a:ann3 b:ann\ncommon user bob",
      Files {
        passwd: [
          user("ann", 1000, 50),
          user("bob", 1001, 50),
          user("ann2", 1000, 70),
          user("ann3", 1000, 70),
        ],
        group: ["staff:x:50:", "web:x:70:"],
      },
      Files {
        passwd: [user("ann", 1000, 50), user("bob", 1001, 60)],
        group: ["staff:x:50:", "lab:x:60:"],
      },
    )
  ) == """
      - a:bob and b:bob have different primary groups, a:staff and b:lab. A combined passwd can keep only one.
      - a:ann2 and b:ann have different primary groups, a:web and b:staff. A combined passwd can keep only one.
    """
}

test "the warning names the first account on b that differs, and each group's first name"
    with scenarios {
  expect to_check(
    run_on(
      "same group a:staff a:crew b:staff\nsame group b:bench b:lab\nsame user a:ann b:x b:y b:z",
      Files { passwd: [user("ann", 1000, 50)], group: ["crew:x:50:", "staff:x:50:"] },
      Files {
        passwd: [user("x", 1000, 50), user("y", 1000, 60), user("z", 1000, 70)],
        group: ["staff:x:50:", "web:x:70:", "lab:x:60:", "bench:x:60:"],
      },
    )
  ) == """
      - a:ann and b:y have different primary groups, a:crew and b:lab. A combined passwd can keep only one.
    """
}

test "primary groups that only differ on one server get no warning" with scenarios {
  expect to_check(
    run_on(
      "same user a:ann a:ann2",
      Files {
        passwd: [user("ann", 1000, 50), user("ann2", 1000, 70)],
        group: ["staff:x:50:", "web:x:70:"],
      },
      Files { passwd: [user("bob", 1001, 60)], group: ["lab:x:60:"] },
    )
  ) == ""
}
