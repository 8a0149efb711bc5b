// Runs the real main on folders whose files are only safe if the administrator is given the right
// advice.
import server/scenarios
import ./folders { Files, planned, refused, run_on, user, usual_advice }

test "a user who doesn't move has to be stopped too" with scenarios {
  expect run_on(
    "common group users\ncommon users ann bob",
    Files { passwd: [user("ann", 1000, 100), user("bob", 1001, 100)], group: ["users:x:100:"] },
    Files {
      passwd: [user("bob", 1000, 100), user("ann", 1001, 100), user("eve", 1002, 100)],
      group: ["users:x:100:"],
    },
  )
    == planned("""
      Renumbering plan for a and b
        a: move 0 of 2 users and 0 of 1 group, in 0 steps
        b: move 2 of 3 users and 0 of 1 group, in 3 steps

      Final numbers for users
         UID  a    b
        1000  ann  ann (from 1001)
        1001  bob  bob (from 1000)
        1002  -    eve

      Final numbers for groups
        GID  a      b
        100  users  users

      {usual_advice}

      Steps on a
        There are none.

      Steps on b
        1. Move user bob from 1000 to 1003, a spare, until step 3
             usermod -u 1003 bob
             find $\{DISKS:?} -xdev -uid 1000 -exec chown -h bob \{} +
        2. Move user ann from 1001 to 1000
             usermod -u 1000 ann
             find $\{DISKS:?} -xdev -uid 1001 -exec chown -h ann \{} +
        3. Move user bob from 1003 to 1001
             usermod -u 1001 bob
             find $\{DISKS:?} -xdev -uid 1003 -exec chown -h bob \{} +

      """)
}

test "the advice on namesakes says that it changes the plan" with scenarios {
  expect run_on(
    "common group users",
    Files { passwd: [user("ann", 1000, 100), user("bob", 1001, 100)], group: ["users:x:100:"] },
    Files { passwd: [user("ann", 1000, 100), user("carl", 1001, 100)], group: ["users:x:100:"] },
    "--combined passwd m",
  )
    == refused([
      "a:ann and b:ann are different users with one name. If they're the same, add "
        + "\"common user ann\" to merge.txt. If not, add \"rename user b:ann NEW\". "
        + "Either line changes the plan, so make a new one and follow it first. "
        + "If you've taken any steps, start from new copies.",
    ])
}
