// Runs the real main on renames that can be made. rename_check.tests has those that can't.
import server/scenarios
import ./folders { Files, planned, run_on, run_with_renames, user, usual_advice }

test "renames are the first steps, and the rest of the plan has the new names" with scenarios {
  expect run_with_renames("m") == planned("""
    Renumbering plan for a and b
      a: move 0 of 3 users and 0 of 3 groups, in 0 steps
      b: move 2 of 3 users and 0 of 2 groups, and rename 3, in 6 steps

    Check these first
      - a:cy and b:cy have different primary groups, a:lab and b:staff. A combined passwd can keep only one.

    Final numbers for users
       UID  a    b
      1000  ann  -
      1001  bob  bob (from 1002)
      1002  cy   cy (from 1001)
      1005  -    annb

    Final numbers for groups
      GID  a      b
       27  sudo   -
       50  staff  staff
       60  lab    -
       70  -      lab2

    {usual_advice}
      - A rename leaves home folders, crontabs and sudoers to you.

    Steps on a
      There are none.

    Steps on b
      1. Rename user cyrus to cy
           usermod -l cy cyrus
      2. Rename user ann to annb
           usermod -l annb ann
      3. Rename group lab to lab2
           groupmod -n lab2 lab
      4. Move user cy from 1001 to 1006, a spare, until step 6
           usermod -u 1006 cy
           find $\{DISKS:?} -xdev -uid 1001 -exec chown -h cy \{} +
      5. Move user bob from 1002 to 1001
           usermod -u 1001 bob
           find $\{DISKS:?} -xdev -uid 1002 -exec chown -h bob \{} +
      6. Move user cy from 1006 to 1002
           usermod -u 1002 cy
           find $\{DISKS:?} -xdev -uid 1006 -exec chown -h cy \{} +

    """)
}

test "a pinned account can be renamed, in a plan with no moves" with scenarios {
  expect run_on(
    "common group staff\nrename user a:ann anna\npin user a:ann",
    Files { passwd: [user("ann", 1000, 50)], group: ["staff:x:50:", "sudo:x:27:ann"] },
    Files { passwd: [user("ann", 1001, 50)], group: ["staff:x:50:"] },
  )
    == planned("""
      Renumbering plan for a and b
        a: move 0 of 1 user and 0 of 2 groups, and rename 1, in 1 step
        b: move 0 of 1 user and 0 of 1 group, in 0 steps

      Final numbers for users
         UID  a              b
        1000  anna (pinned)  -
        1001  -              ann

      Final numbers for groups
        GID  a      b
         27  sudo   -
         50  staff  staff

      {usual_advice}
        - A rename leaves home folders, crontabs and sudoers to you.

      Steps on a
        1. Rename user ann to anna
             usermod -l anna ann

      Steps on b
        There are none.

      """)
}
