// Tests the command line and the exit codes. Each rule is tested beside the module that has it, and
// walkthrough.tests tries them all together on made-up servers.
import server/scenarios { CommandResult, remove_file, run_command, write_file }
import ./folders { Files, run_with_renames, user, with_folder, with_swap }

test "a swap is planned through a spare" with scenarios {
  with_swap(() => {
    result = run_command("m")
    expect result.exit_code == 0 and result.stderr == ""
    expect result.stdout.starts_with("""
      Renumbering plan for a and b
        a: move 0 of 2 users and 0 of 1 group, in 0 steps
        b: move 2 of 2 users and 1 of 1 group, in 4 steps

      Final numbers for users
         UID  a    b
        1000  ann  ann (from 1001)
        1001  bob  bob (from 1000)

      Final numbers for groups
        GID  a      b
         50  staff  staff (from 60)

      How to follow this plan
      """)

    expect result.stdout.cut_text("Steps on a\n").1 == """
        There are none.

      Steps on b
        1. Move user bob from 1000 to 1002, a spare, until step 3
             usermod -u 1002 bob
             find $\{DISKS:?} -xdev -uid 1000 -exec chown -h bob \{} +
        2. Move user ann from 1001 to 1000
             usermod -u 1000 ann
             find $\{DISKS:?} -xdev -uid 1001 -exec chown -h ann \{} +
        3. Move user bob from 1002 to 1001
             usermod -u 1001 bob
             find $\{DISKS:?} -xdev -uid 1002 -exec chown -h bob \{} +
        4. Move group staff from 60 to 50
             groupmod -g 50 staff
             find $\{DISKS:?} -xdev -gid 60 -exec chgrp -h staff \{} +

      """
  })
}

test "a missing file or operand ends with 2" with scenarios {
  with_swap(() => {
    write_file("m/merge.txt", "servers a c")
    expect run_command("m") == CommandResult {
      exit_code: 2,
      stderr: "renumber: \"m/c/passwd\": no such file or folder\n",
    }

    expect run_command("").exit_code == 2
    expect run_command("--help").stdout.contains("merge.txt")
  })
}

test "only an account file can be combined" with scenarios {
  result =
    run_with_renames("--combined {each("shadow", "user", "groups", "PASSWD", "pass", "''", "")} m")
  expect result.exit_code == 2 and result.stdout == ""
}

test "a missing group file isn't taken for an empty one" with scenarios {
  a = Files { passwd: [user("ann", 1000, 50)], group: ["staff:x:50:"] }
  b = Files { passwd: [user("bob", 1001, 50)], group: [] }
  with_folder("common group staff", a, b, () => {
    remove_file("m/b/group")
    expect run_command("m")
      == CommandResult { exit_code: 2, stderr: "renumber: \"m/b/group\": no such file or folder\n" }
  })
}
