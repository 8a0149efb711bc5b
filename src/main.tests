// These tests run the real main, and the real C code, on a simulated machine.
import server/scenarios { CommandResult, run_command, write_file }
import ./folders { refused, run_with_renames, with_swap }

test "a swap is planned through a spare" with scenarios {
  with_swap(() => {
    result = run_command("m")
    expect result.exit_code == 0 and result.stderr == ""
    expect result.stdout.starts_with("""
      Renumbering plan for a and b
        a: move 0 of 2 users and 0 of 1 group, in 0 steps
        b: move 2 of 2 users and 1 of 1 group, in 4 steps

      Final numbers for users
         UID  a    b
        1000  ann  ann (from 1001)
        1001  bob  bob (from 1000)

      Final numbers for groups
        GID  a      b
         50  staff  staff (from 60)

      How to follow this plan
      """)

    expect result.stdout.cut_text("Steps on a\n").1 == """
        There are none.

      Steps on b
        1. Move user bob from 1000 to 1002, a spare, until step 3
             usermod -u 1002 bob
             find $\{DISKS:?} -xdev -uid 1000 -exec chown -h bob \{} +
        2. Move user ann from 1001 to 1000
             usermod -u 1000 ann
             find $\{DISKS:?} -xdev -uid 1001 -exec chown -h ann \{} +
        3. Move user bob from 1002 to 1001
             usermod -u 1001 bob
             find $\{DISKS:?} -xdev -uid 1002 -exec chown -h bob \{} +
        4. Move group staff from 60 to 50
             groupmod -g 50 staff
             find $\{DISKS:?} -xdev -gid 60 -exec chgrp -h staff \{} +

      """
  })
}

test "conflicting pins, or a mistyped name, give no plan" with scenarios {
  with_swap(() => {
    write_file("m/merge.txt", "servers a b\ncommon user ann\npin users a:ann b:ann")
    expect run_command("m") == refused([
      "conflicting pins: a:ann stays at UID 1000 (merge.txt:3) and b:ann stays at UID 1001 "
        + "(merge.txt:3), but merge.txt makes them one person, with one number. "
        + "Remove a pin, or keep them separate.",
    ])

    write_file("m/merge.txt", "servers a b\npin group b:staf")
    expect run_command("m") == refused(["merge.txt:2: b has no group staf"])
  })
}

test "a pinned ID stays, even if another account has that number for its name" with scenarios {
  with_swap(() => {
    write_file("m/merge.txt", "servers a b\npin user b:1000")
    write_file("m/b/passwd", "db:x:1000:60::/:\n1000:x:2000:60::/:\n")
    write_file("m/b/group", "staff:x:60:\n")
    result = run_command("m")
    expect result.exit_code == 0 and result.stdout.contains("  b: move 0 of 2 users ")
  })
}

test "a name that one server lacks doesn't join the stranger who has it for an ID" with scenarios {
  with_swap(() => {
    write_file("m/merge.txt", "servers a b\ncommon user 4711")
    write_file("m/a/passwd", "4711:x:1000:50::/:\n")
    write_file("m/b/passwd", "eve:x:4711:60::/:\n")
    result = run_command("m")
    expect result.exit_code == 1 and result.stdout == ""
    expect result.stderr.starts_with("merge.txt:2: b has no user ")
  })
}

test "bad lines in all the files are reported together" with scenarios {
  with_swap(() => {
    write_file("m/a/passwd", "ann:x:1000:50::/:\nbob:x:1OO1:50::/:\n")
    write_file("m/b/group", "staff:x:60\n\x1b[31m:x:1:\n")
    expect run_command("m") == refused([
      "a/passwd:2: the UID \"1OO1\" isn't a number from 0 to 4294967294",
      "b/group:1: expected 4 fields between colons, but found 3",
      "b/group:2: \"\u{fffd}[31m\" isn't a usable name",
    ])
  })
}

test "one bad line in any of the four files is enough to stop the run" with scenarios {
  (server, file, good, fields) = each(
    ("a", "passwd", "ann:x:1000:50::/:\nbob:x:1001:50::/:", 7),
    ("a", "group", "staff:x:50:\n", 4),
    ("b", "passwd", "ann:x:1000:60::/:\nbob:x:1001:60::/:", 7),
    ("b", "group", "staff:x:60:\n", 4),
  )
  with_swap(() => {
    write_file("m/{server}/{file}", good)
    expect run_command("m").exit_code == 0

    write_file("m/{server}/{file}", "{good}\neve")
    expect run_command("m")
      == refused(["{server}/{file}:3: expected {fields} fields between colons, but found 1"])
  })
}

test "an account or a pin can't hide behind a comment and a carriage return" with scenarios {
  (file, text) = each(
    ("b/passwd", "# People\rbob:x:1000:60::/:\rann:x:1001:60::/:\r"),
    ("b/group", "# Teams\rops:x:50:\nstaff:x:60:\n"),
    ("merge.txt", "# Keep this\rpin user b:bob\nservers a b\n"),
  )
  with_swap(() => {
    write_file("m/merge.txt", "servers a b\n")
    write_file("m/{file}", text)
    expect run_command("m") == refused(["{file}:1: the line has a carriage return in it"])
  })
}

test "a primary group has to be in the same server's group file" with scenarios {
  with_swap(() => {
    write_file("m/b/passwd", "bob:x:1000:60::/:\nann:x:1001:50::/:\n")
    expect run_command("m") == refused(["b/passwd:2: ann's primary group, 50, isn't in b/group"])
  })
}

test "a merge.txt that isn't UTF-8 isn't guessed at" with scenarios {
  with_swap(() => {
    write_file("m/merge.txt", concat(["servers a b\npin user a:ren", [0xe9]]))
    result = run_command("m")
    expect result.exit_code == 2 and result.stdout == "" and result.stderr.contains("UTF-8")
  })
}

test "a missing file or operand ends with 2" with scenarios {
  with_swap(() => {
    write_file("m/merge.txt", "servers a c")
    expect run_command("m") == CommandResult {
      exit_code: 2,
      stderr: "renumber: \"m/c/passwd\": no such file or folder\n",
    }

    expect run_command("").exit_code == 2
    expect run_command("--help").stdout.contains("merge.txt")
  })
}

test "only an account file can be combined" with scenarios {
  result =
    run_with_renames("--combined {each("shadow", "user", "groups", "PASSWD", "pass", "''", "")} m")
  expect result.exit_code == 2 and result.stdout == ""
}
