// Runs the real main on folders that can't be loaded.
import server/scenarios { run_command, write_file }
import ./folders { Files, refused, run_on, user, with_swap }

test "bad lines in all the files are reported together" with scenarios {
  with_swap(() => {
    write_file("m/a/passwd", "ann:x:1000:50::/:\nbob:x:1OO1:50::/:\n")
    write_file("m/b/group", "staff:x:60\n\x1b[31m:x:1:\n")
    expect run_command("m") == refused([
      "a/passwd:2: the UID \"1OO1\" isn't a number from 0 to 4294967294",
      "b/group:1: expected 4 fields between colons, but found 3",
      "b/group:2: \"\u{fffd}[31m\" isn't a usable name",
    ])
  })
}

test "one bad line in any of the four files is enough to stop the run" with scenarios {
  (server, file, good, fields) = each(
    ("a", "passwd", "ann:x:1000:50::/:\nbob:x:1001:50::/:", 7),
    ("a", "group", "staff:x:50:\n", 4),
    ("b", "passwd", "ann:x:1000:60::/:\nbob:x:1001:60::/:", 7),
    ("b", "group", "staff:x:60:\n", 4),
  )
  with_swap(() => {
    write_file("m/{server}/{file}", good)
    expect run_command("m").exit_code == 0

    write_file("m/{server}/{file}", "{good}\neve")
    expect run_command("m")
      == refused(["{server}/{file}:3: expected {fields} fields between colons, but found 1"])
  })
}

test "an account or a pin can't hide behind a comment and a carriage return" with scenarios {
  (file, text) = each(
    ("b/passwd", "# People\rbob:x:1000:60::/:\rann:x:1001:60::/:\r"),
    ("b/group", "# Teams\rops:x:50:\nstaff:x:60:\n"),
    ("merge.txt", "# Keep this\rpin user b:bob\nservers a b\n"),
  )
  with_swap(() => {
    write_file("m/merge.txt", "servers a b\n")
    write_file("m/{file}", text)
    expect run_command("m") == refused(["{file}:1: the line has a carriage return in it"])
  })
}

test "a primary group has to be in the same server's group file" with scenarios {
  with_swap(() => {
    write_file("m/b/passwd", "bob:x:1000:60::/:\nann:x:1001:50::/:\n")
    expect run_command("m") == refused(["b/passwd:2: ann's primary group, 50, isn't in b/group"])
  })
}

test "a merge.txt that isn't UTF-8 isn't guessed at" with scenarios {
  with_swap(() => {
    write_file("m/merge.txt", concat(["servers a b\npin user a:ren", [0xe9]]))
    result = run_command("m")
    expect result.exit_code == 2 and result.stdout == "" and result.stderr.contains("UTF-8")
  })
}

test "a primary group that only the other server has is refused" with scenarios {
  expect run_on(
    "common group staff",
    Files { passwd: [user("ann", 1000, 50)], group: ["staff:x:50:", "lab:x:60:"] },
    Files { passwd: [user("bob", 1001, 60)], group: ["staff:x:50:"] },
  ) == refused(["b/passwd:1: bob's primary group, 60, isn't in b/group"])
}
