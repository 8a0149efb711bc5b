// These tests run the real main, and the real C code, on a simulated machine.
import server/scenarios { CommandResult, run_command, write_file }

// Ann and Bob have each other's numbers on b.
fn with_servers(scene: fn()) {
  scenarios.run(
    main,
    autostart: false,
    files: [
      ("in/merge.txt", "servers a b\ncommon users ann bob\ncommon group staff\n"),
      ("in/a/passwd", "ann:x:1000:50::/:\nbob:x:1001:50::/:\n"),
      ("in/a/group", "staff:x:50:\n"),
      ("in/b/passwd", "bob:x:1000:60::/:\nann:x:1001:60::/:\n"),
      ("in/b/group", "staff:x:60:ann\n"),
    ],
    scene,
  )
}

fn refused(lines: [Str]) -> CommandResult {
  CommandResult { exit_code: 1, stderr: lines.join("\n") + "\n" }
}

test "a folder of good files is accepted" with scenarios {
  with_servers(() => {
    expect run_command("in")
      == CommandResult { stdout: "a has 2 users and 1 group.\nb has 2 users and 1 group.\n" }
  })
}

test "bad lines in all the files are reported together" with scenarios {
  with_servers(() => {
    write_file("in/a/passwd", "ann:x:1000:50::/:\nbob:x:1OO1:50::/:\n")
    write_file("in/b/group", "staff:x:60\n\x1b[31m:x:1:\n")
    expect run_command("in") == refused([
      "a/passwd:2: the UID \"1OO1\" isn't a number from 0 to 4294967294",
      "b/group:1: expected 4 fields between colons, but found 3",
      "b/group:2: \"\u{fffd}[31m\" isn't a usable name",
      "renumber: no plan, because of 3 problems",
    ])
  })
}

test "a primary group has to be in the same server's group file" with scenarios {
  with_servers(() => {
    write_file("in/b/passwd", "bob:x:1000:60::/:\nann:x:1001:50::/:\n")
    expect run_command("in") == refused([
      "b/passwd:2: ann's primary group, 50, isn't in b/group",
      "renumber: no plan, because of 1 problem",
    ])
  })
}

test "a missing file or operand ends with 2" with scenarios {
  with_servers(() => {
    write_file("in/merge.txt", "servers a c")
    expect run_command("in") == CommandResult {
      exit_code: 2,
      stderr: "renumber: \"in/c/passwd\": no such file or folder\n",
    }

    expect run_command("").exit_code == 2
    expect run_command("--help").stdout.contains("merge.txt")
  })
}
