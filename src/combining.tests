// Runs the real main on servers whose files would change someone's groups once they're combined.
import server/scenarios { CommandResult }
import ./folders { Files, planned, printed, refused, run_on, user, usual_advice }

// Each server has its own Ann and its own lab, and Cy has another login on b.
fn run_with_renames(arguments: Str) -> CommandResult {
  instructions = """
    rename group b:lab lab2
    rename user b:ann annb
    rename user b:cyrus cy
    common group staff
    common user bob
    same user a:cy b:cyrus
    """

  a = Files {
    passwd: [
      "ann:x:1000:50:Ann Hale:/home/ann:/bin/bash",
      "bob:x:1001:50:Bob:/home/bob:/bin/bash",
      "cy:x:1002:60:Cy:/home/cy:/bin/bash",
    ],
    group: ["staff:x:50:", "sudo:x:27:ann", "lab:x:60:bob"],
  }

  b = Files {
    passwd: [
      "# People",
      "cyrus:x:1001:50:Cyrus:/home/cyrus:/bin/sh",
      "bob:x:1002:50:Robert:/srv/bob:/bin/zsh",
      "",
      "ann:x:1005:70:Ann Ruiz,Room 4,,:/home/aruiz:/bin/sh",
    ],
    group: ["staff:x:50:ann", "lab:x:70:ann,cyrus"],
  }

  run_on(instructions, a, b, arguments)
}

test "renames are the first steps, and the rest of the plan has the new names" with scenarios {
  expect run_with_renames("m") == planned("""
    Renumbering plan for a and b
      a: move 0 of 3 users and 0 of 3 groups, in 0 steps
      b: move 2 of 3 users and 0 of 2 groups, and rename 3, in 6 steps

    Check these first
      - a:cy and b:cy have different primary groups, a:lab and b:staff. A combined passwd can keep only one.

    Final numbers for users
       UID  a    b
      1000  ann  -
      1001  bob  bob (from 1002)
      1002  cy   cy (from 1001)
      1005  -    annb

    Final numbers for groups
      GID  a      b
       27  sudo   -
       50  staff  staff
       60  lab    -
       70  -      lab2

    {usual_advice}
      - A rename leaves home folders, crontabs and sudoers to you.

    Steps on a
      There are none.

    Steps on b
      1. Rename user cyrus to cy
           usermod -l cy cyrus
      2. Rename user ann to annb
           usermod -l annb ann
      3. Rename group lab to lab2
           groupmod -n lab2 lab
      4. Move user cy from 1001 to 1006, a spare, until step 6
           usermod -u 1006 cy
           find $\{DISKS:?} -xdev -uid 1001 -exec chown -h cy \{} +
      5. Move user bob from 1002 to 1001
           usermod -u 1001 bob
           find $\{DISKS:?} -xdev -uid 1002 -exec chown -h bob \{} +
      6. Move user cy from 1006 to 1002
           usermod -u 1002 cy
           find $\{DISKS:?} -xdev -uid 1006 -exec chown -h cy \{} +

    """)
}

test "a pinned account can be renamed, in a plan with no moves" with scenarios {
  expect run_on(
    "common group staff\nrename user a:ann anna\npin user a:ann",
    Files { passwd: [user("ann", 1000, 50)], group: ["staff:x:50:", "sudo:x:27:ann"] },
    Files { passwd: [user("ann", 1001, 50)], group: ["staff:x:50:"] },
  )
    == planned("""
      Renumbering plan for a and b
        a: move 0 of 1 user and 0 of 2 groups, and rename 1, in 1 step
        b: move 0 of 1 user and 0 of 1 group, in 0 steps

      Final numbers for users
         UID  a              b
        1000  anna (pinned)  -
        1001  -              ann

      Final numbers for groups
        GID  a      b
         27  sudo   -
         50  staff  staff

      {usual_advice}
        - A rename leaves home folders, crontabs and sudoers to you.

      Steps on a
        1. Rename user ann to anna
             usermod -l anna ann

      Steps on b
        There are none.

      """)
}

fn spaced(line: Int) -> Text {
  "merge.txt:3: can't rename b:ann to annb: b/group:{line} has a space before that name, "
    + "so usermod would miss it. Take the space out, on b and in this copy."
}

test "a user isn't renamed if a space would hide them from usermod" with scenarios {
  members = each("bob, ann", "bob, ann, ", " ann", "ann,  ann")
  expect run_on(
    "common group staff\nrename user b:ann annb",
    Files { passwd: [user("ann", 1000, 50)], group: ["staff:x:50:"] },
    Files {
      passwd: [user("bob", 1001, 50), user("ann", 1002, 50)],
      group: ["staff:x:50:", "lab:x:60:{members}"],
    },
    each("m", "--combined group m"),
  ) == refused([spaced(2)])
}

test "only the first line with a space before the name is given" with scenarios {
  expect run_on(
    "common group staff\nrename user b:ann annb",
    Files { passwd: [], group: ["staff:x:50:"] },
    Files {
      passwd: [user("ann", 1002, 50)],
      group: ["staff:x:50:ann, annie", "# bob, ann", "lab:x:60: ann", "web:x:70: ann"],
    },
  ) == refused([spaced(3)])
}

test "a space doesn't matter on the other server, before another name, or to a group"
    with scenarios {
  result = run_on(
    "rename user b:ann annb\nrename group b:bob crew",
    Files { passwd: [user("ann", 1000, 50)], group: ["staff:x:50: ann"] },
    Files { passwd: [user("ann", 1001, 60), user("bob", 1002, 60)], group: ["bob:x:60:ann, bob"] },
  )

  expect result.exit_code == 0 and result.stdout.contains(" usermod -l annb ann\n")
  expect result.stderr == ""
}

test "the combined passwd has each name once, with its final numbers" with scenarios {
  expect run_with_renames("--combined passwd m") == printed([
    "ann:x:1000:50:Ann Hale:/home/ann:/bin/bash",
    "bob:x:1001:50:Bob:/home/bob:/bin/bash",
    "cy:x:1002:60:Cy:/home/cy:/bin/bash",
    "annb:x:1005:70:Ann Ruiz,Room 4,,:/home/aruiz:/bin/sh",
  ])
}

test "a person's other name keeps its line, and a primary GID follows its group" with scenarios {
  expect run_on(
    "same user a:ann b:asmith\npin group b:lab",
    Files { passwd: [user("ann", 1000, 1500)], group: ["staff:x:1500:"] },
    Files { passwd: [user("asmith", 1007, 1500)], group: ["lab:x:1500:"] },
    "--combined passwd m",
  ) == printed([user("ann", 1000, 1501), user("asmith", 1000, 1500)])
}

test "two groups with one name get no combined file, even a passwd" with scenarios {
  expect run_on(
    "common group staff",
    Files { passwd: [user("ann", 1000, 50)], group: ["staff:x:50:", "lab:x:60:"] },
    Files { passwd: [user("bob", 1001, 50)], group: ["staff:x:50:", "lab:x:61:"] },
    "--combined {each("passwd", "group")} m",
  )
    == refused([
      "a:lab and b:lab are different groups with one name. If they're the same, add "
        + "\"common group lab\" to merge.txt. If not, add \"rename group b:lab NEW\". "
        + "Either line changes the plan, so make a new one and follow it first. "
        + "If you've taken any steps, start from new copies.",
    ])
}

test "only an account file can be combined" with scenarios {
  result =
    run_with_renames("--combined {each("shadow", "user", "groups", "PASSWD", "pass", "''", "")} m")
  expect result.exit_code == 2 and result.stdout == ""
}

test "the combined group file lists each server's members by their new names" with scenarios {
  expect run_with_renames("--combined group m")
    == printed(["staff:x:50:annb,cy", "sudo:x:27:ann", "lab:x:60:bob", "lab2:x:70:annb,cy"])
}

test "lists are joined, and a dropped line's primary group lists its user" with scenarios {
  instructions = """
    common users ann bob dee
    common groups staff web
    same group a:sudo b:wheel
    same group a:lab b:science
    """

  a = Files {
    passwd: [user("ann", 1000, 50), user("bob", 1001, 50), user("dee", 1002, 50)],
    group: ["staff:x:50:", "sudo:x:27:ann,ldapadmin", "lab:x:60:", "web:x:33:bob,,ann,bob"],
  }

  b = Files {
    passwd: [
      user("dee", 1002, 61),
      user("bob", 1001, 61),
      user("ann", 1000, 61),
      user("eve", 1003, 61),
    ],
    group: ["wheel:x:10:bob", "web:*:48:eve, ann", "science:x:61:bob", "staff:x:50:"],
  }

  expect run_on(instructions, a, b, "--combined group m") == printed([
    "staff:x:50:",
    "sudo:x:27:ann,ldapadmin",
    "lab:x:60:dee,ann",
    "web:x:33:bob,ann,eve",
    "wheel:x:27:bob",
    "science:x:60:bob",
  ])
}

test "namesakes are refused last, users first, in the order of the second server" with scenarios {
  arguments = "--combined {each("passwd", "group")} m"
  a = Files { passwd: [user("ann", 1000, 50), user("bob", 1001, 50)], group: ["lab:x:50:"] }
  b = Files { passwd: [user("bob", 1002, 60), user("ann", 1003, 60)], group: ["lab:x:60:"] }
  result = run_on("", a, b, arguments)
  expect result.exit_code == 1 and result.stdout == ""
  expect result.stderr.lines().map(line => copy line.cut_text(". ").0) == [
    "a:bob and b:bob are different users with one name",
    "a:ann and b:ann are different users with one name",
    "a:lab and b:lab are different groups with one name",
    "renumber: no plan, because of 3 problems",
  ]

  listing = Files { ..a, group: ["lab:x:50:ann"] }
  expect run_on("", listing, b, arguments) == run_on("", listing, b)
}
