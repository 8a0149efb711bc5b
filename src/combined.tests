// Runs the real main for the merged server's passwd and group.
import server/scenarios
import ./folders { Files, printed, refused, run_on, run_with_renames, user }

test "the combined passwd has each name once, with its final numbers" with scenarios {
  expect run_with_renames("--combined passwd m") == printed([
    "ann:x:1000:50:Ann Hale:/home/ann:/bin/bash",
    "bob:x:1001:50:Bob:/home/bob:/bin/bash",
    "cy:x:1002:60:Cy:/home/cy:/bin/bash",
    "annb:x:1005:70:Ann Ruiz,Room 4,,:/home/aruiz:/bin/sh",
  ])
}

test "a person's other name keeps its line, and a primary GID follows its group" with scenarios {
  expect run_on(
    "same user a:ann b:asmith\npin group b:lab",
    Files { passwd: [user("ann", 1000, 1500)], group: ["staff:x:1500:"] },
    Files { passwd: [user("asmith", 1007, 1500)], group: ["lab:x:1500:"] },
    "--combined passwd m",
  ) == printed([user("ann", 1000, 1501), user("asmith", 1000, 1500)])
}

test "two groups with one name get no combined file, even a passwd" with scenarios {
  expect run_on(
    "common group staff",
    Files { passwd: [user("ann", 1000, 50)], group: ["staff:x:50:", "lab:x:60:"] },
    Files { passwd: [user("bob", 1001, 50)], group: ["staff:x:50:", "lab:x:61:"] },
    "--combined {each("passwd", "group")} m",
  )
    == refused([
      "a:lab and b:lab are different groups with one name. If they're the same, add "
        + "\"common group lab\" to merge.txt. If not, add \"rename group b:lab NEW\". "
        + "Either line changes the plan, so make a new one and follow it first. "
        + "If you've taken any steps, start from new copies.",
    ])
}

test "the combined group file lists each server's members by their new names" with scenarios {
  expect run_with_renames("--combined group m")
    == printed(["staff:x:50:annb,cy", "sudo:x:27:ann", "lab:x:60:bob", "lab2:x:70:annb,cy"])
}

test "lists are joined, and a dropped line's primary group lists its user" with scenarios {
  instructions = """
    common users ann bob dee
    common groups staff web
    same group a:sudo b:wheel
    same group a:lab b:science
    """

  a = Files {
    passwd: [user("ann", 1000, 50), user("bob", 1001, 50), user("dee", 1002, 50)],
    group: ["staff:x:50:", "sudo:x:27:ann,ldapadmin", "lab:x:60:", "web:x:33:bob,,ann,bob"],
  }

  b = Files {
    passwd: [
      user("dee", 1002, 61),
      user("bob", 1001, 61),
      user("ann", 1000, 61),
      user("eve", 1003, 61),
    ],
    group: ["wheel:x:10:bob", "web:*:48:eve, ann", "science:x:61:bob", "staff:x:50:"],
  }

  expect run_on(instructions, a, b, "--combined group m") == printed([
    "staff:x:50:",
    "sudo:x:27:ann,ldapadmin",
    "lab:x:60:dee,ann",
    "web:x:33:bob,ann,eve",
    "wheel:x:27:bob",
    "science:x:60:bob",
  ])
}

test "namesakes are refused last, users first, in the order of the second server" with scenarios {
  arguments = "--combined {each("passwd", "group")} m"
  a = Files { passwd: [user("ann", 1000, 50), user("bob", 1001, 50)], group: ["lab:x:50:"] }
  b = Files { passwd: [user("bob", 1002, 60), user("ann", 1003, 60)], group: ["lab:x:60:"] }
  result = run_on("", a, b, arguments)
  expect result.exit_code == 1 and result.stdout == ""
  expect result.stderr.lines().map(line => copy line.cut_text(". ").0) == [
    "a:bob and b:bob are different users with one name",
    "a:ann and b:ann are different users with one name",
    "a:lab and b:lab are different groups with one name",
    "renumber: no plan, because of 3 problems",
  ]

  listing = Files { ..a, group: ["lab:x:50:ann"] }
  expect run_on("", listing, b, arguments) == run_on("", listing, b)
}

test "the advice on namesakes says that it changes the plan" with scenarios {
  expect run_on(
    "common group users",
    Files { passwd: [user("ann", 1000, 100), user("bob", 1001, 100)], group: ["users:x:100:"] },
    Files { passwd: [user("ann", 1000, 100), user("carl", 1001, 100)], group: ["users:x:100:"] },
    "--combined passwd m",
  )
    == refused([
      "a:ann and b:ann are different users with one name. If they're the same, add "
        + "\"common user ann\" to merge.txt. If not, add \"rename user b:ann NEW\". "
        + "Either line changes the plan, so make a new one and follow it first. "
        + "If you've taken any steps, start from new copies.",
    ])
}

test "the first server's line gets the second's number, if that saves a move" with scenarios {
  expect run_on(
    "common group staff\ncommon user ann",
    Files { passwd: [user("ann", 1000, 50)], group: ["staff:x:50:"] },
    Files { passwd: [user("bob", 1000, 50), user("ann", 1001, 50)], group: ["staff:x:50:"] },
    "--combined passwd m",
  ) == printed([user("ann", 1001, 50), user("bob", 1000, 50)])
}
