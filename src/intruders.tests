// Runs the real main on member lists that could let someone in once the files are combined.
import server/scenarios
import ./folders { Files, planned, refused, run_on, user }

const unlist_or_join = "Take the name off that list, or first make them a member of this group, "
  + "or of one that merge.txt makes the same."

test "a leftover name can't let in a user of the other server" with scenarios {
  expect run_on(
    "common groups staff",
    Files { passwd: [user("ann", 1000, 50)], group: ["staff:x:50:", "sudo:x:27:ann,eve"] },
    Files { passwd: [user("eve", 1001, 50)], group: ["staff:x:50:"] },
  ) == refused(["a/group:2: sudo lists eve, which would let b:eve in. {unlist_or_join}"])
}

test "a member's name can't let in a stranger who has it too" with scenarios {
  a = Files { passwd: [user("ann", 1000, 50)], group: ["staff:x:50:", "sudo:x:27:ann"] }
  b = Files { passwd: [user("ann", 1001, 50)], group: ["staff:x:50:"] }
  expect run_on("common groups staff", a, b) == refused([
    "a/group:2: sudo lists ann, which would let b:ann in. "
      + "If a:ann is the same person, add \"common user ann\" to merge.txt. If not, rename one.",
  ])

  expect run_on("common groups staff\ncommon user ann", a, b).exit_code == 0
}

test "a name that's only listed on the wrong server isn't a membership" with scenarios {
  expect run_on(
    "common groups staff\nsame user a:ann b:asmith",
    Files { passwd: [user("ann", 1000, 50)], group: ["staff:x:50:"] },
    Files {
      passwd: [user("asmith", 1000, 50)],
      group: ["staff:x:50:", "# admins", "wheel:x:10:ann"],
    },
  ) == refused(["b/group:3: wheel lists ann, which would let a:ann in. {unlist_or_join}"])
}

test "a new name can't let its user into a group on either server" with scenarios {
  instructions = "common group staff\nrename user b:ann eve"
  expect run_on(
    instructions,
    Files { passwd: [user("ann", 1000, 50)], group: ["staff:x:50:"] },
    Files { passwd: [user("ann", 1001, 50)], group: ["staff:x:50:", "wheel:x:10:eve"] },
  )
    == refused([
      "merge.txt:3: can't rename b:ann to eve: "
        + "a member list in b/group already has eve, so they'd join that group",
    ])

  expect run_on(
    instructions,
    Files { passwd: [user("ann", 1000, 50)], group: ["staff:x:50:", "sudo:x:27:ann,eve"] },
    Files { passwd: [user("ann", 1001, 50)], group: ["staff:x:50:"] },
  ) == refused(["a/group:2: sudo lists eve, which would let b:eve in. {unlist_or_join}"])
}

test "each line has one problem for each name, in the order of the files" with scenarios {
  expect run_on(
    "common groups staff\nsame group a:sudo a:admin",
    Files {
      passwd: [user("ann", 1000, 50)],
      group: ["staff:x:50:", "sudo:x:27:zoe,eve,zoe", "admin:x:27:eve"],
    },
    Files {
      passwd: [user("eve", 1001, 50), user("zoe", 1002, 50)],
      group: ["lab:x:60:ann,ann", "staff:x:50:"],
    },
  )
    == refused([
      "a/group:2: sudo lists zoe, which would let b:zoe in. {unlist_or_join}",
      "a/group:2: sudo lists eve, which would let b:eve in. {unlist_or_join}",
      "a/group:3: admin lists eve, which would let b:eve in. {unlist_or_join}",
      "b/group:1: lab lists ann, which would let a:ann in. {unlist_or_join}",
    ])
}

test "member lists wait until there's no conflict" with scenarios {
  expect run_on(
    "pin groups a:sudo b:lab",
    Files { passwd: [], group: ["sudo:x:27:eve"] },
    Files { passwd: [user("eve", 1001, 27)], group: ["lab:x:27:"] },
  )
    == refused([
      "conflicting pins: a:sudo stays at GID 27 (merge.txt:2) and b:lab stays at GID 27 "
        + "(merge.txt:2), but only one group can have that number. If they're the same, add "
        + "\"same group a:sudo b:lab\" to merge.txt. If not, remove a pin.",
    ])
}

test "a name that lets in nobody new only gets a warning" with scenarios {
  expect run_on(
    "common groups staff\nsame user a:ann b:asmith",
    Files {
      passwd: [user("ann", 1000, 50)],
      group: ["staff:x:50:eve", "sudo:x:27:ann,asmith,zed"],
    },
    Files { passwd: [user("asmith", 1000, 50), user("eve", 1001, 50)], group: ["staff:x:50:"] },
  )
    == planned("""
      Renumbering plan for a and b
        a: move 0 of 1 user and 0 of 2 groups, in 0 steps
        b: move 0 of 2 users and 0 of 1 group, in 0 steps

      Check these first
        - a/group:1: staff lists eve, who has no account there. Anyone who comes with that name will be a member.
        - a/group:2: sudo lists asmith, who has no account there. Anyone who comes with that name will be a member.
        - a/group:2: sudo lists zed, who has no account there. Anyone who comes with that name will be a member.

      Final numbers for users
         UID  a    b
        1000  ann  asmith
        1001  -    eve

      Final numbers for groups
        GID  a      b
         27  sudo   -
         50  staff  staff

      """)
}

test "namesakes who are both in the group only get a warning" with scenarios {
  expect run_on(
    "common groups staff\nsame group a:sudo b:wheel",
    Files { passwd: [user("ann", 1000, 50)], group: ["staff:x:50:", "sudo:x:27:ann"] },
    Files { passwd: [user("ann", 1001, 50)], group: ["staff:x:50:", "wheel:x:27:ann"] },
  )
    == planned("""
      Renumbering plan for a and b
        a: move 0 of 1 user and 0 of 2 groups, in 0 steps
        b: move 0 of 1 user and 0 of 2 groups, in 0 steps

      Check these first
        - a:ann and b:ann are planned as different users. Rename one, or add "common user ann" to merge.txt.

      Final numbers for users
         UID  a    b
        1000  ann  -
        1001  -    ann

      Final numbers for groups
        GID  a      b
         27  sudo   wheel
         50  staff  staff

      """)
}
