import server/scenarios { CommandResult }
import ./folders { Files, every_output, planned, printed, refused, run_on, user, usual_advice }
import ./samples { merge_of }

test "lines add up, and users' numbers are separate from groups'" {
  merge = merge_of("", "", "reserve users 7 1-4\nreserve group 5\nreserve user 2-3 9")
  ids = List.filled_by(11, id => Id(id))
  users = Reserved.asked_in(merge, :user)
  groups = Reserved.asked_in(merge, :group)
  expect ids.filter(id => users.range_with(id) is not none) == [1, 2, 3, 4, 7, 9]
  expect ids.filter(id => groups.range_with(id) is not none) == [5]
}

test "a number is reserved just if some range has it" (ends: List<(u8, u8)>) {
  asked = ends.map(((a, b)) => IdRange { low: Id(min(a, b)), high: Id(max(a, b)) })
  reserved = Reserved.new(asked)
  for id in 0..=256 {
    expect (reserved.range_with(Id(id)) is not none)
      == asked.any(range => range.low <= id <= range.high)
  }
}

test "a new UID passes over reserved ones, and a new GID doesn't" with scenarios {
  expect run_on(
    "reserve users 1001-1999 2000\nreserve user 1500-1600",
    Files { passwd: [user("ann", 1000, 1000)], group: ["ann:x:1000:"] },
    Files { passwd: [user("bob", 1000, 1000)], group: ["bob:x:1000:"] },
  )
    == planned("""
      Renumbering plan for a and b
        a: move 0 of 1 user and 0 of 1 group, in 0 steps
        b: move 1 of 1 user and 1 of 1 group, in 2 steps

      Final numbers for users
         UID  a    b
        1000  ann  -
        2001  -    bob (from 1000)

      Final numbers for groups
         GID  a    b
        1000  ann  -
        1001  -    bob (from 1000)

      {usual_advice}

      Steps on a
        There are none.

      Steps on b
        1. Move user bob from 1000 to 2001
             usermod -u 2001 bob
             find $\{DISKS:?} -xdev -uid 1000 -exec chown -h bob \{} +
        2. Move group bob from 1000 to 1001
             groupmod -g 1001 bob
             find $\{DISKS:?} -xdev -gid 1000 -exec chgrp -h bob \{} +

      """)
}

// Ann and Bob have each other's numbers on b.
fn run_on_swap(reserve: Str, arguments: Str = "m") -> CommandResult {
  run_on(
    "common users ann bob\ncommon group staff\n{reserve}",
    Files { passwd: [user("ann", 1000, 50), user("bob", 1001, 50)], group: ["staff:x:50:"] },
    Files { passwd: [user("bob", 1000, 50), user("ann", 1001, 50)], group: ["staff:x:50:"] },
    arguments,
  )
}

test "a spare passes over reserved numbers, but doesn't follow the highest of them" with scenarios {
  expect run_on_swap("reserve users 50000-59999 1003-1009 1002-1002") == planned("""
    Renumbering plan for a and b
      a: move 0 of 2 users and 0 of 1 group, in 0 steps
      b: move 2 of 2 users and 0 of 1 group, in 3 steps

    Final numbers for users
       UID  a    b
      1000  ann  ann (from 1001)
      1001  bob  bob (from 1000)

    Final numbers for groups
      GID  a      b
       50  staff  staff

    {usual_advice}

    Steps on a
      There are none.

    Steps on b
      1. Move user bob from 1000 to 1010, a spare, until step 3
           usermod -u 1010 bob
           find $\{DISKS:?} -xdev -uid 1000 -exec chown -h bob \{} +
      2. Move user ann from 1001 to 1000
           usermod -u 1000 ann
           find $\{DISKS:?} -xdev -uid 1001 -exec chown -h ann \{} +
      3. Move user bob from 1010 to 1001
           usermod -u 1001 bob
           find $\{DISKS:?} -xdev -uid 1010 -exec chown -h bob \{} +

    """)
}

test "a swap with no spare left gets no plan, and no combined file" with scenarios {
  arguments = each(every_output)
  expect run_on_swap("reserve users 1002-4294967294", arguments) == refused(["no free UID"])
}

test "the last number can be given out, if no spare is needed" with scenarios {
  expect run_on(
    "common group staff\nreserve users 1001-4294967293\nreserve groups 100-4294967294",
    Files { passwd: [user("ann", 1000, 50)], group: ["staff:x:50:"] },
    Files { passwd: [user("bob", 1000, 50)], group: ["staff:x:50:"] },
    "--combined passwd m",
  ) == printed([user("ann", 1000, 50), user("bob", 4_294_967_294, 50)])
}

test "four free numbers are enough for two people" with scenarios {
  expect run_on(
    "common group users\nreserve users 1001-4294967290",
    Files { passwd: [user("ann", 1000, 100)], group: ["users:x:100:"] },
    Files { passwd: [user("bob", 1000, 100)], group: ["users:x:100:"] },
    "--combined passwd m",
  ) == printed([user("ann", 1000, 100), user("bob", 4_294_967_291, 100)])
}

test "running out is one round, after member lists and before a combined file's namesakes"
    with scenarios {
  (users, groups) = ("reserve users 1001-4294967294", "reserve groups 100-4294967294")
  a = Files { passwd: [user("ann", 1000, 50)], group: ["staff:x:50:"] }
  expect run_on(users, a, a) == refused(["no free UID"])
  expect run_on(groups, a, a) == refused(["no free GID"])
  expect run_on("{groups}\n{users}", a, a, each("m", "--combined passwd m"))
    == refused(["no free UID", "no free GID"])

  listing = Files { ..a, group: ["staff:x:50:ann"] }
  expect run_on(users, listing, a) == run_on("", listing, a)
}

test "a gap below the highest number isn't filled, even if nothing else is left" with scenarios {
  expect run_on(
    "common group staff\nreserve users 1006-4294967294",
    Files { passwd: [user("ann", 1000, 50), user("cy", 1005, 50)], group: ["staff:x:50:"] },
    Files { passwd: [user("bob", 1000, 50)], group: ["staff:x:50:"] },
  ) == refused(["no free UID"])
}

test "accounts are moved off reserved numbers, and the combined passwd follows" with scenarios {
  expect run_on(
    "common user cy\ncommon group staff\nreserve users 5000-5999 7001\nreserve groups 900-999",
    Files { passwd: [user("ann", 1000, 50), user("cy", 5000, 50)], group: ["staff:x:50:"] },
    Files {
      passwd: [user("cy", 5000, 50), user("web", 998, 998)],
      group: ["staff:x:50:", "web:x:998:cy"],
    },
    "--combined passwd m",
  ) == printed([user("ann", 1000, 50), user("cy", 6000, 50), user("web", 998, 899)])
}

test "a system group gets a regular number if its whole range is reserved" with scenarios {
  expect run_on(
    "common group staff\nreserve group 100-1004\nrename user b:bob rob",
    Files { passwd: [user("ann", 1000, 50)], group: ["staff:x:50:", "lab:x:500:ann"] },
    Files {
      passwd: [user("bob", 1001, 50), user("eve", 1002, 50)],
      group: ["staff:x:50:bob, eve"],
    },
    "--combined group m",
  ) == printed(["staff:x:50:rob,eve", "lab:x:1005:ann"])
}

test "a pinned account isn't moved off a reserved number" with scenarios {
  expect run_on_swap("pin user b:ann\nreserve users 1001-1999", each("m", "--combined passwd m"))
    == refused([
      "conflicting pin: b:ann stays at UID 1001 (merge.txt:4), but that number is reserved. "
        + "Remove the pin, or leave 1001 out of merge.txt's reserve lines.",
    ])
}
