import server/scenarios
import ./folders { Files, planned, run_on, user, usual_advice }
import ./samples { merge_of }

fn report_for(on_a: Str, on_b: Str, instructions: Str) -> Text {
  render(plan.for_merge(merge_of(on_a, on_b, instructions)))
}

test "servers that already agree get their numbers, and no steps" {
  expect report_for("db=5", "web=6", "pin user a:db") == """
    Renumbering plan for a and b
      a: move 0 of 1 user and 0 of 1 group, in 0 steps
      b: move 0 of 1 user and 0 of 1 group, in 0 steps

    Final numbers for users
      UID  a            b
        5  db (pinned)  -
        6  -            web

    Final numbers for groups
      GID  a   b
        5  db  -
        6  -   web

    """
}

test "columns line up by their width on a screen" {
  expect report_for("rené=5 山田=6", "web=7", "").contains("""
      UID  a     b
        5  rené  -
        6  山田  -
        7  -     web
    """)
}

test "two names for one account move in one step" {
  text = report_for("db=5", "x=5 y=5", "same user b:x b:y\nsame group b:x b:y")
  expect text.contains("  999  -   x, y (from 5)\n")
  expect text.contains("""
      1. Move user x, y from 5 to 999
           usermod -u 999 x
           usermod -u 999 -o y
           find $\{DISKS:?} -xdev -uid 5 -exec chown -h x \{} +
      2. Move group x, y from 5 to 999
    """)
}

test "an account with many names doesn't widen everyone else's row" {
  logins = List.filled_by(20, n => "ftp{n}")
  accounts = logins.map(name => "{name}=500").join(" ")
  same = logins.map(name => "a:{name}").join(" ")
  text = report_for("db=5 {accounts}", "web=6", "same user {same}\nsame group {same}")
  expect text.contains("""
    Final numbers for users
      UID  a   b
        5  db  -
        6  -   web
      500  {logins.join(", ")}  -
    """)
}

// `count` people on each server, and on one of them an account with that many names, or with one
// name that long.
fn plan_size(count: Size, server: Str, has_many_names: Bool, id: Int) -> Int {
  names: List<Text> = if has_many_names {
    List.filled_by(count, n => "ftp{n}")
  } else {
    ["x".repeat(count), "y"]
  }

  wide = names.map(name => " {name}={id}").join("")
  same = names.map(name => "{server}:{name}").join(" ")
  accounts = ["a", "b"].map(on => {
    people = List.filled_by(count, n => "{on}{n}={1000 + n}").join(" ")
    if on == server { people + wide } else { people + " db=500" }
  })

  report_for(accounts[0], accounts[1], "same user {same}\nsame group {same}").size
}

test "twice the input makes a plan about twice as long, however wide an account is" {
  (server, has_many_names, id) = (each("a", "b"), each(false, true), each(500, 501))
  expect plan_size(2000, server, has_many_names, id)
    < plan_size(1000, server, has_many_names, id) * 22 / 10
}

test "a group's spare is returned by a step that's numbered after the users'" {
  text = report_for("x=1 y=2", "x=2 y=1", "common users x y\ncommon groups x y")
  expect text.contains("  4. Move group y from 1 to 1000, a spare, until step 6\n")
}

test "a name can't run a command" {
  lines = commands(:user, Step { server: :first, from: 1, to: 2 }, ["$(reboot)"])
  expect lines[0] == "usermod -u 2 '$(reboot)'" and lines[1].contains(" -h '$(reboot)' ")
}

test "warnings come before the numbers" {
  expect report_for("sam=1", "sam=2", "")
    .contains("steps\n\nCheck these first\n  - a:sam and b:sam ")
}

test "nor can an old name or a new one" {
  expect report_for("$(halt)=1", "", "rename group a:$(halt) $(reboot)")
    .contains("\n       groupmod -n '$(reboot)' '$(halt)'\n")
}

test "other lines of merge.txt go by the old names, even if a new one looks like a pinned ID" {
  text = report_for("x=5 y=6", "z=7", "rename user a:x 6\nrename user b:z x\npin users a:6 b:z")
  expect text.contains("""
      UID  a           b
        5  6           -
        6  y (pinned)  -
        7  -           x (pinned)
    """)
}

test "a user who doesn't move has to be stopped too" with scenarios {
  expect run_on(
    "common group users\ncommon users ann bob",
    Files { passwd: [user("ann", 1000, 100), user("bob", 1001, 100)], group: ["users:x:100:"] },
    Files {
      passwd: [user("bob", 1000, 100), user("ann", 1001, 100), user("eve", 1002, 100)],
      group: ["users:x:100:"],
    },
  )
    == planned("""
      Renumbering plan for a and b
        a: move 0 of 2 users and 0 of 1 group, in 0 steps
        b: move 2 of 3 users and 0 of 1 group, in 3 steps

      Final numbers for users
         UID  a    b
        1000  ann  ann (from 1001)
        1001  bob  bob (from 1000)
        1002  -    eve

      Final numbers for groups
        GID  a      b
        100  users  users

      {usual_advice}

      Steps on a
        There are none.

      Steps on b
        1. Move user bob from 1000 to 1003, a spare, until step 3
             usermod -u 1003 bob
             find $\{DISKS:?} -xdev -uid 1000 -exec chown -h bob \{} +
        2. Move user ann from 1001 to 1000
             usermod -u 1000 ann
             find $\{DISKS:?} -xdev -uid 1001 -exec chown -h ann \{} +
        3. Move user bob from 1003 to 1001
             usermod -u 1001 bob
             find $\{DISKS:?} -xdev -uid 1003 -exec chown -h bob \{} +

      """)
}

test "a user with two names is counted twice, and moves in one step" with scenarios {
  expect run_on(
    "common group staff\nsame user b:ftp b:upload",
    Files { passwd: [user("db", 105, 50)], group: ["staff:x:50:"] },
    Files { passwd: [user("ftp", 105, 50), user("upload", 105, 50)], group: ["staff:x:50:"] },
  )
    == planned("""
      Renumbering plan for a and b
        a: move 0 of 1 user and 0 of 1 group, in 0 steps
        b: move 2 of 2 users and 0 of 1 group, in 1 step

      Final numbers for users
        UID  a   b
        105  db  -
        999  -   ftp, upload (from 105)

      Final numbers for groups
        GID  a      b
         50  staff  staff

      {usual_advice}

      Steps on a
        There are none.

      Steps on b
        1. Move user ftp, upload from 105 to 999
             usermod -u 999 ftp
             usermod -u 999 -o upload
             find $\{DISKS:?} -xdev -uid 105 -exec chown -h ftp \{} +

      """)
}
