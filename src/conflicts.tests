import server/scenarios { run_command, write_file }
import ./folders { Files, refused, run_on, user, with_swap }
import ./merge { Merge }
import ./plan
import ./samples { merge_of }

fn roster_of(merge: Merge, kind: Kind) -> Roster {
  var reasons = List<Text>()
  roster = Roster.new(merge, kind, edit reasons)
  expect reasons.is_empty()
  roster
}

fn explained(kind: Kind, on_a: Str, on_b: Str, instructions: Str) -> Text {
  merge = merge_of(on_a, on_b, instructions)
  explain(merge.machines, roster_of(merge, kind)).join("\n")
}

test "two people pinned at one number" {
  expect explained(:user, "db=5", "web=5", "pin user a:db\npin user b:web")
    == "conflicting pins: a:db stays at UID 5 (merge.txt:2) and b:web stays at UID 5 (merge.txt:3), "
      + "but only one person can have that number. "
      + "If they're the same, add \"same user a:db b:web\" to merge.txt. If not, remove a pin."
}

test "one group pinned at two numbers" {
  expect explained(:group, "db=5", "db=6", "common group db\npin group a:db b:db")
    == "conflicting pins: a:db stays at GID 5 (merge.txt:3) and b:db stays at GID 6 (merge.txt:3), "
      + "but merge.txt makes them one group, with one number. Remove a pin, or keep them separate."
}

test "root isn't moved for want of a line in merge.txt" {
  expect explained(:user, "root=0", "root=0", "common user root") == ""
  expect explained(:user, "root=0", "root=0", each("", "pin user a:root"))
    == "conflicting pins: a:root stays at UID 0 (always pinned) and b:root stays at UID 0 (always pinned), "
      + "but only one person can have that number. "
      + "If they're the same, add \"same user a:root b:root\" to merge.txt."
}

test "a pinned account can't stay on a reserved number, or leave it" {
  pin = "pin group b:{each("db", "5")}"
  expect explained(:group, "web=6", "db=5", "{pin}\nreserve users 5\nreserve groups 1-4 6") == ""
  expect explained(:group, "web=6", "db=5", "{pin}\nreserve groups {each("5", "1-5", "5-9")}")
    == "conflicting pin: b:db stays at GID 5 (merge.txt:2), but that number is reserved. "
      + "Remove the pin, or leave 5 out of merge.txt's reserve lines."
}

test "root's number and nobody's can only be reserved if no account has them" {
  id = each(0, 65_534)
  expect explained(:user, "ann=1000", "", "reserve users 0-99999") == ""
  expect explained(:user, "x={id}", "", "reserve users 0-99999")
    == "conflicting pin: a:x stays at UID {id} (always pinned), but that number is reserved. "
      + "Leave {id} out of merge.txt's reserve lines."
}

test "each pin on a reserved number is listed, after the conflicts between pins" {
  problems = explained(:user, "db=5", "web=5", "reserve user 5\npin users b:web a:db")
  expect problems.lines().map(line => copy line.cut_text(" stays").0)
    == ["conflicting pins: a:db", "conflicting pin: a:db", "conflicting pin: b:web"]
}

test "accounts that already share an ID have to be one person" {
  expect explained(:user, "", "ann=1 bob=1", "same user b:ann b:bob") == ""
  expect explained(:user, "", "ann=1 bob=1", "")
    == "b:ann and b:bob already share UID 1. "
      + "If they're the same, add \"same user b:ann b:bob\" to merge.txt. "
      + "If not, separate them by hand first, since no plan can tell their files apart."
}

test "two groups on one server aren't pooled, even by way of the other" {
  expect explained(:group, "dev=1 ops=2", "it=3", "same group a:dev b:it\nsame group a:ops b:it")
    == "merge.txt makes a:dev and a:ops one group, but they have GIDs 1 and 2 on the same server. "
      + "Giving them one number would pool their access for good, so keep them separate."
}

// Every way to number, relate and pin two accounts on each server.
test "there's a conflict exactly if two accounts are at odds, and otherwise a plan" {
  relations = [
    "",
    "same user a:p b:r",
    "same user a:p b:r\nsame user a:q b:s",
    "same user a:p a:q",
    "same user b:r b:s a:q",
  ]
  for numbers in 0..81 {
    (p, q, r, s) = (numbers % 3, numbers / 3 % 3, numbers / 9 % 3, numbers / 27)
    for pins in 0..16 {
      var pin_lines = ""
      for bit, name in ["a:p", "a:q", "b:r", "b:s"] {
        if ((pins >> bit) & 1) == 1 { pin_lines.add("pin user {name}\n") }
      }

      for relation in relations {
        merge = merge_of("p={p} q={q}", "r={r} s={s}", pin_lines + relation)
        roster = roster_of(merge, :user)
        is_impossible = roster.accounts.any(x => roster.accounts.any(y => {
          (x.server == y.server or (x.is_pinned and y.is_pinned))
            and (x.id == y.id) != (x.owner == y.owner)
        }))

        expect explain(merge.machines, roster).is_empty() != is_impossible
        if not is_impossible {
          expect plan.make(roster.accounts, roster.reserved) is not none
        }
      }
    }
  }
}

test "conflicting pins, or a mistyped name, give no plan" with scenarios {
  with_swap(() => {
    write_file("m/merge.txt", "servers a b\ncommon user ann\npin users a:ann b:ann")
    expect run_command("m") == refused([
      "conflicting pins: a:ann stays at UID 1000 (merge.txt:3) and b:ann stays at UID 1001 "
        + "(merge.txt:3), but merge.txt makes them one person, with one number. "
        + "Remove a pin, or keep them separate.",
    ])

    write_file("m/merge.txt", "servers a b\npin group b:staf")
    expect run_command("m") == refused(["merge.txt:2: b has no group staf"])
  })
}

test "a pin by name and a pin by ID can't hold one number for two people" with scenarios {
  expect run_on(
    "common group staff\npin user a:db\npin user b:105",
    Files { passwd: [user("db", 105, 50)], group: ["staff:x:50:"] },
    Files { passwd: [user("web", 105, 50)], group: ["staff:x:50:"] },
  )
    == refused([
      "conflicting pins: a:db stays at UID 105 (merge.txt:3) and b:web stays at UID 105 "
        + "(merge.txt:4), but only one person can have that number. If they're the same, add "
        + "\"same user a:db b:web\" to merge.txt. If not, remove a pin.",
    ])
}
