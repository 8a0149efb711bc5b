import server/scenarios
import ./folders { Files, refused, run_on, user }
import ./merge { Merge }
import ./plan
import ./samples { merge_of }

fn problems_with(merge: Merge) -> List<Text> {
  _ = plan.for_merge(merge) catch refusal { return refusal.reasons }
  []
}

fn problems(instructions: Str) -> List<Text> {
  problems_with(merge_of("ann=1 cy=2", "ann=3 bob=4", instructions))
}

test "an account can't be renamed twice, even to one name" {
  second = each("x", "y")
  expect problems("rename user b:ann x\nrename group b:ann x\nrename user b:ann {second}") == [
    "merge.txt:2: can't rename b:ann to x: it's renamed more than once",
    "merge.txt:4: can't rename b:ann to {second}: it's renamed more than once",
  ]
}

test "a new name has to be one that the files would accept" {
  kind = each("user", "group")
  name = each("b:x", "x,y", "+x", "-x", ";", "x\{}", "\u{feff}x", "x\0", "\x1b[2J")
  expect problems("rename {kind} b:ann {name}")
    == ["merge.txt:2: can't rename b:ann to {name}: \"{name}\" isn't a usable name"]

  expect problems("rename {kind} b:ann {each("4", "x-", "x#", "rené", "$(x)")}") == []
}

test "a name on the same server isn't free, even if its account is renamed too" {
  kind = each("user", "group")
  expect problems("rename {kind} b:bob bob")
    == ["merge.txt:2: can't rename b:bob to bob: b already has a {kind} bob"]

  expect problems("rename {kind} b:bob x\nrename {kind} b:ann bob")
    == ["merge.txt:3: can't rename b:ann to bob: b already has a {kind} bob"]
}

test "two accounts on a server can't get one name, even if they're one person's" {
  merge = merge_of(
    "",
    "x=1 y=1",
    """
      same user b:x b:y
      same group b:x b:y
      rename user b:x z
      rename user b:y z
      """,
  )

  expect problems_with(merge) == [
    "merge.txt:4: can't rename b:x to z: another user on b is renamed z too",
    "merge.txt:5: can't rename b:y to z: another user on b is renamed z too",
  ]
}

test "a user can't get a name that their server lists, but a group can" {
  var merge = merge_of("ann=1", "bob=2", "rename group b:bob eve\nrename user b:bob eve")
  merge.machines.second.groups[0].members = ["eve"]
  expect problems_with(merge) == [
    "merge.txt:3: can't rename b:bob to eve: "
      + "a member list in b/group already has eve, so they'd join that group",
  ]
}

test "a name can't be one that a stranger on the other server ends with" {
  (kind, noun) = each(("user", "person"), ("group", "group"))
  expect problems("rename {kind} b:bob cy")
    == ["merge.txt:2: can't rename b:bob to cy: a different {noun} on a ends with that name"]

  expect problems("rename {kind} b:bob x\nrename {kind} a:cy x") == [
    "merge.txt:2: can't rename b:bob to x: a different {noun} on a ends with that name",
    "merge.txt:3: can't rename a:cy to x: a different {noun} on b ends with that name",
  ]

  expect problems("rename {kind} b:bob cy\nrename {kind} a:cy x") == []
  expect problems("rename {kind} b:bob cy\nsame {kind} a:cy b:bob") == []
  expect problems("rename {kind} b:bob x\nrename {kind} a:cy x\nsame {kind} a:cy b:bob") == []
}

test "a stranger counts, even if the same person is to have that name there too" {
  expect problems(
    "same user a:cy b:bob\nrename user a:ann x\nrename user a:cy x\nrename user b:bob x"
  ).last() == "merge.txt:5: can't rename b:bob to x: a different person on a ends with that name"
}

test "a space before the old name is the last of the reasons" {
  var merge = merge_of("cy=1", "bob=2", "rename user b:bob cy")
  merge.machines.second.groups[0].members = ["bob"]
  merge.machines.second.groups[0].original = copy "bob:x:2: bob".bytes
  expect problems_with(merge)
    == ["merge.txt:2: can't rename b:bob to cy: a different person on a ends with that name"]
}

test "renames wait until there's no conflict, and member lists wait for them" {
  expect problems("rename user b:ann bob\ncommon user ann\npin users a:ann b:ann") is [conflict]
    and conflict.starts_with("conflicting pins: ")

  var merge = merge_of("ann=1", "bob=2", "rename group a:ann ann\nrename user b:bob bob")
  merge.machines.first.groups[0].members = ["bob"]
  expect problems_with(merge) == [
    "merge.txt:3: can't rename b:bob to bob: b already has a user bob",
    "merge.txt:2: can't rename a:ann to ann: a already has a group ann",
  ]
}

fn spaced(line: Int) -> Text {
  "merge.txt:3: can't rename b:ann to annb: b/group:{line} has a space before that name, "
    + "so usermod would miss it. Take the space out, on b and in this copy."
}

test "a user isn't renamed if a space would hide them from usermod" with scenarios {
  members = each("bob, ann", "bob, ann, ", " ann", "ann,  ann")
  expect run_on(
    "common group staff\nrename user b:ann annb",
    Files { passwd: [user("ann", 1000, 50)], group: ["staff:x:50:"] },
    Files {
      passwd: [user("bob", 1001, 50), user("ann", 1002, 50)],
      group: ["staff:x:50:", "lab:x:60:{members}"],
    },
    each("m", "--combined group m"),
  ) == refused([spaced(2)])
}

test "only the first line with a space before the name is given" with scenarios {
  expect run_on(
    "common group staff\nrename user b:ann annb",
    Files { passwd: [], group: ["staff:x:50:"] },
    Files {
      passwd: [user("ann", 1002, 50)],
      group: ["staff:x:50:ann, annie", "# bob, ann", "lab:x:60: ann", "web:x:70: ann"],
    },
  ) == refused([spaced(3)])
}

test "a space doesn't matter on the other server, before another name, or to a group"
    with scenarios {
  result = run_on(
    "rename user b:ann annb\nrename group b:bob crew",
    Files { passwd: [user("ann", 1000, 50)], group: ["staff:x:50: ann"] },
    Files { passwd: [user("ann", 1001, 60), user("bob", 1002, 60)], group: ["bob:x:60:ann, bob"] },
  )

  expect result.exit_code == 0 and result.stdout.contains(" usermod -l annb ann\n")
  expect result.stderr == ""
}

test "a rename to a stranger's name on the other server gives no plan" with scenarios {
  expect run_on(
    "common group staff\nrename user b:bob cy",
    Files { passwd: [user("cy", 1000, 50)], group: ["staff:x:50:"] },
    Files { passwd: [user("bob", 1001, 50)], group: ["staff:x:50:"] },
  )
    == refused([
      "merge.txt:3: can't rename b:bob to cy: a different person on a ends with that name",
    ])
}
