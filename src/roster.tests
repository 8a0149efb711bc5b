import server/scenarios { run_command, write_file }
import ./folders { with_swap }
import ./samples { merge_of }

fn users(on_a: Str, on_b: Str, instructions: Str) -> List<Account> {
  var reasons = List<Text>()
  roster = Roster.new(merge_of(on_a, on_b, instructions), :user, edit reasons)
  expect reasons.is_empty()
  roster.accounts
}

test "accounts are the same only if merge.txt says so, for that kind" {
  accounts = users("ann=1 bob=2", "bob=3 asmith=4", "same user a:ann b:asmith\ncommon group bob")
  expect accounts.map(account => account.owner) == [0, 1, 2, 0]
}

test "lines that share an account make one person" {
  accounts =
    users("ann=1 root=0 toor=0", "root=0 bob=1", "common user root\nsame user b:root a:toor")
  expect accounts.map(account => account.owner) == [0, 1, 1, 1, 2]
}

test "an account is pinned by its name or its number, and root and nobody always are" {
  accounts =
    users("root=0 db=5 web=6", "db=5 web=6 nobody=65534", "pin users a:db b:6\npin group a:web")
  expect accounts.map(account => account.is_pinned) == [true, true, false, false, true, true]
}

test "a pin that's one account's name and another's ID holds both" {
  accounts = users("7=1 db=7 web=2", "7=7", "pin user a:7")
  expect accounts.map(account => account.is_pinned) == [true, true, false, false]
}

test "same and common take a number as a name, and never as an ID" {
  line = each("same user a:2 b:2", "common user 2")
  expect users("2=1 bob=2", "cy=2 2=3", line).map(account => account.owner) == [0, 1, 2, 0]

  var reasons = List<Text>()
  _ = Roster.new(merge_of("ann=1 bob=2", "cy=2 di=3", line), :user, edit reasons)
  expect reasons == [
    "merge.txt:2: a has no user 2 by name, and only a pin takes an ID",
    "merge.txt:2: b has no user 2 by name, and only a pin takes an ID",
  ]
}

test "each account that doesn't exist is reported" {
  var reasons = List<Text>()
  _ = Roster.new(merge_of("ops=1", "", "common group ops\npin group a:2"), :group, edit reasons)
  expect reasons == ["merge.txt:2: b has no group ops", "merge.txt:3: a has no group 2"]
}

test "a rename needs an account of that kind, by its name" {
  var reasons = List<Text>()
  merge = merge_of("ann=1", "bob=2", "rename user b:ann x\nrename user b:2 y\nrename user a:ann z")
  _ = Roster.new(merge, :user, edit reasons)
  expect reasons == [
    "merge.txt:2: b has no user ann",
    "merge.txt:3: b has no user 2 by name, and only a pin takes an ID",
  ]
}

test "a pinned ID stays, even if another account has that number for its name" with scenarios {
  with_swap(() => {
    write_file("m/merge.txt", "servers a b\npin user b:1000")
    write_file("m/b/passwd", "db:x:1000:60::/:\n1000:x:2000:60::/:\n")
    write_file("m/b/group", "staff:x:60:\n")
    result = run_command("m")
    expect result.exit_code == 0 and result.stdout.contains("  b: move 0 of 2 users ")
  })
}

test "a name that one server lacks doesn't join the stranger who has it for an ID" with scenarios {
  with_swap(() => {
    write_file("m/merge.txt", "servers a b\ncommon user 4711")
    write_file("m/a/passwd", "4711:x:1000:50::/:\n")
    write_file("m/b/passwd", "eve:x:4711:60::/:\n")
    result = run_command("m")
    expect result.exit_code == 1 and result.stdout == ""
    expect result.stderr.starts_with("merge.txt:2: b has no user ")
  })
}
