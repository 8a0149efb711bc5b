fn on_both(first: Str, second: Str) -> List<AccountName> {
  [AccountName { server: :first, name: first }, AccountName { server: :second, name: second }]
}

test "each kind of line is read, with its number" {
  text = """
    # The merge
    servers a b

    same user a:ann b:asmith  # She changed her name.
    common groups root ops
    pin users a:db b:998
    """

  expect parse(text) == MergeFile {
    server_names: ["a", "b"],
    instructions: [
      Instruction { line: 4, verb: :same, kind: :user, accounts: on_both("ann", "asmith") },
      Instruction { line: 5, verb: :same, kind: :group, accounts: on_both("root", "root") },
      Instruction { line: 5, verb: :same, kind: :group, accounts: on_both("ops", "ops") },
      Instruction { line: 6, verb: :pin, kind: :user, accounts: on_both("db", "998") },
    ],
  }
}

test "a file that was saved on Windows reads the same" {
  expect parse("\u{feff}servers a b\r\n# Keep this\r\npin user a:db\r\n")
    == parse("servers a b\n# Keep this\npin user a:db\n")
}

fn mistakes(text: Str) -> List<Text> {
  _ = parse(text) catch refusal { return refusal.reasons }
  []
}

test "the servers come first, and their names can't leave the folder" {
  expect mistakes(each("", "servers a", "servers a b c", "pin user a:db"))
    == ["merge.txt:1: begin with the two servers' names, as in: servers atlas borealis"]

  expect mistakes("\nservers a a") == ["merge.txt:2: the servers need different names"]
  name = each("..", "a/b", "a:b")
  expect mistakes("servers {name} b")
    == ["merge.txt:1: \"{name}\" isn't a host name of letters, digits and . - _"]
}

test "every line that's wrong is reported" {
  text = """
    servers a b
    pim user a:db
    pin person a:db
    pin user
    pin user db
    pin user a:
    same user a:ann c:ann
    same user a:ann
    common user a:ann
    """

  expect mistakes(text) == [
    "merge.txt:2: {expected_instruction}",
    "merge.txt:3: {expected_instruction}",
    "merge.txt:4: {expected_instruction}",
    "merge.txt:5: expected a:NAME or b:NAME, but found \"db\"",
    "merge.txt:6: expected a:NAME or b:NAME, but found \"a:\"",
    "merge.txt:7: expected a:NAME or b:NAME, but found \"c:ann\"",
    "merge.txt:8: \"same\" needs at least two accounts",
    "merge.txt:9: \"common\" takes plain names, with no server",
  ]
}

test "a rename has one account and one new name" {
  expect parse("servers a b\nrename group b:lab lab2  # It's not a's lab.").instructions == [
    Instruction {
      line: 2,
      verb: :rename("lab2"),
      kind: :group,
      accounts: [AccountName { server: :second, name: "lab" }],
    },
  ]

  words = each("b:ann", "b:ann #ann", "b:ann annb annc", "a:ann b:ann annb")
  expect mistakes("servers a b\nrename user {words}") == ["merge.txt:2: {expected_rename}"]
  expect mistakes("servers a b\nrename user ann annb")
    == ["merge.txt:2: expected a:NAME or b:NAME, but found \"ann\""]
}

test "a reserve line has IDs and ranges" {
  (noun, kind) =
    each(("user", Kind.user), ("users", Kind.user), ("group", Kind.group), ("groups", Kind.group))
  ranges: List<IdRange> = [
    IdRange { low: 5000, high: 5999 },
    IdRange { low: 7001, high: 7001 },
    IdRange { low: 7, high: 7 },
    IdRange { low: 0, high: 4_294_967_294 },
  ]

  expect parse("servers a b\nreserve {noun} 5000-5999 7001 007-7 0-4294967294  # LDAP").instructions
    == [Instruction { line: 2, verb: :reserve(ranges), kind, accounts: [] }]

  expect mistakes("servers a b\nreserve {noun}") == ["merge.txt:2: {expected_instruction}"]
}

test "each reserve line's first bad word is reported" {
  word = each(
    "9-5",
    "5-",
    "-5",
    "-",
    "1-2-3",
    "1--2",
    "+5",
    "1-+5",
    "1,2",
    "1_000",
    "0x10",
    "a:5",
    "5#",
    "1–5",
    "4294967295",
    "1-4294967295",
    "18446744073709551621",
  )
  expect mistakes("servers a b\nreserve groups 1 {word} x\nreserve users 7001 5999-5000") == [
    "merge.txt:2: \"{word}\" isn't an ID or a range of IDs",
    "merge.txt:3: \"5999-5000\" isn't an ID or a range of IDs",
  ]
}
