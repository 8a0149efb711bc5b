fn on_both(first: Str, second: Str) -> List<AccountName> {
  [AccountName { server: :first, name: first }, AccountName { server: :second, name: second }]
}

test "each kind of line is read, with its number" {
  text = """
    # The merge
    servers a b

    same user a:ann b:asmith  # She changed her name.
    common groups root ops
    pin users a:db b:998
    """

  expect parse(text) == MergeFile {
    server_names: ["a", "b"],
    instructions: [
      Instruction { line: 4, verb: :same, kind: :user, accounts: on_both("ann", "asmith") },
      Instruction { line: 5, verb: :same, kind: :group, accounts: on_both("root", "root") },
      Instruction { line: 5, verb: :same, kind: :group, accounts: on_both("ops", "ops") },
      Instruction { line: 6, verb: :pin, kind: :user, accounts: on_both("db", "998") },
    ],
  }
}

test "a file that was saved on Windows reads the same" {
  expect parse("\u{feff}servers a b\r\n# Keep this\r\npin user a:db\r\n")
    == parse("servers a b\n# Keep this\npin user a:db\n")
}

fn mistakes(text: Str) -> List<Text> {
  _ = parse(text) catch refusal { return refusal.reasons }
  []
}

test "the servers come first, and their names can't leave the folder" {
  expect mistakes(each("", "servers a", "servers a b c", "pin user a:db"))
    == ["merge.txt:1: begin with the two servers' names, as in: servers atlas borealis"]

  expect mistakes("\nservers a a") == ["merge.txt:2: the servers need different names"]
  name = each("..", "a/b", "a:b")
  expect mistakes("servers {name} b")
    == ["merge.txt:1: \"{name}\" isn't a host name of letters, digits and . - _"]
}

test "every line that's wrong is reported" {
  text = """
    servers a b
    pim user a:db
    pin person a:db
    pin user
    pin user db
    pin user a:
    same user a:ann c:ann
    same user a:ann
    common user a:ann
    """

  expect mistakes(text) == [
    "merge.txt:2: {expected_instruction}",
    "merge.txt:3: {expected_instruction}",
    "merge.txt:4: {expected_instruction}",
    "merge.txt:5: expected a:NAME or b:NAME, but found \"db\"",
    "merge.txt:6: expected a:NAME or b:NAME, but found \"a:\"",
    "merge.txt:7: expected a:NAME or b:NAME, but found \"c:ann\"",
    "merge.txt:8: \"same\" needs at least two accounts",
    "merge.txt:9: \"common\" takes plain names, with no server",
  ]
}

test "a rename has one account and one new name" {
  expect parse("servers a b\nrename group b:lab lab2  # It's not a's lab.").instructions == [
    Instruction {
      line: 2,
      verb: :rename("lab2"),
      kind: :group,
      accounts: [AccountName { server: :second, name: "lab" }],
    },
  ]

  words = each("b:ann", "b:ann #ann", "b:ann annb annc", "a:ann b:ann annb")
  expect mistakes("servers a b\nrename user {words}") == ["merge.txt:2: {expected_rename}"]
  expect mistakes("servers a b\nrename user ann annb")
    == ["merge.txt:2: expected a:NAME or b:NAME, but found \"ann\""]
}
