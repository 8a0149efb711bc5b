// Parses merge.txt, in which the administrator names the servers, says which accounts are the same,
// pins those that can't move, gives some new names and reserves numbers. README.md has the format.
import ./ids { Id, IdRange, Kind, Refusal, Server, refuse_if_any }

pub data AccountName { server: Server, name: Text }
pub type Verb = same | pin | rename(to: Text) | reserve(List<IdRange>)
pub data Instruction { line: Int, verb: Verb, kind: Kind, accounts: List<AccountName> }
pub data MergeFile { server_names: [Text; 2], instructions: List<Instruction> }

data Mistake { message: Text }

pub fn at_line(line: Int, message: Str) -> Text { "merge.txt:{line}: {message}" }

spec fn words_on(line: [u8]) -> List<List<u8>> {
  opaque

  words = line.word_list()
  words[..words.find_where(word => word.starts_with("#")) else words.size]
}

spec fn joins_namesakes(instruction: Instruction, name: [u8]) -> Bool {
  instruction.verb is :same
    and instruction.accounts is [a, b]
    and a.server is :first
    and a.name.bytes == name
    and b.server is :second
    and b.name.bytes == name
}

spec fn spells(word: [u8], account: AccountName, server_names: [Text; 2]) -> Bool {
  word == server_names[Int(account.server)].bytes + [':'] + account.name.bytes
}

// The word is LOW-HIGH, or one ID that's both ends.
spec fn spells_range(word: [u8], range: IdRange) -> Bool {
  if word.find('-') is some(dash) {
    word[..dash].parse_digits(10) == range.low and word[dash + 1..].parse_digits(10) == range.high
  } else {
    word.parse_digits(10) == range.low and range.high == range.low
  }
}

// A line with these words asks for this instruction.
spec fn asks_for(words: [List<u8>], instruction: Instruction, server_names: [Text; 2]) -> Bool {
  opaque

  words.size > 2
    and match instruction.kind {
      :user => words[1] == "user" or words[1] == "users"
      :group => words[1] == "group" or words[1] == "groups"
    }
    and if words[0] == "common" {
      any name in words[2..] { joins_namesakes(instruction, name) }
    } else if instruction.verb is :rename(to) {
      words[0] == "rename"
        and words.size == 4
        and instruction.accounts is [account]
        and spells(words[2], account, server_names)
        and words[3] == to.bytes
    } else if instruction.verb is :reserve(ranges) {
      words[0] == "reserve"
        and instruction.accounts.size == 0
        and ranges.size == words.size - 2
        and every at, range in ranges { spells_range(words[at + 2], range) }
    } else {
      (if instruction.verb is :same { words[0] == "same" } else { words[0] == "pin" })
        and instruction.accounts.size == words.size - 2
        and every at, account in instruction.accounts {
          spells(words[at + 2], account, server_names)
        }
    }
}

// The line has an instruction, and a `common` line has one for each name.
spec fn is_covered(line: Int, words: [List<u8>], instructions: [Instruction]) -> Bool {
  (any instruction in instructions { instruction.line == line }) and every at in 2..words.size {
    if words[0] == "common" {
      any instruction in instructions {
        instruction.line == line and joins_namesakes(instruction, words[at])
      }
    }
  }
}

spec fn names_servers(words: [List<u8>], server_names: [Text; 2]) -> Bool {
  words.size == 3
    and words[0] == "servers"
    and words[1] == server_names[0].bytes
    and words[2] == server_names[1].bytes
}

// The text names these servers, and asks for these instructions and no others. None is hidden in
// what an editor would show as a line of its own.
pub spec fn says(text: Str, server_names: [Text; 2], instructions: [Instruction]) -> Bool {
  opaque

  lines = text.lines()
  server_names[0] != server_names[1]
    and (every line in lines { not line.has('\r') })
    and (any line in lines { names_servers(words_on(line), server_names) })
    and (every at, line in lines {
      words = words_on(line)
      words.size == 0
        or names_servers(words, server_names)
        or is_covered(at + 1, words, instructions)
    })
    and (every instruction in instructions {
      1 <= instruction.line <= lines.size
        and asks_for(words_on(lines[instruction.line - 1]), instruction, server_names)
    })
}

// Reports every line that's wrong, once the servers are known.
pub fn parse(text: Str) -> MergeFile {
  claim if succeeds { says(text, result.server_names, result.instructions) }

  lines = text.lines()
  refuse_if_any(stray_carriage_returns(lines))
  first = lines.find_where(line => not words_before_comment(line).is_empty()) else 0
  server_names = parse_servers(words_before_comment(lines.get(first) else "")) catch mistake {
    fail Refusal { reasons: [at_line(first + 1, mistake.message)] }
  }

  var instructions = List<Instruction>(), reasons = List<Text>()
  for at in first + 1..lines.size {
    invariant every done in first + 1..at {
      if reasons.is_empty() and words_on(lines[done]).size > 0 {
        is_covered(done + 1, words_on(lines[done]), instructions)
      }
    }

    words = words_before_comment(lines[at])
    if words.is_empty() { continue }
    instructions.append(parse_line(at + 1, words, server_names)) catch mistake {
      reasons.push(at_line(at + 1, mistake.message))
    }
  }

  refuse_if_any(reasons)
  MergeFile { server_names, instructions }
}

// An editor shows one as the end of a line, but a comment would run on past it.
fn stray_carriage_returns(lines: [Str]) -> List<Text> {
  claim result.is_empty() == every line in lines { not line.has('\r') }

  var reasons = List<Text>()
  for at, line in lines {
    if line.has('\r') {
      reasons.push(at_line(at + 1, "the line has a carriage return in it"))
    }
  }

  reasons
}

fn words_before_comment(line: Str) -> List<Str> {
  claim result == words_on(line)

  var words = line.words().list()
  if words.find_where(word => word.starts_with("#")) is some(comment) { words.truncate(comment) }
  words
}

fn parse_servers(words: [Str]) -> [Text; 2] {
  claim if succeeds { names_servers(words, result) and result[0] != result[1] }

  ["servers", first, second] = words else fail Mistake {
    message: "begin with the two servers' names, as in: servers atlas borealis",
  }

  if first == second { fail Mistake { message: "the servers need different names" } }
  for name in [first, second] {
    if not is_host_name(name) {
      fail Mistake { message: "\"{name}\" isn't a host name of letters, digits and . - _" }
    }
  }

  [first, second]
}

fn is_host_name(name: Str) -> Bool {
  not name.starts_with(".")
    and name.bytes.all(byte => byte.is_letter() or byte.is_digit() or byte is '.' | '-' | '_')
}

fn parse_line(line: Int, words: [Str], server_names: [Text; 2]) -> List<Instruction> {
  claim if succeeds { is_covered(line, words, result) }
  claim if succeeds {
    every instruction in result {
      instruction.line == line and asks_for(words, instruction, server_names)
    }
  }

  [keyword, noun, _, ..] = words else fail Mistake { message: expected_instruction }
  kind = Kind.from_name(noun.trim_suffix("s")) else fail Mistake { message: expected_instruction }
  names = words[2..]
  if keyword == "common" { return names.map(name => same_on_both(line, kind, name)) }
  if keyword == "rename" {
    [account, to] = names else fail Mistake { message: expected_rename }
    accounts: List<AccountName> = [parse_account(account, server_names)]
    return [Instruction { line, verb: :rename(to), kind, accounts }]
  }

  if keyword == "reserve" {
    ranges = names.map(word => parse_range(word))
    return [Instruction { line, verb: :reserve(ranges), kind, accounts: [] }]
  }

  verb: Verb = match keyword {
    "same" => :same
    "pin" => :pin
    else => fail Mistake { message: expected_instruction }
  }

  accounts = names.map(name => parse_account(name, server_names))
  if verb is :same and accounts.size < 2 {
    fail Mistake { message: "\"same\" needs at least two accounts" }
  }

  [Instruction { line, verb, kind, accounts }]
}

const expected_instruction =
  "expected same, common, pin or rename, then user or group, and then the accounts, "
    + "or a line such as: reserve users 5000-5999"

const expected_rename = "\"rename\" needs one account, and then its new name"

fn same_on_both(line: Int, kind: Kind, name: Str) -> Instruction {
  claim if succeeds {
    result.line == line and result.kind == kind and joins_namesakes(result, name)
  }

  if name.has(':') {
    fail Mistake { message: "\"common\" takes plain names, with no server" }
  }

  accounts = Server.all.map(server => AccountName { server, name })
  Instruction { line, verb: :same, kind, accounts }
}

fn parse_account(word: Str, server_names: [Text; 2]) -> AccountName {
  claim if succeeds { spells(word, result, server_names) }

  (prefix, rest) = word.cut(':')
  for server in Server.all {
    if prefix == server_names[Int(server)] and rest is some(name) and not name.is_empty() {
      return AccountName { server, name }
    }
  }

  fail Mistake {
    message: "expected {server_names[0]}:NAME or {server_names[1]}:NAME, but found \"{word}\"",
  }
}

fn parse_range(word: Str) -> IdRange {
  claim if succeeds { spells_range(word, result) }

  (first, last) = word.cut('-')
  if parse_id(first) is some(low) and parse_id(last else first) is some(high) and low <= high {
    return IdRange { low, high }
  }

  fail Mistake { message: "\"{word}\" isn't an ID or a range of IDs" }
}

fn parse_id(digits: Str) -> Id? { Id.of(try digits.parse_digits(10)) }
