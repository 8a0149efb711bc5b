// Parses merge.txt, in which the administrator names the servers, says which accounts are the same
// and pins those that can't move. README.md has the format.
import ./ids { Kind, Refusal, Server, refuse_if_any }

pub data AccountName { server: Server, name: Text }
pub type Verb = same | pin
pub data Instruction { line: Int, verb: Verb, kind: Kind, accounts: List<AccountName> }
pub data MergeFile { server_names: [Text; 2], instructions: List<Instruction> }

data Mistake { message: Text }

pub fn at_line(line: Int, message: Str) -> Text { "merge.txt:{line}: {message}" }

// Reports every line that's wrong, once the servers are known.
pub fn parse(text: Str) -> MergeFile {
  var lines = List<(Int, List<Str>)>()
  for at, line in text.lines() {
    words = words_before_comment(line)
    if not words.is_empty() { lines.push((at + 1, words)) }
  }

  (first_line, first_words) = lines.first() else (1, [])
  server_names = parse_servers(first_words) catch mistake {
    fail Refusal { reasons: [at_line(first_line, mistake.message)] }
  }

  var instructions = List<Instruction>(), reasons = List<Text>()
  for (line, words) in lines[1..] {
    instructions.append(parse_line(line, words, server_names)) catch mistake {
      reasons.push(at_line(line, mistake.message))
    }
  }

  refuse_if_any(reasons)
  MergeFile { server_names, instructions }
}

fn words_before_comment(line: Str) -> List<Str> {
  var words = line.words().list()
  if words.find_where(word => word.starts_with("#")) is some(comment) { words.truncate(comment) }
  words
}

fn parse_servers(words: [Str]) -> [Text; 2] {
  ["servers", first, second] = words else fail Mistake {
    message: "begin with the two servers' names, as in: servers atlas borealis",
  }

  if first == second { fail Mistake { message: "the servers need different names" } }
  for name in [first, second] {
    if not is_host_name(name) {
      fail Mistake { message: "\"{name}\" isn't a host name of letters, digits and . - _" }
    }
  }

  [first, second]
}

fn is_host_name(name: Str) -> Bool {
  not name.starts_with(".")
    and name.bytes.all(byte => byte.is_letter() or byte.is_digit() or byte is '.' | '-' | '_')
}

fn parse_line(line: Int, words: [Str], server_names: [Text; 2]) -> List<Instruction> {
  [keyword, noun, _, ..] = words else fail Mistake { message: expected_instruction }
  kind = Kind.from_name(noun.trim_suffix("s")) else fail Mistake { message: expected_instruction }
  names = words[2..]
  if keyword == "common" { return names.map(name => same_on_both(line, kind, name)) }

  verb = Verb.from_name(keyword) else fail Mistake { message: expected_instruction }
  accounts = names.map(name => parse_account(name, server_names))
  if verb is :same and accounts.size < 2 {
    fail Mistake { message: "\"same\" needs at least two accounts" }
  }

  [Instruction { line, verb, kind, accounts }]
}

const expected_instruction =
  "expected same, common or pin, then user or group, and then the accounts"

fn same_on_both(line: Int, kind: Kind, name: Str) -> Instruction {
  if name.has(':') {
    fail Mistake { message: "\"common\" takes plain names, with no server" }
  }

  accounts = Server.all.map(server => AccountName { server, name })
  Instruction { line, verb: :same, kind, accounts }
}

fn parse_account(word: Str, server_names: [Text; 2]) -> AccountName {
  (prefix, rest) = word.cut(':')
  for server in Server.all {
    if prefix == server_names[Int(server)] and rest is some(name) and not name.is_empty() {
      return AccountName { server, name }
    }
  }

  fail Mistake {
    message: "expected {server_names[0]}:NAME or {server_names[1]}:NAME, but found \"{word}\"",
  }
}
