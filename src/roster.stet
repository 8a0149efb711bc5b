// Applies merge.txt to the users, or the groups, of both servers: who owns each account, which
// ones are pinned, and which numbers are reserved.
import ./account_file { Entry }
import ./ids { Account, Id, Kind, Server, has_dense_owners }
import ./merge { Machines, Merge }
import ./merge_file { AccountName, Instruction, at_line }
import ./owners { joins_no_strangers, keeps_together }
import ./reserved { Reserved, is_reserved }

// The kernel treats root's number and nobody's specially, whatever the account files say.
const always_pinned: [Id; 2] = [0, 65_534]

pub data Roster {
  kind: Kind,
  accounts: List<Account>,
  pin_lines: Map<Size, Int>,  // the line of each pin that the administrator could remove
  reserved: Reserved,
}

pub spec fn stands_for(account: Account, server: Server, entry: Entry) -> Bool {
  account.server == server and account.name == entry.name and account.id == entry.id
}

// The accounts are the first server's entries, and then the second's.
pub spec fn lists_everyone(accounts: [Account], machines: Machines, kind: Kind) -> Bool {
  first = if kind is :user { machines.first.users } else { machines.first.groups }
  second = if kind is :user { machines.second.users } else { machines.second.groups }
  accounts.size == first.size + second.size
    and (every at, entry in first { stands_for(accounts[at], :first, entry) })
    and (every at, entry in second { stands_for(accounts[first.size + at], :second, entry) })
}

// The files are consistent, and these are their users and their groups.
pub spec fn are_accounts_of(machines: Machines, users: [Account], groups: [Account]) -> Bool {
  machines.are_consistent()
    and lists_everyone(users, machines, :user)
    and lists_everyone(groups, machines, :group)
}

// The accounts on this server are just these entries.
pub spec fn has_entries(accounts: [Account], server: Server, entries: [Entry]) -> Bool {
  (every entry in entries {
    any account in accounts { stands_for(account, server, entry) }
  })
    and every account in accounts {
      account.server != server or any entry in entries { stands_for(account, server, entry) }
    }
}

pub proof fn has_just_the_entries(accounts: [Account], machines: Machines, kind: Kind) {
  require lists_everyone(accounts, machines, kind)
  claim has_entries(accounts, :first, machines.first.entries(kind))
  claim has_entries(accounts, :second, machines.second.entries(kind))
}

spec fn has_name(account: Account, word: AccountName) -> Bool {
  account.server == word.server and account.name == word.name
}

spec fn has_number(account: Account, word: AccountName) -> Bool {
  account.server == word.server and signed_decimal(account.id) == word.name.bytes
}

// No server has a name twice, so this is the only account with that one.
spec fn position_of(word: AccountName, accounts: [Account]) -> Size? {
  opaque

  claim if result is some(at) { at < accounts.size and has_name(accounts[at], word) }

  Size.of(try accounts.find_last_where(account => has_name(account, word)))
}

spec fn positions_in(instruction: Instruction, accounts: [Account]) -> List<Size> {
  instruction.accounts.filter_map(word => position_of(word, accounts))
}

// The accounts that each `same` instruction names.
spec fn same_lists_in(
  kind: Kind,
  instructions: [Instruction],
  accounts: [Account],
) -> List<List<Size>> {
  instructions
    .filter(instruction => instruction.kind == kind and instruction.verb is :same)
    .map(instruction => positions_in(instruction, accounts))
}

// A pin has its name or its ID. Which of the two was meant is never guessed.
spec fn has_pin(account: Account, kind: Kind, instructions: [Instruction]) -> Bool {
  any instruction in instructions {
    instruction.kind == kind
      and instruction.verb is :pin
      and any word in instruction.accounts { has_name(account, word) or has_number(account, word) }
  }
}

// Every account of this kind that merge.txt names is one of these. Only a pin may give an ID.
pub spec fn has_all_named(accounts: [Account], merge: Merge, kind: Kind) -> Bool {
  every instruction in merge.instructions {
    instruction.kind != kind or every word in instruction.accounts {
      position_of(word, accounts) is not none
        or (instruction.verb is :pin and any account in accounts { has_number(account, word) })
    }
  }
}

// These are all the entries of two files, with just the pins and the people that merge.txt gives.
pub spec fn is_roster_of(accounts: [Account], merge: Merge, kind: Kind) -> Bool {
  opaque

  same = same_lists_in(kind, merge.instructions, accounts)
  lists_everyone(accounts, merge.machines, kind)
    and (every account in accounts {
      account.is_pinned == (account.id is 0 | 65_534 or has_pin(account, kind, merge.instructions))
    })
    and keeps_together(accounts.map(account => account.owner), same)
    and joins_no_strangers(accounts.map(account => account.owner), same)
}

// Nobody is taken for someone else because of a number: an account only shares its owner if a
// `same` instruction has its name.
pub proof fn only_the_named_are_joined(
  accounts: [Account],
  merge: Merge,
  kind: Kind,
  a: Size,
  b: Size,
) {
  require is_roster_of(accounts, merge, kind)
  require a < accounts.size, b < accounts.size, a != b, accounts[a].owner == accounts[b].owner
  claim any instruction in merge.instructions {
    instruction.kind == kind
      and instruction.verb is :same
      and any word in instruction.accounts { has_name(accounts[a], word) }
  }

  // If no list had `a`, these labels would keep every list together, and `a` apart from `b`.
  same = same_lists_in(kind, merge.instructions, accounts)
  labels: List<Size> = List.filled_by(accounts.size, at => Size(if at == a { 1 } else { 0 }))
  owners = accounts.map(account => account.owner)
  prove joins_no_strangers(owners, same)
  prove owners[a] == owners[b] and labels.get(a) != labels.get(b)
}

// Adds a reason for each account that merge.txt names and the server doesn't have.
pub fn Roster.new(merge: Merge, kind: Kind, edit reasons: List<Text>) -> Roster {
  claim is_roster_of(result.accounts, merge, kind)
  claim has_dense_owners(result.accounts)
  claim every id: Int { result.reserved.has(id) == is_reserved(merge, kind, id) }
  claim reasons.is_empty()
    == ((old reasons).is_empty() and has_all_named(result.accounts, merge, kind))

  var accounts = listed_accounts(merge.machines, kind)
  spec listed = accounts
  directory = Directory.new(accounts)
  reasons.append(directory.unknown_accounts(merge, kind))
  assigned = owners.assign(accounts.size, directory.same_lists(merge.instructions, kind))
  var pin_lines = find_pins(accounts, merge.instructions, kind)
  for at, edit account in accounts {
    account.owner = assigned[at]
    account.is_pinned = pin_lines.has(at) or always_pinned.has(account.id)
  }

  proof same_words(accounts, listed, kind, merge.instructions)

  pin_lines.retain((at, _) => not always_pinned.has(accounts[at].id))
  Roster { kind, accounts, pin_lines, reserved: Reserved.asked_in(merge, kind) }
}

// What a word means doesn't depend on owners or pins.
proof fn same_words(a: [Account], b: [Account], kind: Kind, instructions: [Instruction]) {
  require a.size == b.size
  require every at in 0..a.size {
    a[at].server == b[at].server and a[at].name == b[at].name and a[at].id == b[at].id
  }

  claim every word: AccountName { position_of(word, a) == position_of(word, b) }
  claim same_lists_in(kind, instructions, a) == same_lists_in(kind, instructions, b)

  prove every word: AccountName { position_of(word, a) == position_of(word, b) }
  prove every instruction: Instruction {
    positions_in(instruction, a) == positions_in(instruction, b)
  }
}

// Finds the accounts that merge.txt names.
type Directory {
  positions: Map<AccountName, Size>,
  numbers: Set<AccountName>,
  accounts: ProofOnly<List<Account>>,
}
  claim every word: AccountName { @positions.get(word) == position_of(word, @accounts) }
  claim every word: AccountName {
    @numbers.has(word) == any account in @accounts { has_number(account, word) }
  }

fn Directory.new(accounts: [Account]) -> Directory {
  claim result.accounts == accounts

  Directory {
    positions: positions_by_name(accounts),
    numbers: Set.of(accounts.map(account => number_of(account))),
    accounts: proof_only(accounts),
  }
}

fn Directory.find(self, instruction: Instruction) -> List<Size> {
  claim result == positions_in(instruction, @accounts)
  claim every at in result { at < @accounts.size }

  instruction.accounts.filter_map(word => @positions.get(word))
}

fn Directory.same_lists(self, instructions: [Instruction], kind: Kind) -> List<List<Size>> {
  claim result == same_lists_in(kind, instructions, @accounts)
  claim every list in result {
    every at in list { at < @accounts.size }
  }

  var lists = List<List<Size>>()
  for instruction in instructions {
    if instruction.kind == kind and instruction.verb is :same { lists.push(@find(instruction)) }
  }

  lists
}

fn Directory.unknown_accounts(self, merge: Merge, kind: Kind) -> List<Text> {
  claim result.is_empty() == has_all_named(@accounts, merge, kind)

  var reasons = List<Text>()
  for instruction in merge.instructions {
    if instruction.kind != kind { continue }
    for word in instruction.accounts {
      is_id = @numbers.has(word)
      if @positions.has(word) or (is_id and instruction.verb is :pin) { continue }
      server_name = merge.machines.of(word.server).name
      hint = if is_id { " by name, and only a pin takes an ID" } else { "" }
      reasons.push(at_line(instruction.line, "{server_name} has no {kind.name} {word.name}{hint}"))
    }
  }

  reasons
}

// Returns the line that pins each account, by the account's position.
fn find_pins(accounts: [Account], instructions: [Instruction], kind: Kind) -> Map<Size, Int> {
  claim every at, account in accounts { result.has(at) == has_pin(account, kind, instructions) }

  lines_by_word = pinned_words(instructions, kind)
  var lines = Map<Size, Int>()
  for at, account in accounts {
    line = lines_by_word.get(name_of(account)) else lines_by_word.get(number_of(account))
    if line is some(found) { lines[at] = found }
  }

  lines
}

fn pinned_words(instructions: [Instruction], kind: Kind) -> Map<AccountName, Int> {
  claim every word: AccountName {
    result.has(word) == any instruction in instructions {
      instruction.kind == kind and instruction.verb is :pin and instruction.accounts.has(word)
    }
  }

  var lines = Map<AccountName, Int>()
  for instruction in instructions {
    if instruction.kind != kind or instruction.verb is not :pin { continue }
    for word in instruction.accounts { lines[word] = instruction.line }
  }

  lines
}

fn name_of(account: Account) -> AccountName {
  AccountName { server: account.server, name: account.name }
}

fn number_of(account: Account) -> AccountName {
  AccountName { server: account.server, name: "{account.id}" }
}

// Their owners and pins are still to be filled in.
fn listed_accounts(machines: Machines, kind: Kind) -> List<Account> {
  claim lists_everyone(result, machines, kind)

  accounts_on(machines, :first, kind) + accounts_on(machines, :second, kind)
}

fn accounts_on(machines: Machines, server: Server, kind: Kind) -> List<Account> {
  entries = machines.of(server).entries(kind)
  entries.map(entry => Account { server, name: entry.name, id: entry.id, owner: 0 })
}

fn positions_by_name(accounts: [Account]) -> Map<AccountName, Size> {
  claim every word: AccountName { result.get(word) == position_of(word, accounts) }

  var positions = Map<AccountName, Size>()
  for at, account in accounts { positions[name_of(account)] = at }

  positions
}
