// Applies merge.txt to the users, or the groups, of both servers: who owns each account, and which
// ones are pinned.
import ./account_file { Entry }
import ./ids { Account, Id, Kind, Server }
import ./merge { Merge }
import ./merge_file { AccountName, Instruction, Verb, at_line }
import ./owners { joins_no_strangers, keeps_together }

// The kernel treats root's number and nobody's specially, whatever the account files say.
const always_pinned: [Id; 2] = [0, 65_534]

pub data Roster {
  kind: Kind,
  accounts: List<Account>,
  pin_lines: Map<Size, Int>,  // the line of each pin that the administrator could remove
}

pub spec fn stands_for(account: Account, server: Server, entry: Entry) -> Bool {
  account.server == server and account.name == entry.name and account.id == entry.id
}

// The accounts are the first server's entries, and then the second's.
pub spec fn lists_everyone(accounts: [Account], merge: Merge, kind: Kind) -> Bool {
  first = merge.machines[0].entries(kind)
  second = merge.machines[1].entries(kind)
  accounts.size == first.size + second.size
    and (every at, entry in first { stands_for(accounts[at], :first, entry) })
    and (every at, entry in second { stands_for(accounts[first.size + at], :second, entry) })
}

spec fn has_name(account: Account, word: AccountName) -> Bool {
  account.server == word.server and account.name == word.name
}

spec fn has_number(account: Account, word: AccountName) -> Bool {
  account.server == word.server and signed_decimal(account.id) == word.name.bytes
}

// A word of merge.txt means the account with that name, or else the first with that ID.
spec fn position_of(word: AccountName, accounts: [Account]) -> Size? {
  opaque

  claim if result is some(at) { at < accounts.size }

  Size.of(
    try (accounts.find_last_where(account => has_name(account, word))
      else accounts.find_where(account => has_number(account, word)))
  )
}

spec fn positions_in(instruction: Instruction, accounts: [Account]) -> List<Size> {
  instruction.accounts.filter_map(word => position_of(word, accounts))
}

// The accounts that each such instruction names.
spec fn named_by(
  verb: Verb,
  kind: Kind,
  instructions: [Instruction],
  accounts: [Account],
) -> List<List<Size>> {
  instructions
    .filter(instruction => instruction.kind == kind and instruction.verb == verb)
    .map(instruction => positions_in(instruction, accounts))
}

spec fn is_understood(instruction: Instruction, accounts: [Account]) -> Bool {
  every word in instruction.accounts { position_of(word, accounts) is not none }
}

spec fn is_among(at: Int, lists: [List<Size>]) -> Bool {
  any list in lists {
    any item in list { item == at }
  }
}

// These are all the entries of two files, with just the pins and the people that merge.txt gives.
pub spec fn is_roster_of(accounts: [Account], merge: Merge, kind: Kind) -> Bool {
  opaque

  pins = named_by(:pin, kind, merge.instructions, accounts)
  same = named_by(:same, kind, merge.instructions, accounts)
  lists_everyone(accounts, merge, kind)
    and (every instruction in merge.instructions {
      instruction.kind != kind or is_understood(instruction, accounts)
    })
    and (every at, account in accounts {
      account.is_pinned == (account.id is 0 | 65_534 or is_among(at, pins))
    })
    and keeps_together(accounts.map(account => account.owner), same)
    and joins_no_strangers(accounts.map(account => account.owner), same)
}

// Adds a reason for each account that merge.txt names and the server doesn't have.
pub fn Roster.new(merge: Merge, kind: Kind, edit reasons: List<Text>) -> Roster {
  claim if reasons.is_empty() {
    (old reasons).is_empty() and is_roster_of(result.accounts, merge, kind)
  }

  var accounts = listed_accounts(merge, kind)
  spec listed = accounts
  positions = positions_by_word(accounts)
  var same = List<List<Size>>(), pin_lines = Map<Size, Int>()
  for done, instruction in merge.instructions {
    invariant same == named_by(:same, kind, merge.instructions[..done], listed)
    invariant every list in same {
      every at in list { at < listed.size }
    }

    invariant every at: Size {
      pin_lines.has(at) == is_among(at, named_by(:pin, kind, merge.instructions[..done], listed))
    }

    invariant if reasons.is_empty() {
      (old reasons).is_empty() and every earlier in merge.instructions[..done] {
        earlier.kind != kind or is_understood(earlier, listed)
      }
    }

    if instruction.kind != kind { continue }
    reasons.append(unknown_accounts(merge, instruction, positions))
    named = instruction.accounts.filter_map(word => positions.get(word))
    prove named == positions_in(instruction, listed)
    spec pins = named_by(:pin, kind, merge.instructions[..done], listed)
    prove named_by(:pin, kind, merge.instructions[..done + 1], listed)
      == if instruction.verb is :pin { pins + [named] } else { pins }
    prove every at: Size {
      is_among(at, pins + [named]) == (is_among(at, pins) or named.has(at))
    }

    match instruction.verb {
      :same => same.push(named)
      :pin => for count, at in named {
        invariant every other: Size {
          pin_lines.has(other) == (is_among(other, pins) or named[..count].has(other))
        }

        pin_lines[at] = instruction.line
      }
    }
  }

  spec all_pins = named_by(:pin, kind, merge.instructions, listed)
  prove every at: Size { pin_lines.has(at) == is_among(at, all_pins) }
  prove every id: Id { always_pinned.has(id) == (id is 0 | 65_534) }
  pin_lines.retain((at, _) => not always_pinned.has(accounts[at].id))
  prove every at, account in listed {
    pin_lines.has(at) == (is_among(at, all_pins) and account.id is not 0 | 65_534)
  }

  assigned = owners.assign(accounts.size, same)
  for at, edit account in accounts {
    account.owner = assigned[at]
    account.is_pinned = pin_lines.has(at) or always_pinned.has(account.id)
  }

  prove every at, account in accounts {
    account.is_pinned == (account.id is 0 | 65_534 or is_among(at, all_pins))
  }

  proof same_words(accounts, listed, kind, merge.instructions)
  prove accounts.map(account => account.owner) == assigned
  prove lists_everyone(accounts, merge, kind)
  Roster { kind, accounts, pin_lines }
}

// What a word means doesn't depend on owners or pins.
proof fn same_words(a: [Account], b: [Account], kind: Kind, instructions: [Instruction]) {
  require a.size == b.size
  require every at in 0..a.size {
    a[at].server == b[at].server and a[at].name == b[at].name and a[at].id == b[at].id
  }

  claim every word: AccountName { position_of(word, a) == position_of(word, b) }
  claim named_by(:same, kind, instructions, a) == named_by(:same, kind, instructions, b)
  claim named_by(:pin, kind, instructions, a) == named_by(:pin, kind, instructions, b)

  prove every word: AccountName { position_of(word, a) == position_of(word, b) }
  prove every instruction: Instruction {
    positions_in(instruction, a) == positions_in(instruction, b)
  }
}

fn unknown_accounts(
  merge: Merge,
  instruction: Instruction,
  positions: Map<AccountName, Size>,
) -> List<Text> {
  claim result.is_empty() == every word in instruction.accounts { positions.has(word) }

  instruction.accounts.filter(word => not positions.has(word)).map(word => {
    server_name = merge.machine(word.server).name
    at_line(instruction.line, "{server_name} has no {instruction.kind.name} {word.name}")
  })
}

// Their owners and pins are still to be filled in.
fn listed_accounts(merge: Merge, kind: Kind) -> List<Account> {
  claim lists_everyone(result, merge, kind)

  accounts_on(merge, :first, kind) + accounts_on(merge, :second, kind)
}

fn accounts_on(merge: Merge, server: Server, kind: Kind) -> List<Account> {
  entries = merge.machine(server).entries(kind)
  entries.map(entry => Account { server, name: entry.name, id: entry.id, owner: 0 })
}

// An account can be named by its ID too. As with chown, a name that looks like a number wins.
fn positions_by_word(accounts: [Account]) -> Map<AccountName, Size> {
  claim every word: AccountName { result.get(word) == position_of(word, accounts) }

  var positions = Map<AccountName, Size>()
  for at, account in reverse accounts {
    invariant every word: AccountName {
      if positions.get(word) is some(found) {
        at <= found < accounts.size
          and has_number(accounts[found], word)
          and every other in at..found { not has_number(accounts[other], word) }
      } else {
        every other in at..accounts.size { not has_number(accounts[other], word) }
      }
    }

    positions[AccountName { server: account.server, name: "{account.id}" }] = at
  }

  spec by_number = positions
  for at, account in accounts {
    invariant every word: AccountName {
      if accounts[..at].find_last_where(other => has_name(other, word)) is some(found) {
        positions.get(word) == found
      } else {
        positions.get(word) == by_number.get(word)
      }
    }

    positions[AccountName { server: account.server, name: account.name }] = at
  }

  positions
}
