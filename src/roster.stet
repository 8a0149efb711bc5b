// Applies merge.txt to the users, or the groups, of both servers: who owns each account, and which
// ones are pinned.
import graph { UnionFind }
import ./ids { Account, Id, Kind, Server }
import ./merge { Merge }
import ./merge_file { AccountName, at_line }

// The kernel treats root's number and nobody's specially, whatever the account files say.
const always_pinned: [Id; 2] = [0, 65_534]

pub data Roster {
  kind: Kind,
  accounts: List<Account>,
  pin_lines: Map<Size, Int>,  // the line of each pin that the administrator could remove
}

// Adds a reason for each account that merge.txt names and the server doesn't have.
pub fn Roster.new(merge: Merge, kind: Kind, edit reasons: List<Text>) -> Roster {
  var accounts = unrelated_accounts(merge, kind)
  positions = positions_by_word(accounts)
  var owners = UnionFind.new(), pin_lines = Map<Size, Int>()
  for instruction in merge.instructions {
    if instruction.kind != kind { continue }
    var named = List<Size>()
    for account in instruction.accounts {
      if positions.get(account) is some(at) {
        named.push(at)
      } else {
        server_name = merge.machine(account.server).name
        reasons.push(at_line(instruction.line, "{server_name} has no {kind.name} {account.name}"))
      }
    }

    for at in named {
      match instruction.verb {
        :same => _ = owners.union(named[0], at)
        :pin => if not always_pinned.has(accounts[at].id) { pin_lines[at] = instruction.line }
      }
    }
  }

  var numbers_by_root = Map<Size, Size>()  // Owners are numbered from 0, with no gaps.
  for at, edit account in accounts {
    account.owner = numbers_by_root.get_or_insert(owners.find(at), numbers_by_root.size)
    account.is_pinned = pin_lines.has(at) or always_pinned.has(account.id)
  }

  Roster { kind, accounts, pin_lines }
}

fn unrelated_accounts(merge: Merge, kind: Kind) -> List<Account> {
  var accounts = List<Account>()
  for server in Server.all {
    for entry in merge.machine(server).entries(kind) {
      accounts.push(Account { server, name: entry.name, id: entry.id, owner: accounts.size })
    }
  }

  accounts
}

// An account can be named by its ID too. As with chown, a name that looks like a number wins.
fn positions_by_word(accounts: [Account]) -> Map<AccountName, Size> {
  var positions = Map<AccountName, Size>()
  for at, account in reverse accounts {
    positions[AccountName { server: account.server, name: "{account.id}" }] = at
  }

  for at, account in accounts {
    positions[AccountName { server: account.server, name: account.name }] = at
  }

  positions
}
