// Gives the accounts the new names that merge.txt asks for. rename_check.stet says whether they may
// have them.
import ./account_file { Entry }
import ./ids { Account, Kind, Server }
import ./merge { Machine, Machines, Merge }
import ./merge_file { Instruction }

pub data Rename { line: Int, kind: Kind, server: Server, from: Text, to: Text }

pub spec fn asked_in(merge: Merge, kind: Kind) -> List<Rename> {
  opaque

  claim every rename in result { rename.kind == kind }

  merge.instructions.flat_map(instruction => asked_by(instruction, kind))
}

spec fn asked_by(instruction: Instruction, kind: Kind) -> List<Rename> {
  :rename(to) = instruction.verb else return []
  if instruction.kind != kind { return [] }
  instruction.accounts.map(word => {
    Rename { line: instruction.line, kind, server: word.server, from: word.name, to }
  })
}

// The position of the rename that's asked for this account.
spec fn find_rename(server: Server, name: Text, asked: [Rename]) -> Int? {
  asked.find_last_where(rename => rename.server == server and rename.from == name)
}

pub spec fn new_name(server: Server, name: Text, asked: [Rename]) -> Text {
  if find_rename(server, name, asked) is some(at) { asked[at].to } else { name }
}

pub spec fn has_account(accounts: [Account], server: Server, name: Text) -> Bool {
  any account in accounts { account.server == server and account.name == name }
}

// Each step is one that's asked for, and each account whose name changes has one.
pub spec fn are_steps_for(steps: [Rename], accounts: [Account], asked: [Rename]) -> Bool {
  (every step in steps {
    asked.has(step) and has_account(accounts, step.server, step.from)
  })
    and every account in accounts {
      (any step in steps { step.server == account.server and step.from == account.name })
        or new_name(account.server, account.name, asked) == account.name
    }
}

pub spec fn are_renamed(before: [Account], after: [Account], asked: [Rename]) -> Bool {
  after.size == before.size and every at, account in before {
    after[at] == Account { ..account, name: new_name(account.server, account.name, asked) }
  }
}

// Only the accounts' names and the members' differ.
pub spec fn is_renamed(
  before: Machine,
  after: Machine,
  server: Server,
  users: [Rename],
  groups: [Rename],
) -> Bool {
  after.name == before.name
    and after.users.size == before.users.size
    and after.groups.size == before.groups.size
    and (every at, user in before.users {
      after.users[at] == Entry { ..user, name: new_name(server, user.name, users) }
    })
    and every at, group in before.groups {
      is_renamed_group(group, after.groups[at], server, users, groups)
    }
}

spec fn is_renamed_group(
  before: Entry,
  after: Entry,
  server: Server,
  users: [Rename],
  groups: [Rename],
) -> Bool {
  after == Entry { ..before, name: new_name(server, before.name, groups), members: after.members }
    and after.members.size == before.members.size
    and every at, member in before.members { after.members[at] == new_name(server, member, users) }
}

pub spec fn has_new_names(loaded: Merge, renamed: Machines) -> Bool {
  opaque

  every server: Server {
    is_renamed(
      loaded.machines.of(server),
      renamed.of(server),
      server,
      asked_in(loaded, :user),
      asked_in(loaded, :group),
    )
  }
}

// What merge.txt asks for the users of both servers, or for their groups.
pub type Renames {
  pub readonly kind: Kind,
  pub readonly asked: List<Rename>,
  positions: Map<(Server, Text), Int>,
}
  claim every name: (Server, Text) { @positions.get(name) == find_rename(name.0, name.1, @asked) }

pub fn Renames.new(merge: Merge, kind: Kind) -> Renames {
  claim result.kind == kind and result.asked == asked_in(merge, kind)

  var asked = List<Rename>()
  for instruction in merge.instructions {
    if instruction.kind == kind and instruction.verb is :rename(to) {
      for word in instruction.accounts {
        asked.push(Rename {
          line: instruction.line,
          kind,
          server: word.server,
          from: word.name,
          to,
        })
      }
    }
  }

  var positions = Map<(Server, Text), Int>()
  for at, rename in asked { positions[(rename.server, rename.from)] = at }

  Renames { kind, asked, positions }
}

pub fn Renames.final_name(self, server: Server, name: Text) -> Text {
  claim result == new_name(server, name, @asked)

  if @positions.get((server, name)) is some(at) { @asked[at].to } else { name }
}

fn Renames.apply(self, server: Server, edit name: Text) {
  claim name == new_name(server, old name, @asked)

  if @positions.get((server, name)) is some(at) { name = @asked[at].to }
}

// Returns the renames that it made, in the order of these accounts.
pub fn Renames.rename_accounts(self, edit accounts: List<Account>) -> List<Rename> {
  claim are_steps_for(result, old accounts, @asked)
  claim are_renamed(old accounts, accounts, @asked)

  steps = accounts.filter_map(account => @asked[try @positions.get((account.server, account.name))])
  for edit account in accounts { @apply(account.server, edit account.name) }
  steps
}

// Does to both servers' files what usermod -l and groupmod -n would.
pub fn renamed_machines(take merge: Merge, users: Renames, groups: Renames) -> Machines {
  proved require users.asked == asked_in(merge, :user), groups.asked == asked_in(merge, :group)
  claim has_new_names(old merge, result)

  var machines = take merge.machines
  rename_on(edit machines.first, :first, users, groups)
  rename_on(edit machines.second, :second, users, groups)
  machines
}

fn rename_on(edit machine: Machine, server: Server, users: Renames, groups: Renames) {
  claim is_renamed(old machine, machine, server, users.asked, groups.asked)

  users.rename_users(server, edit machine.users)
  for edit group in machine.groups { rename_group(edit group, server, users, groups) }
}

fn Renames.rename_users(self, server: Server, edit users: List<Entry>) {
  claim users.size == (old users).size
  claim every at, user in old users {
    users[at] == Entry { ..user, name: new_name(server, user.name, @asked) }
  }

  for edit user in users { @apply(server, edit user.name) }
}

fn rename_group(edit group: Entry, server: Server, users: Renames, groups: Renames) {
  claim is_renamed_group(old group, group, server, users.asked, groups.asked)

  groups.apply(server, edit group.name)
  for edit member in group.members { users.apply(server, edit member) }
}
