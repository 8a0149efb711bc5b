// Checks merge.txt's renames, and gives the accounts their new names.
part proofs/renames

import ./account_file { Entry, is_account_name, spaced_members }
import ./ids { Account, Kind, Server }
import ./merge { Machine, Merge }
import ./merge_file { Instruction, at_line }
import ./roster { lists_everyone }

pub data Rename { line: Int, kind: Kind, server: Server, from: Text, to: Text }

pub spec fn asked_in(merge: Merge, kind: Kind) -> List<Rename> {
  opaque

  claim every rename in result { rename.kind == kind }

  merge.instructions.flat_map(instruction => asked_by(instruction, kind))
}

spec fn asked_by(instruction: Instruction, kind: Kind) -> List<Rename> {
  :rename(to) = instruction.verb else return []
  if instruction.kind != kind { return [] }
  instruction.accounts.map(word => {
    Rename { line: instruction.line, kind, server: word.server, from: word.name, to }
  })
}

spec fn position_of(server: Server, name: Text, asked: [Rename]) -> Int? {
  asked.find_last_where(rename => rename.server == server and rename.from == name)
}

pub spec fn new_name(server: Server, name: Text, asked: [Rename]) -> Text {
  if position_of(server, name, asked) is some(at) { asked[at].to } else { name }
}

pub spec fn has_name(accounts: [Account], server: Server, name: Text) -> Bool {
  any account in accounts { account.server == server and account.name == name }
}

pub spec fn lists_name(machine: Machine, name: Text) -> Bool {
  any group in machine.groups { group.members.has(name) }
}

spec fn lists_after_space(machine: Machine, name: Text) -> Bool {
  any group in machine.groups { spaced_members(group).has(name) }
}

// A different person, or group, on the other server ends with the new name.
spec fn makes_namesakes(rename: Rename, asked: [Rename], accounts: [Account]) -> Bool {
  any a in accounts {
    any b in accounts {
      a.server == rename.server
        and a.name == rename.from
        and b.server != a.server
        and b.owner != a.owner
        and new_name(b.server, b.name, asked) == rename.to
    }
  }
}

// None of the reasons to refuse a rename applies.
pub spec fn are_allowed(asked: [Rename], accounts: [Account], merge: Merge, kind: Kind) -> Bool {
  opaque

  asked.all_distinct(rename => (rename.server, rename.from))
    and asked.all_distinct(rename => (rename.server, rename.to))
    and every rename in asked {
      is_account_name(rename.to)
        and not has_name(accounts, rename.server, rename.to)
        and not (kind is :user and lists_name(merge.machine(rename.server), rename.to))
        and not makes_namesakes(rename, asked, accounts)
        and not (kind is :user and lists_after_space(merge.machine(rename.server), rename.from))
    }
}

// Each step is one that's asked for, and each account whose name changes has one.
pub spec fn are_steps_for(steps: [Rename], accounts: [Account], asked: [Rename]) -> Bool {
  (every step in steps {
    asked.has(step) and has_name(accounts, step.server, step.from)
  })
    and every account in accounts {
      (any step in steps { step.server == account.server and step.from == account.name })
        or new_name(account.server, account.name, asked) == account.name
    }
}

pub spec fn are_renamed(before: [Account], after: [Account], asked: [Rename]) -> Bool {
  after.size == before.size and every at, account in before {
    after[at] == Account { ..account, name: new_name(account.server, account.name, asked) }
  }
}

// Only the accounts' names and the members' differ.
pub spec fn is_renamed(
  before: Machine,
  after: Machine,
  server: Server,
  users: [Rename],
  groups: [Rename],
) -> Bool {
  after.name == before.name
    and after.users.size == before.users.size
    and after.groups.size == before.groups.size
    and (every at, user in before.users {
      after.users[at] == Entry { ..user, name: new_name(server, user.name, users) }
    })
    and every at, group in before.groups {
      is_renamed_group(group, after.groups[at], server, users, groups)
    }
}

spec fn is_renamed_group(
  before: Entry,
  after: Entry,
  server: Server,
  users: [Rename],
  groups: [Rename],
) -> Bool {
  after == Entry { ..before, name: new_name(server, before.name, groups), members: after.members }
    and after.members.size == before.members.size
    and every at, member in before.members { after.members[at] == new_name(server, member, users) }
}

pub spec fn has_new_names(loaded: Merge, renamed: Merge) -> Bool {
  opaque

  every server: Server {
    is_renamed(
      loaded.machine(server),
      renamed.machine(server),
      server,
      asked_in(loaded, :user),
      asked_in(loaded, :group),
    )
  }
}

// What merge.txt asks for the users of both servers, or for their groups.
pub type Renames {
  pub readonly kind: Kind,
  pub readonly asked: List<Rename>,
  positions: Map<(Server, Text), Int>,
}
  claim every name: (Server, Text) { @positions.get(name) == position_of(name.0, name.1, @asked) }

pub fn Renames.new(merge: Merge, kind: Kind) -> Renames {
  claim result.kind == kind and result.asked == asked_in(merge, kind)

  var asked = List<Rename>()
  for instruction in merge.instructions {
    if instruction.kind == kind and instruction.verb is :rename(to) {
      for word in instruction.accounts {
        asked.push(Rename {
          line: instruction.line,
          kind,
          server: word.server,
          from: word.name,
          to,
        })
      }
    }
  }

  var positions = Map<(Server, Text), Int>()
  for at, rename in asked { positions[(rename.server, rename.from)] = at }

  Renames { kind, asked, positions }
}

fn Renames.final_name(self, server: Server, name: Text) -> Text {
  claim result == new_name(server, name, @asked)

  if @positions.get((server, name)) is some(at) { @asked[at].to } else { name }
}

fn Renames.apply(self, server: Server, edit name: Text) {
  claim name == new_name(server, old name, @asked)

  if @positions.get((server, name)) is some(at) { name = @asked[at].to }
}

// The renames, in the order of these accounts.
pub fn Renames.steps(self, accounts: [Account]) -> List<Rename> {
  claim are_steps_for(result, accounts, @asked)

  accounts.filter_map(account => @asked[try @positions.get((account.server, account.name))])
}

pub fn Renames.rename_accounts(self, edit accounts: List<Account>) {
  claim are_renamed(old accounts, accounts, @asked)

  for edit account in accounts { @apply(account.server, edit account.name) }
}

// Does to both servers' files what usermod -l and groupmod -n would.
pub fn rename_files(edit merge: Merge, users: Renames, groups: Renames) {
  proved require users.asked == asked_in(merge, :user), groups.asked == asked_in(merge, :group)
  claim has_new_names(old merge, merge)

  rename_on(edit merge.machines[0], :first, users, groups)
  rename_on(edit merge.machines[1], :second, users, groups)
}

fn rename_on(edit machine: Machine, server: Server, users: Renames, groups: Renames) {
  claim is_renamed(old machine, machine, server, users.asked, groups.asked)

  users.rename_users(server, edit machine.users)
  for edit group in machine.groups { rename_group(edit group, server, users, groups) }
}

fn Renames.rename_users(self, server: Server, edit users: List<Entry>) {
  claim users.size == (old users).size
  claim every at, user in old users {
    users[at] == Entry { ..user, name: new_name(server, user.name, @asked) }
  }

  for edit user in users { @apply(server, edit user.name) }
}

fn rename_group(edit group: Entry, server: Server, users: Renames, groups: Renames) {
  claim is_renamed_group(old group, group, server, users.asked, groups.asked)

  groups.apply(server, edit group.name)
  for edit member in group.members { users.apply(server, edit member) }
}

// Gives one reason for each rename that can't be made.
pub fn Renames.explain(self, merge: Merge, accounts: [Account]) -> List<Text> {
  proved require accounts.all_distinct(account => (account.server, account.name))
  claim result.is_empty() == are_allowed(@asked, accounts, merge, @kind)

  if @asked.is_empty() { return [] }
  names = @names_in_use(merge, accounts)
  prove if every rename in @asked { not names.renamed_twice.has((rename.server, rename.from)) } {
    names.renamed_twice.is_empty()
  } by {
    prove if names.renamed_twice.keys().first() is some(name) { names.renamed_twice.has(name) }
  }

  prove if every rename in @asked { not names.given_twice.has((rename.server, rename.to)) } {
    names.given_twice.is_empty()
  } by {
    prove if names.given_twice.keys().first() is some(name) { names.given_twice.has(name) }
  }

  prove if are_allowed(@asked, accounts, merge, @kind) {
    every rename in @asked { not names.spaced_lines[Int(rename.server)].has(rename.from) }
  }

  prove if are_allowed(@asked, accounts, merge, @kind) {
    names.renamed_twice.is_empty() and names.given_twice.is_empty()
  }

  @asked.filter_map(rename => problem(merge, rename, try names.objection_to(rename)))
}

type Objection =
  | twice
  | bad_name
  | taken
  | given_twice
  | listed
  | namesake
  | spaced(group_line: Int)

// The names on each server that a rename could clash with.
data NamesInUse {
  renamed_twice: Set<(Server, Text)>,
  given_twice: Set<(Server, Text)>,
  members: [Set<Text>; 2],
  spaced_lines: [Map<Text, Int>; 2],
  owners: Map<(Server, Text), Size>,
  final_holders: Map<(Server, Text), Holder>,
}

// Who would end with a name. It's only several owners if some rename is refused.
type Holder = owner(Size) | several

spec fn NamesInUse.describes(
  self,
  asked: [Rename],
  accounts: [Account],
  merge: Merge,
  kind: Kind,
) -> Bool {
  (every name in @renamed_twice {
    any rename in asked { (rename.server, rename.from) == name }
  })
    and @renamed_twice.is_empty() == asked.all_distinct(rename => (rename.server, rename.from))
    and (every name in @given_twice {
      any rename in asked { (rename.server, rename.to) == name }
    })
    and @given_twice.is_empty() == asked.all_distinct(rename => (rename.server, rename.to))
    and (every rename in asked {
      @members[Int(rename.server)].has(rename.to)
        == (kind is :user and lists_name(merge.machine(rename.server), rename.to))
    })
    and (every rename in asked {
      @spaced_lines[Int(rename.server)].has(rename.from)
        == (kind is :user and lists_after_space(merge.machine(rename.server), rename.from))
    })
    and (every rename in asked {
      @owners.has((rename.server, rename.to)) == has_name(accounts, rename.server, rename.to)
    })
    and every rename in asked {
      if @owners.get((rename.server, rename.from)) is some(owner) {
        (@final_holders.get((rename.server.other(), rename.to)) is some(holder)
            and holder != :owner(owner))
          == makes_namesakes(rename, asked, accounts)
      }
    }
}

fn Renames.names_in_use(self, merge: Merge, accounts: [Account]) -> NamesInUse {
  proved require accounts.all_distinct(account => (account.server, account.name))
  claim result.describes(@asked, accounts, merge, @kind)

  NamesInUse {
    renamed_twice: repeated(@asked.map(rename => (rename.server, rename.from))),
    given_twice: repeated(@asked.map(rename => (rename.server, rename.to))),
    members: if @kind is :user {
      [listed_names(merge.machines[0]), listed_names(merge.machines[1])]
    } else {
      [Set(), Set()]
    },
    spaced_lines: if @kind is :user {
      [first_spaced_lines(merge.machines[0]), first_spaced_lines(merge.machines[1])]
    } else {
      [Map(), Map()]
    },
    owners: Map.of(accounts, account => ((account.server, account.name), account.owner)),
    final_holders: @final_holders(accounts),
  }
}

fn Renames.final_holders(self, accounts: [Account]) -> Map<(Server, Text), Holder> {
  claim every name: (Server, Text) {
    every owner: Size {
      (result.get(name) is some(holder) and holder != :owner(owner)) == any account in accounts {
        account.server == name.0
          and new_name(account.server, account.name, @asked) == name.1
          and account.owner != owner
      }
    }
  }

  var holders = Map<(Server, Text), Holder>()
  for account in accounts {
    name = (account.server, @final_name(account.server, account.name))
    edit holder = holders.get_or_insert(name, :owner(account.owner))
    if holder != :owner(account.owner) { holder = :several }
  }

  holders
}

fn repeated(names: [(Server, Text)]) -> Set<(Server, Text)> {
  claim every name in result { names.has(name) }
  claim result.is_empty() == names.all_distinct(name => name)

  var seen = Set<(Server, Text)>(), again = Set<(Server, Text)>()
  for at, name in names {
    invariant every key: (Server, Text) {
      seen.has(key) == any earlier in 0..at { names[earlier] == key }
    }

    if seen.has(name) { again.add(name) } else { seen.add(name) }
  }

  again
}

fn listed_names(machine: Machine) -> Set<Text> {
  claim every name: Text { result.has(name) == lists_name(machine, name) }

  var names = Set<Text>()
  for group in machine.groups { names.extend(group.members) }
  names
}

// glibc skips a space before a member's name, but usermod -l takes it for part of the name. So it
// would leave the old name there, and the user would be out of that group on that server.
fn first_spaced_lines(machine: Machine) -> Map<Text, Int> {
  claim every name: Text { result.has(name) == lists_after_space(machine, name) }

  var lines = Map<Text, Int>()
  for group in machine.groups {
    for name in spaced_members(group) {
      if not lines.has(name) { lines[name] = group.line }
    }
  }

  lines
}

// A name isn't free even if its account is renamed too, so the steps are safe in any order.
fn NamesInUse.objection_to(self, rename: Rename) -> Objection? {
  old_name = (rename.server, rename.from)
  wanted = (rename.server, rename.to)
  if @renamed_twice.has(old_name) { return :twice }
  if not is_account_name(rename.to) { return :bad_name }
  if @owners.has(wanted) { return :taken }
  if @given_twice.has(wanted) { return :given_twice }
  if @members[Int(rename.server)].has(rename.to) { return :listed }
  if @final_holders.get((rename.server.other(), rename.to)) is some(holder)
      and holder != :owner(@owners[old_name]) {
    return :namesake
  }

  :spaced(try @spaced_lines[Int(rename.server)].get(rename.from))
}

fn problem(merge: Merge, rename: Rename, objection: Objection) -> Text {
  Rename { line, kind, server, from, to } = rename
  here = merge.machine(server).name
  there = merge.machine(server.other()).name
  reason = match objection {
    :twice => "it's renamed more than once"
    :bad_name => "\"{to}\" isn't a usable name"
    :taken => "{here} already has a {kind.name} {to}"
    :given_twice => "another {kind.name} on {here} is renamed {to} too"
    :listed => "a member list in {here}/group already has {to}, so they'd join that group"
    :namesake => "a different {kind.owner_noun} on {there} ends with that name"
    :spaced(group_line) =>
      "{here}/group:{group_line} has a space before that name, so usermod would miss it. "
        + "Take the space out, on {here} and in this copy."
  }

  at_line(line, "can't rename {here}:{from} to {to}: {reason}")
}
