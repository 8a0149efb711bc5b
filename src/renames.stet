// Checks merge.txt's renames, and gives the accounts their new names.
import ./account_file { is_account_name }
import ./ids { Account, Kind, Server }
import ./merge { Machine, Merge }
import ./merge_file { at_line }

pub data Rename { line: Int, kind: Kind, server: Server, from: Text, to: Text }

// What merge.txt asks for the users of both servers, or for their groups.
pub type Renames { kind: Kind, asked: List<Rename>, positions: Map<(Server, Text), Size> }

pub fn Renames.new(merge: Merge, kind: Kind) -> Renames {
  var asked = List<Rename>()
  for instruction in merge.instructions {
    if instruction.kind == kind and instruction.verb is :rename(to) {
      for word in instruction.accounts {
        asked.push(Rename {
          line: instruction.line,
          kind,
          server: word.server,
          from: word.name,
          to,
        })
      }
    }
  }

  var positions = Map<(Server, Text), Size>()
  for at, rename in asked { positions[(rename.server, rename.from)] = at }

  Renames { kind, asked, positions }
}

fn Renames.final_name(self, server: Server, name: Text) -> Text {
  if @positions.get((server, name)) is some(at) { @asked[at].to } else { name }
}

fn Renames.apply(self, server: Server, edit name: Text) {
  if @positions.get((server, name)) is some(at) { name = @asked[at].to }
}

// The renames, in the order of these accounts.
pub fn Renames.steps(self, accounts: [Account]) -> List<Rename> {
  accounts.filter_map(account => @asked[try @positions.get((account.server, account.name))])
}

pub fn Renames.rename_accounts(self, edit accounts: List<Account>) {
  for edit account in accounts { @apply(account.server, edit account.name) }
}

// Does to both servers' files what usermod -l and groupmod -n would.
pub fn rename_files(edit merge: Merge, users: Renames, groups: Renames) {
  rename_on(edit merge.machines[0], :first, users, groups)
  rename_on(edit merge.machines[1], :second, users, groups)
}

fn rename_on(edit machine: Machine, server: Server, users: Renames, groups: Renames) {
  for edit user in machine.users { users.apply(server, edit user.name) }
  for edit group in machine.groups {
    groups.apply(server, edit group.name)
    for edit member in group.members { users.apply(server, edit member) }
  }
}

// Gives one reason for each rename that can't be made.
pub fn Renames.explain(self, merge: Merge, accounts: [Account]) -> List<Text> {
  if @asked.is_empty() { return [] }
  names = @names_in_use(merge, accounts)
  @asked.filter_map(rename => problem(merge, rename, try names.objection_to(rename)))
}

type Objection = twice | bad_name | taken | given_twice | listed | namesake

// The names on each server that a rename could clash with.
data NamesInUse {
  renamed_twice: Set<(Server, Text)>,
  given_twice: Set<(Server, Text)>,
  members: Set<(Server, Text)>,
  owners: Map<(Server, Text), Size>,
  final_holders: Map<(Server, Text), Holder>,
}

// Who would end with a name. It's only several owners if some rename is refused.
type Holder = owner(Size) | several

fn Renames.names_in_use(self, merge: Merge, accounts: [Account]) -> NamesInUse {
  NamesInUse {
    renamed_twice: repeated(@asked.map(rename => (rename.server, rename.from))),
    given_twice: repeated(@asked.map(rename => (rename.server, rename.to))),
    members: if @kind is :user { listed_names(merge) } else { Set() },
    owners: Map.of(accounts, account => ((account.server, account.name), account.owner)),
    final_holders: @final_holders(accounts),
  }
}

fn Renames.final_holders(self, accounts: [Account]) -> Map<(Server, Text), Holder> {
  var holders = Map<(Server, Text), Holder>()
  for account in accounts {
    name = (account.server, @final_name(account.server, account.name))
    edit holder = holders.get_or_insert(name, :owner(account.owner))
    if holder != :owner(account.owner) { holder = :several }
  }

  holders
}

fn repeated(names: [(Server, Text)]) -> Set<(Server, Text)> {
  var seen = Set<(Server, Text)>(), again = Set<(Server, Text)>()
  for name in names {
    if seen.has(name) { again.add(name) } else { seen.add(name) }
  }

  again
}

fn listed_names(merge: Merge) -> Set<(Server, Text)> {
  var names = Set<(Server, Text)>()
  for server in Server.all {
    for group in merge.machine(server).groups {
      for member in group.members { names.add((server, member)) }
    }
  }

  names
}

// A name isn't free even if its account is renamed too, so the steps are safe in any order.
fn NamesInUse.objection_to(self, rename: Rename) -> Objection? {
  old_name = (rename.server, rename.from)
  new_name = (rename.server, rename.to)
  if @renamed_twice.has(old_name) { return :twice }
  if not is_account_name(rename.to) { return :bad_name }
  if @owners.has(new_name) { return :taken }
  if @given_twice.has(new_name) { return :given_twice }
  if @members.has(new_name) { return :listed }
  holder = try @final_holders.get((rename.server.other(), rename.to))
  if holder is :owner(owner) and @owners.get(old_name) == owner { none } else { :namesake }
}

fn problem(merge: Merge, rename: Rename, objection: Objection) -> Text {
  Rename { line, kind, server, from, to } = rename
  here = merge.machine(server).name
  there = merge.machine(server.other()).name
  reason = match objection {
    :twice => "it's renamed more than once"
    :bad_name => "\"{to}\" isn't a usable name"
    :taken => "{here} already has a {kind.name} {to}"
    :given_twice => "another {kind.name} on {here} is renamed {to} too"
    :listed => "a member list in {here}/group already has {to}, so they'd join that group"
    :namesake => "a different {kind.owner_noun} on {there} ends with that name"
  }

  at_line(line, "can't rename {here}:{from} to {to}: {reason}")
}
