// Explains each of merge.txt's renames that can't be made.
part proofs/name_clashes

import ./account_file { is_safe_first_field, spaced_members }
import ./ids { Account, Kind, Server }
import ./merge { Machine, Machines, lists_name }
import ./merge_file { at_line }
import ./renames { Rename, Renames, has_account, new_name }

spec fn lists_after_space(machine: Machine, name: Text) -> Bool {
  opaque

  any group in machine.groups { spaced_members(group).has(name) }
}

// A different person, or group, on the other server ends with the new name.
spec fn makes_namesakes(rename: Rename, asked: [Rename], accounts: [Account]) -> Bool {
  any a in accounts {
    any b in accounts {
      a.server == rename.server
        and a.name == rename.from
        and b.server != a.server
        and b.owner != a.owner
        and new_name(b.server, b.name, asked) == rename.to
    }
  }
}

// None of the reasons to refuse a rename applies.
pub spec fn are_allowed(
  asked: [Rename],
  accounts: [Account],
  machines: Machines,
  kind: Kind,
) -> Bool {
  opaque

  asked.all_distinct(rename => (rename.server, rename.from))
    and asked.all_distinct(rename => (rename.server, rename.to))
    and every rename in asked {
      is_safe_first_field(rename.to)
        and not has_account(accounts, rename.server, rename.to)
        and not (kind is :user and lists_name(machines.of(rename.server), rename.to))
        and not makes_namesakes(rename, asked, accounts)
        and not (kind is :user and lists_after_space(machines.of(rename.server), rename.from))
    }
}

// Gives one reason for each rename that can't be made.
pub fn explain(renames: Renames, machines: Machines, accounts: [Account]) -> List<Text> {
  proved require accounts.all_distinct(account => (account.server, account.name))
  claim result.is_empty() == are_allowed(renames.asked, accounts, machines, renames.kind)

  if renames.asked.is_empty() { return [] }
  names = [
    names_in_use(:first, renames, machines, accounts),
    names_in_use(:second, renames, machines, accounts),
  ]

  proof clashes_are_the_reasons(names, renames.asked, accounts, machines, renames.kind)
  renames.asked.filter_map(rename => problem(machines, rename, try objection_to(rename, names)))
}

type Objection =
  | twice
  | bad_name
  | taken
  | given_twice
  | listed
  | namesake
  | spaced(group_line: Int)

// The names on one server that a rename could clash with.
data NamesInUse {
  renamed_twice: Set<Text>,
  given_twice: Set<Text>,
  members: Set<Text>,
  spaced_lines: Map<Text, Int>,
  owners: Map<Text, Size>,
  final_holders: Map<Text, Holder>,
}

// Who would end with a name. It's only several owners if some rename is refused.
type Holder = owner(Size) | several

fn names_in_use(
  server: Server,
  renames: Renames,
  machines: Machines,
  accounts: [Account],
) -> NamesInUse {
  proved require accounts.all_distinct(account => (account.server, account.name))
  claim result.describes(server, renames.asked, accounts, machines, renames.kind)

  machine = machines.of(server)
  NamesInUse {
    renamed_twice: repeated(server, renames.asked, rename => rename.from),
    given_twice: repeated(server, renames.asked, rename => rename.to),
    members: if renames.kind is :user { listed_names(machine) } else { Set() },
    spaced_lines: if renames.kind is :user { first_spaced_lines(machine) } else { Map() },
    owners: owners_by_name(server, accounts),
    final_holders: final_holders(server, renames, accounts),
  }
}

fn repeated(server: Server, asked: [Rename], name_in: fn(Rename) -> Text) -> Set<Text> {
  claim every name: Text {
    result.has(name) == is_repeated(name, server, asked, name_in)
  }

  var seen = Set<Text>(), again = Set<Text>()
  for at, rename in asked {
    invariant every name: Text {
      seen.has(name) == any earlier in 0..at {
        asked[earlier].server == server and name_in(asked[earlier]) == name
      }
    }

    if rename.server != server { continue }
    name = name_in(rename)
    if seen.has(name) { again.add(name) } else { seen.add(name) }
  }

  again
}

fn owners_by_name(server: Server, accounts: [Account]) -> Map<Text, Size> {
  proved require accounts.all_distinct(account => (account.server, account.name))
  claim are_owners(result, server, accounts)

  var owners = Map<Text, Size>()
  for account in accounts {
    if account.server == server { owners[account.name] = account.owner }
  }

  owners
}

fn final_holders(server: Server, renames: Renames, accounts: [Account]) -> Map<Text, Holder> {
  claim are_final_holders(result, server, renames.asked, accounts)

  var holders = Map<Text, Holder>()
  for account in accounts {
    if account.server != server { continue }
    name = renames.final_name(server, account.name)
    edit holder = holders.get_or_insert(name, :owner(account.owner))
    if holder != :owner(account.owner) { holder = :several }
  }

  holders
}

fn listed_names(machine: Machine) -> Set<Text> {
  claim every name: Text { result.has(name) == lists_name(machine, name) }

  var names = Set<Text>()
  for group in machine.groups { names.extend(group.members) }
  names
}

// glibc skips a space before a member's name, but usermod -l takes it for part of the name. So it
// would leave the old name there, and the user would be out of that group on that server.
fn first_spaced_lines(machine: Machine) -> Map<Text, Int> {
  claim every name: Text { result.has(name) == lists_after_space(machine, name) }

  var lines = Map<Text, Int>()
  for group in machine.groups {
    for name in spaced_members(group) {
      if not lines.has(name) { lines[name] = group.line }
    }
  }

  lines
}

// A name isn't free even if its account is renamed too, so the steps are safe in any order.
fn objection_to(rename: Rename, names: [NamesInUse; 2]) -> Objection? {
  claim (result is none) == is_clear(rename, names)

  here = names[Int(rename.server)]
  there = names[Int(rename.server.other())]
  if here.renamed_twice.has(rename.from) { return :twice }
  if not is_safe_first_field(rename.to) { return :bad_name }
  if here.owners.has(rename.to) { return :taken }
  if here.given_twice.has(rename.to) { return :given_twice }
  if here.members.has(rename.to) { return :listed }
  if there.final_holders.get(rename.to) is some(holder)
      and holder != :owner(here.owners[rename.from]) {
    return :namesake
  }

  :spaced(try here.spaced_lines.get(rename.from))
}

fn problem(machines: Machines, rename: Rename, objection: Objection) -> Text {
  Rename { line, kind, server, from, to } = rename
  here = machines.of(server).name
  there = machines.of(server.other()).name
  reason = match objection {
    :twice => "it's renamed more than once"
    :bad_name => "\"{to}\" isn't a usable name"
    :taken => "{here} already has a {kind.name} {to}"
    :given_twice => "another {kind.name} on {here} is renamed {to} too"
    :listed => "a member list in {here}/group already has {to}, so they'd join that group"
    :namesake => "a different {kind.owner_noun} on {there} ends with that name"
    :spaced(group_line) =>
      "{here}/group:{group_line} has a space before that name, so usermod would miss it. "
        + "Take the space out, on {here} and in this copy."
  }

  at_line(line, "can't rename {here}:{from} to {to}: {reason}")
}
