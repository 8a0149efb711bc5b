// Explains each of merge.txt's renames that can't be made.
import ./account_file { is_account_name, spaced_members }
import ./ids { Account, Kind, Server }
import ./merge { Machine, Merge }
import ./merge_file { at_line }
import ./renames { Rename, Renames, has_account, new_name }

pub spec fn lists_name(machine: Machine, name: Text) -> Bool {
  any group in machine.groups { group.members.has(name) }
}

spec fn lists_after_space(machine: Machine, name: Text) -> Bool {
  any group in machine.groups { spaced_members(group).has(name) }
}

// A different person, or group, on the other server ends with the new name.
spec fn makes_namesakes(rename: Rename, asked: [Rename], accounts: [Account]) -> Bool {
  any a in accounts {
    any b in accounts {
      a.server == rename.server
        and a.name == rename.from
        and b.server != a.server
        and b.owner != a.owner
        and new_name(b.server, b.name, asked) == rename.to
    }
  }
}

// None of the reasons to refuse a rename applies.
pub spec fn are_allowed(asked: [Rename], accounts: [Account], merge: Merge, kind: Kind) -> Bool {
  opaque

  asked.all_distinct(rename => (rename.server, rename.from))
    and asked.all_distinct(rename => (rename.server, rename.to))
    and every rename in asked {
      is_account_name(rename.to)
        and not has_account(accounts, rename.server, rename.to)
        and not (kind is :user and lists_name(merge.machine(rename.server), rename.to))
        and not makes_namesakes(rename, asked, accounts)
        and not (kind is :user and lists_after_space(merge.machine(rename.server), rename.from))
    }
}

// Gives one reason for each rename that can't be made.
pub fn explain(renames: Renames, merge: Merge, accounts: [Account]) -> List<Text> {
  proved require accounts.all_distinct(account => (account.server, account.name))
  claim result.is_empty() == are_allowed(renames.asked, accounts, merge, renames.kind)

  if renames.asked.is_empty() { return [] }
  names = names_in_use(renames, merge, accounts)
  prove if every rename in renames.asked {
    not names.renamed_twice.has((rename.server, rename.from))
  } {
    names.renamed_twice.is_empty()
  } by {
    prove if names.renamed_twice.keys().first() is some(name) { names.renamed_twice.has(name) }
  }

  prove if every rename in renames.asked { not names.given_twice.has((rename.server, rename.to)) } {
    names.given_twice.is_empty()
  } by {
    prove if names.given_twice.keys().first() is some(name) { names.given_twice.has(name) }
  }

  prove if are_allowed(renames.asked, accounts, merge, renames.kind) {
    every rename in renames.asked { not names.spaced_lines[Int(rename.server)].has(rename.from) }
  }

  prove if are_allowed(renames.asked, accounts, merge, renames.kind) {
    names.renamed_twice.is_empty() and names.given_twice.is_empty()
  }

  renames.asked.filter_map(rename => problem(merge, rename, try names.objection_to(rename)))
}

type Objection =
  | twice
  | bad_name
  | taken
  | given_twice
  | listed
  | namesake
  | spaced(group_line: Int)

// The names on each server that a rename could clash with.
data NamesInUse {
  renamed_twice: Set<(Server, Text)>,
  given_twice: Set<(Server, Text)>,
  members: [Set<Text>; 2],
  spaced_lines: [Map<Text, Int>; 2],
  owners: Map<(Server, Text), Size>,
  final_holders: Map<(Server, Text), Holder>,
}

// Who would end with a name. It's only several owners if some rename is refused.
type Holder = owner(Size) | several

spec fn NamesInUse.describes(
  self,
  asked: [Rename],
  accounts: [Account],
  merge: Merge,
  kind: Kind,
) -> Bool {
  (every name in @renamed_twice {
    any rename in asked { (rename.server, rename.from) == name }
  })
    and @renamed_twice.is_empty() == asked.all_distinct(rename => (rename.server, rename.from))
    and (every name in @given_twice {
      any rename in asked { (rename.server, rename.to) == name }
    })
    and @given_twice.is_empty() == asked.all_distinct(rename => (rename.server, rename.to))
    and (every rename in asked {
      @members[Int(rename.server)].has(rename.to)
        == (kind is :user and lists_name(merge.machine(rename.server), rename.to))
    })
    and (every rename in asked {
      @spaced_lines[Int(rename.server)].has(rename.from)
        == (kind is :user and lists_after_space(merge.machine(rename.server), rename.from))
    })
    and (every rename in asked {
      @owners.has((rename.server, rename.to)) == has_account(accounts, rename.server, rename.to)
    })
    and every rename in asked {
      if @owners.get((rename.server, rename.from)) is some(owner) {
        (@final_holders.get((rename.server.other(), rename.to)) is some(holder)
            and holder != :owner(owner))
          == makes_namesakes(rename, asked, accounts)
      }
    }
}

fn names_in_use(renames: Renames, merge: Merge, accounts: [Account]) -> NamesInUse {
  proved require accounts.all_distinct(account => (account.server, account.name))
  claim result.describes(renames.asked, accounts, merge, renames.kind)

  NamesInUse {
    renamed_twice: repeated(renames.asked.map(rename => (rename.server, rename.from))),
    given_twice: repeated(renames.asked.map(rename => (rename.server, rename.to))),
    members: if renames.kind is :user {
      [listed_names(merge.machines[0]), listed_names(merge.machines[1])]
    } else {
      [Set(), Set()]
    },
    spaced_lines: if renames.kind is :user {
      [first_spaced_lines(merge.machines[0]), first_spaced_lines(merge.machines[1])]
    } else {
      [Map(), Map()]
    },
    owners: Map.of(accounts, account => ((account.server, account.name), account.owner)),
    final_holders: final_holders(renames, accounts),
  }
}

fn final_holders(renames: Renames, accounts: [Account]) -> Map<(Server, Text), Holder> {
  claim every name: (Server, Text) {
    every owner: Size {
      (result.get(name) is some(holder) and holder != :owner(owner)) == any account in accounts {
        account.server == name.0
          and new_name(account.server, account.name, renames.asked) == name.1
          and account.owner != owner
      }
    }
  }

  var holders = Map<(Server, Text), Holder>()
  for account in accounts {
    name = (account.server, renames.final_name(account.server, account.name))
    edit holder = holders.get_or_insert(name, :owner(account.owner))
    if holder != :owner(account.owner) { holder = :several }
  }

  holders
}

fn repeated(names: [(Server, Text)]) -> Set<(Server, Text)> {
  claim every name in result { names.has(name) }
  claim result.is_empty() == names.all_distinct(name => name)

  var seen = Set<(Server, Text)>(), again = Set<(Server, Text)>()
  for at, name in names {
    invariant every key: (Server, Text) {
      seen.has(key) == any earlier in 0..at { names[earlier] == key }
    }

    if seen.has(name) { again.add(name) } else { seen.add(name) }
  }

  again
}

fn listed_names(machine: Machine) -> Set<Text> {
  claim every name: Text { result.has(name) == lists_name(machine, name) }

  var names = Set<Text>()
  for group in machine.groups { names.extend(group.members) }
  names
}

// glibc skips a space before a member's name, but usermod -l takes it for part of the name. So it
// would leave the old name there, and the user would be out of that group on that server.
fn first_spaced_lines(machine: Machine) -> Map<Text, Int> {
  claim every name: Text { result.has(name) == lists_after_space(machine, name) }

  var lines = Map<Text, Int>()
  for group in machine.groups {
    for name in spaced_members(group) {
      if not lines.has(name) { lines[name] = group.line }
    }
  }

  lines
}

// A name isn't free even if its account is renamed too, so the steps are safe in any order.
fn NamesInUse.objection_to(self, rename: Rename) -> Objection? {
  old_name = (rename.server, rename.from)
  wanted = (rename.server, rename.to)
  if @renamed_twice.has(old_name) { return :twice }
  if not is_account_name(rename.to) { return :bad_name }
  if @owners.has(wanted) { return :taken }
  if @given_twice.has(wanted) { return :given_twice }
  if @members[Int(rename.server)].has(rename.to) { return :listed }
  if @final_holders.get((rename.server.other(), rename.to)) is some(holder)
      and holder != :owner(@owners[old_name]) {
    return :namesake
  }

  :spaced(try @spaced_lines[Int(rename.server)].get(rename.from))
}

fn problem(merge: Merge, rename: Rename, objection: Objection) -> Text {
  Rename { line, kind, server, from, to } = rename
  here = merge.machine(server).name
  there = merge.machine(server.other()).name
  reason = match objection {
    :twice => "it's renamed more than once"
    :bad_name => "\"{to}\" isn't a usable name"
    :taken => "{here} already has a {kind.name} {to}"
    :given_twice => "another {kind.name} on {here} is renamed {to} too"
    :listed => "a member list in {here}/group already has {to}, so they'd join that group"
    :namesake => "a different {kind.owner_noun} on {there} ends with that name"
    :spaced(group_line) =>
      "{here}/group:{group_line} has a space before that name, so usermod would miss it. "
        + "Take the space out, on {here} and in this copy."
  }

  at_line(line, "can't rename {here}:{from} to {to}: {reason}")
}
