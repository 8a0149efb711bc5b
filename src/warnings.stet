// Finds what a plan for numbers leaves for the administrator to settle.
import ./ids { Account, Kind, Server }
import ./merge { Machines }
import ./plan { Plan }
import ./primary_groups { Mismatch }

pub fn find(plan: Plan) -> List<Text> {
  machines = plan.machines
  Kind.all.flat_map(kind => namesake_warnings(plan, kind))
    + Server.all.flat_map(server => unknown_members(machines, server))
    + primary_groups.mismatches(plan).map(mismatch => two_primary_groups(machines, mismatch))
}

pub spec fn has_namesakes(accounts: [Account]) -> Bool {
  any a in accounts {
    any b in accounts { a.name == b.name and a.owner != b.owner }
  }
}

// The accounts that have one name and two owners, in the order of the later ones.
pub fn namesakes(accounts: [Account]) -> List<(Account, Account)> {
  claim result.is_empty() == not has_namesakes(accounts)

  var first_by_name = Map<Text, Account>(), pairs = List<(Account, Account)>()
  for at, account in accounts {
    invariant every name, first in first_by_name {
      first.name == name and accounts[..at].has(first)
    }

    invariant every done in accounts[..at] {
      first_by_name.get(done.name) is some(first)
        and (first.owner == done.owner or not pairs.is_empty())
    }

    first = first_by_name.get_or_insert(account.name, account)
    if first.owner != account.owner { pairs.push((first, account)) }
  }

  pairs
}

// These may be a line that's missing from merge.txt.
fn namesake_warnings(plan: Plan, kind: Kind) -> List<Text> {
  namesakes(plan.of(kind).accounts).map(((a, b)) => {
    first = plan.machines.label(a)
    second = plan.machines.label(b)
    "{first} and {second} are planned as different {kind.name}s. "
      + "Rename one, or add \"common {kind.name} {a.name}\" to merge.txt."
  })
}

// Such a name lets in nobody new, or there would be no plan, but it would let in a later user.
fn unknown_members(machines: Machines, server: Server) -> List<Text> {
  machine = machines.of(server)
  user_names = Set.of(machine.users.map(user => user.name))
  var warnings = List<Text>()
  for group in machine.groups {
    for member in group.members {
      if user_names.has(member) { continue }
      warnings.push(
        "{machine.name}/group:{group.line}: {group.name} lists {member}, who has no account there. "
          + "Anyone who comes with that name will be a member."
      )
    }
  }

  warnings
}

fn two_primary_groups(machines: Machines, mismatch: Mismatch) -> Text {
  Mismatch { first, second } = mismatch
  a = machines.of(:first).name
  b = machines.of(:second).name
  "{a}:{first.name} and {b}:{second.name} have different primary groups, "
    + "{a}:{first.group_name} and {b}:{second.group_name}. A combined passwd can keep only one."
}
