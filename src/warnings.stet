// Finds what a plan for numbers leaves for the administrator to settle.
import ./ids { Kind, Server }
import ./merge { Machines }
import ./namesakes
import ./plan { Plan }
import ./primary_groups { Mismatch }

pub fn find(plan: Plan) -> List<Text> {
  machines = plan.machines
  Kind.all.flat_map(kind => namesake_warnings(plan, kind))
    + Server.all.flat_map(server => unknown_members(machines, server))
    + primary_groups.mismatches(plan).map(mismatch => two_primary_groups(machines, mismatch))
}

// These may be a line that's missing from merge.txt.
fn namesake_warnings(plan: Plan, kind: Kind) -> List<Text> {
  namesakes.among(plan.of(kind).accounts).map(((a, b)) => {
    first = plan.machines.label(a)
    second = plan.machines.label(b)
    "{first} and {second} are planned as different {kind.name}s. "
      + "Rename one, or add \"common {kind.name} {a.name}\" to merge.txt."
  })
}

// Such a name lets in nobody new, or there would be no plan, but it would let in a later user.
fn unknown_members(machines: Machines, server: Server) -> List<Text> {
  machine = machines.of(server)
  user_names = Set.of(machine.users.map(user => user.name))
  var warnings = List<Text>()
  for group in machine.groups {
    for member in group.members {
      if user_names.has(member) { continue }
      warnings.push(
        "{machine.name}/group:{group.line}: {group.name} lists {member}, who has no account there. "
          + "Anyone who comes with that name will be a member."
      )
    }
  }

  warnings
}

fn two_primary_groups(machines: Machines, mismatch: Mismatch) -> Text {
  Mismatch { first, second } = mismatch
  a = machines.of(:first).name
  b = machines.of(:second).name
  "{a}:{first.name} and {b}:{second.name} have different primary groups, "
    + "{a}:{first.group_name} and {b}:{second.group_name}. A combined passwd can keep only one."
}
