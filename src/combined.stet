// Works out the passwd and group files of the merged server, once a plan has been followed.
import ./account_file { Entry }
import ./ids { Id, Kind, Server, refuse_if_any }
import ./merge { Machine }
import ./plan { Plan }
import ./safety { SafePlan }
import ./warnings { namesakes }

pub fn files(plan: Plan) -> Machine {
  refuse_if_any(shared_names(plan, :user) + shared_names(plan, :group))
  joined(renumbered(plan, :first), renumbered(plan, :second))
}

// A file can only have one line for a name, so one of the two would be lost.
fn shared_names(plan: Plan, kind: Kind) -> List<Text> {
  namesakes(plan.of(kind).accounts).map(((a, b)) => {
    first = plan.merge.label(a)
    second = plan.merge.label(b)
    "{first} and {second} are different {kind.name}s with one name. If they're the same, add "
      + "\"common {kind.name} {a.name}\" to merge.txt. If not, add \"rename {kind.name} {second} NEW\"."
  })
}

// A server's files, once all its steps have been taken.
fn renumbered(plan: Plan, server: Server) -> Machine {
  uids = final_ids(plan.users, server)
  gids = final_ids(plan.groups, server)
  machine = plan.merge.machine(server)
  Machine {
    name: machine.name,
    users: machine.users.map(user => {
      Entry { ..user, id: uids[user.id], primary_gid: user.primary_gid.map(gid => gids[gid]) }
    }),
    groups: machine.groups.map(group => Entry { ..group, id: gids[group.id] }),
  }
}

// They're found by the ID that the server has now.
fn final_ids(plan: SafePlan, server: Server) -> Map<Id, Id> {
  var finals = Map<Id, Id>()
  for account in plan.accounts {
    if account.server == server { finals[account.id] = plan.final_ids[account.owner] }
  }

  finals
}

fn joined(first: Machine, second: Machine) -> Machine {
  var groups = joined_groups(first.groups, second.groups)
  add_members(edit groups, dropped_primary_groups(first.users, second.users))
  Machine { name: first.name, users: one_line_each(first.users, second.users), groups }
}

fn one_line_each(first: [Entry], second: [Entry]) -> List<Entry> {
  names = Set.of(first.map(entry => entry.name))
  first + second.filter(entry => not names.has(entry.name))
}

fn joined_groups(first: [Entry], second: [Entry]) -> List<Entry> {
  on_second = Map.of(second, group => (group.name, group.members))
  var groups = one_line_each(first, second)
  for edit group in groups {
    if on_second.get(group.name) is some(more) { group.members.extend(more) }
    group.members = Set.of(group.members).keys()
  }

  groups
}

data Member { login: Text, gid: Id }

// The primary group of each line that the combined passwd drops, unless the kept line has it too.
fn dropped_primary_groups(first: [Entry], second: [Entry]) -> List<Member> {
  kept = Map.of(first, user => (user.name, user.primary_gid))
  second.filter_map(user => {
    gid = try user.primary_gid
    if (try kept.get(user.name)) == gid { none } else { Member { login: user.name, gid } }
  })
}

// Lists each on the first line that has their GID, unless a line with that GID lists them already.
fn add_members(edit groups: List<Entry>, members: [Member]) {
  if members.is_empty() { return }
  var first_lines = Map<Id, Size>(), listed = Set<Member>()
  for at, group in groups {
    _ = first_lines.get_or_insert(group.id, at)
    for login in group.members { listed.add(Member { login, gid: group.id }) }
  }

  for member in members {
    if not listed.has(member) { groups[first_lines[member.gid]].members.push(member.login) }
  }
}
