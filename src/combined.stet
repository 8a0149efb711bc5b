// Works out the passwd and group files of the merged server, once a plan has been followed.
part proofs/combined

import ./account_file { Entry }
import ./ids { Id, Kind, Server, refuse_if_any }
import ./merge { Machine, is_member }
import ./namesakes { has_namesakes }
import ./plan { Plan }
import ./proofs/membership { combining_lets_nobody_in, ends_with_gid, has_gid }
import ./roster
import ./safety { SafePlan, id_after, number_after }

spec fn has_line(entries: [Entry], name: Text, id: Int) -> Bool {
  any entry in entries { entry.name == name and entry.id == id }
}

// Each account has a line with its final name and number, and there are no other lines.
spec fn has_just_the_accounts(entries: [Entry], plan: SafePlan) -> Bool {
  (every account in plan.accounts {
    has_line(entries, account.name, id_after(account, plan.steps, plan.steps.size))
  })
    and every entry in entries {
      any account in plan.accounts {
        account.name == entry.name and id_after(account, plan.steps, plan.steps.size) == entry.id
      }
    }
}

// A login still gets each GID that its own server gives it at the end of the plan.
spec fn takes_no_group(merged: Machine, plan: Plan) -> Bool {
  steps = plan.groups.steps
  every server: Server {
    machine = plan.machines.of(server)
    every user in machine.users {
      every gid: Id {
        if has_gid(user, gid, machine.groups, server, steps, steps.size) {
          is_member(user.name, gid, merged)
        }
      }
    }
  }
}

// A login only gets a GID that its person has on one of the servers at the end of the plan.
spec fn gives_no_group(merged: Machine, plan: Plan) -> Bool {
  every user in merged.users {
    every gid: Id {
      if is_member(user.name, gid, merged) { ends_with_gid(user.id, gid, plan) }
    }
  }
}

pub spec fn harms_nobody(merged: Machine, plan: Plan) -> Bool {
  opaque

  merged.has_distinct_names()
    and has_just_the_accounts(merged.users, plan.users)
    and has_just_the_accounts(merged.groups, plan.groups)
    and takes_no_group(merged, plan)
    and gives_no_group(merged, plan)
}

pub fn files(plan: Plan) -> Machine {
  proved require plan.covers_its_files(), combining_lets_nobody_in(plan)
  claim fails == (has_namesakes(plan.users.accounts) or has_namesakes(plan.groups.accounts))
  claim if succeeds { harms_nobody(result, plan) }

  refuse_if_any(shared_names(plan, :user) + shared_names(plan, :group))
  first = renumbered(plan, :first)
  second = renumbered(plan, :second)
  proof can_be_joined(plan, first, second)
  merged = joined(first, second)
  proof joining_harms_nobody(plan, first, second, merged)
  merged
}

// A file can only have one line for a name, so one of the two would be lost.
fn shared_names(plan: Plan, kind: Kind) -> List<Text> {
  claim result.is_empty() == not has_namesakes(plan.of(kind).accounts)

  namesakes.among(plan.of(kind).accounts).map(((a, b)) => {
    first = plan.machines.label(a)
    second = plan.machines.label(b)
    "{first} and {second} are different {kind.name}s with one name. If they're the same, add "
      + "\"common {kind.name} {a.name}\" to merge.txt. If not, add \"rename {kind.name} {second} NEW\". "
      + "Either line changes the plan, so make a new one and follow it first. "
      + "If you've taken any steps, start from new copies."
  })
}

// A server's files, once all its steps have been taken.
fn renumbered(plan: Plan, server: Server) -> Machine {
  claim is_renumbered(result, plan, server)

  uids = final_ids(plan.users, server)
  gids = final_ids(plan.groups, server)
  machine = plan.machines.of(server)
  Machine {
    name: machine.name,
    users: machine.users.map(user => {
      Entry { ..user, id: uids[user.id], primary_gid: user.primary_gid.map(gid => gids[gid]) }
    }),
    groups: machine.groups.map(group => Entry { ..group, id: gids[group.id] }),
  }
}

// They're found by the ID that the server has now.
fn final_ids(plan: SafePlan, server: Server) -> Map<Id, Id> {
  claim every id, final in result {
    final == number_after(server, id, plan.steps, plan.steps.size)
  }

  var finals = Map<Id, Id>()
  for account in plan.accounts {
    if account.server == server { finals[account.id] = plan.final_ids[account.owner] }
  }

  finals
}

fn joined(first: Machine, second: Machine) -> Machine {
  proved require are_joinable(first, second)
  claim is_join(result, first, second)

  var groups = joined_groups(first.groups, second.groups)
  add_members(edit groups, dropped_primary_groups(first.users, second.users))
  Machine { name: first.name, users: one_line_each(first.users, second.users), groups }
}

fn one_line_each(first: [Entry], second: [Entry]) -> List<Entry> {
  proved require first.all_distinct(entry => entry.name), second.all_distinct(entry => entry.name)
  claim result.all_distinct(entry => entry.name)
  claim every entry in first { result.has(entry) }
  claim every entry in second { result.has(entry) or is_named(first, entry.name) }
  claim every entry in result {
    first.has(entry) or (second.has(entry) and not is_named(first, entry.name))
  }

  names = Set.of(first.map(entry => entry.name))
  first + second.filter(entry => not names.has(entry.name))
}

fn joined_groups(first: [Entry], second: [Entry]) -> List<Entry> {
  proved require agree(first, second)
  claim has_lines_of(result, first, second)
  claim every login: Text {
    every gid: Id {
      lists(result, login, gid) == (lists(first, login, gid) or lists(second, login, gid))
    }
  }

  on_second = Map.of(second, group => (group.name, group.members))
  var groups = one_line_each(first, second)
  spec kept = groups
  prove every group in second { on_second.get(group.name) == group.members }
  prove every name, members in on_second {
    any group in second { group.name == name and group.members == members }
  }

  for edit group in groups { join_lists(edit group, on_second) }

  prove every at in 0..groups.size {
    every login: Text {
      groups[at].members.has(login)
        == (kept[at].members.has(login)
          or any group in second { group.name == kept[at].name and group.members.has(login) })
    }
  }

  groups
}

fn join_lists(edit group: Entry, on_second: Map<Text, List<Text>>) {
  claim group.name == old group.name and group.id == old group.id
  claim every login: Text {
    group.members.has(login)
      == ((old group.members).has(login)
        or (on_second.get(group.name) is some(more) and more.has(login)))
  }

  if on_second.get(group.name) is some(more) { group.members.extend(more) }
  group.members = Set.of(group.members).keys()
}

data Member { login: Text, gid: Id }

// The primary group of each line that the combined passwd drops, unless the kept line has it too.
fn dropped_primary_groups(first: [Entry], second: [Entry]) -> List<Member> {
  proved require first.all_distinct(user => user.name)
  claim every member in result { has_primary(second, member.login, member.gid) }
  claim every user in second {
    if user.primary_gid is some(gid) and is_named(first, user.name) {
      has_primary(first, user.name, gid) or result.has(Member { login: user.name, gid })
    }
  }

  kept = Map.of(first, user => (user.name, user.primary_gid))
  second.filter_map(user => {
    gid = try user.primary_gid
    if (try kept.get(user.name)) == gid { none } else { Member { login: user.name, gid } }
  })
}

// Lists each on the first line that has their GID, unless a line with that GID lists them already.
fn add_members(edit groups: List<Entry>, members: [Member]) {
  claim has_same_lines(old groups, groups)
  claim every login: Text {
    every gid: Id {
      lists(groups, login, gid)
        == (lists(old groups, login, gid) or members.has(Member { login, gid }))
    }
  }

  if members.is_empty() { return }
  var first_lines = Map<Id, Size>(), listed = Set<Member>()
  for at, group in groups {
    invariant every gid, line in first_lines { line < groups.size and groups[line].id == gid }
    invariant every member in listed { lists(groups, member.login, member.gid) }

    _ = first_lines.get_or_insert(group.id, at)
    for login in group.members { listed.add(Member { login, gid: group.id }) }
  }

  for at, member in members {
    invariant every login: Text {
      every gid: Id {
        lists(groups, login, gid)
          == (lists(old groups, login, gid) or members[..at].has(Member { login, gid }))
      }
    }

    if not listed.has(member) { groups[first_lines[member.gid]].members.push(member.login) }
  }
}
