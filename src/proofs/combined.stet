// Shows that joining the two servers' files, once they're renumbered, harms nobody.
part of combined

spec fn is_named(entries: [Entry], name: Text) -> Bool {
  any entry in entries { entry.name == name }
}

spec fn lists(groups: [Entry], login: Text, gid: Id) -> Bool {
  any group in groups { group.id == gid and group.members.has(login) }
}

spec fn has_primary(users: [Entry], login: Text, gid: Id) -> Bool {
  any user in users { user.name == login and user.primary_gid == gid }
}

spec fn has_same_lines(a: [Entry], b: [Entry]) -> Bool {
  a.size == b.size and every at in 0..a.size { a[at].name == b[at].name and a[at].id == b[at].id }
}

spec fn final_id(server: Server, id: Int, plan: SafePlan) -> Int {
  number_after(server, id, plan.steps, plan.steps.size)
}

spec fn has_final_ids(before: [Entry], after: [Entry], server: Server, plan: SafePlan) -> Bool {
  after.size == before.size and every at in 0..before.size {
    after[at].name == before[at].name and after[at].id == final_id(server, before[at].id, plan)
  }
}

spec fn is_renumbered(after: Machine, plan: Plan, server: Server) -> Bool {
  before = plan.machines.of(server)
  has_final_ids(before.users, after.users, server, plan.users)
    and has_final_ids(before.groups, after.groups, server, plan.groups)
    and (every at, group in before.groups { after.groups[at].members == group.members })
    and every at, user in before.users {
      if user.primary_gid is some(gid) {
        after.users[at].primary_gid is some(final) and final == final_id(server, gid, plan.groups)
      } else {
        after.users[at].primary_gid is none
      }
    }
}

// Neither file has a name twice, and one that's in both has one ID.
spec fn agree(first: [Entry], second: [Entry]) -> Bool {
  first.all_distinct(entry => entry.name)
    and second.all_distinct(entry => entry.name)
    and every a in first {
      every b in second { a.name != b.name or a.id == b.id }
    }
}

spec fn are_joinable(first: Machine, second: Machine) -> Bool {
  agree(first.users, second.users) and agree(first.groups, second.groups)
}

spec fn has_lines_of(entries: [Entry], first: [Entry], second: [Entry]) -> Bool {
  entries.all_distinct(entry => entry.name)
    and (every entry in first { has_line(entries, entry.name, entry.id) })
    and (every entry in second { has_line(entries, entry.name, entry.id) })
    and every entry in entries {
      has_line(first, entry.name, entry.id) or has_line(second, entry.name, entry.id)
    }
}

// A name gets just the GIDs that it gets from either server's files.
spec fn is_join(merged: Machine, first: Machine, second: Machine) -> Bool {
  has_lines_of(merged.users, first.users, second.users)
    and has_lines_of(merged.groups, first.groups, second.groups)
    and every login: Text {
      every gid: Id {
        is_member(login, gid, merged)
          == (is_member(login, gid, first) or is_member(login, gid, second))
      }
    }
}

// The two files have just the plan's accounts, at their final numbers.
spec fn are_final(first: [Entry], second: [Entry], plan: SafePlan) -> Bool {
  (every account in plan.accounts {
    id = final_id(account.server, account.id, plan)
    has_line(first, account.name, id) or has_line(second, account.name, id)
  })
    and (every entry in first { is_final(entry.name, entry.id, plan) })
    and every entry in second { is_final(entry.name, entry.id, plan) }
}

spec fn is_final(name: Text, id: Id, plan: SafePlan) -> Bool {
  any account in plan.accounts {
    account.name == name and final_id(account.server, account.id, plan) == id
  }
}

proof fn can_be_joined(plan: Plan, first: Machine, second: Machine) {
  require plan.covers_its_files(),
    is_renumbered(first, plan, :first),
    is_renumbered(second, plan, :second)
  require not has_namesakes(plan.users.accounts), not has_namesakes(plan.groups.accounts)
  claim are_joinable(first, second)
  claim are_final(first.users, second.users, plan.users)
  claim are_final(first.groups, second.groups, plan.groups)
}

// Whichever server a login is from, these files only give it a GID that its person has anyway.
proof fn renumbering_gives_no_group(
  after: Machine,
  plan: Plan,
  server: Server,
  login: Text,
  uid: Id,
  gid: Id,
) {
  require plan.covers_its_files(), combining_lets_nobody_in(plan)
  require not has_namesakes(plan.users.accounts), is_renumbered(after, plan, server)
  require is_final(login, uid, plan.users)
  claim if is_member(login, gid, after) { ends_with_gid(uid, gid, plan) }
}

proof fn joining_harms_nobody(plan: Plan, first: Machine, second: Machine, merged: Machine) {
  require plan.covers_its_files(), combining_lets_nobody_in(plan)
  require is_renumbered(first, plan, :first), is_renumbered(second, plan, :second)
  require not has_namesakes(plan.users.accounts), is_join(merged, first, second)
  require are_final(first.users, second.users, plan.users)
  require are_final(first.groups, second.groups, plan.groups)
  claim harms_nobody(merged, plan)

  prove takes_no_group(merged, plan)

  prove every user in merged.users {
    every gid: Id {
      if is_member(user.name, gid, merged) { ends_with_gid(user.id, gid, plan) }
    }
  } by {
    // The GID comes from one server's files or the other's.
    renumbering_gives_no_group(first, plan, :first, user.name, user.id, gid)
    renumbering_gives_no_group(second, plan, :second, user.name, user.id, gid)  // likewise
  }
}
