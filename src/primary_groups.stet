// Finds the people whose primary group on one server isn't their primary group on the other.
import ./ids { Account, Id, Server }
import ./plan { Plan }
import ./safety { SafePlan }

// A user and their primary group, each with its owner's number. A group that has several names goes
// by the first.
pub data Login { name: Str, person: Size, group_name: Str, group: Size }

pub data Mismatch { first: Login, second: Login }

// One of the person's accounts on this server has this group as its primary one.
spec fn has_primary(person: Size, group: Size, server: Server, plan: Plan) -> Bool {
  opaque

  any entry in plan.machines.of(server).users {
    is_owner(person, server, entry.id, plan.users)
      and entry.primary_gid is some(gid)
      and is_owner(group, server, gid, plan.groups)
  }
}

spec fn is_owner(owner: Size, server: Server, id: Id, plan: SafePlan) -> Bool {
  any account in plan.accounts {
    account.server == server and account.id == id and account.owner == owner
  }
}

pub fn mismatches(plan: Plan) -> List<Mismatch> {
  // There's one for each person whose primary groups differ, and none for anybody else.
  claim result.all_distinct(mismatch => mismatch.first.person)
  claim every person: Size {
    (any mismatch in result { mismatch.first.person == person }) == any here: Size {
      any there: Size {
        here != there
          and has_primary(person, here, :first, plan)
          and has_primary(person, there, :second, plan)
      }
    }
  }

  first_mismatches(logins_on(:first, plan), logins_on(:second, plan))
}

fn logins_on(server: Server, plan: Plan) -> List<Login> {
  claim every login in result { has_primary(login.person, login.group, server, plan) }
  claim every person: Size {
    every group: Size {
      if has_primary(person, group, server, plan) {
        any login in result { login.person == person and login.group == group }
      }
    }
  }

  users = first_with_each_id(server, plan.users)
  groups = first_with_each_id(server, plan.groups)
  var logins = List<Login>()
  entries = plan.machines.of(server).users
  for at, entry in entries {
    invariant every done in entries[..at] {
      if done.primary_gid is some(gid) {
        any login in logins {
          is_owner(login.person, server, done.id, plan.users)
            and is_owner(login.group, server, gid, plan.groups)
        }
      }
    }

    gid = entry.primary_gid else continue
    user = plan.users.accounts[users[entry.id]]
    group = plan.groups.accounts[groups[gid]]
    logins.push(Login {
      name: entry.name,
      person: user.owner,
      group_name: group.name,
      group: group.owner,
    })
  }

  logins
}

// Returns positions among the plan's accounts.
fn first_with_each_id(server: Server, plan: SafePlan) -> Map<Id, Size> {
  claim every id, at in result {
    at < plan.accounts.size and plan.accounts[at].server == server and plan.accounts[at].id == id
  }

  var positions = Map<Id, Size>()
  for at, account in plan.accounts {
    if account.server == server and not positions.has(account.id) { positions[account.id] = at }
  }

  positions
}

spec fn differ(a: Login, b: Login) -> Bool { a.person == b.person and a.group != b.group }

// For each person, gives their first login on the first server that differs from any on the second,
// with the first of those.
fn first_mismatches(on_first: [Login], on_second: [Login]) -> List<Mismatch> {
  claim result.all_distinct(mismatch => mismatch.first.person)
  claim every m in result {
    on_first.has(m.first) and on_second.has(m.second) and differ(m.first, m.second)
  }

  claim every a in on_first {
    every b in on_second {
      if differ(a, b) {
        any m in result { m.first.person == a.person }
      }
    }
  }

  // A login that doesn't differ from a person's earliest can only differ from those that do. So two
  // are enough to keep, however many they have.
  var earliest = Map<Size, Login>(), earliest_other = Map<Size, Login>()
  for at, login in on_second {
    invariant every person, kept in earliest { on_second.has(kept) and kept.person == person }
    invariant every person, kept in earliest_other {
      on_second.has(kept)
        and kept.person == person
        and earliest.get(person) is some(usual)
        and usual.group != kept.group
    }

    invariant every b in on_second[..at] {
      earliest.get(b.person) is some(usual)
        and (usual.group == b.group or earliest_other.has(b.person))
    }

    if earliest.get_or_insert(login.person, login).group != login.group {
      _ = earliest_other.get_or_insert(login.person, login)
    }
  }

  var found = Map<Size, Mismatch>()
  for at, first in on_first {
    invariant every person, m in found {
      m.first.person == person
        and on_first.has(m.first)
        and on_second.has(m.second)
        and differ(m.first, m.second)
    }

    invariant every a in on_first[..at] {
      every b in on_second {
        if differ(a, b) { found.has(a.person) }
      }
    }

    usual = earliest.get(first.person) else continue
    second = if usual.group != first.group {
      usual
    } else {
      earliest_other.get(first.person) else continue
    }

    _ = found.get_or_insert(first.person, Mismatch { first, second })
  }

  found.values()
}
