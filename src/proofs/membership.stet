// States and proves that everyone ends up in the groups they started in. Nothing here runs.
//
// A group's step is taken to do what groupmod does: its primary members follow it to the new
// number, and its list of names stays as it is. test/real_tools.sh tries that on the real one.
import ../account_file { Entry }
import ../ids { Account, Server, Step }
import ../intruders { has_intruder, is_in }
import ../merge { Machine, is_listed, is_member }
import ../plan { Plan }
import ../roster { lists_everyone, stands_for }
import ../safety { SafePlan, id_after, number_after }

// Logging in gives the user this GID, once the first `done` of the groups' steps have been taken.
pub spec fn has_gid(
  user: Entry,
  gid: Int,
  groups: [Entry],
  server: Server,
  steps: [Step],
  done: Int,
) -> Bool {
  (user.primary_gid is some(primary) and number_after(server, primary, steps, done) == gid)
    or any group in groups {
      group.members.has(user.name) and number_after(server, group.id, steps, done) == gid
    }
}

spec fn started_with(user: Entry, gid: Int, groups: [Entry]) -> Bool {
  user.primary_gid == gid
    or any group in groups { group.members.has(user.name) and group.id == gid }
}

// After any number of steps, each user is in just those of the server's groups that they started
// in.
pub spec fn keeps_groups(machine: Machine, server: Server, plan: SafePlan) -> Bool {
  every done in 0..=plan.steps.size {
    every user in machine.users {
      every group in machine.groups {
        gid = number_after(server, group.id, plan.steps, done)
        has_gid(user, gid, machine.groups, server, plan.steps, done)
          == started_with(user, group.id, machine.groups)
      }
    }
  }
}

// At the end, a user has the number of either server's group just if they started in that group, or
// in one that merge.txt makes the same.
pub spec fn joins_only_same_groups(machine: Machine, server: Server, plan: SafePlan) -> Bool {
  end = plan.steps.size
  every user in machine.users {
    every group in plan.accounts {
      has_gid(user, id_after(group, plan.steps, end), machine.groups, server, plan.steps, end)
        == any own in plan.accounts {
          own.server == server
            and own.owner == group.owner
            and started_with(user, own.id, machine.groups)
        }
    }
  }
}

pub spec fn is_kept(plan: Plan) -> Bool {
  every server: Server {
    keeps_groups(plan.machines.of(server), server, plan.groups)
      and joins_only_same_groups(plan.machines.of(server), server, plan.groups)
  }
}

// At the end, logging in to one of the two servers gives this UID this GID.
pub spec fn ends_with_gid(uid: Int, gid: Int, plan: Plan) -> Bool {
  any server: Server {
    machine = plan.machines.of(server)
    any user in machine.users {
      number_after(server, user.id, plan.users.steps, plan.users.steps.size) == uid
        and has_gid(user, gid, machine.groups, server, plan.groups.steps, plan.groups.steps.size)
    }
  }
}

// Once the files are combined, a list lets in each user of either server who has one of its names.
// That gives no UID a GID that it didn't have anyway.
pub spec fn combining_lets_nobody_in(plan: Plan) -> Bool {
  every server: Server {
    every group in plan.machines.of(server).groups {
      gid = number_after(server, group.id, plan.groups.steps, plan.groups.steps.size)
      every user in plan.users.accounts {
        if group.members.has(user.name) {
          ends_with_gid(id_after(user, plan.users.steps, plan.users.steps.size), gid, plan)
        }
      }
    }
  }
}

pub proof fn everyone_keeps_their_groups(plan: Plan) {
  require plan.covers_its_files()
  claim is_kept(plan)

  on_one_server(plan.machines.first, :first, plan.groups)
  on_one_server(plan.machines.second, :second, plan.groups)
}

proof fn on_one_server(machine: Machine, server: Server, plan: SafePlan) {
  require machine.has_primary_groups()
  require every group in machine.groups {
    any account in plan.accounts { stands_for(account, server, group) }
  }

  claim keeps_groups(machine, server, plan)
  claim joins_only_same_groups(machine, server, plan)
}

pub proof fn nobody_is_let_in(plan: Plan) {
  require plan.covers_its_files()
  require not has_intruder(plan.machines, plan.users.accounts, plan.groups.accounts)
  claim combining_lets_nobody_in(plan)

  roster.has_just_the_entries(plan.users.accounts, plan.machines, :user)  // as for the groups
  roster.has_just_the_entries(plan.groups.accounts, plan.machines, :group)
  users = plan.users.accounts
  groups = plan.groups.accounts

  // A member gets the group's GID on their own server.
  prove every user in users {
    every group in groups {
      if user.server == group.server
          and is_member(user.name, group.id, plan.machines.of(user.server)) {
        ends_with_gid(
          id_after(user, plan.users.steps, plan.users.steps.size),
          id_after(group, plan.groups.steps, plan.groups.steps.size),
          plan,
        )
      }
    }
  }

  // A person ends with one UID and a group with one GID, so any of their accounts will do.
  prove every user in users {
    every group in groups {
      if is_in(user.owner, group.owner, plan.machines, users, groups) {
        ends_with_gid(
          id_after(user, plan.users.steps, plan.users.steps.size),
          id_after(group, plan.groups.steps, plan.groups.steps.size),
          plan,
        )
      }
    }
  }

  // And whoever has a listed name is in the group already, whichever server they're on.
  prove every user in users {
    every group in groups {
      if is_listed(user.name, group.id, plan.machines.of(group.server)) {
        is_in(user.owner, group.owner, plan.machines, users, groups)
      }
    }
  }
}
