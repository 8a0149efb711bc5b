// States and proves what holds while a plan's renames are made, one at a time. Nothing here runs.
//
// A step is taken to do what usermod -l or groupmod -n does: it replaces a name in its server's
// file, and a user's in that server's member lists too. test/renames.sh tries that on the real
// ones.
import ../ids { Account, Kind, Server }
import ../merge { Merge, lists_name }
import ../renames { Rename, are_steps_for, asked_in, new_name }
import ../roster { are_accounts_of }
import ./renamed_files { are_free }

// What a name on a server has become once the first `done` steps have been taken.
spec fn name_after(kind: Kind, server: Server, name: Text, steps: [Rename], done: Int) -> Text {
  decreases done

  if done <= 0 or done > steps.size { return name }
  before = name_after(kind, server, name, steps, done - 1)
  step = steps[done - 1]
  if step.kind == kind and step.server == server and step.from == before { step.to } else { before }
}

// Wherever I stop, no two users on a server share a name, and nor do two groups.
pub spec fn keeps_names_apart(loaded: Merge, steps: [Rename]) -> Bool {
  every done in 0..=steps.size {
    every server: Server {
      every kind: Kind {
        loaded.machines.of(server)
          .entries(kind)
          .all_distinct(entry => name_after(kind, server, entry.name, steps, done))
      }
    }
  }
}

// Wherever I stop, each place in a member list names just the user that it did at the start.
pub spec fn keeps_members(loaded: Merge, steps: [Rename]) -> Bool {
  every done in 0..=steps.size {
    every server: Server {
      every user in loaded.machines.of(server).users {
        every group in loaded.machines.of(server).groups {
          every member in group.members {
            (name_after(:user, server, member, steps, done)
                == name_after(:user, server, user.name, steps, done))
              == (member == user.name)
          }
        }
      }
    }
  }
}

// The name is an account's, or one in a member list.
spec fn is_in_files(kind: Kind, server: Server, name: Text, loaded: Merge) -> Bool {
  machine = loaded.machines.of(server)
  (any entry in machine.entries(kind) { entry.name == name })
    or (kind is :user and lists_name(machine, name))
}

// The steps end at the names that the rest of the plan goes by.
pub spec fn ends_at_new_names(loaded: Merge, steps: [Rename]) -> Bool {
  every server: Server {
    every kind: Kind {
      every entry in loaded.machines.of(server).entries(kind) {
        name_after(kind, server, entry.name, steps, steps.size)
          == new_name(server, entry.name, asked_in(loaded, kind))
      }
    }
  }
}

pub spec fn is_safe(loaded: Merge, steps: [Rename]) -> Bool {
  opaque

  keeps_names_apart(loaded, steps)
    and keeps_members(loaded, steps)
    and ends_at_new_names(loaded, steps)
}

// Each step is one that merge.txt asks for, of an account that exists.
spec fn are_asked_for(steps: [Rename], loaded: Merge) -> Bool {
  every step in steps {
    asked_in(loaded, step.kind).has(step) and is_in_files(step.kind, step.server, step.from, loaded)
  }
}

spec fn is_renamed_by(kind: Kind, server: Server, name: Text, steps: [Rename], done: Int) -> Bool {
  any at, step in steps {
    at < done and step.kind == kind and step.server == server and step.from == name
  }
}

// A new name is never renamed again, since no account had it.
proof fn is_old_or_new(
  kind: Kind,
  server: Server,
  name: Text,
  steps: [Rename],
  done: Int,
  loaded: Merge,
) {
  require are_free(loaded, kind), are_asked_for(steps, loaded), 0 <= done <= steps.size
  decreases done
  claim name_after(kind, server, name, steps, done)
    == if is_renamed_by(kind, server, name, steps, done) {
      new_name(server, name, asked_in(loaded, kind))
    } else {
      name
    }

  if done > 0 { is_old_or_new(kind, server, name, steps, done - 1, loaded) }
}

proof fn stay_apart(
  kind: Kind,
  server: Server,
  a: Text,
  b: Text,
  steps: [Rename],
  done: Int,
  loaded: Merge,
) {
  require are_free(loaded, kind), are_asked_for(steps, loaded), 0 <= done <= steps.size
  require is_in_files(kind, server, a, loaded), is_in_files(kind, server, b, loaded)
  claim (name_after(kind, server, a, steps, done) == name_after(kind, server, b, steps, done))
    == (a == b)

  is_old_or_new(kind, server, a, steps, done, loaded)
  is_old_or_new(kind, server, b, steps, done, loaded)
}

proof fn steps_are_safe(loaded: Merge, steps: [Rename]) {
  require loaded.machines.are_consistent(), are_free(loaded, :user), are_free(loaded, :group)
  require are_asked_for(steps, loaded), leaves_none_out(steps, loaded)
  claim is_safe(loaded, steps)

  prove every done in 0..=steps.size {
    every server: Server {
      every kind: Kind {
        every a: Text {
          every b: Text {
            if is_in_files(kind, server, a, loaded) and is_in_files(kind, server, b, loaded) {
              (name_after(kind, server, a, steps, done) == name_after(kind, server, b, steps, done))
                == (a == b)
            }
          }
        }
      }
    }
  } by {
    stay_apart(kind, server, a, b, steps, done, loaded)
  }

  prove keeps_names_apart(loaded, steps)
  prove keeps_members(loaded, steps)
  prove every server: Server {
    every kind: Kind {
      every entry in loaded.machines.of(server).entries(kind) {
        name_after(kind, server, entry.name, steps, steps.size)
          == new_name(server, entry.name, asked_in(loaded, kind))
      }
    }
  } by {
    is_old_or_new(kind, server, entry.name, steps, steps.size, loaded)
  }
}

spec fn leaves_none_out(steps: [Rename], loaded: Merge) -> Bool {
  every server: Server {
    every kind: Kind {
      every entry in loaded.machines.of(server).entries(kind) {
        is_renamed_by(kind, server, entry.name, steps, steps.size)
          or new_name(server, entry.name, asked_in(loaded, kind)) == entry.name
      }
    }
  }
}

pub proof fn planned_steps_are_safe(
  loaded: Merge,
  users: [Account],
  groups: [Account],
  for_users: [Rename],
  for_groups: [Rename],
) {
  require are_accounts_of(loaded.machines, users, groups)
  require are_free(loaded, :user), are_free(loaded, :group)
  require are_steps_for(for_users, users, asked_in(loaded, :user))
  require are_steps_for(for_groups, groups, asked_in(loaded, :group))
  claim is_safe(loaded, for_users + for_groups)

  roster.has_just_the_entries(users, loaded.machines, :user)
  roster.has_just_the_entries(groups, loaded.machines, :group)
  steps_are_safe(loaded, for_users + for_groups)
}
