// Shows that the files are still fit to plan, once they have their new names.
import ../ids { Account, Kind, Server }
import ../merge { Machines, Merge, lists_name }
import ../rename_check { are_allowed }
import ../renames { are_renamed, asked_in, has_new_names, new_name }
import ../roster { are_accounts_of, lists_everyone }

// Each new name is given once, and its server's files don't have it yet.
pub spec fn are_free(merge: Merge, kind: Kind) -> Bool {
  opaque

  asked = asked_in(merge, kind)
  asked.all_distinct(rename => (rename.server, rename.from))
    and asked.all_distinct(rename => (rename.server, rename.to))
    and every rename in asked {
      machine = merge.machines.of(rename.server)
      (every entry in machine.entries(kind) { entry.name != rename.to })
        and not (kind is :user and lists_name(machine, rename.to))
    }
}

proof fn names_stay_distinct(merge: Merge, server: Server, kind: Kind) {
  require are_free(merge, kind), merge.machines.are_consistent()
  claim merge.machines.of(server)
    .entries(kind)
    .all_distinct(entry => new_name(server, entry.name, asked_in(merge, kind)))
}

proof fn files_stay_consistent(loaded: Merge, renamed: Machines) {
  require loaded.machines.are_consistent(), has_new_names(loaded, renamed)
  require are_free(loaded, :user), are_free(loaded, :group)
  claim renamed.are_consistent()

  prove every server: Server {
    renamed.of(server).has_distinct_names() and renamed.of(server).has_primary_groups()
  } by {
    // Primary groups go by number, so only the names need a reason.
    names_stay_distinct(loaded, server, :user)
    names_stay_distinct(loaded, server, :group)
  }
}

pub proof fn are_fit_to_plan(
  loaded: Merge,
  renamed: Machines,
  old_users: [Account],
  old_groups: [Account],
  users: [Account],
  groups: [Account],
) {
  require are_accounts_of(loaded.machines, old_users, old_groups), has_new_names(loaded, renamed)
  require are_allowed(asked_in(loaded, :user), old_users, loaded.machines, :user)
  require are_allowed(asked_in(loaded, :group), old_groups, loaded.machines, :group)
  require are_renamed(old_users, users, asked_in(loaded, :user))
  require are_renamed(old_groups, groups, asked_in(loaded, :group))
  claim are_free(loaded, :user) and are_free(loaded, :group)
  claim are_accounts_of(renamed, users, groups)

  files_stay_consistent(loaded, renamed)
}
