// Shows that the files are still fit to plan, once they have their new names.
part of renames

// Each new name is given once, and its server's files don't have it yet.
pub spec fn are_free(merge: Merge, kind: Kind) -> Bool {
  opaque

  asked = asked_in(merge, kind)
  asked.all_distinct(rename => (rename.server, rename.from))
    and asked.all_distinct(rename => (rename.server, rename.to))
    and every rename in asked {
      machine = merge.machine(rename.server)
      (every entry in machine.entries(kind) { entry.name != rename.to })
        and not (kind is :user and lists_name(machine, rename.to))
    }
}

pub proof fn new_names_are_free(accounts: [Account], merge: Merge, kind: Kind) {
  require lists_everyone(accounts, merge, kind)
  require are_allowed(asked_in(merge, kind), accounts, merge, kind)
  claim are_free(merge, kind)

  roster.has_just_the_entries(accounts, merge, kind)
}

pub proof fn gets_what_was_asked(rename: Rename, merge: Merge, kind: Kind) {
  require are_free(merge, kind), asked_in(merge, kind).has(rename)
  claim new_name(rename.server, rename.from, asked_in(merge, kind)) == rename.to
}

proof fn names_stay_distinct(merge: Merge, server: Server, kind: Kind) {
  require are_free(merge, kind), merge.is_consistent()
  claim merge.machine(server)
    .entries(kind)
    .all_distinct(entry => new_name(server, entry.name, asked_in(merge, kind)))
}

pub proof fn files_stay_consistent(loaded: Merge, renamed: Merge) {
  require loaded.is_consistent(), has_new_names(loaded, renamed)
  require are_free(loaded, :user), are_free(loaded, :group)
  claim renamed.is_consistent()

  prove every server: Server {
    renamed.machine(server).has_distinct_names() and renamed.machine(server).has_primary_groups()
  } by {
    names_stay_distinct(loaded, server, :user)
    names_stay_distinct(loaded, server, :group)
    prove is_renamed(
      loaded.machine(server),
      renamed.machine(server),
      server,
      asked_in(loaded, :user),
      asked_in(loaded, :group),
    )
  }

  prove renamed.machine(:first) == renamed.machines[0]
    and renamed.machine(:second) == renamed.machines[1]
}

pub proof fn accounts_still_match(
  before: [Account],
  after: [Account],
  loaded: Merge,
  renamed: Merge,
  kind: Kind,
) {
  require lists_everyone(before, loaded, kind), are_renamed(before, after, asked_in(loaded, kind))
  require has_new_names(loaded, renamed)
  claim lists_everyone(after, renamed, kind)

  prove is_renamed(
    loaded.machines[0],
    renamed.machines[0],
    :first,
    asked_in(loaded, :user),
    asked_in(loaded, :group),
  )
  prove is_renamed(
    loaded.machines[1],
    renamed.machines[1],
    :second,
    asked_in(loaded, :user),
    asked_in(loaded, :group),
  )
}
