// Plans the users and the groups of both servers, or explains why that can't be done.
import ./conflicts
import ./ids {
  Account, Id, Kind, Refusal, Server, Step, has_dense_owners, is_free_of_conflicts, refuse_if_any,
}
import ./intruders { has_intruder }
import ./merge { Machines, Merge }
import ./numbering { is_short_of_numbers }
import ./ordering
import ./proofs/renamed_files
import ./rename_check { are_allowed }
import ./renames { Rename, Renames, are_renamed, asked_in, has_new_names }
import ./proofs/rename_steps
import ./reserved { Reserved, is_reserved }
import ./roster { Roster, has_all_named, is_roster_of, lists_everyone }
import ./safety { SafePlan, can_be_taken, ends_at, id_after }
import ./unused { is_free_regular }

pub data Plan {
  renames: List<Rename>,  // These come first, so all the rest has the new names.
  machines: Machines,
  users: SafePlan,
  groups: SafePlan,
}

pub fn Plan.of(self, kind: Kind) -> read SafePlan {
  match kind {
    :user => @users
    :group => @groups
  }
}

// These are the accounts of the files, with merge.txt's people and pins, and no conflict.
spec fn is_sound_roster(accounts: [Account], merge: Merge, kind: Kind) -> Bool {
  is_roster_of(accounts, merge, kind)
    and has_all_named(accounts, merge, kind)
    and is_free_of_conflicts(accounts)
}

spec fn is_renamed_roster(accounts: [Account], loaded: Merge, kind: Kind) -> Bool {
  opaque

  any before: List<Account> {
    is_sound_roster(before, loaded, kind)
      and are_allowed(asked_in(loaded, kind), before, loaded.machines, kind)
      and are_renamed(before, accounts, asked_in(loaded, kind))
  }
}

// What was rehearsed is every account that was loaded, with its people, its pins and its new name.
pub spec fn Plan.is_for(self, loaded: Merge) -> Bool {
  is_renamed_roster(@users.accounts, loaded, :user)
    and is_renamed_roster(@groups.accounts, loaded, :group)
    and has_new_names(loaded, @machines)
}

// The plan's accounts are those of its files.
pub spec fn Plan.covers_its_files(self) -> Bool {
  @machines.are_consistent()
    and lists_everyone(@users.accounts, @machines, :user)
    and lists_everyone(@groups.accounts, @machines, :group)
}

// No account ends on a reserved number, and no step leads to one.
spec fn stays_clear(plan: SafePlan, loaded: Merge, kind: Kind) -> Bool {
  (every account in plan.accounts {
    not is_reserved(loaded, kind, id_after(account, plan.steps, plan.steps.size))
  }) and every step in plan.steps { not is_reserved(loaded, kind, step.to) }
}

pub spec fn Plan.keeps_reserved_clear(self, loaded: Merge) -> Bool {
  stays_clear(@users, loaded, :user) and stays_clear(@groups, loaded, :group)
}

spec fn is_cause_to_refuse(accounts: [Account], merge: Merge, kind: Kind) -> Bool {
  is_roster_of(accounts, merge, kind)
    and not (has_all_named(accounts, merge, kind)
      and is_free_of_conflicts(accounts)
      and (every a in accounts { not (a.is_pinned and is_reserved(merge, kind, a.id)) })
      and are_allowed(asked_in(merge, kind), accounts, merge.machines, kind))
}

spec fn lets_someone_in(
  loaded: Merge,
  renamed: Machines,
  users: [Account],
  groups: [Account],
) -> Bool {
  has_new_names(loaded, renamed)
    and is_renamed_roster(users, loaded, :user)
    and is_renamed_roster(groups, loaded, :group)
    and has_intruder(renamed, users, groups)
}

spec fn runs_short(accounts: [Account], reserved: Reserved, loaded: Merge, kind: Kind) -> Bool {
  is_renamed_roster(accounts, loaded, kind)
    and (every id: Int { reserved.has(id) == is_reserved(loaded, kind, id) })
    and is_short_of_numbers(accounts, reserved)
}

// The folder leaves this number free, by the rules in NOTES.md.
spec fn is_free_in(loaded: Merge, kind: Kind, id: Id) -> Bool {
  (1000 <= id < 60_000 or id > 65_535)
    and not is_reserved(loaded, kind, id)
    and every server: Server {
      every entry in loaded.machines.of(server).entries(kind) {
        entry.id != id and not (id < entry.id < 60_000)
      }
    }
}

// A folder with more free numbers than accounts is never short, whichever roster stands for it.
// Otherwise for_merge could refuse a good folder, and still meet its claim.
pub proof fn room_rules_out_a_shortage(
  loaded: Merge,
  kind: Kind,
  free: [Id],
  accounts: [Account],
  reserved: Reserved,
) {
  require free.all_distinct(id => id), every id in free { is_free_in(loaded, kind, id) }
  require free.size
    > loaded.machines.first.entries(kind).size + loaded.machines.second.entries(kind).size
  claim not runs_short(accounts, reserved, loaded, kind)

  if not runs_short(accounts, reserved, loaded, kind) { return }

  // Any list of all the free numbers has these in it, so it's longer than the roster.
  prove accounts.size < free.size
  prove every id in free {
    is_free_regular(id, accounts.map(account => account.id), reserved)
  }

  prove every others: List<Id> {
    if every id in free { others.has(id) } { free.size <= others.size }
  } by {
    pigeonhole(free, id => id, others)
  }
}

pub fn for_merge(take merge: Merge) -> Plan {
  proved require merge.machines.are_consistent()
  claim if succeeds { result.is_for(old merge) and result.covers_its_files() }
  claim if succeeds { rename_steps.is_safe(old merge, result.renames) }
  claim if succeeds { result.keeps_reserved_clear(old merge) }
  claim if succeeds {
    not has_intruder(result.machines, result.users.accounts, result.groups.accounts)
  }

  // It only refuses for a conflict, an account that doesn't exist, a rename that isn't allowed, a
  // name that lets someone in, or a lack of free numbers.
  claim if fails {
    (any accounts: List<Account> {
      is_cause_to_refuse(accounts, old merge, :user)
        or is_cause_to_refuse(accounts, old merge, :group)
    })
      or (any accounts: List<Account> {
        any reserved: Reserved {
          runs_short(accounts, reserved, old merge, :user)
            or runs_short(accounts, reserved, old merge, :group)
        }
      })
      or any renamed: Machines {
        any users: List<Account> {
          any groups: List<Account> { lets_someone_in(old merge, renamed, users, groups) }
        }
      }
  }

  var reasons = List<Text>()
  var users = Roster.new(merge, :user, edit reasons)
  var groups = Roster.new(merge, :group, edit reasons)
  refuse_if_any(reasons)
  refuse_if_any(
    conflicts.explain(merge.machines, users) + conflicts.explain(merge.machines, groups)
  )

  spec loaded = merge
  spec old_users = users.accounts
  spec old_groups = groups.accounts
  proof roster.has_distinct_names(old_users, loaded.machines, :user)
  proof roster.has_distinct_names(old_groups, loaded.machines, :group)  // as for the users
  user_renames = Renames.new(merge, :user)
  group_renames = Renames.new(merge, :group)
  refuse_if_any(
    rename_check.explain(user_renames, merge.machines, users.accounts)
      + rename_check.explain(group_renames, merge.machines, groups.accounts)
  )

  user_steps = user_renames.steps(users.accounts)
  group_steps = group_renames.steps(groups.accounts)
  user_renames.rename_accounts(edit users.accounts)
  group_renames.rename_accounts(edit groups.accounts)
  machines = renames.renamed_machines(merge, user_renames, group_renames)

  // The new names were free, so the steps are safe, and the files are still fit to plan.
  proof renamed_files.new_names_are_free(old_users, loaded, :user)
  proof renamed_files.new_names_are_free(old_groups, loaded, :group)  // as for the users
  proof rename_steps.planned_steps_are_safe(loaded, old_users, old_groups, user_steps, group_steps)
  proof renamed_files.files_stay_consistent(loaded, machines)
  proof renamed_files.accounts_still_match(old_users, users.accounts, loaded, machines, :user)

  // The groups match their files as the users do.
  proof renamed_files.accounts_still_match(old_groups, groups.accounts, loaded, machines, :group)
  prove is_renamed_roster(users.accounts, loaded, :user)
  prove is_renamed_roster(groups.accounts, loaded, :group)

  refuse_if_any(intruders.explain(machines, users.accounts, groups.accounts))
  match (make(users.accounts, users.reserved), make(groups.accounts, groups.reserved)) {
    (some(user_plan), some(group_plan)) => Plan {
      renames: user_steps + group_steps,
      machines,
      users: user_plan,
      groups: group_plan,
    }
    (none, some(_)) => fail Refusal { reasons: ["no free UID"] }
    (some(_), none) => fail Refusal { reasons: ["no free GID"] }
    (none, none) => fail Refusal { reasons: ["no free UID", "no free GID"] }
  }
}

// Returns none if it needs a new number or a spare, and none is left.
pub fn make(accounts: [Account], reserved: Reserved) -> SafePlan? {
  proved require is_free_of_conflicts(accounts), not reserved.has_a_pin(accounts)
  proved require has_dense_owners(accounts)
  claim if result is some(plan) {
    plan.accounts == accounts
      and (every id in plan.final_ids { not reserved.has(id) })
      and every step in plan.steps { not reserved.has(step.to) }
  } else {
    is_short_of_numbers(accounts, reserved)
  }

  chosen = try numbering.choose(accounts, reserved)
  steps = try ordering.all_steps(accounts, chosen.final_ids, chosen.spare)
  rehearsed(accounts, steps, chosen.final_ids)
    else panic("the plan failed its own safety check, so it isn't shown")
}

// Where there's no conflict, the steps that are found always pass the safety check.
fn rehearsed(accounts: [Account], steps: [Step], final_ids: [Id]) -> SafePlan? {
  proved require is_free_of_conflicts(accounts), final_ids.all_distinct(id => id)
  proved require can_be_taken(accounts, steps), ends_at(accounts, steps, final_ids)
  claim result is some(plan) and plan.accounts == accounts

  SafePlan.checked(accounts, steps, final_ids)
}
