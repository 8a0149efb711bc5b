// Plans the users and the groups of both servers, or explains why that can't be done.
import ./conflicts
import ./ids {
  Account, Id, Kind, Refusal, Server, Step, has_dense_owners, is_free_of_conflicts, refuse_if_any,
}
import ./intruders { has_intruder }
import ./merge { Machines, Merge }
import ./numbering { is_short_of_numbers }
import ./ordering
import ./proofs/rename_steps
import ./proofs/renamed_files
import ./rename_check { are_allowed }
import ./renames { Rename, Renames, are_renamed, asked_in, has_new_names }
import ./reserved { Reserved, is_reserved }
import ./roster { Roster, are_accounts_of, has_all_named, is_roster_of }
import ./safety { SafePlan, can_be_taken, ends_at, id_after }
import ./unused { is_free_regular }

pub data Plan {
  renames: List<Rename>,  // These come first, so all the rest has the new names.
  machines: Machines,
  users: SafePlan,
  groups: SafePlan,
}

pub fn Plan.of(self, kind: Kind) -> read SafePlan {
  match kind {
    :user => @users
    :group => @groups
  }
}

// These are the accounts of the files, with merge.txt's people and pins, and no conflict.
spec fn is_sound_roster(accounts: [Account], merge: Merge, kind: Kind) -> Bool {
  is_roster_of(accounts, merge, kind)
    and has_all_named(accounts, merge, kind)
    and is_free_of_conflicts(accounts)
}

spec fn may_be_renamed(accounts: [Account], merge: Merge, kind: Kind) -> Bool {
  are_allowed(asked_in(merge, kind), accounts, merge.machines, kind)
}

spec fn is_renamed_roster(accounts: [Account], loaded: Merge, kind: Kind) -> Bool {
  opaque

  any before: List<Account> {
    is_sound_roster(before, loaded, kind)
      and may_be_renamed(before, loaded, kind)
      and are_renamed(before, accounts, asked_in(loaded, kind))
  }
}

// What was rehearsed is every account that was loaded, with its people, its pins and its new name.
pub spec fn Plan.is_for(self, loaded: Merge) -> Bool {
  is_renamed_roster(@users.accounts, loaded, :user)
    and is_renamed_roster(@groups.accounts, loaded, :group)
    and has_new_names(loaded, @machines)
}

// The plan's accounts are those of its files.
pub spec fn Plan.covers_its_files(self) -> Bool {
  are_accounts_of(@machines, @users.accounts, @groups.accounts)
}

// No account ends on a reserved number, and no step leads to one.
spec fn stays_clear(plan: SafePlan, loaded: Merge, kind: Kind) -> Bool {
  (every account in plan.accounts {
    not is_reserved(loaded, kind, id_after(account, plan.steps, plan.steps.size))
  }) and every step in plan.steps { not is_reserved(loaded, kind, step.to) }
}

pub spec fn Plan.keeps_reserved_clear(self, loaded: Merge) -> Bool {
  stays_clear(@users, loaded, :user) and stays_clear(@groups, loaded, :group)
}

spec fn is_cause_to_refuse(accounts: [Account], merge: Merge, kind: Kind) -> Bool {
  is_roster_of(accounts, merge, kind)
    and not (has_all_named(accounts, merge, kind)
      and is_free_of_conflicts(accounts)
      and (every a in accounts { not (a.is_pinned and is_reserved(merge, kind, a.id)) })
      and may_be_renamed(accounts, merge, kind))
}

spec fn lets_someone_in(
  loaded: Merge,
  renamed: Machines,
  users: [Account],
  groups: [Account],
) -> Bool {
  has_new_names(loaded, renamed)
    and is_renamed_roster(users, loaded, :user)
    and is_renamed_roster(groups, loaded, :group)
    and has_intruder(renamed, users, groups)
}

spec fn runs_short(accounts: [Account], reserved: Reserved, loaded: Merge, kind: Kind) -> Bool {
  is_renamed_roster(accounts, loaded, kind)
    and (every id: Int { reserved.has(id) == is_reserved(loaded, kind, id) })
    and is_short_of_numbers(accounts, reserved)
}

// The folder leaves this number free, by the rules in NOTES.md.
spec fn is_free_in(loaded: Merge, kind: Kind, id: Id) -> Bool {
  (1000 <= id < 60_000 or id > 65_535)
    and not is_reserved(loaded, kind, id)
    and every server: Server {
      every entry in loaded.machines.of(server).entries(kind) {
        entry.id != id and not (id < entry.id < 60_000)
      }
    }
}

// A folder with more free numbers than accounts is never short, whichever roster stands for it.
// Otherwise for_merge could refuse a good folder, and still meet its claim.
pub proof fn room_rules_out_a_shortage(
  loaded: Merge,
  kind: Kind,
  free: [Id],
  accounts: [Account],
  reserved: Reserved,
) {
  require free.all_distinct(id => id), every id in free { is_free_in(loaded, kind, id) }
  require free.size
    > loaded.machines.first.entries(kind).size + loaded.machines.second.entries(kind).size
  claim not runs_short(accounts, reserved, loaded, kind)

  if not runs_short(accounts, reserved, loaded, kind) { return }

  // Any list of all the free numbers has these in it, so it's longer than the roster.
  prove accounts.size < free.size
  prove every id in free {
    is_free_regular(id, accounts.map(account => account.id), reserved)
  }

  prove every others: List<Id> {
    if every id in free { others.has(id) } { free.size <= others.size }
  } by {
    pigeonhole(free, id => id, others)
  }
}

// Problems come in rounds: unknown accounts, conflicts, renames, names that would let someone in,
// and a lack of free numbers. It refuses at the first round that has any.
pub fn for_merge(take merge: Merge) -> Plan {
  proved require merge.machines.are_consistent()
  claim if succeeds { result.is_for(old merge) and result.covers_its_files() }
  claim if succeeds { rename_steps.is_safe(old merge, result.renames) }
  claim if succeeds { result.keeps_reserved_clear(old merge) }
  claim if succeeds {
    not has_intruder(result.machines, result.users.accounts, result.groups.accounts)
  }

  // It only refuses for a conflict, an account that doesn't exist, a rename that isn't allowed, a
  // name that lets someone in, or a lack of free numbers.
  claim if fails {
    (any accounts: List<Account> {
      is_cause_to_refuse(accounts, old merge, :user)
        or is_cause_to_refuse(accounts, old merge, :group)
    })
      or (any accounts: List<Account> {
        any reserved: Reserved {
          runs_short(accounts, reserved, old merge, :user)
            or runs_short(accounts, reserved, old merge, :group)
        }
      })
      or any renamed: Machines {
        any users: List<Account> {
          any groups: List<Account> { lets_someone_in(old merge, renamed, users, groups) }
        }
      }
  }

  var reasons = List<Text>()
  var users = Roster.new(merge, :user, edit reasons)
  var groups = Roster.new(merge, :group, edit reasons)
  refuse_if_any(reasons)
  refuse_if_any(
    conflicts.explain(merge.machines, users) + conflicts.explain(merge.machines, groups)
  )

  (steps, machines) = rename_or_refuse(merge, edit users.accounts, edit groups.accounts)
  refuse_if_any(intruders.explain(machines, users.accounts, groups.accounts))
  (user_plan, group_plan) = renumber_or_refuse(users, groups)
  Plan { renames: steps, machines, users: user_plan, groups: group_plan }
}

// Gives the accounts their new names. Returns the steps for that, and the files that they leave.
fn rename_or_refuse(
  take merge: Merge,
  edit users: List<Account>,
  edit groups: List<Account>,
) -> (List<Rename>, Machines) {
  proved require merge.machines.are_consistent()
  proved require is_sound_roster(users, merge, :user), is_sound_roster(groups, merge, :group)
  claim succeeds
    == (may_be_renamed(old users, old merge, :user)
      and may_be_renamed(old groups, old merge, :group))
  claim if succeeds {
    (steps, machines) = result
    rename_steps.is_safe(old merge, steps)
      and is_renamed_roster(users, old merge, :user)
      and is_renamed_roster(groups, old merge, :group)
      and are_renamed(old users, users, asked_in(old merge, :user))
      and are_renamed(old groups, groups, asked_in(old merge, :group))
      and has_new_names(old merge, machines)
      and are_accounts_of(machines, users, groups)
  }

  for_users = Renames.new(merge, :user)
  for_groups = Renames.new(merge, :group)
  refuse_if_any(
    rename_check.explain(for_users, merge.machines, users)
      + rename_check.explain(for_groups, merge.machines, groups)
  )

  user_steps = for_users.rename_accounts(edit users)
  group_steps = for_groups.rename_accounts(edit groups)
  machines = renames.renamed_machines(merge, for_users, for_groups)

  // The new names were free, so the files are still fit to plan, and the steps are safe.
  proof renamed_files.are_fit_to_plan(old merge, machines, old users, old groups, users, groups)
  proof rename_steps.planned_steps_are_safe(
    old merge,
    old users,
    old groups,
    user_steps,
    group_steps,
  )
  (user_steps + group_steps, machines)
}

fn renumber_or_refuse(users: Roster, groups: Roster) -> (SafePlan, SafePlan) {
  proved require can_be_numbered(users.accounts, users.reserved),
    can_be_numbered(groups.accounts, groups.reserved)

  match (make(users.accounts, users.reserved), make(groups.accounts, groups.reserved)) {
    (some(user_plan), some(group_plan)) => (user_plan, group_plan)
    (none, some(_)) => fail Refusal { reasons: ["no free UID"] }
    (some(_), none) => fail Refusal { reasons: ["no free GID"] }
    (none, none) => fail Refusal { reasons: ["no free UID", "no free GID"] }
  }
}

spec fn can_be_numbered(accounts: [Account], reserved: Reserved) -> Bool {
  is_free_of_conflicts(accounts) and not reserved.has_a_pin(accounts) and has_dense_owners(accounts)
}

// Returns none if it needs a new number or a spare, and none is left.
pub fn make(accounts: [Account], reserved: Reserved) -> SafePlan? {
  proved require can_be_numbered(accounts, reserved)
  claim if result is some(plan) {
    plan.accounts == accounts
      and (every id in plan.final_ids { not reserved.has(id) })
      and every step in plan.steps { not reserved.has(step.to) }
  } else {
    is_short_of_numbers(accounts, reserved)
  }

  chosen = try numbering.choose(accounts, reserved)
  steps = try ordering.all_steps(accounts, chosen.final_ids, chosen.spare)
  rehearsed(accounts, steps, chosen.final_ids)
    else panic("the plan failed its own safety check, so it isn't shown")
}

// Where there's no conflict, the steps that are found always pass the safety check.
fn rehearsed(accounts: [Account], steps: [Step], final_ids: [Id]) -> SafePlan? {
  proved require is_free_of_conflicts(accounts), final_ids.all_distinct(id => id)
  proved require can_be_taken(accounts, steps), ends_at(accounts, steps, final_ids)
  claim result is some(plan) and plan.accounts == accounts

  SafePlan.checked(accounts, steps, final_ids)
}
