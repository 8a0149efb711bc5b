// Plans the users and the groups of both servers, or explains why that can't be done.
import ./conflicts
import ./ids { Account, Kind, is_free_of_conflicts, refuse_if_any }
import ./intruders { has_intruder }
import ./merge { Merge }
import ./numbering
import ./ordering
import ./renames { Rename, Renames }
import ./roster { Roster, has_all_named, is_roster_of }
import ./safety { SafePlan }

pub data Plan {
  renames: List<Rename>,  // These come first, so all the rest has the new names.
  merge: Merge,           // Its instructions still go by the old ones.
  users: SafePlan,
  groups: SafePlan,
}

pub fn Plan.of(self, kind: Kind) -> read SafePlan {
  match kind {
    :user => @users
    :group => @groups
  }
}

// What was rehearsed is every account of this merge, with its people and its pins.
pub spec fn Plan.is_for(self, merge: Merge) -> Bool {
  is_roster_of(@users.accounts, merge, :user)
    and is_roster_of(@groups.accounts, merge, :group)
    and has_all_named(@users.accounts, merge, :user)
    and has_all_named(@groups.accounts, merge, :group)
}

spec fn is_cause_to_refuse(accounts: [Account], merge: Merge, kind: Kind) -> Bool {
  is_roster_of(accounts, merge, kind)
    and not (has_all_named(accounts, merge, kind) and is_free_of_conflicts(accounts))
}

pub fn for_merge(take merge: Merge) -> Plan {
  proved require merge.has_distinct_logins()
  claim if succeeds { result.is_for(merge) }
  claim if succeeds {
    not has_intruder(merge, result.users.accounts, result.groups.accounts)
  }

  // It only refuses for a conflict, an account that doesn't exist, or a name that lets someone in.
  claim if fails {
    (any accounts: List<Account> {
      is_cause_to_refuse(accounts, merge, :user) or is_cause_to_refuse(accounts, merge, :group)
    })
      or any users: List<Account> {
        any groups: List<Account> {
          is_roster_of(users, merge, :user)
            and is_roster_of(groups, merge, :group)
            and has_intruder(merge, users, groups)
        }
      }
  }

  var reasons = List<Text>()
  var users = Roster.new(merge, :user, edit reasons)
  var groups = Roster.new(merge, :group, edit reasons)
  refuse_if_any(reasons)
  refuse_if_any(conflicts.explain(merge, users) + conflicts.explain(merge, groups))

  user_renames = Renames.new(merge, :user)
  group_renames = Renames.new(merge, :group)
  refuse_if_any(
    user_renames.explain(merge, users.accounts) + group_renames.explain(merge, groups.accounts)
  )

  steps = user_renames.steps(users.accounts) + group_renames.steps(groups.accounts)
  user_renames.rename_accounts(edit users.accounts)
  group_renames.rename_accounts(edit groups.accounts)
  renames.rename_files(edit merge, user_renames, group_renames)

  refuse_if_any(intruders.explain(merge, users.accounts, groups.accounts))
  Plan { renames: steps, merge, users: make(users.accounts), groups: make(groups.accounts) }
}

pub fn make(accounts: [Account]) -> SafePlan {
  proved require is_free_of_conflicts(accounts)
  claim result.accounts == accounts

  rehearsed(accounts) else panic("the plan failed its own safety check, so it isn't shown")
}

// Where there's no conflict, the steps that are found always pass the safety check.
fn rehearsed(accounts: [Account]) -> SafePlan? {
  proved require is_free_of_conflicts(accounts)
  claim result is some(plan) and plan.accounts == accounts

  chosen = numbering.choose(accounts)
  steps = ordering.all_steps(accounts, chosen.final_ids, chosen.spare)
  SafePlan.checked(accounts, steps, chosen.final_ids)
}
