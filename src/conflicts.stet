// Explains what makes a roster impossible to plan. If there's nothing, there's a plan unless the
// free numbers run out.
import ./ids { Account, Id, Kind, Server, are_at_odds, is_free_of_conflicts }
import ./merge { Machines }
import ./roster { Roster }
import ./safety { SafePlan }

// Nobody is refused without need: accounts that conflict have no safe plan, however it's found.
pub proof fn conflicts_rule_out_every_plan(plan: SafePlan) {
  claim is_free_of_conflicts(plan.accounts)
}

pub fn explain(machines: Machines, roster: Roster) -> List<Text> {
  claim result.is_empty()
    == (is_free_of_conflicts(roster.accounts) and not roster.reserved.has_a_pin(roster.accounts))

  kind = roster.kind
  parties = List.filled_by(roster.accounts.size, at => party_at(machines, roster, at))
  on_one_server = Server.all.flat_map(server => {
    clashes_among(roster, account => account.server == server).map(clash => match clash {
      :two_owners(a, b) => already_shared(kind, parties[a], parties[b])
      :two_numbers(a, b) => would_be_pooled(kind, parties[a], parties[b])
    })
  })

  // Pins are only compared once it's clear who has which number.
  if not on_one_server.is_empty() { return on_one_server }
  between_pins = clashes_among(roster, account => account.is_pinned).map(clash => match clash {
    :two_owners(a, b) => pinned_together(kind, parties[a], parties[b])
    :two_numbers(a, b) => pinned_apart(kind, parties[a], parties[b])
  })

  between_pins + reserved_pins(roster).map(at => pinned_on_reserved(kind, parties[at]))
}

// The positions of the accounts that can neither stay nor move.
fn reserved_pins(roster: Roster) -> List<Size> {
  claim result.is_empty() == not roster.reserved.has_a_pin(roster.accounts)

  var found = List<Size>()
  for at, account in roster.accounts {
    if account.is_pinned and not roster.reserved.allows(account.id) { found.push(at) }
  }

  found
}

// Two accounts, by their positions in the roster, that can't both keep their numbers.
type Clash = two_owners(Size, Size) | two_numbers(Size, Size)

// Compares each included account with the first that has its number, and the first that has its
// owner.
fn clashes_among(roster: Roster, is_included: fn(Account) -> Bool) -> List<Clash> {
  claim result.is_empty() == every a in roster.accounts {
    every b in roster.accounts {
      if is_included(a) and is_included(b) { not are_at_odds(a, b) }
    }
  }

  var first_with_id = Map<Id, Size>(), first_with_owner = Map<Size, Size>()
  var clashes = List<Clash>()
  spec accounts = roster.accounts
  for at, account in roster.accounts {
    invariant every id, first in first_with_id {
      first < at and is_included(accounts[first]) and accounts[first].id == id
    }

    invariant every owner, first in first_with_owner {
      first < at and is_included(accounts[first]) and accounts[first].owner == owner
    }

    invariant every a in accounts[..at] {
      if is_included(a) { first_with_id.has(a.id) and first_with_owner.has(a.owner) }
    }

    invariant clashes.is_empty() == every i in 0..at {
      every j in 0..at {
        if is_included(accounts[i]) and is_included(accounts[j]) {
          not are_at_odds(accounts[i], accounts[j])
        }
      }
    }

    if not is_included(account) { continue }
    same_id = first_with_id.get_or_insert(account.id, at)
    if roster.accounts[same_id].owner != account.owner { clashes.push(:two_owners(same_id, at)) }

    same_owner = first_with_owner.get_or_insert(account.owner, at)
    if roster.accounts[same_owner].id != account.id { clashes.push(:two_numbers(same_owner, at)) }
  }

  clashes
}

// What a message says about an account. A pin that's on no line is one that always holds.
data Party { label: Text, id: Id, pin_line: Int? }

fn party_at(machines: Machines, roster: Roster, at: Size) -> Party {
  account = roster.accounts[at]
  Party { label: machines.label(account), id: account.id, pin_line: roster.pin_lines.get(at) }
}

fn already_shared(kind: Kind, a: Party, b: Party) -> Text {
  "{a.label} and {b.label} already share {kind.id_name} {a.id}. {how_to_join(kind, a, b)} "
    + "If not, separate them by hand first, since no plan can tell their files apart."
}

fn would_be_pooled(kind: Kind, a: Party, b: Party) -> Text {
  "merge.txt makes {a.label} and {b.label} one {kind.owner_noun}, "
    + "but they have {kind.id_name}s {a.id} and {b.id} on the same server. "
    + "Giving them one number would pool their access for good, so keep them separate."
}

fn pinned_together(kind: Kind, a: Party, b: Party) -> Text {
  advice = if has_removable_pin(a, b) { " If not, remove a pin." } else { "" }
  "conflicting pins: {describe_pin(kind, a)} and {describe_pin(kind, b)}, "
    + "but only one {kind.owner_noun} can have that number. {how_to_join(kind, a, b)}{advice}"
}

fn pinned_apart(kind: Kind, a: Party, b: Party) -> Text {
  advice = if has_removable_pin(a, b) { "Remove a pin, or keep" } else { "Keep" }
  "conflicting pins: {describe_pin(kind, a)} and {describe_pin(kind, b)}, "
    + "but merge.txt makes them one {kind.owner_noun}, with one number. {advice} them separate."
}

fn pinned_on_reserved(kind: Kind, party: Party) -> Text {
  advice = if party.pin_line is none { "Leave" } else { "Remove the pin, or leave" }
  "conflicting pin: {describe_pin(kind, party)}, but that number is reserved. "
    + "{advice} {party.id} out of merge.txt's reserve lines."
}

fn has_removable_pin(a: Party, b: Party) -> Bool {
  a.pin_line is not none or b.pin_line is not none
}

fn describe_pin(kind: Kind, party: Party) -> Text {
  why = if party.pin_line is some(line) { "merge.txt:{line}" } else { "always pinned" }
  "{party.label} stays at {kind.id_name} {party.id} ({why})"
}

fn how_to_join(kind: Kind, a: Party, b: Party) -> Text {
  "If they're the same, add \"same {kind.name} {a.label} {b.label}\" to merge.txt."
}
