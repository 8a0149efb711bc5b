// Chooses each owner's final number, so that as few IDs change as possible.
//
// An owner has at most one ID on each server, and an ID has at most one owner on each, so rival
// owners only form chains and rings. Everyone starts with their pinned number, or the first
// server's. Someone who's left without one can keep the second server's if the whole chain of
// owners in their way can too. Otherwise one owner in that chain needs a new number, whatever we
// do.
import ./ids { Account, Id }
import ./unused { UnusedIds, is_system }

pub data Numbering { final_ids: List<Id>, spare: Id }

data Owner { on_first: Id? = none, on_second: Id? = none, pinned: Id? = none }

// Owners have to be numbered from 0 with no gaps, and the pins mustn't conflict.
pub fn choose(accounts: [Account]) -> Numbering {
  owners = owners_of(accounts)
  var keepers = Map<Id, Size>()
  for index, owner in owners {
    if owner.pinned is some(id) { keepers[id] = index }
  }

  var displaced = List<Size>()
  for index, owner in owners {
    if owner.pinned is not none { continue }
    if owner.on_first is some(id) and not keepers.has(id) {
      keepers[id] = index
    } else {
      displaced.push(index)
    }
  }

  for index in displaced {
    shifts = shifts_to_fit(index, owners, keepers) else continue
    for (id, keeper) in shifts { keepers[id] = keeper }
  }

  with_new_ids(owners, keepers, UnusedIds.new(accounts.map(account => account.id)))
}

fn owners_of(accounts: [Account]) -> List<Owner> {
  var owners = List<Owner>()
  for account in accounts {
    owners.grow_to(account.owner + 1, Owner {})
    edit owner = owners[account.owner]
    match account.server {
      :first => owner.on_first = account.id
      :second => owner.on_second = account.id
    }

    if account.is_pinned { owner.pinned = account.id }
  }

  owners
}

// Returns who has to take which of the second server's numbers, for `newcomer` to keep theirs.
// Returns none if the chain ends at someone who's pinned, or has no number there.
fn shifts_to_fit(newcomer: Size, owners: [Owner], keepers: Map<Id, Size>) -> List<(Id, Size)>? {
  var shifts = List<(Id, Size)>(), index = newcomer
  while owners[index].pinned is none {
    id = try owners[index].on_second
    shifts.push((id, index))
    index = keepers.get(id) else return shifts
  }

  none
}

fn with_new_ids(owners: [Owner], keepers: Map<Id, Size>, take unused: UnusedIds) -> Numbering {
  kept = Map.of_pairs(keepers.map((id, index) => (index, id)))
  var final_ids = List<Id>()
  for index, owner in owners {
    final_ids.push(kept.get(index) else new_id(owner, edit unused))
  }

  Numbering { final_ids, spare: unused.take_regular() }
}

// A service stays in the system range, so that it isn't mistaken for a person.
fn new_id(owner: Owner, edit unused: UnusedIds) -> Id {
  current = owner.on_first else owner.on_second else panic("every owner has an account")
  if is_system(current) { unused.take_system() } else { unused.take_regular() }
}
