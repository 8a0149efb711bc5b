// Chooses each owner's final number, so that as few IDs change as possible.
//
// An owner has at most one ID on each server, and an ID has at most one owner on each, so rival
// owners only form chains and rings. Everyone starts with their pinned number, or the first
// server's. Someone who's left without one can keep the second server's if the whole chain of
// owners in their way can too. Otherwise one owner in that chain needs a new number, whatever we
// do. Nobody can keep a reserved number, so a chain ends there as if its owner had none.
import ./ids { Account, Id, has_dense_owners, is_free_of_conflicts, owner_count }
import ./reserved { Reserved }
import ./unused { UnusedIds, hands_out, is_free_regular, is_regular, is_system }

// There's no spare if the free numbers ran out, which only matters to a cycle.
pub data Numbering { final_ids: List<Id>, spare: Id? }

data Owner { on_first: Id? = none, on_second: Id? = none, pinned: Id? = none }

// Each owner has a number of their own, a pinned account keeps its one, and the spare is nobody's.
pub spec fn is_workable(accounts: [Account], final_ids: [Id], spare: Id?) -> Bool {
  final_ids.all_distinct(id => id)
    and (every id in final_ids { id != spare })
    and every a in accounts {
      a.owner < final_ids.size and a.id != spare and (not a.is_pinned or final_ids[a.owner] == a.id)
    }
}

// There are too few free numbers to give each owner a new one and still have a spare.
pub spec fn is_short_of_numbers(accounts: [Account], reserved: Reserved) -> Bool {
  opaque

  used = accounts.map(account => account.id)
  any free: List<Id> {
    free.size <= owner_count(accounts) and every id: Id {
      if is_free_regular(id, used, reserved) { free.has(id) }
    }
  }
}

spec fn is_current(id: Id, owners: [Owner]) -> Bool {
  any owner in owners {
    owner.on_first == id or owner.on_second == id or owner.pinned == id
  }
}

// Only numbers that are in use are kept, and a pinned owner keeps theirs and no other.
spec fn respects_pins(keepers: Map<Id, Size>, owners: [Owner]) -> Bool {
  (every id, index in keepers {
    is_current(id, owners) and index < owners.size and (owners[index].pinned else id) == id
  })
    and every index, owner in owners {
      if owner.pinned is some(id) { keepers.get(id) == index }
    }
}

spec fn may_shift(id: Id, index: Size, owners: [Owner]) -> Bool {
  is_current(id, owners)
    and index < owners.size
    and owners[index].pinned is none
    and every owner in owners { owner.pinned != id }
}

// Returns none if there are too few new numbers.
pub fn choose(accounts: [Account], reserved: Reserved) -> Numbering? {
  proved require is_free_of_conflicts(accounts), not reserved.has_a_pin(accounts)
  proved require has_dense_owners(accounts)
  claim if result is some(chosen) { is_workable(accounts, chosen.final_ids, chosen.spare) }
  claim if result is some(chosen) {
    every id in chosen.final_ids { not reserved.has(id) }
  }

  claim if result?.spare is none { is_short_of_numbers(accounts, reserved) }

  owners = owners_of(accounts)

  // There are no gaps, so each of these is really someone.
  prove owners.size <= owner_count(accounts) by {
    pigeonhole(
      range_list(0, owners.size),
      owner => owner,
      SpecSet.of(accounts.map(account => Int(account.owner))).keys(),
    )
  }

  var keepers = Map<Id, Size>()
  for index, owner in owners {
    invariant every id, keeper in keepers { keeper < index and owners[keeper].pinned == id }
    invariant every earlier in 0..index {
      if owners[earlier].pinned is some(id) { keepers.get(id) == earlier }
    }

    if owner.pinned is some(id) { keepers[id] = index }
  }

  var displaced = List<Size>()
  for index, owner in owners {
    if owner.pinned is not none { continue }
    if owner.on_first is some(id) and reserved.allows(id) and not keepers.has(id) {
      keepers[id] = index
    } else {
      displaced.push(index)
    }
  }

  for index in displaced {
    invariant respects_pins(keepers, owners)
    invariant every id, _ in keepers { not reserved.has(id) }

    shifts = shifts_to_fit(index, owners, keepers, reserved) else continue
    for (id, keeper) in shifts { keepers[id] = keeper }
  }

  with_new_ids(owners, keepers, UnusedIds.new(accounts.map(account => account.id), reserved))
}

spec fn describes(owners: [Owner], accounts: [Account]) -> Bool {
  (every a in accounts {
    a.owner < owners.size and (not a.is_pinned or owners[a.owner].pinned is not none)
  })
    and (every owner in owners {
      if owner.on_first is some(id) {
        any a in accounts { a.id == id }
      }
    })
    and (every owner in owners {
      if owner.on_second is some(id) {
        any a in accounts { a.id == id }
      }
    })
    and every index, owner in owners {
      if owner.pinned is some(id) {
        any a in accounts { a.id == id and a.owner == index and a.is_pinned }
      }
    }
}

fn owners_of(accounts: [Account]) -> List<Owner> {
  claim describes(result, accounts)
  claim result.size == 0 or any a in accounts { result.size == a.owner + 1 }

  var owners = List<Owner>()
  for account in accounts {
    owners.grow_to(account.owner + 1, Owner {})
    edit owner = owners[account.owner]
    match account.server {
      :first => owner.on_first = account.id
      :second => owner.on_second = account.id
    }

    if account.is_pinned { owner.pinned = account.id }
  }

  owners
}

// Returns who has to take which of the second server's numbers, for `newcomer` to keep theirs.
// Returns none if the chain ends at someone who's pinned, or has no number there to keep.
fn shifts_to_fit(
  newcomer: Size,
  owners: [Owner],
  keepers: Map<Id, Size>,
  reserved: Reserved,
) -> List<(Id, Size)>? {
  proved require respects_pins(keepers, owners)
  claim if result is some(found) {
    every shift in found {
      may_shift(shift.0, shift.1, owners) and not reserved.has(shift.0)
    }
  }

  var shifts = List<(Id, Size)>(), index = newcomer
  while owners[index].pinned is none {
    invariant every shift in shifts {
      owners.get(index)?.pinned is not none or may_shift(shift.0, shift.1, owners)
    }

    id = try owners[index].on_second
    if not reserved.allows(id) { return none }
    shifts.push((id, index))
    index = keepers.get(id) else return shifts
  }

  none
}

fn with_new_ids(owners: [Owner], keepers: Map<Id, Size>, take unused: UnusedIds) -> Numbering? {
  proved require respects_pins(keepers, owners), every id, _ in keepers { not unused.has(id) }
  claim if result is some(chosen) {
    chosen.final_ids.size == owners.size and chosen.final_ids.all_distinct(id => id)
  }

  claim if result is some(chosen) and chosen.spare is some(spare) {
    (old unused).has(spare) and not chosen.final_ids.has(spare)
  }

  claim every index, owner in owners {
    if result is some(chosen) and owner.pinned is some(id) { chosen.final_ids[index] == id }
  }

  claim if result is some(chosen) {
    every id in chosen.final_ids { keepers.has(id) or (old unused).has(id) }
  }

  claim if result?.spare is none {
    any given: List<Id> {
      given.size <= owners.size and every id: Id {
        if is_regular(id) and (old unused).has(id) { given.has(id) }
      }
    }
  }

  kept = Map.of_pairs(keepers.map((id, index) => (index, id)))
  var final_ids = List<Id>()
  for index, owner in owners {
    invariant final_ids.size == index and final_ids.all_distinct(id => id)
    invariant every id: Id { (old unused).has(id) or not unused.has(id) }
    invariant every id: Id {
      if is_regular(id) and (old unused).has(id) { unused.has(id) or final_ids.has(id) }
    }

    invariant every earlier, id in final_ids {
      not unused.has(id)
        and if kept.has(earlier) { kept.get(earlier) == id } else { (old unused).has(id) }
    }

    final_ids.push(kept.get(index) else try new_id(owner, edit unused))
  }

  Numbering { final_ids, spare: unused.take_regular() }
}

// A service stays in the system range, so that it isn't mistaken for a person.
fn new_id(owner: Owner, edit unused: UnusedIds) -> Id? {
  claim if result is some(id) {
    hands_out(old unused, id, unused)
  } else {
    (old unused).has_run_out()
  }

  current = owner.on_first else owner.on_second else panic("every owner has an account")
  if is_system(current) { unused.take_system() } else { unused.take_regular() }
}
