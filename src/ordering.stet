// Puts one server's moves in an order in which each finds its new number free.
part proofs/ordering

import ./ids { Account, Id, Server, Step, is_free_of_conflicts }
import ./numbering { is_workable }
import ./safety { can_be_taken, ends_at, id_after, is_pinned_number, is_taken }

// The first server's steps, and then the second's. Returns none if a cycle has no spare.
pub fn all_steps(accounts: [Account], final_ids: [Id], spare: Id?) -> List<Step>? {
  proved require is_free_of_conflicts(accounts), is_workable(accounts, final_ids, spare)
  claim if result is some(steps) {
    can_be_taken(accounts, steps) and ends_at(accounts, steps, final_ids)
  } else {
    spare is none
  }

  claim if result is some(steps) { lead_to(steps, final_ids, spare) }

  first = try steps_on(:first, accounts, final_ids, spare)
  second = try steps_on(:second, accounts, final_ids, spare)
  proof servers_are_independent(accounts, final_ids, first, second)
  first + second
}

pub spec fn lead_to(steps: [Step], final_ids: [Id], spare: Id?) -> Bool {
  every step in steps { final_ids.has(step.to) or step.to == spare }
}

spec fn are_on(steps: [Step], server: Server) -> Bool {
  every step in steps { step.server == server }
}

spec fn finishes(steps: [Step], server: Server, accounts: [Account], final_ids: [Id]) -> Bool {
  are_on(steps, server) and can_be_taken(accounts, steps) and every a in accounts {
    if a.server == server {
      final_ids.get(a.owner) is some(id) and id_after(a, steps, steps.size) == id
    }
  }
}

// `spare` has to be a number that nobody has, now or at the end. It's only borrowed for a cycle,
// and is free again when that cycle is done, so one is enough.
fn steps_on(server: Server, accounts: [Account], final_ids: [Id], spare: Id?) -> List<Step>? {
  proved require is_free_of_conflicts(accounts), is_workable(accounts, final_ids, spare)
  claim if result is some(found) {
    finishes(found, server, accounts, final_ids)
  } else {
    spare is none
  }

  claim if result is some(found) { lead_to(found, final_ids, spare) }

  var waiting = Map<Id, Id>()
  for account in accounts {
    target = final_ids[account.owner]
    if account.server == server and account.id != target { waiting[account.id] = target }
  }

  var steps = List<Step>()
  starts = waiting.keys().sorted()
  for at, start in starts {
    // Between chains, each account has finished or hasn't moved, so nobody is on the spare.
    invariant is_under_way(server, accounts, final_ids, steps, waiting)
    invariant every from, _ in waiting {
      any later in at..starts.size { starts[later] == from }
    }

    spec before = waiting
    var chain = take_chain(server, start, edit waiting)
    spec earlier = steps
    spec taken = chain
    if chain.last()?.to == start {
      borrowed = try spare
      steps.push(Step { server, from: start, to: borrowed })
      chain[0].from = borrowed
    }

    steps.append(chain.reversed())
    proof chain_is_done(server, accounts, final_ids, spare, earlier, before, taken, waiting)
  }

  steps
}

// Each move leads to where the next one starts, and no two start at one number.
spec fn is_chain(chain: [Step], server: Server) -> Bool {
  are_on(chain, server)
    and chain.all_distinct(step => step.from)
    and every at in 1..chain.size { chain[at - 1].to == chain[at].from }
}

spec fn leaves(chain: [Step], id: Int) -> Bool {
  any step in chain { step.from == id }
}

// Just the chain's moves were removed, and none that's left is in the way of its last.
spec fn was_removed(chain: [Step], before: Map<Id, Id>, after: Map<Id, Id>) -> Bool {
  (every step in chain {
    before.get(step.from) == step.to and not after.has(step.from)
  })
    and (every id: Id { leaves(chain, id) or after.get(id) == before.get(id) })
    and (chain.size == 0 or not after.has(chain[chain.size - 1].to))
}

// Removes the move from `start`, then the move that's in its way, and so on, until one leads to a
// free number or back to `start`.
fn take_chain(server: Server, start: Id, edit waiting: Map<Id, Id>) -> List<Step> {
  claim is_chain(result, server) and was_removed(result, old waiting, waiting)
  claim not waiting.has(start) and (result.size == 0 or result[0].from == start)

  var chain = List<Step>(), from = start
  while waiting.swap_remove(from) is some(to) {
    invariant if chain.size == 0 {
      from == start
    } else {
      chain[0].from == start and chain[chain.size - 1].to == from
    }

    invariant every step in chain {
      (old waiting).get(step.from) == step.to and not waiting.has(step.from)
    }

    invariant every id: Id {
      leaves(chain, id) or waiting.get(id) == (old waiting).get(id)
    }

    chain.push(Step { server, from, to })
    from = to
  }

  chain
}
