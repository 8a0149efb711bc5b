// Why each step that ordering.stet proposes finds its new number free.
part of ordering

spec fn id_now(account: Account, steps: [Step]) -> Int { id_after(account, steps, steps.size) }

spec fn is_taken_now(server: Server, id: Int, accounts: [Account], steps: [Step]) -> Bool {
  is_taken(server, id, accounts, steps, steps.size)
}

proof fn later_steps_change_nothing_earlier(steps: [Step], more: [Step]) {
  claim every a: Account {
    every done in 0..=steps.size { id_after(a, steps + more, done) == id_after(a, steps, done) }
  }
}

proof fn one_more_step(accounts: [Account], steps: [Step], step: Step) {
  require can_be_taken(accounts, steps)
  require is_taken_now(step.server, step.from, accounts, steps)
  require not is_taken_now(step.server, step.to, accounts, steps)
  require not is_pinned_number(step.server, step.from, accounts)
  claim can_be_taken(accounts, steps + [step])
  claim every a in accounts {
    id_now(a, steps + [step])
      == if a.server == step.server and id_now(a, steps) == step.from {
        step.to
      } else {
        id_now(a, steps)
      }
  }

  later_steps_change_nothing_earlier(steps, [step])
}

// From `before` to `after`, each account made its move in the chain, or had none and stayed.
spec fn follows(
  accounts: [Account],
  server: Server,
  chain: [Step],
  before: [Step],
  after: [Step],
) -> Bool {
  (every a in accounts {
    every step in chain {
      if a.server == server and id_now(a, before) == step.from { id_now(a, after) == step.to }
    }
  })
    and every a in accounts {
      id_now(a, after) == id_now(a, before)
        or (a.server == server and leaves(chain, id_now(a, before)))
    }
}

// A chain that leads to a free number can be taken from its far end, which frees its first number.
proof fn take_backward(accounts: [Account], steps: [Step], server: Server, chain: [Step]) {
  require can_be_taken(accounts, steps), chain.size > 0, is_chain(chain, server)
  require every step in chain {
    is_taken_now(server, step.from, accounts, steps)
      and not is_pinned_number(server, step.from, accounts)
  }

  require not is_taken_now(server, chain[chain.size - 1].to, accounts, steps)
  decreases chain.size
  claim can_be_taken(accounts, steps + chain.reversed())
  claim follows(accounts, server, chain, steps, steps + chain.reversed())
  claim not is_taken_now(server, chain[0].from, accounts, steps + chain.reversed())

  rest = chain[1..]
  so_far = steps + rest.reversed()
  if rest.size > 0 { take_backward(accounts, steps, server, rest) } else { prove so_far == steps }
  one_more_step(accounts, so_far, chain[0])
  prove steps + chain.reversed() == so_far + [chain[0]]
}

// Each of the server's accounts is at its final number, or else hasn't moved and is waiting to.
spec fn is_under_way(
  server: Server,
  accounts: [Account],
  final_ids: [Id],
  steps: [Step],
  waiting: Map<Id, Id>,
) -> Bool {
  are_moves(waiting, server, accounts, final_ids) and every a in accounts {
    if a.server == server {
      if waiting.has(a.id) {
        id_now(a, steps) == a.id
      } else {
        final_ids.get(a.owner) is some(id) and id_now(a, steps) == id and not waiting.has(id)
      }
    }
  }
}

spec fn are_moves(
  waiting: Map<Id, Id>,
  server: Server,
  accounts: [Account],
  final_ids: [Id],
) -> Bool {
  every from, to in waiting {
    from != to and any a in accounts {
      a.server == server and a.id == from and final_ids.get(a.owner) == to
    }
  }
}

// No two moves lead to one number, so a chain can only end at a free one, or where it began.
proof fn chain_ends_free(
  server: Server,
  accounts: [Account],
  final_ids: [Id],
  spare: Id?,
  steps: [Step],
  before: Map<Id, Id>,
  chain: [Step],
  after: Map<Id, Id>,
) {
  require is_free_of_conflicts(accounts), is_workable(accounts, final_ids, spare)
  require is_under_way(server, accounts, final_ids, steps, before)
  require chain.size > 0, is_chain(chain, server), was_removed(chain, before, after)
  claim every step in chain {
    is_taken_now(server, step.from, accounts, steps)
      and not is_pinned_number(server, step.from, accounts)
  }

  claim if spare is some(id) { not is_taken_now(server, id, accounts, steps) }
  claim chain[chain.size - 1].to == chain[0].from
    or not is_taken_now(server, chain[chain.size - 1].to, accounts, steps)

  end = chain[chain.size - 1].to
  prove every at in 1..chain.size { chain[at - 1].to != end }

  // So whoever has that number isn't waiting, and could only be there as its final owner.
  prove end == chain[0].from or not before.has(end)
}

spec fn is_cycle(chain: [Step]) -> Bool {
  chain.size > 0 and chain[chain.size - 1].to == chain[0].from
}

// The steps that `steps_on` adds for a chain.
spec fn in_order(chain: [Step], spare: Id?) -> List<Step> {
  if not is_cycle(chain) { return chain.reversed() }
  borrowed = spare else return []
  [Step { ..chain[0], to: borrowed }]
    + chain.with_item_at(0, Step { ..chain[0], from: borrowed }).reversed()
}

// Parking a cycle's first account on the spare leaves a chain that leads to a free number.
proof fn take_cycle(accounts: [Account], steps: [Step], server: Server, chain: [Step], spare: Id) {
  require can_be_taken(accounts, steps), chain.size > 0, is_chain(chain, server)
  require every step in chain {
    is_taken_now(server, step.from, accounts, steps)
      and not is_pinned_number(server, step.from, accounts)
  }

  require chain[chain.size - 1].to == chain[0].from
  require not is_taken_now(server, spare, accounts, steps),
    not is_pinned_number(server, spare, accounts)
  claim can_be_taken(accounts, steps + in_order(chain, spare))
  claim follows(accounts, server, chain, steps, steps + in_order(chain, spare))

  park = Step { ..chain[0], to: spare }
  opened = chain.with_item_at(0, Step { ..chain[0], from: spare })
  one_more_step(accounts, steps, park)
  take_backward(accounts, steps + [park], server, opened)
}

proof fn still_under_way(
  server: Server,
  accounts: [Account],
  final_ids: [Id],
  steps: [Step],
  before: Map<Id, Id>,
  chain: [Step],
  after: Map<Id, Id>,
  longer: [Step],
) {
  require is_free_of_conflicts(accounts), is_under_way(server, accounts, final_ids, steps, before)
  require is_chain(chain, server), was_removed(chain, before, after)
  require follows(accounts, server, chain, steps, longer)
  claim is_under_way(server, accounts, final_ids, longer, after)
}

proof fn chain_is_done(
  server: Server,
  accounts: [Account],
  final_ids: [Id],
  spare: Id?,
  steps: [Step],
  before: Map<Id, Id>,
  chain: [Step],
  after: Map<Id, Id>,
) {
  require is_free_of_conflicts(accounts), is_workable(accounts, final_ids, spare)
  require can_be_taken(accounts, steps), is_under_way(server, accounts, final_ids, steps, before)
  require is_chain(chain, server), was_removed(chain, before, after)
  require spare is not none or not is_cycle(chain)
  claim can_be_taken(accounts, steps + in_order(chain, spare))
  claim is_under_way(server, accounts, final_ids, steps + in_order(chain, spare), after)

  if chain.size > 0 {
    chain_ends_free(server, accounts, final_ids, spare, steps, before, chain, after)
    if is_cycle(chain) and spare is some(borrowed) {
      take_cycle(accounts, steps, server, chain, borrowed)
    } else {
      take_backward(accounts, steps, server, chain)
    }

    longer = steps + in_order(chain, spare)
    still_under_way(server, accounts, final_ids, steps, before, chain, after, longer)
  }
}

proof fn servers_are_independent(
  accounts: [Account],
  final_ids: [Id],
  first: [Step],
  second: [Step],
) {
  require finishes(first, :first, accounts, final_ids),
    finishes(second, :second, accounts, final_ids)
  claim can_be_taken(accounts, first + second) and ends_at(accounts, first + second, final_ids)

  prove every a in accounts {
    every done in 0..=first.size + second.size {
      id_after(a, first + second, done) == match a.server {
        :first => id_after(a, first, min(done, first.size))
        :second => id_after(a, second, max(done - first.size, 0))
      }
    }
  }
}
