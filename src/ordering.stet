// Puts one server's moves in an order in which each finds its new number free.
import ./ids { Account, Id, Server, Step }

// `spare` has to be a number that nobody has, now or at the end. It's only borrowed for a cycle,
// and is free again when that cycle is done, so one is enough.
pub fn steps_on(server: Server, accounts: [Account], final_ids: [Id], spare: Id) -> List<Step> {
  var waiting = Map<Id, Id>()
  for account in accounts {
    target = final_ids[account.owner]
    if account.server == server and account.id != target { waiting[account.id] = target }
  }

  var steps = List<Step>()
  for start in waiting.keys().sorted() {
    var chain = take_chain(server, start, edit waiting)
    if chain.last()?.to == start {
      steps.push(Step { server, from: start, to: spare })
      chain[0].from = spare
    }

    steps.append(chain.reversed())
  }

  steps
}

// Removes the move from `start`, then the move that's in its way, and so on, until one leads to a
// free number or back to `start`.
fn take_chain(server: Server, start: Id, edit waiting: Map<Id, Id>) -> List<Step> {
  var chain = List<Step>(), from = start
  while waiting.swap_remove(from) is some(to) {
    chain.push(Step { server, from, to })
    from = to
  }

  chain
}
