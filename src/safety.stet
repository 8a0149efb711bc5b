// Decides whether a list of steps is safe. The code that finds the steps only proposes them, and
// nothing can be printed that hasn't been rehearsed here.
import ./ids { Account, Id, Server, Step, is_free_of_conflicts }

// What a server's number has become once the first `done` steps have been taken.
pub spec fn number_after(server: Server, id: Int, steps: [Step], done: Int) -> Int {
  decreases done

  if done <= 0 or done > steps.size { return id }
  before = number_after(server, id, steps, done - 1)
  step = steps[done - 1]
  if step.server == server and step.from == before { step.to } else { before }
}

pub spec fn id_after(account: Account, steps: [Step], done: Int) -> Int {
  number_after(account.server, account.id, steps, done)
}

// Two accounts on a server share an ID at this point exactly if they did at the start.
pub spec fn keeps_sharing(accounts: [Account], steps: [Step], done: Int) -> Bool {
  every a in accounts {
    every b in accounts {
      if a.server == b.server {
        (id_after(a, steps, done) == id_after(b, steps, done)) == (a.id == b.id)
      }
    }
  }
}

// The steps for all the users of both servers, or for all their groups.
pub type SafePlan {
  pub readonly accounts: List<Account>,
  pub readonly steps: List<Step>,
  pub readonly final_ids: List<Id>,  // for each owner
}
  // Two different people on a server never share an ID, wherever the administrator stops.
  claim every done in 0..=@steps.size {
    every a in @accounts {
      every b in @accounts {
        if a.server == b.server and a.owner != b.owner {
          id_after(a, @steps, done) != id_after(b, @steps, done)
        }
      }
    }
  }

  // No two numbers are ever pooled, and none is split. That's what keeps a primary group, or a
  // file, with the account that it started with.
  claim every done in 0..=@steps.size { keeps_sharing(@accounts, @steps, done) }

  // A pinned account never moves, even for a while.
  claim every done in 0..=@steps.size {
    every a in @accounts {
      if a.is_pinned { id_after(a, @steps, done) == a.id }
    }
  }

  // Each account ends at its owner's number, and no two owners have the same one.
  claim every a in @accounts {
    a.owner < @final_ids.size and id_after(a, @steps, @steps.size) == @final_ids[a.owner]
  }

  claim every i in 0..@final_ids.size {
    every j in 0..i { @final_ids[i] != @final_ids[j] }
  }

pub spec fn is_taken(
  server: Server,
  id: Int,
  accounts: [Account],
  steps: [Step],
  done: Int,
) -> Bool {
  any a in accounts { a.server == server and id_after(a, steps, done) == id }
}

pub spec fn is_pinned_number(server: Server, id: Int, accounts: [Account]) -> Bool {
  any a in accounts { a.server == server and a.id == id and a.is_pinned }
}

// Each step moves someone who isn't pinned to a number that's free by then.
pub spec fn can_be_taken(accounts: [Account], steps: [Step]) -> Bool {
  opaque

  every done, step in steps {
    is_taken(step.server, step.from, accounts, steps, done)
      and not is_taken(step.server, step.to, accounts, steps, done)
      and not is_pinned_number(step.server, step.from, accounts)
  }
}

pub spec fn ends_at(accounts: [Account], steps: [Step], final_ids: [Id]) -> Bool {
  every a in accounts {
    a.owner < final_ids.size and id_after(a, steps, steps.size) == final_ids[a.owner]
  }
}

// Returns none if the steps aren't safe, or don't end at these numbers.
pub fn SafePlan.checked(accounts: [Account], steps: [Step], final_ids: [Id]) -> SafePlan? {
  claim if result is some(plan) {
    plan.accounts == accounts and plan.steps == steps and plan.final_ids == final_ids
  }

  claim if is_free_of_conflicts(accounts)
      and can_be_taken(accounts, steps)
      and ends_at(accounts, steps, final_ids)
      and final_ids.all_distinct(id => id) {
    result is not none
  }

  if not are_distinct(final_ids) { return none }
  var owners = try starting_owners(accounts)
  pinned = pinned_ids(accounts)
  for done, step in steps {
    invariant every a in accounts { owners.get((a.server, id_after(a, steps, done))) == a.owner }
    invariant every place, _ in owners { is_taken(place.0, place.1, accounts, steps, done) }
    invariant every k in 0..=done { keeps_sharing(accounts, steps, k) }

    if pinned.has((step.server, step.from)) or owners.has((step.server, step.to)) { return none }
    owner = try owners.swap_remove((step.server, step.from))
    owners[(step.server, step.to)] = owner
  }

  for (_, id), owner in owners {
    if final_ids.get(owner) != id { return none }
  }

  SafePlan { accounts, steps, final_ids }
}

// Returns none if two owners already share an ID.
fn starting_owners(accounts: [Account]) -> Map<(Server, Int), Size>? {
  claim if result is some(owners) {
    every a in accounts { owners.get((a.server, a.id)) == a.owner }
  }

  claim if result is some(owners) {
    every place, _ in owners {
      any a in accounts { a.server == place.0 and a.id == place.1 }
    }
  }

  claim if is_free_of_conflicts(accounts) { result is not none }

  var owners = Map<(Server, Int), Size>()
  for account in accounts {
    place: (Server, Int) = (account.server, account.id)
    if owners.get(place) is some(owner) and owner != account.owner { return none }
    owners[place] = account.owner
  }

  owners
}

fn pinned_ids(accounts: [Account]) -> Set<(Server, Int)> {
  claim every a in accounts {
    if a.is_pinned { result.has((a.server, a.id)) }
  }

  claim every place in result { is_pinned_number(place.0, place.1, accounts) }

  var pinned = Set<(Server, Int)>()
  for account in accounts {
    if account.is_pinned { pinned.add((account.server, account.id)) }
  }

  pinned
}

fn are_distinct(numbers: [Id]) -> Bool {
  claim result == numbers.all_distinct(id => id)

  var seen = Set<Id>()
  for at, number in numbers {
    invariant every id: Id {
      seen.has(id) == any earlier in 0..at { numbers[earlier] == id }
    }

    if seen.has(number) { return false }
    seen.add(number)
  }

  true
}
