import random
import ./ids { IdRange }

// Each row is one person's numbers on the two servers.
fn people(rows: [(Id?, Id?)]) -> List<Account> {
  var accounts = List<Account>()
  for owner, (first, second) in rows {
    if first is some(id) {
      accounts.push(Account { server: :first, name: "", id, owner })
    }

    if second is some(id) {
      accounts.push(Account { server: :second, name: "", id, owner })
    }
  }

  accounts
}

fn planned(accounts: [Account], reserved: [Id] = []) -> SafePlan {
  ranges = reserved.map(id => IdRange { low: id, high: id })
  make(accounts, Reserved.new(ranges)) else panic("there are numbers left")
}

test "the first server keeps its numbers, unless giving one up saves a move" {
  expect planned(people([(1000, 1001), (1001, 1000)])).final_ids == [1000, 1001]
  expect planned(people([(1000, 1001), (none, 1000)])).final_ids == [1001, 1000]
}

test "of two strangers with one number, the second gets a new one in the same range" {
  plan = planned(people([(1000, none), (none, 1000), (105, none), (none, 105)]))
  expect plan.final_ids == [1000, 1001, 105, 999]
}

test "a pin on the second server moves the first server's account" {
  var accounts = people([(1000, none), (none, 1000)])
  accounts[1].is_pinned = true
  expect planned(accounts).steps == [Step { server: :first, from: 1000, to: 1001 }]
}

test "someone on a reserved number keeps their other one, or gets a new one in the same range" {
  expect planned(people([(1000, 1005)]), [1000]).final_ids == [1005]
  expect planned(people([(1000, 1005)]), [1005]).final_ids == [1000]
  expect planned(people([(1000, 1005), (105, 105)]), [105, 1000, 1005]).final_ids == [1006, 999]
}

test "nobody is shifted to a reserved number to save a move" {
  expect planned(people([(1000, 1001), (none, 1000)]), [1001]).final_ids == [1000, 1002]
}

test "no accounts need no steps" { expect planned([]).steps.is_empty() }

// Up to six people compete for five numbers, and some are pinned where no other pin objects.
fn crowded_servers(seed: u64) -> List<Account> {
  var rng = random.new(seed)
  var first: List<Id?> = [998, 999, 1000, 1001, 1002, none], second = copy first
  rng.shuffle(edit first)
  rng.shuffle(edit second)
  var rows = List<(Id?, Id?)>()
  for at in 0..6 {
    row = (first[at], second[at])
    match rng.below(8) {
      0 => rows.push((row.0, none))
      1 => rows.push((none, row.1))
      else => rows.push(row)
    }
  }

  var accounts = people(rows.filter(row => row != (none, none)))
  for at in 0..accounts.size {
    account = copy accounts[at]
    conflicts = accounts.any(other => {
      other.is_pinned and (other.id == account.id) != (other.owner == account.owner)
    })

    accounts[at].is_pinned = not conflicts and rng.below(7) == 0
  }

  accounts
}

// Tries every choice of accounts to leave alone. Those that stay have to include the pinned ones,
// and share a number exactly where they share an owner.
fn fewest_moves(undecided: [Account], staying: [Account]) -> Int? {
  account = undecided.first() else return 0
  var choices = List<Int>()
  can_stay = staying.all(other => (other.id == account.id) == (other.owner == account.owner))
  if can_stay and fewest_moves(undecided[1..], staying + [account]) is some(moves) {
    choices.push(moves)
  }

  if not account.is_pinned and fewest_moves(undecided[1..], staying) is some(moves) {
    choices.push(moves + 1)
  }

  choices.min()
}

test "there's always a plan, and no other moves fewer accounts" {
  for seed in 0..2000 {
    accounts = crowded_servers(u64(seed))
    plan = planned(accounts)
    moves = accounts.count(account => account.id != plan.final_ids[account.owner])
    expect fewest_moves(accounts, []) == moves
  }
}

test "no other plan that clears the reserved numbers moves fewer accounts" {
  for seed in 0..2000 {
    accounts = crowded_servers(u64(seed))
    reserved = List.filled_by(5, n => Id(998 + n)).filter(id => {
      ((seed >> (id - 998)) & 1) == 1
        and not accounts.any(account => account.is_pinned and account.id == id)
    })

    plan = planned(accounts, reserved)
    expect not plan.final_ids.any(id => reserved.has(id))
    others = accounts.filter(account => not reserved.has(account.id))
    expect fewest_moves(others, [])
      == others.count(account => account.id != plan.final_ids[account.owner])
  }
}
