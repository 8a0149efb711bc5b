// Ann and Bob have each other's numbers on the second server.
const swapped: List<Account> = [
  Account { server: :first, name: "ann", id: 1, owner: 0 },
  Account { server: :first, name: "bob", id: 2, owner: 1 },
  Account { server: :second, name: "ann", id: 2, owner: 0 },
  Account { server: :second, name: "bob", id: 1, owner: 1 },
]

fn on_second(moves: [(Id, Id)]) -> List<Step> {
  moves.map(((from, to)) => Step { server: :second, from, to })
}

fn is_accepted(accounts: [Account], moves: [(Id, Id)], final_ids: [Id]) -> Bool {
  SafePlan.checked(accounts, on_second(moves), final_ids) is not none
}

test "a swap through a spare is accepted" {
  expect is_accepted(swapped, [(2, 9), (1, 2), (9, 1)], [1, 2])
}

test "a swap with no spare is refused" { expect not is_accepted(swapped, [(2, 1), (1, 2)], [1, 2]) }

test "a plan that leaves someone on the spare is refused" {
  expect not is_accepted(swapped, [(2, 9), (1, 2)], [1, 2])
}

test "a step that moves nobody is refused" {
  expect not is_accepted(swapped, [(2, 9), (1, 2), (9, 1), (7, 8)], [1, 2])
}

test "a pinned account can't move, even if it comes back" {
  ann = Account { server: :second, name: "ann", id: 1, owner: 0 }
  expect is_accepted([ann], [(1, 9), (9, 1)], [1])
  expect not is_accepted([Account { ..ann, is_pinned: true }], [(1, 9), (9, 1)], [1])
}

test "two people can't share a number, on one server or across both" {
  ann = Account { server: :first, name: "ann", id: 1, owner: 0 }
  bob = Account { server: each(Server.all), name: "bob", id: 1, owner: 1 }
  expect not is_accepted([ann, bob], [], [1, 1])
  expect not is_accepted([ann, bob], [], [1, 2])
}

test "two of one person's numbers can't be pooled" {
  ann = Account { server: :second, name: "ann", id: 1, owner: 0 }
  expect not is_accepted([ann, Account { ..ann, name: "admin", id: 2 }], [(2, 1)], [1])
}
