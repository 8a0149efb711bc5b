import random
import ./safety { SafePlan }

const spare: Id = 999_999

fn numbered(current: [Id]) -> List<Account> {
  List.filled_by(current.size, owner => Account {
    server: :first,
    name: "",
    id: current[owner],
    owner,
  })
}

fn moves(current: [Id], final_ids: [Id]) -> List<(Id, Id)> {
  steps = steps_on(:first, numbered(current), final_ids, spare) else panic("there's a spare")
  steps.map(step => (step.from, step.to))
}

test "a chain moves from its free end, with no spare" {
  expect moves([1, 2, 3], [2, 3, 4]) == [(3, 4), (2, 3), (1, 2)]
  expect moves([2, 3, 4], [1, 2, 3]) == [(2, 1), (3, 2), (4, 3)]
}

test "a cycle costs one extra step" {
  expect moves([1, 2, 3], [2, 3, 1]) == [(1, spare), (3, 1), (2, 3), (spare, 2)]
}

test "only a cycle needs a spare" {
  expect steps_on(:first, numbered([1, 2, 3]), [2, 3, 4], none)?.size == 3
  expect steps_on(:first, numbered([1, 2, 3]), [4, 3, 2], none) is none
}

test "two swaps borrow the spare in turn" {
  expect moves([1, 2, 3, 4], [2, 1, 4, 3])
    == [(1, spare), (2, 1), (spare, 2), (3, spare), (4, 3), (spare, 4)]
}

test "the other server's accounts, and those in place, take no step" {
  expect moves([1, 2], [1, 2]).is_empty()
  expect steps_on(:second, numbered([1, 2]), [2, 1], spare) is some([])
}

test "any renumbering is put in a safe order" (seed: u64, people: u8, gaps: u8) {
  var rng = random.new(seed)
  var numbers = List.filled_by(Int(people) + gaps % 4, n => Id(n))
  rng.shuffle(edit numbers)
  accounts = numbered(numbers[..people])
  rng.shuffle(edit numbers)

  steps = steps_on(:first, accounts, numbers[..people], spare) else panic("there's a spare")
  expect SafePlan.checked(accounts, steps, numbers[..people]) is not none
}
