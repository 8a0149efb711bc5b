import random
import server/scenarios
import ./folders { Files, planned, run_on, user, usual_advice }
import ./safety { SafePlan }

const spare: Id = 999_999

fn numbered(current: [Id]) -> List<Account> {
  List.filled_by(current.size, owner => Account {
    server: :first,
    name: "",
    id: current[owner],
    owner,
  })
}

fn moves(current: [Id], final_ids: [Id]) -> List<(Id, Id)> {
  steps = steps_on(:first, numbered(current), final_ids, spare) else panic("there's a spare")
  steps.map(step => (step.from, step.to))
}

test "a chain moves from its free end, with no spare" {
  expect moves([1, 2, 3], [2, 3, 4]) == [(3, 4), (2, 3), (1, 2)]
  expect moves([2, 3, 4], [1, 2, 3]) == [(2, 1), (3, 2), (4, 3)]
}

test "a cycle costs one extra step" {
  expect moves([1, 2, 3], [2, 3, 1]) == [(1, spare), (3, 1), (2, 3), (spare, 2)]
}

test "only a cycle needs a spare" {
  expect steps_on(:first, numbered([1, 2, 3]), [2, 3, 4], none)?.size == 3
  expect steps_on(:first, numbered([1, 2, 3]), [4, 3, 2], none) is none
}

test "two swaps borrow the spare in turn" {
  expect moves([1, 2, 3, 4], [2, 1, 4, 3])
    == [(1, spare), (2, 1), (spare, 2), (3, spare), (4, 3), (spare, 4)]
}

test "the other server's accounts, and those in place, take no step" {
  expect moves([1, 2], [1, 2]).is_empty()
  expect steps_on(:second, numbered([1, 2]), [2, 1], spare) is some([])
}

test "any renumbering is put in a safe order" (seed: u64, people: u8, gaps: u8) {
  var rng = random.new(seed)
  var numbers = List.filled_by(Int(people) + gaps % 4, n => Id(n))
  rng.shuffle(edit numbers)
  accounts = numbered(numbers[..people])
  rng.shuffle(edit numbers)

  steps = steps_on(:first, accounts, numbers[..people], spare) else panic("there's a spare")
  expect SafePlan.checked(accounts, steps, numbers[..people]) is not none
}

test "a ring of three groups borrows one spare, past Debian's and systemd's numbers"
    with scenarios {
  expect run_on(
    "common user ann\ncommon groups dev lab web",
    Files {
      passwd: [user("ann", 1000, 59_997)],
      group: ["dev:x:59997:", "lab:x:59998:", "web:x:59999:"],
    },
    Files {
      passwd: [user("ann", 1000, 59_998)],
      group: ["web:x:59997:", "dev:x:59998:", "lab:x:59999:"],
    },
  )
    == planned("""
      Renumbering plan for a and b
        a: move 0 of 1 user and 0 of 3 groups, in 0 steps
        b: move 0 of 1 user and 3 of 3 groups, in 4 steps

      Final numbers for users
         UID  a    b
        1000  ann  ann

      Final numbers for groups
          GID  a    b
        59997  dev  dev (from 59998)
        59998  lab  lab (from 59999)
        59999  web  web (from 59997)

      {usual_advice}

      Steps on a
        There are none.

      Steps on b
        1. Move group web from 59997 to 65536, a spare, until step 4
             groupmod -g 65536 web
             find $\{DISKS:?} -xdev -gid 59997 -exec chgrp -h web \{} +
        2. Move group dev from 59998 to 59997
             groupmod -g 59997 dev
             find $\{DISKS:?} -xdev -gid 59998 -exec chgrp -h dev \{} +
        3. Move group lab from 59999 to 59998
             groupmod -g 59998 lab
             find $\{DISKS:?} -xdev -gid 59999 -exec chgrp -h lab \{} +
        4. Move group web from 65536 to 59999
             groupmod -g 59999 web
             find $\{DISKS:?} -xdev -gid 65536 -exec chgrp -h web \{} +

      """)
}
