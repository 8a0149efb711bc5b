// Makes up servers, and the lines of merge.txt that join accounts, pin them or reserve numbers.
import random
import ./world { Reservation, Row, World, noun }

// These are on both sides of each limit in NOTES.md.
pub const number_pools: List<[Int; 6]> = [
  [998, 999, 1000, 1001, 1002, 1003],
  [0, 1, 99, 100, 999, 1000],
  [0, 1000, 59_997, 59_998, 60_000, 65_534],
  [59_999, 60_000, 65_533, 65_534, 65_535, 65_536],
  [0, 59_999, 65_537, 2_147_483_648, 4_294_967_293, 4_294_967_294],
]

// Six owners compete for six numbers. Some are missing from a server, and some have two names. On
// b, some are strangers, who may have the name of someone on a.
fn made_up_rows(edit rng: random.Rng, server: Str, is_group: Bool, pool: [Int]) -> List<Row> {
  var numbers = copy pool, rows = List<Row>()
  rng.shuffle(edit numbers)
  for at, id in pool {
    // Root and nobody are usually the same on both servers, or few worlds would have a plan.
    if id is 0 | 65_534 and rng.below(8) > 0 and numbers.find(id) is some(found) {
      numbers.swap(at, found)
    }
  }

  for at, id in numbers {
    if at > 0 and rng.below(6) == 0 { continue }
    who = if server == "b" and rng.below(10) == 0 { at + 6 } else { at }
    name = if rng.below(2) == 0 { "{server}{at}" } else { "n{at}" }
    row = Row { server, is_group, name, who, id, is_pinned: id is 0 | 65_534 }
    rows.push(row)
    if rng.below(8) == 0 { rows.push(Row { ..row, name: "alias{at}" }) }
  }

  rng.shuffle(edit rows)
  rows
}

pub fn made_up_world(seed: u64, pool: [Int]) -> World {
  var rng = random.new(seed), rows = List<Row>()
  for server in ["a", "b"] {
    for is_group in [false, true] { rows.append(made_up_rows(edit rng, server, is_group, pool)) }
  }

  world_of(edit rng, rows)
}

pub const few_names: List<Text> = ["ann", "bob", "cy", "di", "eve", "flo"]

// Three owners share a few names, so most have several, which may be someone else's on the other
// server. A list may also have names with no account on its server, and the same name twice.
pub fn tangled_world(seed: u64) -> World {
  var rng = random.new(seed), rows = List<Row>()
  for server in ["a", "b"] {
    for is_group in [false, true] {
      var names = copy few_names, ids = [1000, 1001, 1002]
      rng.shuffle(edit names)
      rng.shuffle(edit ids)
      for name in names[..1 + rng.below(names.size)] {
        who = rng.below(ids.size)
        rows.push(Row { server, is_group, name, who, id: ids[who] })
      }
    }
  }

  var world = world_of(edit rng, rows)
  for edit row in world.rows {
    while row.is_group and rng.below(3) == 0 {
      row.members.push(few_names[rng.below(few_names.size)])
    }
  }

  world
}

fn world_of(edit rng: random.Rng, rows: [Row]) -> World {
  var world = World { rows, file_ids: rows.map(row => row.id) }
  for at in 0..world.rows.size {
    world.add_instructions(edit rng, at)
    world.add_memberships(edit rng, at)
  }

  world
}

fn World.add_instructions(edit self, edit rng: random.Rng, at: Size) {
  row = copy @rows[at]
  if rng.below(12) == 0 {
    word = if rng.below(2) == 0 { "{row.id}" } else { "{row.name}" }
    @merge_text.add("pin {noun(row.is_group)} {row.server}:{word}\n")
    for edit other in @rows {
      if other.is_beside(row) and (word == other.name or word == "{other.id}") {
        other.is_pinned = true
      }
    }
  }

  same = @rows[..at].last_where(other => other.is_group == row.is_group and other.who == row.who)
    else return
  if same.name == row.name {
    @merge_text.add("common {noun(row.is_group)}s {row.name}\n")
  } else {
    @merge_text.add("same {noun(row.is_group)} {same.server}:{same.name} {row.server}:{row.name}\n")
  }
}

fn World.add_memberships(edit self, edit rng: random.Rng, at: Size) {
  row = copy @rows[at]
  others = @rows.filter(other => other.server == row.server and other.is_group != row.is_group)
  if row.is_group {
    for user in others {
      if rng.below(3) == 0 { @rows[at].members.push(user.name) }
    }
  } else {
    @primary_gids[at] = others[rng.below(others.size)].id
  }
}

// Short ranges on and around the pool's numbers, which may overlap.
pub fn reserve_some(edit world: World, edit rng: random.Rng, pool: [Int]) {
  for _ in 0..=rng.below(5) {
    is_group = rng.below(2) == 0
    low = (pool[rng.below(pool.size)] + rng.below(7) - 3).clamp(0, 4_294_967_294)
    high = min(low + rng.below(4), 4_294_967_294)
    world.reservations.push(Reservation { is_group, low, high })
    world.merge_text.add("reserve {noun(is_group)} {low}-{high}\n")
  }
}
