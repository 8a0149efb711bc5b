// Makes up servers, runs the program on their files, and follows the printed commands one at a time
// on a model. The model knows only the files and the plan's text, and shares no code with the
// planner.
import random
import server/scenarios { run_command, write_file }
import ./main

// `who` is the person, or the group, that the account belongs to.
data Row { server: Text, is_group: Bool, name: Text, who: Int, id: Int, is_pinned: Bool }

data World {
  rows: List<Row> = [],
  file_ids: List<Int> = [],              // Each row owns one file, at the same position.
  primary_gids: Map<Size, Int> = Map(),  // for each user's row
  merge_text: Text = "servers a b\n",
}

fn Row.is_beside(self, other: Row) -> Bool {
  @server == other.server and @is_group == other.is_group
}

// Six owners compete for six numbers. Some are missing from a server, and some have two names.
fn made_up_rows(edit rng: random.Rng, server: Str, is_group: Bool) -> List<Row> {
  var numbers = [998, 999, 1000, 1001, 1002, 1003], rows = List<Row>()
  rng.shuffle(edit numbers)
  for who, id in numbers {
    if who > 0 and rng.below(6) == 0 { continue }
    row = Row { server, is_group, name: "{server}{who}", who, id, is_pinned: rng.below(12) == 0 }
    rows.push(row)
    if rng.below(8) == 0 {
      rows.push(Row { ..row, name: "alias{who}", is_pinned: false })
    }
  }

  rows
}

fn made_up_world(seed: u64) -> World {
  var rng = random.new(seed), world = World {}
  for server in ["a", "b"] {
    for is_group in [false, true] { world.rows.append(made_up_rows(edit rng, server, is_group)) }
  }

  world.file_ids = world.rows.map(row => row.id)
  for at, row in world.rows {
    noun = if row.is_group { "group" } else { "user" }
    if row.is_pinned { world.merge_text.add("pin {noun} {row.server}:{row.name}\n") }
    if world.rows[..at].last_where(other => other.is_group == row.is_group and other.who == row.who)
        is some(same) {
      world.merge_text.add("same {noun} {same.server}:{same.name} {row.server}:{row.name}\n")
    }

    if not row.is_group {
      groups = world.rows.filter(group => group.is_group and group.server == row.server)
      world.primary_gids[at] = groups[rng.below(groups.size)].id
    }
  }

  world
}

fn World.write_files(self) {
  write_file("in/merge.txt", @merge_text)
  for server in ["a", "b"] {
    var passwd = "", group = ""
    for at, row in @rows {
      if row.server != server { continue }
      if row.is_group {
        group.add("{row.name}:x:{row.id}:\n")
      } else {
        passwd.add("{row.name}:x:{row.id}:{@primary_gids[at]}::/:\n")
      }
    }

    write_file("in/{server}/passwd", passwd)
    write_file("in/{server}/group", group)
  }
}

fn number(word: Str) -> Int { word.to_int() else panic("{word} isn't a number") }

fn World.position(self, server: Str, is_group: Bool, name: Str) -> Size {
  @rows.find_where(row => row.server == server and row.is_group == is_group and row.name == name)
    else panic("{server} has no {name}")
}

// Does what usermod -u or groupmod -g would.
fn World.renumber(edit self, at: Size, id: Int, may_share: Bool) {
  row = copy @rows[at]
  expect may_share or not @rows.any(other => other.is_beside(row) and other.id == id)
  @rows[at].id = id
  for user, edit gid in @primary_gids {
    if row.is_group and @rows[user].server == row.server and gid == row.id { gid = id }
  }
}

fn World.hand_over_files(edit self, from: Int, to: Size) {
  for at, edit id in @file_ids {
    if @rows[at].is_beside(@rows[to]) and id == from { id = @rows[to].id }
  }
}

fn World.run(edit self, server: Str, command: [Str]) {
  match command {
    ["find", _, "-xdev", _, from, "-exec", tool, "-h", name, "\{}", "+"] =>
      @hand_over_files(number(from), @position(server, tool == "chgrp", name))
    [tool, _, id, "-o", name] =>
      @renumber(@position(server, tool == "groupmod", name), number(id), true)
    [tool, _, id, name] => @renumber(@position(server, tool == "groupmod", name), number(id), false)
    else => panic("an unknown command")
  }
}

fn World.groups_of(self, user: Size) -> List<Text> {
  @rows
    .filter(
      row => row.is_group and row.server == @rows[user].server and row.id == @primary_gids[user]
    )
    .map(row => row.name)
}

fn expect_safe_to_stop(start: World, now: World) {
  for at, row in now.rows {
    if row.is_pinned { expect row.id == start.rows[at].id }
    for stranger in now.rows.filter(other => other.is_beside(row) and other.who != row.who) {
      expect stranger.id != row.id and stranger.id != now.file_ids[at]
    }

    if not row.is_group {
      expect now.groups_of(at).all(name => start.groups_of(at).has(name))
    }
  }
}

fn expect_finished(start: World, now: World) {
  for at, row in now.rows {
    expect now.file_ids[at] == row.id
    expect now.rows.all(
      other => other.is_group != row.is_group or (other.id == row.id) == (other.who == row.who)
    )
    if not row.is_group { expect now.groups_of(at) == start.groups_of(at) }
  }
}

fn follow(start: World, plan: Str) {
  var now = start, server = ""
  for line in plan.lines() {
    if line.strip_prefix("Steps on ") is some(name) { server = name }
    if server != "" and line.starts_with("       ") {
      now.run(server, line.words().list())
      expect_safe_to_stop(start, now)
    }
  }

  expect_finished(start, now)
}

fn World.has_conflicting_pins(self) -> Bool {
  pinned = @rows.filter(row => row.is_pinned)
  pinned.any(x => pinned.any(y => x.is_group == y.is_group and (x.id == y.id) != (x.who == y.who)))
}

test "every rule holds after every printed command" with scenarios {
  var refusals = 0, plans_with_spares = 0
  scenarios.run(main.main, autostart: false, () => {
    for seed in 0..200 {
      world = made_up_world(u64(seed))
      world.write_files()
      result = run_command("in")
      if world.has_conflicting_pins() {
        expect result.exit_code == 1
          and result.stdout == ""
          and result.stderr.starts_with("conflicting pins: ")
        refusals += 1
      } else {
        expect result.exit_code == 0
        follow(world, result.stdout)
        if result.stdout.contains("a spare") { plans_with_spares += 1 }
      }
    }
  })

  expect refusals >= 10 and plans_with_spares >= 10
}
