// Follows a plan's commands one at a time. The rules have to hold after each, and at the end.
import ./commands
import ./plan_text { Move, section }
import ./world { World, noun }

fn expect_safe_to_stop(start: World, now: World) {
  for at, row in now.rows {
    if row.is_pinned { expect row.id == start.rows[at].id }
    expect row.id == start.rows[at].id or not start.is_reserved(row.is_group, row.id)
    expect now.rows.count(other => other.is_beside(row) and other.name == row.name) == 1
    for stranger in now.rows.filter(other => other.is_beside(row) and other.who != row.who) {
      expect stranger.id != row.id and stranger.id != now.file_ids[at]
    }

    if not row.is_group {
      expect now.groups_of(at, [row.server]) == start.groups_of(at, [row.server])
    }
  }
}

fn expect_finished(start: World, now: World) {
  for at, row in now.rows {
    expect now.file_ids[at] == row.id
    expect not start.is_reserved(row.is_group, row.id)
    expect now.rows.all(
      other => other.is_group != row.is_group or (other.id == row.id) == (other.who == row.who)
    )
    if not row.is_group {
      expect now.groups_of(at, ["a", "b"]) == start.groups_of(at, [row.server])
    }
  }
}

fn World.take_step(edit self, start: World, server: Str, heading: Str, lines: [Text]) -> Move {
  before = copy @rows
  for command in lines {
    commands.run(edit self, server, command.words().list())
    expect_safe_to_stop(start, self)
  }

  expect @file_ids == @rows.map(row => row.id)
  moved = List.filled_by(before.size, at => at).filter(at => before[at].id != @rows[at].id)
  first = moved.first() else panic("{heading} moves nobody")
  row = before[first]
  expect moved.all(
    at => before[at].is_beside(row) and before[at].id == row.id and @rows[at].id == @rows[first].id
  )
  names = moved.map(at => before[at].name)
  Move { heading, server, is_group: row.is_group, names, from: row.id, to: @rows[first].id }
}

fn World.take_steps(edit self, start: World, server: Str, lines: [Text]) -> List<Move> {
  var moves = List<Move>(), at = 0
  while at < lines.size {
    rest = lines[at + 1..]
    count = rest.find_where(line => not line.starts_with("       ")) else rest.size
    moves.push(@take_step(start, server, lines[at], rest[..count]))
    at += 1 + count
  }

  moves
}

// Follows the renames that the lines have to begin with, and returns how many there are.
fn World.take_renames(edit self, start: World, server: Str, lines: [Text]) -> Int {
  renamed = start.old_names.keys().filter(at => start.rows[at].server == server)
  for step, at in renamed.sorted_by(at => (start.rows[at].is_group, at)) {
    row = start.rows[at]
    expect lines[2 * step]
      == "  {step + 1}. Rename {noun(row.is_group)} {start.old_names[at]} to {row.name}"
    commands.run(edit self, server, lines[2 * step + 1].words().list())
    expect @rows[at].name == row.name
    expect_safe_to_stop(start, self)
  }

  renamed.size
}

// Returns the servers as the plan leaves them.
pub fn follow(start: World, plan: Str) -> World {
  var now = start.before_renames(), summary = List<Text>(), all_moves = List<Move>()
  now.is_in_use = not plan_text.stops_everyone(plan)
  for server in ["a", "b"] {
    lines = section(plan, "Steps on {server}").filter(line => line != "  There are none.")
    renames = now.take_renames(start, server, lines)
    moves = now.take_steps(start, server, lines[2 * renames..])
    plan_text.expect_headings(moves, renames)
    summary.push(plan_text.summary_line(start, server, moves, renames))
    all_moves.append(moves)
  }

  expect_finished(start, now)
  expect plan.contains("A rename leaves") == not start.old_names.is_empty()
  expect section(plan, "Renumbering plan for a and b") == summary
  plan_text.expect_primary_group_warnings(plan, start)
  for is_group in [false, true] {
    plan_text.expect_table(plan, start, now, is_group)
    plan_text.expect_new_numbers(start, now, all_moves, is_group)
  }

  now
}
