// Reads a plan's text, and checks that its headings, summary, tables and warnings say what its
// commands did.
import ./world { Row, World, noun }

// The lines below a title, up to the next blank one.
pub fn section(plan: Str, title: Str) -> List<Text> {
  found = plan.split_text("\n\n").filter(part => part.starts_with("{title}\n"))
  found.flat_map(part => part.lines()[1..].map(line => "{line}"))
}

// What the commands below one heading did.
pub data Move { heading: Text, server: Text, is_group: Bool, names: List<Text>, from: Int, to: Int }

// Whoever the advice leaves out goes on working.
pub fn stops_everyone(plan: Str) -> Bool {
  advice = section(plan, "How to follow this plan").join(" ").words().list().join(" ")
  ["stop the processes of every user but root", "any job or other machine"].all(
    words => advice.contains(words)
  )
}

pub fn expect_headings(moves: [Move], renames: Int) {
  for at, move in moves {
    position = renames + at + 1
    var heading = "  {position}. Move {noun(move.is_group)} {move.names.join(", ")} from {move.from} to {move.to}"
    later = moves[at + 1..]
    if later.find_where(other => other.is_group == move.is_group and other.names == move.names)
        is some(back) {
      heading.add(", a spare, until step {position + back + 1}")

      // A spare is only for a cycle, in which each move takes the number that the last one left.
      expect back > 0 and later[back].to != move.from
      for step in at..=at + back { expect moves[step + 1].to == moves[step].from }
    }

    expect move.heading == heading
  }
}

pub fn summary_line(start: World, server: Str, moves: [Move], renames: Int) -> Text {
  counts = [false, true].map(is_group => {
    moved = Set.of(moves.filter(move => move.is_group == is_group).flat_map(move => move.names))
    total = start.rows.count(row => row.server == server and row.is_group == is_group)
    "{moved.size} of {total.with_noun(noun(is_group))}"
  })

  renaming = if renames > 0 { "and rename {renames}, " } else { "" }
  steps = (renames + moves.size).with_noun("step")
  "  {server}: move {counts[0]} and {counts[1]}, {renaming}in {steps}"
}

// The table of final numbers, with single spaces between its columns.
fn table_lines(start: World, end: World, is_group: Bool) -> List<Text> {
  var rows_by_final_id = Map<Int, List<Row>>()
  for at, row in start.rows {
    if row.is_group == is_group {
      rows_by_final_id.get_or_insert(end.rows[at].id, []).push(row)
    }
  }

  var lines: List<Text> = [if is_group { "GID a b" } else { "UID a b" }]
  for id in rows_by_final_id.keys().sorted() {
    cells =
      ["a", "b"].map(server => cell(rows_by_final_id[id].filter(row => row.server == server), id))
    lines.push("{id} {cells.join(" ")}")
  }

  lines
}

fn cell(rows: [Row], final_id: Int) -> Text {
  if rows.is_empty() { return "-" }
  var text = rows.map(row => row.name).join(", ")
  if rows.any(row => row.is_pinned) { text.add(" (pinned)") }
  if rows[0].id != final_id { text.add(" (from {rows[0].id})") }
  text
}

pub fn expect_table(plan: Str, start: World, end: World, is_group: Bool) {
  printed = section(plan, "Final numbers for {noun(is_group)}s")
  expect printed.map(line => line.words().list().join(" ")) == table_lines(start, end, is_group)
}

// The numbers that nobody started with, and the spare, are those that NOTES.md gives.
pub fn expect_new_numbers(start: World, end: World, moves: [Move], is_group: Bool) {
  used = start.rows.filter(row => row.is_group == is_group).map(row => row.id)
  var system = Set<Int>(), regular = Set<Int>(), seen = Set<Int>()
  for at, row in start.rows {
    if row.is_group != is_group or used.has(end.rows[at].id) or seen.has(row.who) { continue }
    seen.add(row.who)
    if row.id < 1000 { system.add(end.rows[at].id) } else { regular.add(end.rows[at].id) }
  }

  free_system = List
    .filled_by(900, n => 999 - n)
    .filter(id => not used.has(id) and not start.is_reserved(is_group, id))
  expect system == Set.of(free_system[..system.size])

  var free = List<Int>(), next = used.filter(id => 1000 <= id <= 59_999).max() else 999
  while free.size <= regular.size {
    next = if next == 59_999 { 65_536 } else { next + 1 }
    if not used.has(next) and not start.is_reserved(is_group, next) { free.push(next) }
  }

  expect regular == Set.of(free[..regular.size])
  for move in moves.filter(move => move.is_group == is_group) {
    expect move.heading.contains("a spare") == (move.to == free[regular.size])
  }
}

// The first line of its server's file that has the user's primary GID.
fn World.primary_group(self, user: Size) -> Row {
  @rows.first_where(
    row => row.is_group and row.server == @rows[user].server and row.id == @primary_gids[user]
  ) else panic("every user has a primary group")
}

// Compares each account on a with each of that person's on b.
fn World.primary_group_warnings(self) -> List<Text> {
  users = @primary_gids.keys()
  var warned = Set<Int>(), lines = List<Text>()
  for on_a in users.filter(at => @rows[at].server == "a") {
    for on_b in users.filter(at => @rows[at].server == "b" and @rows[at].who == @rows[on_a].who) {
      (first, second) = (@primary_group(on_a), @primary_group(on_b))
      if first.who == second.who or warned.has(@rows[on_a].who) { continue }
      warned.add(@rows[on_a].who)
      lines.push(
        "  - a:{@rows[on_a].name} and b:{@rows[on_b].name} have different primary groups, "
          + "a:{first.name} and b:{second.name}. A combined passwd can keep only one."
      )
    }
  }

  lines
}

pub fn expect_primary_group_warnings(plan: Str, start: World) {
  warnings = section(plan, "Check these first")
  expect warnings
    == warnings.filter(line => not line.contains("primary")) + start.primary_group_warnings()
}
