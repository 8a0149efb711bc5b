// Makes up servers, runs the program on their files, and follows the printed commands one at a time
// on a model. The rest of the plan's text has to say what those commands do, and the combined files
// have to fit the result. The model knows only the files and that text, and shares no code with the
// planner.
import random
import server/scenarios { run_command, write_file }
import ./main
import ./model/made_up { few_names, made_up_world, number_pools, reserve_some, tangled_world }
import ./model/world { Row, World, noun, number }

// Does what usermod -u or groupmod -g would.
fn World.renumber(edit self, at: Size, id: Int, may_share: Bool) {
  row = copy @rows[at]
  expect may_share or not @rows.any(other => other.is_beside(row) and other.id == id)
  @rows[at].id = id
  for user, edit gid in @primary_gids {
    if row.is_group and @rows[user].server == row.server and gid == row.id { gid = id }
  }
}

// find can miss any file whose folder is moved while it runs.
fn World.hand_over_files(edit self, from: Int, to: Size) {
  if @is_in_use { return }
  for at, edit id in @file_ids {
    if @rows[at].is_beside(@rows[to]) and id == from { id = @rows[to].id }
  }
}

// Any other command, such as a chown of what's found by -gid, fails the test.
fn World.run(edit self, server: Str, command: [Str]) {
  match command {
    ["find", "$\{DISKS:?}", "-xdev", "-uid", from, "-exec", "chown", "-h", name, "\{}", "+"] =>
      @hand_over_files(number(from), @position(server, false, name))
    ["find", "$\{DISKS:?}", "-xdev", "-gid", from, "-exec", "chgrp", "-h", name, "\{}", "+"] =>
      @hand_over_files(number(from), @position(server, true, name))
    ["usermod", "-u", id, name] => @renumber(@position(server, false, name), number(id), false)
    ["usermod", "-u", id, "-o", name] => @renumber(@position(server, false, name), number(id), true)
    ["groupmod", "-g", id, name] => @renumber(@position(server, true, name), number(id), false)
    ["groupmod", "-g", id, "-o", name] => @renumber(@position(server, true, name), number(id), true)
    ["usermod", "-l", to, name] => @rename(@position(server, false, name), to)
    ["groupmod", "-n", to, name] => @rename(@position(server, true, name), to)
    else => panic("an unknown command: {command.join(" ")}")
  }
}

fn expect_safe_to_stop(start: World, now: World) {
  for at, row in now.rows {
    if row.is_pinned { expect row.id == start.rows[at].id }
    expect row.id == start.rows[at].id or not start.is_reserved(row.is_group, row.id)
    expect now.rows.count(other => other.is_beside(row) and other.name == row.name) == 1
    for stranger in now.rows.filter(other => other.is_beside(row) and other.who != row.who) {
      expect stranger.id != row.id and stranger.id != now.file_ids[at]
    }

    if not row.is_group {
      expect now.groups_of(at, [row.server]) == start.groups_of(at, [row.server])
    }
  }
}

fn expect_finished(start: World, now: World) {
  for at, row in now.rows {
    expect now.file_ids[at] == row.id
    expect not start.is_reserved(row.is_group, row.id)
    expect now.rows.all(
      other => other.is_group != row.is_group or (other.id == row.id) == (other.who == row.who)
    )
    if not row.is_group {
      expect now.groups_of(at, ["a", "b"]) == start.groups_of(at, [row.server])
    }
  }
}

// The lines below a title, up to the next blank one.
fn section(plan: Str, title: Str) -> List<Text> {
  found = plan.split_text("\n\n").filter(part => part.starts_with("{title}\n"))
  found.flat_map(part => part.lines()[1..].map(line => "{line}"))
}

// What the commands below one heading did.
data Move { heading: Text, server: Text, is_group: Bool, names: List<Text>, from: Int, to: Int }

fn World.take_step(edit self, start: World, server: Str, heading: Str, commands: [Text]) -> Move {
  before = copy @rows
  for command in commands {
    @run(server, command.words().list())
    expect_safe_to_stop(start, self)
  }

  expect @file_ids == @rows.map(row => row.id)
  moved = List.filled_by(before.size, at => at).filter(at => before[at].id != @rows[at].id)
  first = moved.first() else panic("{heading} moves nobody")
  row = before[first]
  expect moved.all(
    at => before[at].is_beside(row) and before[at].id == row.id and @rows[at].id == @rows[first].id
  )
  names = moved.map(at => before[at].name)
  Move { heading, server, is_group: row.is_group, names, from: row.id, to: @rows[first].id }
}

fn World.take_steps(edit self, start: World, server: Str, lines: [Text]) -> List<Move> {
  var moves = List<Move>(), at = 0
  while at < lines.size {
    rest = lines[at + 1..]
    count = rest.find_where(line => not line.starts_with("       ")) else rest.size
    moves.push(@take_step(start, server, lines[at], rest[..count]))
    at += 1 + count
  }

  moves
}

// Follows the renames that the lines have to begin with, and returns how many there are.
fn World.take_renames(edit self, start: World, server: Str, lines: [Text]) -> Int {
  renamed = start.old_names.keys().filter(at => start.rows[at].server == server)
  for step, at in renamed.sorted_by(at => (start.rows[at].is_group, at)) {
    row = start.rows[at]
    expect lines[2 * step]
      == "  {step + 1}. Rename {noun(row.is_group)} {start.old_names[at]} to {row.name}"
    @run(server, lines[2 * step + 1].words().list())
    expect @rows[at].name == row.name
    expect_safe_to_stop(start, self)
  }

  renamed.size
}

fn expect_headings(moves: [Move], renames: Int) {
  for at, move in moves {
    position = renames + at + 1
    var heading = "  {position}. Move {noun(move.is_group)} {move.names.join(", ")} from {move.from} to {move.to}"
    later = moves[at + 1..]
    if later.find_where(other => other.is_group == move.is_group and other.names == move.names)
        is some(back) {
      heading.add(", a spare, until step {position + back + 1}")

      // A spare is only for a cycle, in which each move takes the number that the last one left.
      expect back > 0 and later[back].to != move.from
      for step in at..=at + back { expect moves[step + 1].to == moves[step].from }
    }

    expect move.heading == heading
  }
}

fn summary_line(start: World, server: Str, moves: [Move], renames: Int) -> Text {
  counts = [false, true].map(is_group => {
    moved = Set.of(moves.filter(move => move.is_group == is_group).flat_map(move => move.names))
    total = start.rows.count(row => row.server == server and row.is_group == is_group)
    "{moved.size} of {total.with_noun(noun(is_group))}"
  })

  renaming = if renames > 0 { "and rename {renames}, " } else { "" }
  steps = (renames + moves.size).with_noun("step")
  "  {server}: move {counts[0]} and {counts[1]}, {renaming}in {steps}"
}

// The table of final numbers, with single spaces between its columns.
fn table_lines(start: World, end: World, is_group: Bool) -> List<Text> {
  var rows_by_final_id = Map<Int, List<Row>>()
  for at, row in start.rows {
    if row.is_group == is_group {
      rows_by_final_id.get_or_insert(end.rows[at].id, []).push(row)
    }
  }

  var lines: List<Text> = [if is_group { "GID a b" } else { "UID a b" }]
  for id in rows_by_final_id.keys().sorted() {
    cells =
      ["a", "b"].map(server => cell(rows_by_final_id[id].filter(row => row.server == server), id))
    lines.push("{id} {cells.join(" ")}")
  }

  lines
}

fn cell(rows: [Row], final_id: Int) -> Text {
  if rows.is_empty() { return "-" }
  var text = rows.map(row => row.name).join(", ")
  if rows.any(row => row.is_pinned) { text.add(" (pinned)") }
  if rows[0].id != final_id { text.add(" (from {rows[0].id})") }
  text
}

// The numbers that nobody started with, and the spare, are those that NOTES.md gives.
fn expect_new_numbers(start: World, end: World, moves: [Move], is_group: Bool) {
  used = start.rows.filter(row => row.is_group == is_group).map(row => row.id)
  var system = Set<Int>(), regular = Set<Int>(), seen = Set<Int>()
  for at, row in start.rows {
    if row.is_group != is_group or used.has(end.rows[at].id) or seen.has(row.who) { continue }
    seen.add(row.who)
    if row.id < 1000 { system.add(end.rows[at].id) } else { regular.add(end.rows[at].id) }
  }

  free_system = List
    .filled_by(900, n => 999 - n)
    .filter(id => not used.has(id) and not start.is_reserved(is_group, id))
  expect system == Set.of(free_system[..system.size])

  var free = List<Int>(), next = used.filter(id => 1000 <= id <= 59_999).max() else 999
  while free.size <= regular.size {
    next = if next == 59_999 { 65_536 } else { next + 1 }
    if not used.has(next) and not start.is_reserved(is_group, next) { free.push(next) }
  }

  expect regular == Set.of(free[..regular.size])
  for move in moves.filter(move => move.is_group == is_group) {
    expect move.heading.contains("a spare") == (move.to == free[regular.size])
  }
}

// The first line of its server's file that has the user's primary GID.
fn World.primary_group(self, user: Size) -> Row {
  @rows.first_where(
    row => row.is_group and row.server == @rows[user].server and row.id == @primary_gids[user]
  ) else panic("every user has a primary group")
}

// Compares each account on a with each of that person's on b.
fn World.primary_group_warnings(self) -> List<Text> {
  users = @primary_gids.keys()
  var warned = Set<Int>(), lines = List<Text>()
  for on_a in users.filter(at => @rows[at].server == "a") {
    for on_b in users.filter(at => @rows[at].server == "b" and @rows[at].who == @rows[on_a].who) {
      (first, second) = (@primary_group(on_a), @primary_group(on_b))
      if first.who == second.who or warned.has(@rows[on_a].who) { continue }
      warned.add(@rows[on_a].who)
      lines.push(
        "  - a:{@rows[on_a].name} and b:{@rows[on_b].name} have different primary groups, "
          + "a:{first.name} and b:{second.name}. A combined passwd can keep only one."
      )
    }
  }

  lines
}

// Whoever the advice leaves out goes on working.
fn stops_everyone(plan: Str) -> Bool {
  advice = section(plan, "How to follow this plan").join(" ").words().list().join(" ")
  ["stop the processes of every user but root", "any job or other machine"].all(
    words => advice.contains(words)
  )
}

// Returns the servers as the plan leaves them.
fn follow(start: World, plan: Str) -> World {
  var now = start.before_renames(), summary = List<Text>(), all_moves = List<Move>()
  now.is_in_use = not stops_everyone(plan)
  for server in ["a", "b"] {
    lines = section(plan, "Steps on {server}").filter(line => line != "  There are none.")
    renames = now.take_renames(start, server, lines)
    moves = now.take_steps(start, server, lines[2 * renames..])
    expect_headings(moves, renames)
    summary.push(summary_line(start, server, moves, renames))
    all_moves.append(moves)
  }

  expect_finished(start, now)
  expect plan.contains("A rename leaves") == not start.old_names.is_empty()
  expect section(plan, "Renumbering plan for a and b") == summary
  warnings = section(plan, "Check these first")
  expect warnings
    == warnings.filter(line => not line.contains("primary")) + start.primary_group_warnings()
  for is_group in [false, true] {
    printed = section(plan, "Final numbers for {noun(is_group)}s")
    expect printed.map(line => line.words().list().join(" ")) == table_lines(start, now, is_group)
    expect_new_numbers(start, now, all_moves, is_group)
  }

  now
}

// A name in the list of the group at this position, which would let in someone new.
data Intrusion { group: Size, name: Text, problem: Text }

fn World.intrusions(self) -> List<Intrusion> {
  var found = List<Intrusion>()
  for at, group in @rows {
    line = @rows[..=at].count(row => row.is_beside(group))
    for name in Set.of(group.members) {
      user = @rows.first_where(
        row => not row.is_group and row.server != group.server and row.name == name
      ) else continue
      if @groups_of_person(user.who).has(group.who) { continue }
      problem = "{group.server}/group:{line}: {group.name} lists {name}, "
        + "which would let {user.server}:{name} in"
      found.push(Intrusion { group: at, name, problem })
    }
  }

  found
}

// Takes each name that's rightly refused off its list, until there's a plan. Returns how many went.
fn World.settle_lists(edit self) -> Int {
  var settled = 0
  loop {
    intrusions = @intrusions()
    if intrusions.is_empty() { return settled }
    result = run_command("in")
    expect result.exit_code == 1 and result.stdout == ""
    expect result.stderr.lines().map(line => copy line.cut_text(". ").0)
      == intrusions.map(intrusion => intrusion.problem)
        + ["renumber: no plan, because of {intrusions.size.with_noun("problem")}"]

    for intrusion in intrusions {
      @rows[intrusion.group].members.retain(name => name != intrusion.name)
    }

    settled += intrusions.size
    @write_files()
  }
}

data Tally { refusals: Int = 0, settled_names: Int = 0, plans_with_spares: Int = 0 }

fn Tally.walk_through(edit self, take made_up: World) -> World? {
  var world = made_up
  world.write_files()
  if world.has_conflicting_pins() {
    result = run_command("in")
    expect result.exit_code == 1
      and result.stdout == ""
      and result.stderr.starts_with("conflicting pins: ")
    @refusals += 1
    return none
  }

  @settled_names += world.settle_lists()
  result = run_command("in")
  expect result.exit_code == 0
  if result.stdout.contains("a spare") { @plans_with_spares += 1 }
  follow(world, result.stdout)
}

test "every rule holds after every printed command, and the plan says what they do" with scenarios {
  pool = each(number_pools)
  var tally = Tally {}
  scenarios.run(main.main, autostart: false, () => {
    for seed in 0..200 { _ = tally.walk_through(made_up_world(u64(seed), pool)) }
  })

  expect tally.refusals >= 10 and tally.plans_with_spares >= 10
}

test "the rules hold however the two servers' names are tangled" with scenarios {
  var tally = Tally {}
  scenarios.run(main.main, autostart: false, () => {
    for seed in 0..300 { _ = tally.walk_through(tangled_world(u64(seed))) }
  })

  expect tally.settled_names >= 100
}

test "no command puts an account on a reserved number, and none is left on one" with scenarios {
  pool = each(number_pools)
  var tally = Tally {}, stuck = 0, cleared = 0
  scenarios.run(main.main, autostart: false, () => {
    for seed in 0..120 {
      var world = made_up_world(u64(seed), pool), rng = random.new(u64(seed + 1000))
      if world.has_conflicting_pins() { continue }
      reserve_some(edit world, edit rng, pool)
      for at in world.namesakes() { world.grant(Wish { at, to: "new{at}" }) }
      in_the_way = world.rows.filter(row => world.is_reserved(row.is_group, row.id))
      pinned = in_the_way.count(row => row.is_pinned)
      if pinned > 0 {
        world.write_files()
        result = run_command("in")
        expect result.exit_code == 1 and result.stdout == ""
        expect result.stderr.count(", but that number is reserved. ") == pinned
        stuck += 1
        continue
      }

      end = tally.walk_through(world) else panic("there's no conflict")
      expect end.check_combined_files()
      if not in_the_way.is_empty() { cleared += 1 }
    }
  })

  expect stuck >= 10 and cleared >= 10 and tally.plans_with_spares >= 10
}

// A new name for the row at this position.
data Wish { at: Size, to: Text }

fn World.made_up_wishes(self, edit rng: random.Rng) -> List<Wish> {
  names = few_names + ["gus", "hal", "ida", "jo", "kit", "+x"]
  List.filled_by(rng.below(8), _ => Wish {
    at: rng.below(@rows.size),
    to: names[rng.below(names.size)],
  })
}

// The ticket's four reasons, for one of the wishes.
fn World.is_refused(self, wish: Wish, wishes: [Wish]) -> Bool {
  row = @rows[wish.at]
  if wishes.count(other => other.at == wish.at) > 1 or wish.to == "+x" { return true }
  for at, other in @rows {
    final = wishes.last_where(each_wish => each_wish.at == at)?.to else other.name
    if other.is_beside(row) {
      gets_it = at != wish.at and wishes.has(Wish { at, to: wish.to })
      if other.name == wish.to or gets_it { return true }
    } else if other.server == row.server {
      if other.members.has(wish.to) { return true }
    } else if other.is_group == row.is_group and other.who != row.who and final == wish.to {
      return true
    }
  }

  false
}

fn World.rename_line(self, wish: Wish) -> Text {
  row = @rows[wish.at]
  "rename {noun(row.is_group)} {row.server}:{row.name} {wish.to}\n"
}

// Drops each wish that's rightly refused, until the rest can be granted. Returns how many went.
fn World.settle_wishes(self, edit wishes: List<Wish>) -> Int {
  var settled = 0
  @write_files()
  loop {
    refused = wishes.filter(wish => @is_refused(wish, wishes))
    if refused.is_empty() { return settled }
    write_file("in/merge.txt", @merge_text + wishes.map(wish => @rename_line(wish)).join(""))
    result = run_command("in")
    expect result.exit_code == 1 and result.stdout == ""
    expect result.stderr.lines().filter_map(line => copy (try line.split_text(": ").get(1)))
      == refused.sorted_by(wish => @rows[wish.at].is_group).map(wish => {
        "can't rename {@rows[wish.at].server}:{@rows[wish.at].name} to {wish.to}"
      }) + ["no plan, because of {refused.size.with_noun("problem")}"]

    wishes.retain(wish => not refused.has(wish))
    settled += refused.size
  }
}

fn World.grant(edit self, wish: Wish) {
  @merge_text.add(@rename_line(wish))
  @old_names[wish.at] = @rows[wish.at].name
  @rename(wish.at, wish.to)
}

test "a rename is refused for just the ticket's reasons, and the rest can be followed"
    with scenarios {
  var tally = Tally {}, refused = 0, granted = 0
  scenarios.run(main.main, autostart: false, () => {
    for seed in 0..300 {
      var world = tangled_world(u64(seed)), rng = random.new(u64(seed + 1000))
      if world.has_conflicting_pins() { continue }
      var wishes = world.made_up_wishes(edit rng)
      refused += world.settle_wishes(edit wishes)
      granted += wishes.size
      for wish in wishes { world.grant(wish) }
      _ = tally.walk_through(world)
    }
  })

  expect refused >= 100 and granted >= 100
}

fn World.combined_passwd(self) -> Text {
  kept = @primary_gids.keys().filter(at => @twin_of(@rows[at]) is none)
  kept.map(at => "{@rows[at].name}:x:{@rows[at].id}:{@primary_gids[at]}::/:\n").join("")
}

fn World.combined_group(self) -> Text {
  var lines = List<Row>()
  for row in @rows {
    if not row.is_group { continue }
    if @twin_of(row) is none { lines.push(Row { ..row, members: [] }) }
    edit line = lines.first_where(line => line.name == row.name) else panic("it was just added")
    for member in row.members { _ = line.members.push_unique(member) }
  }

  for at, gid in @primary_gids {
    name = @rows[at].name
    kept = @twin_of(@rows[at]) else continue
    if @primary_gids[kept] == gid { continue }
    if lines.any(line => line.id == gid and line.members.has(name)) { continue }
    edit line = lines.first_where(line => line.id == gid) else panic("no line has GID {gid}")
    line.members.push(name)
  }

  lines.map(line => "{line.name}:x:{line.id}:{line.members.join(",")}\n").join("")
}

// This goes by what logging in would give, and not by the rules for making the files.
fn World.expect_nobody_harmed(self, passwd: Str, group: Str) {
  users = passwd.lines().map(line => line.split(':').list())
  groups = group.lines().map(line => line.split(':').list())
  for at, row in @rows {
    lines = if row.is_group { groups[..] } else { users[..] }
    [line] = lines.filter(fields => fields[0] == row.name) else panic("{row.name} needs one line")
    expect number(line[2]) == row.id
    if row.is_group { continue }
    listing = groups.filter(fields => fields[3].split(',').has(row.name))
    gids = Set.of(listing.map(fields => number(fields[2])) + [number(line[3])])
    logins = @primary_gids.keys().filter(other => @rows[other].who == row.who)
    expect gids.has_all(Set.of(@gids_of(at)))
    expect Set.of(logins.flat_map(login => @gids_of(login))).has_all(gids)
  }
}

// Returns false if the files are rightly refused.
fn World.check_combined_files(self) -> Bool {
  passwd = run_command("--combined passwd in")
  group = run_command("--combined group in")
  problems = @namesakes().map(at => {
    row = @rows[at]
    "a:{row.name} and b:{row.name} are different {noun(row.is_group)}s with one name"
  })

  if not problems.is_empty() {
    expect passwd == group and group.exit_code == 1 and group.stdout == ""
    expect group.stderr.lines().map(line => copy line.cut_text(". ").0)
      == problems + ["renumber: no plan, because of {problems.size.with_noun("problem")}"]

    // The plan has been followed by now, and any change to the folder may lead to other numbers.
    for problem in group.stderr.lines()[..problems.size] {
      expect problem.contains("changes the plan") and problem.ends_with("start from new copies.")
    }

    return false
  }

  expect passwd.exit_code == 0 and passwd.stdout == @combined_passwd()
  expect group.exit_code == 0 and group.stdout == @combined_group()
  @expect_nobody_harmed(passwd.stdout, group.stdout)
  true
}

test "the combined files are those of the servers that the plan leaves" with scenarios {
  is_tangled = each(true, false)
  var tally = Tally {}, combined = 0, refused = 0
  scenarios.run(main.main, autostart: false, () => {
    for seed in 0..300 {
      var world = if is_tangled {
        tangled_world(u64(seed))
      } else {
        made_up_world(u64(seed), number_pools[0])
      }

      if world.has_conflicting_pins() { continue }
      var rng = random.new(u64(seed + 1000))
      var wishes = world.made_up_wishes(edit rng)
      _ = world.settle_wishes(edit wishes)
      for wish in wishes { world.grant(wish) }
      if seed % 2 > 0 {
        for at in world.namesakes() { world.grant(Wish { at, to: "new{at}" }) }
      }

      end = tally.walk_through(world) else panic("there's no conflict")
      if end.check_combined_files() { combined += 1 } else { refused += 1 }
    }
  })

  expect combined >= 100 and refused >= 10
}
