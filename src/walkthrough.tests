// Makes up servers, runs the program on their files, and follows the printed commands one at a time
// on a model. The rest of the plan's text has to say what those commands do, and the combined files
// have to fit the result. The model knows only the files and that text, and shares no code with the
// planner.
import random
import server/scenarios { run_command, write_file }
import ./main
import ./model/following { follow }
import ./model/made_up { few_names, made_up_world, number_pools, reserve_some, tangled_world }
import ./model/world { Row, World, noun, number }

// A name in the list of the group at this position, which would let in someone new.
data Intrusion { group: Size, name: Text, problem: Text }

fn World.intrusions(self) -> List<Intrusion> {
  var found = List<Intrusion>()
  for at, group in @rows {
    line = @rows[..=at].count(row => row.is_beside(group))
    for name in Set.of(group.members) {
      user = @rows.first_where(
        row => not row.is_group and row.server != group.server and row.name == name
      ) else continue
      if @groups_of_person(user.who).has(group.who) { continue }
      problem = "{group.server}/group:{line}: {group.name} lists {name}, "
        + "which would let {user.server}:{name} in"
      found.push(Intrusion { group: at, name, problem })
    }
  }

  found
}

// Takes each name that's rightly refused off its list, until there's a plan. Returns how many went.
fn World.settle_lists(edit self) -> Int {
  var settled = 0
  loop {
    intrusions = @intrusions()
    if intrusions.is_empty() { return settled }
    result = run_command("in")
    expect result.exit_code == 1 and result.stdout == ""
    expect result.stderr.lines().map(line => copy line.cut_text(". ").0)
      == intrusions.map(intrusion => intrusion.problem)
        + ["renumber: no plan, because of {intrusions.size.with_noun("problem")}"]

    for intrusion in intrusions {
      @rows[intrusion.group].members.retain(name => name != intrusion.name)
    }

    settled += intrusions.size
    @write_files()
  }
}

data Tally { refusals: Int = 0, settled_names: Int = 0, plans_with_spares: Int = 0 }

fn Tally.walk_through(edit self, take made_up: World) -> World? {
  var world = made_up
  world.write_files()
  if world.has_conflicting_pins() {
    result = run_command("in")
    expect result.exit_code == 1
      and result.stdout == ""
      and result.stderr.starts_with("conflicting pins: ")
    @refusals += 1
    return none
  }

  @settled_names += world.settle_lists()
  result = run_command("in")
  expect result.exit_code == 0
  if result.stdout.contains("a spare") { @plans_with_spares += 1 }
  follow(world, result.stdout)
}

test "every rule holds after every printed command, and the plan says what they do" with scenarios {
  pool = each(number_pools)
  var tally = Tally {}
  scenarios.run(main.main, autostart: false, () => {
    for seed in 0..200 { _ = tally.walk_through(made_up_world(u64(seed), pool)) }
  })

  expect tally.refusals >= 10 and tally.plans_with_spares >= 10
}

test "the rules hold however the two servers' names are tangled" with scenarios {
  var tally = Tally {}
  scenarios.run(main.main, autostart: false, () => {
    for seed in 0..300 { _ = tally.walk_through(tangled_world(u64(seed))) }
  })

  expect tally.settled_names >= 100
}

test "no command puts an account on a reserved number, and none is left on one" with scenarios {
  pool = each(number_pools)
  var tally = Tally {}, stuck = 0, cleared = 0
  scenarios.run(main.main, autostart: false, () => {
    for seed in 0..120 {
      var world = made_up_world(u64(seed), pool), rng = random.new(u64(seed + 1000))
      if world.has_conflicting_pins() { continue }
      reserve_some(edit world, edit rng, pool)
      for at in world.namesakes() { world.grant(Wish { at, to: "new{at}" }) }
      in_the_way = world.rows.filter(row => world.is_reserved(row.is_group, row.id))
      pinned = in_the_way.count(row => row.is_pinned)
      if pinned > 0 {
        world.write_files()
        result = run_command("in")
        expect result.exit_code == 1 and result.stdout == ""
        expect result.stderr.count(", but that number is reserved. ") == pinned
        stuck += 1
        continue
      }

      end = tally.walk_through(world) else panic("there's no conflict")
      expect end.check_combined_files()
      if not in_the_way.is_empty() { cleared += 1 }
    }
  })

  expect stuck >= 10 and cleared >= 10 and tally.plans_with_spares >= 10
}

// A new name for the row at this position.
data Wish { at: Size, to: Text }

fn World.made_up_wishes(self, edit rng: random.Rng) -> List<Wish> {
  names = few_names + ["gus", "hal", "ida", "jo", "kit", "+x"]
  List.filled_by(rng.below(8), _ => Wish {
    at: rng.below(@rows.size),
    to: names[rng.below(names.size)],
  })
}

// The ticket's four reasons, for one of the wishes.
fn World.is_refused(self, wish: Wish, wishes: [Wish]) -> Bool {
  row = @rows[wish.at]
  if wishes.count(other => other.at == wish.at) > 1 or wish.to == "+x" { return true }
  for at, other in @rows {
    final = wishes.last_where(each_wish => each_wish.at == at)?.to else other.name
    if other.is_beside(row) {
      gets_it = at != wish.at and wishes.has(Wish { at, to: wish.to })
      if other.name == wish.to or gets_it { return true }
    } else if other.server == row.server {
      if other.members.has(wish.to) { return true }
    } else if other.is_group == row.is_group and other.who != row.who and final == wish.to {
      return true
    }
  }

  false
}

fn World.rename_line(self, wish: Wish) -> Text {
  row = @rows[wish.at]
  "rename {noun(row.is_group)} {row.server}:{row.name} {wish.to}\n"
}

// Drops each wish that's rightly refused, until the rest can be granted. Returns how many went.
fn World.settle_wishes(self, edit wishes: List<Wish>) -> Int {
  var settled = 0
  @write_files()
  loop {
    refused = wishes.filter(wish => @is_refused(wish, wishes))
    if refused.is_empty() { return settled }
    write_file("in/merge.txt", @merge_text + wishes.map(wish => @rename_line(wish)).join(""))
    result = run_command("in")
    expect result.exit_code == 1 and result.stdout == ""
    expect result.stderr.lines().filter_map(line => copy (try line.split_text(": ").get(1)))
      == refused.sorted_by(wish => @rows[wish.at].is_group).map(wish => {
        "can't rename {@rows[wish.at].server}:{@rows[wish.at].name} to {wish.to}"
      }) + ["no plan, because of {refused.size.with_noun("problem")}"]

    wishes.retain(wish => not refused.has(wish))
    settled += refused.size
  }
}

fn World.grant(edit self, wish: Wish) {
  @merge_text.add(@rename_line(wish))
  @old_names[wish.at] = @rows[wish.at].name
  @rename(wish.at, wish.to)
}

test "a rename is refused for just the ticket's reasons, and the rest can be followed"
    with scenarios {
  var tally = Tally {}, refused = 0, granted = 0
  scenarios.run(main.main, autostart: false, () => {
    for seed in 0..300 {
      var world = tangled_world(u64(seed)), rng = random.new(u64(seed + 1000))
      if world.has_conflicting_pins() { continue }
      var wishes = world.made_up_wishes(edit rng)
      refused += world.settle_wishes(edit wishes)
      granted += wishes.size
      for wish in wishes { world.grant(wish) }
      _ = tally.walk_through(world)
    }
  })

  expect refused >= 100 and granted >= 100
}

fn World.combined_passwd(self) -> Text {
  kept = @primary_gids.keys().filter(at => @twin_of(@rows[at]) is none)
  kept.map(at => "{@rows[at].name}:x:{@rows[at].id}:{@primary_gids[at]}::/:\n").join("")
}

fn World.combined_group(self) -> Text {
  var lines = List<Row>()
  for row in @rows {
    if not row.is_group { continue }
    if @twin_of(row) is none { lines.push(Row { ..row, members: [] }) }
    edit line = lines.first_where(line => line.name == row.name) else panic("it was just added")
    for member in row.members { _ = line.members.push_unique(member) }
  }

  for at, gid in @primary_gids {
    name = @rows[at].name
    kept = @twin_of(@rows[at]) else continue
    if @primary_gids[kept] == gid { continue }
    if lines.any(line => line.id == gid and line.members.has(name)) { continue }
    edit line = lines.first_where(line => line.id == gid) else panic("no line has GID {gid}")
    line.members.push(name)
  }

  lines.map(line => "{line.name}:x:{line.id}:{line.members.join(",")}\n").join("")
}

// This goes by what logging in would give, and not by the rules for making the files.
fn World.expect_nobody_harmed(self, passwd: Str, group: Str) {
  users = passwd.lines().map(line => line.split(':').list())
  groups = group.lines().map(line => line.split(':').list())
  for at, row in @rows {
    lines = if row.is_group { groups[..] } else { users[..] }
    [line] = lines.filter(fields => fields[0] == row.name) else panic("{row.name} needs one line")
    expect number(line[2]) == row.id
    if row.is_group { continue }
    listing = groups.filter(fields => fields[3].split(',').has(row.name))
    gids = Set.of(listing.map(fields => number(fields[2])) + [number(line[3])])
    logins = @primary_gids.keys().filter(other => @rows[other].who == row.who)
    expect gids.has_all(Set.of(@gids_of(at)))
    expect Set.of(logins.flat_map(login => @gids_of(login))).has_all(gids)
  }
}

// Returns false if the files are rightly refused.
fn World.check_combined_files(self) -> Bool {
  passwd = run_command("--combined passwd in")
  group = run_command("--combined group in")
  problems = @namesakes().map(at => {
    row = @rows[at]
    "a:{row.name} and b:{row.name} are different {noun(row.is_group)}s with one name"
  })

  if not problems.is_empty() {
    expect passwd == group and group.exit_code == 1 and group.stdout == ""
    expect group.stderr.lines().map(line => copy line.cut_text(". ").0)
      == problems + ["renumber: no plan, because of {problems.size.with_noun("problem")}"]

    // The plan has been followed by now, and any change to the folder may lead to other numbers.
    for problem in group.stderr.lines()[..problems.size] {
      expect problem.contains("changes the plan") and problem.ends_with("start from new copies.")
    }

    return false
  }

  expect passwd.exit_code == 0 and passwd.stdout == @combined_passwd()
  expect group.exit_code == 0 and group.stdout == @combined_group()
  @expect_nobody_harmed(passwd.stdout, group.stdout)
  true
}

test "the combined files are those of the servers that the plan leaves" with scenarios {
  is_tangled = each(true, false)
  var tally = Tally {}, combined = 0, refused = 0
  scenarios.run(main.main, autostart: false, () => {
    for seed in 0..300 {
      var world = if is_tangled {
        tangled_world(u64(seed))
      } else {
        made_up_world(u64(seed), number_pools[0])
      }

      if world.has_conflicting_pins() { continue }
      var rng = random.new(u64(seed + 1000))
      var wishes = world.made_up_wishes(edit rng)
      _ = world.settle_wishes(edit wishes)
      for wish in wishes { world.grant(wish) }
      if seed % 2 > 0 {
        for at in world.namesakes() { world.grant(Wish { at, to: "new{at}" }) }
      }

      end = tally.walk_through(world) else panic("there's no conflict")
      if end.check_combined_files() { combined += 1 } else { refused += 1 }
    }
  })

  expect combined >= 100 and refused >= 10
}
