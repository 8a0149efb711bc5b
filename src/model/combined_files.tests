// Models the merged server's passwd and group, and compares the program's with them.
import server/scenarios { run_command }
import ./world { Row, World, noun, number }

fn World.combined_passwd(self) -> Text {
  kept = @primary_gids.keys().filter(at => @twin_of(@rows[at]) is none)
  kept.map(at => "{@rows[at].name}:x:{@rows[at].id}:{@primary_gids[at]}::/:\n").join("")
}

fn World.combined_group(self) -> Text {
  var lines = List<Row>()
  for row in @rows {
    if not row.is_group { continue }
    if @twin_of(row) is none { lines.push(Row { ..row, members: [] }) }
    edit line = lines.first_where(line => line.name == row.name) else panic("it was just added")
    for member in row.members { _ = line.members.push_unique(member) }
  }

  for at, gid in @primary_gids {
    name = @rows[at].name
    kept = @twin_of(@rows[at]) else continue
    if @primary_gids[kept] == gid { continue }
    if lines.any(line => line.id == gid and line.members.has(name)) { continue }
    edit line = lines.first_where(line => line.id == gid) else panic("no line has GID {gid}")
    line.members.push(name)
  }

  lines.map(line => "{line.name}:x:{line.id}:{line.members.join(",")}\n").join("")
}

// This goes by what logging in would give, and not by the rules for making the files.
fn World.expect_nobody_harmed(self, passwd: Str, group: Str) {
  users = passwd.lines().map(line => line.split(':').list())
  groups = group.lines().map(line => line.split(':').list())
  for at, row in @rows {
    lines = if row.is_group { groups[..] } else { users[..] }
    [line] = lines.filter(fields => fields[0] == row.name) else panic("{row.name} needs one line")
    expect number(line[2]) == row.id
    if row.is_group { continue }
    listing = groups.filter(fields => fields[3].split(',').has(row.name))
    gids = Set.of(listing.map(fields => number(fields[2])) + [number(line[3])])
    logins = @primary_gids.keys().filter(other => @rows[other].who == row.who)
    expect gids.has_all(Set.of(@gids_of(at)))
    expect Set.of(logins.flat_map(login => @gids_of(login))).has_all(gids)
  }
}

// Returns false if the files are rightly refused.
pub fn check_combined_files(world: World) -> Bool {
  passwd = run_command("--combined passwd in")
  group = run_command("--combined group in")
  problems = world.namesakes().map(at => {
    row = world.rows[at]
    "a:{row.name} and b:{row.name} are different {noun(row.is_group)}s with one name"
  })

  if not problems.is_empty() {
    expect passwd == group and group.exit_code == 1 and group.stdout == ""
    expect group.stderr.lines().map(line => copy line.cut_text(". ").0)
      == problems + ["renumber: no plan, because of {problems.size.with_noun("problem")}"]

    // The plan has been followed by now, and any change to the folder may lead to other numbers.
    for problem in group.stderr.lines()[..problems.size] {
      expect problem.contains("changes the plan") and problem.ends_with("start from new copies.")
    }

    return false
  }

  expect passwd.exit_code == 0 and passwd.stdout == world.combined_passwd()
  expect group.exit_code == 0 and group.stdout == world.combined_group()
  world.expect_nobody_harmed(passwd.stdout, group.stdout)
  true
}
