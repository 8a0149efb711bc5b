// Models which listed names would let someone in, and checks that just those are refused.
import server/scenarios { run_command }
import ./world { World }

// A name in the list of the group at this position, which would let in someone new.
data Intrusion { group: Size, name: Text, problem: Text }

fn World.intrusions(self) -> List<Intrusion> {
  var found = List<Intrusion>()
  for at, group in @rows {
    line = @rows[..=at].count(row => row.is_beside(group))
    for name in Set.of(group.members) {
      user = @rows.first_where(
        row => not row.is_group and row.server != group.server and row.name == name
      ) else continue
      if @groups_of_person(user.who).has(group.who) { continue }
      problem = "{group.server}/group:{line}: {group.name} lists {name}, "
        + "which would let {user.server}:{name} in"
      found.push(Intrusion { group: at, name, problem })
    }
  }

  found
}

// Takes each name that's rightly refused off its list, until there's a plan. Returns how many went.
pub fn settle_lists(edit world: World) -> Int {
  var settled = 0
  loop {
    intrusions = world.intrusions()
    if intrusions.is_empty() { return settled }
    result = run_command("in")
    expect result.exit_code == 1 and result.stdout == ""
    expect result.stderr.lines().map(line => copy line.cut_text(". ").0)
      == intrusions.map(intrusion => intrusion.problem)
        + ["renumber: no plan, because of {intrusions.size.with_noun("problem")}"]

    for intrusion in intrusions {
      world.rows[intrusion.group].members.retain(name => name != intrusion.name)
    }

    settled += intrusions.size
    world.write_files()
  }
}
