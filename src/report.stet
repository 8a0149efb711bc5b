// Writes a plan for the administrator to read and follow.
import shlex
import unicode
import ./ids { Account, Id, Kind, Server, Step }
import ./plan { Plan }
import ./renames { Rename }
import ./safety { SafePlan }
import ./warnings

const how_to_follow = """
  How to follow this plan
    - Set DISKS to the mount points of the server's own file systems: DISKS='/ /home /var'
    - Look for files that belong to no account: find $\{DISKS:?} -xdev -nouser -o -nogroup
      Settle those first, or they'll go to whoever is moved to their number, even as a spare.
    - Until you're done, add no accounts, and stop the processes of every user but root, even those
      who don't move, and any job or other machine that moves files on DISKS. A process keeps its
      old numbers, and a folder that's moved or replaced during a find can give files away.
    - Take a server's steps in order, as root. Either server can go first.
    - You can stop anywhere, but go on from that very command, and never past one that failed.
      Finish the step before you make a new plan, which wouldn't know of the files left behind.
    - chown and chgrp clear set-user-ID and set-group-ID bits and file capabilities, and don't
      touch ACLs or quotas. Note those first, and put them back afterward.
  """

const after_renames = "  - A rename leaves home folders, crontabs and sudoers to you.\n"

pub fn render(plan: Plan) -> Text {
  var sections: List<Text> = [summary(plan)]
  to_check = warnings.find(plan).map(warning => "  - {warning}\n")
  if not to_check.is_empty() { sections.push("Check these first\n{to_check.join("")}") }
  for kind in Kind.all { sections.push(final_numbers(kind, plan)) }
  has_renames = not plan.renames.is_empty()
  if has_renames or Kind.all.any(kind => not plan.of(kind).steps.is_empty()) {
    sections.push("{how_to_follow}\n{if has_renames { after_renames } else { "" }}")
    for server in Server.all { sections.push(steps_section(server, plan)) }
  }

  sections.join("\n")
}

fn summary(plan: Plan) -> Text {
  machines = plan.machines
  var text = "Renumbering plan for {machines.of(:first).name} and {machines.of(:second).name}\n"
  for server in Server.all {
    moving = Kind.all.map(kind => count_moving(kind, server, plan.of(kind))).join(" and ")
    moves = Kind.all.sum(kind => plan.of(kind).steps.count(step => step.server == server))
    renames = plan.renames.count(rename => rename.server == server)
    text.add("  {machines.of(server).name}: move {moving}, ")
    if renames > 0 { text.add("and rename {renames.with_commas()}, ") }
    text.add("in {(renames + moves).with_noun("step")}\n")
  }

  text
}

fn count_moving(kind: Kind, server: Server, plan: SafePlan) -> Text {
  accounts = plan.accounts.filter(account => account.server == server)
  moving = accounts.count(account => account.id != plan.final_ids[account.owner])
  "{moving.with_commas()} of {accounts.size.with_noun(kind.name)}"
}

fn final_numbers(kind: Kind, plan: Plan) -> Text {
  machines = plan.machines
  var rows: List<List<Text>> = [
    ["  {kind.id_name}", machines.of(:first).name, machines.of(:second).name],
  ]
  final_ids = plan.of(kind).final_ids
  by_final_id = plan.of(kind).accounts.group_by(account => final_ids[account.owner])
  for id in by_final_id.keys().sorted() {
    cells = Server.all.map(server => {
      table_cell(by_final_id[id].filter(account => account.server == server), id)
    })

    rows.push(["  {id}"] + cells)
  }

  "Final numbers for {kind.name}s\n{lined_up(rows)}"
}

// An account can have thousands of names. A cell that's wider than this runs over, and doesn't
// make every other row as wide.
const max_column_width = 60

fn lined_up(rows: [List<Text>]) -> Text {
  id_width = column_width(rows, 0)
  first_width = column_width(rows, 1)
  var text = ""
  for row in rows {
    id = unicode.pad_start(row[0], id_width)
    text.add("{id}  {unicode.pad_end(row[1], first_width)}  {row[2]}\n")
  }

  text
}

fn column_width(rows: [List<Text>], column: Size) -> Int {
  widths = rows.map(row => unicode.display_width(row[column]))
  widths.filter(width => width <= max_column_width).max() else 0
}

// These are one owner's accounts on one server, so they have one ID between them.
fn table_cell(accounts: [Account], final_id: Id) -> Text {
  first = accounts.first() else return "-"
  names = accounts.map(account => account.name).join(", ")
  if first.id != final_id { return "{names} (from {first.id})" }
  if accounts.any(account => account.is_pinned) { "{names} (pinned)" } else { names }
}

fn steps_section(server: Server, plan: Plan) -> Text {
  var text = "Steps on {plan.machines.of(server).name}\n", next_number = 1
  for rename in plan.renames {
    if rename.server != server { continue }
    text.add("  {next_number}. Rename {rename.kind.name} {rename.from} to {rename.to}\n")
    text.add("       {rename_command(rename)}\n")
    next_number += 1
  }

  for kind in Kind.all {
    steps = plan.of(kind).steps.filter(step => step.server == server)
    text.add(numbered_steps(kind, server, plan.of(kind).accounts, steps, next_number))
    next_number += steps.size
  }

  if next_number == 1 { text.add("  There are none.\n") }
  text
}

fn numbered_steps(
  kind: Kind,
  server: Server,
  accounts: [Account],
  steps: [Step],
  first_number: Int,
) -> Text {
  var names_by_id = Map<Id, List<Text>>()
  for account in accounts {
    if account.server == server { names_by_id.get_or_insert(account.id, []).push(account.name) }
  }

  returns = returns_from_spare(steps)
  var text = ""
  for at, step in steps {
    names = names_by_id.swap_remove(step.from) else panic("a safe step moves someone")
    text.add(
      "  {first_number + at}. Move {kind.name} {names.join(", ")} from {step.from} to {step.to}"
    )
    if returns.get(at) is some(back) { text.add(", a spare, until step {first_number + back}") }
    text.add("\n")
    for command in commands(kind, step, names) { text.add("       {command}\n") }
    names_by_id[step.to] = names
  }

  text
}

// For each step that parks an account, finds the later one that moves it on.
fn returns_from_spare(steps: [Step]) -> Map<Size, Size> {
  var arrivals = Map<Id, Size>(), returns = Map<Size, Size>()
  for at, step in steps {
    if arrivals.swap_remove(step.from) is some(parked) { returns[parked] = at }
    arrivals[step.to] = at
  }

  returns
}

// usermod also changes the name in the server's member lists.
fn rename_command(rename: Rename) -> Text {
  tool = if rename.kind is :user { "usermod -l" } else { "groupmod -n" }
  "{tool} {shlex.quote(rename.to)} {shlex.quote(rename.from)}"
}

table tools(kind: Kind) -> (Str, Str, Str) {
  :user  => ("usermod -u", "-uid", "chown")
  :group => ("groupmod -g", "-gid", "chgrp")
}

// groupmod also updates the users whose primary group it is, and other members are listed by name.
fn commands(kind: Kind, step: Step, names: [Text]) -> List<Text> {
  (renumber, find_test, change_owner) = tools(kind)
  var lines = List<Text>()
  for at, name in names {
    // Only a second name for the same account may take an ID that's in use.
    share = if at > 0 { " -o" } else { "" }
    lines.push("{renumber} {step.to}{share} {shlex.quote(name)}")
  }

  // Files are handed over by name, so that they stay put if the command above was refused.
  owner = shlex.quote(names[0])
  lines.push("find $\{DISKS:?} -xdev {find_test} {step.from} -exec {change_owner} -h {owner} \{} +")
  lines
}
