// Models what each of a plan's commands does to a server.
import ./world { World, number }

// Does what usermod -u or groupmod -g would.
fn World.renumber(edit self, at: Size, id: Int, may_share: Bool) {
  row = copy @rows[at]
  expect may_share or not @rows.any(other => other.is_beside(row) and other.id == id)
  @rows[at].id = id
  for user, edit gid in @primary_gids {
    if row.is_group and @rows[user].server == row.server and gid == row.id { gid = id }
  }
}

// find can miss any file whose folder is moved while it runs.
fn World.hand_over_files(edit self, from: Int, to: Size) {
  if @is_in_use { return }
  for at, edit id in @file_ids {
    if @rows[at].is_beside(@rows[to]) and id == from { id = @rows[to].id }
  }
}

// Any other command, such as a chown of what's found by -gid, fails the test.
pub fn run(edit world: World, server: Str, command: [Str]) {
  match command {
    ["find", "$\{DISKS:?}", "-xdev", "-uid", from, "-exec", "chown", "-h", name, "\{}", "+"] =>
      world.hand_over_files(number(from), world.position(server, false, name))
    ["find", "$\{DISKS:?}", "-xdev", "-gid", from, "-exec", "chgrp", "-h", name, "\{}", "+"] =>
      world.hand_over_files(number(from), world.position(server, true, name))
    ["usermod", "-u", id, name] =>
      world.renumber(world.position(server, false, name), number(id), false)
    ["usermod", "-u", id, "-o", name] =>
      world.renumber(world.position(server, false, name), number(id), true)
    ["groupmod", "-g", id, name] =>
      world.renumber(world.position(server, true, name), number(id), false)
    ["groupmod", "-g", id, "-o", name] =>
      world.renumber(world.position(server, true, name), number(id), true)
    ["usermod", "-l", to, name] => world.rename(world.position(server, false, name), to)
    ["groupmod", "-n", to, name] => world.rename(world.position(server, true, name), to)
    else => panic("an unknown command: {command.join(" ")}")
  }
}
