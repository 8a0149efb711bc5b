// Models two servers and their merge.txt, for walkthrough.tests. Nothing in this folder shares code
// with the planner: the model knows only the files that it writes, and the text that's printed.
import server/scenarios { write_file }

// A user or a group on one server.
pub data Row {
  server: Text,
  is_group: Bool,
  name: Text,
  who: Int,  // the person, or the group, that the account belongs to
  id: Int,
  is_pinned: Bool = false,
  members: List<Text> = [],
}

pub data Reservation { is_group: Bool, low: Int, high: Int }

// Its rows have the names that merge.txt's renames give them.
pub data World {
  rows: List<Row> = [],
  file_ids: List<Int> = [],              // Each row owns one file, at the same position.
  primary_gids: Map<Size, Int> = Map(),  // for each user's row
  merge_text: Text = "servers a b\n",
  old_names: Map<Size, Text> = Map(),  // for each row that merge.txt renames
  reservations: List<Reservation> = [],
  is_in_use: Bool = true,  // Someone may be moving files.
}

pub fn World.is_reserved(self, is_group: Bool, id: Int) -> Bool {
  @reservations.any(range => range.is_group == is_group and range.low <= id <= range.high)
}

pub fn Row.is_beside(self, other: Row) -> Bool {
  @server == other.server and @is_group == other.is_group
}

pub fn noun(is_group: Bool) -> Str {
  if is_group { "group" } else { "user" }
}

pub fn number(word: Str) -> Int { word.to_int() else panic("{word} isn't a number") }

pub fn World.position(self, server: Str, is_group: Bool, name: Str) -> Size {
  @rows.find_where(row => row.server == server and row.is_group == is_group and row.name == name)
    else panic("{server} has no {name}")
}

// Does what usermod -l or groupmod -n would.
pub fn World.rename(edit self, at: Size, name: Str) {
  row = copy @rows[at]
  @rows[at].name = name
  for edit group in @rows {
    if row.is_group or group.server != row.server { continue }
    for edit member in group.members {
      if member == row.name { member = name }
    }
  }
}

pub fn World.before_renames(self) -> World {
  var world = copy self
  for at, name in @old_names { world.rename(at, name) }
  world
}

pub fn World.write_files(self) {
  write_file("in/merge.txt", @merge_text)
  rows = @before_renames().rows
  for server in ["a", "b"] {
    var passwd = "", group = ""
    for at, row in rows {
      if row.server != server { continue }
      if row.is_group {
        group.add("{row.name}:x:{row.id}:{row.members.join(",")}\n")
      } else {
        passwd.add("{row.name}:x:{row.id}:{@primary_gids[at]}::/:\n")
      }
    }

    write_file("in/{server}/passwd", passwd)
    write_file("in/{server}/group", group)
  }
}

// The GIDs that logging in gives a user: the primary one, and that of each group that lists them.
pub fn World.gids_of(self, user: Size) -> List<Int> {
  listing =
    @rows.filter(row => row.server == @rows[user].server and row.members.has(@rows[user].name))
  listing.map(group => group.id) + [@primary_gids[user]]
}

// The groups on these servers that those GIDs let the user into.
pub fn World.groups_of(self, user: Size, servers: [Str]) -> Set<Int> {
  gids = @gids_of(user)
  groups = @rows.filter(row => row.is_group and gids.has(row.id) and servers.has(row.server))
  Set.of(groups.map(group => group.who))
}

// The groups that any of a person's accounts is in, on its own server.
pub fn World.groups_of_person(self, who: Int) -> Set<Int> {
  var groups = Set<Int>()
  for at, row in @rows {
    if not row.is_group and row.who == who { groups.add_all(@groups_of(at, [row.server])) }
  }

  groups
}

pub fn World.has_conflicting_pins(self) -> Bool {
  pinned = @rows.filter(row => row.is_pinned)
  pinned.any(x => pinned.any(y => x.is_group == y.is_group and (x.id == y.id) != (x.who == y.who)))
}

// The row on a that has the name of this one on b.
pub fn World.twin_of(self, row: Row) -> Size? {
  if row.server == "a" { return none }
  @rows.find_where(
    other => other.server == "a" and other.is_group == row.is_group and other.name == row.name
  )
}

// The rows on b whose names are a stranger's on a.
pub fn World.namesakes(self) -> List<Size> {
  List
    .filled_by(@rows.size, at => Size(at))
    .filter(at => @twin_of(@rows[at]) is some(twin) and @rows[twin].who != @rows[at].who)
}
