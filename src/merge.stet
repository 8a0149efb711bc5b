// All that the administrator's folder says, once every line of it has been checked, and what it
// means to be a member of a group there.
import io
import ./account_file { Entry, is_whole_file }
import ./ids { Account, Id, Kind, Server, refuse_if_any }
import ./merge_file { Instruction }

// One server's account files, and both servers'.
pub data Machine { name: Text, users: List<Entry>, groups: List<Entry> }
pub data Machines { first: Machine, second: Machine }

pub data Merge { machines: Machines, instructions: List<Instruction> }

pub fn Machines.of(self, server: Server) -> read Machine {
  match server {
    :first => @first
    :second => @second
  }
}

// The account as merge.txt would name it.
pub fn Machines.label(self, account: Account) -> Text {
  "{@of(account.server).name}:{account.name}"
}

pub fn Machine.entries(self, kind: Kind) -> [Entry] {
  match kind {
    :user => @users
    :group => @groups
  }
}

pub spec fn lists_name(machine: Machine, name: Text) -> Bool {
  any group in machine.groups { group.members.has(name) }
}

pub spec fn is_listed(login: Text, gid: Id, machine: Machine) -> Bool {
  any group in machine.groups { group.id == gid and group.members.has(login) }
}

// Logging in with these files gives the name this GID, as a listed or a primary member.
pub spec fn is_member(login: Text, gid: Id, machine: Machine) -> Bool {
  is_listed(login, gid, machine)
    or any user in machine.users { user.name == login and user.primary_gid == gid }
}

pub spec fn Machine.has_primary_groups(self) -> Bool {
  every user in @users {
    if user.primary_gid is some(gid) {
      any group in @groups { group.id == gid }
    }
  }
}

pub spec fn Machine.has_distinct_names(self) -> Bool {
  @users.all_distinct(user => user.name) and @groups.all_distinct(group => group.name)
}

// No file has a name twice, and each user's primary group is in their server's.
pub spec fn Machines.are_consistent(self) -> Bool {
  every server: Server {
    @of(server).has_distinct_names() and @of(server).has_primary_groups()
  }
}

fn merge_path(folder: Path) -> Path { "{folder}/merge.txt" }

fn account_path(folder: Path, server_name: Str, kind: Kind) -> Path {
  "{folder}/{server_name}/{kind.file_name}"
}

spec fn was_read(folder: Path, server_name: Str, kind: Kind, entries: [Entry]) -> Bool {
  any io.read(path, _) returned contents {
    path == account_path(folder, server_name, kind) and is_whole_file(kind, entries, contents)
  }
}

// Reports the bad lines of all four account files together.
pub fn load(folder: Path) -> Merge {
  // The accounts are all the lines of the four files, so a bad line stops the run.
  claim if succeeds {
    every server: Server {
      machine = result.machines.of(server)
      was_read(folder, machine.name, :user, machine.users)
        and was_read(folder, machine.name, :group, machine.groups)
    }
  }

  // The servers and the instructions are those of merge.txt.
  claim if succeeds {
    any io.read_text(path, _) returned text {
      path == merge_path(folder)
        and merge_file.says(
          text,
          [result.machines.first.name, result.machines.second.name],
          result.instructions,
        )
    }
  }

  claim if succeeds { result.machines.are_consistent() }

  wishes = merge_file.parse(io.read_text(merge_path(folder)))
  var reasons = List<Text>()
  first = load_machine(folder, wishes.server_names[0], edit reasons)
  second = load_machine(folder, wishes.server_names[1], edit reasons)
  refuse_if_any(reasons)

  // This waits for clean files, or one bad group line would be reported again for each of its
  // users.
  refuse_if_any(missing_primary_groups(first) + missing_primary_groups(second))
  Merge { machines: Machines { first, second }, instructions: wishes.instructions }
}

fn load_machine(folder: Path, name: Str, edit reasons: List<Text>) -> Machine {
  users = load_entries(folder, name, :user, edit reasons)
  groups = load_entries(folder, name, :group, edit reasons)
  Machine { name, users, groups }
}

fn load_entries(
  folder: Path,
  server_name: Str,
  kind: Kind,
  edit reasons: List<Text>,
) -> List<Entry> {
  claim if succeeds and reasons.is_empty() {
    (old reasons).is_empty() and was_read(folder, server_name, kind, result)
  }

  file = account_file.read(kind, io.read(account_path(folder, server_name, kind)))
  for bad in file.bad_lines {
    reasons.push("{server_name}/{kind.file_name}:{bad.line}: {bad.flaw.explanation()}")
  }

  file.entries
}

// Such a user would end up in whichever group came to have that number.
fn missing_primary_groups(machine: Machine) -> List<Text> {
  claim result.is_empty() == machine.has_primary_groups()

  gids = Set.of(machine.groups.map(group => group.id))
  var reasons = List<Text>()
  for user in machine.users {
    if user.primary_gid is some(gid) and not gids.has(gid) {
      place = "{machine.name}/passwd:{user.line}"
      reasons.push("{place}: {user.name}'s primary group, {gid}, isn't in {machine.name}/group")
    }
  }

  reasons
}
