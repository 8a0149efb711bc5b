// Finds the names in one server's member lists that would let in someone from the other, once the
// files are combined.
import ./ids { Account, Id, Server, is_free_of_conflicts }
import ./merge { Machine, Machines, is_listed, is_member }

// A person and a group, by their owners' numbers.
data Membership { person: Size, group: Size }

// One name in the list of the group that's at this position in its file.
data Listing { at: Size, gid: Id, name: Text }

// A listed name that's someone else's on the other server, and what that person would get by it.
data Crossing { server: Server, listing: Listing, gained: Membership }

// One of the person's accounts is a listed or primary member, on its own server, of this group or
// of one that merge.txt makes the same.
pub spec fn is_in(
  person: Size,
  group: Size,
  machines: Machines,
  users: [Account],
  groups: [Account],
) -> Bool {
  opaque

  any user in users {
    any same in groups {
      user.owner == person
        and same.owner == group
        and same.server == user.server
        and is_member(user.name, same.id, machines.of(user.server))
    }
  }
}

// A group lists the name of a user of the other server, who isn't in it already.
pub spec fn has_intruder(machines: Machines, users: [Account], groups: [Account]) -> Bool {
  opaque

  any group in groups {
    any user in users {
      user.server != group.server
        and is_listed(user.name, group.id, machines.of(group.server))
        and not is_in(user.owner, group.owner, machines, users, groups)
    }
  }
}

// Gives one reason for each such name on each line.
pub fn explain(machines: Machines, users: [Account], groups: [Account]) -> List<Text> {
  proved require users.all_distinct(user => (user.server, user.name)), is_free_of_conflicts(groups)
  claim result.is_empty() == not has_intruder(machines, users, groups)

  index = AccountIndex.new(users, groups)
  crossings = index.crossings_from(machines, :first) + index.crossings_from(machines, :second)
  intrusions = index.new_members(crossings, machines)
  Set.of(intrusions).keys().map(crossing => index.problem(machines, crossing))
}

// Finds the person who has a login, and the group that has a GID.
type AccountIndex {
  by_login: Map<(Server, Text), Size>,
  by_gid: Map<(Server, Id), Size>,
  users: ProofOnly<List<Account>>,
  groups: ProofOnly<List<Account>>,
}
  claim every user in @users { @by_login.get((user.server, user.name)) == user.owner }
  claim every login, _ in @by_login {
    any user in @users { user.server == login.0 and user.name == login.1 }
  }
  claim every group in @groups { @by_gid.get((group.server, group.id)) == group.owner }
  claim every gid, _ in @by_gid {
    any group in @groups { group.server == gid.0 and group.id == gid.1 }
  }

fn AccountIndex.new(users: [Account], groups: [Account]) -> AccountIndex {
  proved require users.all_distinct(user => (user.server, user.name)), is_free_of_conflicts(groups)
  claim result.users == users and result.groups == groups

  AccountIndex {
    by_login: Map.of(users, user => ((user.server, user.name), user.owner)),
    by_gid: Map.of(groups, group => ((group.server, group.id), group.owner)),
    users: proof_only(users),
    groups: proof_only(groups),
  }
}

// A name that's one person's on both servers is left out, since it lets in nobody new.
fn AccountIndex.crossings_from(self, machines: Machines, server: Server) -> List<Crossing> {
  claim every crossing in result {
    any user in @users {
      any group in @groups {
        group.server == server
          and user.server != server
          and is_listed(user.name, group.id, machines.of(server))
          and crossing.gained == Membership { person: user.owner, group: group.owner }
      }
    }
  }

  claim every user in @users {
    every group in @groups {
      if group.server == server
          and user.server != server
          and is_listed(user.name, group.id, machines.of(server)) {
        is_in(user.owner, group.owner, machines, @users, @groups) or any crossing in result {
          crossing.gained == Membership { person: user.owner, group: group.owner }
        }
      }
    }
  }

  outsiders = @outsiders(server)
  listed = listings(machines.of(server), (name, _) => outsiders.has(name))
  listed.filter_map(listing => {
    gained = Membership {
      person: try outsiders.get(listing.name),
      group: try @by_gid.get((server, listing.gid)),
    }

    Crossing { server, listing, gained }
  })
}

// The other server's logins and their people, but for those who have the same login on this one.
fn AccountIndex.outsiders(self, server: Server) -> Map<Text, Size> {
  claim every name: Text {
    there = @by_login.get((server.other(), name))
    result.get(name) == if there == @by_login.get((server, name)) { none } else { there }
  }

  var outsiders = Map<Text, Size>()
  for (home, name), person in @by_login {
    invariant every login: Text {
      there = @by_login.get((server.other(), login))
      outsiders.get(login)
        == if _rest.has((server.other(), login)) or there == @by_login.get((server, login)) {
          none
        } else {
          there
        }
    }

    if home != server and @by_login.get((server, name)) != person { outsiders[name] = person }
  }

  outsiders
}

fn AccountIndex.new_members(self, crossings: [Crossing], machines: Machines) -> List<Crossing> {
  claim result.is_empty() == every crossing in crossings {
    is_in(crossing.gained.person, crossing.gained.group, machines, @users, @groups)
  }

  existing = @members_of(Set.of(crossings.map(crossing => crossing.gained.group)), machines)
  crossings.filter(crossing => not existing.has(crossing.gained))
}

// Only the wanted groups are looked into, which is much quicker where there are many long lists.
fn AccountIndex.members_of(self, wanted: Set<Size>, machines: Machines) -> Set<Membership> {
  claim every m: Membership {
    result.has(m) == (wanted.has(m.group) and is_in(m.person, m.group, machines, @users, @groups))
  }

  Set.of(
    @members_on(machines.of(:first), :first, wanted)
      + @members_on(machines.of(:second), :second, wanted)
  )
}

fn AccountIndex.members_on(
  self,
  machine: Machine,
  server: Server,
  wanted: Set<Size>,
) -> List<Membership> {
  claim every m in result {
    wanted.has(m.group) and any user in @users {
      any group in @groups {
        user.server == server
          and group.server == server
          and m == Membership { person: user.owner, group: group.owner }
          and is_member(user.name, group.id, machine)
      }
    }
  }

  claim every user in @users {
    every group in @groups {
      if wanted.has(group.owner)
          and user.server == server
          and group.server == server
          and is_member(user.name, group.id, machine) {
        result.has(Membership { person: user.owner, group: group.owner })
      }
    }
  }

  primary = machine.users.filter_map(user => {
    gid = try user.primary_gid
    if @is_among(server, gid, wanted) { @membership(server, user.name, gid) } else { none }
  })

  listed = listings(machine, (_, gid) => @is_among(server, gid, wanted))
  primary + listed.filter_map(listing => @membership(server, listing.name, listing.gid))
}

fn AccountIndex.is_among(self, server: Server, gid: Id, groups: Set<Size>) -> Bool {
  @by_gid.get((server, gid)) is some(group) and groups.has(group)
}

// It's none if the server has no such account.
fn AccountIndex.membership(self, server: Server, login: Text, gid: Id) -> Membership? {
  Membership { person: try @by_login.get((server, login)), group: try @by_gid.get((server, gid)) }
}

// They're in the order of the file.
fn listings(machine: Machine, is_wanted: fn(Text, Id) -> Bool) -> List<Listing> {
  claim every listing in result {
    is_wanted(listing.name, listing.gid) and is_listed(listing.name, listing.gid, machine)
  }

  claim every at, group in machine.groups {
    every name in group.members {
      if is_wanted(name, group.id) { result.has(Listing { at, gid: group.id, name }) }
    }
  }

  var found = List<Listing>()
  for at, group in machine.groups {
    for name in group.members {
      if is_wanted(name, group.id) { found.push(Listing { at, gid: group.id, name }) }
    }
  }

  found
}

fn AccountIndex.problem(self, machines: Machines, crossing: Crossing) -> Text {
  here = machines.of(crossing.server)
  there = machines.of(crossing.server.other())
  group = here.groups[crossing.listing.at]
  name = crossing.listing.name
  advice = if @by_login.has((crossing.server, name)) {
    "If {here.name}:{name} is the same person, add \"common user {name}\" to merge.txt. "
      + "If not, rename one."
  } else {
    "Take the name off that list, or first make them a member of this group, "
      + "or of one that merge.txt makes the same."
  }

  "{here.name}/group:{group.line}: {group.name} lists {name}, "
    + "which would let {there.name}:{name} in. {advice}"
}
