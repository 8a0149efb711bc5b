// The words that the rest of the program shares.

// The system calls read the largest 32-bit number as "leave unchanged", so nobody can have it.
pub const max_id = 4_294_967_294

pub type Id = Int where 0 <= it <= max_id

// It includes both ends.
pub data IdRange { low: Id, high: Id } where low <= high

// Users and groups are numbered separately, and planned in the same way.
pub table Kind | id_name: Str | file_name: Str | owner_noun: Str {
  user         | "UID"        | "passwd"       | "person"
  group        | "GID"        | "group"        | "group"
}

pub type Server = first | second

pub fn Server.other(self) -> Server {
  if self is :first { :second } else { :first }
}

// A user or a group on one server. Accounts with the same `owner` are the same person, or the same
// group.
pub data Account { server: Server, name: Text, id: Id, owner: Size, is_pinned: Bool = false }

// How many different people, or groups, have these accounts.
pub spec fn owner_count(accounts: [Account]) -> Int {
  SpecSet.of(accounts.map(account => Int(account.owner))).size()
}

// The owners are numbered from 0, with no gaps.
pub spec fn has_dense_owners(accounts: [Account]) -> Bool {
  every account in accounts {
    every lower in 0..account.owner {
      any other in accounts { other.owner == lower }
    }
  }
}

// They share a number but not an owner, or an owner but not a number.
pub spec fn are_at_odds(a: Account, b: Account) -> Bool { (a.id == b.id) != (a.owner == b.owner) }

// No two accounts on one server are at odds, and no two that are pinned.
pub spec fn is_free_of_conflicts(accounts: [Account]) -> Bool {
  every a in accounts {
    every b in accounts {
      if a.server == b.server or (a.is_pinned and b.is_pinned) { not are_at_odds(a, b) }
    }
  }
}

// Gives a new number to all that has the number `from` on one server.
pub data Step { server: Server, from: Id, to: Id }

// Why there's no plan. Each reason is a line for the administrator.
pub data Refusal { reasons: List<Text> }

pub fn refuse_if_any(reasons: [Text]) {
  claim succeeds == reasons.is_empty()

  if not reasons.is_empty() { fail Refusal { reasons } }
}
