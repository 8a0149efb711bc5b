// Finds the different users, or groups, that have one name. A plan only warns of them, but the
// combined files are refused.
import ./ids { Account }

pub spec fn has_namesakes(accounts: [Account]) -> Bool {
  any a in accounts {
    any b in accounts { a.name == b.name and a.owner != b.owner }
  }
}

// The accounts that have one name and two owners, in the order of the later ones.
pub fn among(accounts: [Account]) -> List<(Account, Account)> {
  claim result.is_empty() == not has_namesakes(accounts)

  var first_by_name = Map<Text, Account>(), pairs = List<(Account, Account)>()
  for at, account in accounts {
    invariant every name, first in first_by_name {
      first.name == name and accounts[..at].has(first)
    }

    invariant every done in accounts[..at] {
      first_by_name.get(done.name) is some(first)
        and (first.owner == done.owner or not pairs.is_empty())
    }

    first = first_by_name.get_or_insert(account.name, account)
    if first.owner != account.owner { pairs.push((first, account)) }
  }

  pairs
}
