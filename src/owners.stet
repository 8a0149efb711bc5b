// Works out which accounts have one owner, from lists of those that are the same. An account is
// known here only by its position.
import graph { UnionFind }

// `labels` has a number for each account, and the accounts of each list all have the same one.
pub spec fn keeps_together(labels: [Size], same: [List<Size>]) -> Bool {
  every list in same {
    every a in list {
      every b in list { labels.get(a) == labels.get(b) }
    }
  }
}

// Two accounts only have one owner if there's no way to keep each list together and them apart.
pub spec fn joins_no_strangers(owners: [Size], same: [List<Size>]) -> Bool {
  every labels: List<Size> {
    if keeps_together(labels, same) {
      every a in 0..owners.size {
        every b in 0..owners.size {
          if owners[a] == owners[b] { labels.get(a) == labels.get(b) }
        }
      }
    }
  }
}

// Returns the owner of each of `count` accounts.
pub fn assign(count: Size, same: [List<Size>]) -> List<Size> {
  proved require every list in same {
    every at in list { at < count }
  }

  claim result.size == count and keeps_together(result, same) and joins_no_strangers(result, same)

  // Owners are numbered from 0, with no gaps.
  claim every owner in result {
    every lower in 0..owner {
      any other in result { other == lower }
    }
  }

  var numbers_by_root = Map<Size, Size>()
  var owners = List<Size>()
  roots = roots_of(count, same)
  for at, root in roots {
    invariant owners.size == at and every a in 0..at { numbers_by_root.get(roots[a]) == owners[a] }
    invariant every key, number in numbers_by_root {
      number < numbers_by_root.size and numbers_by_root.keys()[number] == key
    }

    invariant every number in 0..numbers_by_root.size {
      any owner in owners { owner == number }
    }

    owners.push(numbers_by_root.get_or_insert(root, numbers_by_root.size))
  }

  owners
}

spec fn is_forced(sets: UnionFind, same: [List<Size>]) -> Bool {
  every labels: List<Size> {
    if keeps_together(labels, same) {
      every at: Size { labels.get(sets.smallest_in_set(at)) == labels.get(at) }
    }
  }
}

spec fn has_joined(sets: UnionFind, list: [Size]) -> Bool {
  every at in list { sets.smallest_in_set(at) == sets.smallest_in_set(list[0]) }
}

fn roots_of(count: Size, same: [List<Size>]) -> List<Size> {
  proved require every list in same {
    every at in list { at < count }
  }

  claim result.size == count and keeps_together(result, same) and joins_no_strangers(result, same)

  var sets = UnionFind.new()
  for done, list in same {
    for joined, at in list {
      invariant is_forced(sets, same)
      invariant every earlier in same[..done] { has_joined(sets, earlier) }
      invariant has_joined(sets, list[..joined])

      _ = sets.union(list[0], at)
    }
  }

  sets.labels(count)
}
