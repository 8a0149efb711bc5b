// The numbers that merge.txt keeps clear, of users or of groups. They stay as ranges, so a wide one
// costs no more than a narrow one.
import ./ids { Account, Id, IdRange, Kind }
import ./merge { Merge }
import ./merge_file { Instruction }

spec fn covers(ranges: [IdRange], id: Int) -> Bool {
  any range in ranges { range.low <= id <= range.high }
}

spec fn reserves(instruction: Instruction, kind: Kind, id: Int) -> Bool {
  instruction.kind == kind and instruction.verb is :reserve(ranges) and covers(ranges, id)
}

pub spec fn is_reserved(merge: Merge, kind: Kind, id: Int) -> Bool {
  any instruction in merge.instructions { reserves(instruction, kind, id) }
}

// The ranges are in order, and don't overlap.
spec fn are_apart(ranges: [IdRange]) -> Bool {
  every later in 0..ranges.size {
    every earlier in 0..later { ranges[earlier].high < ranges[later].low }
  }
}

pub type Reserved { ranges: List<IdRange> }
  claim are_apart(@ranges)

pub spec fn Reserved.has(self, id: Int) -> Bool { covers(@ranges, id) }

pub spec fn Reserved.has_a_pin(self, accounts: [Account]) -> Bool {
  any account in accounts { account.is_pinned and @has(account.id) }
}

pub fn Reserved.asked_in(merge: Merge, kind: Kind) -> Reserved {
  claim every id: Int { result.has(id) == is_reserved(merge, kind, id) }

  var asked = List<IdRange>()
  for at, instruction in merge.instructions {
    invariant every id: Int {
      covers(asked, id) == any done in 0..at { reserves(merge.instructions[done], kind, id) }
    }

    if instruction.kind == kind and instruction.verb is :reserve(ranges) { asked.extend(ranges) }
  }

  Reserved.new(asked)
}

pub fn Reserved.new(asked: [IdRange]) -> Reserved {
  claim every id: Int { result.has(id) == covers(asked, id) }

  sorted = asked.sorted_by(range => range.low)
  var ranges = List<IdRange>()
  for at, range in sorted {
    invariant every joined in ranges {
      every later in at..sorted.size { joined.low <= sorted[later].low }
    }

    invariant every id: Int { covers(ranges, id) == covers(sorted[..at], id) }

    if edit ranges.last() is some(last) and range.low <= last.high {
      last = IdRange { low: last.low, high: max(last.high, range.high) }
    } else {
      ranges.push(range)
    }
  }

  Reserved { ranges }
}

pub fn Reserved.range_with(self, id: Id) -> IdRange? {
  claim (result is not none) == @has(id)
  claim if result is some(range) {
    id <= range.high and every other in id..=range.high { @has(other) }
  }

  range = try @ranges.get(@ranges.partition_point(range => range.high < id))
  if range.low <= id { range } else { none }
}

pub fn Reserved.allows(self, id: Id) -> Bool {
  claim result == not @has(id)

  @range_with(id) is none
}
