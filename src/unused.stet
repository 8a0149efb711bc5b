// Hands out numbers that neither server uses and merge.txt doesn't reserve, from the ranges that
// useradd would choose.
import ./ids { Id, IdRange, max_id }
import ./reserved { Reserved }

const first_system_id = 100  // Distributions assign the numbers below this one.
const first_regular_id = 1000

// Debian and systemd keep these for themselves. They include nobody, and the 16-bit -1.
const first_special_id = 60_000
const last_special_id = 65_535

pub fn is_system(id: Id) -> Bool { id < first_regular_id }

pub spec fn is_regular(id: Int) -> Bool { 1000 <= id < 60_000 or id > 65_535 }

// It isn't reserved or in use, and isn't in a gap below the highest regular number that is.
pub spec fn is_free_regular(id: Id, used: [Id], reserved: Reserved) -> Bool {
  is_regular(id)
    and not reserved.has(id)
    and every other in used { other != id and not (id < other < 60_000) }
}

pub type UnusedIds { used: Set<Int>, reserved: Reserved, next_system: Int, next_regular: Int }
  claim @next_system < first_regular_id <= @next_regular

// The number may still be handed out.
pub spec fn UnusedIds.has(self, id: Int) -> Bool {
  not @used.has(id) and not @reserved.has(id) and (id <= @next_system or id >= @next_regular)
}

pub spec fn UnusedIds.has_run_out(self) -> Bool {
  every id: Id { not (is_regular(id) and @has(id)) }
}

pub spec fn hands_out(before: UnusedIds, id: Id, after: UnusedIds) -> Bool {
  before.has(id)
    and not after.has(id)
    and every other: Id { before.has(other) or not after.has(other) }
    and every other: Id {
      if is_regular(other) and before.has(other) { other == id or after.has(other) }
    }
}

pub fn UnusedIds.new(used: [Id], reserved: Reserved) -> UnusedIds {
  claim every id in used { not result.has(id) }
  claim every id: Id { not (reserved.has(id) and result.has(id)) }
  claim every id: Id {
    if is_regular(id) { result.has(id) == is_free_regular(id, used, reserved) }
  }

  // A gap below the highest regular number may be a deleted account, whose files are still around.
  highest = used.filter(id => first_regular_id <= id < first_special_id).max()
  UnusedIds {
    used: Set.of(used.map(id => Int(id))),
    reserved,
    next_system: first_regular_id - 1,
    next_regular: if highest is some(id) { id + 1 } else { first_regular_id },
  }
}

pub fn UnusedIds.take_regular(edit self) -> Id? {
  claim if result is some(id) { hands_out(old self, id, self) } else { (old self).has_run_out() }
  claim if result is some(id) { is_regular(id) }

  loop {
    id = try Id.of(@next_regular)
    if @reserved.range_with(id) is some(range) {
      @next_regular = range.high + 1
    } else {
      @next_regular += 1
      if not (@used.has(id) or first_special_id <= id <= last_special_id) { return id }
    }
  }
}

// Gives a regular number if the system range is full.
pub fn UnusedIds.take_system(edit self) -> Id? {
  claim if result is some(id) { hands_out(old self, id, self) } else { (old self).has_run_out() }
  claim if result is some(id) { 100 <= id < 60_000 or id > 65_535 }

  while @next_system >= first_system_id {
    id = Id(@next_system)
    @next_system -= 1
    if not @used.has(id) and @reserved.allows(id) { return id }
  }

  @take_regular()
}

test "regular numbers go on from the highest, and skip Debian's and systemd's" {
  var low = UnusedIds.new([0, 1000, 1005, 65_534, 4_000_000_000], Reserved.new([]))
  expect low.take_regular() == 1006 and low.take_regular() == 1007

  var high = UnusedIds.new([59_998, 65_536], Reserved.new([]))
  expect high.take_regular() == 59_999 and high.take_regular() == 65_537
}

test "system numbers count down, until there are none left" {
  var unused = UnusedIds.new(List.filled_by(897, n => Id(102 + n)), Reserved.new([]))
  expect List.filled_by(4, _ => unused.take_system()) == [999, 101, 100, 1000]
}

test "reserved numbers are passed over, up to the last ID" {
  reserved =
    Reserved.new([IdRange { low: 101, high: 998 }, IdRange { low: 1001, high: max_id - 1 }])
  var unused = UnusedIds.new([], reserved)
  expect List.filled_by(6, _ => unused.take_system()) == [999, 100, 1000, max_id, none, none]
}
