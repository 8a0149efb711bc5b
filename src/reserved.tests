import ./samples { merge_of }

test "lines add up, and users' numbers are separate from groups'" {
  merge = merge_of("", "", "reserve users 7 1-4\nreserve group 5\nreserve user 2-3 9")
  ids = List.filled_by(11, id => Id(id))
  users = Reserved.asked_in(merge, :user)
  groups = Reserved.asked_in(merge, :group)
  expect ids.filter(id => users.range_with(id) is not none) == [1, 2, 3, 4, 7, 9]
  expect ids.filter(id => groups.range_with(id) is not none) == [5]
}

test "a number is reserved just if some range has it" (ends: List<(u8, u8)>) {
  asked = ends.map(((a, b)) => IdRange { low: Id(min(a, b)), high: Id(max(a, b)) })
  reserved = Reserved.new(asked)
  for id in 0..=256 {
    expect (reserved.range_with(Id(id)) is not none)
      == asked.any(range => range.low <= id <= range.high)
  }
}
