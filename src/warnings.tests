import ./samples { merge_of }

test "one name for two owners is pointed out" {
  merge = merge_of("sam=1", "sam=2", "common group sam")
  expect find(plan.for_merge(merge)) == [
    "a:sam and b:sam are planned as different users. Rename one, or add \"common user sam\" to merge.txt.",
  ]
}

test "a member needs an account on the group's own server" {
  var merge = merge_of("ann=1", "bob=2", "same group a:ann b:bob")
  merge.machines.first.groups[0].members = ["ann"]  // Otherwise b's list would let her in.
  merge.machines.second.groups[0].members = ["bob", "ann"]
  expect find(plan.for_merge(merge)) == [
    "b/group:1: bob lists ann, who has no account there. Anyone who comes with that name will be a member.",
  ]
}
