#!/bin/sh
# Moves 100,000 users and as many groups on each server off reserved numbers. That would be slow if a
# range were walked a number at a time, or if each account were compared with each range.
set -eu
mkdir -p in/a in/b

# The users have one range of four billion. The groups have every other number, from high to low.
awk -v n=100000 'BEGIN {
  print "servers a b\nreserve users 1000-4294767294" > "in/merge.txt"
  for (i = 4 * n; i > 0; i--) printf "reserve group %d\n", 65534 + 2 * i > "in/merge.txt"
  print "reserve groups 1000-59999" > "in/merge.txt"
  for (i = 0; i < 2 * n; i++) {
    server = i < n ? "a" : "b"; id = n + 2 * (i % n)
    printf "u%d:x:%d:%d::/:\n", i, id, id > ("in/" server "/passwd")
    printf "g%d:x:%d:\n", i, id > ("in/" server "/group")
  }
}'

"$PROGRAM" in > plan
test "$(grep -c ': move 100,000 of 100,000 users and 100,000 of 100,000 groups, in 200,000 steps$' plan)" = 2
"$PROGRAM" --combined passwd in > passwd
test "$(tail -1 passwd)" = u199999:x:4294967294:465535::/:
"$PROGRAM" --combined group in > group
test "$(grep -c '[13579]:$' group)" = 200000

# There were just enough.
echo 'reserve user 4294967294' >> in/merge.txt
code=0
"$PROGRAM" in > plan 2> errors || code=$?
test "$code" = 1
test ! -s plan
test "$(head -1 errors)" = 'no free UID'
