#!/bin/sh
# Plans 100,000 users and as many groups on each server. The users form one long cycle, the groups
# swap in pairs, and one group lists every user on a single line.
set -eu
mkdir -p in/a in/b
awk -v n=100000 -v base=100000 'BEGIN {
  print "servers a b\ncommon group all" > "in/merge.txt"
  printf "all:x:100:" > "in/a/group"
  for (i = 0; i < n; i++) printf "u%d,", i > "in/a/group"
  print "" > "in/a/group"
  print "all:x:100:" > "in/b/group"
  for (i = 0; i < n; i++) {
    printf "common user u%d\ncommon group g%d\n", i, i > "in/merge.txt"
    printf "u%d:x:%d:100::/:\n", i, base + i > "in/a/passwd"
    printf "u%d:x:%d:100::/:\n", i, base + (i + 1) % n > "in/b/passwd"
    printf "g%d:x:%d:\n", i, base + i > "in/a/group"
    printf "g%d:x:%d:\n", i, base + (i % 2 ? i - 1 : i + 1) > "in/b/group"
  }
}'

"$PROGRAM" in > plan
grep -qxF '  b: move 100,000 of 100,000 users and 100,000 of 100,001 groups, in 250,001 steps' plan
test "$(grep -c ', a spare, ' plan)" = 50001
