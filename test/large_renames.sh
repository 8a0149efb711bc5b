#!/bin/sh
# Combines the files of 100,000 users and as many groups on each server. Then it renames every one of
# those accounts, and makes the plan and both files.
set -eu
mkdir -p in/a in/b

# Everyone is on both servers, with another number and another primary group. `all` lists them all.
awk -v n=100000 'BEGIN {
  print "servers a b\ncommon group all" > "in/merge.txt"
  for (i = 0; i < n; i++) printf "common user u%d\ncommon group g%d\n", i, i > "in/merge.txt"
  for (on_b = 0; on_b < 2; on_b++) {
    passwd = on_b ? "in/b/passwd" : "in/a/passwd"; group = on_b ? "in/b/group" : "in/a/group"
    printf "all:x:100:" > group
    for (i = 0; i < n; i++) printf "u%d,", i > group
    print "" > group
    for (i = 0; i < n; i++) {
      printf "u%d:x:%d:%d::/:\n", i, n + (i + on_b) % n, on_b ? n : 100 > passwd
      printf "g%d:x:%d:\n", i, n + i > group
    }
  }
}'

members() { grep "^$1:" group | cut -d: -f4 | tr , '\n' | grep -c "^$2"; }

# $1 and $2 are how the users' names and the groups' begin.
check_files() {
  "$PROGRAM" --combined passwd in > passwd
  test "$(wc -l < passwd)" = 100000
  test "$(tail -1 passwd)" = "${1}99999:x:199999:100::/:"
  "$PROGRAM" --combined group in > group
  test "$(wc -l < group)" = 100001
  test "$(members all "$1")" = 100000
  test "$(members "${2}0" "$1")" = 100000
}

check_files u g

awk 'BEGIN {
  for (i = 0; i < 200000; i++) {
    server = i % 2 ? "b" : "a"; at = int(i / 2)
    printf "rename user %s:u%d v%d\nrename group %s:g%d h%d\n", server, at, at, server, at, at
  }
}' >> in/merge.txt
"$PROGRAM" in > plan
grep -qxF '  b: move 100,000 of 100,000 users and 0 of 100,001 groups, and rename 200,000, in 300,001 steps' plan
check_files v h
