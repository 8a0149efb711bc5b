#!/bin/sh
# Checks the memberships of 100,000 users on each server, in the shapes that would be slow if each
# account were compared with each of a person's others, or with each name in a list.
set -eu
mkdir -p in/a in/b

# Each server has users and groups with the same names. `all` lists every user twice on one line, and
# each other group lists one. $1 and $2 are awk expressions for the UID and the primary GID.
write_servers() {
  for server in a b; do
    awk -v n=100000 -v server=$server 'BEGIN {
      passwd = "in/" server "/passwd"; group = "in/" server "/group"
      printf "all:x:100:" > group
      for (i = 0; i < 2 * n; i++) printf "u%d,", i % n > group
      print "" > group
      for (i = 0; i < n; i++) {
        printf "u%d:x:%d:%d::/:\n", i, '"$1, $2"' > passwd
        printf "g%d:x:%d:u%d\n", i, n + i, i > group
      }
    }'
  done
}

# They're all strangers, so every name in every list is refused.
write_servers 'n + i' 100
echo 'servers a b' > in/merge.txt
code=0
"$PROGRAM" in > plan 2> errors || code=$?
test "$code" = 1
test ! -s plan
test "$(grep -c ', which would let ' errors)" = 400000

# They're the same people, but the groups aren't the same, so each person gets a warning.
awk 'BEGIN { for (i = 0; i < 100000; i++) print "common user u" i }' >> in/merge.txt
"$PROGRAM" in > plan
test "$(grep -c ' have different primary groups, a:all and b:all\. ' plan)" = 100000

# They're all one person, and only the last account on a has another primary group.
write_servers 1000 '(server == "a" && i == n - 1 ? n : 100)'
awk 'BEGIN {
  printf "common group all\nsame user"
  for (i = 0; i < 100000; i++) printf " a:u%d", i
  print ""
}' >> in/merge.txt
"$PROGRAM" in > plan
test "$(grep ' have different primary groups' plan)" = \
  '  - a:u99999 and b:u0 have different primary groups, a:g0 and b:all. A combined passwd can keep only one.'
