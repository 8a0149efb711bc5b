#!/bin/sh
# Gives a user and a group each odd name in turn, and has them move. Either the name is refused, or the
# real tools follow the plan to its end.
set -euf
. "$(dirname "$0")/on_a_copy.sh"

# Numbers, including the ID that's left, and each mark alone and in each place in a word.
names='1000 2000 007 rené {} a{}b {a} $(false) `false` ~root'
for mark in $(awk 'BEGIN { for (c = 33; c < 127; c++) printf "%c\n", c }' | grep '[[:punct:]]'); do
  names="$names $mark ${mark}a a$mark a${mark}b"
done

export copy="$PWD/copy"
DISKS=disk
mkdir -p in/a in/b "$copy/etc" disk
echo 'servers a b' > in/merge.txt
echo 'ann:x:1000:1000::/none:' > in/a/passwd
echo 'ann:x:1000:' > in/a/group
refused=
for name in $names; do
  case $name in \#*) continue ;; esac  # That's a comment, and not an account.
  printf '%s:x:1000:1000::/none:\n' "$name" > in/b/passwd
  printf '%s:x:1000:\n' "$name" > in/b/group
  code=0
  "$PROGRAM" in > plan 2> errors || code=$?
  if [ "$code" = 1 ]; then
    refused="$refused $name"
    continue
  fi

  test "$code" = 0
  cp in/b/passwd in/b/group "$copy/etc"
  chown +1000:+1000 disk
  commands_on b > commands
  while read -r command; do run "$command"; done < commands
  test "$(cat "$copy/etc/passwd")" = "$name:x:1001:1001::/none:"
  test "$(cat "$copy/etc/group")" = "$name:x:1001:"
  test "$(stat -c %u:%g disk)" = 1001:1001
done

# No other name is refused.
test "$refused" = ' {} a{}b + +a , ,a a, a,b - -a : :a a: a:b ;'
