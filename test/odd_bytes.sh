#!/bin/sh
# Puts each byte in turn in the free text of a user and of their group, and has them move. Either the
# files are refused, or the real tools follow the plan to its end.
set -euf
. "$(dirname "$0")/on_a_copy.sh"

export copy="$PWD/copy"
DISKS=disk
mkdir -p in/a in/b "$copy/etc" disk expected
echo 'servers a b' > in/merge.txt
echo 'ann:x:1000:1000::/none:' > in/a/passwd
echo 'ann:x:1000:' > in/a/group

# Writes both files in the folder $1, with $2 for each ID.
write_files() {
  text="a\\$(printf %03o "$byte")b"
  printf "bob:$text:$2:$2:$text:/$text:/$text\n" > "$1/passwd"
  printf "lab:$text:$2:bob\n" > "$1/group"
}

refused=
for byte in $(seq 255); do
  write_files in/b 1000
  code=0
  "$PROGRAM" in > plan 2> errors || code=$?
  if [ "$code" = 1 ]; then
    refused="$refused $byte"
    continue
  fi

  test "$code" = 0
  cp in/b/passwd in/b/group "$copy/etc"
  commands_on b > commands
  while read -r command; do run "$command"; done < commands
  write_files expected 1001
  for file in passwd group; do cmp "expected/$file" "$copy/etc/$file"; done
done

# No other byte is refused. 58 is the colon.
test "$refused" = " $(seq -s ' ' 31) 58 127"
