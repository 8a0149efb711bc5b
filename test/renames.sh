#!/bin/sh
# Follows a plan that has renames with the real usermod and groupmod, on copies of the account files.
# That tests what the planner assumes of them, such as that a member list gets a user's new name.
set -eu
. "$(dirname "$0")/on_a_copy.sh"

export copy="$PWD/copy"
DISKS=disk
mkdir -p in/a in/b "$copy/etc" disk
cat > in/merge.txt <<'END'
servers a b
same user a:cy b:cyrus
rename group b:lab lab2
rename user b:cyrus cy
rename user b:ann ann$b
END
printf '%s\n' ann:x:1000:60::/none: cy:x:1001:60::/none: > in/a/passwd
printf '%s\n' lab:x:60:ann > in/a/group
printf '%s\n' ann:x:1000:60::/none: cyrus:x:1002:70::/none: annie:x:1003:70::/none: > in/b/passwd
printf '%s\n' lab:x:60:cyrus ann:x:70:ann,annie,ann > in/b/group

"$PROGRAM" in > plan 2> errors
test ! -s errors
cp in/b/passwd in/b/group "$copy/etc"
commands_on b > commands
while read -r command; do
  run "$command"
  for file in passwd group; do
    test -z "$(cut -d: -f1 "$copy/etc/$file" | sort | uniq -d)"
  done
done < commands

sorted() { LC_ALL=C sort "$copy/etc/$1" | paste -sd' '; }
test "$(sorted passwd)" = 'ann$b:x:1004:999::/none: annie:x:1003:70::/none: cy:x:1001:70::/none:'
test "$(sorted group)" = 'ann:x:70:annie,ann$b lab2:x:999:cy'
