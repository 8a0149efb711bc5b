#!/bin/sh
# Follows the sample's plan with the real usermod, groupmod, find, chown and chgrp, on copies of its
# account files and on files made for each account. That tests what the planner assumes of them, such
# as that groupmod takes its primary members along.
set -eu
. "$(dirname "$0")/on_a_copy.sh"

sample=$(dirname "$0")/../sample
"$PROGRAM" "$sample" > plan

ids() { grep -v '^#' "$copy/etc/$1" | cut -d: -f3; }

# Each user and group have a folder on one disk, and a file in it. On another, they have a link to a
# file that's on neither, which mustn't be touched.
make_files() {
  mkdir "$server/home" "$server/var"
  touch "$server/outside"
  for uid in $(ids passwd); do
    for gid in $(ids group); do
      folder=$server/home/$uid-$gid link=$server/var/$uid-$gid
      mkdir "$folder"
      touch "$folder/a file"
      ln -s ../outside "$link"
      chown -h "+$uid:+$gid" "$folder" "$folder/a file" "$link"
    done
  done
}

# Prints each file with the names of its user and group.
file_owners() {
  find $DISKS "$server/outside" -printf '%p:%U:%G\n' | sort | awk -F: '
    NF == 7 { user[$3] = $1 }
    NF == 4 { group[$3] = $1 }
    NF == 3 { print $1, user[$2], group[$3] }
  ' "$copy/etc/passwd" "$copy/etc/group" -
}

# Prints a line for each user and group that they're in, as a primary group or as a member.
memberships() {
  awk -F: '
    /^#/ { next }
    NF == 4 { group[$3] = $1; print $1, "has", $4 }
    NF == 7 { print $1, "is in", group[$4] }
  ' "$copy/etc/group" "$copy/etc/passwd"
}

for server in atlas borealis; do
  export copy="$PWD/$server"
  DISKS="$server/home $server/var"
  mkdir -p "$copy/etc"
  cp "$sample/$server/passwd" "$sample/$server/group" "$copy/etc"
  make_files
  memberships > before
  file_owners > owners_before

  commands_on "$server" > commands
  while read -r command; do
    run "$command"
    for file in passwd group; do
      test -z "$(ids "$file" | sort | uniq -d)"
    done
    memberships | diff before -

    # A step ends with its find, and then every file is back with its owner.
    case $command in
      find*) file_owners | diff owners_before - ;;
    esac
  done < commands
done

numbers() { cat "atlas/etc/$1" "borealis/etc/$1" | grep -v '^#' | cut -d: -f3,1 | sort -u | paste -sd" "; }
test "$(numbers passwd)" = \
  'alice:1000 asmith:1000 backup:34 bob:1001 carmen:1002 dmitri:1003 nobody:65534 postgres:26 root:0'
test "$(numbers group)" = \
  'alice:1000 asmith:1000 backup:34 bob:1001 designers:1500 developers:1501 nobody:65534 nogroup:65534 postgres:26 root:0 sudo:27'
