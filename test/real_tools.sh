#!/bin/sh
# Follows the sample's plan with the real usermod and groupmod, on copies of its files. That tests
# what the planner assumes of them, such as that groupmod takes its primary members along.
set -eu
PATH=$PATH:/usr/sbin
if [ "$(id -u)" != 0 ] || ! usermod --help 2>&1 | grep -q -- --prefix; then
  echo "it needs root, and a usermod that has --prefix" > "$SKIP_FILE"
  exit 0
fi

sample=$(dirname "$0")/../sample
"$PROGRAM" "$sample" > plan

# The plan's commands only ever reach the copy in $copy. The model in src/ tests the find commands.
usermod() { command usermod --prefix "$copy" "$@"; }

# With --prefix, groupmod 4.13 looks for a GID that's in use in this machine's groups, and not in
# the copy. So -o turns that off, and the loop below looks in the copy.
groupmod() { command groupmod --prefix "$copy" -o "$@"; }

# Prints a line for each user and group that they're in, as a primary group or as a member.
memberships() {
  awk -F: '
    /^#/ { next }
    NF == 4 { group[$3] = $1; print $1, "has", $4 }
    NF == 7 { print $1, "is in", group[$4] }
  ' "$copy/etc/group" "$copy/etc/passwd"
}

for server in atlas borealis; do
  copy=$PWD/$server
  mkdir -p "$copy/etc"
  cp "$sample/$server/passwd" "$sample/$server/group" "$copy/etc"
  memberships > before

  sed -n "/^Steps on $server\$/,/^\$/p" plan | grep -E '^ +(usermod|groupmod) ' > commands
  while read -r command; do
    eval "$command"
    for file in passwd group; do
      test -z "$(grep -v '^#' "$copy/etc/$file" | cut -d: -f3 | sort | uniq -d)"
    done
    memberships | diff before -
  done < commands
done

numbers() { cat "atlas/etc/$1" "borealis/etc/$1" | grep -v '^#' | cut -d: -f3,1 | sort -u | paste -sd" "; }
test "$(numbers passwd)" = \
  'alice:1000 asmith:1000 backup:34 bob:1001 carmen:1002 dmitri:1003 nobody:65534 postgres:26 root:0'
test "$(numbers group)" = \
  'alice:1000 asmith:1000 backup:34 bob:1001 designers:1500 developers:1501 nobody:65534 nogroup:65534 postgres:26 root:0 sudo:27'
