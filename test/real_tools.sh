#!/bin/sh
# Follows the sample's plan with the real usermod, groupmod, find, chown and chgrp, on copies of its
# account files and on files made for each account. That tests what the planner assumes of them, such
# as that groupmod takes its primary members along.
set -eu
PATH=$PATH:/usr/sbin
if [ "$(id -u)" != 0 ] && [ -z "${FAKEROOTKEY:-}" ] && command -v fakeroot > /dev/null; then
  exec fakeroot sh "$0"
fi

if [ "$(id -u)" != 0 ] || ! usermod --help 2>&1 | grep -q -- --prefix; then
  echo "it needs root or fakeroot, and a usermod that has --prefix" > "$SKIP_FILE"
  exit 0
fi

sample=$(dirname "$0")/../sample
"$PROGRAM" "$sample" > plan

# The plan's commands only ever reach the copy in $copy.
usermod() { command usermod --prefix "$copy" "$@"; }

# With --prefix, groupmod 4.13 looks for a GID that's in use in this machine's groups, and not in
# the copy. So -o turns that off, and the loop below looks in the copy.
groupmod() { command groupmod --prefix "$copy" -o "$@"; }

# chown and chgrp would look a name up among this machine's accounts. So find gets wrappers, which
# put in the copy's number for it and leave the other arguments as they are.
mkdir wrappers
for pair in chown:passwd chgrp:group; do
  tool=${pair%:*}
  cat > "wrappers/$tool" << END
#!/bin/sh
for word; do
  id=\$(awk -F: -v name="\$word" '\$1 == name { print "+" \$3 }' "\$copy/etc/${pair#*:}")
  shift
  set -- "\$@" "\${id:-\$word}"
done
exec $(command -v "$tool") "\$@"
END
  chmod +x "wrappers/$tool"
done

ids() { grep -v '^#' "$copy/etc/$1" | cut -d: -f3; }

# Each user and group have a folder on one disk, and a file in it. On another, they have a link to a
# file that's on neither, which mustn't be touched.
make_files() {
  mkdir "$server/home" "$server/var"
  touch "$server/outside"
  for uid in $(ids passwd); do
    for gid in $(ids group); do
      folder=$server/home/$uid-$gid link=$server/var/$uid-$gid
      mkdir "$folder"
      touch "$folder/a file"
      ln -s ../outside "$link"
      chown -h "+$uid:+$gid" "$folder" "$folder/a file" "$link"
    done
  done
}

# Prints each file with the names of its user and group.
file_owners() {
  find $DISKS "$server/outside" -printf '%p:%U:%G\n' | sort | awk -F: '
    NF == 7 { user[$3] = $1 }
    NF == 4 { group[$3] = $1 }
    NF == 3 { print $1, user[$2], group[$3] }
  ' "$copy/etc/passwd" "$copy/etc/group" -
}

# Prints a line for each user and group that they're in, as a primary group or as a member.
memberships() {
  awk -F: '
    /^#/ { next }
    NF == 4 { group[$3] = $1; print $1, "has", $4 }
    NF == 7 { print $1, "is in", group[$4] }
  ' "$copy/etc/group" "$copy/etc/passwd"
}

for server in atlas borealis; do
  export copy="$PWD/$server"
  DISKS="$server/home $server/var"
  mkdir -p "$copy/etc"
  cp "$sample/$server/passwd" "$sample/$server/group" "$copy/etc"
  make_files
  memberships > before
  file_owners > owners_before

  sed -n "/^Steps on $server\$/,/^\$/p" plan | grep '^       ' > commands
  while read -r command; do
    (PATH=$PWD/wrappers:$PATH; eval "$command")
    for file in passwd group; do
      test -z "$(ids "$file" | sort | uniq -d)"
    done
    memberships | diff before -

    # A step ends with its find, and then every file is back with its owner.
    case $command in
      find*) file_owners | diff owners_before - ;;
    esac
  done < commands
done

numbers() { cat "atlas/etc/$1" "borealis/etc/$1" | grep -v '^#' | cut -d: -f3,1 | sort -u | paste -sd" "; }
test "$(numbers passwd)" = \
  'alice:1000 asmith:1000 backup:34 bob:1001 carmen:1002 dmitri:1003 nobody:65534 postgres:26 root:0'
test "$(numbers group)" = \
  'alice:1000 asmith:1000 backup:34 bob:1001 designers:1500 developers:1501 nobody:65534 nogroup:65534 postgres:26 root:0 sudo:27'
