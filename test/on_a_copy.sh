# For scripts to source. `run COMMAND` runs one of a plan's commands with the real tools, which only
# reach the account files in $copy/etc and the folders in $DISKS.
PATH=$PATH:/usr/sbin
if [ "$(id -u)" != 0 ] && [ -z "${FAKEROOTKEY:-}" ] && command -v fakeroot > /dev/null; then
  exec fakeroot sh "$0"
fi

if [ "$(id -u)" != 0 ] || ! usermod --help 2>&1 | grep -q -- --prefix; then
  echo "it needs root or fakeroot, and a usermod that has --prefix" > "$SKIP_FILE"
  exit 0
fi

cc -shared -fPIC -o lookups.so "$(dirname "$0")/lookups.c"

usermod() { command usermod --prefix "$copy" "$@"; }
groupmod() { command groupmod --prefix "$copy" "$@"; }
run() (export LD_PRELOAD="./lookups.so ${LD_PRELOAD:-}"; eval "$1")

# Prints the commands for one server from the file `plan`.
commands_on() { sed -n "/^Steps on $1\$/,/^\$/p" plan | grep '^       '; }
