#!/bin/sh
# Runs the built program, $PROGRAM, on the sample servers, and on a copy with a line that glibc skips.
set -eu
sample=$(dirname "$0")/../sample

"$PROGRAM" "$sample" > plan
diff "$sample/plan.txt" plan

cp -R "$sample" damaged
echo 'eve:x:10O3:1500::/home/eve:/bin/sh' >> damaged/atlas/passwd
code=0
"$PROGRAM" damaged > plan 2> errors || code=$?
test "$code" = 1
test ! -s plan
grep -qxF 'atlas/passwd:8: the UID "10O3" isn'\''t a number from 0 to 4294967294' errors
