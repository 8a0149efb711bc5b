#!/bin/sh
# Runs the built program, $PROGRAM, on the sample servers, and on copies that have to give no plan.
set -eu
sample=$(dirname "$0")/../sample

"$PROGRAM" "$sample" > plan
diff "$sample/plan.txt" plan

cp -R "$sample" damaged
echo 'eve:x:10O3:1500::/home/eve:/bin/sh' >> damaged/atlas/passwd
code=0
"$PROGRAM" damaged > plan 2> errors || code=$?
test "$code" = 1
test ! -s plan
grep -qxF 'atlas/passwd:8: the UID "10O3" isn'\''t a number from 0 to 4294967294' errors

# A link that leads outside the folder isn't followed, even to a good file.
cp -R "$sample" linked
mv linked/atlas/group outside
ln -s ../../outside linked/atlas/group
code=0
"$PROGRAM" linked > plan 2> errors || code=$?
test "$code" = 2
test ! -s plan
grep -qF 'linked/atlas/group' errors

# A plan that couldn't be written mustn't pass for a whole one.
code=0
"$PROGRAM" "$sample" > /dev/full 2> errors || code=$?
test "$code" = 3
grep -qF 'the plan is incomplete' errors
