#!/bin/sh
# Runs README.md's example as it's shown, with $PROGRAM in place of a new build.
set -eu
top=$(dirname "$0")/..

blocks() { sed -n "/^\`\`\`$1\$/,/^\`\`\`\$/p" "$top/README.md" | grep -v '^```'; }

cp -R "$top/sample" .
blocks sh | sed '/^stet build$/d; s|^tmp/main |"$PROGRAM" |' > example
sh -eu example > output

# It prints the sample's plan, and every line that it's shown to.
head -n "$(wc -l < sample/plan.txt)" output | diff sample/plan.txt -
blocks text > shown
test -s shown
test -z "$(grep -vxFf output shown)"
