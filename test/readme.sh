#!/bin/sh
# Runs README.md's example with the built program, $PROGRAM, and expects the output that it shows.
set -eu

block() { sed -n "/^\`\`\`$1\$/,/^\`\`\`\$/p" "$(dirname "$0")/../README.md" | sed '1d; $d'; }

mkdir tmp
ln -s "$PROGRAM" tmp/main
block sh > example
sh example > out
grep -q '^ACROSS$' out
block text | diff - out
