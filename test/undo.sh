#!/bin/sh
# Takes back every step of a long sitting with the built program, $PROGRAM.
set -eu

for _ in $(seq 25); do printf '%s\n' 'I keep a heart' 'of ice' 'I wait' 'the snow falls'; done |
  "$PROGRAM" long.poem --seed 1 > /dev/null
cp long.poem before

for row in $(seq 50); do printf '%s\n' "/revise $row I keep a" "/again $((row + 50))" 'I sing'; done > typed
for _ in $(seq 151); do echo /undo; done >> typed
"$PROGRAM" long.poem --seed 2 < typed > out

[ "$(grep -c '^Took back' out)" -eq "$((150 - $(grep -c '^Charon found no other' out)))" ]
grep -q "^There's nothing to take back" out
cmp long.poem before
