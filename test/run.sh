#!/bin/sh
# Writes a poem with the built program, $PROGRAM, and checks its three readings against each other.
set -eu

section() { sed -n "/^$1\$/,/^\$/p" out | sed '1d; /^$/d'; }
sorted_words() { tr ' ' '\n' | sort; }

printf '%s\n' 'I keep a heart' 'of ice' 'the sun forgets my name' > pluto
"$PROGRAM" --seed 1 < pluto > out
section PLUTO | diff pluto -
[ "$(section CHARON | wc -l)" -ge 3 ]
{ section PLUTO; section CHARON; } | sorted_words > columns
section ACROSS | sorted_words | diff columns -

printf 'ice \377\n' | "$PROGRAM" > out
grep -q "can't be printed" out

code=0
"$PROGRAM" --seed moon < /dev/null 2> err || code=$?
[ "$code" = 2 ]
