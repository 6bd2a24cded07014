#!/bin/sh
# Runs a very long poem, and a very long line, through the built program, $PROGRAM.
set -eu

section() { sed -n "/^$1\$/,/^\$/p" out | sed '1d; /^$/d'; }

for _ in $(seq 50); do
  printf '%s\n' 'I keep a heart' 'of ice, and the' 'distant sun' 'forgets my name'
done > pluto
{ cat pluto; printf '%s\n' '/lock 200' '/revise 1 I carry a lamp'; } | "$PROGRAM" --seed 1 > out
section PLUTO > got
sed '1s/.*/I carry a lamp/' pluto | diff - got
[ "$(sed -n 's/^200 .*|  \(.*\)  \[locked\]$/\1/p' out)" = "$(section ACROSS | sed -n '200s/^forgets my name //p')" ]

for _ in $(seq 1000); do printf 'the light turns cold and '; done | "$PROGRAM" --seed 1 > out
[ "$(section PLUTO | wc -w)" -eq 5000 ]
