#!/bin/sh
# Writes two short poems with 150 seeds each, and looks for the poet's superlative in Charon's column.
set -eu

check() {
  for seed in $(seq 150); do
    printf '%s\n' "$@" | "$PROGRAM" --seed "$seed" > out
    grep -q '^CHARON$' out
    sed "1,/^CHARON\$/d; /^\$/,\$d; s/^/seed $seed: /" out >> column
  done
}

check 'I am the darkest'
check 'I keep the darkest moons' 'I was darkest once'
! grep -i darkest column
