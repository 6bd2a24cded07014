#!/bin/sh
# Writes two short poems with 200 seeds each, and looks for a main clause in Charon's column.
# It goes by the printed words alone, so that it doesn't share the grammar's mistakes.
set -eu

# If Charon learns another way to begin a main clause, add it here.
pronoun='(I|we|you|something|nothing) '
thing='(your|the|two|even|what) .*'
verb=' ((walk|wander|drift|listen|sing|hum|echo|answer|whisper)(s|es)?|finds|has)( |$)'
clause="($pronoun|$thing$verb)"

check() {
  for seed in $(seq 200); do
    printf '%s\n' "$2" "$3" | "$PROGRAM" --seed "$seed" > "$1.out"
    sed '1,/^CHARON$/d; /^$/,$d' "$1.out" > "$1.column"
    if grep -q '(silence)' "$1.out" || ! {
      tr ',' '\n' < "$1.column" | grep -Eq "^ ?$clause" ||
        head -n 1 "$1.column" | grep -Eq "^(and|but|yet|so) $clause"
    }; then
      echo "$1, seed $seed: $(paste -sd/ "$1.column")"
    fi
  done > "$1.faults"
}

check walk 'I walk' '/again' &
walk=$!
check letters 'my mother kept her letters' 'They named me once' &
letters=$!
wait "$walk"
wait "$letters"
! grep '' walk.faults letters.faults
