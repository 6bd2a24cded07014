#!/bin/sh
# Writes short poems with seeds 1 to 100, and looks for bad English of Charon's in the across
# reading. It goes by the printed words alone, so that it doesn't share the grammar's mistakes.
set -eu

# Prints Charon's own words of these kinds, as alternatives in a pattern.
starred() {
  grep -E "^($1)[a-z ]*:" "$(dirname "$0")/../src/lexicon.txt" |
    grep -Eo '\*[a-z]+' | tr -d '*' | paste -sd'|'
}

singular="($(starred 'count|mass')|one)"
plural="(($(starred count))e?s|centuries|memories)"
adjective="($(starred adjective)|small|still|last|only)"
adjectives="(($adjective|so|and|[a-z]+ing) )*"
verb="($(starred 'intransitive|transitive')|be|lend|let|do|are)"

# Types the lines after the pattern, and reports each seed whose poem matches it across, or in which
# Charon is silent or loses the sentence. A row's halves are parted by "| ".
never() {
  pattern=$1
  shift
  for seed in $(seq 100); do
    printf '%s\n' "$@" | "$PROGRAM" --seed "$seed" > out
    grep -E '\(silence\)|lost Pluto' out || :
    sed '1,/^POEM FOR TWO MOONS$/d; /^$/,$d; s/^ *//; s/    */ | /' out | paste -sd' '
  done > poems
  [ "$(grep -c "^$1 | " poems)" = 100 ]
  grep -En "$pattern|\(silence\)|lost Pluto" poems >> faults || :
}

for line in 'I love the moon that' 'this is the door that'; do
  never "that \| ($adjective( and $adjective)?( |$)|I know your|we began)" "$line"
done

for line in 'there is no' 'why does the'; do never "^$line \| $adjectives$plural\b" "$line"; done
for line in 'there are no' 'why do the' 'I count a thousand' 'I keep a hundred' 'I keep a few'; do
  never "^$line \| $adjectives$singular\b" "$line"
done

predicate="$verb (with me|like|in your shadow|my only|what remains|the [a-z]+ $verb)"
never "$predicate" 'the moon or the sun'

before_noun="\| [^|]*\b(asleep|awake|afraid|alive) ($singular|$plural)\b"
never "$before_noun" 'you are asleep' 'I am'
never "$before_noun" 'I am afraid' 'I have'
never "$before_noun" 'I am alive' 'who are you?'
never "$before_noun" 'I am awake' 'I am'

for line in "I keep the stars'" 'I keep the stars’'; do
  never "^$line \| (in|of|like|while|and|I) " "$line"
done

! grep '' faults
