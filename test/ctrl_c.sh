#!/bin/sh
# Pastes a poem into a real terminal, and presses a key while Charon is still answering it.
# At Ctrl-C, a terminal throws away whatever the program hasn't read, which no simulation does.
set -eu

if ! script -qec true /dev/null < /dev/null > /dev/null; then
  echo "needs util-linux's script" > "$SKIP_FILE"
  exit 0
fi

await() {
  for _ in $(seq 1200); do
    if grep -q "$1" out; then return; fi
    sleep 0.05
  done
}

finished() { tr -d '\r' | sed -n '/^POEM FOR TWO MOONS$/,$p'; }

for _ in $(seq 8); do printf '%s\n' 'I keep a heart' 'of ice' 'the snow falls'; done > pluto
echo 'the samovar sings' >> pluto
{ cat pluto; echo /done; } | "$PROGRAM" --seed 1 | finished > expected
sed -n '/^PLUTO$/,/^$/p' expected | sed '1d; /^$/d' | diff pluto -

for key in '\003' '\004'; do  # Ctrl-C and Ctrl-D
  : > out
  { await '/help'; cat pluto; await '  2  of ice'; printf "$key"; await ACROSS; } |
    script -qec 'exec env --default-signal=INT "$PROGRAM" --seed 1' /dev/null >> out
  finished < out | diff expected -
done
