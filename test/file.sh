#!/bin/sh
# Keeps poems in real files with the built program, $PROGRAM, and kills it while it's saving.
set -eu

heading='# Poem for Two Moons'
rows() { sed -n 's/^ *[0-9][0-9]*  \(.*[^ ]\)  *|  /\1 | /p'; }
verse() {
  for _ in $(seq "$1"); do printf '%s\n' 'I keep a heart' 'of ice' 'I wait' 'the snow falls'; done
}

# Whenever he's killed, the file opens, and has every line of Pluto's that was shown.
verse 50 > pluto
for delay in 0.1 0.3 0.5 0.7; do
  rm -f killed.poem
  timeout -s KILL "$delay" "$PROGRAM" killed.poem < pluto > out || true
  shown=$(sed -n 's/^ *\([0-9][0-9]*\)  .*|.*/\1/p' out | sort -n | tail -n 1)
  "$PROGRAM" killed.poem < /dev/null > opened
  rows < opened | sed 's/ |.*//' > kept
  [ "$(wc -l < kept)" -ge "${shown:-0}" ]
  head -n "$(wc -l < kept)" pluto | diff - kept
  if grep rewrote opened; then exit 1; fi
done

# A long poem with no bars is answered, and then opens as it is.
{ echo "$heading"; verse 25; echo 'I wait. | I listen'; } > long.poem
"$PROGRAM" long.poem < /dev/null | rows > first
[ "$(wc -l < first)" -eq 101 ]
[ "$(tail -n 1 first)" = 'I wait. | I listen' ]
cp long.poem before
"$PROGRAM" long.poem < /dev/null | rows | diff first -
cmp long.poem before

# /save takes a name in any folder, and a link to the file stays a link.
mkdir other
printf '%s\n' 'I wait' "/save $PWD/other/my moons" | "$PROGRAM" > /dev/null
ln -s 'other/my moons' link
echo 'I sing' | "$PROGRAM" link > /dev/null
[ -L link ]
grep -q '^I sing | ' 'other/my moons'

mkfifo pipe
for unreadable in other pipe; do
  code=0
  timeout -s KILL 20 "$PROGRAM" "$unreadable" < /dev/null 2> err || code=$?
  [ "$code" = 1 ]
  [ -s err ]
done
