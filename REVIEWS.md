# Reviews

## 2027-01-09, of commit 2d7f998
I found three bugs, all in Charon's English. I found none in `/undo`, the locks or the file, and no
panic. Inputs below are typed a line at a time into `tmp/main --seed N`.

### Bugs, worst first
1. **A plural possessive is read as a plain plural, often with no note.**
   - Input: "I keep the stars'" (or "stars’"), with seed 1.
   - Right: Pluto needs a noun, and Charon's line goes on towards one, as after "I keep the star's".
     SPEC.md has him continue the shared sentence. If this is outside the grammar, NOTES.md has him
     say that he lost the thread. README.md's limits on possessives don't mention it.
   - Seen: across reads "I keep the stars' in a language of rooms", and the status says that Pluto
     and across "could end". There's no note. None of seeds 1 to 100 gave the possessive its noun.
   - Likewise, "the stars' light" is said to need an object, with no note. "I count the moons'
     shadows" is a whole sentence, but he loses it at "shadows" and says that it needs a verb.
2. **Charon puts "asleep", "afraid" and "alive" before a noun.**
   - Input: "you are asleep" and "I am", with seed 1.
   - Right: a line that's English. These built-in words can't stand before a noun, so the fault is
     one of grammar, and not the nonsense that README.md allows for.
   - Seen: "like an asleep room, I am", in his column and across. 86 of seeds 1 to 100 give such a
     line.
   - Likewise, "I am afraid" and "I have" give "an afraid absence and grieve" (71 of 100 are like
     it), and "I am alive" and "who are you?" give "I am the alive one." (75 of 100). It's rare when
     the next rows are others: 1 of 100 for "I am afraid", "I wait", "I sing" and "I fall".
3. **After "a hundred" or "a thousand", Charon gives a noun that isn't plural.**
   - Input: "I count a thousand" with seed 14, or "I keep a hundred" with seed 1.
   - Right: a plural, as in "a thousand circling words", since his phrase has to fit across.
   - Seen: across reads "I count a thousand silence and the", and "I keep a hundred borrowed bread
     and the". With the first input, 15 of seeds 1 to 20 give a noun that isn't plural.

### For the owner to decide
README.md and NOTES.md allow these, but each could hurt a poet.
- **Should opening a file overwrite a line that you wrote for Charon?** The row "I wait | and I gleam
  like quartz" is good English, but he guesses that "quartz" is a countable noun, replaces the line
  and saves at once. It survives only as a quotation on the screen, and `/undo` can't bring it back.
  If it's locked, as in "I wait | and I thrum [locked]", the file won't open. He never asks about
  the word.
- **Should he say when he takes a line for an answer?** Paste "I keep a samovar", "a" and "cold
  stone". The row "a" never reaches the poem, "samovar" is learned as an adjective, and nothing says
  so. "a name" goes the same way.
- **Should finishing check that the file is still there?** Type "I wait" into a file, remove the
  file, and finish. The poem is printed, but there's no file and no warning, and the exit code is 0.
  He only looks when there's a change to save.
- **Should a save keep what he doesn't understand?** A note of yours such as "#charon: mend row 2",
  and blank lines between stanzas, are gone after the next save, without a word.
- **Should a poem with no file outlive a hang-up?** The signal that a closed terminal sends ends the
  program, and the poem is neither printed nor saved.
- **Whole sentences that are said to need a verb.** "the moon's cold" is one, and "the moon rent"
  with "rent" taught as a verb is another. So is "I lower the lamp", which no page names: he takes
  "lower" for a form of "low", and doesn't ask. He does say that he lost that one.

### What I tried, and found right
- 600 random sittings of 25 commands with a file, against a model of `/undo` and the locks. Each
  file reopened just as it was left. Each was then edited at random three times, and opened twice.
- 1,500 poems reopened with their memos removed, a file cut short at every byte, and 500 sittings
  of odd Unicode words.
- A file that was changed, replaced or used by a second sitting while it was open, one reached
  through a link, a save that's too large for the system's limit, and the program fed its own file.
- Ctrl-C and Ctrl-D at a terminal during a question, and Ctrl-C through a pipe.
- 553 rows of prose, which took 52 s to paste and 17 s to open as rows with no bar, and a line of
  100,000 words, which took 6 s.

## 2027-01-09, second review, of commit d87f420
I looked where the review above didn't, and found five more bugs, all in how Charon follows or
writes English. I found no panic and no lost data. The code hasn't changed, so the three bugs above
still stand. Inputs are typed in the same way, and counts are of seeds 1 to 100.

### Bugs, worst first
1. **After a line that ends in a noun and "that", Charon puts a bare adjective where the clause goes.**
   - Input: "I love the moon that" and "turns for me", with seed 1.
   - Right: after row 1, Pluto needs a verb or a clause, as he's said to after "this is the door
     which". Charon's line should go on with that clause or leave room for it, since SPEC.md has it
     fit across. This is an ordinary place to break a line, and no page names it as a limit.
   - Seen: all three readings are said to need a noun, and Charon's whole line is "gentle". Across
     reads "I love the moon that gentle / turns for me turned to gravity, I face you", which is said
     to be able to end. There's no note. All 100 are like it.
   - Likewise, "this is the door that" alone finishes as "this is the door that empty", with no
     closing row (100 of 100). If "opens at night" follows, he rewrites row 1, but to "this is the
     door that we began as one room / opens at night" or the like, and doesn't say that the rows
     don't join.
2. **A subject and its verb don't agree after "there is", in a question, or after "or".**
   - Input: "there is no" with seed 4, or "there are no" with seed 2.
   - Right: a singular after "is" and a plural after "are". It's Charon who supplies the noun, and
     his phrase has to fit across.
   - Seen: "there is no burning echoes in the dark" (41 of 100 are like it), and "there are no
     gathering patience in the cold" (58 of 100). Across is said to be able to end.
   - Likewise, "why does the" with seed 1 finishes as "why does the nameless and gentle / deep bones
     ripen". All 100 give "does" a plural.
   - Likewise, "the moon or the sun" with seed 4 finishes as "the moon or the sun beneath all this
     ash / shine with me", where "shines" is right (76 of 100).
3. **"What's" is read as a possessive, which it never is.**
   - Input: "I keep what's left", or "I know what's true", with seed 1.
   - Right: Pluto could end, as he's said to after "I keep what is left". README.md's limit is for a
     noun's "'s" that reads through to another noun, and neither holds here.
   - Seen: "Pluto needs a noun", with no note (100 of 100).
   - Charon then supplies that noun. "what's lost" with seed 3 finishes as "what's lost distant and
     faraway / lost maps wander". "where's the moon" and "how's the weather" are said to need a verb,
     though he does say that he lost those.
4. **A regular past in "-eed" is taken for a present, and Charon uses it as one.**
   - Input: "the king decreed", "v" and "I can", with seed 3.
   - Right: row 1 is a whole sentence, and "decreed" never follows "can". README.md says that a
     taught verb's form goes by its ending, and warns only of irregular pasts.
   - Seen: row 1 is said to need a verb, with no note, and across ends "I can once / decreed with
     me" (62 of 100 are like it).
5. **Charon echoes a comparative in a phrase that can't take one.**
   - Input: "the sky is darker" and "it is", with seed 39.
   - Right: "dark as a star" or "darker than a star".
   - Seen: "I am / darker as a star and rise", in his column and across (4 of 100).

Bug 3 of the first review also follows "a few": "I keep a few" with seed 1 gives "I keep a few
borrowed bread".

### For the owner to decide
- **Should `/word` add to what you taught, or replace it?** README.md and `/help` say "another way to
  read a word". Teach "harbinger" as a noun, and then type `/word harbinger` and "v". He says
  "Noted", and the noun is gone from his memo, though a built-in word would have kept both. Replacing
  lets you mend a bad guess, but no page says that it happens.
- **Should he say when he can't finish the poem?** "I keep a little" finishes as "I keep a little
  distant and empty". NOTES.md allows for no closing row, but nothing at the end says that he tried.
- **Should opening take a heading or a memo for your verse?** Join two poems with `cat`, and the
  second "# Poem for Two Moons" becomes a row of Pluto's, is answered and is saved. Wrap a file with
  `fold -s -w 72`, and the memos become rows, and their hashes are learned as words.
- **Should a mistyped lock be pointed out?** "[Locked]" at the end of a row is read as a word of
  Charon's. If it fits, it's shown just where a lock would be, but the row isn't locked.
- **Whole sentences that are said to need a noun.** "I grow old" and "I feel sad" both are, for
  every seed and with no note. He reads them as the start of "I grow old roses" and the like.

### What I tried, and found right
- 600 sittings of random words, punctuation and rows with no word, with revisions and locks.
- 400 poems with rows inserted into the file, or with only their locked lines left. No new row cost
  a line that fits, and no such file was refused.
- 700 revisions and `/again`s in poems of 14 or so rows. None rewrote more than one other row.
- 2,500 short poems, looking for an opening of Charon's that's counted as a whole sentence.
- Poems of up to 200 rows, revised at the top, shuffled and reopened. No such step took 2 s.
- A file's mode, a dangling link, a missing folder, a name of 250 bytes, `/save` to a device, output
  appended to the poem's own file, and a full or closed output.
- At a terminal: Ctrl-D straight after a paste, while he's busy and in mid-line, and Ctrl-C just
  after Enter.
