# Reviews

## 2027-01-09, of commit 2d7f998
I found three bugs, all in Charon's English. I found none in `/undo`, the locks or the file, and no
panic. Inputs below are typed a line at a time into `tmp/main --seed N`.

### Bugs, worst first
1. **A plural possessive is read as a plain plural, often with no note.**
   - Input: "I keep the stars'" (or "stars’"), with seed 1.
   - Right: Pluto needs a noun, and Charon's line goes on towards one, as after "I keep the star's".
     SPEC.md has him continue the shared sentence. If this is outside the grammar, NOTES.md has him
     say that he lost the thread. README.md's limits on possessives don't mention it.
   - Seen: across reads "I keep the stars' in a language of rooms", and the status says that Pluto
     and across "could end". There's no note. None of seeds 1 to 100 gave the possessive its noun.
   - Likewise, "the stars' light" is said to need an object, with no note. "I count the moons'
     shadows" is a whole sentence, but he loses it at "shadows" and says that it needs a verb.
2. **Charon puts "asleep", "afraid" and "alive" before a noun.**
   - Input: "you are asleep" and "I am", with seed 1.
   - Right: a line that's English. These built-in words can't stand before a noun, so the fault is
     one of grammar, and not the nonsense that README.md allows for.
   - Seen: "like an asleep room, I am", in his column and across. 86 of seeds 1 to 100 give such a
     line.
   - Likewise, "I am afraid" and "I have" give "an afraid absence and grieve" (71 of 100 are like
     it), and "I am alive" and "who are you?" give "I am the alive one." (75 of 100). It's rare when
     the next rows are others: 1 of 100 for "I am afraid", "I wait", "I sing" and "I fall".
3. **After "a hundred" or "a thousand", Charon gives a noun that isn't plural.**
   - Input: "I count a thousand" with seed 14, or "I keep a hundred" with seed 1.
   - Right: a plural, as in "a thousand circling words", since his phrase has to fit across.
   - Seen: across reads "I count a thousand silence and the", and "I keep a hundred borrowed bread
     and the". With the first input, 15 of seeds 1 to 20 give a noun that isn't plural.

### For the owner to decide
README.md and NOTES.md allow these, but each could hurt a poet.
- **Should opening a file overwrite a line that you wrote for Charon?** The row "I wait | and I gleam
  like quartz" is good English, but he guesses that "quartz" is a countable noun, replaces the line
  and saves at once. It survives only as a quotation on the screen, and `/undo` can't bring it back.
  If it's locked, as in "I wait | and I thrum [locked]", the file won't open. He never asks about
  the word.
- **Should he say when he takes a line for an answer?** Paste "I keep a samovar", "a" and "cold
  stone". The row "a" never reaches the poem, "samovar" is learned as an adjective, and nothing says
  so. "a name" goes the same way.
- **Should finishing check that the file is still there?** Type "I wait" into a file, remove the
  file, and finish. The poem is printed, but there's no file and no warning, and the exit code is 0.
  He only looks when there's a change to save.
- **Should a save keep what he doesn't understand?** A note of yours such as "#charon: mend row 2",
  and blank lines between stanzas, are gone after the next save, without a word.
- **Should a poem with no file outlive a hang-up?** The signal that a closed terminal sends ends the
  program, and the poem is neither printed nor saved.
- **Whole sentences that are said to need a verb.** "the moon's cold" is one, and "the moon rent"
  with "rent" taught as a verb is another. So is "I lower the lamp", which no page names: he takes
  "lower" for a form of "low", and doesn't ask. He does say that he lost that one.

### What I tried, and found right
- 600 random sittings of 25 commands with a file, against a model of `/undo` and the locks. Each
  file reopened just as it was left. Each was then edited at random three times, and opened twice.
- 1,500 poems reopened with their memos removed, a file cut short at every byte, and 500 sittings
  of odd Unicode words.
- A file that was changed, replaced or used by a second sitting while it was open, one reached
  through a link, a save that's too large for the system's limit, and the program fed its own file.
- Ctrl-C and Ctrl-D at a terminal during a question, and Ctrl-C through a pipe.
- 553 rows of prose, which took 52 s to paste and 17 s to open as rows with no bar, and a line of
  100,000 words, which took 6 s.
