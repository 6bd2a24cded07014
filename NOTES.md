# Notes

## Open questions
- **What if a revision leaves a locked line ungrammatical?** The spec says both that locked lines
  stay and that every phrase fits. The revision is refused, and the message names the row to unlock.
- **What if no phrase fits both readings?** Charon is silent in that row.
- **What if the poet's own line is outside the grammar?** It's kept as written. The program says
  where it lost the thread, and picks the sentence up from that word.
- **May Charon change a line when nothing was revised?** He can't know the poet's next line, so yes:
  if it doesn't read on from his, or leaves him no answer, he rewrites his line just above, unless
  it's locked, and says so. If the rows still don't join, the poet is told.

## Rules that always hold
1. Reading across gives exactly my words and then Charon's, row by row.
2. Every line of Charon's fits the grammar, both down his column and across.
3. A line that I've locked never changes until I unlock it.
4. Charon never changes a word of mine.
5. A change that's refused leaves my poem as it was.

## Other rules
- The end of a row can be read as a comma, or as the end of a finished sentence. The gap between
  the columns can't, so Charon continues the shared sentence unless Pluto punctuates.
- A revised row gets a new answer if it's unlocked and one is found. Charon's other lines change
  only to keep the readings grammatical, or to make way for that answer.
- If Charon's sentence or the shared one is unfinished at the end, he adds one row of his own,
  provided that he finds a phrase that finishes both. Pluto's sentence is left as it is.
- A word's explanation lasts for the sitting, and applies to lines written or revised after it.
  A line is left out if its question is canceled or the input ends there.
- Blank lines are skipped, and a run of spaces becomes one. A line with control characters, or that
  isn't UTF-8, is refused. A line that begins with a slash is always a command.
