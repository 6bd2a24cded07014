# Notes

## Open questions
- **What if a revision leaves a locked line ungrammatical?** The spec says both that locked lines
  stay and that every phrase fits. The revision is refused, and the message names the row to unlock.
- **What if no phrase fits both readings?** Charon is silent in that row.
- **What if the poet's own line is outside the grammar?** It's kept as written. The program says
  where it lost the thread, and picks the sentence up from that word.

## Rules that always hold
1. Reading across gives exactly my words and then Charon's, row by row.
2. Every line of Charon's fits the grammar, both down his column and across.
3. A line that I've locked never changes until I unlock it.
4. Charon never changes a word of mine.
5. A change that's refused leaves my poem as it was.
