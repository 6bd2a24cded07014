# Notes

## Open questions
None.

## Rules that always hold
1. Reading across gives exactly my words and then Charon's, row by row.
2. Every line of Charon's fits the grammar, both down his column and across, as it's printed.
3. A line that I've locked never changes until I unlock it.
4. Charon never changes a word of mine.
5. A change that's refused leaves my poem as it was.
6. Charon never counts an opening of his as a whole sentence.
7. No line of Charon's changes without my being shown it.
8. Every line of verse that I type reaches Pluto's column, once and in order, unless I cancel it or
   I'm told that it's refused. It stays there until I revise it or take it back.
9. `/done`, the end of the input and one Ctrl-C each print the poem all three ways, with every line
   that I last saw unchanged.
10. A file that I haven't edited opens just as I left it, with the same words, locks and status.
11. However the program stops, the file holds a whole poem, with every change that I was shown and
    not told was unsaved.
12. A poem from a file keeps every rule of a typed one.
13. An `/undo` that's carried out gives back exactly the words and the status that I had before that
    step. Charon never writes a fresh line in place of an old one, and never forgets a word.

## Other rules
These are the ones that neither SPEC.md nor README.md gives.

### Typing and finishing
- Blank lines are skipped, and a run of spaces becomes one. A line with control characters, or that
  isn't UTF-8, is refused, and a question gives way to it as to any other.
- A word's explanation, or Charon's guess at it, is kept even if its line is then left out. It
  applies to lines written, revised or edited after it.
- Charon's closing row is one that finishes both his sentence and the shared one. Pluto's sentence
  is left as it is.
- After one Ctrl-C the exit code is what it would be after `/done`. A line that hasn't been entered
  yet is dropped.

### Answers, revisions and locks
- If no phrase fits both readings, Charon is silent in that row.
- A revised row gets a new answer if it's unlocked and one is found. Charon's other lines change
  only to keep the readings grammatical, or to make way for that answer. A revision that he accepts
  is a step even if it changed no word.
- If the poet's new line doesn't read on from Charon's, or leaves him no answer, he rewrites his
  line just above, unless it's locked, and says so. If the rows still don't join, the poet's line
  stands, with a note. So does a revision that doesn't read on from a locked line above.
- A lock refuses a revision that would leave its line ungrammatical, as it does an `/undo` that
  would change or remove that line. The message names the row to unlock, and a refused step stays
  the next one to be taken back.

### Lost sentences and broken joins
- A line of the poet's that's outside the grammar is kept as written. Charon says where he lost the
  thread, and picks the sentence up from that word. The poet's full stop ends a sentence even if
  it's unfinished, with no note.
- If a change or an `/undo` loses Pluto's sentence or breaks a join in any other row, the poet is
  told once, with the row's number. A trouble in the changed row itself is repeated each time, and
  all of them are repeated whenever the file is opened.

### Rows, commas and openings
- The end of a row can be read as a comma, or as the end of a finished sentence, but it doesn't
  close an opening. The gap between the columns is neither, so Charon continues the shared sentence
  unless Pluto punctuates.
- The poet's colon, dash, ellipsis or parenthesis closes an opening as their comma does. None of
  them makes an opening out of:
  - a list, so "my love" in "when I close my eyes, my love," is most likely a subject;
  - a finished sentence, if the opening would be far-fetched;
  - words that carry on the sentence before them, so after "I wait / when I close my eyes," Pluto
    could end;
  - a preposition's phrase, a subject and its verb, even after an adverb, as in "alone in the dark I
    sing,". But those stay an opening if the verb still needs an object, or if they read as easily
    as one, like "before the cold rains fall,".
- Words of Charon's that read as easily as an opening as they do as a subject, such as "all night",
  are an opening once his line ends. So is the noun that he gives to Pluto's "while I count your".
  An image of his with no verb can stand alone, but can't be the main clause after an opening.
- If Charon's line would turn the rest of the poet's opening into a subject across, as in "when I
  close | in the dark / my eyes,", the rows don't join.
- During an opening, the status for Charon and across is "needs a clause", even in mid-phrase.
  Pluto's names the nearest need, such as a noun.

### Agreement and numbers
- A subject that Charon supplies agrees with a verb before it, after "there" or "here" or in a
  question. The poet's needn't. If the poet's words leave no noun that could, as in "there are a",
  he gives none, but "if there were a" gets its singular. "What is" and "who is" count as questions.
- After "or" or "nor", Charon's verb agrees with the nearer noun, and he gives no command while that
  verb is still to come. A bare noun after a subject's phrase in another number stays in the phrase,
  so it's "the moons of ice or stone shine". The poet's verb may also be plural.
- The poet's number in words may follow "the", "these", "those" or a possessive, with or without
  adjectives between, and none up to "ninety-nine" gets a question. Charon's own numbers only begin
  a phrase. A noun that he gives to "hundred", "thousand", "million", "billion", "dozen" or "few" is
  plural.

### Particular words
- Charon never puts "asleep", "awake", "afraid", "alive", "alone" or "gone" before a noun or "one",
  or gives a noun to the poet's. A line that ends in one doesn't need a noun if it reads without.
- An adjective can finish "grow", "feel", "turn", "become" or "get", and may still be given a noun.
- "Dead" can be a plural noun after "the", "no", a possessive or the like. Charon doesn't echo it
  so.
- A form of "be" can finish a clause that begins with "where" or "wherever", and "been" one that has
  "ever" or "never". A contraction can't, nor can "there is".
- The poet's "'s" can mean "is" or "has" after a name, or a word such as "nothing", as it can after
  a noun.
- An apostrophe inside a quotation is a possessive if a noun or an adjective follows it and a later
  one closes the quotation. The one in "'tis", "'til" or the like opens none.
- Charon never echoes a numeral, such as "248", or a superlative in "-est". Any word with that
  ending that he has to ask about counts as one, apart from a list of others such as "tempest".
- Charon gives a whole sentence a capital, unless that would change the word, as it would "ılık".
  After Pluto's semicolon, he gives his line neither a capital nor a full stop.

### Opening a file
- A file of nothing but blank lines is empty. In any other, the heading has to be the very first
  line. A FILE that's a pipe or a device is refused, as one that can't be read.
- In a row with no bar, "[locked]" is verse.
- Charon first reads a line that wasn't edited as he did when it was saved. If one of his no longer
  fits that way, he reads it afresh before he gives it up. In his column, a built-in word has only
  its built-in senses, whatever `/word` has added.
- He goes from the top down, and rewrites a line only if it doesn't fit after the rows above, or to
  make a locked line below it fit. For that he tries the six nearest unlocked rows. He never
  rewrites one to mend a join.
- If any answer to a row with no bar would cost a line of his that fits, he keeps the line, is
  silent in the new row and says so. `/again` then gets an answer.

### Saving
- A new poem's file isn't made until there's something to save.
- A file that was removed during the sitting counts as changed. One that's back to the bytes that
  Charon last saw doesn't.
- After a save fails, he tries again at each change and once more at the end. A `/save` that's
  refused or fails leaves the poem's file, and the exit code, as they were.
- All that follows `/save` is the file's name, spaces included. No shell reads it, so "~" is just a
  character.
