# Poem for Two Moons

A partner for writing contrapuntal poems. You write Pluto's column, a short line at a time, and
Charon answers beside it with a phrase that continues both his own sentence and the one that runs
straight across. When you finish, the poem prints in columns, and then all three ways.

    stet build
    tmp/main moons.poem

To see one without typing:

    printf '%s\n' 'I keep a heart of ice' 'at the edge of the light' \
      'the sun is a small coin' 'I turn my face to you' | tmp/main --seed 1

```
I keep a heart of ice       beyond the last window
at the edge of the light    I am the bright one
the sun is a small coin     which is another word for ash
I turn my face to you       in the long shadow of your gravity
```

After each row, you're told what each of the three sentences still needs. If you use a word that
Charon doesn't know, he asks what kind it is, and one letter answers him.

| Type | To |
|-|-|
| `/revise ROW LINE` | rewrite one of your lines |
| `/again [ROW]` | ask Charon for another line |
| `/undo` | take back the latest new row, revision or `/again` |
| `/lock [ROW]`, `/unlock [ROW]` | keep Charon's line whatever else changes, or let it go |
| `/word WORD` | tell him another way to read a word |
| `/save FILE` | save the poem to a new file, and keep it there from then on |
| `/show`, `/help` | see the poem so far, or these commands |
| `/done`, Ctrl-D or Ctrl-C | finish |

After Ctrl-C, Charon first answers any lines that you've already entered, up to 64 KB of them. A
second Ctrl-C stops the program at once without printing the poem, and a crash doesn't print it
either.

Without `--seed`, his answers differ on each run.

## Taking a step back
A step is a new row, a revision or an `/again` that Charon accepted. `/undo` takes back the latest
one. Both columns get back the words that they had, including any other line that he rewrote in that
step, and a new row is removed. Each further `/undo` takes back the step before, as far as the start
of this sitting. There's no redo.

Nothing else is a step, so your locks stay as they are, he still knows every word that he learned,
and what he changed on opening a file stays changed. If `/undo` would change or remove a line that
you've since locked, nothing changes, and he tells you which row to unlock.

## Keeping a poem in a file
Name a file when you start, or with `/save`, which refuses one that exists. If you name none, nothing
is written. Every change is saved before you're shown it, including the words that Charon learns.
His closing row is never saved, so you can carry on the next time that you open the file.

If he can't save, or something else has changed the file, he leaves it alone and tells you after each
change. `/save` to another name rescues the poem. The exit code is 1 if a change is still unsaved at
the end. Edit between sittings, since an edit made in the very instant that he saves can be lost.

The file is plain UTF-8:

```
# Poem for Two Moons
I keep a heart of ice | beyond the last door [locked]
at the edge of the light | I am the bright one
I wait |
the snow falls

#charon: This is how I read the words. You never have to touch it.
#charon: {"word":["samovar",[{"noun":"singular"}]]}
```

- After the heading, each row is your words, a bar, his words, and `[locked]` if it is. Either side
  may be empty for a silence. Spaces around the bar, blank lines, Windows line endings and a byte
  order mark don't matter.
- A row divides at its **last** bar, so your words can have bars, or anything else, just as they are.
- A row with no bar gets an answer. If your words have a bar of their own, end the row with another,
  and use `/again`.
- A line with no bar that begins with `#charon:` is a memo of his, and rows may go above or below
  those. The memos hold the words that he has learned, and the senses in which he read each line. If
  one is missing or damaged, he reads those words afresh.

You may change, add, remove or reorder rows, in both columns. On opening, he takes your column as
written, guesses at unknown words, and tells you of lost sentences and broken joins. He keeps every
line in his column if they all fit. Otherwise he rewrites unlocked ones as needed, and quotes each
line that he drops. What he changed is saved, and if he changed nothing, the file isn't written.

Within a line that you write for him, a noun may describe the next, as in "behind the kitchen door".
But his grammar is small, so **he may drop other good English of yours**. Locking the line prevents
that. If he can't make it fit, he then refuses the file and leaves it as it is.

He refuses a file that he can't read, whose first line is wrong, that isn't UTF-8, that has control
characters, or that has a locked line which he can't make fit. He says why, leaves the file alone
and exits with 1.

## Questions about words
Enter accepts Charon's guess, and `/cancel` leaves the line out. If you type anything else that
isn't an answer, or the input ends, the question gives way, so you can paste a whole poem. He takes
his guess for each unknown word of the waiting line, tells you what it was, and writes the line.
Then he carries out what you typed. A question that `/word` asked gives way too, but teaches nothing.

There are two limits:
- A line that's a valid answer, such as "a name", is always an answer, even if you meant it as verse.
- A taught verb's form goes by its ending, so an irregular past that he doesn't know is taken for a
  present.

## Openings and main clauses
A sentence may open with a phrase or a clause that can't stand alone, such as "while I count your
distances". None of Charon's words in that opening counts as part of the main clause, down his
column or across. If he supplies the main clause, it begins at the start of one of his lines, or
after a comma. Until it comes, you're told that the reading "needs a clause".

The rule's limit is that it goes by where words stand, and not by what they mean. Whatever can be
read as a main clause from the start of his line, or from a comma, counts as one. So "while I count
/ your distances shine" is a whole sentence, and so is "all night will hold us". Your own lines
need no comma, as in "when the snow falls I wait", and he may carry on a main clause that you began
that way. Without a comma he has to guess, and may take the last words of "when I close my eyes" for
a subject.

Your comma settles it. If your words up to it can be read as a whole opening, they are one, down your
column and across, and the main clause is still to come. But a phrase that begins with a preposition,
and then your subject and its verb, are a sentence, as in "In the morning I wake,". The limit is that
this too goes by where words stand, so "in the song I sing," is a sentence as well. Write "in the
song that I sing," if you mean an opening.

## A line that ends in "that"
If your line ends in a noun and "that", as "I love the moon that" does, the status and Charon's
answer take it as they take "which". So they do after a word such as "something". The limit is that
this holds even if you meant "that night", or "I give the moon that" as a whole sentence. Your next
line may still go on in any sense of the word.

## Possessives and contractions
Your "'s" after a noun can mean "is" or "has", as in "the moon's a stone" or "the moon's gone". The
limit is that wherever a possessive reads through to a noun, it stays a possessive. That's right for
"the moon's face" and "the moon's light", but "the moon's cold" and "the moon's gone dark" then need
a verb too, so spell those out. Charon writes no such contractions himself.

An apostrophe after a plural's final "s", straight or curly, makes a possessive, as in "the stars'
light". It doesn't if it closes a quotation, as in "you said 'the stars'". The limit is that the
quotation has to open in the same line. If it opened in a row above, or you mean "the light is the
stars'", you're told that a noun is needed, though you can carry on without one.

## What's proved, checked and tested
**Proved,** of each command:
- A command is read as the row that it names, and every row can be named.
- Writing or revising a row puts just your words there, or leaves the poem as it was. No other line
  of yours changes. The only other command that changes a line of yours is `/undo`.
- No command alters a locked line, and only `/lock` and `/unlock` change a lock.
- A change that Charon refuses leaves the poem as it was.
- When you change a row by writing, revising or asking again, you're shown it. If Charon's words
  changed in any other row, you're shown that too, and told that he rewrote it.
- Each new row, revision or `/again` that he accepts is a step, and nothing else is.
- `/undo` gives back both columns exactly as they were before the latest step that's left, with each
  word in the sense that it had. If no step is left, or a locked line would change or go, it changes
  nothing.
- `/undo` forgets no word, and shows you each remaining row in which it changed Charon's words.
- When he asks about a word, whatever you type that isn't an answer or `/cancel` is read next as
  ordinary input. Only `/cancel` makes a question leave your line out.
- Finishing changes no line, and adds none of yours. It prints each voice alone and then the across
  reading, each row of which is exactly Pluto's words and then Charon's.

**Proved,** of the file:
- While he's keeping the poem in a file, every command that changes a row or a lock tries to save
  it, and tells you if that fails. That you're never shown a change *before* that try is only tested.
- A changed poem counts as saved only once it has been written without a failure.
- He changes files in just two ways: by making one whose name is free, or by replacing one that
  still holds what he expects.
- When he fits his column to the rows that he has read from a file, he changes no word of yours and
  no lock.

**What those proofs leave out.** These are only tested:
- That Charon ever accepts a line, that nothing touches the poem or its steps between commands, and
  that the program doesn't crash.
- How a line is split into words, which lines are answers, and how a row or a note is worded.
- That he goes on saving to the file that you named, expects the right contents there, and reads and
  writes its rows correctly.
- That he's right to count the poem as saved just after `/save`, or after opening it unchanged.

**Checked on every change and every opening,** and it's proved that no poem gets past either check:
- Every line of Charon's fits his grammar, both down his column and across, with the right "a" or
  "an". It's proved that a line passes only if the grammar allows each of its words in turn, without
  the liberties that it allows you. The grammar itself isn't proved, nor its rules of agreement, nor
  which words take "an", nor how he reads your words. So a line can pass and still be bad English.
- The words that are printed for him are the ones that were checked, and he uses a built-in word
  only in a built-in sense, which for a noun includes describing another.

On opening, it's also checked that he has left every locked line alone. If a line that he chose ever
failed one of these checks, the program would stop there, without printing the poem.

**Also only tested:**
- That the grammar is good English, how it follows your own words, numbers, apostrophes and "that",
  and the rules about openings and your comma.
- That his subjects and verbs agree, that he gives "a hundred" a plural, and that he puts no word
  such as "asleep" before a noun.
- That your next line reads on from Charon's, including after his "a" or "an", or else that he
  rewrites his line or tells you.
- That Charon finds a line, echoes your images but no numeral or superlative, and closes the poem,
  and that he refuses a revision only for a locked line.
- That he uses a word that you taught, or one such as "colder", in the sense that you did.
- That over a whole sitting, each line of your verse reaches Pluto's column once and in order, and
  that Ctrl-C and the end of the input finish the poem as `/done` does.
- Reading your input: that a mistaken command changes nothing, telling words from punctuation, which
  words Charon asks about and what he guesses, and refusing control characters.
- The file's form, that any verse survives in it, which files are refused, and that one that you
  haven't edited opens with the same words, locks and status.
- That on opening he keeps lines that fit, rewrites only as needed and quotes what he drops.
- That words are saved as they're learned, that the closing row isn't, the exit codes, and that the
  file stays whole through a kill, a power cut, a failing disk or a second sitting.
- That `/undo` says what it took back or why it can't, and shows the revised row and the status that
  you had.
- The layout in two columns, the status, and the other notes.

The grammar is a small one and knows nothing of meaning, so a line can fit and still be nonsense.
That's what `/again` is for.

## Finding your way around src/
- `grammar`, `cues`, `reading` and `threads` follow the three unfinished sentences. `fitting` says
  what it means to fit them, for the proofs alone.
- `images`, `phrases` and `partner` propose lines for a row, and `duet` chooses among them.
- `poem` holds the rules, and accepts or refuses each change. `history` keeps the steps for `/undo`.
- `manuscript` and `memo` are the file's form, and `poem_file` reads and writes it. `reopening` takes
  up its poem, and `mending` makes that fit.
- `session`, `command`, `lesson`, `talk`, `report` and `layout` are the conversation.
- The `.txt` files are Charon's words and phrases. Add to them, and build again.
