# Poem for Two Moons

This program is a partner for writing contrapuntal poems. Such a poem has two columns, and each can
be read alone, or both can be read straight across as a third poem.

You write the left column as Pluto, one short line at a time. The program answers beside it as
Charon, with a phrase that continues both his own sentence and the one that runs across. His grammar
is a small one and knows nothing of meaning, so when a line of his is nonsense, you ask for another.

## A first poem
Run `stet build` in this folder, which makes the program `tmp/main`. You'd usually start it and
type, but this command types three lines for you:

```sh
printf '%s\n' 'I keep a heart of ice' 'at the edge of the light' 'I turn my face to you' |
  tmp/main --seed 1
```

Here is all that it prints:

```text
You are Pluto. Write a short line, and Charon will answer beside it.
/done finishes the poem, and /help lists what else you can do.
  1  I keep a heart of ice  |  beyond the last window
     (Pluto could end; Charon needs a clause; across could end)
  2  at the edge of the light  |  I am the bright one
     (Pluto could end; Charon could end; across could end)
  3  I turn my face to you     |  while I count your bones
     (Pluto could end; Charon could end; across could end)

POEM FOR TWO MOONS
I keep a heart of ice       beyond the last window
at the edge of the light    I am the bright one
I turn my face to you       while I count your bones

PLUTO
I keep a heart of ice
at the edge of the light
I turn my face to you

CHARON
beyond the last window
I am the bright one
while I count your bones

ACROSS
I keep a heart of ice beyond the last window
at the edge of the light I am the bright one
I turn my face to you while I count your bones
```

Each numbered row has your line and then Charon's. Under it is the *status*, which says whether each
of the three sentences could end there, or what it still needs. When the input ends, the poem is
printed in columns, and then in its three readings. Without `--seed`, his answers differ on each
run.

## Writing a poem
Start `tmp/main`, type a line and press Enter. Whatever doesn't begin with a slash is your next
line.

| Type | To |
|-|-|
| `/revise ROW LINE` | rewrite one of your lines |
| `/again [ROW]` | ask Charon for another line |
| `/undo` | take back the latest new row, revision or `/again` |
| `/lock [ROW]`, `/unlock [ROW]` | keep Charon's line whatever else changes, or let it go |
| `/word WORD` | tell him another way to read a word |
| `/save FILE` | save the poem to a new file, and keep it there from then on |
| `/show`, `/help` | see the poem so far, or these commands |
| `/done`, Ctrl-D or Ctrl-C | finish |

Without a ROW, a command means the last row. When you write or revise a line, Charon may rewrite
unlocked lines of his own to fit, and he shows you each one. He never changes a word of yours.

### Questions about words
If you use a word that Charon doesn't know, he asks what kind it is, and one letter answers him.
Enter accepts his guess, and `/cancel` leaves the line out. `/word` asks the same question of any
word. Its answer replaces what was taught of that word before, but his built-in senses stay.

If you type something that isn't an answer, or the input ends, the question gives way, so you can
paste a whole poem. He takes his guess for each unknown word of the waiting line, tells you what it
was, and writes the line. Then he carries out what you typed. A question that `/word` asked gives
way too, but teaches nothing.

A line that's a valid answer, such as "a name", is always taken for one, even if you meant it as
verse, and he doesn't say so.

### Taking a step back
A step is a new row, a revision or an `/again` that Charon accepted. `/undo` takes back the latest
one. Both columns get back the words that they had, including any other line that he rewrote in that
step, and a new row is removed. Each further `/undo` takes back the step before, as far as the start
of this sitting. There's no redo.

Nothing else is a step, so your locks stay as they are, he still knows every word that he learned,
and what he changed when he opened a file stays changed. If `/undo` would change or remove a line
that you've since locked, nothing changes, and he tells you which row to unlock.

### Finishing
If Charon's sentence or the shared one is unfinished when you finish, he tries to add a closing row
of his own. He doesn't say when he finds none, as happens after "why does the".

After Ctrl-C, he first answers any lines that you've already entered, up to 64 KB of them. A second
Ctrl-C stops the program at once without printing the poem. A crash prints no poem either, and nor
does a hang-up, such as closing the terminal, so keep a poem that you care about in a file.

## Keeping and reopening a poem
Name a file when you start, as in `tmp/main moons.poem`. To reopen the poem, run the same command
again. Charon shows the poem and its status, and your next line is the next row. If you began
without a file, nothing is written until you type `/save FILE`, which refuses a file that exists.

Every change is saved before you're shown it, including the words that Charon learns. His closing
row is never saved, so you can carry on from where you stopped.

If he can't save, or something else has changed the file, he leaves it alone and tells you after
each change. `/save` to another name rescues the poem. The exit code is 1 if a change is still
unsaved at the end. He looks at the file only when he has something to save, so finishing doesn't
notice a file that was removed after the last change.

### Editing the file
You can edit the file yourself. Do that between sittings, since an edit made in the very instant
that he saves can be lost. It's plain UTF-8, and looks like this:

```
# Poem for Two Moons
I keep a heart of ice | beyond the last door [locked]
at the edge of the light | I am the bright one
I wait |
the snow falls

#charon: This is how I read the words. You never have to touch it.
#charon: {"word":["samovar",[{"noun":"singular"}]]}
```

- After the heading, each row is your words, a bar, his words, and `[locked]` if it is. Either side
  may be empty for a silence. Spaces around the bar, blank lines, Windows line endings and a byte
  order mark don't matter.
- A row divides at its **last** bar, so your words can have bars, or anything else, just as they
  are.
- A row with no bar gets an answer. If your words have a bar of their own, end the row with another,
  and use `/again`.
- A line with no bar that begins with `#charon:` is a memo of his, and rows may go above or below
  those. The memos hold the words that he has learned, and the senses in which he read each line. If
  one is missing or damaged, he reads those words afresh.
- A save drops your blank lines, and any `#charon:` notes of your own.
- A second heading is read as verse, and so is the rest of a memo that an editor has wrapped.
  "[Locked]", with a capital, is read as a word.

You may change, add, remove or reorder rows, in both columns. When he opens the file, he takes your
column as written, guesses at unknown words, and tells you where he loses your sentence, or where a
row doesn't follow from the one above. He keeps every line in his column if they all fit. Otherwise
he rewrites unlocked ones as needed, and quotes each line that he drops. What he changed is saved,
and if he changed nothing, the file isn't written.

His grammar is small, so **he may drop good English that you wrote for him**. Locking the line
prevents that, but if he can't make a locked line fit, he refuses the file. He also refuses one that
he can't read, whose first line is wrong, that isn't UTF-8, or that has control characters. He says
why, leaves the file alone and exits with 1.

## The finer points of his English
You don't need these to write a poem, but they may explain a status or an answer that surprises you.
NOTES.md has the smaller rules.

### Openings and main clauses
A sentence may begin with an *opening*, which is a phrase or a clause that can't stand alone, such
as "while I count your distances". None of Charon's words in that opening counts as part of the main
clause, down his column or across. If he supplies the main clause, it begins at the start of one of
his lines, or after a comma. Until it comes, you're told that the reading "needs a clause".

He goes by where words stand, and not by what they mean. Whatever can be read as a main clause from
the start of his line, or from a comma, counts as one. So "while I count / your distances shine" is
a whole sentence, and so is "all night will hold us". Your own lines need no comma, as in "when the
snow falls I wait", and he may carry on a main clause that you began that way. Without a comma he
has to guess, and may take the last words of "when I close my eyes" for a subject.

Your comma settles it. If your words up to it can be read as a whole opening, they are one, down
your column and across, and the main clause is still to come. But a phrase that begins with a
preposition, and then your subject and its verb, are a sentence, as in "In the morning I wake,".
This too goes by where words stand, so "in the song I sing," is a sentence as well. Write "in the
song that I sing," if you mean an opening.

### A line that ends in "that"
If your line ends in a noun and "that", as "I love the moon that" does, the status and Charon's
answer take it as they take "which". So they do after a word such as "something". This holds even if
you meant "that night", or "I give the moon that" as a whole sentence. Your next line may still go
on in any sense of the word.

### Possessives and contractions
Your "'s" after a noun can mean "is" or "has", as in "the moon's a stone" or "the moon's gone". But
wherever a possessive reads through to a noun, it stays a possessive. That's right for "the moon's
face" and "the moon's light", but "the moon's cold" and "the moon's gone dark" then need a verb too,
so spell those out. Spell out "what's", "where's" and "how's" too, since they're read as
possessives. Charon writes no such contractions himself.

An apostrophe after a plural's final "s", straight or curly, makes a possessive, as in "the stars'
light". It doesn't if it closes a quotation that opened in the same line, as in "you said 'the
stars'". If the quotation opened in a row above, or you mean "the light is the stars'", you're told
that a noun is needed, though you can carry on without one.

### The forms of words
- A taught verb's form goes by its ending. So an irregular past that he doesn't know is taken for a
  present, and so is a past in "-eed", such as "decreed".
- He reads "lower" as a form of "low", and doesn't ask about it.
- He may echo a comparative badly, as in "darker as a star".
- Within a line that you write for him in the file, a noun may describe the next, as in "behind the
  kitchen door".

## What's proved, and what's only tested
What's proved holds for every input, and `stet prove --thorough` proves it again. What's tested has
been tried on examples and on generated sittings, by `stet test --thorough --scripts`.

### Proved
These things are proved of each command:
- A command is read as the row that it names, and every row can be named.
- Writing or revising a row puts just your words there, or leaves the poem as it was. No other line
  of yours changes. The only other command that changes a line of yours is `/undo`.
- No command alters a locked line, and only `/lock` and `/unlock` change a lock.
- A change that Charon refuses leaves the poem as it was.
- When you change a row by writing, revising or asking again, you're shown it. If Charon's words
  changed in any other row, you're shown that too, and told that he rewrote it.
- Each new row, revision or `/again` that he accepts is a step, and nothing else is.
- `/undo` gives back both columns exactly as they were before the latest step that's left, with each
  word in the sense that it had. If no step is left, or a locked line would change or go, it changes
  nothing.
- `/undo` forgets no word, and shows you each remaining row in which it changed Charon's words.
- When he asks about a word, whatever you type that isn't an answer or `/cancel` is read next as
  ordinary input. Only `/cancel` makes a question leave your line out.
- Finishing changes no line, and adds none of yours. It prints each voice alone and then the across
  reading, each row of which is exactly Pluto's words and then Charon's.

These things are proved of the file:
- While he's keeping the poem in a file, every command that changes a row or a lock tries to save
  it, and tells you if that fails.
- A changed poem counts as saved only once it has been written without a failure.
- He changes files in just two ways: by making one whose name is free, or by replacing one that
  still holds what he expects.
- When he fits his column to the rows that he has read from a file, he changes no word of yours and
  no lock.

### Checked as it runs
Two rules are checked whenever the poem's words change or a file is opened, and it's proved that no
poem gets past either check:
- Every line of Charon's fits his grammar, both down his column and across, with the right "a" or
  "an". It's proved that a line passes only if the grammar allows each of its words in turn, without
  the liberties that it allows you. The grammar itself isn't proved, nor its rules of agreement, nor
  which words take "an", nor how he reads your words. So a line can pass and still be bad English.
- The words that are printed for him are the ones that were checked, and he uses a built-in word
  only in a built-in sense, which for a noun includes describing another.

When a file is opened, it's also checked that he has left every locked line alone. If a line that he
chose ever failed one of these checks, the program would stop there, without printing the poem.

### Only tested
The proofs leave out everything else. In a sitting, these things are only tested:
- Charon accepts your lines and finds answers, and the program doesn't crash. He refuses a revision
  only for a locked line, and closes the poem.
- Nothing touches the poem or its steps between commands, so over a whole sitting each line of your
  verse reaches Pluto's column once and in order.
- A mistaken command changes nothing, and control characters are refused. Ctrl-C and the end of the
  input finish the poem as `/done` does.
- He divides a line into words and punctuation rightly. He asks about the right words, tells answers
  from verse, and guesses by a word's ending.
- `/undo` says what it took back or why it can't, and shows the revised row and the status that you
  had.
- The rows, the two columns, the status and the other notes are set out and worded as they should
  be.

Of his English, these things are only tested:
- The grammar is good English, and follows your own words, numbers, apostrophes, openings, commas
  and "that".
- His subjects and verbs agree, he gives "a hundred" a plural, and he puts no word such as "asleep"
  before a noun.
- Your next line reads on from his, including after his "a" or "an", or else he rewrites his line or
  tells you.
- He echoes your images, but no numeral or superlative. He uses a word that you taught, or one such
  as "colder", in the sense that you did.

Of the file, these things are only tested:
- You're never shown a change before he has tried to save it. Words are saved as they're learned,
  and the closing row isn't saved.
- He goes on saving to the file that you named, and expects the right contents there. He's right to
  count the poem as saved just after `/save`, or after opening it unchanged.
- He reads and writes its rows correctly, and any verse survives in it. A file that you haven't
  edited opens with the same words, locks and status.
- When he opens it, he keeps lines that fit, rewrites only as needed and quotes what he drops. He
  refuses the right files, and the exit codes are right.
- The file stays whole through a kill, a power cut, a failing disk or a second sitting.

## Finding your way around src/
- `main` starts a `session`, which is one sitting. `talk` reads what you type, `command` makes sense
  of it, and `lesson` is the question about a word. `report` words what you're told, and `layout`
  sets out the poem.
- `poem` holds the rules, and accepts or refuses each change. `history` keeps the steps for `/undo`.
- `line` divides a line into words. `lexicon` looks them up, with `small_words`, `numbers` and
  `spelling`, and `words` has the senses that they can have.
- `grammar` has the moves that a word can make in a sentence, and `cues` has what a sentence
  remembers of earlier words.
- `reading` follows one unfinished sentence. Its parts, in reading/, are for Charon's words, the
  poet's, the end of a line, openings and commas, and "'s". `threads` follows all three readings
  together, and `fitting` says what it means to fit them, for the proofs alone.
- `images`, `phrases` and `partner` propose lines for a row. `duet` chooses among them as you write,
  and `mending` does when a file is opened. `searching` has what those two share.
- `manuscript` and `memo` are the file's form, `poem_file` reads and writes it, and `reopening`
  takes up its poem.
- The `.txt` files are Charon's words and phrases. Add to them, and build again.

A module's tests are in the `.tests` file beside it, and samples.tests builds their lines and poems.
The tests in sittings/ run the whole program on a simulated machine, with the helpers in main.tests.
The scripts in test/, beside src/, run the built program.
