# Poem for Two Moons

A partner for writing contrapuntal poems. You write Pluto's column, a short line at a time, and
Charon answers beside it with a phrase that continues both his own sentence and the one that runs
straight across. When you finish, the poem prints in columns, and then all three ways.

    stet build
    tmp/main

To see one without typing:

    printf '%s\n' 'I keep a heart of ice' 'at the edge of the light' \
      'the sun is a small coin' 'I turn my face to you' | tmp/main --seed 1

```
I keep a heart of ice       beyond the last window
at the edge of the light    I am the bright one
the sun is a small coin     which is another word for ash
I turn my face to you       in the long shadow of your gravity
```

After each row, you're told what each of the three sentences still needs. If you use a word that
Charon doesn't know, he asks what kind it is, and one letter answers him.

| Type | To |
|-|-|
| `/revise ROW LINE` | rewrite one of your lines |
| `/again [ROW]` | ask Charon for another line |
| `/lock [ROW]`, `/unlock [ROW]` | keep Charon's line whatever else changes, or let it go |
| `/word WORD` | tell him another way to read a word |
| `/show`, `/help` | see the poem so far, or these commands |
| `/done`, or Ctrl-D | finish |

Nothing is saved, so copy what you want to keep. Without `--seed`, his answers differ on each run.

## Openings and main clauses
A sentence may open with a phrase or a clause that can't stand alone, such as "while I count your
distances". None of Charon's words in that opening counts as part of the main clause, down his
column or across. If he supplies the main clause, it begins at the start of one of his lines, or
after a comma. Until it comes, you're told that the reading "needs a clause".

The rule's limit is that it goes by where words stand, and not by what they mean. Whatever can be
read as a main clause from the start of his line, or from a comma, counts as one. So "while I count
/ your distances shine" is a whole sentence, and so is "all night will hold us". The rule also binds
only Charon. Your own lines need no comma, as in "when the snow falls I wait", and he may carry on a
main clause that you began that way.

## What's proved, checked and tested
**Proved:**
- Each row of the across reading is exactly Pluto's words and then Charon's.
- No change to the poem alters a locked line.
- Writing or revising a row puts your line there and leaves your other lines alone. Asking for
  another answer, or finishing, changes none of them.
- A refused change leaves the poem as it was.

**Checked on every change:** every line of Charon's fits the grammar, both down his column and
across. It's proved that no poem gets past that check.

**Only tested:** that the grammar is good English and keeps the rule about openings, that Charon
finds a line and echoes your images, splitting what you type into words, that a command reaches the
row it names, and the printing.
The grammar is a small one and knows nothing of meaning, so a line can fit and still be nonsense.
That's what `/again` is for.

## Finding your way around src/
- `grammar`, `reading` and `threads` follow the three unfinished sentences.
- `images`, `phrases` and `partner` propose lines for a row, and `duet` chooses among them.
- `poem` holds the rules, and accepts or refuses each change.
- `session`, `command`, `lesson`, `talk` and `layout` are the conversation.
- The `.txt` files are Charon's words and phrases. Add to them, and build again.
