// Takes up a poem from what its file holds, whether or not the poet has edited it.
import random { Rng }
import ./lesson
import ./lexicon { Lexicon }
import ./line { Line }
import ./manuscript { Row }
import ./memo
import ./mending { Given }
import ./poem { Poem }
import ./report

// `shown` is what the poet is to be told. `is_changed` is set if Charon guessed or wrote anything.
pub data Reopened { draft: Poem, known: Lexicon, shown: List<Text>, is_changed: Bool }

pub fn reopen(contents: [u8], edit rng: Rng) -> Reopened {
  page = manuscript.parse(contents)
  var memory = memo.read(page.memos, page.rows)
  var rows = List<Given>(), guesses = List<Text>()
  for at, row in page.rows {
    if memory.pluto[at] is none { guesses += guess_words(row.left, edit memory.known) }
    left = memory.pluto[at] else Line.parse(row.left, memory.known)
    if memory.charon[at] is none and row.right is some(right) {
      guesses += guess_words(right, edit memory.known)
    }

    rows.push(Given {
      left,
      variants: variants(row, memory.charon[at], memory.known),
      is_locked: row.is_locked,
    })
  }

  draft = mending.mend(rows, edit rng)
  was = page.rows.map(row => row.right)
  Reopened {
    shown: guesses + report.of_reopening(draft, was),
    is_changed: not guesses.is_empty() or was != draft.charon.map(right => some(right.text())),
    draft,
    known: memory.known,
  }
}

// Returns a note for each guess.
fn guess_words(text: Str, edit known: Lexicon) -> List<Text> {
  var notes = List<Text>()
  for spelling in Line.parse(text, known).spellings() {
    word = known.stranger_in(spelling) else continue
    known.teach(word, lesson.guessed_senses(word))
    notes.push(report.guessed(word))
  }

  notes
}

// Returns the ways to read Charon's half of a row: as he did before, and then afresh.
fn variants(row: Row, recalled: Line?, known: Lexicon) -> List<Line> {
  text = row.right else return []
  var found = List<Line>()

  // His lexicon may have been edited since, and no longer give a word the sense that he recalls.
  if recalled is some(right) and right.reads_as_printed() { found.push(right) }
  found.push_unique(Line.parse(text, known).with_built_in_senses().with_describing_nouns())
  found
}
