// Builds lines and poems for the tests.
import ./duet
import ./lexicon { Lexicon }
import ./line { Line }
import ./poem { Poem }

pub fn parsed(text: Str) -> Line { Line.parse(text, Lexicon.new()) }

// `right` is none if the row has no bar.
pub data Halves { left: Line, right: Line?, is_locked: Bool }

// A row is written as in a file: "Pluto's line | Charon's line", and then any "[locked]".
pub fn halves_of(row: Str) -> Halves {
  (left, right) = row.trim_suffix(" [locked]").cut('|')
  Halves { left: parsed(left), right: right.map(parsed), is_locked: row.ends_with(" [locked]") }
}

pub fn poem_of(rows: [Str]) -> Poem {
  var built = Poem.new()
  for at, row in rows.map(halves_of) {
    built.write(at, row.left, built.charon + [row.right else panic("a row has two halves")])
    built.set_lock(at, row.is_locked)
  }

  built
}

pub fn reads_across(draft: Poem, row: Size) -> Bool {
  duet.reads_on(draft.threads_after(row), draft.pluto[row])
}
