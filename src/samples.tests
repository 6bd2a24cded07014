// Builds lines and poems for the tests.
import ./duet
import ./lexicon { Lexicon }
import ./line { Line }
import ./poem { Poem }

pub fn parsed(text: Str) -> Line { Line.parse(text, Lexicon.new()) }

// Each row is written as "Pluto's line | Charon's line".
pub fn poem_of(rows: [Str]) -> Poem {
  var built = Poem.new()
  for at, row in rows {
    (left, some(right)) = row.cut('|') else panic("a row has two halves")
    built.write(at, parsed(left), built.charon + [parsed(right)])
  }

  built
}

pub fn reads_across(draft: Poem, row: Size) -> Bool {
  duet.reads_on(draft.threads_after(row), draft.pluto[row])
}
