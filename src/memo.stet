// What Charon keeps after a file's rows: the words that he has learned, and how he read each line.
//
// The words alone wouldn't give the same status. His own are fitted in just the sense that he
// meant, and the poet's keep the senses that they had when they were written.
import fnv
import json { Json }
import ./lexicon { Lexicon }
import ./line { Line }
import ./manuscript { Row }
import ./poem { Poem }
import ./words { Sense }

type Memo = word(Text, List<Sense>) | row(Half, Half)
Memo is Json { is_saved = true }

// A line is known by its hash, so that a search and replace in an editor can't carry its senses
// over to other words. `senses` has those that aren't the built-in ones, by the token's position.
data Half { line: Text, senses: List<(Size, List<Sense>)> = [] }

const preface = "This is how I read the words. You never have to touch it."

pub fn write(draft: Poem, known: Lexicon) -> List<Text> {
  memos = known.taught.map((word, senses) => Memo.word(word, senses))
    + draft.rows().map(at => Memo.row(Half.of(draft.pluto[at]), Half.of(draft.charon[at])))

  [preface] + memos.map(memo => json.encode(memo))
}

fn Half.of(said: Line) -> Half {
  var half = Half { line: hash(said.text()) }
  built_in = Lexicon.new()
  for at, token in said.tokens {
    if token is :word(word) and word.senses != built_in.senses(word.spelling) {
      half.senses.push((at, word.senses))
    }
  }

  half
}

fn hash(text: Str) -> Text { fnv.hash_64(text).hex(16) }

// For each row, how Charon read its halves before. That's none for a half that's new or edited.
pub data Memory { known: Lexicon, pluto: List<Line?>, charon: List<Line?> }

// A memo that makes no sense is passed over, so its words are read as if the poet had added them.
pub fn read(memos: [Text], rows: [Row]) -> Memory {
  var known = Lexicon.new(), unclaimed = List<(Half, Half)>()
  for memo in memos.filter_map(text => json.try_decode<Memo>(text)) {
    match memo {
      :word(word, senses) => known.teach(word, senses)
      :row(left, right) => unclaimed.push((left, right))
    }
  }

  // Two rows may have the same line in different senses, so whole rows claim their memos first.
  wholes = rows.map(row => {
    (left, right) = (hash(row.left), hash(try row.right))
    claim_first(edit unclaimed, halves => halves.0.line == left and halves.1.line == right)
  })

  var lefts = unclaimed.map(halves => halves.0), rights = unclaimed.map(halves => halves.1)
  var memory = Memory { known, pluto: [], charon: [] }
  for at, row in rows {
    memory.pluto.push(recall(row.left, wholes[at]?.0, edit lefts))
    memory.charon.push(recall(row.right, wholes[at]?.1, edit rights))
  }

  memory
}

fn claim_first<T>(edit unclaimed: List<T>, is_wanted: fn(T) -> Bool) -> T? {
  unclaimed.remove(try unclaimed.find_where(is_wanted))
}

fn recall(written: Str?, take claimed: Half?, edit unclaimed: List<Half>) -> Line? {
  text = try written
  line = hash(text)
  half = try (claimed else claim_first(edit unclaimed, half => half.line == line))
  var said = Line.parse(text, Lexicon.new())
  for (at, senses) in half.senses {
    some(:word(word)) = edit said.tokens.get(at) else return none

    // Older memos have "awake" as an ordinary adjective.
    is_outdated = senses == [:adjective] and word.senses.has(:predicative)
    word.senses = if is_outdated { [:predicative] } else { senses }
  }

  said
}
