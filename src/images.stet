// Gathers the words with which Charon can echo the poet.
import ./lexicon { Entry }
import ./line { Line }
import ./reading { Reading }
import ./words { Sense, Token, Word }

// How a word is related to the poet's images. Charon prefers those that are less faint.
pub table Echo | faintness: Int {
  kindred      | 0  // from the same group as a word of Pluto's in this row
  recalled     | 1  // a word of Pluto's in the rows just above
  lingering    | 3  // from the same group as one of those
  repeated     | 4  // a word of Pluto's in this row, which can sound like parroting when read across
  unrelated    | 8
}

pub data Image { spelling: Text, sense: Sense, root: Text, echo: Echo }

const recalled_rows = 4

// The grammar tells "the leaves" from "it leaves" by what comes before, and by this many words
// after.
const lookahead = 3

// `pluto` is the left column, down to the row that Charon is answering.
pub fn gather(pluto: [Line]) -> List<Image> {
  recent = pluto.last_items(recalled_rows + 1)
  var found = List<Image>(), themes = Map<Text, Echo>(), context = copy reading.fresh
  for row, left in recent {
    is_latest = row == recent.size - 1
    for entry in images_in(left, edit context) {
      found.push_unique(image(entry, if is_latest { :repeated } else { :recalled }))
      if entry.theme is some(theme) {
        themes[theme] = if is_latest { :kindred } else { :lingering }
      }
    }
  }

  repeated = Set.of(found.filter(said => said.echo is :repeated).map(said => said.root))
  found.retain(said => said.echo is :repeated or not repeated.has(said.root))
  for entry in lexicon.entries {
    if entry.is_charons and entry.theme is some(theme) and not repeated.has(entry.root) {
      found.push(image(entry, themes.get(theme) else :unrelated))
    }
  }

  found
}

fn image(entry: Entry, echo: Echo) -> Image {
  Image { spelling: entry.spelling, sense: entry.sense, root: entry.root, echo }
}

// Returns a line's images, in the senses that the poet likely meant, and moves `context` past it.
fn images_in(left: Line, edit context: Reading) -> List<Entry> {
  var found = List<Entry>()
  for at, token in left.tokens {
    if token is :word(word) {
      after = left.tokens[at + 1..].first_items(lookahead)
      found += echoes_of(word, likeliest_senses(word, context, after))
    }

    context = (copy context).follow([token]).reading
  }

  context = context.next_row()
  found
}

// A word that the poet taught comes back only in the form that they used, which can't be
// misspelled.
fn echoes_of(word: Word, meant: [Sense]) -> List<Entry> {
  if lexicon.is_numeral(word.spelling) or lexicon.is_superlative(word.spelling) { return [] }
  if not lexicon.is_built_in(word.spelling) {
    return meant.map(sense => Entry {
      spelling: word.spelling,
      sense,
      root: word.spelling,
      theme: none,
    })
  }

  used = lexicon.entries_for(word.spelling)
    .filter(entry => entry.theme is not none and meant.has(entry.sense))
  used.flat_map(entry => if entry.sense is :verb(_, _) { conjugations(entry) } else { [entry] })
}

fn conjugations(verb: Entry) -> List<Entry> {
  lexicon.entries.filter(
    other => other.sense is :verb(_, _) and other.root == verb.root and other.theme == verb.theme
  )
}

fn likeliest_senses(word: Word, context: Reading, after: [Token]) -> List<Sense> {
  by_strain = word.senses.group_by(sense => {
    (copy context).follow([Token.word(Word { ..word, senses: [sense] })] + after).strain
  })

  least = by_strain.keys().min() else return []
  by_strain[least]
}
