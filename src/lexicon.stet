// Looks up words: those that are built in, and those that the poet has explained.
import ./numbers
import ./small_words { small_words }
import ./spelling
import ./words { Frame, Sense, name_sense }

// One form of a word in one sense, such as "fell" as the past of "fall".
pub data Entry {
  spelling: Text,
  sense: Sense,
  root: Text,
  theme: Text?,              // the group in lexicon.txt
  is_charons: Bool = false,  // Charon may use it before the poet has.
}

const source: [u8] = embed "lexicon.txt"
pub const entries: List<Entry> = parse(source.utf8() else panic("lexicon.txt isn't UTF-8"))
const entries_by_spelling: Map<Text, List<Entry>> = entries.group_by(entry => entry.spelling)
const built_in: Map<Text, List<Sense>> = index_senses()

fn index_senses() -> Map<Text, List<Sense>> {
  var index = Map<Text, List<Sense>>()
  for (sense, spellings) in small_words {
    for word in spellings.words() { index.get_or_insert(word, []).push_unique(sense) }
  }

  for entry in entries {
    index.get_or_insert(entry.spelling, []).push_unique(entry.sense)
  }

  index
}

fn parse(text: Str) -> List<Entry> {
  var parsed = List<Entry>(), theme: Text? = none
  for line in text.lines() {
    if line.is_blank() or line.starts_with("#") { continue }
    if line.starts_with("[") {
      theme = if line == "[]" { none } else { line.trim_prefix("[").trim_suffix("]") }
      continue
    }

    (kinds, some(items)) = line.cut(':') else panic("a line of lexicon.txt has no colon")
    for item in items.words() {
      given = item.trim_prefix("*").split('/').list()
      for kind in kinds.words() {
        for (form, sense) in forms(kind, given) {
          is_charons = item.starts_with("*")
          parsed.push(Entry { spelling: form, sense, root: given[0], theme, is_charons })
        }
      }
    }
  }

  parsed
}

// `given` is the word's root, and then any irregular forms.
fn forms(kind: Str, given: [Str]) -> List<(Text, Sense)> {
  root = given[0]
  match kind {
    "count" => [
      (root, :noun(:singular)),
      (form_or(given, 1, spelling.with_s(root)), :noun(:plural)),
    ]
    "mass" => [(root, :noun(:mass))]
    "time" => [(root, :time_noun)]
    "adjective" => [(root, :adjective)]
    "predicative" => [(root, :predicative)]
    "collective" => [(root, :collective)]
    else => {
      frame = Frame.from_name(kind) else panic("lexicon.txt has an unknown kind of word")
      [
        (root, :verb(:base, frame)),
        (spelling.with_s(root), :verb(:third, frame)),
        (form_or(given, 1, spelling.with_ed(root)), :verb(:past, frame)),
        (form_or(given, 2, spelling.with_ed(root)), :verb(:participle, frame)),
        (form_or(given, 3, spelling.with_ing(root)), :verb(:ing, frame)),
      ]
    }
  }
}

fn form_or(given: [Str], at: Int, regular: Str) -> Text { given.get(at) else regular }

pub fn is_built_in(word: Str) -> Bool { built_in.has(word) }
pub fn entries_for(word: Str) -> List<Entry> { entries_by_spelling.get(word) else return [] }

// Whether lexicon.txt lists the word as an adjective, whatever else it can be, as it does "still".
pub fn is_listed_adjective(word: Str) -> Bool {
  entries_by_spelling.get(word) is some(listed) and listed.any(entry => entry.sense is :adjective)
}

pub fn is_numeral(word: Str) -> Bool {
  word.replace(",", "").to_float() is not none and word.bytes.any(byte => byte.is_digit())
}

// Any adjective can have a superlative, so it's the other words in "-est" that are listed.
const not_superlatives = """
  arrest attest behest bequest congest conquest contest crest detest digest dishonest divest earnest
  guest immodest infest ingest inquest interest invest jest manifest midwest modest molest northwest
  pest priest protest quest request southwest suggest tempest test unrest vest wrest zest
  """

// A built-in word, such as "forest", is left to its entries.
pub fn is_superlative(word: Str) -> Bool {
  word.ends_with("est") and not is_built_in(word) and not not_superlatives.words().has(word)
}

pub type Lexicon { pub readonly taught: Map<Text, List<Sense>> }

pub fn Lexicon.new() -> Lexicon { Lexicon { taught: Map() } }

// Replaces what the poet said of this word before. Its built-in senses stay.
pub fn Lexicon.teach(edit self, word: Str, take senses: List<Sense>) { @taught[word] = senses }

// Returns the senses of a word in lower case. An unknown word has none.
pub fn Lexicon.senses(self, word: Str) -> List<Sense> {
  listed = @listed_senses(word)
  if is_built_in(word) { listed } else { @derived_senses(word) + listed }
}

// Returns the word that Charon would have to learn, if he doesn't know this one.
pub fn Lexicon.stranger_in(self, word: Str) -> Text? {
  if @senses(word).is_empty() { word.trim_suffix("'s") } else { none }
}

fn Lexicon.listed_senses(self, word: Str) -> List<Sense> {
  var senses = List<Sense>()
  if built_in.get(word) is some(known) { senses.extend(known) }
  if @taught.get(word) is some(taught) { senses.extend(taught) }
  senses
}

// Works out numerals, and words such as "forty-two", "moon's", "colder" and "coldly".
fn Lexicon.derived_senses(self, word: Str) -> List<Sense> {
  if word == "1" {
    [:determiner(:one), :noun(:singular), name_sense]
  } else if is_numeral(word) {
    [:determiner(:many), :adjective, name_sense]
  } else if numbers.is_derived(word) {
    numbers.derived_senses
  } else if word.strip_suffix("'s") is some(owner) and not @listed_senses(owner).is_empty() {
    if @listed_senses(owner).any(is_third_person) {
      [:possessive, :noun_and_verb]
    } else {
      [:possessive]
    }
  } else if @is_adjective_with(word, "er") or @is_adjective_with(word, "est") {
    [:adjective]
  } else if @is_adjective_with(word, "ly") {
    [:adverb, :degree]
  } else if @is_adjective_with(word, "ness") {
    [:noun(:mass)]
  } else {
    []
  }
}

fn is_third_person(sense: Sense) -> Bool {
  sense is :noun(:singular | :mass) | :pronoun(:third, :subject | :either)
}

fn Lexicon.is_adjective_with(self, word: Str, ending: Str) -> Bool {
  spelling.stems(word, ending)
    .any(stem => @listed_senses(stem).any(sense => sense.general() is :adjective))
}
