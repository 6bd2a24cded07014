// Fills the blanks in Charon's phrasebook with images.
import random { Rng }
import ./images { Echo, Image }
import ./lexicon { Lexicon }
import ./line { Line }
import ./small_words { small_words }
import ./words { Sense, Word }

// A kind of blank, named after a word that could fill it.
table Blank | senses: List<Sense> {
  moon      | [:noun(:singular)]
  moons     | [:noun(:plural)]
  ice       | [:noun(:mass)]
  light     | [:noun(:singular), :noun(:mass)]
  cold      | [:adjective, :predicative]
  drift     | [:verb(:base, :intransitive)]
  drifts    | [:verb(:third, :intransitive)]
  drifted   | [:verb(:past, :intransitive)]
  drifting  | [:verb(:ing, :intransitive)]
  hold      | [:verb(:base, :transitive)]
  holds     | [:verb(:third, :transitive)]
  held      | [:verb(:participle, :transitive)]
  holding   | [:verb(:ing, :transitive)]
}

type Piece = fixed(Line) | blank(Blank)
pub type Pattern { pieces: List<Piece> }

const beginnings_source: [u8] = embed "beginnings.txt"
const endings_source: [u8] = embed "endings.txt"
const handovers_source: [u8] = embed "handovers.txt"
pub const beginnings: List<Pattern> = parse(beginnings_source)
pub const endings: List<Pattern> = parse(endings_source)
pub const handovers: List<Pattern> = parse(handovers_source)

fn parse(source: [u8]) -> List<Pattern> {
  text = source.utf8() else panic("the phrasebook isn't UTF-8")
  patterns = text.lines().filter(pattern => not pattern.is_blank() and not pattern.starts_with("#"))
  patterns.map(pattern => Pattern { pieces: pattern.words().map(parse_piece) })
}

fn parse_piece(text: Str) -> Piece {
  name = text.strip_prefix("\{") else return :fixed(parse_fixed(text))
  :blank(Blank.from_name(name.trim_suffix("}")) else panic("the phrasebook has an unknown blank"))
}

// A small word keeps only its senses as one, so that "like" can't slip through as a verb. Likewise,
// "that" always refers to the thing just before it, and a verb keeps only the frame that the book
// gives it after a colon, if it gives one.
fn parse_fixed(text: Str) -> Line {
  (printed, frame_name) = text.cut(':')
  var fixed = Line.parse(printed, Lexicon.new())
  if edit fixed.tokens[0] is :word(word) {
    groups = small_words.filter(group => group.1.words().has(word.spelling))
    if not groups.is_empty() { word.senses = groups.map(group => group.0) }
    if word.senses.has(:relative) { word.senses = [:relative] }
    if frame_name is some(name) {
      word.senses.retain(sense => sense is :verb(_, frame) and frame.name == name)
    }

    if word.senses.is_empty() { panic("the phrasebook has an unknown word or frame") }
  }

  fixed
}

pub data Phrase { line: Line = line.silence, images: List<Image> = [] }

pub fn Phrase.strongest_echo(self) -> Echo {
  @images.min_by(image => image.echo.faintness)?.echo else :unrelated
}

pub fn Phrase.then(take self, next: Phrase) -> Phrase {
  Phrase { line: @line.then(next.line), images: @images + next.images }
}

// An image, and how much Charon would rather use another.
data Choice { image: Image, cost: Int }

// For each kind of blank, the few images that suit this row best.
pub type Palette { choices: Map<Blank, List<Choice>> }

const choices_per_blank = 10
const whim = 6  // how far chance may move a choice's cost
const worn_cost = 7

// `worn` has the words that Charon has used nearby.
pub fn Palette.new(gathered: [Image], worn: Set<Text>, edit rng: Rng) -> Palette {
  worn_roots = Set.of(gathered.filter(image => worn.has(image.spelling)).map(image => image.root))
  var all = gathered.map(image => Choice {
    image,
    cost: image.echo.faintness + if worn_roots.has(image.root) { worn_cost } else { 0 },
  })

  rng.shuffle(edit all)
  all.sort_by(choice => choice.cost)
  var choices = Map<Blank, List<Choice>>()
  for blank in Blank.all {
    suitable = all.filter(choice => blank.senses.has(choice.image.sense))
    choices[blank] = suitable.first_items(choices_per_blank)
  }

  Palette { choices }
}

// Returns none if the poet's line has taken every word that could fill one of the blanks.
pub fn Palette.fill(self, pattern: Pattern, edit rng: Rng) -> Phrase? {
  var phrase = Phrase {}
  for piece in pattern.pieces {
    phrase = phrase.then(match piece {
      :fixed(text) => Phrase { line: text }
      :blank(blank) => try @pick(blank, phrase.images, edit rng)
    })
  }

  phrase
}

fn Palette.pick(self, blank: Blank, used: [Image], edit rng: Rng) -> Phrase? {
  unused = @choices[blank].filter(choice => used.all(other => other.root != choice.image.root))
  costs = unused.map(choice => choice.cost + rng.below(whim))
  at = try costs.find_min_by(cost => cost)
  image = unused[at].image

  // The word keeps only this sense, so the phrase can't fit by an accident of spelling.
  word = Word { spelling: image.spelling, senses: [image.sense] }
  Phrase { line: Line { words: [image.spelling], tokens: [:word(word)] }, images: [image] }
}
