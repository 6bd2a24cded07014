// Finds the lines that Charon could write in one row, and ranks them.
//
// The grammar alone decides whether a line may be offered. The costs here are only taste.
import random { Rng }
import ./grammar { Parse }
import ./images
import ./lexicon
import ./line { Line }
import ./phrases { Palette, Phrase }
import ./reading { Reading }
import ./threads { Threads }

// `threads` is where the readings stand after the line. A lower cost is better.
pub data Offer { line: Line, threads: Threads, cost: Int }

// A line in the making, which fits so far.
data Sketch { phrase: Phrase, charon: Reading, across: Reading, strain: Int = 0, whim: Int = 0 }

const max_words = 9
const beginnings_to_extend = 60
const max_whim = 4  // how much chance may add to a line's cost, for each of its phrases

const full_stop = Phrase { line: Line { words: ["."], tokens: [:stop] } }

// Returns lines for the row that ends `pluto`, best first. `before` is where the readings stand
// after Pluto's half of it, and `nearby` has the lines that Charon should take care not to repeat.
pub fn offers(before: Threads, pluto: [Line], nearby: [Line], edit rng: Rng) -> List<Offer> {
  habits = Habits.of(nearby)
  palette = Palette.new(images.gather(pluto), habits.words, edit rng)
  blank = Sketch { phrase: Phrase {}, charon: before.charon, across: before.across }
  var begun = phrases.beginnings.filter_map(
    pattern => blank.then(try palette.fill(pattern, edit rng), rng.between(0, max_whim))
  )
  begun.sort_by(sketch => sketch.roughness(habits))

  is_hanging = before.pluto.ways.any(way => way.strain == 0 and not way.parse.is_finished())
  patterns = if is_hanging { phrases.endings + phrases.handovers } else { phrases.endings }
  endings = patterns.filter_map(
    pattern => some((try palette.fill(pattern, edit rng), rng.between(0, max_whim)))
  )
  var sketches = copy begun
  for sketch in begun.first_items(beginnings_to_extend) {
    sketches += endings.filter_map(((ending, whim)) => sketch.then(ending, whim))
  }

  // When Pluto ends his sentence, Charon adds a whole one to the shared reading.
  is_new_sentence =
    before.across.likeliest() == grammar.start and pluto.last()?.ends_sentence() == true
  if is_new_sentence {
    sketches += sketches.filter_map(sketch => sketch.then(full_stop))
  }

  var found = List<Offer>()
  for sketch in take sketches {
    cost = sketch.roughness(habits) + sketch.loose_ends(before) + sketch.vagueness(before.across)
    found.push(Offer {
      line: if is_new_sentence { sketch.phrase.line.capitalized() } else { sketch.phrase.line },
      threads: Threads { pluto: before.pluto, charon: sketch.charon, across: sketch.across },
      cost,
    })
  }

  found.sort_by(offer => offer.cost)
  found
}

fn Sketch.then(self, next: Phrase, whim: Int = 0) -> Sketch? {
  if @phrase.line.words.size + next.line.spellings().size > max_words { return none }
  if next.images.any(image => @phrase.images.any(used => used.root == image.root)) { return none }
  own = try @charon.fit(next.line.tokens)
  shared = try @across.fit(next.line.tokens)
  Sketch {
    phrase: @phrase.then(next),
    charon: own.reading,
    across: shared.reading,
    strain: @strain + own.strain + shared.strain,
    whim: @whim + whim,
  }
}

// How poor the line is in itself.
fn Sketch.roughness(self, habits: Habits) -> Int {
  size = @phrase.line.words.size
  verbless = if has_verb(@phrase.line) { 0 } else { habits.verbless_cost }
  strain_cost(@strain)
    + @whim
    + verbless
    + @phrase.strongest_echo().faintness
    + habits.staleness(@phrase.line)
    + 2 * max(size - 7, 0)
    + 2 * max(3 - size, 0)
}

// A little strain is what makes a line turn, but more makes it hard to follow.
fn strain_cost(strain: Int) -> Int { strain + 4 * max(strain - 2, 0) }

// Whether the line has a word that can only be a verb. That misses some, but it's only for taste.
fn has_verb(right: Line) -> Bool {
  right.tokens.any(token => token is :word(word) and word.senses.all(sense => sense is :verb(_, _)))
}

// Where a verb is due, as it is after "the door that", a line of one word is hard to follow if that
// word could be taken for an adjective.
fn Sketch.vagueness(self, before: Reading) -> Int {
  [word] = @phrase.line.words else return 0
  shared = before.likeliest()
  if shared.last is not :nothing or shared.needs.last() is not some(:verb(_)) { return 0 }
  if lexicon.is_listed_adjective(word) { 10 } else { 0 }
}

// How much trouble the line leaves for the next row.
fn Sketch.loose_ends(self, before: Threads) -> Int {
  handover = @across.ways.map(way => 4 * way.strain + mismatch(way.parse, before.pluto.likeliest()))
  own = @charon.ways.map(way => 4 * way.strain + burden(way.parse, before.charon.likeliest()))
  least(handover) + least(own)
}

fn least(costs: [Int]) -> Int { costs.min() else panic("a reading always has a way") }

// The poet's next line will follow Pluto's sentence, so the shared one should be left the same way.
fn mismatch(shared: Parse, pluto: Parse) -> Int {
  if shared.needs.last() != pluto.needs.last() { return 40 }
  var cost = 0
  if shared.needs != pluto.needs { cost += 20 }
  if pluto.last is :noun(_) and shared.last != pluto.last { cost += 1 }
  if pluto.last is :stop and shared.last != :stop { cost += 10 }
  if shared.verb != pluto.verb { cost += 1 }
  cost
}

// Charon's own sentence may hang over the end of a row, but not for long.
fn burden(now: Parse, was: Parse) -> Int {
  if now.is_finished() { return 0 }
  hanging = if now.needs == [:clause] { 0 } else { 6 * now.needs.size }
  hanging + if was.is_finished() { 0 } else { 10 }
}

// What Charon has said nearby.
data Habits {
  words: Set<Text>,
  first_words: Set<Text>,
  pairs: Set<(Text, Text)>,
  verbless_cost: Int,
}

fn Habits.of(nearby: [Line]) -> Habits {
  said = nearby.map(right => right.spellings())
  Habits {
    words: Set.of(said.join([])),
    first_words: Set.of(said.filter_map(spellings => spellings.first())),
    pairs: Set.of(said.flat_map(pairs_in)),
    verbless_cost: 4 * nearby.last_items(2).count(right => not has_verb(right)),
  }
}

fn Habits.staleness(self, right: Line) -> Int {
  spellings = right.spellings()
  repeats = spellings.size - Set.of(spellings).size
  same_start = if spellings.first() is some(first) and @first_words.has(first) { 4 } else { 0 }
  2 * repeats + same_start + 3 * pairs_in(spellings).count(pair => @pairs.has(pair))
}

fn pairs_in(spellings: [Text]) -> List<(Text, Text)> {
  List.filled_by(max(spellings.size - 1, 0), at => (spellings[at], spellings[at + 1]))
}
