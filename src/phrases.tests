import ./reading
import ./report
import ./samples { parsed }
import ./threads { Threads }

fn filled(pattern: Pattern, pluto: Str, seed: Int) -> Phrase {
  var rng = random.new(seed)
  Palette.new(images.gather([parsed(pluto)]), Set(), edit rng).fill(pattern, edit rng)
    else panic("every blank has a word")
}

test "every phrase in the book fits the grammar somewhere" {
  contexts = [
    "", "I", "we", "the moon", "I carry", "I carry the", "I carry the moon", "I carry moons",
    "I am", "I have", "it shivers",
  ]
  readings = contexts.map(context => reading.fresh.follow(parsed(context).tokens).reading)
  lines = (beginnings + endings + handovers).map(pattern => filled(pattern, "ice", 1).line)
  misfits = lines.filter(right => readings.all(before => before.fit(right.tokens) is none))
  expect misfits.map(right => right.text()) == []
}

// A slip in the .txt files would otherwise show only when Charon came to use that word or phrase.
test "every phrase in the book, and every word for a blank, reads as printed" {
  phrases = (beginnings + endings + handovers).map(pattern => filled(pattern, "orbit", 1).line)
  single_words = lexicon.entries.map(entry => Line {
    words: [entry.spelling],
    tokens: [:word(Word { spelling: entry.spelling, senses: [entry.sense] })],
  })

  expect (phrases + single_words).filter(right => not right.reads_as_printed()) == []
}

test "blanks are filled from the poet's group of images, with no word twice" (seed: u8) {
  phrase = filled(parse(`{ice} and {ice}`)[0], "snow", seed)
  expect phrase.images.all(image => ["ice", "snow", "frost", "winter"].has(image.spelling))
  expect phrase.line.words[0] != phrase.line.words[2]
}

test "a small word in the book can't fit in a sense that wasn't meant" {
  expect parse_fixed("like").tokens == [:word(Word { spelling: "like", senses: [:preposition] })]
  expect parse_fixed("that").tokens == [:word(Word { spelling: "that", senses: [:relative] })]
}

test "a verb in the book can be held to one frame" {
  began = Word { spelling: "began", senses: [:verb(:past, :intransitive)] }
  expect parse_fixed("began:intransitive") == Line { words: ["began"], tokens: [:word(began)] }
}

test "joining phrases mends articles and commas" {
  expect parsed("like a").then(parsed("old moon")) == parsed("like an old moon")
  expect parsed("like a").then(parsed("moon")).then(parsed(", I wait"))
    == parsed("like a moon, I wait")
}

// Returns the phrases under the book's first two headings, apart from those that join on a clause.
fn leaning_phrases(seed: Int) -> List<Line> {
  book = beginnings_source.utf8() else panic("the phrasebook is UTF-8")
  var rng = random.new(seed)
  palette = Palette.new(images.gather([parsed("I walk")]), Set(), edit rng)
  parse(book.cut_text("# Clauses of their own").0)
    .map(pattern => palette.fill(pattern, edit rng)?.line else panic("every blank has a word"))
    .filter(right => right.words[0] is not "and" | "but" | "yet" | "so")
}

fn needs_clause(column: reading.Reading) -> Bool {
  report.status(Threads { charon: column }).contains("Charon needs a clause")
}

test "after one leaning phrase from the book, or any two, Charon needs a clause" {
  phrases = leaning_phrases(each(1..3))
  var mistaken = List<Text>()
  for first in phrases {
    above = reading.fresh.fit(first.tokens)?.reading else panic("a leaning phrase can open a poem")
    if not needs_clause(above) { mistaken.push(first.text()) }
    for second in phrases {
      if above.next_row().fit(second.tokens) is some(both) and not needs_clause(both.reading) {
        mistaken.push("{first.text()} / {second.text()}")
      }
    }
  }

  expect mistaken == []
}

test "Charon says \"a utopia\"" {
  expect parsed("with only a").then(parsed("utopia")).text() == "with only a utopia"
}
