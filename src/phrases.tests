import ./reading
import ./samples { parsed }

fn filled(pattern: Pattern, pluto: Str, seed: Int) -> Phrase {
  var rng = random.new(seed)
  Palette.new(images.gather([parsed(pluto)]), Set(), edit rng).fill(pattern, edit rng)
}

test "every phrase in the book fits the grammar somewhere" {
  contexts = [
    "", "I", "we", "the moon", "I carry", "I carry the", "I carry the moon", "I carry moons",
    "I am", "I have", "it shivers",
  ]
  readings = contexts.map(context => reading.opening.follow(parsed(context).tokens).reading)
  lines = (openings + endings + handovers).map(pattern => filled(pattern, "ice", 1).line)
  misfits = lines.filter(right => readings.all(before => before.fit(right.tokens) is none))
  expect misfits.map(right => right.text()) == []
}

test "blanks are filled from the poet's group of images, with no word twice" (seed: u8) {
  phrase = filled(parse(`{ice} and {ice}`)[0], "snow", seed)
  expect phrase.images.all(image => ["ice", "snow", "frost", "winter"].has(image.spelling))
  expect phrase.line.words[0] != phrase.line.words[2]
}

test "joining phrases mends articles and commas" {
  expect parsed("like a").then(parsed("old moon")) == parsed("like an old moon")
  expect parsed("like a").then(parsed("moon")).then(parsed(", I wait"))
    == parsed("like a moon, I wait")
}
