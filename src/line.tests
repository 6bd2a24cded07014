import ./samples { parsed }
import ./words { Number }

fn tokens_of(text: Str) -> Text {
  tokens = parsed(text).tokens.map(token => match token {
    :word(word) => word.spelling
    :pause => "<pause>"
    :stop => "<stop>"
  })

  tokens.join(" ")
}

test "the grammar reads words and punctuation apart" {
  expect tokens_of("Cold, I’m the MOON's.") == "cold <pause> i'm the moon's <stop>"
  expect tokens_of("ice—and--snow - so...")
    == "ice <pause> and <pause> <pause> snow <pause> so <pause>"
  expect tokens_of("“half-lit” 1,000 Cafe\u{301}s ❄️") == "half-lit 1,000 cafés"
  expect tokens_of("") == ""
}

test "a line keeps every word as it was typed" (text: Text) {
  expect unicode.words(parsed(text).text()) == unicode.words(text)
}

test "a line reads as printed only if its words and punctuation are its tokens" {
  fitted = parsed("I keep an old map, and wait")
  expect Line { ..fitted, words: parsed("i keep an Old map, and wait").words }.reads_as_printed()

  printed = each(
    "I keep an old maps, and wait",
    "I keep a old map, and wait",
    "I keep an old map and wait",
    "I keep an old map. and wait",
    "I keep an old map, and",
    "I keep an old map, and wait here",
    "I keep an old map, wait and",
    "",
  )
  expect not Line { ..fitted, words: parsed(printed).words }.reads_as_printed()
}

test "a built-in word can't be fitted in a sense that it doesn't have" {
  (spelling, number, is_right) = each<(Text, Number, Bool)>(
    ("map", :singular, true),
    ("map", :plural, false),
    ("tholins", :plural, true),
  )
  word = Word { spelling, senses: [:noun(number)] }
  expect Line { words: [spelling], tokens: [:word(word)] }.reads_as_printed() == is_right
}

// Charon can echo any word that the poet has explained, and may give it a capital and punctuation.
fn echoes_read_as_printed(text: Str) -> Bool {
  parsed(text).spellings().all(spelling => {
    echo = Line { words: [spelling], tokens: [:word(Word { spelling, senses: [] })] }
    echo.reads_as_printed() and [",", "."].all(mark => {
      (copy echo).then(parsed(mark)).capitalized().reads_as_printed()
    })
  })
}

test "any word of the poet's reads as printed when Charon echoes it" (text: Text) {
  expect echoes_read_as_printed(text)
}

test "a word gets a capital only if it stays the same word" {
  expect parsed("éclair").capitalized().words == ["Éclair"]
  expect echoes_read_as_printed(
    "ılık µm ſea ς ǆep İzmir ΟΔΟΣ straße Cafe\u{301} 1,000 3.5 half-lit"
  )
}
