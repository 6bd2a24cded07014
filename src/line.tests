fn tokens_of(text: Str) -> Text {
  tokens = Line.parse(text, Lexicon.new()).tokens.map(token => match token {
    :word(word) => word.spelling
    :pause => "<pause>"
    :stop => "<stop>"
  })

  tokens.join(" ")
}

test "the grammar reads words and punctuation apart" {
  expect tokens_of("Cold, I’m the MOON's.") == "cold <pause> i'm the moon's <stop>"
  expect tokens_of("ice—and--snow - so...")
    == "ice <pause> and <pause> <pause> snow <pause> so <pause>"
  expect tokens_of("“half-lit” 1,000 Cafe\u{301}s ❄️") == "half-lit 1,000 cafés"
  expect tokens_of("") == ""
}

test "a line keeps every word as it was typed" (text: Text) {
  expect unicode.words(Line.parse(text, Lexicon.new()).text()) == unicode.words(text)
}
