import ./lexicon { Lexicon }

// Whether the words make one whole sentence, by moves that each have at most this strain.
fn is_sentence(text: Str, max_strain: Int = license - 1) -> Bool {
  var parses: List<Parse> = [start]
  for word in text.words() {
    senses = Lexicon.new().senses(word)
    expect word == "," or not senses.is_empty()
    moves = parses.flat_map(parse => {
      if word == "," {
        parse.after_pause()
      } else {
        senses.flat_map(sense => parse.after_word(sense))
      }
    })

    parses = moves.filter(move => move.strain <= max_strain).map(move => move.parse)
  }

  parses.any(parse => parse.is_finished())
}

test "sentences" {
  expect is_sentence(
    each(
      "i keep a heart of ice",
      "the moon that follows me never sleeps",
      "far from the sun , i listen",
      "when you turn i turn and wait",
      "you and i are falling",
      "the name you whisper has been forgotten",
      "i want to hold the stone you sleep on",
      "keep what i cannot carry",
      "i know what i am",
      "i keep turning away",
      "all i have is you",
      "every night i give you a thousand small stars",
      "i'm so cold and lonely",
      "the moon's shadow grows long , gathering dust",
      "i know that there is ice",
    )
  )
}

test "not sentences" {
  expect not is_sentence(
    each(
      "i keeps the ice",
      "me am cold",
      "i keep she",
      "you and i am cold",
      "i carry",
      "i keep the",
      "i keep a stones",
      "i keep these moon",
      "i carry this glaciers",
      "i keep moon",
      "i shiver the moon",
      "i can carries the ice",
      "i hold the moon that shiver",
      "when you shiver",
      "under the ice",
      "i wait when the moon",
      "i hold the name you carry the moon",
    )
  )
}

test "only the poet may take a license" {
  text = each(
    "do you remember me",
    "where am i",
    "i keep a kitchen chair",
    "i dream of you",
    "they took away my name",
    "i hold the reach",
    "i hold nothing but snowflakes",
  )
  expect is_sentence(text, license) and not is_sentence(text)
}
