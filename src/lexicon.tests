fn senses_of(word: Str) -> List<Sense> { Lexicon.new().senses(word) }

test "a word has each of its senses" {
  light = senses_of("light")
  expect light.has(:noun(:mass)) and light.has(:adjective) and light.has(:verb(:base, :transitive))
  expect senses_of("leaves").has(:noun(:plural))
  expect senses_of("leaves").has(:verb(:third, :intransitive))
}

test "irregular forms take the place of regular ones" {
  expect senses_of("fell") == [:verb(:past, :intransitive)]
  expect senses_of("forgetting").has(:verb(:ing, :transitive))
  expect senses_of(each("falled", "childs", "forgeting")).is_empty()
}

test "words made from known ones need no question" {
  expect senses_of("moon's") == [:possessive]
  expect senses_of(each("colder", "loneliest")) == [:adjective]
  expect senses_of("gently").has(:adverb)
  expect senses_of("smallness") == [:noun(:mass)]
  expect senses_of(each("248", "1,000")).has(:determiner(:whatever))
  expect senses_of(each("tholin", "tholin's", "infinity", "")).is_empty()
}

test "a lesson replaces the last one, but not what's built in" {
  var known = Lexicon.new()
  known.teach("moon", [:adjective])
  known.teach("moon", [:verb(:base, :intransitive)])
  expect known.senses("moon") == [:noun(:singular), :verb(:base, :intransitive)]
}

test "a lesson adds to what was worked out from a known word" {
  var known = Lexicon.new()
  known.teach("colder", [:noun(:singular)])
  expect known.senses("colder") == [:adjective, :noun(:singular)]
}
