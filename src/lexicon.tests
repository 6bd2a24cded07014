fn senses_of(word: Str) -> List<Sense> { Lexicon.new().senses(word) }

test "a word has each of its senses" {
  light = senses_of("light")
  expect light.has(:noun(:mass)) and light.has(:adjective) and light.has(:verb(:base, :transitive))
  expect senses_of("leaves").has(:noun(:plural))
  expect senses_of("leaves").has(:verb(:third, :intransitive))
}

test "irregular forms take the place of regular ones" {
  expect senses_of("fell") == [:verb(:past, :intransitive)]
  expect senses_of("forgetting").has(:verb(:ing, :transitive))
  expect senses_of(each("falled", "childs", "forgeting")).is_empty()
}

test "words made from known ones need no question" {
  expect senses_of("moon's") == [:possessive, :noun_and_verb]
  expect senses_of(each("colder", "loneliest")) == [:adjective]
  expect senses_of("gently").has(:adverb)
  expect senses_of("smallness") == [:noun(:mass)]
  expect senses_of(each("248", "1,000")).has(:determiner(:many))
  expect senses_of(each("tholin", "tholin's", "infinity", "")).is_empty()
}

test "a lesson replaces the last one, but not what's built in" {
  var known = Lexicon.new()
  known.teach("moon", [:adjective])
  known.teach("moon", [:verb(:base, :intransitive)])
  expect known.senses("moon") == [:noun(:singular), :verb(:base, :intransitive)]
}

test "a lesson adds to what was worked out from a known word" {
  var known = Lexicon.new()
  known.teach("colder", [:noun(:singular)])
  expect known.senses("colder") == [:adjective, :noun(:singular)]
}

test "a word that only looks like a form of an adjective isn't taken for one" {
  lookalikes = "singer litter simper surly owner foreigner commoner witness modest"
  expect lookalikes.words().filter(word => {
    senses_of(word).any(sense => sense is :adjective | :adverb | :noun(:mass))
  }) == []
}

// Cutting an adjective short mustn't give another way to spell it, since that may be another word.
test "each adjective takes each ending in just one spelling" {
  ending = each("er", "est", "ly", "ness")
  var ambiguous = List<List<Text>>()
  for entry in entries.filter(entry => entry.sense is :adjective) {
    cuts = List.filled_by(entry.spelling.size, at => "{entry.spelling[..at + 1]}{ending}")
    forms = cuts.filter(word => spelling.stems(word, ending).has(entry.spelling))
    if forms.size > 1 { ambiguous.push(forms) }
  }

  expect ambiguous == []
}

test "real forms of an adjective need no question, however they're spelled" {
  graded = "paler bluest freer simpler gentlest bigger thinner heavier drier newer quieter"
  adverbs = "palely surely simply gently heavily dryly shyly thinly truly wholly"
  nouns = "paleness gentleness heaviness dryness thinness"
  expect graded.words().filter(word => not senses_of(word).has(:adjective)) == []
  expect adverbs.words().filter(word => not senses_of(word).has(:adverb)) == []
  expect nouns.words().filter(word => not senses_of(word).has(:noun(:mass))) == []
}

test "a small number only counts, and any other can also stand alone" {
  counting: List<Sense> = [:determiner(:many), :cardinal(:many)]
  expect senses_of(each("two", "twelve", "twenty", "fifty")) == counting
  expect senses_of(each("thirteen", "sixty", "twenty-one", "ninety-nine"))
    == counting + [name_sense]
  expect senses_of(each("twenty-ten", "twelve-one", "sixty-")).is_empty()
}
