test "an answer names one kind or several" {
  expect learn("tholin", each("s", "Stuff")) == [:noun(:mass)]
  expect learn("rime", "n t") == [:noun(:singular), :verb(:base, :transitive)]
  expect learn("rime", each("x", "a cold moon")) is none
}

test "each letter teaches its own kind of word" {
  (letter, word, sense) = each<(Text, Text, Sense)>(
    ("n", "tholin", :noun(:singular)),
    ("p", "tholins", :noun(:plural)),
    ("s", "regolith", :noun(:mass)),
    ("m", "tombaugh", :pronoun(:third, :either)),
    ("v", "librate", :verb(:base, :intransitive)),
    ("t", "occult", :verb(:base, :transitive)),
    ("a", "tenuous", :adjective),
    ("d", "tidally", :adverb),
    ("r", "athwart", :preposition),
  )
  expect learn(word, letter) == [sense]
}

test "Enter takes a guess from the word's ending" {
  expect learn("tholins", "") == [:noun(:plural)]
  expect learn("tenuous", "") == [:adjective]
  expect learn("abscess", "") == [:noun(:singular)]
}

test "a verb's form goes by its ending" {
  expect verb_forms("librates") == [:third]
  expect verb_forms("librating") == [:ing]
  expect verb_forms("librated") == [:past, :participle]
  expect verb_forms(each("librate", "cling", "shed", "exceed", "hiss")) == [:base]
}
