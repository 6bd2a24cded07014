import ./lexicon { Lexicon }

test "an answer names one kind or several" {
  expect learn("tholin", each("s", "Stuff")) == [:noun(:mass)]
  expect learn("rime", "n t") == [:noun(:singular), :verb(:base, :transitive)]
  expect learn("rime", each("x", "a cold moon")) is none
}

test "each letter teaches its own kind of word" {
  (letter, word, sense) = each<(Text, Text, Sense)>(
    ("n", "tholin", :noun(:singular)),
    ("p", "tholins", :noun(:plural)),
    ("s", "regolith", :noun(:mass)),
    ("m", "tombaugh", :pronoun(:third, :either)),
    ("v", "librate", :verb(:base, :intransitive)),
    ("t", "occult", :verb(:base, :transitive)),
    ("a", "tenuous", :adjective),
    ("d", "tidally", :adverb),
    ("r", "athwart", :preposition),
  )
  expect learn(word, letter) == [sense]
}

test "Enter takes a guess from the word's ending" {
  expect learn("tholins", "") == [:noun(:plural)]
  expect learn("tenuous", "") == [:adjective]
  expect learn("abscess", "") == [:noun(:singular)]
}

test "a verb's form goes by its ending" {
  expect verb_forms("librates") == [:third]
  expect verb_forms("librating") == [:ing]
  expect verb_forms("librated") == [:past, :participle]
  expect verb_forms(each("librate", "cling", "shed", "exceed", "hiss")) == [:base]
}

// Pasts and participles that don't end as a regular one does, and aren't also a present tense.
const pasts = """
  arose awoke befell forbade foresaw forsook outgrew outran overcame overthrew overtook rewrote
  shrank slew smote sprang stank strode strove trod undertook undid withdrew fell grew shook
  """

const participles = """
  arisen awoken befallen forbidden foreseen forsaken outgrown overgrown overthrown overtaken
  rewritten shrunk slain smitten sprung stunk striven trodden undertaken undone withdrawn
  hewn mown shorn sown strewn swollen fallen grown shaken
  """

const both = """
  beheld bred burnt clung dealt dreamt dwelt flung foretold freed disagreed leant learnt misled
  overheard rebuilt slung slunk smelt spat sped spelt spilt spoilt strung stuck stung unbound
  unwound upheld withheld withstood wrung held kept sought
  """

// Whether the word has this form and not the present, once any question about it is answered.
fn is_read_as(word: Str, form: Form) -> Bool {
  known = Lexicon.new().senses(word)
  found = if known.is_empty() { senses(word, :transitive) } else { known }
  forms = found.filter_map(sense => if sense is :verb(its, _) { some(its) } else { none })
  forms.has(form) and not forms.has(:base)
}

test "no common irregular verb is taken for a present tense" {
  expect "{pasts} {both}".words().filter(word => not is_read_as(word, :past)) == []
  expect "{participles} {both}".words().filter(word => not is_read_as(word, :participle)) == []
}
