// The proof takes the grammar's moves as given. These tests say what's English without asking it.
import ./samples { parsed }
import ./threads

const first_verbs: List<Text> = ["am ice", "was ice", "shiver", "fell", "can shiver"]
const third_verbs: List<Text> = ["is ice", "was ice", "shivers", "fell", "can shiver"]
const plural_verbs: List<Text> = ["are ice", "shiver", "fell", "can shiver"]

// Each unfinished sentence, and just those of the `endings` that make it a whole one.
table Beginning | text: Str                          | takes: List<Text> {
  first         | "I"                                | first_verbs
  third         | "I wait while the moon"            | third_verbs
  plural        | "we"                               | plural_verbs
  joint         | "I wait while you and I"           | plural_verbs
  far_subject   | "I wait while the moons behind it" | plural_verbs
  relative      | "I hold a moon that"               | third_verbs + ["I carry"]
  modal         | "we cannot"                        | ["be ice", "shiver"]
  infinitive    | "I want to"                        | ["be ice", "shiver"]
  perfect       | "I've"                             | ["fallen"]
  transitive    | "I carry"                          | ["me", "the moon", "ice", "moons"]
  preposition   | "I wait without"                   | ["me", "the moon", "ice", "moons"]
  the           | "I carry the"                      | ["moon", "orchard", "ice", "moons"]
  a             | "I carry a"                        | ["moon"]
  an            | "I carry an"                       | ["orchard"]
  every_        | "I carry every"                    | ["moon", "orchard"]
  three         | "I carry three"                    | ["moons"]
  leaning       | "I wait because"                   | ["I shiver"]
  second        | "I wait while you and"             | ["I shiver"]
  wanting       | "I refuse"                         | ["to shiver"]
  linking       | "I seem"                           | ["numb", "to shiver"]
  continuing    | "I keep"                           | ["shivering", "me", "the moon", "ice", "moons"]
  letting       | "I let you"                        | ["be ice", "shiver"]
}

const endings: List<Text> = [
  "am ice", "is ice", "are ice", "was ice", "be ice", "shiver", "shivers", "fell", "fallen",
  "can shiver", "can shivers", "she", "me", "the moon", "moon", "orchard", "ice", "moons",
  "a moons", "an moon", "the the moon", "I shiver", "I shivers", "me shiver", "I carry", "am I",
  "to shiver", "shivering", "numb", "can do shiver",
]

fn is_whole(after: Reading?) -> Bool {
  after is some(reading) and reading.parses.any(move => move.parse.is_finished())
}

test "across the page, Charon can finish Pluto's sentence only in English" {
  begun = each(Beginning.all)
  before = Threads {}.after_pluto(parsed(begun.text)).across
  found = endings.filter(right => is_whole(before.fit(parsed(right).tokens)?.reading))
  expect found.sorted() == begun.takes.sorted()
}

test "down his column, Charon can finish his own sentence only in English" {
  begun = each(Beginning.all)
  found = endings.filter(right => {
    is_whole(threads.after_rows(["", ""].map(parsed), [parsed(begun.text), parsed(right)])?.charon)
  })

  expect found.sorted() == begun.takes.sorted()
}

test "Charon can't punctuate his way out of an unfinished sentence" {
  begun = each(Beginning.all)
  right = "{begun.text}{each(".", ", I wait", ". I wait")}"
  expect threads.after_rows([parsed("")], [parsed(right)]) is none
}

test "a numeral agrees with the noun that Charon gives it" (drawn: u16) {
  count = each(0, 1, 2, 1000, Int(drawn))
  before = Threads {}.after_pluto(parsed("I carry {count.with_commas()}")).across
  for (right, is_plural) in [
    ("moon", false),
    ("old moon", false),
    ("moons", true),
    ("old moons", true),
  ] {
    expect is_whole(before.fit(parsed(right).tokens)?.reading) == (is_plural == (count != 1))
  }
}
