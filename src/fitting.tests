// The proof takes the grammar's moves as given. These tests say what's English without asking it.
import ./samples { parsed }
import ./threads

const first_verbs: List<Text> = ["am ice", "was ice", "shiver", "fell", "can shiver"]
const third_verbs: List<Text> = ["is ice", "was ice", "shivers", "fell", "can shiver"]
const plural_verbs: List<Text> = ["are ice", "shiver", "fell", "can shiver"]

// Each unfinished sentence, and just those of the `endings` that make it a whole one.
table Beginning | text: Str                          | takes: List<Text> {
  first         | "I"                                | first_verbs
  third         | "I wait while the moon"            | third_verbs
  plural        | "we"                               | plural_verbs
  joint         | "I wait while you and I"           | plural_verbs
  far_subject   | "I wait while the moons behind it" | plural_verbs
  relative      | "I hold a moon that"               | third_verbs + ["I carry"]
  modal         | "we cannot"                        | ["be ice", "shiver"]
  infinitive    | "I want to"                        | ["be ice", "shiver"]
  perfect       | "I've"                             | ["fallen"]
  transitive    | "I carry"                          | ["me", "the moon", "ice", "moons"]
  preposition   | "I wait without"                   | ["me", "the moon", "ice", "moons"]
  the           | "I carry the"                      | ["moon", "orchard", "ice", "moons"]
  a             | "I carry a"                        | ["moon"]
  an            | "I carry an"                       | ["orchard"]
  every_        | "I carry every"                    | ["moon", "orchard"]
  three         | "I carry three"                    | ["moons"]
  leaning       | "I wait because"                   | ["I shiver"]
  second        | "I wait while you and"             | ["I shiver"]
  wanting       | "I refuse"                         | ["to shiver"]
  linking       | "I seem"                           | ["numb", "to shiver"]
  continuing    | "I keep"                           | ["shivering", "me", "the moon", "ice", "moons"]
  letting       | "I let you"                        | ["be ice", "shiver"]
}

const endings: List<Text> = [
  "am ice", "is ice", "are ice", "was ice", "be ice", "shiver", "shivers", "fell", "fallen",
  "can shiver", "can shivers", "she", "me", "the moon", "moon", "orchard", "ice", "moons",
  "a moons", "an moon", "the the moon", "I shiver", "I shivers", "me shiver", "I carry", "am I",
  "to shiver", "shivering", "numb", "can do shiver",
]

fn is_whole(after: Reading?) -> Bool {
  after is some(reading) and reading.ways.any(way => way.parse.is_finished())
}

test "across the page, Charon can finish Pluto's sentence only in English" {
  begun = each(Beginning.all)
  before = Threads {}.after_pluto(parsed(begun.text)).across
  found = endings.filter(right => is_whole(before.fit(parsed(right).tokens)?.reading))
  expect found.sorted() == begun.takes.sorted()
}

test "down his column, Charon can finish his own sentence only in English" {
  begun = each(Beginning.all)
  found = endings.filter(right => {
    is_whole(threads.after_rows(["", ""].map(parsed), [parsed(begun.text), parsed(right)])?.charon)
  })

  expect found.sorted() == begun.takes.sorted()
}

test "Charon can't punctuate his way out of an unfinished sentence" {
  begun = each(Beginning.all)
  right = "{begun.text}{each(".", ", I wait", ". I wait")}"
  expect threads.after_rows([parsed("")], [parsed(right)]) is none
}

test "a numeral agrees with the noun that Charon gives it" (drawn: u16) {
  count = each(0, 1, 2, 1000, Int(drawn))
  before = Threads {}.after_pluto(parsed("I carry {count.with_commas()}")).across
  for (right, is_plural) in [
    ("moon", false),
    ("old moon", false),
    ("moons", true),
    ("old moons", true),
  ] {
    expect is_whole(before.fit(parsed(right).tokens)?.reading) == (is_plural == (count != 1))
  }
}

// Adds these lines of Charon's, one to a row, to Pluto's words across the page.
fn across_after(left: Str, rights: [Text]) -> Reading? {
  var across = Threads {}.after_pluto(parsed(left)).across
  for right in rights {
    across = (try across.fit(parsed(right).tokens)).reading.next_row()
  }

  across
}

fn can_follow(left: Str, rights: [Text]) -> Bool { across_after(left, rights) is not none }

// Each way to put a verb before its subject, for a singular and for a plural.
const inversions: List<(Text, Text)> = [
  ("there is", "there are"),
  ("there was", "there were"),
  ("there's", "there aren't"),
  ("here is", "here are"),
  ("here's always", "here are just"),
  ("there has never been", "there have never been"),
  ("there seems to be", "there seem to be"),
  ("I know there is", "I wait where there are"),
  ("is there", "why are there"),
  ("why does", "why do"),
  ("how has", "why have"),
  ("where is", "where are"),
  ("was", "were"),
  ("what does", "what do"),
  ("what is", "what are"),
  ("who is", "who are"),
]

test "a subject that Charon supplies agrees with the verb before it" {
  (singular, plural) = each(inversions)

  // Pluto may begin the subject, and Charon may take two rows over it.
  (begun, before_noun) = each<(Str, List<Text>)>(
    ("", ["the"]),
    ("", ["your old"]),
    ("", ["burning"]),
    ("no", [""]),
    ("the", ["burning"]),
    ("the", ["so bare and old"]),
    ("the moon's", [""]),
    ("the", ["nameless and gentle", "deep"]),
  )
  for (verb, is_plural) in [(singular, false), (plural, true)] {
    // In "what is burning glaciers", they're an object.
    may_be_object = verb.words().first() is some("what" | "who") and begun == ""
    if may_be_object and before_noun == ["burning"] { continue }
    for (noun, is_plural_noun) in [("bread", false), ("glaciers", true)] {
      rights = before_noun[..before_noun.size - 1] + ["{before_noun[before_noun.size - 1]} {noun}"]
      expect can_follow("{verb} {begun}", rights) == (is_plural == is_plural_noun)
    }
  }
}

test "so does a pronoun, or a clause with \"what\"" {
  subjects: List<Text> = ["I", "you", "nothing", "what I carry"]
  (verb, agreeing) = each<(Str, List<Text>)>(
    ("why am", ["I"]),
    ("why do", ["I", "you"]),
    ("why does", ["nothing", "what I carry"]),
    ("there is", ["nothing", "what I carry"]),
    ("why can", subjects),
  )
  expect subjects.filter(subject => can_follow(verb, [subject])) == agreeing
}

test "no other noun has to agree with that verb" {
  left = each(
    "there is no word for",
    "there is ice and",
    "there is in the",
    "there will be no",
    "why does the moon carry",
    "what is holding the",
    "who has the",
    "the moon there is",
  )
  expect can_follow(left, ["bread"]) and can_follow(left, ["glaciers"])
}

test "Charon gives a noun to the poet's \"if there were a\", but not to \"there are a\"" {
  expect can_follow("if there were a", ["glacier"]) and not can_follow("there are a", ["glacier"])
  expect not can_follow("there were", ["a glacier"])
}

test "after \"or\", Charon's verb agrees with the nearer noun" {
  (subject, takes) = each<(Str, List<Text>)>(
    ("the moon or the sun", third_verbs),
    ("the stars or the sun", third_verbs),
    ("no stars nor ice", third_verbs),
    ("the stars in the sky or the sun", third_verbs),
    ("the moon or the stars", plural_verbs),
    ("the moon or the sun and the sea", plural_verbs),
    ("you or I", first_verbs),
    ("the moons of ice or stone", plural_verbs),  // Here "or" is inside the one subject.
  )
  asides = each<List<Text>>([], ["beneath all this ash"], ["counting moons in my sleep"])
  verbs = Set.of(first_verbs + third_verbs + plural_verbs).keys()
  found = verbs.filter(verb => is_whole(across_after(subject, asides + [verb])))
  expect found.sorted() == takes.sorted()
}

test "any noun that Charon gives to a word for a number above one is plural" {
  number = each(
    "a hundred",
    "a thousand",
    "a million",
    "a billion",
    "a dozen",
    "a few",
    "few",
    "the few",
    "two hundred",
    "a hundred thousand",
    "my thousand old",
    "several",
    "my forty-two",
  )
  left = each("I keep {number}", "{number}", "why can {number}")
  between = each<List<Text>>([], ["borrowed and empty"])
  nouns: List<Text> = ["bread", "glacier", "glaciers", "hollow bread", "hollow glaciers"]
  expect nouns.filter(noun => can_follow(left, between + [noun])) == ["glaciers", "hollow glaciers"]
}

test "the number has no say in any other noun" {
  left = each("I keep a hundred words for", "I keep a few men's")
  expect can_follow(left, ["bread"])
}

const never_before_nouns: List<Text> = ["asleep", "awake", "afraid", "alive", "alone", "gone"]

test "Charon never has \"asleep\" or its like before a noun, whoever gives the rest" {
  (left, rights) = each<(Str, List<Text>)>(
    ("I wait", ["like the # room"]),
    ("", ["I am the # one"]),
    ("I wait", ["each # year"]),
    ("I wait", ["among the so # rooms"]),
    ("I wait", ["among the old and # rooms"]),
    ("I carry the", ["#"]),
    ("I carry the", ["# and old"]),
    ("I carry", ["# rooms"]),
    ("you are #", ["rooms"]),
    ("I carry the # old", ["rooms"]),
  )
  words = never_before_nouns + ["numb"]
  expect words.filter(word => {
    can_follow(left.replace("#", word), rights.map(right => right.replace("#", word)))
  }) == ["numb"]
}

test "he may have those words anywhere else that an adjective can stand" {
  right = each("I too am #", "I seem so #", "I am old and #", "I wait # as a moon", "#, I wait")
  word = each(never_before_nouns)
  expect is_whole(across_after("", [right.replace("#", word)]))
}
