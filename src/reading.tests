import ./lexicon
import ./samples { parsed }

fn after(text: Str) -> Reading { fresh.follow(parsed(text).tokens).reading }
fn fits(before: Reading, text: Str) -> Bool { before.fit(parsed(text).tokens) is not none }

test "an unfinished sentence carries over the end of a row" {
  before = after("I keep the").next_row()
  expect not before.can_end()
  expect fits(before, "ice") and not fits(before, each("the ice", "I wait", "under the ice"))
}

test "a finished sentence gives way to a new one only after a break" {
  expect not fits(after("I shiver"), "the moon waits")
  expect fits(after("I shiver").next_row(), "the moon waits")
  expect fits(after(each("I shiver.", "I shiver,")), "the moon waits")
}

test "an ambiguous ending stays open both ways" {
  expect fits(after("I hold the dark"), each("moon", "in my hands"))
}

test "a and an are followed by the right sound" {
  expect fits(after("I am an").next_row(), "old moon") and fits(after("I am a"), "moon")
  expect not fits(after("I am an").next_row(), "moon") and not fits(after("I am a"), "old moon")
}

test "Charon's punctuation has to fit too" {
  expect fits(fresh, each("in the dark, I wait.", "a small moon, I wait"))
  expect not fits(
    fresh,
    each("small moon, I wait", "under my.", "I, wait", "I carry, the ice", "when I wait."),
  )
}

test "Charon takes no license, and can't build on one that the poet didn't need" {
  expect not fits(fresh, "am I cold")
  expect not fits(after("I hold the moon"), "glacier")
}

test "a line outside the grammar is picked up where it was lost" {
  passage = fresh.follow(parsed("in the the moon carries").tokens)
  expect passage.lost_at == "the"
  expect fits(passage.reading, "me") and not passage.reading.can_end()
}

test "any words at all can be followed" (any_tokens: List<Token>) {
  expect fresh.follow(any_tokens).reading.ways[0].strain == 0
}

test "the numeral 1 doesn't take a plural" {
  expect not fits(after("I am the ghost of 1"), "gentle absences")
}

const numbers_in_words = """
  two three four five six seven eight nine ten eleven twelve thirteen fourteen fifteen sixteen
  seventeen eighteen nineteen twenty thirty forty fifty sixty seventy eighty ninety twenty-one
  forty-two ninety-nine hundred thousand dozen
  """

fn is_followed(text: Str) -> Bool {
  passage = fresh.follow(parsed(text).tokens)
  passage.lost_at is none and passage.reading.can_end()
}

test "any number in words can follow \"the\", \"these\", \"those\" or a possessive" {
  owner = each("the", "these", "those", "my", "her", "its", "their", "Pluto's", "the planet's")
  between = each("", "first", "last cold")
  sentence = each("# moons turn", "I carry # old moons", "in # years I wait")
  numbers = numbers_in_words.words().list() + ["two hundred", "twenty two"]
  expect numbers.filter(
    number => not is_followed(sentence.replace("#", "{owner} {between} {number}"))
  ) == []
}

test "a number after a possessive agrees with its noun, even in the next row" {
  (number, noun, other) = each(("one", "glacier", "glaciers"), ("three", "glaciers", "glacier"))
  before = after("I carry my {number}").next_row()
  expect before.fit(parsed(noun).tokens)?.reading.can_end() == true
  expect before.fit(parsed(other).tokens)?.reading.can_end() != true
}

test "a number can't follow \"a\", and Charon never puts his after another" {
  expect fresh.follow(parsed("I carry a two moons").tokens).lost_at == "two"
  expect not fits(after("I carry {each("three", "the three", "a thousand", "a few")}"), "two moons")
}

const owners: List<Str> = [
  "the moon",
  "my old mother",
  "winter",
  "mother",
  "Pluto",
  "nothing",
  "the light of the moon",
  "when I wait the moon",
  "I shiver, and the moon",
]

test "after any noun, 's can stand for \"is\" or \"has\"" {
  owner = each(owners)
  rests = [
    "a stone",
    "in the water",
    "gone",
    "bright",
    "so pale",
    "not here",
    "rising",
    "broken",
    "my mother's face",
    "fallen",
    "been a stone",
    "taken my name",
    "come and the stars turn",
  ]
  expect rests.filter(rest => not is_followed("{owner}'s {rest}")) == []

  // The row may end at the "'s".
  expect rests.filter(rest => {
    passage = after("{owner}'s").next_row().follow(parsed(rest).tokens)
    passage.lost_at is not none or not passage.reading.can_end()
  }) == []
}

test "a possessive that reads through to a noun stays one, whoever gives the noun" {
  begun = after("{each(owners)}'s")
  expect begun.likeliest().needs.last() is some(:noun(_, _))

  rest =
    parsed(each("face", "light", "cold", "pale light", "rising tide", "shadow's cold light")).tokens
  charons = begun.fit(rest) else panic("the noun fits")
  for ended in [begun.follow(rest), begun.next_row().follow(rest), charons] {
    expect ended.reading.ways.all(way => way.parse.verb != :verb(:third))
    expect ended.reading.follow(parsed("is ice").tokens).reading.can_end()
  }
}

test "'s is a verb only where \"is\" could be, and only for the poet" {
  text = each("I carry the moon's a stone", "the children's a stone", "you and the moon's a stone")
  expect fresh.follow(parsed(text).tokens).lost_at == "a"
  expect not fits(fresh, "the moon's a stone")
}

test "after a noun and \"that\", the poet's next line may go on in any sense of the word" {
  (begun, rest) = each(
    ("I love the moon that", "turns for me"),
    ("I love the moon that", "you gave me"),
    ("I love the moon that", "night forgot"),
    ("I loved the moon that", "night"),
    ("I loved the moon that", "cold morning"),
    ("I give the moon that", "and I wait"),
    ("I give the moon that,", "and I wait"),
    ("I hold the moon, that", "is all I know"),
    ("I want something that", "burns"),
  )
  var before = after(begun).next_row()
  if each(false, true) { before = before.follow([]).reading.next_row() }  // A row may be silent.
  passage = before.follow(parsed(rest).tokens)
  expect passage.lost_at is none and passage.reading.can_end()
}

test "\"that\" can end a sentence if the word before it isn't read as a noun" {
  expect is_followed(
    each("I love that", "the moon faces that", "I sing of that", "I keep all that")
  )
}

// Returns the ways to break the sentence over two rows in which it's lost, or couldn't end.
fn unfollowed_breaks(sentence: Str) -> List<Text> {
  words = sentence.words().list()
  halves = List.filled_by(words.size, cut => (words[..cut].join(" "), words[cut..].join(" ")))
  halves.filter_map(((first, second)) => {
    above = fresh.follow(parsed(first).tokens)
    below = above.reading.next_row().follow(parsed(second).tokens)
    is_whole = above.lost_at is none and below.lost_at is none and below.reading.can_end()
    if is_whole { none } else { some("{first} / {second}") }
  })
}

test "the poet is followed wherever English lets a subject and its verb differ" {
  sentence = each(
    "the moon or the sun shines",
    "the moon or the stars shine",
    "the moon or the sun flares fell",
    "no moon nor sun shine",
    "the moons of ice or stone shine",
    "the stars of winter or moonlight falls",
    "the stars in the sea or the sky sleep",
    "there's two moons",
    "there are a handful of stars",
    "there are the moon and the sun",
    "I wish there were no moon",
  )
  expect unfollowed_breaks(sentence) == []
}

test "the poet's \"a hundred\" may describe a singular" {
  expect is_followed(each("I keep a hundred year silence", "a thousand year old moon shines"))
}

test "the poet may still put \"asleep\" before a noun, and make other words of it" {
  expect is_followed(each("the half asleep child sings", "I keep my aloneness", "I feel aliveness"))
  expect unfollowed_breaks("if the half asleep sun shines, I hold the wide awake stars") == []
  expect is_followed(each("I sing alone", "I wake afraid"))
}

test "any plural in -s with an apostrophe is read as its singular is with \"'s\"" {
  mark = each("'", "’")
  plurals = lexicon.entries
    .filter(entry => entry.sense == :noun(:plural) and entry.spelling.ends_with("s"))
    .map(entry => entry.spelling)

  wanted = after("I carry the moon's").likeliest()
  expect plurals.filter(plural => {
    begun = after("I carry the {plural}{mark}")
    not begun.ways.all(way => way.parse == wanted)
      or not fits(begun, "old glaciers")
      or not is_followed("the {plural}{mark} light falls")
  }) == []
}

test "an apostrophe that closes a quotation makes no possessive, and any other does" {
  (verse, is_waiting) = each(
    ("you said 'the stars'", false),
    ("you said ‘the stars’", false),
    ("you said '...the stars'", false),
    ("you said \"'the stars'\"", false),
    ("you said 'I don't count the stars'", false),
    ("you said 'the stars' and I wait", false),
    ("you said 'the moons' shadows'", false),
    ("you said ‘the stars’ light falls’", false),
    ("you said \"I keep the stars'", true),
    ("you said 'wait', and I keep the stars'", true),
    ("you said 'wait,' and I keep the stars'", true),
    ("you said 'the stars' and I keep the moons'", true),
    ("I keep the moons' shadows and the stars'", true),
  )
  expect fresh.follow(parsed(verse).tokens).lost_at is none
  expect after(verse).can_end() != is_waiting
  expect (after(verse).likeliest().needs.last() is some(:noun(_, _))) == is_waiting
}

test "the apostrophe of \"'tis\" opens no quotation" {
  verse = "{each("'tis", "’tis", "'til", "'neath")} the stars'"
  expect after(verse).likeliest().needs.last() is some(:noun(_, _))
}

test "the poet is still followed if no noun comes after such an apostrophe" {
  sentence = each(
    "the light is the stars' and I wait",
    "the light is the stars' alone, and I wait",
    "the light is the stars' own and I wait",
    "I keep the stars' and the moons' light",
    "I keep the glass' and wait",
  )
  expect unfollowed_breaks(sentence) == []
  expect is_followed("the moon always leaves'")  // This closes a quotation from a row above.
}

test "any adjective can finish \"grow\" and its like, and the next row may still give it a noun" {
  begun =
    each("I grow", "she felt", "we are turning", "it has become", "I want to get", "I grow so")
  adjectives = lexicon.entries.filter(entry => entry.sense.general() is :adjective)
  expect adjectives.filter(entry => not is_followed("{begun} {entry.spelling}")) == []
  expect unfollowed_breaks("{begun.trim_suffix(" so")} old roses") == []
  expect not after("{each("I keep", "I carry", "I grow the")} old").can_end()
}

test "\"the dead\" can stand wherever a plural can, and \"dead\" can still describe a noun" {
  sentence = each("I carry #", "# sing", "I wait among #", "there are #", "# that sing are cold")
  for thing in ["the dead", "my dead", "the quiet dead", "the dead moons"] {
    expect is_followed(sentence.replace("#", thing))
  }

  expect unfollowed_breaks(each("I carry the dead leaves", "the dead face masks fell")) == []
  expect not fits(after("the dead"), "is numb") and fits(after("the dead"), "are numb")
  expect not after(each("I carry dead", "I carry a dead")).can_end()
}

test "a form of \"be\" can finish a clause that begins with \"where\"" {
  begun = each("I know", "I go", "I say", "I love the room", "I shiver, and I wait")
  clause = each(
    "I am",
    "you are",
    "the moon that follows me is",
    "it was",
    "the stars and the sea were",
    "you aren't",
    "you will be",
    "I want to be",
    "I've been",
    "the moon's been",
  )
  expect is_followed("{begun} where {clause}") and is_followed("where {clause}, I wait")
  expect unfollowed_breaks("{begun} where {clause} cold") == []
  expect not after("{begun} because {clause}").can_end()
}

test "\"been\" can finish a clause after \"ever\" or \"never\"" {
  sentence =
    each("I have never been", "I never have been", "nothing has ever been", "have you ever been")
  expect unfollowed_breaks(sentence) == [] and unfollowed_breaks("{sentence} cold") == []
}

test "no other \"be\" can end a sentence" {
  expect not after(
    each(
      "I am",
      "I have been",
      "I have always been",
      "I never am",
      "I will never be",
      "I never sleep, and I have been",
      "where you sleep, I am",
      "where you sleep I am",
      "I wait where you hold the moon that is",
      "I wait where the moon that is",
      "I wait where there is",
      "there has never been",
      "I know where you're",
      "I know where the moon's",
    )
  ).can_end()
}
