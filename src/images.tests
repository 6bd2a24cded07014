import ./lexicon { Lexicon }
import ./samples { parsed }

fn echoes(pluto: [Str], echo: Echo) -> List<Text> {
  gather(pluto.map(parsed)).filter(found => found.echo == echo).map(found => found.spelling)
}

test "the poet's images come first, and then their kin" {
  pluto = ["I am a river", "of ice"]
  expect echoes(pluto, :repeated) == ["ice"]
  expect echoes(pluto, :kindred).has("frost")
  expect echoes(pluto, :recalled) == ["river"]
  expect echoes(pluto, :lingering).has("tide")
  expect echoes(pluto, :unrelated).has("orchard")
}

test "a word is echoed in the sense that the poet used" {
  expect echoes(["the leaves"], :repeated) == ["leaves"]
  expect echoes(["the leaves"], :kindred).has("orchard")
  expect echoes(["she leaves"], :repeated).has("leaving")
  expect not echoes(["she leaves"], :kindred).has("orchard")
}

test "a taught word is an image too" {
  var known = Lexicon.new()
  known.teach("tholin", [:noun(:mass)])
  expect gather([Line.parse("I am tholin", known)])[0]
    == Image { spelling: "tholin", sense: :noun(:mass), root: "tholin", echo: :repeated }
}

test "a number isn't an image, wherever it stands" (drawn: u16) {
  set_time_limit(120s)
  number = each("{drawn}", Int(drawn).with_commas(), "{drawn}.5")
  for pluto in ["I keep # moons", "I was #", "in #", "the # moons", "# years"] {
    expect not gather([parsed(pluto.replace("#", number))]).any(found => found.spelling == number)
  }
}

fn is_echoed(word: Str, verse: Str, known: Lexicon) -> Bool {
  gather([Line.parse(verse.replace("#", word), known)]).any(found => found.spelling == word)
}

test "the superlative of no known adjective is an image, wherever it stands" {
  set_time_limit(120s)
  verse = each("I am the #", "I keep the # moons", "I was # once")
  adjectives = lexicon.entries.filter(entry => entry.sense is :adjective)
  forms = adjectives.flat_map(entry => {
    root = entry.spelling
    spellings: List<Text> = [
      "{root}est",
      "{root}st",
      "{root}{root.last_bytes(1)}est",
      "{root.trim_suffix("y")}iest",
    ]
    spellings.filter(word => word.ends_with("est") and Lexicon.new().senses(word).has(:adjective))
  })

  expect forms.has("darkest") and forms.has("palest") and forms.has("dimmest")
  expect forms.filter(word => is_echoed(word, verse, Lexicon.new())) == []
}

test "a superlative that Charon asked about isn't an image, however it was explained" {
  word = each("sleekest", "grimmest", "eeriest", "farthest", "eldest", "second-darkest")
  var known = Lexicon.new()
  known.teach(word, each<List<Sense>>([:adjective], [:noun(:singular)], [:noun(:mass)]))
  expect not is_echoed(word, each("I am the #", "I keep the # moons"), known)
}

test "a word that only ends as a superlative does is still an image" {
  var known = Lexicon.new()
  for word in ["tempest", "guest", "crest", "priest"] { known.teach(word, [:noun(:singular)]) }
  for word in ["modest", "earnest"] { known.teach(word, [:adjective]) }
  word =
    each("forest", "harvest", "honest", "tempest", "guest", "crest", "priest", "modest", "earnest")
  expect is_echoed(word, "I am the #", known)
}
