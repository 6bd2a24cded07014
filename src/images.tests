import ./lexicon { Lexicon }
import ./samples { parsed }

fn echoes(pluto: [Str], echo: Echo) -> List<Text> {
  gather(pluto.map(parsed)).filter(found => found.echo == echo).map(found => found.spelling)
}

test "the poet's images come first, and then their kin" {
  pluto = ["I am a river", "of ice"]
  expect echoes(pluto, :repeated) == ["ice"]
  expect echoes(pluto, :kindred).has("frost")
  expect echoes(pluto, :recalled) == ["river"]
  expect echoes(pluto, :lingering).has("tide")
  expect echoes(pluto, :unrelated).has("orchard")
}

test "a word is echoed in the sense that the poet used" {
  expect echoes(["the leaves"], :repeated) == ["leaves"]
  expect echoes(["the leaves"], :kindred).has("orchard")
  expect echoes(["she leaves"], :repeated).has("leaving")
  expect not echoes(["she leaves"], :kindred).has("orchard")
}

test "a taught word is an image too" {
  var known = Lexicon.new()
  known.teach("tholin", [:noun(:mass)])
  expect gather([Line.parse("I am tholin", known)])[0]
    == Image { spelling: "tholin", sense: :noun(:mass), root: "tholin", echo: :repeated }
}

test "a number isn't an image, wherever it stands" (drawn: u16) {
  set_time_limit(120s)
  number = each("{drawn}", Int(drawn).with_commas(), "{drawn}.5")
  for pluto in ["I keep # moons", "I was #", "in #", "the # moons", "# years"] {
    expect not gather([parsed(pluto.replace("#", number))]).any(found => found.spelling == number)
  }
}
