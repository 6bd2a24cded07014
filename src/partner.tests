import ./lexicon
import ./report
import ./samples { parsed }

fn first_offers(pluto: Str, seed: Int, nearby: [Line] = []) -> List<Offer> {
  var rng = random.new(seed)
  offers(Threads {}.after_pluto(parsed(pluto)), [parsed(pluto)], nearby, edit rng)
}

const first_lines: List<Text> = [
  "I keep a heart of ice",
  "I am made of",
  "I carry the",
  "I am an",
  "the distant sun",
  "I",
  "we cannot",
  "when the snow falls",
  "I shiver and",
  "The sun is gone.",
  "do you remember me?",
]

test "every offer fits both readings" {
  pluto = each(first_lines)
  before = Threads {}.after_pluto(parsed(pluto))
  for offer in first_offers(pluto, 1) { expect before.after_charon(offer.line) == offer.threads }
}

test "every offer prints the words that were fitted" {
  misprints = first_offers(each(first_lines), 2).filter(offer => not offer.line.reads_as_printed())
  expect misprints.map(offer => offer.line.text()) == []
}

test "the best offer leaves the shared sentence needing what Pluto's needs" {
  best = first_offers(each(first_lines), each(1..4))[0].threads
  expect best.across.ways.any(way => way.parse.needs == best.pluto.likeliest().needs)
}

test "the best offer echoes the poet's image" {
  pluto = each("I am a river", "I am a glacier", "I am an orchard")
  kin = images.gather([parsed(pluto)]).filter(image => image.echo != :unrelated)
  said = first_offers(pluto, each(1..6))[0].line.spellings()
  expect kin.any(image => said.has(image.spelling))
}

test "a whole sentence is answered with one" {
  best = first_offers("The sun is gone.", each(1..4))[0].line.text()
  expect best[0] is 'A'..='Z' and best.ends_with(".")
}

test "Charon doesn't repeat himself" {
  seed = each(1..4)
  said = first_offers("I am a river", seed)[0].line
  expect first_offers("I am a river", seed, [said])[0].line != said
}

test "a line is left dangling only if Pluto's is" {
  expect first_offers("I carry the", 1).any(offer => offer.line.text().ends_with(" the"))
  expect not first_offers("I shiver", 1).any(offer => offer.line.text().ends_with(" the"))
}

// Each of these nouns is then his only in the plural, so he has none for "beyond the last {moon}".
test "Charon still answers a line that has taken all his words of one kind" {
  plurals = lexicon.entries.filter(entry => entry.is_charons and entry.sense == :noun(:plural))
  pluto = plurals.map(entry => "the {entry.spelling}").join(", ")
  expect not first_offers(pluto, 1).is_empty()
}

// Lines that end in a noun, in each place where one can stand.
const lines_to_a_noun: List<Text> = [
  "I love the moon",
  "this is the door",
  "I count the stars",
  "the ice",
  "I give the moon",
  "I wait in the dark",
  "when I hold the light",
  "I wait every night",
  "I want something",
]

test "after a noun, the status and the offers are the same for \"that\" as for \"which\"" {
  (begun, mark) = (each(lines_to_a_noun), each("", " —"))
  answers = ["that", "which"].map(word => {
    before = Threads {}.after_pluto(parsed("{begun} {word}{mark}"))
    var rng = random.new(1)
    found = offers(before, [parsed(begun)], [], edit rng)
    (report.status(before), found.map(offer => offer.line.text()))
  })

  expect answers[0] == answers[1] and answers[0].0.starts_with("Pluto needs a verb")
}

// Each of these has its subject and all that its verb takes, so "that" would be left with no part.
test "after a noun and \"that\", Charon doesn't begin a clause that's whole without it" {
  best = first_offers("{each(lines_to_a_noun)} that", each(1..4))[0].line.text()
  expect not ["I know your", "we began as", "you taught me"].any(whole => best.starts_with(whole))
}

test "Charon echoes \"alive\" and its like, but in no offer before a noun" {
  word = each("asleep", "awake", "afraid", "alive")
  var rng = random.new(1), has_echo = false
  for next_row in ["I am", "I have", "I keep the", "I wait."] {
    pluto = [parsed("you are {word}"), parsed(next_row)]
    before = Threads {}.after_pluto(pluto[0]).after_pluto(pluto[1])
    for said in offers(before, pluto, [], edit rng).map(offer => offer.line.tokens) {
      at = said.find_where(token => token is :word(used) and used.spelling == word) else continue
      has_echo = true
      if said.get(at + 1) is some(:word(next)) {
        expect not next.senses.any(sense => sense is :noun(_))
      }
    }
  }

  expect has_echo
}
