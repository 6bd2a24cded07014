import ./lexicon

fn opened(rows: [Text]) -> Reopened {
  var rng = random.new(1)
  reopen("{manuscript.heading}\n{rows.join("\n")}\n", edit rng)
}

fn is_kept(rows: [Text]) -> Bool {
  reopened = opened(rows.map(row => "{row} [locked]")) catch _ { return false }
  every at, right in reopened.draft.charon { rows[at].ends_with("| {right.text()}") }
}

test "any singular or mass noun can describe the next, in a line that's written for Charon" {
  nouns = lexicon.entries.filter(entry => entry.sense is :noun(:singular | :mass))
  dropped = nouns.filter(noun => not is_kept(["I keep a heart | behind the {noun.spelling} door"]))
  expect dropped.map(noun => noun.spelling) == []
}

test "it can do so wherever the next noun can stand, and the file then opens the same way again" {
  row = each(
    "I wait | in an ice house",
    "I wait | behind these kitchen doors",
    "I wait | behind kitchen doors",
    "I wait | behind the old stone kitchen door",
    "I wait | in the winter sun's light",
    "I wait | every winter night",
    "I wait | and the kitchen doors are open",
    "I keep the | kitchen chairs",
    "I wait | under the samovar lid",
  )
  first = opened(["{row} [locked]"])
  var rng = random.new(2)
  again = reopen(manuscript.render(first.draft, memo.write(first.draft, first.known)), edit rng)
  expect is_kept([row]) and again.draft == first.draft and not again.is_changed
}

test "the described noun still has to agree, and to be in the same line" {
  rows = each<List<Text>>(
    ["I wait | in a stone houses"],
    ["I wait | behind these kitchen door"],
    ["I wait | behind kitchen door"],
    ["I wait | behind the kitchens door"],
    ["I wait | in a ice house"],
    ["I wait | behind the kitchen, door"],
    ["I wait | and the kitchen doors is open"],
    ["I wait | behind these kitchen"],
    ["I keep the kitchen | chairs"],
    ["I wait | behind the kitchen", "| chair"],
  )
  expect not is_kept(rows)
}

test "a plural possessive is one in either column of a file, even if it was saved as a plural" {
  expect is_kept(["I wait | under the stars' light"]) and is_kept(["I keep the stars' | old rooms"])
  expect not is_kept(["I keep the stars' | in a language of rooms"])

  var known = lexicon.Lexicon.new(), draft = Poem.new(), rng = random.new(1)
  known.teach("tholins", [:noun(:plural)])
  draft.write(0, Line.parse("I keep the tholins'", known), [line.silence])
  saved = manuscript.render(draft, memo.write(draft, known))
  expect saved.contains(`[[3,[{"noun":"plural"}]]]`)
  expect not reopen(saved, edit rng).draft.threads_after(1).pluto.can_end()
}
