import random
import ./duet
import ./line { silence }
import ./samples { parsed }

fn saved_and_read(draft: Poem, known: Lexicon) -> Memory {
  page = manuscript.parse(manuscript.render(draft, write(draft, known)))
  read(page.memos, page.rows)
}

test "every line comes back in the senses that it had, and so does every word that was taught" {
  var known = Lexicon.new(), draft = Poem.new(), rng = random.new(each(1..4))
  known.teach("samovar", [:noun(:singular)])
  duet.write(edit draft, 0, Line.parse("I keep a samovar", known), edit rng)
  known.teach("samovar", [:verb(:base, :intransitive)])
  duet.write(edit draft, 1, Line.parse("we samovar, like the light", known), edit rng)
  expect saved_and_read(draft, known) == Memory {
    known,
    pluto: draft.pluto.map(left => some(left)),
    charon: draft.charon.map(right => some(right)),
  }
}

test "any senses of a word come back" (senses: List<Sense>) {
  var known = Lexicon.new(), draft = Poem.new()
  known.teach("“tholin”", senses)
  known.teach("moon", senses)
  draft.write(0, Line.parse("ice, moon", known), [silence])
  expect saved_and_read(draft, known)
    == Memory { known, pluto: [draft.pluto[0]], charon: [silence] }
}

// "I moon" is written before "moon" is taught as a verb, and again after.
fn twins() -> (Poem, List<Text>) {
  var known = Lexicon.new(), draft = Poem.new()
  draft.write(0, parsed("I moon"), [silence])
  known.teach("moon", [:verb(:base, :intransitive)])
  draft.write(1, Line.parse("I moon", known), [silence, parsed("slowly")])
  (draft, write(draft, known))
}

test "a row keeps its own senses when it moves, or when its twin is removed" {
  (draft, memos) = twins()
  (first, second) = (Row { left: "I moon", right: "" }, Row { left: "I moon", right: "slowly" })
  expect read(memos, [second, first]).pluto == [draft.pluto[1], draft.pluto[0]]
  expect read(memos, [second]).pluto == [draft.pluto[1]]
}

test "half a row is recalled if the other is edited, and a new copy of a line isn't" {
  (draft, memos) = twins()
  rows = [
    Row { left: "I moon", right: "again" },
    Row { left: "I wait", right: "slowly" },
    Row { left: "I moon" },
    Row { left: "I moon" },
  ]
  memory = read(memos, rows)
  expect memory.pluto == [draft.pluto[0], none, draft.pluto[1], none]
  expect memory.charon == [none, draft.charon[1], none, none]
}

test "a memo that makes no sense is passed over" {
  damaged = each(
    "",
    `{"row":[`,
    `{"word":["ice",["moon"]]}`,
    `{"row":[{"line":"#","senses":[[1,["of"]]]},{"line":""}]}`,
  )
  expect read([damaged.replace("#", hash("ice"))], [Row { left: "ice" }])
    == Memory { known: Lexicon.new(), pluto: [none], charon: [none] }
}

test "an older memo that has \"awake\" as an adjective still gives Charon's line one sense" {
  saved = `{"row":[{"line":""},{"line":"#","senses":[[0,["adjective"]]]}]}`
  right = read([saved.replace("#", hash("awake"))], [Row { left: "", right: "awake" }]).charon[0]
    else panic("the line is recalled")
  expect right.reads_as_printed() and right.tokens is [:word(word)] and word.senses.size == 1
}
