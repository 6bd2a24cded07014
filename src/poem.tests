import ./samples { parsed, poem_of }

fn two_rows() -> Poem {
  poem_of(["I keep a heart | and I carry a lamp", "that burns | in the dark"])
}

test "the across reading joins the halves of each row" {
  expect two_rows().across().map(row => row.join(" "))
    == ["I keep a heart and I carry a lamp", "that burns in the dark"]
}

test "a line has to fit both of its readings" {
  var draft = Poem.new()

  // only across
  expect draft.write(0, parsed("I keep a heart"), [parsed("of ice")]) fails Misfit {}
  expect draft.write(0, parsed("I shiver"), [parsed("I wait")]) fails Misfit {}  // only down
  expect draft == Poem.new()
}

test "a line is refused if it would print other words than the ones that fit" {
  var draft = Poem.new()
  right = Line { ..parsed("in a language of maps"), words: parsed("in a language of map").words }
  expect draft.write(0, parsed("I wait"), [right]) fails Misfit {}
}

test "a revision takes new answers only for unlocked rows" {
  var draft = two_rows()
  draft.set_lock(1, true)
  draft.write(0, parsed("I keep a star"), [parsed("and I hold a candle"), parsed("under the ice")])
  expect draft.charon.map(right => right.text()) == ["and I hold a candle", "in the dark"]
  expect draft.pluto.map(left => left.text()) == ["I keep a star", "that burns"]
}

test "a revision that strands a locked line is refused" {
  var draft = two_rows()
  draft.set_lock(1, true)
  before = copy draft
  expect draft.write(1, parsed("that carries my"), before.charon) fails Misfit {}
  expect draft == before
}
