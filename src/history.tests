import ./poem { Locked }
import ./samples { parsed, poem_of }

const revision = Step { kind: :revision, row: 0 }
const new_row = Step { kind: :new_row, row: 3 }

// Row 1 is revised, which costs Charon's line in row 2. Then row 4 is added, and costs the one in
// row 3.
fn versions() -> List<Poem> {
  [
    poem_of(["I shiver | and I wait", "I listen | in the dark", "I sing |"]),
    poem_of(["I stay | and I wait", "I listen | like a moth", "I sing |"]),
    poem_of(["I stay | and I wait", "I listen | like a moth", "I sing | beside you", "I go |"]),
  ]
}

fn both_steps() -> History {
  var past = History.new()
  past.record(revision, versions()[0], versions()[1])
  past.record(new_row, versions()[1], versions()[2])
  past
}

test "steps are taken back latest first, with every line that they replaced" {
  var past = both_steps(), draft = copy versions()[2]
  expect past.take_back(edit draft) == new_row and draft == versions()[1]
  expect past.take_back(edit draft) == revision and draft == versions()[0]
  expect past.take_back(edit draft) is none and draft == versions()[0]
}

test "a step isn't taken back while that would change or remove a locked line" {
  var past = both_steps(), draft = copy versions()[2]
  row = each(2, 3)
  draft.set_lock(row, true)
  before = copy draft
  expect past.take_back(edit draft) fails Locked { row }
  expect draft == before

  draft.set_lock(row, false)
  expect past.take_back(edit draft) == new_row and draft == versions()[1]
}

test "a lock stays, and doesn't hold Pluto's half of its row" {
  var past = both_steps(), draft = copy versions()[2]
  draft.set_lock(0, true)
  expect past.take_back(edit draft) == new_row and past.take_back(edit draft) == revision
  expect draft.pluto[0] == parsed("I shiver") and draft.locks == [true, false, false]
}

test "a step keeps only the lines that it replaced" {
  expect both_steps().entries
      .map(entry => (entry.pluto.replaced.keys(), entry.charon.replaced.keys()))
    == [([0], [1]), ([], [2])]
}
