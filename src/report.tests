import ./samples { poem_of, reads_across }

const all_could_end = "     (Pluto could end; Charon could end; across could end)"

test "the status says what each reading needs" {
  draft =
    poem_of(["I keep a heart— | and I carry a lamp", "that burns | ", "for years | under the"])
  expect status(draft.threads_after(3))
    == "Pluto could end; Charon needs a noun; across needs a noun"
}

test "every row that Charon rewrote is shown and named, and no other" {
  draft = poem_of([
    "I shiver | and I carry a lamp",
    "I wait | in the dark",
    "I listen | like a moth",
    "I sing | beside you",
  ])
  was = poem_of([
    "I shiver | and I carry a star",
    "I wait | in the dark",
    "I listen | like a river",
    "I sing |",
  ])
  expect of_change(draft, 2, was) == [
    "  1  I shiver  |  and I carry a lamp",
    "  3  I listen  |  like a moth",
    "  4  I sing    |  beside you",
    "     (Charon rewrote row 1 to fit)",
    "     (Charon rewrote row 4 to fit)",
    all_could_end,
  ]
}

test "a row is shown even if Charon's half of it is the same" {
  draft = poem_of(["I shiver | and I wait"])
  expect of_change(draft, 0, draft) == ["  1  I shiver  |  and I wait", all_could_end]
}

test "the poet is told if a row doesn't join the one above it, or the one below" {
  draft = poem_of(["I keep a heart | and I shiver", "of ice | in the dark", "I wait | beside you"])
  row = each(0..3)
  expect of_change(draft, row, draft).has("     (read across, row 2 doesn't follow from row 1)")
    == (row < 2)
}

test "the poet is told of a silence, unless they locked it" {
  var draft = poem_of(["I shiver |"])
  is_locked = each(false, true)
  draft.set_lock(0, is_locked)
  expect of_change(draft, 0, draft).has("     (Charon found nothing to fit both readings)")
    == not is_locked
}

test "the poet is told if a change breaks a join further down" {
  was = poem_of(["we | wait, and the stars", "slowly |", "vanish |"])
  draft = poem_of(["we | wait, and the star", "slowly |", "vanish |"])
  expect reads_across(was, 2) and not reads_across(draft, 2)
  expect of_change(draft, 0, was).has("     (read across, row 3 doesn't follow from row 2)")
}

// A first row, and the verb that it leaves Pluto's own sentence and the shared one waiting for.
table Subject | row: Str                   | own: Str   | shared: Str {
  we          | "we |"                     | "vanish"   | "vanish"
  she         | "she |"                    | "vanishes" | "vanishes"
  stars       | "we | wait, and the stars" | "vanish"   | "vanish"
  star        | "we | wait, and the star"  | "vanish"   | "vanishes"
}

fn Subject.poem(self, asides: Size, verb: Str) -> Poem {
  last = "{verb} |"
  poem_of([@row] + List<Str>.filled(asides, "slowly |") + [last[..]])
}

fn Subject.loses(self, verb: Str) -> Bool { verb != @own }
fn Subject.breaks(self, verb: Str) -> Bool { verb == @own and verb != @shared }

test "the poet is told of any trouble that a change causes, however far below, and just once" {
  (before, after) = (each(Subject.all), each(Subject.all))
  (asides, verb) = (each(1, 2, 5), each("vanish", "vanishes"))
  (was, draft) = (before.poem(asides, verb), after.poem(asides, verb))

  var expected = List<Text>()
  last = asides + 2
  if after.loses(verb) and not before.loses(verb) {
    expected.push(
      "Charon lost Pluto's sentence at \"{verb}\" in row {last}, and picked it up from there"
    )
  }

  if after.breaks(verb) and not before.breaks(verb) {
    expected.push("read across, row {last} doesn't follow from row {last - 1}")
  }

  expect of_change(draft, 0, was).filter(said => said.contains(" row ")) == expected.map(note)
}

test "/undo names the step, and shows every row that came back and no other" {
  draft = poem_of(["I shiver | and I wait", "I listen | in the dark", "I sing |"])
  was = poem_of(["I stay | and I wait", "I listen | in the dark", "I sing | beside you"])
  expect of_undo(draft, Step { kind: :revision, row: 0 }, was) == [
    "Took back the revision of row 1, \"I stay\".",
    "  1  I shiver  |  and I wait",
    "  3  I sing    |  (silence)",
    "     (Charon's earlier line is back in row 3)",
    all_could_end,
  ]
}

test "a row that's taken back isn't shown, and the last one leaves no status" {
  (one, two) = (poem_of(["I shiver | and I wait"]), poem_of(["I shiver | and I wait", "I sing |"]))
  expect of_undo(one, Step { kind: :new_row, row: 1 }, two)
    == ["Took back row 2, \"I sing\".", all_could_end]
  expect of_undo(Poem.new(), Step { kind: :new_row, row: 0 }, one)
    == ["Took back row 1, \"I shiver\"."]
}

test "the poet is told of a broken join that /undo brings back" {
  draft = poem_of(["we | wait, and the star", "slowly |", "vanish |"])
  was = poem_of(["we | wait, and the stars", "slowly |", "vanish |"])
  expect of_undo(draft, Step { kind: :again, row: 0 }, was)
    .has("     (read across, row 3 doesn't follow from row 2)")
}

test "a mistaken row is answered with the rows that there are" {
  expect of_mistake(:not_a_row(3)) == "Give one row, from 1 to 3."
}
