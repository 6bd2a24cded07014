import ./samples { halves_of, parsed, reads_across }
import ./words { Sense, Word }

fn given(rows: [Str]) -> List<Given> {
  rows.map(halves_of).map(row => Given {
    left: row.left,
    variants: if row.right is some(right) { [right] } else { [] },
    is_locked: row.is_locked,
  })
}

fn mended(rows: [Given], seed: Int) -> Poem {
  var rng = random.new(seed)
  mend(rows, edit rng)
}

fn rewritten(rows: [Given], draft: Poem) -> List<Int> {
  draft.rows().filter(at => rows[at].variants.any(was => was.words != draft.charon[at].words))
}

test "lines that fit are kept, even if a join is broken, and so are silences" {
  rows = given(["I keep a heart | and I shiver", "of ice | in the dark", "I wait |", "| slowly"])
  draft = mended(rows + given(each<List<Str>>([], ["the snow falls"])), 1)
  expect draft.charon[..4] == rows.map(row => row.variants[0]) and not reads_across(draft, 1)
}

test "one line that doesn't fit costs no other" {
  var lines: List<Str> = [
    "I keep a heart | and I carry a lamp",
    "that burns | in the dark",
    "I shiver | like a moth",
    "I wait | beside you",
  ]
  row = each(0..4)
  spoiled = "{halves_of(lines[row]).left.text()} | the of am"
  lines[row] = spoiled
  draft = mended(given(lines), row)
  expect rewritten(given(lines), draft) == [row] and not draft.charon[row].is_silent()
}

test "rows with no bar get answers that lead into the line below" {
  rows = given(["I keep a heart", "I shiver", "I wait | beside you [locked]", "the snow falls"])
  draft = mended(rows, each(1..3))
  expect rewritten(rows, draft) == [] and draft.charon.all(right => not right.is_silent())
  expect draft.locks == [false, false, true, false]
}

test "Charon is silent rather than answer at the cost of a line that fits" {
  above: List<Str> = ["I shiver | and I know", "I wait"]
  expect not mended(given(above), 1).charon[1].is_silent()

  rows = given(above + ["I know | why I wait"])
  draft = mended(rows, 1)
  expect rewritten(rows, draft) == [] and draft.charon[1].is_silent()
}

test "an unlocked line is rewritten to make a locked one fit, past other locked rows" {
  rows = given([
    "I shiver | and I wait",
    "I listen | and I shiver",
    "| [locked]",
    "I keep a heart | of ice [locked]",
  ])
  expect rewritten(rows, mended(rows, each(1..3))) == [1]
}

test "a locked line that nothing can lead into is refused, with its row" {
  rows = given(["I shiver | and I wait", "I wait | the of am [locked]", "I sing | the of am"])
  expect mended(rows, 1) fails Stranded { row: 1 }
}

test "a line is read afresh only if it doesn't fit as Charon first meant it" {
  afresh = parsed("turn")
  (sense, does_fit) =
    each<(Sense, Bool)>((:verb(:base, :intransitive), true), (:noun(:singular), false))
  meant = Line { ..afresh, tokens: [:word(Word { spelling: "turn", senses: [sense] })] }
  rows = [Given { left: parsed("we"), variants: [meant, afresh], is_locked: each(false, true) }]
  expect mended(rows + given(["I wait"]), 1).charon[0] == if does_fit { meant } else { afresh }
}

table Left | text: Str {
  whole    | "I keep a heart"
  stopped  | "The sun is gone."
  subject  | "the distant moons"
  article  | "I am an"
  nonsense | "the of me am,"
  silent   | ""
}

table Right | text: Str {
  no_bar    | ""
  silent    | "|"
  aside     | "| in the dark"
  clause    | "| and I carry a lamp"
  hanging   | "| and I carry the"
  noun      | "| orchard"
  verb      | "| shiver"
  marks     | "| , ."
  nonsense  | "| the of am"
}

type Edited = List<(Left, Right, Bool)> where it.size <= 4

test "in any file, a line is rewritten only if it's unlocked and couldn't have stayed" (
  edited: Edited,
  seed: u8,
) {
  set_time_limit(120s)
  lines = edited.map(((left, right, is_locked)) => {
    "{left.text} {right.text}{if is_locked and right is not :no_bar { " [locked]" } else { "" }}"
  })

  rows = given(lines.map(text => text[..]))
  as_given = rows.map(row => row.variants.first() else silence)
  did_fit = threads.after_rows(rows.map(row => row.left), as_given) is not none
  draft = mended(rows, seed) catch stranded {
    expect rows[stranded.row].is_locked and not did_fit
    return
  }

  expect draft.pluto == rows.map(row => row.left) and draft.locks == rows.map(row => row.is_locked)
  for at in rewritten(rows, draft) {
    expect not did_fit and not rows[at].is_locked
    expect threads.after_rows(draft.pluto, poem.with_line(draft.charon, at, as_given[at])) is none
  }
}
