import ./samples { parsed, poem_of, reads_across }

fn duet_of(pluto: [Str], edit rng: Rng) -> Poem {
  var draft = Poem.new()
  for at, left in pluto { write(edit draft, at, parsed(left), edit rng) }
  draft
}

fn is_unbroken(draft: Poem) -> Bool {
  every at in 0..draft.row_count() { reads_across(draft, at) }
}

fn lamp_poem() -> Poem {
  poem_of([
    "I keep a heart | and I carry a lamp",
    "that burns | in the dark",
    "I shiver | like a moth",
    "I wait | beside you",
  ])
}

test "Charon answers every row, and the poem reads across" {
  var rng = random.new(each(1..4))
  draft = duet_of(
    ["I keep a heart", "of ice", "the sun", "forgets my name", "and I carry", "the night"],
    edit rng,
  )
  expect draft.charon.all(right => not right.is_silent()) and is_unbroken(draft)
}

test "a revision gets a new answer, and lines that still fit are left alone" {
  var draft = lamp_poem(), rng = random.new(each(1..4))
  write(edit draft, 2, parsed("I am a river"), edit rng)
  for at, was in lamp_poem().charon { expect (draft.charon[at] != was) == (at == 2) }
}

test "a locked answer outlasts a revision of its own row" {
  var draft = lamp_poem(), rng = random.new(1)
  draft.set_lock(2, true)
  write(edit draft, 2, parsed("I am a river"), edit rng)
  expect draft.charon == lamp_poem().charon
}

test "a revision that strands a locked line names its row" {
  var draft = lamp_poem(), rng = random.new(1)
  draft.set_lock(1, true)
  expect write(edit draft, 1, parsed("that carries my"), edit rng) fails :strands(1)
}

// Across, Charon's last line is the verb of Pluto's first. Down his own column, it's a command.
fn far_verb_poem() -> Poem {
  poem_of(["when I wait, we |", "slowly |", "slowly |", "slowly |", "slowly | shiver"])
}

test "a revision that strands a locked line in another row names that row" {
  var draft = far_verb_poem(), rng = random.new(1)
  for row in 0..5 { draft.set_lock(row, true) }
  expect write(edit draft, 0, parsed("when I wait, she"), edit rng) fails :strands(4)
}

test "a revision replaces an unlocked line that no longer fits, however far below it is" {
  var draft = far_verb_poem(), rng = random.new(1)
  for row in 0..4 { draft.set_lock(row, true) }
  write(edit draft, 0, parsed("when I wait, she"), edit rng)
  expect draft.charon[4].text() != "shiver" and not draft.charon[4].is_silent()
}

test "the line above is mended to lead into a new one, unless it's locked" {
  is_locked = each(false, true)
  var draft = poem_of(["I keep a heart | and I shiver"]), rng = random.new(1)
  draft.set_lock(0, is_locked)
  write(edit draft, 1, parsed("of ice"), edit rng)
  expect (draft.charon[0].text() == "and I shiver") == is_locked
  expect is_unbroken(draft) == not is_locked
}

test "Charon is silent when nothing fits" {
  var draft = poem_of(["I am an | old light, and I am an"]), rng = random.new(1)
  draft.set_lock(0, true)
  write(edit draft, 1, parsed("echo of a"), edit rng)
  expect draft.charon[1].is_silent()
  expect answer_again(edit draft, 1, edit rng) fails :nothing_else(1)
}

test "asking again gives a different line, unless it's locked" {
  var draft = lamp_poem(), rng = random.new(1)
  answer_again(edit draft, 3, edit rng)
  expect draft.charon[3].text() != "beside you" and not draft.charon[3].is_silent()
  draft.set_lock(3, true)
  expect answer_again(edit draft, 3, edit rng) fails :is_locked(3)
}

test "Charon has the last word only if a sentence needs it" {
  var finished = lamp_poem(), hanging = poem_of(["I shiver | under the ice"]), rng = random.new(1)
  conclude(edit finished, edit rng)
  conclude(edit hanging, edit rng)
  expect finished == lamp_poem()
  expect hanging.pluto[1].is_silent() and can_end(hanging.threads_after(2))
}

test "a closing row finishes both sentences, whichever of them was unfinished" {
  row = each("I shiver | under the ice", "I shiver, | I wait while I", "I carry the |")
  var draft = poem_of([row]), rng = random.new(each(1..4))
  conclude(edit draft, edit rng)
  ended = draft.threads_after(draft.row_count())
  expect draft.row_count() == 2 and ended.charon.can_end() and ended.across.can_end()
}

// Lines that stop at every kind of point in a sentence, and some that are hardly English.
table Verse   | text: Str {
  whole       | "I keep a heart"
  stopped     | "The sun is gone."
  subject     | "the distant moons"
  verb        | "turns and waits"
  article     | "I am an"
  preposition | "of ice under"
  noun        | "orchard"
  question    | "do you remember me?"
  nonsense    | "the of me am,"
  dash        | "—"
}

type Step = append(Verse) | revise(u8, Verse) | again(u8) | lock(u8) | unlock(u8) | conclude
type Steps = List<Step> where it.size <= 10

fn take_step(edit draft: Poem, step: Step, edit rng: Rng) {
  rows = draft.row_count()
  match step {
    :append(verse) => write(edit draft, rows, parsed(verse.text), edit rng)
    :revise(row, verse) => write(edit draft, row % rows, parsed(verse.text), edit rng)
    :again(row) => answer_again(edit draft, row % rows, edit rng)
    :lock(row) => draft.set_lock(row % rows, true)
    :unlock(row) => draft.set_lock(row % rows, false)
    :conclude => conclude(edit draft, edit rng)
  }
}

// `write` panics if the search proposes a line that doesn't fit.
test "any sitting keeps locked lines, and a new line is never refused" (steps: Steps, seed: u8) {
  set_time_limit(120s)
  var draft = lamp_poem(), rng = random.new(seed)
  for step in steps {
    was = copy draft
    take_step(edit draft, step, edit rng) catch refusal {
      expect step is :revise(_, _) | :again(_)
      if refusal is :strands(at) { expect was.locks[at] }
    }

    for at, is_locked in was.locks { expect not is_locked or draft.charon[at] == was.charon[at] }
  }
}

test "a closing row doesn't hand over to a line of Pluto's that will never come" {
  var draft = poem_of(["my shadow | under the ice"]), rng = random.new(each(1..6))
  conclude(edit draft, edit rng)
  expect can_end(draft.threads_after(2)) and not draft.charon[1].text().contains(", and")
}

test "Charon adds no closing row if he can only carry a sentence on, and not finish it" {
  // Down his column he needs a noun after "an", but across he needs a verb.
  hanging = poem_of(["I am | an", "orchard, and we |"])
  var draft = copy hanging, rng = random.new(1)
  conclude(edit draft, edit rng)
  expect draft == hanging
}

test "Charon doesn't leave his \"a\" before the poet's \"orchard\"" {
  var draft = poem_of(["I keep an | old light, and I am a"]), rng = random.new(1)
  write(edit draft, 1, parsed("orchard"), edit rng)
  expect not draft.charon[0].text().ends_with(" a")
}

// Charon's line can end in the middle of a thing, which Pluto's next line then has to finish.
table Handover | text: Str                    | takes: List<Text> {
  a            | "old light, and I am a"      | ["glacier", "Universe", "(cold) orchard"]
  an           | "old light like an"          | ["orchard", "hour", "“Old” glacier"]
  adjective    | "old light, and I am an old" | things
  the          | "old light, and I carry the" | things
}

const things: List<Text> = [
  "glacier", "Universe", "(cold) orchard", "orchard", "hour", "“Old” glacier",
]

test "Charon's line leads into the poet's next, or he rewrites it, or it's known not to" {
  (handover, thing, is_locked) = (each(Handover.all), each(things), each(false, true))
  rows: List<Str> = ["I keep the | {handover.text}", "lamp | "]
  var draft = poem_of(rows[..each(1, 2)]), rng = random.new(1)  // The thing is new, or a revision.
  draft.set_lock(0, is_locked)
  write(edit draft, 1, parsed(thing), edit rng)

  is_english = handover.takes.has(thing)
  expect (draft.charon[0].text() == handover.text) == (is_english or is_locked)
  expect reads_across(draft, 1) == (is_english or not is_locked)
  if not is_locked {
    expect not draft.charon[0].text()
      .ends_with(if Handover.a.takes.has(thing) { " an" } else { " a" })
  }
}

test "Charon rewrites a line that would keep the poet's comma from closing their opening" {
  var rng = random.new(each(1..4))
  (begun, rest) = each(("when I close", "my eyes,"), ("if you call", "my name,"))
  var draft = poem_of(["{begun} | in the dark"])
  expect not reads_on(draft.threads_after(1), parsed(rest))
  write(edit draft, 1, parsed(rest), edit rng)
  across = draft.threads_after(1).after_pluto(draft.pluto[1]).across
  expect across.likeliest().needs.last() is not some(:verb(_))
  expect reads_across(draft, 1) and not draft.charon[0].is_silent()
}
