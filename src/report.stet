// Words what the poet is told. `layout` only sets out the poem's own lines. The two menus, /help
// and the question about a word, stay beside the choices that they list, in `command` and `lesson`.
// `main` adds its own words only to an error that ends the program.
import io
import ./command { Mistake }
import ./duet
import ./grammar { Need }
import ./history { Step }
import ./layout
import ./lesson
import ./line { Line }
import ./manuscript { Flaw }
import ./mending { Stranded }
import ./poem { Poem }
import ./reading { Reading }
import ./spelling { takes_an }
import ./threads { Threads }

pub const welcome: List<Text> = [
  "You are Pluto. Write a short line, and Charon will answer beside it.",
  "/done finishes the poem, and /help lists what else you can do.",
]

pub const no_poem = "No poem this time."
pub const closing_row = note("Charon adds a last row, to finish the sentence")

fn note(text: Str) -> Text { "     ({text})" }

// Shows a changed row, and any other whose line of Charon's isn't what it `was`.
pub fn of_change(draft: Poem, row: Size, was: Poem) -> List<Text> {
  require row < draft.row_count()

  claim hides_nothing(result, draft, row, was.charon)

  changed = draft.rows().filter(at => at == row or draft.charon[at].words != was.charon[at].words)
  shown = layout.numbered(draft, changed)
  rewrites = changed.filter(at => at != row).map(rewrote)
  prove draft.rows()[row] == row and changed.has(row)
  prove every at in changed { at == row or rewrites.has(rewrote(at)) }
  prove every at, before in was.charon {
    if at < draft.row_count() and draft.charon[at].words != before.words {
      draft.rows()[at] == at and changed.has(at)
    }
  }

  shown + rewrites + warnings(draft, row, was).map(note) + [status_note(draft)]
}

// The poet sees the row that they changed. If Charon's words changed in any other, they see that
// row too, and are told that he rewrote it.
pub spec fn hides_nothing(said: [Text], draft: Poem, row: Size, was: [Line]) -> Bool {
  width = layout.left_width(draft)
  row < draft.row_count()
    and said.has(layout.numbered_row(draft, row, width))
    and every at, before in was {
      if at != row and at < draft.row_count() and draft.charon[at].words != before.words {
        said.has(layout.numbered_row(draft, at, width)) and said.has(rewrote(at))
      }
    }
}

fn rewrote(at: Int) -> Text { note("Charon rewrote row {at + 1} to fit") }

pub fn of_refusal(refusal: duet.Refusal) -> Text {
  match refusal {
    :strands(at) => "Charon's locked line in row {at + 1} would no longer fit, so nothing changed. {try_unlock(at)}"
    :is_locked(at) => "Row {at + 1} is locked. {try_unlock(at)}"
    :nothing_else(at) => "Charon found no other line to fit row {at + 1}."
  }
}

fn try_unlock(at: Size) -> Text { "Try /unlock {at + 1}." }

// Says which step was taken back, and shows each row that it had changed and that's still there.
pub fn of_undo(draft: Poem, step: Step, was: Poem) -> List<Text> {
  require draft.row_count() <= was.row_count()

  claim shows_changed_rows(result, draft, was)

  said: List<Text> = [took_back(step, was)]
  if draft.row_count() == 0 { return said }

  changed = draft.rows().filter(at => at == step.row or draft.charon[at] != was.charon[at])
  returns =
    changed.filter(at => at != step.row).map(at => "Charon's earlier line is back in row {at + 1}")
  said
    + layout.numbered(draft, changed)
    + (returns + troubles_to_tell(draft, step.row, was)).map(note)
    + [status_note(draft)]
}

// The poet sees each row where Charon's words aren't what they were.
pub spec fn shows_changed_rows(said: [Text], draft: Poem, was: Poem) -> Bool {
  every at, before in was.charon {
    if at < draft.row_count() and draft.charon[at].words != before.words {
      said.has(layout.numbered_row(draft, at, layout.left_width(draft)))
    }
  }
}

fn took_back(step: Step, was: Poem) -> Text {
  (number, verse) = (step.row + 1, was.pluto[step.row].text())
  match step.kind {
    :new_row => "Took back row {number}, \"{verse}\"."
    :revision => "Took back the revision of row {number}, \"{verse}\"."
    :again => "Took back /again in row {number}."
  }
}

pub const nothing_to_undo = "There's nothing to take back."

pub fn undo_refused(locked: poem.Locked) -> Text {
  at = locked.row
  "That would take back Charon's locked line in row {at + 1}, so nothing changed. {try_unlock(at)}"
}

// Shows the whole poem, with any notes about it.
pub fn of_poem(draft: Poem, notes: [Text] = []) -> List<Text> {
  if draft.row_count() == 0 { return ["There are no rows yet."] }
  layout.numbered(draft, draft.rows()) + notes + [status_note(draft)]
}

// Shows a poem from a file. `was` has Charon's words there, or none for a row with no bar.
pub fn of_reopening(draft: Poem, was: [Text?]) -> List<Text> {
  require was.size == draft.row_count()

  var notes = List<Text>()
  for at, right in draft.charon {
    if was[at] is some(text) and text != right.text() { notes.push(dropped(at, text)) }
    if right.is_silent() and was[at] != "" {
      notes.push(note("Charon found nothing to fit both readings in row {at + 1}"))
    }
  }

  of_poem(draft, notes + troubles(draft).map(trouble => note(trouble.describe(none))))
}

fn dropped(at: Int, text: Str) -> Text {
  quoted = if text.is_empty() { "his silence" } else { "\"{text}\"" }
  note("Charon rewrote row {at + 1} to fit, and dropped {quoted}")
}

// A row's line of Pluto's may be outside the grammar from some word, or not follow the row above.
type Trouble = lost(Size, Text) | unjoined(Size)

fn troubles(draft: Poem) -> List<Trouble> {
  var found = List<Trouble>(), above = Threads {}
  for at, left in draft.pluto {
    if above.pluto.next_row().follow(left.tokens).lost_at is some(word) {
      found.push(:lost(at, word))
    }

    if not duet.reads_on(above, left) { found.push(:unjoined(at)) }
    above = above.after_pluto(left).after_charon(draft.charon[at]) else panic("a poem's rows fit")
  }

  found
}

// Tells of any trouble that touches the changed row, and any that's new in the rest of the poem.
fn troubles_to_tell(draft: Poem, row: Size, was: Poem) -> List<Text> {
  known = troubles(was)
  troubles(draft)
    .filter(trouble => trouble.touches(row) or not known.has(trouble))
    .map(trouble => trouble.describe(row))
}

fn warnings(draft: Poem, row: Size, was: Poem) -> List<Text> {
  var found = troubles_to_tell(draft, row, was)
  if draft.charon[row].is_silent() and not draft.locks[row] {
    found.push("Charon found nothing to fit both readings")
  }

  found
}

fn Trouble.touches(self, row: Size) -> Bool {
  match self {
    :lost(at, _) => at == row
    :unjoined(at) => at == row or at == row + 1
  }
}

fn Trouble.describe(self, changed: Size?) -> Text {
  match self {
    :lost(at, word) => {
      place = if at == changed { "" } else { " in row {at + 1}" }
      "Charon lost Pluto's sentence at \"{word}\"{place}, and picked it up from there"
    }
    :unjoined(at) => "read across, row {at + 1} doesn't follow from row {at}"
  }
}

fn status_note(draft: Poem) -> Text { note(status(draft.threads_after(draft.row_count()))) }

// Says what each reading's sentence is waiting for.
pub fn status(so_far: Threads) -> Text {
  own = waiting_on_charon(so_far.charon)
  shared = waiting_on_charon(so_far.across)
  "Pluto {waiting(so_far.pluto)}; Charon {own}; across {shared}"
}

// In the readings that have Charon's words, a missing main clause comes before any nearer need.
fn waiting_on_charon(thread: Reading) -> Text {
  if thread.likeliest().is_opening { "needs {describe(:clause)}" } else { waiting(thread) }
}

fn waiting(thread: Reading) -> Text {
  need = thread.likeliest().needs.last() else return "could end"
  "needs {describe(need)}"
}

fn describe(need: Need) -> Str {
  match need {
    :clause | :report | :thing(:subject) => "a clause"
    :thing(:object) => "an object"
    :thing(:joint_subject | :other_subject(_) | :inverted_subject) => "a subject"
    :noun(_, _) | :time => "a noun"
    :verb(_) | :bare_verb | :participle | :gerund | :question => "a verb"
    :complement | :quality => "a description"
    :infinitive => "\"to\" and a verb"
    :gap => "a preposition"
    :pause => "a pause"
  }
}

pub fn of_mistake(mistake: Mistake) -> Text {
  match mistake {
    :not_a_command => "That isn't a command. /help lists them."
    :no_rows_yet => "There are no rows yet. Write a line first."
    :not_a_row(row_count) => "Give one row, from 1 to {row_count}."
    :no_line_given => "Give a row and its new line, as in /revise 1 I keep a heart"
    :no_file_given => "Give a new file's name, as in /save moons.poem"
  }
}

pub const unprintable = "That line has characters that can't be printed. Please type it again."
pub const left_out = "That line was left out."
pub const not_one_word = "Give one word."
pub const noted = "Noted, for the lines that you write or revise from now on."

pub fn guessed(word: Str) -> Text {
  kind = lesson.guessed_kind(word)
  note("\"{word}\" was taken for {if takes_an(kind) { "an" } else { "a" }} {kind}")
}

pub fn saved_as(name: Str) -> Text { "Saved. The poem is kept in \"{name}\" from now on." }
pub fn not_saved_there(failure: io.Error) -> Text { "The poem was not saved there: {failure}" }

pub fn unsaved(failure: io.Error) -> Text {
  note("that change is not saved: {failure}. /save FILE keeps the poem in a new file")
}

// Says why a file can't be opened.
pub fn of_flaw(flaw: Flaw) -> Text {
  match flaw {
    :wrong_heading => "its first line isn't \"{manuscript.heading}\""
    :not_utf8(row) => "{place_of_flaw(row)} isn't UTF-8"
    :unprintable(row) => "{place_of_flaw(row)} has control characters"
  }
}

fn place_of_flaw(row: Size?) -> Text {
  if row is some(at) { "row {at + 1}" } else { "it" }
}

pub fn of_stranded(stranded: Stranded) -> Text {
  "Charon can't make his locked line in row {stranded.row + 1} fit"
}
