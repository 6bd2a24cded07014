// What the poet is told after a change to the poem.
import ./duet
import ./layout
import ./line { Line }
import ./poem { Poem }

// Shows a changed row, and any other whose line of Charon's isn't what it `was`.
pub fn of_change(draft: Poem, row: Size, was: [Line]) -> List<Text> {
  require row < draft.row_count()

  claim hides_nothing(result, draft, row, was)

  changed = draft.rows().filter(at => at == row or draft.charon[at].words != was[at].words)
  shown = layout.numbered(draft, changed)
  rewrites = changed.filter(at => at != row).map(rewrote)
  prove draft.rows()[row] == row and changed.has(row)
  prove every at in changed { at == row or rewrites.has(rewrote(at)) }
  prove every at, before in was {
    if at < draft.row_count() and draft.charon[at].words != before.words {
      draft.rows()[at] == at and changed.has(at)
    }
  }

  shown + rewrites + troubles(draft, row).map(note) + [status(draft)]
}

// The poet sees the row that they changed. If Charon's words changed in any other, they see that
// row too, and are told that he rewrote it.
pub spec fn hides_nothing(said: [Text], draft: Poem, row: Size, was: [Line]) -> Bool {
  width = layout.left_width(draft)
  row < draft.row_count()
    and said.has(layout.numbered_row(draft, row, width))
    and every at, before in was {
      if at != row and at < draft.row_count() and draft.charon[at].words != before.words {
        said.has(layout.numbered_row(draft, at, width)) and said.has(rewrote(at))
      }
    }
}

fn rewrote(at: Int) -> Text { note("Charon rewrote row {at + 1} to fit") }

fn troubles(draft: Poem, row: Size) -> List<Text> {
  var found = List<Text>()
  above = draft.threads_after(row)
  if above.pluto.next_row().follow(draft.pluto[row].tokens).lost_at is some(word) {
    found.push("Charon lost Pluto's sentence at \"{word}\", and picked it up from there")
  }

  for at in row..min(row + 2, draft.row_count()) {
    if not duet.reads_across(draft, at) {
      found.push("read across, row {at + 1} doesn't follow from row {at}")
    }
  }

  if draft.charon[row].is_silent() and not draft.locks[row] {
    found.push("Charon found nothing to fit both readings")
  }

  found
}

pub fn status(draft: Poem) -> Text { note(layout.status(draft.threads_after(draft.row_count()))) }

pub fn note(text: Str) -> Text { "     ({text})" }
