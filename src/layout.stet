// Sets the poem out as lines of text.
import unicode
import ./line { Line }
import ./poem { Poem }

const gutter = "    "

// Shows these rows in two columns, with their numbers and locks.
pub fn numbered(draft: Poem, rows: [Int]) -> List<Text> {
  claim result.size == rows.size
  claim every place, at in rows { result[place] == numbered_row(draft, at, left_width(draft)) }

  width = left_width(draft)
  rows.map(at => numbered_row(draft, at, width))
}

pub fn numbered_row(draft: Poem, at: Int, width: Int) -> Text {
  left = unicode.pad_end(draft.pluto[at].text(), width)
  right = if draft.charon[at].is_silent() { "(silence)" } else { draft.charon[at].text() }
  lock = if draft.locks[at] { "  [locked]" } else { "" }
  "{"{at + 1}".pad_start(3)}  {left}  |  {right}{lock}"
}

// Shows the two columns, and then each of the three readings.
pub fn finished(draft: Poem) -> List<Text> {
  claim result.size >= draft.row_count() + 2
  claim result[draft.row_count() + 2..]
    == ["", "PLUTO"]
      + down(draft.pluto)
      + ["", "CHARON"]
      + down(draft.charon)
      + ["", "ACROSS"]
      + across(draft)

  width = left_width(draft)
  columns = List.filled_by(draft.row_count(), at => {
    left = draft.pluto[at].text()
    if draft.charon[at].is_silent() {
      left
    } else {
      unicode.pad_end(left, width) + gutter + draft.charon[at].text()
    }
  })

  section("POEM FOR TWO MOONS", columns)
    + section("PLUTO", down(draft.pluto))
    + section("CHARON", down(draft.charon))
    + section("ACROSS", across(draft))
}

fn section(title: Str, lines: [Text]) -> List<Text> { ["", title] + lines }

fn down(column: [Line]) -> List<Text> {
  claim result == column.filter(half => half.words.size > 0).map(half => half.words.join(" "))

  column.filter(half => not half.is_silent()).map(half => half.text())
}

fn across(draft: Poem) -> List<Text> {
  claim result.size == draft.row_count()
  claim every at, text in result {
    text == (draft.pluto[at].words + draft.charon[at].words).join(" ")
  }

  draft.across().map(row => row.join(" "))
}

pub fn left_width(draft: Poem) -> Int {
  draft.pluto.map(left => unicode.display_width(left.text())).max() else 0
}
