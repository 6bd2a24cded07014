// The form of a poem's file: a heading, a line for each row, and then Charon's memos.
import unicode
import ./poem { Poem }
import ./talk

pub const heading = "# Poem for Two Moons"
const lock_mark = "[locked]"
const memo_mark = "#charon:"

// `right` is none if the row has no bar, and empty if Charon is silent.
pub data Row { left: Text, right: Text? = none, is_locked: Bool = false }
pub data Manuscript { rows: List<Row> = [], memos: List<Text> = [] }

// A flaw has its row, unless it's in the heading or a memo.
pub type Flaw = wrong_heading | not_utf8(Size?) | unprintable(Size?)

pub fn render(draft: Poem, memos: [Text]) -> Text {
  var text = "{heading}\n"
  for at, left in draft.pluto {
    lock: List<Text> = if draft.locks[at] { [lock_mark] } else { [] }
    text.add("{(left.words + ["|"] + draft.charon[at].words + lock).join(" ")}\n")
  }

  text.add("\n")
  for memo in memos { text.add("{memo_mark} {memo}\n") }
  text
}

pub fn parse(contents: [u8]) -> Manuscript {
  var found = Manuscript {}, has_heading = false, is_first = true
  for bytes in (contents.strip_prefix("\u{feff}") else contents).split('\n') {
    // A memo may be anywhere, since a new row is as likely to be added below them as above.
    memo = if bytes.has('|') { none } else { bytes.trim().strip_prefix(memo_mark) }
    row: Size? = if has_heading and memo is none { found.rows.size } else { none }
    text = bytes.utf8() else fail Flaw.not_utf8(row)
    if not talk.is_printable(text) { fail Flaw.unprintable(row) }

    if replace(edit is_first, false) and unicode.trim(text) == heading {
      has_heading = true
    } else if not unicode.trim(text).is_empty() {
      if not has_heading { fail Flaw.wrong_heading }
      if memo is some(rest) {
        found.memos.push(rest.trim().utf8_lossy())
      } else {
        found.rows.push(parse_row(text))
      }
    }
  }

  found
}

// Charon's words are those after the last bar and before any lock marks. So they never hold a bar
// or end in a mark, and no verse needs escaping.
fn parse_row(text: Str) -> Row {
  (left, some(rest)) = text.cut_last('|') else return Row { left: tidy(text) }
  var right = unicode.trim(rest), is_locked = false
  while right.strip_suffix(lock_mark) is some(before) {
    right = unicode.trim(before)
    is_locked = true
  }

  Row { left: tidy(left), right: tidy(right), is_locked }
}

fn tidy(text: Str) -> Text { unicode.words(text).join(" ") }
