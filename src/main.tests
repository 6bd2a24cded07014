// Runs the real main on a simulated machine, and reads what it prints and saves. The tests that use
// this are in sittings/, with a file for each subject.
import server/scenarios {
  HostProcess, becomes_true, read_file, read_file_bytes, run_command, write_file,
}
import ./samples { halves_of }

pub fn with_tool(scene: fn()) { scenarios.run(main, autostart: false, scene) }

// Runs a whole sitting in which these lines are typed, and returns what's printed.
pub fn transcript(typed: [Str], seed: Int = 1, file: Str = "") -> Text {
  ran = run_command("{file} --seed {seed}", input: typed.join("\n"))
  expect ran.exit_code == 0 and ran.stderr == ""
  ran.stdout
}

// Divides a transcript into the reply to each piece that's typed, and then the finished poem.
pub fn replies_to(typed: [Str], seed: Int = 1, file: Str = "") -> List<Text> {
  // A lone slash changes nothing, and its reply marks the place.
  printed = transcript(["/"] + typed.flat_map(piece => [piece, "/"]) + [""], seed, file)
  printed.split_text("That isn't a command. /help lists them.\n").map(text => "{text}")[1..]
}

// Returns the lines under a heading of the finished poem.
pub fn section(printed: Str, title: Str) -> List<Text> {
  (_, some(rest)) = printed.cut_text("\n\n{title}\n") else panic("no such heading")
  rest.cut_text("\n\n").0.lines().map(text => "{text}")
}

pub data Row { left: Text, right: Text, is_locked: Bool }

// Returns the numbered rows in this output, by their places in the poem.
pub fn rows_in(printed: Str) -> Map<Int, Row> {
  var rows = Map<Int, Row>()
  for text in printed.lines() {
    (left, some(right)) = text.cut_text("  |  ") else continue
    rows[(left[..3].trim().to_int() else panic("a row has a number")) - 1] = Row {
      left: left[3..].trim(),
      right: right.trim_suffix("  [locked]").replace("(silence)", ""),
      is_locked: right.ends_with("  [locked]"),
    }
  }

  rows
}

// Returns the last poem that was shown whole in this output, with its status.
pub fn last_shown(printed: Str) -> List<Text> {
  shown = printed.lines().filter(text => text.contains("  |  ") or text.contains("(Pluto "))
  first = shown.find_last_where(text => text.starts_with("  1  ")) else return []
  shown[first..].map(text => "{text}")
}

// Types a line, and waits until what's printed after it has this text.
pub fn type_until(sitting: HostProcess, text: Str, awaited: Str) {
  seen = sitting.stdout().size
  sitting.type_text("{text}\n")
  expect becomes_true(5s, () => sitting.stdout()[seen..].contains(awaited))
}

pub const heading = "# Poem for Two Moons"

pub fn write_poem(rows: [Str]) { write_file("a.poem", "{heading}\n{rows.join("\n")}\n") }

// Returns the lines of a.poem between its heading and the blank line before the memos.
pub fn saved_rows() -> List<Text> {
  saved = read_file("a.poem") else panic("the poem has a file")
  saved.cut_text("\n\n").0.lines()[1..].map(text => "{text}")
}

// Expects a file of this one row to open with Charon's line as it is.
pub fn expect_kept(row: Str) {
  write_poem([row])
  before = read_file_bytes("a.poem")
  right = halves_of(row).right?.text() else panic("the row has a bar")
  expect section(transcript([], file: "a.poem"), "CHARON")[0] == right
    and read_file_bytes("a.poem") == before
}
