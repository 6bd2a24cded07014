import ./line { silence }
import ./samples { parsed, poem_of }

fn rows_of(lines: [Str]) -> List<Row> { parse("{heading}\n{lines.join("\n")}").rows }

test "a file has the heading, a line for each row, and then the memos" {
  var draft = poem_of(["I keep a heart | and I carry a lamp", "that burns |", "| in the dark", "|"])
  draft.set_lock(0, true)
  draft.set_lock(1, true)
  expect render(draft, ["one", "two"]).lines() == [
    "# Poem for Two Moons",
    "I keep a heart | and I carry a lamp [locked]",
    "that burns | [locked]",
    "| in the dark",
    "|",
    "",
    "#charon: one",
    "#charon: two",
  ]
}

test "spaces, blank lines, Windows line endings and a byte order mark don't matter" {
  (mark, end, space) = (each("", "\u{feff}"), each("\n", "\r\n"), each("", " ", " \t\u{a0}"))
  lines = [heading, "", "{space}I  wait{space}|{space}you go{space}[locked]{space}", space, "ice"]
  expect parse("{mark}{lines.join(end)}{each("", end)}").rows
    == [Row { left: "I wait", right: "you go", is_locked: true }, Row { left: "ice" }]
}

test "either side may be a silence, but a row with no bar is all Pluto's" {
  expect rows_of(["I wait |", "| you go", "|[locked]", "I wait [locked]", heading]) == [
    Row { left: "I wait", right: "" },
    Row { left: "", right: "you go" },
    Row { left: "", right: "", is_locked: true },
    Row { left: "I wait [locked]" },
    Row { left: heading },
  ]
}

test "rows may come after the memos" {
  expect parse("{heading}\nice\n#charon: one\nsnow\n")
    == Manuscript { rows: [Row { left: "ice" }, Row { left: "snow" }], memos: ["one"] }
}

fn expect_survives(verse: Str, is_locked: Bool) {
  var draft = Poem.new()
  draft.write(0, parsed(verse), [silence])
  draft.set_lock(0, is_locked)
  expect parse(render(draft, []))
    == Manuscript { rows: [Row { left: parsed(verse).text(), right: "", is_locked }] }
}

test "verse that looks like the file's own marks survives" {
  marks: List<Str> = ["", "|", " | ", "\\", "[locked]", heading, "#charon: ", "\u{feff}", "/", "a"]
  expect_survives("{each(marks)}{each(marks)}", each(false, true))
}

test "any verse survives" (verse: Text, is_locked: Bool) {
  if talk.is_printable(verse) { expect_survives(verse, is_locked) }
}

test "Charon's words never end in a lock mark, which unlocking them would bring back" {
  expect rows_of(["I wait | you go [locked] [locked]"])
    == [Row { left: "I wait", right: "you go", is_locked: true }]
}

test "a file with nothing in it is a new poem" {
  expect parse(each("", "\u{feff}", " \r\n\n", heading)) == Manuscript {}
}

test "the first line has to be the heading" {
  contents = each("Dear Charon,", "\n{heading}", "{heading} | ice", "#charon: one\n{heading}")
  expect parse(contents) fails :wrong_heading
}

test "a flaw names its row, if it has one" {
  above = "{heading}\n\nice\n#charon: one\n"
  expect parse("{above}snow \u{1b}[2J") fails :unprintable(some(1))
  expect parse(concat([above, "caf", [0xe9]])) fails :not_utf8(some(1))
  expect parse("{above}#charon: \u{0}") fails :unprintable(none)
  expect parse([0xff, 0xfe, '#', 0]) fails :not_utf8(none)
}
