// Taking up a file, whether Charon saved it or the poet has edited it.
import server/scenarios { read_file, read_file_bytes, run_command, write_file }
import ../main {
  Row, heading, last_shown, replies_to, rows_in, saved_rows, section, transcript, with_tool,
  write_poem,
}
import ./typing { Steps, Typing }

// Expects a.poem to be refused and left alone, and returns why.
fn refusal() -> Text {
  before = read_file_bytes("a.poem")
  ran = run_command("a.poem", input: "I wait")
  expect ran.exit_code == 1 and ran.stdout == "" and read_file_bytes("a.poem") == before
  ran.stderr
}

test "a file that was written by hand opens with just its words" with scenarios {
  with_tool(() => {
    write_poem([
      "I keep a heart of ice | beyond the last door [locked]",
      "at the edge of the light|I am the bright one",
    ])
    before = read_file("a.poem")
    printed = transcript([], seed: each(1, 2), file: "a.poem")
    expect rows_in(printed).values() == [
      Row { left: "I keep a heart of ice", right: "beyond the last door", is_locked: true },
      Row { left: "at the edge of the light", right: "I am the bright one", is_locked: false },
    ]
    expect printed.contains("(Pluto could end; Charon could end; across could end)")
    expect section(printed, "ACROSS") == [
      "I keep a heart of ice beyond the last door",
      "at the edge of the light I am the bright one",
    ]
    expect read_file("a.poem") == before
  })
}

test "every command works on a file's rows, and the next line is the next row" with scenarios {
  with_tool(() => {
    write_poem(["I shiver | and I wait [locked]", "| in the dark", "I sing |"])
    printed = transcript(
      ["/unlock 1", "/again 1", "/revise 2 I listen", "/lock", "I stay", "/show"],
      file: "a.poem",
    )
    rows = rows_in(printed).values()
    expect rows.map(row => row.left) == ["I shiver", "I listen", "I sing", "I stay"]
    expect rows[0].right != "and I wait"
      and rows.map(row => row.is_locked) == [false, false, true, false]
  })
}

test "opening asks nothing, and tells of guesses, lost sentences and broken joins" with scenarios {
  with_tool(() => {
    write_poem([
      "I keep a samovar | and I shiver",
      "of ice | in the tenuous dark",
      "the the moon |",
    ])
    printed = transcript([], file: "a.poem")
    expect not printed.contains("What is") and not printed.contains("rewrote")
    for note in [
      "(\"samovar\" was taken for a noun)",
      "(\"tenuous\" was taken for an adjective)",
      "(read across, row 2 doesn't follow from row 1)",
      "(Charon lost Pluto's sentence at \"the\" in row 3, and picked it up from there)",
    ] {
      expect printed.count(note) == 1
    }
  })
}

test "a file that Charon can't take is refused, with the reason and any row" with scenarios {
  with_tool(() => {
    write_poem([
      "I keep a heart | beyond the last door [locked]",
      "I wait for you | the of am [locked]",
      "the snow falls",
    ])
    expect refusal().contains("locked line in row 2")
    write_file("a.poem", "Dear Charon,")
    expect refusal().contains("first line")
    write_poem(["I wait", "", "ice\u{7}"])
    expect refusal().contains("row 2 has control characters")
    write_file("a.poem", concat([heading, "\ncaf", [0xe9]]))
    expect refusal().contains("row 1 isn't UTF-8")
    write_poem(["I wait"])
    scenarios.main_host().edit_disk(disk => disk.denied = ["a.poem"])
    ran = run_command("a.poem", input: "I wait")
    expect ran.exit_code == 1 and ran.stdout == "" and ran.stderr.contains("denied")
  })
}

test "a poem comes back as it was left, and so do its words" with scenarios {
  with_tool(() => {
    left = transcript(
      ["I keep a heart", "/lock", "the samovar sings", "n", "/show"],
      seed: each(1, 2),
      file: "a.poem",
    )
    before = read_file("a.poem")
    opened = transcript([], seed: 3, file: "a.poem")
    expect last_shown(opened) == last_shown(left) and rows_in(opened).size == 2
    expect read_file("a.poem") == before

    printed = transcript(["/again 1", "I keep a samovar"], seed: 4, file: "a.poem")
    expect printed.contains("Row 1 is locked") and rows_in(printed)[2].left == "I keep a samovar"
    expect not printed.contains("What is") and not printed.contains("was taken for")
  })
}

test "a word that was taught twice, and verse that looks like the file's form, come back"
    with scenarios {
  with_tool(() => {
    left = transcript(
      [
        "I keep a samovar",
        "n",
        "/word samovar",
        "v",
        "we samovar",
        "I wait | you go [locked]",
        heading,
        "/show",
      ],
      seed: each(1, 2),
      file: "a.poem",
    )
    opened = transcript([], seed: 3, file: "a.poem")
    expect last_shown(opened) == last_shown(left) and not opened.contains("rewrote")
    expect rows_in(opened).values().map(row => (row.left, row.is_locked)) == [
      ("I keep a samovar", false),
      ("we samovar", false),
      ("I wait | you go [locked]", false),
      (heading, false),
    ]
  })
}

test "what Charon changes on opening is saved" with scenarios {
  with_tool(() => {
    write_poem([
      "I keep a heart | beyond the last door [locked]",
      "I wait for you | the of am",
      "the snow falls",
    ])
    printed = transcript([], seed: each(1, 2), file: "a.poem")
    rows = rows_in(printed).values()
    expect rows[0] == Row { left: "I keep a heart", right: "beyond the last door", is_locked: true }
    expect rows[1].right is not "" | "the of am" and rows[2].right != ""
    expect printed.contains("(Charon rewrote row 2 to fit, and dropped \"the of am\")")

    before = read_file("a.poem")
    again = transcript([], seed: 3, file: "a.poem")
    expect last_shown(again) == last_shown(printed) and not again.contains("rewrote")
    expect read_file("a.poem") == before
  })
}

test "Charon drops a silence to make a locked line fit, and says so" with scenarios {
  with_tool(() => {
    write_poem(["I wait |", "I keep a heart | of ice [locked]"])
    printed = transcript([], seed: each(1..=100), file: "a.poem")
    expect printed.contains("(Charon rewrote row 1 to fit, and dropped his silence)")

    right = rows_in(printed)[0].right
    expect right != "" and saved_rows() == ["I wait | {right}", "I keep a heart | of ice [locked]"]
  })
}

test "a row with no bar is saved with a silence if any answer would cost a line" with scenarios {
  with_tool(() => {
    write_poem(["I shiver | and I know", "I wait", "I know | why I wait"])
    expect transcript([], seed: each(1..=100), file: "a.poem")
      .contains("(Charon found nothing to fit both readings in row 2)")
    expect saved_rows() == ["I shiver | and I know", "I wait |", "I know | why I wait"]
  })
}

test "a guess on opening is saved, and Charon's column can have a word that was taught"
    with scenarios {
  with_tool(() => {
    write_poem(["I wait | beside the samovar"])
    expect transcript(["/word moon", "v"], file: "a.poem").contains("was taken for")
    write_file("a.poem", "{read_file("a.poem") else ""}I moon | under the moon [locked]")
    printed = transcript([], file: "a.poem")
    expect not printed.contains("was taken for") and not printed.contains("lost Pluto's")
    expect rows_in(printed).values().map(row => row.right)
      == ["beside the samovar", "under the moon"]
  })
}

test "rows can be removed, moved and added in an editor" with scenarios {
  with_tool(() => {
    was = rows_in(
      transcript(["I keep a heart", "of ice", "I wait for you"], seed: each(1, 2), file: "a.poem")
    ).values()
    lines = (read_file("a.poem") else "").lines().map(text => "{text}")
    (moved, memos) = ([lines[0], lines[3], lines[1]], lines[4..].join("\n"))
    rest = each("the snow falls\n{memos}", "{memos}\nthe snow falls")
    write_file("a.poem", "{moved.join("\n")}\n{rest}")

    printed = transcript([], seed: 3, file: "a.poem")
    rows = rows_in(printed).values()
    expect rows.map(row => row.left) == ["I wait for you", "I keep a heart", "the snow falls"]
    for at, right in [was[2].right, was[0].right] {
      expect (rows[at].right == right)
        != printed.contains("row {at + 1} to fit, and dropped \"{right}\"")
    }
  })
}

test "after any sitting, the file opens as it was left" (steps: Steps, typing: Typing)
    with scenarios {
  set_time_limit(120s)
  with_tool(() => {
    var typed: List<Text> = ["I keep a heart"]
    for next in typing.filter(next => next is not :done) { typed.push(next.text) }
    for at, step in steps {
      typed.push(step.typed(1 + steps[..at].count(earlier => earlier is :append(_))).1)
    }

    // Every row may have been taken back, so only the reply to the last /show counts.
    left = replies_to([typed.join("\n")[..], "/show"], file: "a.poem").last_items(2)[0]
    before = read_file("a.poem")
    opened = transcript([], seed: 2, file: "a.poem")
    expect last_shown(opened) == last_shown(left) and read_file("a.poem") == before
    expect not opened.contains("rewrote") and not opened.contains("was taken for")
  })
}
