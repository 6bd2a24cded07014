// Keeping the poem in a file, whatever happens to the file or the program.
import server/scenarios { becomes_true, read_file, run_command, start_command, write_file }
import ../main {
  heading, rows_in, saved_rows, section, transcript, type_until, with_tool, write_poem,
}

test "the closing row is printed, but never saved" with scenarios {
  with_tool(() => {
    expect transcript(["when I shiver"], file: "a.poem").contains("Charon adds a last row")
    expect rows_in(transcript([], file: "a.poem")).size == 1
  })
}

test "blank lines and the poet's own notes last only until the next save" with scenarios {
  seed = each(1..=100)
  with_tool(() => {
    write_poem(["I wait | in the dark", "", "#charon: mend row 2", "I sing | beside you"])
    before = read_file("a.poem")
    _ = transcript([], seed, file: "a.poem")
    expect read_file("a.poem") == before

    _ = transcript(["/lock 1"], seed, file: "a.poem")
    expect saved_rows() == ["I wait | in the dark [locked]", "I sing | beside you"]
    expect read_file("a.poem")?.contains("mend row 2") == false
  })
}

test "nothing is written until something changes" with scenarios {
  with_tool(() => {
    _ = transcript(["/show", "/help", "/lock", "the samovar sings", "/cancel"], file: "a.poem")
    expect read_file("a.poem") is none
    write_file("a.poem", "")
    expect transcript([], file: "a.poem").ends_with("No poem this time.\n")
      and read_file("a.poem") == ""

    by_hand = "\u{feff}{heading}\r\nI wait|in the dark  [locked]\r\n"
    write_file("a.poem", by_hand)
    _ = transcript(["/lock", "/again", "/revise 1 I wait like an"], file: "a.poem")
    expect read_file("a.poem") == by_hand
  })
}

test "a file that's edited during the sitting is left alone" with scenarios {
  with_tool(() => {
    sitting = start_command("a.poem")
    type_until(sitting, "I wait", "(Pluto")
    edited = (read_file("a.poem") else "").replace("I wait", "I stay")
    write_file("a.poem", edited)
    for text in ["the snow falls", "/lock", "/unlock", "/word moon\nv"] {
      type_until(sitting, text, "not saved")
    }

    if each(false, true) { sitting.signal(:int) } else { sitting.type_text("/done\n") }
    expect sitting.wait_for_exit(5s) == 1 and read_file("a.poem") == edited
    expect section(sitting.stdout(), "PLUTO") == ["I wait", "the snow falls"]
  })
}

test "once the disk works again, the next change or the end of the sitting saves everything"
    with scenarios {
  with_tool(() => {
    sitting = start_command("a.poem")
    type_until(sitting, "I wait", "(Pluto")
    scenarios.set_disk_fault(:full)
    type_until(sitting, "the snow falls", "not saved")
    scenarios.set_disk_fault(:ok)
    if each(false, true) { type_until(sitting, "/lock", "[locked]") }
    sitting.type_text("/done\n")
    expect sitting.wait_for_exit(5s) == 0 and sitting.stdout().count("not saved") == 1
    expect rows_in(transcript([], file: "a.poem")).values() == rows_in(sitting.stdout()).values()
  })
}

test "lines that came before Ctrl-C are saved" with scenarios {
  with_tool(() => {
    sitting = start_command("a.poem")
    type_until(sitting, "I wait", "(Pluto")
    sitting.type_text("the snow falls\nthe samovar sings\n")
    sitting.signal(:int)
    expect sitting.wait_for_exit(5s) == 0
    expect section(transcript([], file: "a.poem"), "PLUTO")
      == ["I wait", "the snow falls", "the samovar sings"]
  })
}

test "/save keeps the poem in a new file, even through a kill" with scenarios {
  with_tool(() => {
    sitting = start_command("")
    type_until(sitting, "I wait", "(Pluto")
    expect scenarios.main_host().edit_disk(disk => disk.files.is_empty())
    type_until(sitting, "/save a.poem", "Saved")
    type_until(sitting, "the snow falls", "  2  ")
    sitting.signal(:kill)
    _ = sitting.wait_for_exit(5s)
    rows = rows_in(transcript([], file: "a.poem")).values()
    expect rows.size == 2 and rows == rows_in(sitting.stdout()).values()
  })
}

test "/save refuses a file that exists, and the poem stays where it was" with scenarios {
  contents = each("", "{heading}\nI stay |\n")
  with_tool(() => {
    write_file("b.poem", contents)
    expect transcript(["I wait", "/save b.poem", "I sing"]).contains("not saved there")
    printed = transcript(
      ["I wait", "/save b.poem", "/save a.poem", "/save no/c.poem", "I sing"],
      file: "a.poem",
    )
    expect printed.count("not saved there") == 3 and read_file("b.poem") == contents
    expect section(transcript([], file: "a.poem"), "PLUTO") == ["I wait", "I sing"]
  })
}

test "/save rescues a poem whose file was edited during the sitting" with scenarios {
  with_tool(() => {
    sitting = start_command("a.poem")
    type_until(sitting, "I wait", "(Pluto")
    edited = (read_file("a.poem") else "").replace("I wait", "I stay")
    write_file("a.poem", edited)
    type_until(sitting, "the snow falls", "not saved")
    sitting.type_text("/save c.poem\n/done\n")
    expect sitting.wait_for_exit(5s) == 0 and read_file("a.poem") == edited
    expect section(transcript([], file: "c.poem"), "PLUTO") == ["I wait", "the snow falls"]
  })
}

// Whether the poet was shown this, and not told in the same breath that it's unsaved.
fn is_promised(printed: Str, shown: Str) -> Bool {
  (_, some(rest)) = printed.cut_text(shown) else return false
  not rest.lines().first_items(3).any(text => text.contains("not saved"))
}

test "whatever fails, the file is whole and has every change that was shown as saved"
    with scenarios {
  set_time_limit(120s)
  with_tool(() => {
    write_poem(["I shiver | and I wait", "I listen | in the dark", "I sing | beside you"])
    ran = simulate(() => run_command("a.poem", input: "/lock 1\n/show\n/lock 2\n/show\n"))
    scenarios.power_loss()

    rows = rows_in(transcript([], file: "a.poem")).values()
    expect rows.map(row => row.right) == ["and I wait", "in the dark", "beside you"]
    for at, shown in ["and I wait  [locked]", "in the dark  [locked]"] {
      if ran.exit_code == 0 or is_promised(ran.stdout, shown) { expect rows[at].is_locked }
    }

    // Charon never takes a failed save of his own for somebody else's change.
    expect not ran.stdout.contains("changed")
  })
}

test "/save makes the whole file or none of it" with scenarios {
  set_time_limit(120s)
  with_tool(() => {
    write_poem(["I shiver | and I wait"])
    ran = simulate(() => run_command("a.poem", input: "/save b.poem\n"))
    scenarios.power_loss()
    if ran.stdout.contains("Saved.") or read_file("b.poem") is not none {
      expect section(transcript([], file: "b.poem"), "ACROSS") == ["I shiver and I wait"]
    }
  })
}

test "of two sittings with one file, one saves and the other is told that it can't" with scenarios {
  set_time_limit(120s)
  with_tool(() => {
    write_poem(["I shiver | and I wait", "I listen | in the dark"])
    sittings = [start_command("a.poem"), start_command("a.poem")]
    expect becomes_true(5s, () => sittings.all(sitting => sitting.stdout().contains("(Pluto")))
    codes = simulate(only: [], () => {
      for at, sitting in sittings { sitting.type_text("/lock {at + 1}\n/done\n") }
      sittings.map(sitting => sitting.wait_for_exit(1m))
    })

    rows = rows_in(transcript([], file: "a.poem")).values()
    expect rows[0].is_locked != rows[1].is_locked
    for at, row in rows {
      expect codes[at] == if row.is_locked { 0 } else { 1 }
      expect sittings[at].stdout().contains("not saved") != row.is_locked
    }
  })
}

test "a word is saved as soon as it's taught or guessed" with scenarios {
  (typed, awaited) = each(
    ("/word samovar\nn", "Noted"),
    ("my samovar's tholin\nn", "What is \"tholin\""),
    ("my samovar's tholin\nn\n/cancel", "left out"),
    ("/revise 1 my samovar is an\n/help", "nothing changed"),
  )
  with_tool(() => {
    write_poem(["I shiver | in the dark [locked]"])
    sitting = start_command("a.poem")
    type_until(sitting, typed, awaited)
    sitting.signal(:kill)
    _ = sitting.wait_for_exit(5s)
    expect not transcript(["I keep a samovar"], file: "a.poem").contains("What is")
  })
}
