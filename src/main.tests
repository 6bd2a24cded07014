// These tests run the real main on a simulated machine.
import server/scenarios { run_command }

fn with_tool(scene: fn()) { scenarios.run(main, autostart: false, scene) }

// Types these lines, and returns what's printed.
fn transcript(typed: [Str]) -> Text {
  ran = run_command("--seed 1", input: typed.join("\n"))
  expect ran.exit_code == 0 and ran.stderr == ""
  ran.stdout
}

// Returns the lines under a heading of the finished poem.
fn section(printed: Str, title: Str) -> List<Text> {
  (_, some(rest)) = printed.cut_text("\n\n{title}\n") else panic("no such heading")
  rest.cut_text("\n\n").0.lines().map(text => "{text}")
}

test "the poem prints all three ways when the input ends" with scenarios {
  with_tool(() => {
    printed = transcript(["I keep  a heart", "", "of ice"])
    charon = section(printed, "CHARON")
    expect section(printed, "PLUTO") == ["I keep a heart", "of ice"]
    expect section(printed, "ACROSS")
      == ["I keep a heart {charon[0]}", "of ice {charon[1]}"] + charon[2..]
    expect transcript(["I keep a heart", "of ice"]) == printed
  })
}

test "control characters never reach the poem" with scenarios {
  with_tool(() => {
    expect transcript(["ice \u{1b}[2J"]).ends_with("Please type it again.\nNo poem this time.\n")
  })
}

test "an unknown word is asked about once" with scenarios {
  with_tool(() => {
    printed = transcript(["I am Tholin's tholin", "what?", "s", "under the tholin"])
    expect printed.count("What is \"tholin\"") == 1 and printed.count("Please answer") == 1
    expect section(printed, "PLUTO") == ["I am Tholin's tholin", "under the tholin"]
  })
}

test "a line is left out if its question isn't answered" with scenarios {
  with_tool(() => {
    printed = transcript(["I am tholin", "/cancel", "I am ice", "and regolith"])
    expect printed.count("That line was left out.") == 2
    expect section(printed, "PLUTO") == ["I am ice"]
  })
}

test "a revision replaces Charon's line only if it's unlocked" with scenarios {
  with_tool(() => {
    begun: List<Str> = ["I keep a heart", "of ice"]
    first = section(transcript(begun), "CHARON")[0]
    locked = transcript(begun + ["/lock 1", "/revise 1 I keep a river", "/again 1", "/show"])
    expect section(locked, "PLUTO") == ["I keep a river", "of ice"]
    expect section(locked, "CHARON")[0] == first
    expect locked.contains("Row 1 is locked.") and locked.count("{first}  [locked]") == 3

    unlocked = transcript(begun + ["/lock 1", "/unlock 1", "/revise 1 I keep a river"])
    expect section(unlocked, "CHARON")[0] != first
  })
}

test "a revision rewrites the row that it names, and no other line of Pluto's" with scenarios {
  row = each(0..3)
  with_tool(() => {
    var pluto: List<Str> = ["I shiver", "you wait", "we listen"]
    printed = transcript(pluto + ["/revise {row + 1} I am a river"])
    pluto[row] = "I am a river"
    expect section(printed, "PLUTO").join("/") == pluto.join("/")
  })
}

test "a revision that a locked line can't follow is refused" with scenarios {
  with_tool(() => {
    printed = transcript(["I shiver.", "/lock", "/revise 1 I shiver like an"])
    expect printed.contains("locked line in row 1 would no longer fit, so nothing changed")
    expect section(printed, "PLUTO") == ["I shiver."]
  })
}

test "a known word can be taught a new sense" with scenarios {
  with_tool(() => {
    expect transcript(["I moon"]).contains("lost Pluto's sentence at \"moon\"")
    expect not transcript(["/word Moon", "v", "I moon"]).contains("lost Pluto's sentence")
  })
}

test "mistaken commands change nothing, and nothing is read after /done" with scenarios {
  with_tool(() => {
    printed = transcript([
      "/lock",
      "I wait",
      "/lock 0",
      "/again 2",
      "/unlock 99999999999999999999",
      "/lock 1 1",
      "/revise 1",
      "/moon",
      "/done",
      "and wait",
    ])
    expect printed.count("Give one row, from 1 to 1.") == 4
    for message in ["no rows yet", "Give a row and its new line", "isn't a command"] {
      expect printed.contains(message)
    }

    expect section(printed, "ACROSS") == section(transcript(["I wait"]), "ACROSS")
  })
}

test "Charon says so when he adds a last row" with scenarios {
  with_tool(() => {
    printed = transcript(["when I shiver"])
    expect printed.contains("Charon adds a last row") and section(printed, "ACROSS").size == 2
    expect not transcript(["I shiver."]).contains("Charon adds a last row")
  })
}

test "the poet's main clause needs no comma" with scenarios {
  with_tool(() => {
    printed = transcript(["when the snow falls I wait"])
    expect printed.contains("(Pluto could end;") and not printed.contains("lost Pluto's sentence")
  })
}
