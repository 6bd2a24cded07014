// Typing verse, and the commands that revise, lock and show it.
import server/scenarios
import ../main { section, transcript, with_tool }

test "control characters never reach the poem" with scenarios {
  typed = each("ice \u{1b}[2J", "ice\u{7}", "ice\u{8}", "\u{0}ice", "ice\u{7f}", "ice \u{9b}2J")
  with_tool(() => {
    expect transcript([typed]).ends_with("Please type it again.\nNo poem this time.\n")
  })
}

test "a line of spaces is skipped, and a command may have spaces around it" with scenarios {
  with_tool(() => {
    printed = transcript(["I wait", " \t ", "  /help "])
    expect section(printed, "PLUTO") == ["I wait"] and printed.contains("/revise ROW LINE")
  })
}

test "a revision replaces Charon's line only if it's unlocked" with scenarios {
  with_tool(() => {
    begun: List<Str> = ["I keep a heart", "of ice"]
    first = section(transcript(begun), "CHARON")[0]
    locked = transcript(begun + ["/lock 1", "/revise 1 I keep a river", "/again 1", "/show"])
    expect section(locked, "PLUTO") == ["I keep a river", "of ice"]
    expect section(locked, "CHARON")[0] == first
    expect locked.contains("Row 1 is locked.") and locked.count("{first}  [locked]") == 3

    unlocked = transcript(begun + ["/lock 1", "/unlock 1", "/revise 1 I keep a river"])
    expect section(unlocked, "CHARON")[0] != first
  })
}

test "a revision rewrites the row that it names, and no other line of Pluto's" with scenarios {
  row = each(0..3)
  with_tool(() => {
    var pluto: List<Str> = ["I shiver", "you wait", "we listen"]
    printed = transcript(pluto + ["/revise {row + 1} I am a river"])
    pluto[row] = "I am a river"
    expect section(printed, "PLUTO").join("/") == pluto.join("/")
  })
}

test "a revision that a locked line can't follow is refused" with scenarios {
  with_tool(() => {
    printed = transcript(["I shiver.", "/lock", "/revise 1 I shiver like an"])
    expect printed.contains("locked line in row 1 would no longer fit, so nothing changed")
    expect section(printed, "PLUTO") == ["I shiver."]
  })
}

test "mistaken commands change nothing, and nothing is read after /done" with scenarios {
  with_tool(() => {
    printed = transcript([
      "/lock",
      "I wait",
      "/lock 0",
      "/again 2",
      "/unlock 99999999999999999999",
      "/lock 1 1",
      "/revise 1",
      "/moon",
      "/done",
      "and wait",
    ])
    expect printed.count("Give one row, from 1 to 1.") == 4
    for message in ["no rows yet", "Give a row and its new line", "isn't a command"] {
      expect printed.contains(message)
    }

    expect section(printed, "ACROSS") == section(transcript(["I wait"]), "ACROSS")
  })
}

test "/show needs a row, and /word needs just one word" with scenarios {
  with_tool(() => {
    expect transcript(["/show", "/word ice,snow", "/word —"], seed: each(1..=100)).lines()[2..]
      == ["There are no rows yet.", "Give one word.", "Give one word.", "No poem this time."]
  })
}

test "the poet is told when a revision loses their sentence in the next row" with scenarios {
  with_tool(() => {
    printed = transcript(["I keep a heart", "I wait", "/revise 1 I keep a"])
    expect printed.contains("lost Pluto's sentence at \"i\" in row 2")
  })
}
