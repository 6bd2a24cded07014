// Charon's questions about words, and what their answers teach him.
import server/scenarios
import ../main { section, transcript, with_tool }
import ./typing { Typed, Typing, expect_outcome }

test "Enter answers a question with Charon's guess" with scenarios {
  with_tool(() => {
    printed = transcript(["I am a tholin", "", "I wait"])
    expect section(printed, "PLUTO") == ["I am a tholin", "I wait"]
  })
}

test "an explanation applies to a line once it's revised" with scenarios {
  with_tool(() => {
    taught: List<Str> = ["I moon", "/word moon", "v"]
    lost = "lost Pluto's sentence"
    expect transcript(taught + ["/again"]).count(lost) == 2
    expect transcript(taught + ["/revise 1 I moon"]).count(lost) == 1
  })
}

test "an unknown word is asked about once" with scenarios {
  with_tool(() => {
    printed = transcript(["I am Tholin's tholin", "s", "under the tholin"])
    expect printed.count("What is \"tholin\"") == 1 and not printed.contains("was taken for")
    expect section(printed, "PLUTO") == ["I am Tholin's tholin", "under the tholin"]
  })
}

test "a line is left out only if its question is canceled" with scenarios {
  with_tool(() => {
    printed = transcript(["I am tholin", "/cancel", "I am ice", "and regolith"])
    expect printed.count("That line was left out.") == 1
    expect section(printed, "PLUTO") == ["I am ice", "and regolith"]
  })
}

test "a known word can be taught a new sense" with scenarios {
  with_tool(() => {
    expect transcript(["I moon"]).contains("lost Pluto's sentence at \"moon\"")
    expect not transcript(["/word Moon", "v", "I moon"]).contains("lost Pluto's sentence")
  })
}

test "Charon asks what a singer is" with scenarios {
  with_tool(() => {
    printed = transcript(["I am a singer", "n"])
    expect printed.contains("What is \"singer\"") and printed.contains("(Pluto could end;")
  })
}

test "a question gives way to verse, and no pasted line is lost" with scenarios {
  with_tool(() => {
    pasted: List<Str> = ["I keep a heart", "the samovar sings", "I wait for you", "the snow falls"]
    printed = transcript(pasted + ["/done"])
    expect section(printed, "PLUTO").join("/") == pasted.join("/")
    expect printed.contains("(\"samovar\" was taken for a noun)")
  })
}

test "a question gives way to a command, or to the end of the input" with scenarios {
  with_tool(() => {
    locked = transcript(["the samovar sings", "/lock", "/again 1"])
    expect locked.contains("[locked]") and locked.contains("Row 1 is locked.")
    expect section(transcript(["the samovar sings"]), "PLUTO") == ["the samovar sings"]
    expect transcript(["the samovar sings", "/cancel"]).ends_with("No poem this time.\n")
  })
}

test "a question about a revision gives way" with scenarios {
  with_tool(() => {
    printed = transcript(["I wait", "/revise 1 the samovar sings", "the snow falls"])
    expect section(printed, "PLUTO") == ["the samovar sings", "the snow falls"]
  })
}

test "a question that /word asked gives way, and teaches nothing" with scenarios {
  with_tool(() => {
    printed = transcript(["/word samovar", "I wait", "the samovar sings", "/cancel"])
    expect section(printed, "PLUTO") == ["I wait"] and printed.count("What is \"samovar\"") == 2
    expect not printed.contains("Noted") and not printed.contains("was taken for")
  })
}

test "every line of verse reaches Pluto's column, once and in order" (typing: Typing)
    with scenarios {
  set_time_limit(120s)

  // The last line needs its newline, since a blank one would be nothing without it.
  with_tool(() => expect_outcome(typing, transcript(typing.map(typed => typed.text) + [""])))
}

test "whatever follows a question, the poem is as if Enter had come first" with scenarios {
  next = each(Typed.all.filter(typed => typed is not :answer | :blank | :cancel))
  with_tool(() => {
    line = Typed.two_words.text
    printed = transcript([line, next.text])
    expect_outcome([:two_words, next], printed)
    expect printed.contains("\"tholin\" was taken for a noun")
      and printed.contains("\"tenuous\" was taken for an adjective")
    expect printed.cut_text("\n  1  ").1
      == transcript([line, "", "", next.text]).cut_text("\n  1  ").1
  })
}
