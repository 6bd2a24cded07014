// How a sitting ends, and what's printed then.
import server/scenarios { becomes_true, start_command }
import ../main { section, transcript, with_tool }
import ./typing { Typing, expect_outcome }

test "the poem prints all three ways when the input ends" with scenarios {
  with_tool(() => {
    printed = transcript(["I keep  a heart", "", "of ice"])
    charon = section(printed, "CHARON")
    expect section(printed, "PLUTO") == ["I keep a heart", "of ice"]
    expect section(printed, "ACROSS")
      == ["I keep a heart {charon[0]}", "of ice {charon[1]}"] + charon[2..]
    expect transcript(["I keep a heart", "of ice"]) == printed
  })
}

test "Charon says so when he adds a last row" with scenarios {
  with_tool(() => {
    printed = transcript(["when I shiver"])
    expect printed.contains("Charon adds a last row") and section(printed, "ACROSS").size == 2
    expect not transcript(["I shiver."]).contains("Charon adds a last row")
  })
}

// Types these lines, presses Ctrl-C once this much has been printed, and returns all that's
// printed.
fn interrupted(typed: [Str], awaited: Str) -> Text {
  sitting = start_command("--seed 1")
  for text in typed { sitting.type_text("{text}\n") }
  expect becomes_true(5s, () => sitting.stdout().contains(awaited))
  sitting.signal(:int)
  expect sitting.wait_for_exit(5s) == 0 and sitting.stderr() == ""
  sitting.stdout()
}

test "Ctrl-C finishes the poem as /done does" with scenarios {
  with_tool(() => {
    expect interrupted(["I keep a heart"], "(Pluto") == transcript(["I keep a heart", "/done"])
    asked = interrupted(["I keep a heart", "the samovar sings"], "What is")
    expect section(asked, "PLUTO") == ["I keep a heart", "the samovar sings"]
    expect interrupted([], "/help").ends_with("No poem this time.\n")
  })
}

// The poet may press Ctrl-C before Charon has read all that they typed.
test "Ctrl-C, /done and the end of the input finish any sitting alike" (typing: Typing)
    with scenarios {
  set_time_limit(120s)
  with_tool(() => {
    typed = typing.filter(next => next is not :done)
    lines = typed.map(next => next.text)
    printed = transcript(lines + ["/done"])
    expect_outcome(typed, printed)
    expect transcript(lines + [""]) == printed

    seen = each(0, lines.size / 2, lines.size)
    sitting = start_command("--seed 1")
    for text in lines[..seen] { sitting.type_text("{text}\n") }
    scenarios.wait(1s)
    for text in lines[seen..] { sitting.type_text("{text}\n") }
    sitting.signal(:int)
    expect sitting.wait_for_exit(5s) == 0 and sitting.stdout() == printed
  })
}
