// Taking steps back.
import server/scenarios { read_file, start_command }
import ../main {
  last_shown, replies_to, rows_in, section, transcript, type_until, with_tool, write_poem,
}
import ./typing { Step, Verse }

const nothing_to_take_back = "There's nothing to take back.\n"

test "each /undo brings back the answer before" with scenarios {
  with_tool(() => {
    typed: List<Str> = ["I keep a heart\nthe snow falls", "/show", "/again", "/again"]
    [_, first, second, third, once, twice, last, _] =
      replies_to(typed + ["/undo", "/undo", "/show"], seed: each(1..4)) else panic("one reply each")
    expect rows_in(third)[1] != rows_in(second)[1] and rows_in(once)[1] == rows_in(second)[1]
    expect once.starts_with("Took back /again in row 2.\n")
    expect rows_in(twice)[1] == rows_in(first)[1] and last == first
  })
}

test "/undo takes back a revision, with any other row that Charon rewrote for it" with scenarios {
  with_tool(() => {
    var rewrites = 0
    for seed in 1..6 {
      typed: List<Str> = ["I keep a heart\nof ice\nI wait", "/show", "/revise 1 I keep a"]
      [_, before, revised, undone, after, _] =
        replies_to(typed + ["/undo", "/show"], seed) else panic("one reply each")
      expect after == before and rows_in(undone).keys() == rows_in(revised).keys()
      rewrites += revised.count("Charon rewrote row")
    }

    expect rewrites > 0
  })
}

test "the next line takes the place of a row that was taken back" with scenarios {
  with_tool(() => {
    [_, _, sung, finished] = replies_to(
      ["I wait\nthe snow falls", "/undo", "I sing"],
      seed: each(1..4),
    ) else panic("one reply each")
    expect rows_in(sung)[1].left == "I sing" and section(finished, "PLUTO") == ["I wait", "I sing"]
    expect not finished.contains("the snow falls")
  })
}

test "/undo goes back as far as an empty poem, and takes nothing after it" with scenarios {
  with_tool(() => {
    expect transcript(["I wait", "/undo 1", "/undo", "/undo", "/done"]).lines().last_items(4) == [
      "That isn't a command. /help lists them.",
      "Took back row 1, \"I wait\".",
      "There's nothing to take back.",
      "No poem this time.",
    ]
  })
}

test "Charon still knows the words of a row that was taken back" with scenarios {
  written = each("the samovar sings\nn\n/undo", "the samovar sings\n/undo")
  with_tool(() => {
    [_, before, undone, after, next, _] = replies_to(
      ["I wait", "/show", written, "/show", "I keep a samovar"],
      seed: each(1..4),
    ) else panic("one reply each")
    expect rows_in(undone)[1].left == "the samovar sings" and after == before
    expect rows_in(next)[1].left == "I keep a samovar" and not next.contains("What is")
  })
}

test "/undo passes over other commands, and doesn't take them back" with scenarios {
  with_tool(() => {
    typed: List<Str> = ["I keep a heart\n/lock", "/show", "the snow falls", "/again 1", "/help"]
    [_, before, _, refused, help, _, after, _] =
      replies_to(typed + ["/undo", "/show"], seed: each(1..4)) else panic("one reply each")
    expect refused.starts_with("Row 1 is locked") and help.contains("  /undo ")
    expect after == before and after.contains("[locked]")
  })
}

test "/undo is saved, and stops at the start of the sitting" with scenarios {
  with_tool(() => {
    left =
      replies_to(["I wait\nthe snow falls\n/undo", "/show"], seed: each(1..4), file: "a.poem")[1]
    before = read_file("a.poem")
    printed = transcript(["/undo"], seed: 4, file: "a.poem")
    expect last_shown(printed) == last_shown(left) and rows_in(printed).size == 1
    expect printed.contains(nothing_to_take_back) and read_file("a.poem") == before
  })
}

test "/undo waits until a line that it would change or remove is unlocked" with scenarios {
  (step, row) = each(("I sing", 2), ("/again", 1), ("/revise 1 I sing", 1))
  with_tool(() => {
    typed: List<Str> = ["I wait", "/show", "{step}\n/lock", "/show", "/undo", "/show"]
    [_, before, _, locked, refused, kept, _, after, _] =
      replies_to(typed + ["/unlock\n/undo", "/show"]) else panic("one reply each")
    expect refused.ends_with("locked line in row {row}, so nothing changed. Try /unlock {row}.\n")
    expect kept == locked and after == before
  })
}

test "/undo brings back the senses that a line had, and keeps the one that was taught"
    with scenarios {
  with_tool(() => {
    // With the lock, the revision changes no word at all.
    typed: List<Str> = ["I moon\n/lock", "/show", "/word moon\nv", "/revise 1 I moon", "/undo"]
    [_, before, _, revised, undone, after, _] =
      replies_to(typed + ["/show"], file: "a.poem") else panic("one reply each")
    expect revised != before and after == before and undone.contains("lost Pluto's sentence")

    [opened, again, _] = replies_to(["/show", "/revise 1 I moon"], seed: 2, file: "a.poem")
      else panic("one reply each")
    expect opened == before and again == revised
  })
}

test "what Charon changed on opening isn't a step" with scenarios {
  with_tool(() => {
    write_poem(["I wait for you | the of am", "the snow falls"])
    [opened, _, undone, after, _] = replies_to(
      ["/show", "I sing\n/undo", "/undo", "/show"],
      file: "a.poem",
    ) else panic("one reply each")
    expect undone == nothing_to_take_back and after == opened
  })
}

test "/undo goes back past /save, and is in the file by the time that it's shown" with scenarios {
  with_tool(() => {
    sitting = start_command("")
    type_until(sitting, "I keep a samovar\nn\n/save a.poem\n/undo", "Took back")
    sitting.signal(:kill)
    _ = sitting.wait_for_exit(5s)
    expect transcript([], file: "a.poem").ends_with("No poem this time.\n")
    expect not transcript(["I keep a samovar"], file: "a.poem").contains("What is")
  })
}

test "the poet is told if an /undo can't be saved" with scenarios {
  with_tool(() => {
    sitting = start_command("a.poem")
    type_until(sitting, "I wait", "(Pluto")
    before = read_file("a.poem")
    scenarios.set_disk_fault(:full)
    type_until(sitting, "/undo", "not saved")
    sitting.type_text("/done\n")
    expect sitting.wait_for_exit(5s) == 1 and read_file("a.poem") == before
  })
}

// A row may be one that's been taken back, and then its command is a mistake.
type Move = step(Step) | teach | undo
type Moves = List<Move> where it.size <= 6

fn Move.typed(self) -> Text {
  match self {
    :step(step) => step.typed(3).1
    :teach => "/word moons\nv"
    :undo => "/undo"
  }
}

// Checks an /undo against what /show printed around it, and before each step that's left.
fn expect_undo(edit earlier: List<Text>, reply: Str, was: Str, now: Str) {
  wanted = earlier.last() else {
    expect reply == nothing_to_take_back and now == was
    return
  }

  (rows, restored) = (rows_in(was).values(), rows_in(wanted).values())
  for at, row in rows {
    if row.is_locked and restored.get(at)?.right != row.right {
      expect reply.ends_with("Try /unlock {at + 1}.\n") and now == was
      return
    }
  }

  expect reply.starts_with("Took back")
  expect now.replace("  [locked]", "") == wanted.replace("  [locked]", "")
  expect reply.contains("(Pluto ") == (restored.size > 0)
  if restored.size > 0 { expect reply.lines().last() == now.lines().last() }
  for at, row in rows_in(now) {
    expect row.is_locked == rows[at].is_locked
    if row != rows[at] { expect rows_in(reply).get(at) == row }
  }

  _ = earlier.pop()
}

test "in any sitting, /undo gives back what /show printed before the step" (moves: Moves)
    with scenarios {
  set_time_limit(120s)
  with_tool(() => {
    begun = [Verse.subject, :relative, :whole].map(verse => Move.step(:append(verse)))
    sitting = begun + moves + List.filled(3, Move.undo)
    var typed: List<Str> = ["/show"]
    texts = sitting.map(move => move.typed())
    for text in texts { typed += [text, "/show"] }

    replies = replies_to(typed, file: "a.poem")
    var earlier = List<Text>()
    for at, move in sitting {
      (was, reply, now) = (replies[2 * at], replies[2 * at + 1], replies[2 * at + 2])
      if move is :undo { expect_undo(edit earlier, reply, was, now) }
      if move is :step(:append(_) | :revise(_, _) | :again(_)) and reply.contains("(Pluto ") {
        earlier.push(was)
      }
    }

    expect replies_to(["/show"], seed: 2, file: "a.poem")[0] == replies[2 * sitting.size]
  })
}
