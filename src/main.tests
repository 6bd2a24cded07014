// These tests run the real main on a simulated machine.
import server/scenarios {
  HostProcess, becomes_true, read_file, read_file_bytes, run_command, start_command, write_file,
}
import ./samples { halves_of }

fn with_tool(scene: fn()) { scenarios.run(main, autostart: false, scene) }

// Runs a whole sitting in which these lines are typed, and returns what's printed.
fn transcript(typed: [Str], seed: Int = 1, file: Str = "") -> Text {
  ran = run_command("{file} --seed {seed}", input: typed.join("\n"))
  expect ran.exit_code == 0 and ran.stderr == ""
  ran.stdout
}

// Divides a transcript into the reply to each piece that's typed, and then the finished poem.
fn replies_to(typed: [Str], seed: Int = 1, file: Str = "") -> List<Text> {
  // A lone slash changes nothing, and its reply marks the place.
  printed = transcript(["/"] + typed.flat_map(piece => [piece, "/"]) + [""], seed, file)
  printed.split_text("That isn't a command. /help lists them.\n").map(text => "{text}")[1..]
}

// Returns the lines under a heading of the finished poem.
fn section(printed: Str, title: Str) -> List<Text> {
  (_, some(rest)) = printed.cut_text("\n\n{title}\n") else panic("no such heading")
  rest.cut_text("\n\n").0.lines().map(text => "{text}")
}

test "the poem prints all three ways when the input ends" with scenarios {
  with_tool(() => {
    printed = transcript(["I keep  a heart", "", "of ice"])
    charon = section(printed, "CHARON")
    expect section(printed, "PLUTO") == ["I keep a heart", "of ice"]
    expect section(printed, "ACROSS")
      == ["I keep a heart {charon[0]}", "of ice {charon[1]}"] + charon[2..]
    expect transcript(["I keep a heart", "of ice"]) == printed
  })
}

test "control characters never reach the poem" with scenarios {
  typed = each("ice \u{1b}[2J", "ice\u{7}", "ice\u{8}", "\u{0}ice", "ice\u{7f}", "ice \u{9b}2J")
  with_tool(() => {
    expect transcript([typed]).ends_with("Please type it again.\nNo poem this time.\n")
  })
}

test "a line of spaces is skipped, and a command may have spaces around it" with scenarios {
  with_tool(() => {
    printed = transcript(["I wait", " \t ", "  /help "])
    expect section(printed, "PLUTO") == ["I wait"] and printed.contains("/revise ROW LINE")
  })
}

test "Enter answers a question with Charon's guess" with scenarios {
  with_tool(() => {
    printed = transcript(["I am a tholin", "", "I wait"])
    expect section(printed, "PLUTO") == ["I am a tholin", "I wait"]
  })
}

test "an explanation applies to a line once it's revised" with scenarios {
  with_tool(() => {
    taught: List<Str> = ["I moon", "/word moon", "v"]
    lost = "lost Pluto's sentence"
    expect transcript(taught + ["/again"]).count(lost) == 2
    expect transcript(taught + ["/revise 1 I moon"]).count(lost) == 1
  })
}

test "an unknown word is asked about once" with scenarios {
  with_tool(() => {
    printed = transcript(["I am Tholin's tholin", "s", "under the tholin"])
    expect printed.count("What is \"tholin\"") == 1 and not printed.contains("was taken for")
    expect section(printed, "PLUTO") == ["I am Tholin's tholin", "under the tholin"]
  })
}

test "a line is left out only if its question is canceled" with scenarios {
  with_tool(() => {
    printed = transcript(["I am tholin", "/cancel", "I am ice", "and regolith"])
    expect printed.count("That line was left out.") == 1
    expect section(printed, "PLUTO") == ["I am ice", "and regolith"]
  })
}

test "a revision replaces Charon's line only if it's unlocked" with scenarios {
  with_tool(() => {
    begun: List<Str> = ["I keep a heart", "of ice"]
    first = section(transcript(begun), "CHARON")[0]
    locked = transcript(begun + ["/lock 1", "/revise 1 I keep a river", "/again 1", "/show"])
    expect section(locked, "PLUTO") == ["I keep a river", "of ice"]
    expect section(locked, "CHARON")[0] == first
    expect locked.contains("Row 1 is locked.") and locked.count("{first}  [locked]") == 3

    unlocked = transcript(begun + ["/lock 1", "/unlock 1", "/revise 1 I keep a river"])
    expect section(unlocked, "CHARON")[0] != first
  })
}

test "a revision rewrites the row that it names, and no other line of Pluto's" with scenarios {
  row = each(0..3)
  with_tool(() => {
    var pluto: List<Str> = ["I shiver", "you wait", "we listen"]
    printed = transcript(pluto + ["/revise {row + 1} I am a river"])
    pluto[row] = "I am a river"
    expect section(printed, "PLUTO").join("/") == pluto.join("/")
  })
}

test "a revision that a locked line can't follow is refused" with scenarios {
  with_tool(() => {
    printed = transcript(["I shiver.", "/lock", "/revise 1 I shiver like an"])
    expect printed.contains("locked line in row 1 would no longer fit, so nothing changed")
    expect section(printed, "PLUTO") == ["I shiver."]
  })
}

test "a known word can be taught a new sense" with scenarios {
  with_tool(() => {
    expect transcript(["I moon"]).contains("lost Pluto's sentence at \"moon\"")
    expect not transcript(["/word Moon", "v", "I moon"]).contains("lost Pluto's sentence")
  })
}

test "mistaken commands change nothing, and nothing is read after /done" with scenarios {
  with_tool(() => {
    printed = transcript([
      "/lock",
      "I wait",
      "/lock 0",
      "/again 2",
      "/unlock 99999999999999999999",
      "/lock 1 1",
      "/revise 1",
      "/moon",
      "/done",
      "and wait",
    ])
    expect printed.count("Give one row, from 1 to 1.") == 4
    for message in ["no rows yet", "Give a row and its new line", "isn't a command"] {
      expect printed.contains(message)
    }

    expect section(printed, "ACROSS") == section(transcript(["I wait"]), "ACROSS")
  })
}

test "/show needs a row, and /word needs just one word" with scenarios {
  with_tool(() => {
    expect transcript(["/show", "/word ice,snow", "/word —"], seed: each(1..=100)).lines()[2..]
      == ["There are no rows yet.", "Give one word.", "Give one word.", "No poem this time."]
  })
}

test "Charon says so when he adds a last row" with scenarios {
  with_tool(() => {
    printed = transcript(["when I shiver"])
    expect printed.contains("Charon adds a last row") and section(printed, "ACROSS").size == 2
    expect not transcript(["I shiver."]).contains("Charon adds a last row")
  })
}

test "the poet's main clause needs no comma" with scenarios {
  with_tool(() => {
    printed = transcript(["when the snow falls I wait"])
    expect printed.contains("(Pluto could end;") and not printed.contains("lost Pluto's sentence")
  })
}

// The tests below follow a sitting by its screen alone, as the poet does.
table Verse   | text: Str {
  whole       | "I keep a heart"
  stopped     | "The sun is gone."
  subject     | "the distant moons"
  verb        | "turn and wait"
  article     | "I am an"
  preposition | "of ice under"
  relative    | "that burns"
}

type Step = append(Verse) | revise(u8, Verse) | again(u8) | lock(u8) | unlock(u8)
type Steps = List<Step> where it.size <= 4

data Row { left: Text, right: Text, is_locked: Bool }

// Returns the row that a step is about, and what the poet types for it.
fn Step.typed(self, rows: Size) -> (Size, Text) {
  match self {
    :append(verse) => (rows, verse.text)
    :revise(row, verse) => (row % rows, "/revise {row % rows + 1} {verse.text}")
    :again(row) => (row % rows, "/again {row % rows + 1}")
    :lock(row) => (row % rows, "/lock {row % rows + 1}")
    :unlock(row) => (row % rows, "/unlock {row % rows + 1}")
  }
}

// Returns the numbered rows in this output, by their places in the poem.
fn rows_in(printed: Str) -> Map<Int, Row> {
  var rows = Map<Int, Row>()
  for text in printed.lines() {
    (left, some(right)) = text.cut_text("  |  ") else continue
    rows[(left[..3].trim().to_int() else panic("a row has a number")) - 1] = Row {
      left: left[3..].trim(),
      right: right.trim_suffix("  [locked]").replace("(silence)", ""),
      is_locked: right.ends_with("  [locked]"),
    }
  }

  rows
}

fn expect_step(step: Step, row: Size, reply: Str, was: [Row], now: [Row]) {
  if rows_in(reply).is_empty() {
    expect now == was
    expect if step is :again(_) {
      reply.starts_with(
        if was[row].is_locked { "Row {row + 1} is locked" } else { "Charon found no other" }
      )
    } else {
      step is :revise(_, _)
        and any at, before in was { before.is_locked and reply.contains("/unlock {at + 1}.") }
    }

    return
  }

  expect now.size == max(was.size, row + 1)
  if step is :append(verse) | :revise(_, verse) { expect now[row].left == verse.text }
  if step is :again(_) { expect now[row].right != was[row].right }
  if step is :append(_) | :lock(_) | :unlock(_) { expect now[row].is_locked == (step is :lock(_)) }
  for at, before in was {
    if at != row or step is not :revise(_, _) { expect now[at].left == before.left }
    if at != row or step is not :lock(_) | :unlock(_) {
      expect now[at].is_locked == before.is_locked
    }

    if before.is_locked or step is :lock(_) | :unlock(_) { expect now[at].right == before.right }
  }

  for at, after in now {
    is_rewritten = at != row and after != was[at]
    expect rows_in(reply).get(at) == if at == row or is_rewritten { some(after) } else { none }
    expect reply.contains("(Charon rewrote row {at + 1} to fit)") == is_rewritten
  }
}

fn expect_finished(printed: Str, rows: [Row]) {
  across = rows.map(row => if row.right.is_empty() { row.left } else { "{row.left} {row.right}" })
  closing = section(printed, "ACROSS")[rows.size..]
  expect closing.size == printed.count("Charon adds a last row")
  expect section(printed, "PLUTO") == rows.map(row => row.left)
  expect section(printed, "CHARON")
    == rows.map(row => row.right).filter(right => not right.is_empty()) + closing
  expect section(printed, "ACROSS") == across + closing
  expect section(printed, "POEM FOR TWO MOONS").map(text => text.words().list().join(" "))
    == across + closing
}

// Takes these steps, which begin with a line of verse, and checks every screen. Returns them all.
fn checked_sitting(steps: [Step]) -> Text {
  var typed = List<Text>(), places = List<Size>()
  for at, step in steps {
    (row, text) = step.typed(steps[..at].count(earlier => earlier is :append(_)))
    places.push(row)
    typed += [text, "/show"]
  }

  replies = replies_to(typed.map(text => text[..]))
  var was = List<Row>()
  for at, step in steps {
    now = rows_in(replies[2 * at + 1]).values()
    expect_step(step, places[at], replies[2 * at], was, now)
    was = now
  }

  printed = replies.join("")
  expect_finished(printed, was)
  printed
}

test "in any sitting, the screen shows just what each step did" (steps: Steps) with scenarios {
  set_time_limit(120s)
  with_tool(() => {
    _ = checked_sitting([Step.append(:whole), :append(:relative)] + steps)
  })
}

test "Charon shows the other rows that he rewrites, and leaves a locked one" with scenarios {
  with_tool(() => {
    printed = checked_sitting([
      :append(:subject),
      :append(:relative),
      :revise(0, :article),
      :append(:stopped),
      :lock(2),
      :revise(2, :article),
      :again(2),
      :revise(1, :whole),
      :unlock(2),
      :revise(2, :verb),
      :again(1),
    ])
    expect printed.contains("Charon rewrote row") and printed.contains("so nothing changed")
  })
}

test "the poet is told when a revision loses their sentence in the next row" with scenarios {
  with_tool(() => {
    printed = transcript(["I keep a heart", "I wait", "/revise 1 I keep a"])
    expect printed.contains("lost Pluto's sentence at \"i\" in row 2")
  })
}

test "Charon asks what a singer is" with scenarios {
  with_tool(() => {
    printed = transcript(["I am a singer", "n"])
    expect printed.contains("What is \"singer\"") and printed.contains("(Pluto could end;")
  })
}

test "Charon doesn't use the poet's number as an adjective" with scenarios {
  with_tool(() => {
    expect not section(transcript(["I keep 8 moons", "I was 18 once"]), "CHARON").join(" ").has('8')
  })
}

test "the past of an irregular verb is read as a past" with scenarios {
  with_tool(() => {
    printed = transcript(["she flung the stone"])
    expect printed.contains("(Pluto could end;") and not printed.contains("lost Pluto's sentence")
  })
}

test "a question gives way to verse, and no pasted line is lost" with scenarios {
  with_tool(() => {
    pasted: List<Str> = ["I keep a heart", "the samovar sings", "I wait for you", "the snow falls"]
    printed = transcript(pasted + ["/done"])
    expect section(printed, "PLUTO").join("/") == pasted.join("/")
    expect printed.contains("(\"samovar\" was taken for a noun)")
  })
}

test "a question gives way to a command, or to the end of the input" with scenarios {
  with_tool(() => {
    locked = transcript(["the samovar sings", "/lock", "/again 1"])
    expect locked.contains("[locked]") and locked.contains("Row 1 is locked.")
    expect section(transcript(["the samovar sings"]), "PLUTO") == ["the samovar sings"]
    expect transcript(["the samovar sings", "/cancel"]).ends_with("No poem this time.\n")
  })
}

test "a question about a revision gives way" with scenarios {
  with_tool(() => {
    printed = transcript(["I wait", "/revise 1 the samovar sings", "the snow falls"])
    expect section(printed, "PLUTO") == ["the samovar sings", "the snow falls"]
  })
}

test "a question that /word asked gives way, and teaches nothing" with scenarios {
  with_tool(() => {
    printed = transcript(["/word samovar", "I wait", "the samovar sings", "/cancel"])
    expect section(printed, "PLUTO") == ["I wait"] and printed.count("What is \"samovar\"") == 2
    expect not printed.contains("Noted") and not printed.contains("was taken for")
  })
}

// Each kind of thing that the poet can type, with any words in it that Charon would ask about.
table Typed   | text: Str                    | strangers: List<Text> {
  known       | "I wait"                     | []
  one_word    | "the samovar sings"          | ["samovar"]
  two_words   | "my tholin's tenuous tholin" | ["tholin", "tenuous"]
  revision    | "/revise 1 I hold regolith"  | ["regolith"]
  teach       | "/word samovar"              | ["samovar"]
  answer      | "a name"                     | []
  blank       | ""                           | []
  cancel      | "/cancel"                    | []
  show        | "/show"                      | []
  undo        | "/undo"                      | []
  unprintable | "ice\u{7}"                   | []
  done        | "/done"                      | []
}

type Typing = List<Typed> where it.size <= 7

// What a sitting should come to, going by README.md. `waiting` is what's being asked about.
data Outcome {
  pluto: List<Text> = [],
  earlier: List<List<Text>> = [],
  learned: List<Text> = [],
  guessed: List<Text> = [],
  waiting: Typed? = none,
}

fn Outcome.unknown_in(self, typed: Typed) -> List<Text> {
  typed.strangers.filter(word => not @learned.has(word))
}

// Writes the line, unless it has to wait for an answer.
fn Outcome.offer(edit self, typed: Typed) {
  @waiting = if @unknown_in(typed).is_empty() { none } else { typed }
  if @waiting is not none { return }
  @earlier.push(@pluto)
  if typed is :revision { @pluto[0] = "I hold regolith" } else { @pluto.push(typed.text) }
}

fn Outcome.give_way(edit self) {
  waiting = @waiting.take() else return
  if waiting is :teach { return }
  unknown = @unknown_in(waiting)
  @guessed += unknown
  @learned += unknown
  @offer(waiting)
}

fn Outcome.hear(edit self, typed: Typed) {
  match (@waiting, typed) {
    (some(_), :cancel) => @waiting = none
    (some(:teach), :answer | :blank) => {
      @learned.push("samovar")
      @waiting = none
    }
    (some(waiting), :answer | :blank) => {
      @learned.push(@unknown_in(waiting)[0])
      @offer(waiting)
    }
    else => {
      @give_way()
      match typed {
        :known | :one_word | :two_words | :answer => @offer(typed)
        :revision => if not @pluto.is_empty() { @offer(typed) }
        :teach => @waiting = typed
        :undo => if @earlier.pop() is some(before) { @pluto = before }
        :blank | :cancel | :show | :unprintable | :done => {}
      }
    }
  }
}

fn expect_outcome(typing: [Typed], printed: Str) {
  var expected = Outcome {}
  for typed in typing[..typing.find(:done) else typing.size] { expected.hear(typed) }
  expected.give_way()

  notes = printed.lines().filter(text => text.contains("was taken for"))
  expect notes.map(note => "{note.split('"').list()[1]}") == expected.guessed
  if expected.pluto.is_empty() {
    expect printed.ends_with("No poem this time.\n")
  } else {
    expect section(printed, "PLUTO") == expected.pluto
  }
}

test "every line of verse reaches Pluto's column, once and in order" (typing: Typing)
    with scenarios {
  set_time_limit(120s)

  // The last line needs its newline, since a blank one would be nothing without it.
  with_tool(() => expect_outcome(typing, transcript(typing.map(typed => typed.text) + [""])))
}

test "whatever follows a question, the poem is as if Enter had come first" with scenarios {
  next = each(Typed.all.filter(typed => typed is not :answer | :blank | :cancel))
  with_tool(() => {
    line = Typed.two_words.text
    printed = transcript([line, next.text])
    expect_outcome([:two_words, next], printed)
    expect printed.contains("\"tholin\" was taken for a noun")
      and printed.contains("\"tenuous\" was taken for an adjective")
    expect printed.cut_text("\n  1  ").1
      == transcript([line, "", "", next.text]).cut_text("\n  1  ").1
  })
}

// Types these lines, presses Ctrl-C once this much has been printed, and returns all that's
// printed.
fn interrupted(typed: [Str], awaited: Str) -> Text {
  sitting = start_command("--seed 1")
  for text in typed { sitting.type_text("{text}\n") }
  expect becomes_true(5s, () => sitting.stdout().contains(awaited))
  sitting.signal(:int)
  expect sitting.wait_for_exit(5s) == 0 and sitting.stderr() == ""
  sitting.stdout()
}

test "Ctrl-C finishes the poem as /done does" with scenarios {
  with_tool(() => {
    expect interrupted(["I keep a heart"], "(Pluto") == transcript(["I keep a heart", "/done"])
    asked = interrupted(["I keep a heart", "the samovar sings"], "What is")
    expect section(asked, "PLUTO") == ["I keep a heart", "the samovar sings"]
    expect interrupted([], "/help").ends_with("No poem this time.\n")
  })
}

// The poet may press Ctrl-C before Charon has read all that they typed.
test "Ctrl-C, /done and the end of the input finish any sitting alike" (typing: Typing)
    with scenarios {
  set_time_limit(120s)
  with_tool(() => {
    typed = typing.filter(next => next is not :done)
    lines = typed.map(next => next.text)
    printed = transcript(lines + ["/done"])
    expect_outcome(typed, printed)
    expect transcript(lines + [""]) == printed

    seen = each(0, lines.size / 2, lines.size)
    sitting = start_command("--seed 1")
    for text in lines[..seen] { sitting.type_text("{text}\n") }
    scenarios.wait(1s)
    for text in lines[seen..] { sitting.type_text("{text}\n") }
    sitting.signal(:int)
    expect sitting.wait_for_exit(5s) == 0 and sitting.stdout() == printed
  })
}

test "the poet's comma closes their opening" with scenarios {
  (opening, seed) = (each("when I close my eyes,", "if you call my name,"), each(1, 4))
  with_tool(() => {
    printed = transcript([opening, "I see the sea"], seed)
    statuses = printed.lines().filter(text => text.contains("(Pluto "))
    expect statuses[0].contains("Pluto needs a clause") and statuses[1].contains("Pluto could end")
    expect not printed.contains("lost Pluto's sentence")
  })
}

// Whether Pluto's sentence is followed through this first line, and could end there.
fn is_followed(verse: Str) -> Bool {
  printed = transcript([verse])
  printed.contains("(Pluto could end;") and not printed.contains("lost Pluto's sentence")
}

test "a phrase that begins with a preposition, a subject and its verb are a sentence"
    with scenarios {
  with_tool(() => {
    for verse in [
      "In the morning I wake,",
      "through the night I burn,",
      "in the dark I call your name,",
      "in the song I sing,",
      "out of the dark I call,",
    ] {
      expect is_followed(verse)
    }

    expect not transcript(["In the morning I wake,", "and the house is cold."])
      .contains("lost Pluto's")
    for verse in ["when I close my eyes,", "under the winter stars,"] {
      expect transcript([verse]).contains("(Pluto needs a clause;")
    }
  })
}

test "a number in words can follow \"the\" or a possessive" with scenarios {
  verse = each("the two moons turn", "my two hands shake", "the first two nights pass")
  with_tool(() => { expect is_followed(verse) })
}

test "the poet's 's can mean \"is\" or \"has\"" with scenarios {
  verse = each("the moon's a stone", "the moon's in the water", "the moon's gone")
  with_tool(() => {
    expect is_followed(verse)
    expect transcript(["the moon's face"]).contains("(Pluto needs a verb;")
  })
}

test "a line that ends in a noun and \"that\" needs a verb" with scenarios {
  with_tool(() => {
    for verse in ["I love the moon that", "this is the door that"] {
      printed = transcript([verse])
      expect printed.contains("(Pluto needs a verb;")
      expect section(printed, "CHARON")[0] is not "gentle" | "empty"
    }

    for next in ["turns for me", "you gave me"] {
      printed = transcript(["I love the moon that", next])
      expect printed.count("(Pluto could end;") == 1 and not printed.contains("lost Pluto's")
    }

    expect is_followed("I love that") and is_followed("I love that moon")
  })
}

// Returns the finished poem's across reading as one line.
fn across_in(printed: Str) -> Text { section(printed, "ACROSS").join(" ") }

test "a subject and its verb agree after \"there is\", in a question and after \"or\""
    with scenarios {
  with_tool(() => {
    expect not across_in(transcript(["there is no"], seed: 4)).contains("no burning echoes")
    expect not across_in(transcript(["there are no"], seed: 2)).contains("no gathering patience")
    expect not across_in(transcript(["why does the"])).contains("bones ripen")
    expect not across_in(transcript(["the moon or the sun"], seed: 4)).contains("shine with me")
    expect is_followed("the moon or the sun shines") and is_followed("the moon or the stars shine")
  })
}

test "Charon gives \"a hundred\" a plural" with scenarios {
  with_tool(() => {
    expect not across_in(transcript(["I keep a hundred"])).contains("hundred borrowed bread")
    expect not across_in(transcript(["I keep a few"])).contains("few borrowed bread")
    expect not across_in(transcript(["I count a thousand"], seed: 14)).contains("thousand silence")
    expect is_followed("a thousand stars fall") and is_followed("I keep a little bread")
  })
}

test "Charon doesn't put \"asleep\" before a noun" with scenarios {
  (typed, bad) = each<(List<Str>, Str)>(
    (["you are asleep", "I am"], "an asleep "),
    (["I am afraid", "I have"], "an afraid "),
    (["I am alive", "who are you?"], "the alive one"),
    (["I am awake", "I am"], "an awake "),
  )
  with_tool(() => {
    expect not transcript(typed).contains(bad) and is_followed("I lie awake")
  })
}

test "an apostrophe after a plural makes a possessive" with scenarios {
  with_tool(() => {
    for verse in ["I keep the stars'", "I keep the stars’"] {
      expect transcript([verse]).contains("(Pluto needs a noun;")
      expect not across_in(transcript([verse])).contains("{verse} in a language")
    }

    for verse in ["I count the moons' shadows", "the stars' light falls", "you said 'the stars'"] {
      expect is_followed(verse)
    }
  })
}

test "a whole sentence could end, though its last word could also go on" with scenarios {
  with_tool(() => {
    whole = [
      "I grow old",
      "I feel sad",
      "the sky turns red",
      "I carry the dead",
      "the dead sing",
      "I know where you are",
      "I have never been",
      "I go where no bridge has ever been",
    ]
    expect whole.filter(verse => not is_followed(verse)) == []

    printed = transcript(["I grow old", "roses"])
    expect printed.count("(Pluto could end;") == 2 and not printed.contains("lost Pluto's")
    expect transcript(["I keep old"]).contains("(Pluto needs a noun;")
    expect transcript(["I am"]).contains("(Pluto needs a description;")
    expect_kept("I carry the dead | over black water")
  })
}

test "the status names a missing infinitive, subject or preposition" with scenarios {
  (verse, need) = each(
    ("I refuse", "\"to\" and a verb"),
    ("you and", "a subject"),
    ("I hold the stone you sleep", "a preposition"),
  )
  with_tool(() => {
    expect transcript([verse], seed: each(1..=100)).contains("(Pluto needs {need};")
  })
}

test "after a semicolon, Charon's line has no capital and no full stop" with scenarios {
  with_tool(() => {
    right = section(transcript(["I wait;"], seed: each(1..=100)), "CHARON")[0]
    expect not right.ends_with(".") and (right[0] is 'a'..='z' or right.starts_with("I "))
  })
}

// The tests below keep the poem in a file.
const heading = "# Poem for Two Moons"

fn write_poem(rows: [Str]) { write_file("a.poem", "{heading}\n{rows.join("\n")}\n") }

// Expects a.poem to be refused and left alone, and returns why.
fn refusal() -> Text {
  before = read_file_bytes("a.poem")
  ran = run_command("a.poem", input: "I wait")
  expect ran.exit_code == 1 and ran.stdout == "" and read_file_bytes("a.poem") == before
  ran.stderr
}

test "a file that was written by hand opens with just its words" with scenarios {
  with_tool(() => {
    write_poem([
      "I keep a heart of ice | beyond the last door [locked]",
      "at the edge of the light|I am the bright one",
    ])
    before = read_file("a.poem")
    printed = transcript([], seed: each(1, 2), file: "a.poem")
    expect rows_in(printed).values() == [
      Row { left: "I keep a heart of ice", right: "beyond the last door", is_locked: true },
      Row { left: "at the edge of the light", right: "I am the bright one", is_locked: false },
    ]
    expect printed.contains("(Pluto could end; Charon could end; across could end)")
    expect section(printed, "ACROSS") == [
      "I keep a heart of ice beyond the last door",
      "at the edge of the light I am the bright one",
    ]
    expect read_file("a.poem") == before
  })
}

test "every command works on a file's rows, and the next line is the next row" with scenarios {
  with_tool(() => {
    write_poem(["I shiver | and I wait [locked]", "| in the dark", "I sing |"])
    printed = transcript(
      ["/unlock 1", "/again 1", "/revise 2 I listen", "/lock", "I stay", "/show"],
      file: "a.poem",
    )
    rows = rows_in(printed).values()
    expect rows.map(row => row.left) == ["I shiver", "I listen", "I sing", "I stay"]
    expect rows[0].right != "and I wait"
      and rows.map(row => row.is_locked) == [false, false, true, false]
  })
}

test "opening asks nothing, and tells of guesses, lost sentences and broken joins" with scenarios {
  with_tool(() => {
    write_poem([
      "I keep a samovar | and I shiver",
      "of ice | in the tenuous dark",
      "the the moon |",
    ])
    printed = transcript([], file: "a.poem")
    expect not printed.contains("What is") and not printed.contains("rewrote")
    for note in [
      "(\"samovar\" was taken for a noun)",
      "(\"tenuous\" was taken for an adjective)",
      "(read across, row 2 doesn't follow from row 1)",
      "(Charon lost Pluto's sentence at \"the\" in row 3, and picked it up from there)",
    ] {
      expect printed.count(note) == 1
    }
  })
}

test "a file that Charon can't take is refused, with the reason and any row" with scenarios {
  with_tool(() => {
    write_poem([
      "I keep a heart | beyond the last door [locked]",
      "I wait for you | the of am [locked]",
      "the snow falls",
    ])
    expect refusal().contains("locked line in row 2")
    write_file("a.poem", "Dear Charon,")
    expect refusal().contains("first line")
    write_poem(["I wait", "", "ice\u{7}"])
    expect refusal().contains("row 2 has control characters")
    write_file("a.poem", concat([heading, "\ncaf", [0xe9]]))
    expect refusal().contains("row 1 isn't UTF-8")
    write_poem(["I wait"])
    scenarios.main_host().edit_disk(disk => disk.denied = ["a.poem"])
    ran = run_command("a.poem", input: "I wait")
    expect ran.exit_code == 1 and ran.stdout == "" and ran.stderr.contains("denied")
  })
}

// Returns the last poem that was shown whole in this output, with its status.
fn last_shown(printed: Str) -> List<Text> {
  shown = printed.lines().filter(text => text.contains("  |  ") or text.contains("(Pluto "))
  first = shown.find_last_where(text => text.starts_with("  1  ")) else return []
  shown[first..].map(text => "{text}")
}

test "a poem comes back as it was left, and so do its words" with scenarios {
  with_tool(() => {
    left = transcript(
      ["I keep a heart", "/lock", "the samovar sings", "n", "/show"],
      seed: each(1, 2),
      file: "a.poem",
    )
    before = read_file("a.poem")
    opened = transcript([], seed: 3, file: "a.poem")
    expect last_shown(opened) == last_shown(left) and rows_in(opened).size == 2
    expect read_file("a.poem") == before

    printed = transcript(["/again 1", "I keep a samovar"], seed: 4, file: "a.poem")
    expect printed.contains("Row 1 is locked") and rows_in(printed)[2].left == "I keep a samovar"
    expect not printed.contains("What is") and not printed.contains("was taken for")
  })
}

test "a word that was taught twice, and verse that looks like the file's form, come back"
    with scenarios {
  with_tool(() => {
    left = transcript(
      [
        "I keep a samovar",
        "n",
        "/word samovar",
        "v",
        "we samovar",
        "I wait | you go [locked]",
        heading,
        "/show",
      ],
      seed: each(1, 2),
      file: "a.poem",
    )
    opened = transcript([], seed: 3, file: "a.poem")
    expect last_shown(opened) == last_shown(left) and not opened.contains("rewrote")
    expect rows_in(opened).values().map(row => (row.left, row.is_locked)) == [
      ("I keep a samovar", false),
      ("we samovar", false),
      ("I wait | you go [locked]", false),
      (heading, false),
    ]
  })
}

test "the closing row is printed, but never saved" with scenarios {
  with_tool(() => {
    expect transcript(["when I shiver"], file: "a.poem").contains("Charon adds a last row")
    expect rows_in(transcript([], file: "a.poem")).size == 1
  })
}

test "what Charon changes on opening is saved" with scenarios {
  with_tool(() => {
    write_poem([
      "I keep a heart | beyond the last door [locked]",
      "I wait for you | the of am",
      "the snow falls",
    ])
    printed = transcript([], seed: each(1, 2), file: "a.poem")
    rows = rows_in(printed).values()
    expect rows[0] == Row { left: "I keep a heart", right: "beyond the last door", is_locked: true }
    expect rows[1].right is not "" | "the of am" and rows[2].right != ""
    expect printed.contains("(Charon rewrote row 2 to fit, and dropped \"the of am\")")

    before = read_file("a.poem")
    again = transcript([], seed: 3, file: "a.poem")
    expect last_shown(again) == last_shown(printed) and not again.contains("rewrote")
    expect read_file("a.poem") == before
  })
}

// Returns the lines of a.poem between its heading and the blank line before the memos.
fn saved_rows() -> List<Text> {
  saved = read_file("a.poem") else panic("the poem has a file")
  saved.cut_text("\n\n").0.lines()[1..].map(text => "{text}")
}

test "Charon drops a silence to make a locked line fit, and says so" with scenarios {
  with_tool(() => {
    write_poem(["I wait |", "I keep a heart | of ice [locked]"])
    printed = transcript([], seed: each(1..=100), file: "a.poem")
    expect printed.contains("(Charon rewrote row 1 to fit, and dropped his silence)")

    right = rows_in(printed)[0].right
    expect right != "" and saved_rows() == ["I wait | {right}", "I keep a heart | of ice [locked]"]
  })
}

test "a row with no bar is saved with a silence if any answer would cost a line" with scenarios {
  with_tool(() => {
    write_poem(["I shiver | and I know", "I wait", "I know | why I wait"])
    expect transcript([], seed: each(1..=100), file: "a.poem")
      .contains("(Charon found nothing to fit both readings in row 2)")
    expect saved_rows() == ["I shiver | and I know", "I wait |", "I know | why I wait"]
  })
}

test "blank lines and the poet's own notes last only until the next save" with scenarios {
  seed = each(1..=100)
  with_tool(() => {
    write_poem(["I wait | in the dark", "", "#charon: mend row 2", "I sing | beside you"])
    before = read_file("a.poem")
    _ = transcript([], seed, file: "a.poem")
    expect read_file("a.poem") == before

    _ = transcript(["/lock 1"], seed, file: "a.poem")
    expect saved_rows() == ["I wait | in the dark [locked]", "I sing | beside you"]
    expect read_file("a.poem")?.contains("mend row 2") == false
  })
}

test "a guess on opening is saved, and Charon's column can have a word that was taught"
    with scenarios {
  with_tool(() => {
    write_poem(["I wait | beside the samovar"])
    expect transcript(["/word moon", "v"], file: "a.poem").contains("was taken for")
    write_file("a.poem", "{read_file("a.poem") else ""}I moon | under the moon [locked]")
    printed = transcript([], file: "a.poem")
    expect not printed.contains("was taken for") and not printed.contains("lost Pluto's")
    expect rows_in(printed).values().map(row => row.right)
      == ["beside the samovar", "under the moon"]
  })
}

test "rows can be removed, moved and added in an editor" with scenarios {
  with_tool(() => {
    was = rows_in(
      transcript(["I keep a heart", "of ice", "I wait for you"], seed: each(1, 2), file: "a.poem")
    ).values()
    lines = (read_file("a.poem") else "").lines().map(text => "{text}")
    (moved, memos) = ([lines[0], lines[3], lines[1]], lines[4..].join("\n"))
    rest = each("the snow falls\n{memos}", "{memos}\nthe snow falls")
    write_file("a.poem", "{moved.join("\n")}\n{rest}")

    printed = transcript([], seed: 3, file: "a.poem")
    rows = rows_in(printed).values()
    expect rows.map(row => row.left) == ["I wait for you", "I keep a heart", "the snow falls"]
    for at, right in [was[2].right, was[0].right] {
      expect (rows[at].right == right)
        != printed.contains("row {at + 1} to fit, and dropped \"{right}\"")
    }
  })
}

test "nothing is written until something changes" with scenarios {
  with_tool(() => {
    _ = transcript(["/show", "/help", "/lock", "the samovar sings", "/cancel"], file: "a.poem")
    expect read_file("a.poem") is none
    write_file("a.poem", "")
    expect transcript([], file: "a.poem").ends_with("No poem this time.\n")
      and read_file("a.poem") == ""

    by_hand = "\u{feff}{heading}\r\nI wait|in the dark  [locked]\r\n"
    write_file("a.poem", by_hand)
    _ = transcript(["/lock", "/again", "/revise 1 I wait like an"], file: "a.poem")
    expect read_file("a.poem") == by_hand
  })
}

// Types a line, and waits until what's printed after it has this text.
fn type_until(sitting: HostProcess, text: Str, awaited: Str) {
  seen = sitting.stdout().size
  sitting.type_text("{text}\n")
  expect becomes_true(5s, () => sitting.stdout()[seen..].contains(awaited))
}

test "a file that's edited during the sitting is left alone" with scenarios {
  with_tool(() => {
    sitting = start_command("a.poem")
    type_until(sitting, "I wait", "(Pluto")
    edited = (read_file("a.poem") else "").replace("I wait", "I stay")
    write_file("a.poem", edited)
    for text in ["the snow falls", "/lock", "/unlock", "/word moon\nv"] {
      type_until(sitting, text, "not saved")
    }

    if each(false, true) { sitting.signal(:int) } else { sitting.type_text("/done\n") }
    expect sitting.wait_for_exit(5s) == 1 and read_file("a.poem") == edited
    expect section(sitting.stdout(), "PLUTO") == ["I wait", "the snow falls"]
  })
}

test "once the disk works again, the next change or the end of the sitting saves everything"
    with scenarios {
  with_tool(() => {
    sitting = start_command("a.poem")
    type_until(sitting, "I wait", "(Pluto")
    scenarios.set_disk_fault(:full)
    type_until(sitting, "the snow falls", "not saved")
    scenarios.set_disk_fault(:ok)
    if each(false, true) { type_until(sitting, "/lock", "[locked]") }
    sitting.type_text("/done\n")
    expect sitting.wait_for_exit(5s) == 0 and sitting.stdout().count("not saved") == 1
    expect rows_in(transcript([], file: "a.poem")).values() == rows_in(sitting.stdout()).values()
  })
}

test "lines that came before Ctrl-C are saved" with scenarios {
  with_tool(() => {
    sitting = start_command("a.poem")
    type_until(sitting, "I wait", "(Pluto")
    sitting.type_text("the snow falls\nthe samovar sings\n")
    sitting.signal(:int)
    expect sitting.wait_for_exit(5s) == 0
    expect section(transcript([], file: "a.poem"), "PLUTO")
      == ["I wait", "the snow falls", "the samovar sings"]
  })
}

test "/save keeps the poem in a new file, even through a kill" with scenarios {
  with_tool(() => {
    sitting = start_command("")
    type_until(sitting, "I wait", "(Pluto")
    expect scenarios.main_host().edit_disk(disk => disk.files.is_empty())
    type_until(sitting, "/save a.poem", "Saved")
    type_until(sitting, "the snow falls", "  2  ")
    sitting.signal(:kill)
    _ = sitting.wait_for_exit(5s)
    rows = rows_in(transcript([], file: "a.poem")).values()
    expect rows.size == 2 and rows == rows_in(sitting.stdout()).values()
  })
}

test "/save refuses a file that exists, and the poem stays where it was" with scenarios {
  contents = each("", "{heading}\nI stay |\n")
  with_tool(() => {
    write_file("b.poem", contents)
    expect transcript(["I wait", "/save b.poem", "I sing"]).contains("not saved there")
    printed = transcript(
      ["I wait", "/save b.poem", "/save a.poem", "/save no/c.poem", "I sing"],
      file: "a.poem",
    )
    expect printed.count("not saved there") == 3 and read_file("b.poem") == contents
    expect section(transcript([], file: "a.poem"), "PLUTO") == ["I wait", "I sing"]
  })
}

test "/save rescues a poem whose file was edited during the sitting" with scenarios {
  with_tool(() => {
    sitting = start_command("a.poem")
    type_until(sitting, "I wait", "(Pluto")
    edited = (read_file("a.poem") else "").replace("I wait", "I stay")
    write_file("a.poem", edited)
    type_until(sitting, "the snow falls", "not saved")
    sitting.type_text("/save c.poem\n/done\n")
    expect sitting.wait_for_exit(5s) == 0 and read_file("a.poem") == edited
    expect section(transcript([], file: "c.poem"), "PLUTO") == ["I wait", "the snow falls"]
  })
}

// Whether the poet was shown this, and not told in the same breath that it's unsaved.
fn is_promised(printed: Str, shown: Str) -> Bool {
  (_, some(rest)) = printed.cut_text(shown) else return false
  not rest.lines().first_items(3).any(text => text.contains("not saved"))
}

test "whatever fails, the file is whole and has every change that was shown as saved"
    with scenarios {
  set_time_limit(120s)
  with_tool(() => {
    write_poem(["I shiver | and I wait", "I listen | in the dark", "I sing | beside you"])
    ran = simulate(() => run_command("a.poem", input: "/lock 1\n/show\n/lock 2\n/show\n"))
    scenarios.power_loss()

    rows = rows_in(transcript([], file: "a.poem")).values()
    expect rows.map(row => row.right) == ["and I wait", "in the dark", "beside you"]
    for at, shown in ["and I wait  [locked]", "in the dark  [locked]"] {
      if ran.exit_code == 0 or is_promised(ran.stdout, shown) { expect rows[at].is_locked }
    }

    // Charon never takes a failed save of his own for somebody else's change.
    expect not ran.stdout.contains("changed")
  })
}

test "/save makes the whole file or none of it" with scenarios {
  set_time_limit(120s)
  with_tool(() => {
    write_poem(["I shiver | and I wait"])
    ran = simulate(() => run_command("a.poem", input: "/save b.poem\n"))
    scenarios.power_loss()
    if ran.stdout.contains("Saved.") or read_file("b.poem") is not none {
      expect section(transcript([], file: "b.poem"), "ACROSS") == ["I shiver and I wait"]
    }
  })
}

test "of two sittings with one file, one saves and the other is told that it can't" with scenarios {
  set_time_limit(120s)
  with_tool(() => {
    write_poem(["I shiver | and I wait", "I listen | in the dark"])
    sittings = [start_command("a.poem"), start_command("a.poem")]
    expect becomes_true(5s, () => sittings.all(sitting => sitting.stdout().contains("(Pluto")))
    codes = simulate(only: [], () => {
      for at, sitting in sittings { sitting.type_text("/lock {at + 1}\n/done\n") }
      sittings.map(sitting => sitting.wait_for_exit(1m))
    })

    rows = rows_in(transcript([], file: "a.poem")).values()
    expect rows[0].is_locked != rows[1].is_locked
    for at, row in rows {
      expect codes[at] == if row.is_locked { 0 } else { 1 }
      expect sittings[at].stdout().contains("not saved") != row.is_locked
    }
  })
}

test "a word is saved as soon as it's taught or guessed" with scenarios {
  (typed, awaited) = each(
    ("/word samovar\nn", "Noted"),
    ("my samovar's tholin\nn", "What is \"tholin\""),
    ("my samovar's tholin\nn\n/cancel", "left out"),
    ("/revise 1 my samovar is an\n/help", "nothing changed"),
  )
  with_tool(() => {
    write_poem(["I shiver | in the dark [locked]"])
    sitting = start_command("a.poem")
    type_until(sitting, typed, awaited)
    sitting.signal(:kill)
    _ = sitting.wait_for_exit(5s)
    expect not transcript(["I keep a samovar"], file: "a.poem").contains("What is")
  })
}

test "after any sitting, the file opens as it was left" (steps: Steps, typing: Typing)
    with scenarios {
  set_time_limit(120s)
  with_tool(() => {
    var typed: List<Text> = ["I keep a heart"]
    for next in typing.filter(next => next is not :done) { typed.push(next.text) }
    for at, step in steps {
      typed.push(step.typed(1 + steps[..at].count(earlier => earlier is :append(_))).1)
    }

    // Every row may have been taken back, so only the reply to the last /show counts.
    left = replies_to([typed.join("\n")[..], "/show"], file: "a.poem").last_items(2)[0]
    before = read_file("a.poem")
    opened = transcript([], seed: 2, file: "a.poem")
    expect last_shown(opened) == last_shown(left) and read_file("a.poem") == before
    expect not opened.contains("rewrote") and not opened.contains("was taken for")
  })
}

// The tests below take steps back.
const nothing_to_take_back = "There's nothing to take back.\n"

test "each /undo brings back the answer before" with scenarios {
  with_tool(() => {
    typed: List<Str> = ["I keep a heart\nthe snow falls", "/show", "/again", "/again"]
    [_, first, second, third, once, twice, last, _] =
      replies_to(typed + ["/undo", "/undo", "/show"], seed: each(1..4)) else panic("one reply each")
    expect rows_in(third)[1] != rows_in(second)[1] and rows_in(once)[1] == rows_in(second)[1]
    expect once.starts_with("Took back /again in row 2.\n")
    expect rows_in(twice)[1] == rows_in(first)[1] and last == first
  })
}

test "/undo takes back a revision, with any other row that Charon rewrote for it" with scenarios {
  with_tool(() => {
    var rewrites = 0
    for seed in 1..6 {
      typed: List<Str> = ["I keep a heart\nof ice\nI wait", "/show", "/revise 1 I keep a"]
      [_, before, revised, undone, after, _] =
        replies_to(typed + ["/undo", "/show"], seed) else panic("one reply each")
      expect after == before and rows_in(undone).keys() == rows_in(revised).keys()
      rewrites += revised.count("Charon rewrote row")
    }

    expect rewrites > 0
  })
}

test "the next line takes the place of a row that was taken back" with scenarios {
  with_tool(() => {
    [_, _, sung, finished] = replies_to(
      ["I wait\nthe snow falls", "/undo", "I sing"],
      seed: each(1..4),
    ) else panic("one reply each")
    expect rows_in(sung)[1].left == "I sing" and section(finished, "PLUTO") == ["I wait", "I sing"]
    expect not finished.contains("the snow falls")
  })
}

test "/undo goes back as far as an empty poem, and takes nothing after it" with scenarios {
  with_tool(() => {
    expect transcript(["I wait", "/undo 1", "/undo", "/undo", "/done"]).lines().last_items(4) == [
      "That isn't a command. /help lists them.",
      "Took back row 1, \"I wait\".",
      "There's nothing to take back.",
      "No poem this time.",
    ]
  })
}

test "Charon still knows the words of a row that was taken back" with scenarios {
  written = each("the samovar sings\nn\n/undo", "the samovar sings\n/undo")
  with_tool(() => {
    [_, before, undone, after, next, _] = replies_to(
      ["I wait", "/show", written, "/show", "I keep a samovar"],
      seed: each(1..4),
    ) else panic("one reply each")
    expect rows_in(undone)[1].left == "the samovar sings" and after == before
    expect rows_in(next)[1].left == "I keep a samovar" and not next.contains("What is")
  })
}

test "/undo passes over other commands, and doesn't take them back" with scenarios {
  with_tool(() => {
    typed: List<Str> = ["I keep a heart\n/lock", "/show", "the snow falls", "/again 1", "/help"]
    [_, before, _, refused, help, _, after, _] =
      replies_to(typed + ["/undo", "/show"], seed: each(1..4)) else panic("one reply each")
    expect refused.starts_with("Row 1 is locked") and help.contains("  /undo ")
    expect after == before and after.contains("[locked]")
  })
}

test "/undo is saved, and stops at the start of the sitting" with scenarios {
  with_tool(() => {
    left =
      replies_to(["I wait\nthe snow falls\n/undo", "/show"], seed: each(1..4), file: "a.poem")[1]
    before = read_file("a.poem")
    printed = transcript(["/undo"], seed: 4, file: "a.poem")
    expect last_shown(printed) == last_shown(left) and rows_in(printed).size == 1
    expect printed.contains(nothing_to_take_back) and read_file("a.poem") == before
  })
}

test "/undo waits until a line that it would change or remove is unlocked" with scenarios {
  (step, row) = each(("I sing", 2), ("/again", 1), ("/revise 1 I sing", 1))
  with_tool(() => {
    typed: List<Str> = ["I wait", "/show", "{step}\n/lock", "/show", "/undo", "/show"]
    [_, before, _, locked, refused, kept, _, after, _] =
      replies_to(typed + ["/unlock\n/undo", "/show"]) else panic("one reply each")
    expect refused.ends_with("locked line in row {row}, so nothing changed. Try /unlock {row}.\n")
    expect kept == locked and after == before
  })
}

test "/undo brings back the senses that a line had, and keeps the one that was taught"
    with scenarios {
  with_tool(() => {
    // With the lock, the revision changes no word at all.
    typed: List<Str> = ["I moon\n/lock", "/show", "/word moon\nv", "/revise 1 I moon", "/undo"]
    [_, before, _, revised, undone, after, _] =
      replies_to(typed + ["/show"], file: "a.poem") else panic("one reply each")
    expect revised != before and after == before and undone.contains("lost Pluto's sentence")

    [opened, again, _] = replies_to(["/show", "/revise 1 I moon"], seed: 2, file: "a.poem")
      else panic("one reply each")
    expect opened == before and again == revised
  })
}

test "what Charon changed on opening isn't a step" with scenarios {
  with_tool(() => {
    write_poem(["I wait for you | the of am", "the snow falls"])
    [opened, _, undone, after, _] = replies_to(
      ["/show", "I sing\n/undo", "/undo", "/show"],
      file: "a.poem",
    ) else panic("one reply each")
    expect undone == nothing_to_take_back and after == opened
  })
}

test "/undo goes back past /save, and is in the file by the time that it's shown" with scenarios {
  with_tool(() => {
    sitting = start_command("")
    type_until(sitting, "I keep a samovar\nn\n/save a.poem\n/undo", "Took back")
    sitting.signal(:kill)
    _ = sitting.wait_for_exit(5s)
    expect transcript([], file: "a.poem").ends_with("No poem this time.\n")
    expect not transcript(["I keep a samovar"], file: "a.poem").contains("What is")
  })
}

test "the poet is told if an /undo can't be saved" with scenarios {
  with_tool(() => {
    sitting = start_command("a.poem")
    type_until(sitting, "I wait", "(Pluto")
    before = read_file("a.poem")
    scenarios.set_disk_fault(:full)
    type_until(sitting, "/undo", "not saved")
    sitting.type_text("/done\n")
    expect sitting.wait_for_exit(5s) == 1 and read_file("a.poem") == before
  })
}

// A row may be one that's been taken back, and then its command is a mistake.
type Move = step(Step) | teach | undo
type Moves = List<Move> where it.size <= 6

fn Move.typed(self) -> Text {
  match self {
    :step(step) => step.typed(3).1
    :teach => "/word moons\nv"
    :undo => "/undo"
  }
}

// Checks an /undo against what /show printed around it, and before each step that's left.
fn expect_undo(edit earlier: List<Text>, reply: Str, was: Str, now: Str) {
  wanted = earlier.last() else {
    expect reply == nothing_to_take_back and now == was
    return
  }

  (rows, restored) = (rows_in(was).values(), rows_in(wanted).values())
  for at, row in rows {
    if row.is_locked and restored.get(at)?.right != row.right {
      expect reply.ends_with("Try /unlock {at + 1}.\n") and now == was
      return
    }
  }

  expect reply.starts_with("Took back")
  expect now.replace("  [locked]", "") == wanted.replace("  [locked]", "")
  expect reply.contains("(Pluto ") == (restored.size > 0)
  if restored.size > 0 { expect reply.lines().last() == now.lines().last() }
  for at, row in rows_in(now) {
    expect row.is_locked == rows[at].is_locked
    if row != rows[at] { expect rows_in(reply).get(at) == row }
  }

  _ = earlier.pop()
}

test "in any sitting, /undo gives back what /show printed before the step" (moves: Moves)
    with scenarios {
  set_time_limit(120s)
  with_tool(() => {
    begun = [Verse.subject, :relative, :whole].map(verse => Move.step(:append(verse)))
    sitting = begun + moves + List.filled(3, Move.undo)
    var typed: List<Str> = ["/show"]
    texts = sitting.map(move => move.typed())
    for text in texts { typed += [text, "/show"] }

    replies = replies_to(typed, file: "a.poem")
    var earlier = List<Text>()
    for at, move in sitting {
      (was, reply, now) = (replies[2 * at], replies[2 * at + 1], replies[2 * at + 2])
      if move is :undo { expect_undo(edit earlier, reply, was, now) }
      if move is :step(:append(_) | :revise(_, _) | :again(_)) and reply.contains("(Pluto ") {
        earlier.push(was)
      }
    }

    expect replies_to(["/show"], seed: 2, file: "a.poem")[0] == replies[2 * sitting.size]
  })
}

test "in a line that's written for Charon, a noun can describe the next" with scenarios {
  lock = each("", " [locked]")
  with_tool(() => {
    for right in ["behind the kitchen door", "in the winter sun", "in a stone house"] {
      expect_kept("I keep a heart | {right}{lock}")
    }

    write_poem(["I keep a heart | behind the the door"])
    expect transcript([], file: "a.poem").contains("dropped \"behind the the door\"")
  })
}

// Expects a file of this one row to open with Charon's line as it is.
fn expect_kept(row: Str) {
  write_poem([row])
  before = read_file_bytes("a.poem")
  right = halves_of(row).right?.text() else panic("the row has a bar")
  expect section(transcript([], file: "a.poem"), "CHARON")[0] == right
    and read_file_bytes("a.poem") == before
}
