// How Charon follows the poet's English, and writes his own.
import server/scenarios
import ../main { expect_kept, section, transcript, with_tool, write_poem }

// Whether Pluto's sentence is followed through this first line, and could end there.
fn is_followed(verse: Str) -> Bool {
  printed = transcript([verse])
  printed.contains("(Pluto could end;") and not printed.contains("lost Pluto's sentence")
}

// Returns the finished poem's across reading as one line.
fn across_in(printed: Str) -> Text { section(printed, "ACROSS").join(" ") }

test "the poet's main clause needs no comma" with scenarios {
  with_tool(() => {
    printed = transcript(["when the snow falls I wait"])
    expect printed.contains("(Pluto could end;") and not printed.contains("lost Pluto's sentence")
  })
}

test "Charon doesn't use the poet's number as an adjective" with scenarios {
  with_tool(() => {
    expect not section(transcript(["I keep 8 moons", "I was 18 once"]), "CHARON").join(" ").has('8')
  })
}

test "the past of an irregular verb is read as a past" with scenarios {
  with_tool(() => {
    printed = transcript(["she flung the stone"])
    expect printed.contains("(Pluto could end;") and not printed.contains("lost Pluto's sentence")
  })
}

test "the poet's comma closes their opening" with scenarios {
  (opening, seed) = (each("when I close my eyes,", "if you call my name,"), each(1, 4))
  with_tool(() => {
    printed = transcript([opening, "I see the sea"], seed)
    statuses = printed.lines().filter(text => text.contains("(Pluto "))
    expect statuses[0].contains("Pluto needs a clause") and statuses[1].contains("Pluto could end")
    expect not printed.contains("lost Pluto's sentence")
  })
}

test "a phrase that begins with a preposition, a subject and its verb are a sentence"
    with scenarios {
  with_tool(() => {
    for verse in [
      "In the morning I wake,",
      "through the night I burn,",
      "in the dark I call your name,",
      "in the song I sing,",
      "out of the dark I call,",
    ] {
      expect is_followed(verse)
    }

    expect not transcript(["In the morning I wake,", "and the house is cold."])
      .contains("lost Pluto's")
    for verse in ["when I close my eyes,", "under the winter stars,"] {
      expect transcript([verse]).contains("(Pluto needs a clause;")
    }
  })
}

test "a number in words can follow \"the\" or a possessive" with scenarios {
  verse = each("the two moons turn", "my two hands shake", "the first two nights pass")
  with_tool(() => { expect is_followed(verse) })
}

test "the poet's 's can mean \"is\" or \"has\"" with scenarios {
  verse = each("the moon's a stone", "the moon's in the water", "the moon's gone")
  with_tool(() => {
    expect is_followed(verse)
    expect transcript(["the moon's face"]).contains("(Pluto needs a verb;")
  })
}

test "a line that ends in a noun and \"that\" needs a verb" with scenarios {
  with_tool(() => {
    for verse in ["I love the moon that", "this is the door that"] {
      printed = transcript([verse])
      expect printed.contains("(Pluto needs a verb;")
      expect section(printed, "CHARON")[0] is not "gentle" | "empty"
    }

    for next in ["turns for me", "you gave me"] {
      printed = transcript(["I love the moon that", next])
      expect printed.count("(Pluto could end;") == 1 and not printed.contains("lost Pluto's")
    }

    expect is_followed("I love that") and is_followed("I love that moon")
  })
}

test "a subject and its verb agree after \"there is\", in a question and after \"or\""
    with scenarios {
  with_tool(() => {
    expect not across_in(transcript(["there is no"], seed: 4)).contains("no burning echoes")
    expect not across_in(transcript(["there are no"], seed: 2)).contains("no gathering patience")
    expect not across_in(transcript(["why does the"])).contains("bones ripen")
    expect not across_in(transcript(["the moon or the sun"], seed: 4)).contains("shine with me")
    expect is_followed("the moon or the sun shines") and is_followed("the moon or the stars shine")
  })
}

test "Charon gives \"a hundred\" a plural" with scenarios {
  with_tool(() => {
    expect not across_in(transcript(["I keep a hundred"])).contains("hundred borrowed bread")
    expect not across_in(transcript(["I keep a few"])).contains("few borrowed bread")
    expect not across_in(transcript(["I count a thousand"], seed: 14)).contains("thousand silence")
    expect is_followed("a thousand stars fall") and is_followed("I keep a little bread")
  })
}

test "Charon doesn't put \"asleep\" before a noun" with scenarios {
  (typed, bad) = each<(List<Str>, Str)>(
    (["you are asleep", "I am"], "an asleep "),
    (["I am afraid", "I have"], "an afraid "),
    (["I am alive", "who are you?"], "the alive one"),
    (["I am awake", "I am"], "an awake "),
  )
  with_tool(() => {
    expect not transcript(typed).contains(bad) and is_followed("I lie awake")
  })
}

test "an apostrophe after a plural makes a possessive" with scenarios {
  with_tool(() => {
    for verse in ["I keep the stars'", "I keep the stars’"] {
      expect transcript([verse]).contains("(Pluto needs a noun;")
      expect not across_in(transcript([verse])).contains("{verse} in a language")
    }

    for verse in ["I count the moons' shadows", "the stars' light falls", "you said 'the stars'"] {
      expect is_followed(verse)
    }
  })
}

test "a whole sentence could end, though its last word could also go on" with scenarios {
  with_tool(() => {
    whole = [
      "I grow old",
      "I feel sad",
      "the sky turns red",
      "I carry the dead",
      "the dead sing",
      "I know where you are",
      "I have never been",
      "I go where no bridge has ever been",
    ]
    expect whole.filter(verse => not is_followed(verse)) == []

    printed = transcript(["I grow old", "roses"])
    expect printed.count("(Pluto could end;") == 2 and not printed.contains("lost Pluto's")
    expect transcript(["I keep old"]).contains("(Pluto needs a noun;")
    expect transcript(["I am"]).contains("(Pluto needs a description;")
    expect_kept("I carry the dead | over black water")
  })
}

test "the status names a missing infinitive, subject or preposition" with scenarios {
  (verse, need) = each(
    ("I refuse", "\"to\" and a verb"),
    ("you and", "a subject"),
    ("I hold the stone you sleep", "a preposition"),
  )
  with_tool(() => {
    expect transcript([verse], seed: each(1..=100)).contains("(Pluto needs {need};")
  })
}

test "after a semicolon, Charon's line has no capital and no full stop" with scenarios {
  with_tool(() => {
    right = section(transcript(["I wait;"], seed: each(1..=100)), "CHARON")[0]
    expect not right.ends_with(".") and (right[0] is 'a'..='z' or right.starts_with("I "))
  })
}

test "in a line that's written for Charon, a noun can describe the next" with scenarios {
  lock = each("", " [locked]")
  with_tool(() => {
    for right in ["behind the kitchen door", "in the winter sun", "in a stone house"] {
      expect_kept("I keep a heart | {right}{lock}")
    }

    write_poem(["I keep a heart | behind the the door"])
    expect transcript([], file: "a.poem").contains("dropped \"behind the the door\"")
  })
}
