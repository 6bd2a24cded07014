import ./samples { poem_of }

fn sample() -> Poem {
  poem_of(["I keep a heart— | and I carry a lamp", "that burns | ", "for years | under the"])
}

test "the finished poem is printed in columns, and then all three ways" {
  expect finished(sample()).join("\n") == """

    POEM FOR TWO MOONS
    I keep a heart—    and I carry a lamp
    that burns
    for years          under the

    PLUTO
    I keep a heart—
    that burns
    for years

    CHARON
    and I carry a lamp
    under the

    ACROSS
    I keep a heart— and I carry a lamp
    that burns
    for years under the
    """
}

test "a draft shows numbers, locks and silences" {
  var draft = sample()
  draft.set_lock(0, true)
  expect numbered(draft, [0, 1]) == [
    "  1  I keep a heart—  |  and I carry a lamp  [locked]",
    "  2  that burns       |  (silence)",
  ]
}

test "no word is cut from the columns, however long a line is" {
  (left, right) = (
    "I keep a heart of ice at the edge of the light",
    "and I carry a lamp in the long shadow of your gravity",
  )
  expect finished(poem_of(["{left} | {right}"]))[2] == "{left}    {right}"
}
