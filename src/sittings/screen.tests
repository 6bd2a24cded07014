// These tests follow a sitting by its screen alone, as the poet does.
import server/scenarios
import ../main { Row, replies_to, rows_in, section, with_tool }
import ./typing { Step, Steps }

fn expect_step(step: Step, row: Size, reply: Str, was: [Row], now: [Row]) {
  if rows_in(reply).is_empty() {
    expect now == was
    expect if step is :again(_) {
      reply.starts_with(
        if was[row].is_locked { "Row {row + 1} is locked" } else { "Charon found no other" }
      )
    } else {
      step is :revise(_, _)
        and any at, before in was { before.is_locked and reply.contains("/unlock {at + 1}.") }
    }

    return
  }

  expect now.size == max(was.size, row + 1)
  if step is :append(verse) | :revise(_, verse) { expect now[row].left == verse.text }
  if step is :again(_) { expect now[row].right != was[row].right }
  if step is :append(_) | :lock(_) | :unlock(_) { expect now[row].is_locked == (step is :lock(_)) }
  for at, before in was {
    if at != row or step is not :revise(_, _) { expect now[at].left == before.left }
    if at != row or step is not :lock(_) | :unlock(_) {
      expect now[at].is_locked == before.is_locked
    }

    if before.is_locked or step is :lock(_) | :unlock(_) { expect now[at].right == before.right }
  }

  for at, after in now {
    is_rewritten = at != row and after != was[at]
    expect rows_in(reply).get(at) == if at == row or is_rewritten { some(after) } else { none }
    expect reply.contains("(Charon rewrote row {at + 1} to fit)") == is_rewritten
  }
}

fn expect_finished(printed: Str, rows: [Row]) {
  across = rows.map(row => if row.right.is_empty() { row.left } else { "{row.left} {row.right}" })
  closing = section(printed, "ACROSS")[rows.size..]
  expect closing.size == printed.count("Charon adds a last row")
  expect section(printed, "PLUTO") == rows.map(row => row.left)
  expect section(printed, "CHARON")
    == rows.map(row => row.right).filter(right => not right.is_empty()) + closing
  expect section(printed, "ACROSS") == across + closing
  expect section(printed, "POEM FOR TWO MOONS").map(text => text.words().list().join(" "))
    == across + closing
}

// Takes these steps, which begin with a line of verse, and checks every screen. Returns them all.
fn checked_sitting(steps: [Step]) -> Text {
  var typed = List<Text>(), places = List<Size>()
  for at, step in steps {
    (row, text) = step.typed(steps[..at].count(earlier => earlier is :append(_)))
    places.push(row)
    typed += [text, "/show"]
  }

  replies = replies_to(typed.map(text => text[..]))
  var was = List<Row>()
  for at, step in steps {
    now = rows_in(replies[2 * at + 1]).values()
    expect_step(step, places[at], replies[2 * at], was, now)
    was = now
  }

  printed = replies.join("")
  expect_finished(printed, was)
  printed
}

test "in any sitting, the screen shows just what each step did" (steps: Steps) with scenarios {
  set_time_limit(120s)
  with_tool(() => {
    _ = checked_sitting([Step.append(:whole), :append(:relative)] + steps)
  })
}

test "Charon shows the other rows that he rewrites, and leaves a locked one" with scenarios {
  with_tool(() => {
    printed = checked_sitting([
      :append(:subject),
      :append(:relative),
      :revise(0, :article),
      :append(:stopped),
      :lock(2),
      :revise(2, :article),
      :again(2),
      :revise(1, :whole),
      :unlock(2),
      :revise(2, :verb),
      :again(1),
    ])
    expect printed.contains("Charon rewrote row") and printed.contains("so nothing changed")
  })
}
