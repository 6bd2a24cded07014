import ./layout
import ./samples { parsed }

// Each row is "Pluto's line | Charon's line". Returns none if a line of Charon's doesn't fit.
fn after(rows: [Str]) -> Threads? {
  halves = rows.map(row => row.cut('|'))
  after_rows(halves.map(row => parsed(row.0)), halves.map(row => parsed(row.1 else "")))
}

fn status(rows: [Str]) -> Text { layout.status(after(rows) else return "doesn't fit") }

const all_could_end = "Pluto could end; Charon could end; across could end"
const charon_needs_clause = "Pluto could end; Charon needs a clause; across could end"

test "the last words of an opening aren't taken for a subject" {
  row = each("I walk | while I count your distances", "I walk | though I am only distance")
  expect status([row]) == charon_needs_clause
}

test "a second opening doesn't finish the first" {
  first = "I walk | while I count your distances"
  expect status([first, "I wait | since the first bridge walked"]) == charon_needs_clause
  expect status([first, "I wait | since the first bridge walked, I listen"]) == all_could_end
}

test "a later line can't make a subject of an opening" {
  first = "I walk | in the hour of words"
  expect status([first, "I wait | turned to silence"]) == charon_needs_clause
  expect status([first, "I wait | and I name what remains"]) == "doesn't fit"
  expect status([first, "I wait | as you turn, I listen"]) == all_could_end
}

test "in the middle of Charon's line, a main clause needs a comma" {
  expect status(["I walk | though I am only distance shines"]) == "doesn't fit"
  expect status(["I walk | though I am only distance, I shine"]) == all_could_end
}

test "Charon's line can begin the clause that Pluto's opening needs" {
  expect status(["when the snow falls | I listen"])
    == "Pluto needs a clause; Charon could end; across could end"
}
