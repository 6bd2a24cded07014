import ./report
import ./samples { halves_of, parsed }

// Each row is "Pluto's line | Charon's line". Returns none if a line of Charon's doesn't fit.
fn after(rows: [Str]) -> Threads? {
  halves = rows.map(halves_of)
  after_rows(halves.map(row => row.left), halves.map(row => row.right else line.silence))
}

fn status(rows: [Str]) -> Text { report.status(after(rows) else return "doesn't fit") }

const all_could_end = "Pluto could end; Charon could end; across could end"
const charon_needs_clause = "Pluto could end; Charon needs a clause; across could end"

test "the last words of an opening aren't taken for a subject" {
  row = each("I walk | while I count your distances", "I walk | though I am only distance")
  expect status([row]) == charon_needs_clause
}

test "a second opening doesn't finish the first" {
  first = "I walk | while I count your distances"
  expect status([first, "I wait | since the first bridge walked"]) == charon_needs_clause
  expect status([first, "I wait | since the first bridge walked, I listen"]) == all_could_end
}

test "a later line can't make a subject of an opening" {
  first = "I walk | in the hour of words"
  expect status([first, "I wait | turned to silence"]) == charon_needs_clause
  expect status([first, "I wait | and I name what remains"]) == "doesn't fit"
  expect status([first, "I wait | as you turn, I listen"]) == all_could_end
}

test "in the middle of Charon's line, a main clause needs a comma" {
  expect status(["I walk | though I am only distance shines"]) == "doesn't fit"
  expect status(["I walk | though I am only distance, I shine"]) == all_could_end
}

test "Charon's line can begin the clause that Pluto's opening needs" {
  expect status(["when the snow falls | I listen"])
    == "Pluto needs a clause; Charon could end; across could end"
}

test "the rule goes by where words stand, as README.md says" {
  expect status(["I walk | while I count", "I wait, | your distances shine"]) == all_could_end
  expect status(["I walk, | all night will hold us"]) == all_could_end
}

test "in mid-opening, only Pluto's status names the nearest need" {
  expect status(["under | the"])
    == "Pluto needs an object; Charon needs a noun; across needs a clause"
}

// The tests below build sentences from parts whose roles are known, so they can say what's right
// without asking the grammar. Most of these parts hide something that looks like a subject.
table Lead | text: Str {
  while_   | "while"
  though   | "though"
  since    | "since"
  until    | "until"
}

table Clause | text: Str {
  count      | "I count your distances"
  only       | "I am only distance"
  walked     | "the first bridge walked"
  turn       | "you turn"
  forgives   | "the light forgives us"
}

table Preposition | text: Str {
  in_             | "in"
  under           | "under"
  inside          | "inside"
  through         | "through"
}

table Thing | text: Str {
  hour      | "the hour of words"
  light     | "your cold light"
  moons     | "two small moons"
  ice       | "ice"
}

table Idiom | text: Str {
  night     | "all night"
  year      | "each cold year"
  counting  | "counting moons in my sleep"
  held      | "held by ice"
}

type Opener = clause(Lead, Clause) | phrase(Preposition, Thing) | idiom(Idiom)
type Openers = List<Opener> where 1 <= it.size <= 3

fn Opener.text(self) -> Text {
  match self {
    :clause(lead, clause) => "{lead.text} {clause.text}"
    :phrase(preposition, thing) => "{preposition.text} {thing.text}"
    :idiom(idiom) => idiom.text
  }
}

const main_clauses: List<Text> = ["I listen", "you find me", "the moons drift", "be my light"]

const not_clauses: List<Text> = [
  "",
  "shines",
  "will hold us",
  "turned to silence",
  "and I name what remains",
  "a cold moon",
  "a cold moon.",
  "still a cold moon.",
  ".",
]

// Charon writes these lines beside a silent Pluto, so both of his readings have the same words.
fn can_end_either(lines: [Text]) -> Bool {
  so_far = after(lines.map(right => "| {right}").map(row => row[..])) else return false
  so_far.charon.can_end() or so_far.across.can_end()
}

fn status_of_column(lines: [Text]) -> Text {
  status(lines.map(right => "| {right}").map(row => row[..]))
}

test "an opening needs a clause until a whole one follows" (openers: Openers) {
  lines = openers.map(opener => opener.text())
  expect status_of_column(lines) == "Pluto could end; Charon needs a clause; across needs a clause"

  (above, last) = (lines[..lines.size - 1], lines[lines.size - 1])
  for clause in main_clauses {
    expect status_of_column(lines + [clause]) == all_could_end
    expect status_of_column(above + ["{last}, {clause}"]) == all_could_end
  }

  for rest in not_clauses {
    expect not can_end_either(lines + [rest]) and not can_end_either(lines + [rest, ""])
    expect not can_end_either(above + ["{last}, {rest}"])
  }
}

test "in one line, nothing but a comma lets Charon out of an opening" (opener: Opener) {
  // "All night will hold us" begins with its subject, and has no opening.
  rests = if opener is :idiom(_) { main_clauses } else { main_clauses + not_clauses }
  for rest in rests + ["."] { expect not can_end_either(["{opener.text()} {rest}"]) }
}

test "an opening doesn't lend its verb to a subject above it" (thing: Thing, opener: Opener) {
  expect not can_end_either([thing.text, opener.text()])
  expect not can_end_either(["as you shiver", thing.text, opener.text()])
}

// Where the across reading stands after one row. Charon's own column is left out of it.
fn across(left: Str, right: Str) -> Reading? {
  Threads {}.after_pluto(parsed(left)).across.fit(parsed(right).tokens)?.reading
}

test "what Charon adds to Pluto's opening isn't part of the main clause" (thing: Thing) {
  begun = each("in", "inside", "while I count", "in the hour of", "when I shiver in")
  words = "{begun} {thing.text}".words().list()

  // The bar falls anywhere in the thing.
  cut = each(begun.words().count()..words.size)
  (left, right) = (words[..cut].join(" "), words[cut..].join(" "))
  if left.starts_with("while I count the hour") { return }  // Pluto has his own subject by then.

  opened = across(left, right) else panic("the opening fits")
  expect opened.likeliest().needs == [:clause]
  next_row = opened.next_row()
  expect next_row.fit(parsed("shines").tokens) is none
  expect not next_row.follow(parsed("turned to silence").tokens).reading.can_end()
  expect next_row.follow(parsed("I listen").tokens).reading.can_end()
}

test "Charon can carry on a main clause that Pluto began without a comma" {
  (left, right) = each(
    ("when the snow falls I", "wait"),
    ("when the snow falls the", "moon shines"),
    ("when I turn the moon", "shines"),
    ("when I turn", "the moon shines"),
  )
  expect across(left, right)?.can_end() == true
}

test "Pluto's subject waits for his verb, whatever Charon puts between them" (opener: Opener) {
  left = each("falling snow", "when I turn the moon", "in the dark the moon")
  if opener is :clause(_, _) { return }
  between = across(left, opener.text()) else panic("the aside fits")
  passage = between.next_row().follow(parsed("follows me").tokens)
  expect passage.lost_at is none and passage.reading.can_end()
}

// Whole openings of the poet's. In each, the last words could also begin a main clause, or be one.
table Ambiguous | text: Str {
  object        | "when I close my eyes"
  two_objects   | "if I give you my heart"
  quality       | "when I grow cold"
  bare_verb     | "while I watch the stars fall"
  relative      | "when I read the letters you wrote"
  gap           | "in the house I built"
  compound      | "under the winter stars"
  aside         | "when I close my eyes at night"
  joined        | "when you turn and I call your name"
  time          | "all night"
  participle    | "burning leaves"
}

// Whether every way to read the sentence has its main clause still to come, and the likeliest has
// nothing else.
fn is_closed(thread: Reading) -> Bool {
  thread.likeliest().needs == [:clause]
    and thread.ways.all(way => way.parse.needs.first() is some(:clause))
}

test "the poet's comma closes any whole opening, wherever the rows break it" {
  above = each("", "I shiver.", "in the dark,", "oh,", "but", "I shiver, but")
  words = "{each(Ambiguous.all).text},".words().list()
  cut = each(0..words.size)
  if words[cut] == "stars," { return }  // The grammar never reads a compound across two rows.

  rows = ["{above} {words[..cut].join(" ")} |", "{words[cut..].join(" ")} |"]
  closed = after(rows.map(row => row[..])) else panic("silence fits")
  expect is_closed(closed.pluto) and is_closed(closed.across)

  // What follows is the main clause, and the next comma doesn't take it into the opening.
  for clause in ["I see the sea", "I sing,", "the stars fall,", "the moon, in the dark, shines"] {
    passage = closed.pluto.next_row().follow(parsed(clause).tokens)
    expect passage.lost_at is none and passage.reading.can_end()
  }
}

test "Charon can't give a verb to the last words of an opening that the poet closed" {
  above = each("|", "I shiver | beside you", "I shiver | and I wait", "I shiver, | in the dark")
  row = "{each(Ambiguous.all).text}, | {each("", "among the tender faces")}"
  closed = after([above, row[..]]) else panic("the aside fits")
  for verb in ["shines", "are ice", "is ice"] {
    if closed.across.next_row().fit(parsed(verb).tokens) is some(fitted) {
      // An earlier sentence may go on "all [that] night shines [on]".
      expect fitted.reading.ways.all(way => way.parse.needs.has(:gap))
    }
  }
}

test "the poet's comma closes an opening that has Charon's aside in it" {
  expect status(["when I close my eyes | among the tender faces", "at night, |"])
    == "Pluto needs a clause; Charon needs a clause; across needs a clause"
}

test "a comma leaves alone a main clause that began before any opening, or after a whole one" {
  (rows, need) = each<(List<Str>, Str)>(
    (["when the snow falls I wait, |"], "could end"),
    (["in the dark the moons turn, |"], "could end"),
    (["I am cold and bright, |"], "could end"),
    (["I wait |", "in the dark, |"], "could end"),
    (["when the snow falls I wait |", "in the dark, |"], "could end"),
    (["when I watch, the stars fall, |"], "could end"),
    (["when I close my eyes, | among the tender faces", "I sing, |"], "could end"),
    (["when the snow falls | in the dark", "I sing, |"], "could end"),
    (["the moon |", "in the dark, |"], "needs a verb"),
    (["under the ice |", "the river, |"], "needs a verb"),
  )
  expect status(rows).starts_with("Pluto {need};") and status(rows).ends_with("across {need}")
}

test "the poet's comma doesn't undo a main clause of Charon's" {
  expect status(["while I watch | the moons drift", "at night, |"]).ends_with("across could end")
}

test "a comma between adjectives doesn't cut them off from their noun" {
  passage = fresh.follow(parsed("when I hold the cold, white stone, I wait").tokens)
  expect passage.lost_at is none and passage.reading.can_end()
}

test "without a comma, the last words of the poet's opening may be a subject" {
  expect status(["when I close my eyes |"]).starts_with("Pluto needs a verb")
}

test "a phrase with a preposition, a subject and its verb are a sentence, wherever the rows break" {
  above = each("", "I shiver.", "oh,", "when the snow falls,", "I shiver, but")
  phrase = each("in the morning", "at the edge of the light", "alone in the dark", "before dawn")
  var unfinished = List<Text>()
  for clause in ["I wake", "she calls your name", "I'm singing", "I wake when the snow falls"] {
    words = "{phrase} {clause},".words().list()
    for cut in 0..words.size {
      rows = ["{above} {words[..cut].join(" ")} |", "{words[cut..].join(" ")} |"]
      if status(rows.map(row => row[..])) != all_could_end { unfinished.push(rows.join(" ")) }
    }
  }

  expect unfinished == []
}

test "the phrase may have Charon's words in it, or after it" {
  rows = each<List<Str>>(
    ["in the morning | under the ice", "I wake, |"],
    ["in the | old light of the", "morning I wake, |"],
  )
  expect status(rows).starts_with("Pluto could end;") and status(rows).ends_with("across could end")
}

test "a comma still closes an opening that only looks like a phrase and a sentence" {
  left = each(
    "in the morning light,",
    "under the dark green leaves,",
    "before the cold rains fall,",
    "in the house I built,",
    "in the dark when I read the letters you wrote,",
    "in the dark, waiting for the song you sing,",
  )
  expect status(["{left} |"]) == "Pluto needs a clause; Charon could end; across needs a clause"
}
