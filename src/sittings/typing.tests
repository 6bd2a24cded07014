// What the poet may type in a generated sitting, and a model of where their verse ends up.
import ../main { section }

pub table Verse | text: Str {
  whole         | "I keep a heart"
  stopped       | "The sun is gone."
  subject       | "the distant moons"
  verb          | "turn and wait"
  article       | "I am an"
  preposition   | "of ice under"
  relative      | "that burns"
}

pub type Step = append(Verse) | revise(u8, Verse) | again(u8) | lock(u8) | unlock(u8)
pub type Steps = List<Step> where it.size <= 4

// Returns the row that a step is about, and what the poet types for it.
pub fn Step.typed(self, rows: Size) -> (Size, Text) {
  match self {
    :append(verse) => (rows, verse.text)
    :revise(row, verse) => (row % rows, "/revise {row % rows + 1} {verse.text}")
    :again(row) => (row % rows, "/again {row % rows + 1}")
    :lock(row) => (row % rows, "/lock {row % rows + 1}")
    :unlock(row) => (row % rows, "/unlock {row % rows + 1}")
  }
}

// Each kind of thing that the poet can type, with any words in it that Charon would ask about.
pub table Typed | text: Str                    | strangers: List<Text> {
  known         | "I wait"                     | []
  one_word      | "the samovar sings"          | ["samovar"]
  two_words     | "my tholin's tenuous tholin" | ["tholin", "tenuous"]
  revision      | "/revise 1 I hold regolith"  | ["regolith"]
  teach         | "/word samovar"              | ["samovar"]
  answer        | "a name"                     | []
  blank         | ""                           | []
  cancel        | "/cancel"                    | []
  show          | "/show"                      | []
  undo          | "/undo"                      | []
  unprintable   | "ice\u{7}"                   | []
  done          | "/done"                      | []
}

pub type Typing = List<Typed> where it.size <= 7

// What a sitting should come to, going by README.md. `waiting` is what's being asked about.
data Outcome {
  pluto: List<Text> = [],
  earlier: List<List<Text>> = [],
  learned: List<Text> = [],
  guessed: List<Text> = [],
  waiting: Typed? = none,
}

fn Outcome.unknown_in(self, typed: Typed) -> List<Text> {
  typed.strangers.filter(word => not @learned.has(word))
}

// Writes the line, unless it has to wait for an answer.
fn Outcome.offer(edit self, typed: Typed) {
  @waiting = if @unknown_in(typed).is_empty() { none } else { typed }
  if @waiting is not none { return }
  @earlier.push(@pluto)
  if typed is :revision { @pluto[0] = "I hold regolith" } else { @pluto.push(typed.text) }
}

fn Outcome.give_way(edit self) {
  waiting = @waiting.take() else return
  if waiting is :teach { return }
  unknown = @unknown_in(waiting)
  @guessed += unknown
  @learned += unknown
  @offer(waiting)
}

fn Outcome.hear(edit self, typed: Typed) {
  match (@waiting, typed) {
    (some(_), :cancel) => @waiting = none
    (some(:teach), :answer | :blank) => {
      @learned.push("samovar")
      @waiting = none
    }
    (some(waiting), :answer | :blank) => {
      @learned.push(@unknown_in(waiting)[0])
      @offer(waiting)
    }
    else => {
      @give_way()
      match typed {
        :known | :one_word | :two_words | :answer => @offer(typed)
        :revision => if not @pluto.is_empty() { @offer(typed) }
        :teach => @waiting = typed
        :undo => if @earlier.pop() is some(before) { @pluto = before }
        :blank | :cancel | :show | :unprintable | :done => {}
      }
    }
  }
}

pub fn expect_outcome(typing: [Typed], printed: Str) {
  var expected = Outcome {}
  for typed in typing[..typing.find(:done) else typing.size] { expected.hear(typed) }
  expected.give_way()

  notes = printed.lines().filter(text => text.contains("was taken for"))
  expect notes.map(note => "{note.split('"').list()[1]}") == expected.guessed
  if expected.pluto.is_empty() {
    expect printed.ends_with("No poem this time.\n")
  } else {
    expect section(printed, "PLUTO") == expected.pluto
  }
}
