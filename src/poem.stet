// The poem, and the rules about how it may change. The partner proposes lines, and this decides.
import ./fitting
import ./line { Line }
import ./threads { Threads }

pub type Poem {
  pub readonly pluto: List<Line> = [],
  pub readonly charon: List<Line> = [],
  pub readonly locks: List<Bool> = [],
}
  claim @charon.size == @pluto.size and @locks.size == @pluto.size
  // Every line of Charon's fits, both down his column and across.
  claim if threads.after_rows(@pluto, @charon) returns found { found is not none }
  claim any end: Threads { fitting.rows_fit(@pluto, @charon, end) }
  // The words that are printed for him are the ones that were fitted.
  claim every right in @charon { right.reads_as_printed() }
  // Nothing changes a locked line.
  claim every method { keeps_locked_lines(old self, self) }

pub spec fn keeps_locked_lines(was: Poem, now: Poem) -> Bool {
  every at, is_locked in was.locks {
    if is_locked { now.charon.get(at) == was.charon.get(at) }
  }
}

pub data Misfit {}
pub data Locked { row: Size }

pub fn Poem.new() -> Poem {
  prove fitting.rows_fit([], [], Threads {})
  Poem {}
}

// Returns none unless there's a line of Charon's for every row, and they all fit.
pub fn of(take pluto: List<Line>, take charon: List<Line>, locks: [Bool]) -> Poem? {
  require locks.size == pluto.size

  claim if result is some(made) {
    made.pluto == old pluto and made.charon == old charon and made.locks == locks
  }

  if charon.size != pluto.size or threads.after_rows(pluto, charon) is none { return none }
  if not charon.all(right => right.reads_as_printed()) { return none }
  Poem { pluto, charon, locks }
}

pub fn Poem.row_count(self) -> Size { @pluto.size }
pub fn Poem.rows(self) -> List<Int> { List.filled_by(@pluto.size, at => at) }

// Puts the poet's line in a row, which may be a new last row, and takes Charon's line for each
// unlocked row from `answers`.
pub fn Poem.write(edit self, row: Size, left: Line, answers: [Line]) {
  require row <= @pluto.size and answers.size == max(@pluto.size, row + 1)

  claim if fails { self == old self }
  claim if succeeds { @pluto.size == answers.size and @pluto[row] == left }
  claim every at, was in old @pluto { at == row or @pluto[at] == was }
  claim every at, is_locked in @locks { is_locked == ((old @locks).get(at) == true) }
  claim if succeeds {
    every at, answer in answers { @locks[at] or @charon[at] == answer }
  }

  pluto = with_line(@pluto, row, left)
  locks = if row == @locks.size { @locks + [false] } else { @locks }
  charon = List.filled_by(answers.size, at => if locks[at] { @charon[at] } else { answers[at] })
  self = of(pluto, charon, locks) else fail Misfit {}
}

// Returns the column with one line replaced, or added at its end.
pub fn with_line(take column: List<Line>, row: Size, written: Line) -> List<Line> {
  require row <= column.size

  if row == column.size { column.push(written) } else { column[row] = written }
  column
}

// Puts back the columns of an earlier version, which may be shorter. The locks stay as they are, so
// this fails if it would change or remove a locked line.
pub fn Poem.restore(edit self, pluto: [Line], charon: [Line]) {
  require pluto.size <= @pluto.size

  claim succeeds == every at, is_locked in old @locks {
    if is_locked { charon.get(at) == (old @charon).get(at) }
  }

  claim if fails { self == old self }
  claim if succeeds {
    @pluto == pluto and @charon == charon and @locks == (old @locks)[..pluto.size]
  }

  if @rows().first_where(at => @locks[at] and charon.get(at) != @charon[at]) is some(row) {
    fail Locked { row }
  }

  self = of(pluto, charon, @locks[..pluto.size]) else panic("an earlier version still fits")
}

pub fn Poem.set_lock(edit self, row: Size, is_locked: Bool) {
  require row < @locks.size

  claim @pluto == old @pluto and @charon == old @charon
  claim every at, was in old @locks {
    @locks[at] == if at == row { is_locked } else { was }
  }

  @locks[row] = is_locked
}

// Returns where the three readings stand after this many rows.
pub fn Poem.threads_after(self, rows: Size) -> Threads {
  threads.after_rows(@pluto[..rows], @charon[..rows]) else panic("a poem's first rows always fit")
}

// Returns the words of each row, read straight across.
pub fn Poem.across(self) -> List<List<Text>> {
  claim result.size == @pluto.size
  claim every at, row in result { row == @pluto[at].words + @charon[at].words }

  // No word is lost, added or doubled.
  claim every word: Text {
    every at, row in result {
      uses_of(word, row) == uses_of(word, @pluto[at].words) + uses_of(word, @charon[at].words)
    }
  }

  List.filled_by(@pluto.size, at => @pluto[at].words + @charon[at].words)
}

spec fn uses_of(word: Text, said: [Text]) -> Int { said.count(other => other == word) }
