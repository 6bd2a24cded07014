// Chooses Charon's lines after the poet writes or revises one.
//
// A line has to suit the rows above and below it, so this searches down the poem, keeping the
// cheapest way to reach each state of the readings.
import random { Rng }
import ./grammar
import ./line { Line, silence }
import ./partner
import ./poem { Poem }
import ./reading
import ./searching { nearby_rows }
import ./threads { Threads }

pub type Refusal =
  | strands(Size)  // The locked line in this row would no longer fit.
  | is_locked(Size)
  | nothing_else(Size)  // No other line was found for this row.

// Each of these outweighs any matter of taste.
const replacement_cost = 1_000
const stale_cost = 2_000  // The changed row keeps its old answer.
const silence_cost = 3_000
const broken_cost = 10_000  // A line of Pluto's follows his own column, but not the row above.

const broken_friction = grammar.license - 1

// Answers the poet's line in this row, which may be a new last row.
pub fn write(edit draft: Poem, row: Size, left: Line, edit rng: Rng) {
  require row <= draft.row_count()

  claim if fails { draft == old draft }
  claim if succeeds { draft.pluto[row] == left }
  claim if succeeds { draft.row_count() == max((old draft).row_count(), row + 1) }
  claim every at, is_locked in draft.locks { is_locked == ((old draft.locks).get(at) == true) }
  claim every at, was in old draft.pluto { at == row or draft.pluto[at] == was }
  claim every at, was in old draft.charon { draft.charon[at] == was or not (old draft.locks)[at] }

  search = Search { draft, pluto: poem.with_line(draft.pluto, row, left), row }
  answers = search.run(edit rng)
  draft.write(row, left, answers) catch _ { panic("the search only finds lines that fit") }
}

// Gives this row a different line of Charon's.
pub fn answer_again(edit draft: Poem, row: Size, edit rng: Rng) {
  require row < draft.row_count()

  claim if fails { draft == old draft }
  claim if succeeds { draft.charon[row].words != (old draft.charon)[row].words }
  claim draft.pluto == old draft.pluto and draft.locks == old draft.locks
  claim every at, was in old draft.charon { draft.charon[at] == was or not (old draft.locks)[at] }

  if draft.locks[row] { fail Refusal.is_locked(row) }
  var next = copy draft
  write(edit next, row, draft.pluto[row], edit rng)
  if next.charon[row].words == draft.charon[row].words { fail Refusal.nothing_else(row) }
  draft = next
}

// If Charon's sentence or the shared one is unfinished, he tries to end both in a row of his own.
pub fn conclude(edit draft: Poem, edit rng: Rng) {
  claim every at, was in old draft.pluto { draft.pluto[at] == was }
  claim every at, was in old draft.charon { draft.charon[at] == was }
  claim draft == old draft or draft.pluto == old draft.pluto + [silence]

  rows = draft.row_count()
  so_far = draft.threads_after(rows)
  if can_end(so_far) { return }
  nearby = draft.charon.last_items(nearby_rows)

  // Pluto won't write again, so there's no sentence of his to hand over to.
  before = Threads { ..so_far.after_pluto(silence), pluto: reading.fresh }
  found = partner.offers(before, draft.pluto + [silence], nearby, edit rng)
  last = found.first_where(offer => can_end(offer.threads)) else return
  draft.write(rows, silence, draft.charon + [last.line]) catch _ { panic("every offer fits") }
}

// Whether Pluto's line follows from the whole rows above, as well as from his half of them.
pub fn reads_on(above: Threads, left: Line) -> Bool { above.friction(left) < broken_friction }

fn can_end(so_far: Threads) -> Bool { so_far.charon.can_end() and so_far.across.can_end() }

// `pluto` is the left column as it will be, and `row` is the one that changed.
data Search { draft: read Poem, pluto: List<Line>, row: Size }

// Charon's new lines so far, each with its row.
data Path { threads: Threads, changes: List<(Size, Line)> = [], cost: Int = 0 }

// How far around the changed row to try new lines, and from how many paths in each row.
data Reach { above: Size, below: Size, width: Size }

// Returns the whole of Charon's column.
fn Search.run(self, edit rng: Rng) -> List<Line> {
  quick: Path? = @best_path(Reach { above: 0, below: 0, width: 1 }, edit rng) catch _ { none }
  best = if quick is some(path) and path.cost < replacement_cost {
    path
  } else {
    @best_path(Reach { above: 1, below: 2, width: 12 }, edit rng)
  }

  var column = copy @draft.charon
  for (at, right) in best.changes { column = poem.with_line(column, at, right) }
  column
}

fn Search.best_path(self, reach: Reach, edit rng: Rng) -> Path {
  first = max(@row - reach.above, 0)
  var paths: List<Path> = [Path { threads: @draft.threads_after(first) }]
  paths[0].cost = handover_cost(paths[0].threads, @pluto, first)
  for at in first..@pluto.size {
    var next = paths.filter_map(path => @keep(path, at))
    is_locked = @draft.locks.get(at) == true
    if not is_locked and (at <= @row + reach.below or next.is_empty()) {
      for path in paths.first_items(reach.width) { next += @replace(path, at, edit rng) }
    }

    // Silence always fits, so only a lock can leave no way on.
    if next.is_empty() { fail Refusal.strands(at) }
    next.sort_by(path => path.cost)
    searching.keep_best(edit next, path => path.threads)
    paths = next
  }

  paths[0]
}

// Extends the path with the line that's already in this row, if it still fits.
fn Search.keep(self, path: Path, at: Size) -> Path? {
  after = try path.threads.after_pluto(@pluto[at]).after_charon(try @draft.charon.get(at))

  cost = if at == @row { stale_cost } else { 0 }
  Path { ..path, threads: after, cost: path.cost + cost + handover_cost(after, @pluto, at + 1) }
}

// Extends the path with each new line that could go in this row.
fn Search.replace(self, path: Path, at: Size, edit rng: Rng) -> List<Path> {
  before = path.threads.after_pluto(@pluto[at])
  column = @draft.charon
  nearby = column.first_items(at + nearby_rows)[max(at - nearby_rows, 0)..]
    + path.changes.last_items(nearby_rows).map(change => change.1)

  replaced = column[at..].first_items(1)  // A new row has no line yet.
  var found = searching.new_lines(before, @pluto[..at + 1], nearby, replaced, edit rng)
  found.push(searching.silence(before, silence_cost))
  spent = path.cost + if at == @row { 0 } else { replacement_cost }
  found.map(offer => Path {
    threads: offer.threads,
    changes: path.changes + [(at, offer.line)],
    cost: spent + offer.cost + handover_cost(offer.threads, @pluto, at + 1),
  })
}

// The cost of reading on from here into Pluto's line in this row, if there is one.
pub fn handover_cost(so_far: Threads, pluto: [Line], at: Size) -> Int {
  friction = so_far.friction(pluto.get(at) else return 0)
  if friction >= broken_friction { broken_cost } else { 4 * friction }
}
