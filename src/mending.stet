// Makes a poem of a file's rows, changing as little of Charon's column as it can.
//
// This goes down the rows, keeping the best way to reach each state of the readings. It tries new
// lines only at a row that none of those ways can get past.
import random { Rng }
import ./duet
import ./line { Line, silence }
import ./poem { Poem }
import ./searching { nearby_rows }
import ./threads { Threads }

// `variants` has Charon's line with each set of senses that he may give its words, the best first.
// It's empty if he has yet to answer.
pub data Given { left: Line, variants: List<Line>, is_locked: Bool }

// The locked line in this row can't be made to fit.
pub data Stranded { row: Size }

const width = 4            // how many paths to try new lines from
const rows_to_revisit = 6  // how many unlocked rows may change for the sake of a locked one below

pub fn mend(rows: [Given], edit rng: Rng) -> Poem {
  // The poet's column and locks are taken as written, and so is every locked line.
  claim if succeeds {
    result.row_count() == rows.size and every at, row in rows {
      result.pluto[at] == row.left
        and result.locks[at] == row.is_locked
        and (not row.is_locked or row.variants.has(result.charon[at]))
    }
  }

  search = Search { rows, pluto: rows.map(row => row.left) }
  locks = rows.map(row => row.is_locked)
  as_given = rows.map(row => row.variants.first() else silence)
  is_answered = rows.all(row => not row.variants.is_empty())
  if is_answered and poem.of(search.pluto, as_given, locks) is some(whole) { return whole }

  column = search.run(edit rng)
  mended = poem.of(search.pluto, column, locks) else panic("the search only finds lines that fit")
  keeps_locks = every at, row in rows { not row.is_locked or row.variants.has(column[at]) }
  if not keeps_locks { panic("the search leaves locked lines alone") }
  mended
}

data Search { rows: [Given], pluto: List<Line> }

// Charon's column so far. Each count outweighs those after it. `is_as_given` is set while he has
// neither changed a line nor added a word. `later_variants` counts the lines that aren't kept in
// their best senses.
data Path {
  threads: Threads = Threads {},
  column: List<Frozen<Line>> = [],
  rewrites: Int = 0,
  silences: Int = 0,
  later_variants: Int = 0,
  cost: Int = 0,
  is_as_given: Bool = true,
}

fn Search.run(self, edit rng: Rng) -> List<Line> {
  var paths: List<Path> = [Path {}]

  // The latest unlocked rows, each with the paths that reached it.
  var unlocked = List<(Size, List<Path>)>()
  for at, row in @rows {
    if not row.is_locked {
      if unlocked.size == rows_to_revisit { _ = unlocked.remove(0) }
      unlocked.push((at, paths))
    }

    paths = @step(paths, at, is_revisited: false, edit rng)
    if paths.is_empty() { paths = @lead_up_to(at, unlocked, edit rng) }
  }

  paths[0].column.map(right => right.value)
}

// Rewrites the nearest unlocked row so that this locked one fits, or failing that, any of them.
fn Search.lead_up_to(
  self,
  locked: Size,
  unlocked: [(Size, List<Path>)],
  edit rng: Rng,
) -> List<Path> {
  for (first, above) in unlocked.last_items(1) + unlocked.first_items(1) {
    var paths = copy above
    for at in first..=locked { paths = @step(paths, at, is_revisited: true, edit rng) }
    if paths.first()?.rewrites is some(fewest) {
      return paths.filter(path => path.rewrites == fewest)
    }
  }

  fail Stranded { row: locked }
}

// Extends the paths by a row, and returns them best first. Only a locked line can leave none.
// A row that `is_revisited`, for the sake of a locked one below, gets new lines even if its own
// fits.
fn Search.step(self, paths: [Path], at: Size, is_revisited: Bool, edit rng: Rng) -> List<Path> {
  var next = paths.flat_map(path => @keep(path, at))
  if not @rows[at].is_locked and (is_revisited or next.is_empty()) {
    next += @replace(paths, at, edit rng)
  }

  next.sort_by(path => (path.rewrites, path.silences, path.later_variants, path.cost))
  searching.keep_best(edit next, path => (path.threads, path.is_as_given))
  next
}

fn Search.keep(self, path: Path, at: Size) -> List<Path> {
  before = path.threads.after_pluto(@pluto[at])
  var found = List<Path>()
  for choice, right in @rows[at].variants {
    after = before.after_charon(right) else continue
    found.push(Path { ..@extend(path, right, after), later_variants: path.later_variants + choice })
  }

  found
}

fn Search.replace(self, paths: [Path], at: Size, edit rng: Rng) -> List<Path> {
  var found = List<Path>()

  // Any answer will do, unless it has to lead into a line that's there already.
  is_followed = @rows.get(at + 1)?.variants.is_empty() == false
  for path in paths.first_items(width) {
    found += @answer(path, at, edit rng)
    if not is_followed and not found.is_empty() { break }
  }

  // The column as it was given always goes on, so that if its lines all fit, they're all kept.
  for rank, path in paths {
    if rank >= width and not path.is_as_given { continue }
    quiet = searching.silence(path.threads.after_pluto(@pluto[at]))
    found.push(Path { ..@extend(path, quiet.line, quiet.threads), silences: path.silences + 1 })
  }

  if not @rows[at].variants.is_empty() {
    for edit path in found {
      path.rewrites += 1
      path.is_as_given = false
    }
  }

  found
}

// Extends the path with each new line that could go in this row.
fn Search.answer(self, path: Path, at: Size, edit rng: Rng) -> List<Path> {
  nearby = path.column.last_items(nearby_rows).map(right => right.value)
    + @rows[at..].first_items(nearby_rows).filter_map(row => row.variants.first())

  before = path.threads.after_pluto(@pluto[at])
  found = searching.new_lines(before, @pluto[..at + 1], nearby, @rows[at].variants, edit rng)
  found.map(offer => Path {
    ..@extend(path, offer.line, offer.threads, offer.cost),
    is_as_given: false,
  })
}

fn Search.extend(self, path: Path, right: Line, after: Threads, cost: Int = 0) -> Path {
  Path {
    ..path,
    threads: after,
    column: path.column + [Frozen.of(right)],
    cost: path.cost + cost + duet.handover_cost(after, @pluto, path.column.size + 1),
  }
}
