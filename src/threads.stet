// The three readings of a poem, followed together.
import ./fitting { fits, rows_fit }
import ./grammar { license }
import ./line { Line }
import ./reading { Reading, fresh }

pub data Threads { pluto: Reading = fresh, charon: Reading = fresh, across: Reading = fresh }

// Returns where the readings stand after these rows, or none if a line of Charon's doesn't fit.
pub fn after_rows(pluto: [Line], charon: [Line]) -> Threads? {
  require pluto.size == charon.size

  claim if result is some(end) { rows_fit(pluto, charon, end) }
  claim if pluto.is_empty() { result is not none }

  var so_far = Threads {}
  for at, left in pluto {
    // The rows so far fit, and lead here.
    invariant rows_fit(pluto[..at], charon[..at], so_far)

    so_far = try so_far.after_pluto(left).after_charon(charon[at])
  }

  so_far
}

// Begins a row with Pluto's half of it.
pub fn Threads.after_pluto(self, left: Line) -> Threads {
  Threads {
    pluto: @pluto.next_row().follow(left.tokens).reading,
    charon: @charon.next_row(),
    across: @across.next_row().follow(left.tokens).reading,
  }
}

// Ends a row with Charon's half, if it fits both of the readings that use it.
pub fn Threads.after_charon(self, right: Line) -> Threads? {
  claim if result is some(next) {
    fits(@charon, right.tokens, next.charon) and fits(@across, right.tokens, next.across)
  }

  own = try @charon.fit(right.tokens)
  shared = try @across.fit(right.tokens)
  Threads { pluto: @pluto, charon: own.reading, across: shared.reading }
}

// How much harder Pluto's next line is to follow across the page than down his own column.
pub fn Threads.friction(self, left: Line) -> Int {
  shared = @across.next_row().follow(left.tokens)
  own = @pluto.next_row().follow(left.tokens)

  // `follow` lets any word come after "a" or "an", but across the page the article may be Charon's.
  is_clash = left.spellings().first() is some(first) and not @across.suits_article(first)

  // In "when I close | in the dark / my eyes,", Charon's words have made a subject of the opening.
  is_opening_undone = left.tokens.has(:pause)
    and own.reading.likeliest().lacks_clause()
    and shared.reading.began_clause_within(left.spellings().size)

  max(shared.strain - own.strain, if is_clash or is_opening_undone { license } else { 0 })
}
