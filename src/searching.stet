// What `duet` and `mending` share, as each searches down the poem for Charon's column.
import random { Rng }
import ./line { Line }
import ./partner { Offer }
import ./threads { Threads }

// How many rows on each side have lines that Charon takes care not to repeat.
pub const nearby_rows = 6

// Returns `partner.offers`, without those that have the words of a line that's being `replaced`. Of
// the offers that leave the readings in the same state, only the best matters.
pub fn new_lines(
  before: Threads,
  pluto: [Line],
  nearby: [Line],
  replaced: [Line],
  edit rng: Rng,
) -> List<Offer> {
  var found = partner.offers(before, pluto, nearby, edit rng)
  found.retain(offer => replaced.all(was => was.words != offer.line.words))
  keep_best(edit found, offer => offer.threads)
  found
}

// Returns the offer of no words at all, which is open in every row.
pub fn silence(before: Threads, cost: Int = 0) -> Offer {
  threads = before.after_charon(line.silence) else panic("silence always fits")
  Offer { line: line.silence, threads, cost }
}

// Given a list that has the best first, keeps one item for each state.
pub fn keep_best<T, State: Key + Copy + Owned>(edit ranked: List<T>, state_of: fn(T) -> State) {
  var seen = Set<State>()
  ranked.retain(item => seen.add(state_of(item)))
}
