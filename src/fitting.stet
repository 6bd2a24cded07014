// What it means for Charon's words to fit a reading. Only claims use this.
//
// It's written from the grammar's own moves, and has to stay apart from `Reading.fit` and its
// helpers, so that a slip in those can't change the rule too.
import ./cues
import ./grammar { Move, Parse, license }
import ./line { Line }
import ./reading { Article, Reading, Way }
import ./spelling { takes_an }
import ./threads { Threads }
import ./words { Token }

// Whether every line of Charon's fits, both down his column and across, and they lead to `end`.
pub spec fn rows_fit(pluto: [Line], charon: [Line], end: Threads) -> Bool {
  if pluto.size != charon.size { return false }
  if pluto.size == 0 { return end == Threads {} }
  last = pluto.size - 1
  any above: Threads {
    rows_fit(pluto[..last], charon[..last], above)
      and row_fits(above, pluto[last], charon[last], end)
  }
}

// Down his column, his line follows his last one. Across, it follows Pluto's half of its row.
spec fn row_fits(above: Threads, left: Line, right: Line, below: Threads) -> Bool {
  opaque
  (if above.charon.next_row() returns own { fits(own, right.tokens, below.charon) })
    and if above.across.next_row() returns shared {
      if shared.follow(left.tokens) returns half { fits(half.reading, right.tokens, below.across) }
    }
}

// There's a way to read the words, each way that's kept is one that the grammar allows, and every
// "a" or "an" suits the word after it.
pub spec fn fits(before: Reading, tokens: [Token], after: Reading) -> Bool {
  if tokens.size == 0 { return after == before }
  after.ways.size > 0
    and (every way in after.ways { leads_to(before.ways, tokens, way.parse) })
    and (every at, token in tokens { suits(article_after(before, tokens[..at]), token) })
    and after.article == article_after(before, tokens)
}

// Whether these tokens can take a sentence from one of the `starts` to `end`, one move at a time.
pub spec fn leads_to(starts: [Way], tokens: [Token], end: Parse) -> Bool {
  token = tokens.last() else return any start in starts { start.parse == end }
  any before: Parse {
    leads_to(starts, tokens[..tokens.size - 1], before) and is_move(before, token, end)
  }
}

// Whether the grammar lets Charon make this move.
pub spec fn is_move(before: Parse, token: Token, after: Parse) -> Bool {
  opaque
  match token {
    :word(word) => any sense in word.senses_as_written() {
      cues.is_agreed(before, sense)
        and if before.after_word(sense) returns moves { allows(moves, after) }
    }
    :pause => before.can_pause() and if before.after_pause() returns moves { allows(moves, after) }
    :stop => after == grammar.start and (before.needs.is_empty() or before.needs == [:pause])
  }
}

spec fn allows(moves: [Move], after: Parse) -> Bool {
  any move in moves { move.parse == after and move.strain < license }
}

// The end of a row is a pause that may come anywhere.
pub spec fn is_row_break(before: Parse, after: Parse) -> Bool {
  opaque
  if before.after_pause() returns moves {
    any move in moves { move.parse == after }
  }
}

// Returns the "a" or "an" that these tokens leave waiting for a word.
pub spec fn article_after(before: Reading, tokens: [Token]) -> Article? {
  match tokens.last() {
    none => before.article
    some(:word(word)) if word.spelling == "a" => :a
    some(:word(word)) if word.spelling == "an" => :an
    else => none
  }
}

pub spec fn suits(article: Article?, token: Token) -> Bool {
  opaque
  match (article, token) {
    (some(:a), :word(word)) => not takes_an(word.spelling)
    (some(:an), :word(word)) => takes_an(word.spelling)
    else => true
  }
}
