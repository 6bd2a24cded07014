// Follows one reading of the poem, keeping every way in which its sentence can be understood.
//
// This file has what both voices share: how one token, or the end of a row, moves a reading on.
part reading/charon, reading/poet, reading/line_end, reading/opening, reading/apostrophe

import ./cues
import ./fitting { article_after, is_move, leads_to, suits }
import ./grammar { Move, Parse, license }
import ./small_words { is_like_noun }
import ./spelling
import ./words { Sense, Token, Word }

// `ways` is never empty. The easiest comes first, and each has its strain compared with that one.
// `is_mid_line` is set after a word of Charon's, until his punctuation or the next row.
// If `reserve` has any ways, the poet's next line goes on from those instead. Neither the status
// nor Charon's words go by them. reading/line_end.stet gives the two reasons for keeping one.
pub data Reading {
  ways: List<Way>,
  article: Article? = none,
  is_mid_line: Bool = false,
  reserve: List<Way> = [],
}

// One way to understand the words so far.
// `onset` is none where a comma of the poet's can neither overrule the way nor favor it.
// `is_contracted` is set while it takes an "'s" for a verb that may yet prove a possessive.
pub data Way { parse: Parse, strain: Int, onset: Onset? = none, is_contracted: Bool = false }

pub type Article = a | an

// Whose token is being read. The end of a row counts as the poet's, since it may come anywhere.
type Voice = poet | charon

// Where some words lead, and how much strain they add.
pub data Passage { reading: Reading, strain: Int = 0, lost_at: Text? = none }

pub const fresh = Reading { ways: [Way { parse: grammar.start, strain: 0 }] }

pub fn Reading.likeliest(self) -> read Parse { @ways[0].parse }
pub fn Reading.can_end(self) -> Bool { @likeliest().is_finished() }

pub fn Reading.suits_article(self, word: Str) -> Bool {
  article = @article else return true
  spelling.takes_an(word) == (article is :an)
}

// The end of a row may be read as a comma, or as nothing.
pub fn Reading.next_row(self) -> Reading {
  // The sentence carries on, and so does its "a" or "an".
  claim every way in result.ways {
    any before in @ways { fitting.is_row_break(before.parse, way.parse) }
  }

  claim result.article == @article

  var ended = copy self
  if @is_mid_line { ended.settle_opening() }
  Reading {
    ways: ended.ways_after(:pause, :poet),
    article: @article,
    reserve: Reading { ways: copy @reserve }.ways_after(:pause, :poet),
  }
}

// Returns each way that the token can lead to, with its least strain, easiest first.
fn Reading.ways_after(self, token: Token, voice: Voice) -> List<Way> {
  claim if voice is :charon {
    every way in result {
      any before in @ways { is_move(before.parse, token, way.parse) }
    }
  }

  claim if token is :pause {
    every way in result {
      any before in @ways { fitting.is_row_break(before.parse, way.parse) }
    }
  }

  var found = List<Way>()
  for before in @ways {
    possessive: Possessive = if before.is_contracted { @possessive_at(token) } else { :ruled_out }
    if possessive is :reads_through { continue }
    moves = match voice {
      :poet => @poets_moves(before.parse, token)
      :charon => @charons_moves(before.parse, token)
    }

    for move in take moves {
      if voice is :charon and move.strain >= license { continue }
      onset = @onset_after(before, token, move.parse, voice)
      next = Way {
        parse: move.parse,
        strain: before.strain + move.strain,
        onset,
        is_contracted: move.is_contracted or possessive is :waiting,
      }

      if edit found.first_where(other => other.parse.is_like(next.parse)) is some(same) {
        if next.strain == same.strain and begins_within(same, next) { same.onset = onset }
        if next.strain < same.strain { same = next }
      } else {
        found.push(next)
      }
    }
  }

  // If Charon's words read as easily as an opening as they do otherwise, they're an opening. An
  // "'s" is more likely a possessive than an "is" with nothing after it.
  found.sort_by(
    way => (
      way.strain,
      way.is_contracted and way.parse.last is :nothing,
      way.parse.needs.size,
      voice is :charon and not way.parse.is_opening,
    )
  )

  found
}

fn Passage.advance(edit self, token: Token, take ways: List<Way>) {
  claim @reading.ways.size == (old ways).size
  claim every at, way in @reading.ways { way.parse == (old ways)[at].parse }
  claim @reading.ways[0].strain == 0

  least = ways[0].strain
  for edit way in ways { way.strain -= least }
  @strain += least
  article = if token is :word(word) { Article.from_name(word.spelling) } else { none }
  @reading = Reading { ways, article }
}

// A reader has given up on these ways, so Charon can't build on them.
fn Passage.drop_far_fetched(edit self) { @reading.ways.retain(way => way.strain < license) }
