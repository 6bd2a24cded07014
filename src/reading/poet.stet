// Follows the poet's words, and picks the sentence up again wherever the grammar loses it.
part of reading

const last_resort = license + 1
const lost_strain = 2 * license

// Where a sentence is picked up after the grammar has lost it.
const footholds = Reading {
  ways: [
    Way { parse: grammar.start, strain: 0 },
    Way { parse: Parse { needs: [], last: :noun(:third) }, strain: 0 },
    Way { parse: Parse { needs: [:verb(:third)], last: :nothing }, strain: 1 },
    Way { parse: Parse { needs: [:verb(:plural)], last: :nothing }, strain: 1 },
    Way { parse: Parse { needs: [:participle], last: :nothing }, strain: 2 },
  ],
}

// Reads the poet's words, which are never refused.
pub fn Reading.follow(take self, tokens: [Token]) -> Passage {
  var passage = Passage { reading: self }

  // The same words, with the latest one in just its plainest sense, if that makes a difference.
  var plainest = passage.take_up_reserve()
  for at, token in tokens {
    if token is :word(word) {
      plainest = passage.reading.in_plainest_sense(word, tokens[..at].last())
    } else if edit plainest is some(other) {
      other.follow(token)
    }

    passage.follow(token)
  }

  passage.reading.end_line(tokens, plainest)
  passage.drop_far_fetched()
  passage
}

fn Passage.follow(edit self, token: Token) {
  if token is :pause { @reading.close_opening() }
  var ways = @reading.ways_after(token, :poet)
  if ways.is_empty() {
    ways = resume_at(token)
    @strain += lost_strain
    if @lost_at is none and token is :word(word) { @lost_at = word.spelling }
  }

  @advance(token, ways)
}

fn resume_at(token: Token) -> List<Way> {
  ways = footholds.ways_after(token, :poet)
  if ways.is_empty() { fresh.ways } else { ways }
}

fn Reading.poets_moves(self, parse: Parse, token: Token) -> List<Move> {
  claim if token is :pause {
    every move in result { fitting.is_row_break(parse, move.parse) }
  }

  match token {
    :word(word) => @poets_word_moves(parse, word)
    :pause => parse.after_pause()
    :stop => parse.after_stop()
  }
}

fn Reading.poets_word_moves(self, parse: Parse, word: Word) -> List<Move> {
  var moves = word.senses_as_written().flat_map(sense => {
    if sense is :noun_and_verb { parse.after_noun_and_verb() } else { parse.after_word(sense) }
  })

  // As a last resort the apostrophe is passed over, as in "the light is the stars', and I wait".
  if word.is_plural_possessive() {
    moves += @poets_word_moves(parse, Word { spelling: word.spelling, senses: copy word.senses })
      .map(move => Move { ..move, strain: move.strain + last_resort })
  }

  cues.update_for_poet(self, word, edit moves)
  moves
}
