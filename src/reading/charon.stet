// Fits Charon's words to a reading. Unlike the poet's, they're refused if they don't fit.
part of reading

// Reads Charon's words, or returns none if they don't fit the grammar.
pub fn Reading.fit(self, tokens: [Token]) -> Passage? {
  claim if result is some(fitted) { fitting.fits(self, tokens, fitted.reading) }

  var passage = Passage { reading: self }
  for at, token in tokens {
    invariant every way in passage.reading.ways { leads_to(@ways, tokens[..at], way.parse) }
    invariant if at == 0 { passage.reading == self } else { passage.reading.ways.size > 0 }
    invariant passage.reading.article == article_after(self, tokens[..at])

    // Each "a" or "an" so far has suited its word.
    invariant every done in 0..at { suits(article_after(self, tokens[..done]), tokens[done]) }

    if token is :word(word) and not passage.reading.suits_article(word.spelling) { return none }
    is_at_break = not passage.reading.is_mid_line or token is not :word(_)
    if is_at_break { passage.reading.settle_opening() }
    ways = passage.reading.ways_after(token, :charon)
    if ways.is_empty() { return none }
    passage.advance(token, ways)
    passage.reading.is_mid_line = token is :word(_)

    // This follows every token, so that a line reads the same whole as it does in pieces.
    passage.drop_far_fetched()
  }

  passage
}

// Charon has fewer moves than the poet, so that his words agree, and no opening of his can pass for
// a whole sentence.
fn Reading.charons_moves(self, parse: Parse, token: Token) -> List<Move> {
  claim every move in result { move.strain >= license or is_move(parse, token, move.parse) }
  claim if token is :pause {
    every move in result { fitting.is_row_break(parse, move.parse) }
  }

  match token {
    :word(word) =>
      word.senses_as_written().flat_map(sense => @charons_word_moves(parse, word, sense))
    :pause => if parse.can_pause() { parse.after_pause() } else { [] }
    :stop => parse.after_stop()
  }
}

fn Reading.charons_word_moves(self, parse: Parse, word: Word, sense: Sense) -> List<Move> {
  claim every move in result {
    cues.is_agreed(parse, sense) and if parse.after_word(sense) returns moves { moves.has(move) }
  }

  if not cues.is_agreed(parse, sense) { return [] }

  // After an opening, he may begin the main clause only with a new line or after a comma.
  if @is_mid_line and parse.awaits_clause() { return parse.after_addition(sense) }

  // Taking "since" as a preposition would give "a moon / since the bridge fell" a main verb.
  is_leaning = not @is_mid_line and word.can_be(:subordinator)
  if is_leaning and parse.needs.last() is some(:verb(_)) { return [] }

  // His numbers only begin a phrase, or he could add "two moons" to "a thousand".
  if sense is :cardinal(_) { return [] }

  // After "the moon or the sun", a command of his would be taken for their verb.
  is_command =
    sense is :verb(:base | :be, _) and (parse.last is :stop or parse.needs.last() is some(:clause))
  if is_command and @ways.any(way => way.parse.has_cue(:loose_or)) { return [] }

  var moves = parse.after_word(sense)
  if sense is :predicative { moves.retain(move => not move.parse.has_cue(:no_noun)) }

  // An image with no verb can stand alone, but it isn't the clause that an opening needs.
  if parse.is_opening {
    moves.retain(move => move.parse.needs.first() is not some(:pause))
  }

  moves
}
