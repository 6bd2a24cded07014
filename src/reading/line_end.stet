// How a line of the poet's is taken once it has ended.
//
// The status and Charon's answer go by the plain way to read it, but the poet may have meant
// another. So the reading keeps a reserve of ways for their next line, in two cases:
// - The last word is taken in just its plainest sense, as "that" is in "I love the moon that". The
//   reserve has it in every sense.
// - Some word of the line can mislead. The reserve has the far-fetched ways, which are otherwise
//   dropped, as well as the rest.
part of reading

// `plainest` is given if the line's last word is to be taken in just its plainest sense.
fn Reading.end_line(edit self, tokens: [Token], take plainest: Passage?) {
  if take plainest is some(narrowed) {
    self = Reading { ..narrowed.reading, reserve: @ways }
  } else if tokens.any(token => token is :word(word) and can_mislead(word)) {
    @reserve = @ways.map(way => {
      Way { ..way, strain: way.strain + if way.strain < license { 0 } else { last_resort } }
    })
  }
}

// Begins a line from the reserve, if there is one, and returns the passage as it was. A line with
// no words is still taken in that way.
fn Passage.take_up_reserve(edit self) -> Passage? {
  if @reading.reserve.is_empty() { return none }
  plainest = copy self
  @reading.ways = replace(edit @reading.reserve, [])
  plainest
}

// Reads a word as it's taken at the end of a line, if that's in fewer ways than elsewhere.
fn Reading.in_plainest_sense(self, word: Word, previous: Token?) -> Passage? {
  // After a noun, "that" is "which", though "the moon that" could go on to "night".
  if word.spelling == "that" {
    plainest = @after(Word { ..word, senses: [:relative] })
    is_after_noun = previous is some(:word(noun)) and is_like_noun(noun)
    if is_after_noun or plainest.strain == @after(word).strain { return plainest }
  }

  // "I sing alone" doesn't wait for a noun.
  if word.senses.has(:predicative) {
    ways = @after(word).reading.ways.filter(way => not way.parse.has_cue(:no_noun))
    if ways.any(way => way.strain < license) {
      var plainest = Passage { reading: self }
      plainest.advance(:word(word), ways)
      return plainest
    }
  }

  none
}

fn Reading.after(self, word: Word) -> Passage {
  var passage = Passage { reading: self }
  passage.follow(:word(word))
  passage
}

// Whether the word's plainest reading may hide the one that the next line needs, as it does in "the
// dead face masks / fell" and "the light is the stars' / and I wait".
fn can_mislead(word: Word) -> Bool {
  word.is_plural_possessive() or word.senses.any(sense => sense is :collective | :choice)
}
