// How a line of the poet's is taken once it has ended.
part of reading

// Reads a word as it's taken at the end of a line, if that's in fewer ways than elsewhere.
fn Reading.in_plainest_sense(self, word: Word, previous: Token?) -> Passage? {
  // After a noun, "that" is "which", though "the moon that" could go on to "night".
  if word.spelling == "that" {
    plainest = @after(Word { ..word, senses: [:relative] })
    is_after_noun = previous is some(:word(noun)) and is_like_noun(noun)
    if is_after_noun or plainest.strain == @after(word).strain { return plainest }
  }

  // "I sing alone" doesn't wait for a noun.
  if word.senses.has(:predicative) {
    ways = @after(word).reading.ways.filter(way => not way.parse.has_cue(:no_noun))
    if ways.any(way => way.strain < license) {
      var plainest = Passage { reading: self }
      plainest.advance(:word(word), ways)
      return plainest
    }
  }

  none
}

// The grammar has "every night" for a time and "something" for a pronoun, but a reader doesn't.
fn is_like_noun(word: Word) -> Bool {
  word.senses.has(:time_noun)
    or (word.senses.has(:pronoun(:third, :either))
      and ["thing", "one", "body"].any(end => word.spelling.ends_with(end)))
}

fn Reading.after(self, word: Word) -> Passage {
  var passage = Passage { reading: self }
  passage.follow(:word(word))
  passage
}

// Whether the word's plainest reading may hide the one that the next line needs, as it does in "the
// dead face masks / fell" and "the light is the stars' / and I wait".
fn can_mislead(word: Word) -> Bool {
  word.is_plural_possessive() or word.senses.any(sense => sense is :collective | :choice)
}
