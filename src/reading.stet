// Follows one reading of the poem, keeping every way in which its sentence can be understood.
import ./cues
import ./fitting { article_after, is_move, leads_to, suits }
import ./grammar { Move, Parse, license }
import ./spelling
import ./words { Sense, Token, Word }

// `ways` is never empty. The easiest comes first, and each has its strain compared with that one.
// `is_mid_line` is set after a word of Charon's, until his punctuation or the next row.
// If a word of the poet's is taken in just its plainest sense, `in_any_sense` has every way that
// their next line may go on from. Neither the status nor Charon's words go by those.
pub data Reading {
  ways: List<Way>,
  article: Article? = none,
  is_mid_line: Bool = false,
  in_any_sense: List<Way> = [],
}

// One way to understand the words so far.
// `onset` is none where a comma of the poet's can neither overrule the way nor favor it.
// `is_contracted` is set while it takes an "'s" for a verb that may yet prove a possessive.
pub data Way { parse: Parse, strain: Int, onset: Onset? = none, is_contracted: Bool = false }

// How a way's opening or main clause began. `age` counts the poet's words since then.
pub data Onset { age: u32, lead: Lead = :undecided }

// How the sentence's opening began: as in "in the dark", or as in "when I turn" or "holding you".
pub type Lead = undecided | preposition | other

pub type Article = a | an

// Whose token is being read. The end of a row counts as the poet's, since it may come anywhere.
type Voice = poet | charon

// Where some words lead, and how much strain they add.
pub data Passage { reading: Reading, strain: Int = 0, lost_at: Text? = none }

pub const opening = Reading { ways: [Way { parse: grammar.start, strain: 0 }] }

const last_resort = license + 1
const lost_strain = 2 * license

// Where a sentence is picked up after the grammar has lost it.
const footholds = Reading {
  ways: [
    Way { parse: grammar.start, strain: 0 },
    Way { parse: Parse { needs: [], last: :noun(:third) }, strain: 0 },
    Way { parse: Parse { needs: [:verb(:third)], last: :nothing }, strain: 1 },
    Way { parse: Parse { needs: [:verb(:plural)], last: :nothing }, strain: 1 },
    Way { parse: Parse { needs: [:participle], last: :nothing }, strain: 2 },
  ],
}

// Reads Charon's words, or returns none if they don't fit the grammar.
pub fn Reading.fit(self, tokens: [Token]) -> Passage? {
  claim if result is some(fitted) { fitting.fits(self, tokens, fitted.reading) }

  var passage = Passage { reading: self }
  for at, token in tokens {
    invariant every way in passage.reading.ways { leads_to(@ways, tokens[..at], way.parse) }
    invariant if at == 0 { passage.reading == self } else { passage.reading.ways.size > 0 }
    invariant passage.reading.article == article_after(self, tokens[..at])

    // Each "a" or "an" so far has suited its word.
    invariant every done in 0..at { suits(article_after(self, tokens[..done]), tokens[done]) }

    if token is :word(word) and not passage.reading.suits_article(word.spelling) { return none }
    is_at_break = not passage.reading.is_mid_line or token is not :word(_)
    if is_at_break { passage.reading.settle_opening() }
    ways = passage.reading.ways_after(token, :charon)
    if ways.is_empty() { return none }
    passage.advance(token, ways)
    passage.reading.is_mid_line = token is :word(_)

    // This follows every token, so that a line reads the same whole as it does in pieces.
    passage.drop_far_fetched()
  }

  passage
}

// Reads the poet's words, which are never refused.
pub fn Reading.follow(take self, tokens: [Token]) -> Passage {
  var passage = Passage { reading: self }, plainest: Passage? = none
  if not passage.reading.in_any_sense.is_empty() {
    plainest = copy passage
    passage.reading.ways = replace(edit passage.reading.in_any_sense, [])
  }

  for at, token in tokens {
    if token is :word(word) {
      plainest = passage.reading.in_plainest_sense(word, tokens[..at].last())
    } else if edit plainest is some(other) {
      other.follow(token)
    }

    passage.follow(token)
  }

  if plainest is some(other) {
    passage.reading = Reading { ..other.reading, in_any_sense: passage.reading.ways }
  } else if tokens.any(token => token is :word(word) and can_mislead(word)) {
    passage.reading.in_any_sense = passage.reading.ways.map(way => {
      Way { ..way, strain: way.strain + if way.strain < license { 0 } else { last_resort } }
    })
  }

  passage.drop_far_fetched()
  passage
}

// Whether the word's plainest reading may hide the one that the next line needs, as it does in "the
// dead face masks / fell" and "the light is the stars' / and I wait".
fn can_mislead(word: Word) -> Bool {
  word.is_plural_possessive() or word.senses.any(sense => sense is :collective | :choice)
}

fn Passage.follow(edit self, token: Token) {
  if token is :pause { @reading.close_opening() }
  var ways = @reading.ways_after(token, :poet)
  if ways.is_empty() {
    ways = resume_at(token)
    @strain += lost_strain
    if @lost_at is none and token is :word(word) { @lost_at = word.spelling }
  }

  @advance(token, ways)
}

// Reads a word as it's taken at the end of a line, if that's in fewer ways than elsewhere.
fn Reading.in_plainest_sense(self, word: Word, previous: Token?) -> Passage? {
  // After a noun, "that" is "which", though "the moon that" could go on to "night".
  if word.spelling == "that" {
    plainest = @after(Word { ..word, senses: [:relative] })
    is_after_noun = previous is some(:word(noun)) and is_like_noun(noun)
    if is_after_noun or plainest.strain == @after(word).strain { return plainest }
  }

  // "I sing alone" doesn't wait for a noun.
  if word.senses.has(:predicative) {
    ways = @after(word).reading.ways.filter(way => not way.parse.has_cue(:no_noun))
    if ways.any(way => way.strain < license) {
      var plainest = Passage { reading: self }
      plainest.advance(:word(word), ways)
      return plainest
    }
  }

  none
}

// The grammar has "every night" for a time and "something" for a pronoun, but a reader doesn't.
fn is_like_noun(word: Word) -> Bool {
  word.senses.has(:time_noun)
    or (word.senses.has(:pronoun(:third, :either))
      and ["thing", "one", "body"].any(end => word.spelling.ends_with(end)))
}

fn Reading.after(self, word: Word) -> Passage {
  var passage = Passage { reading: self }
  passage.follow(:word(word))
  passage
}

// The end of a row may be read as a comma, or as nothing.
pub fn Reading.next_row(self) -> Reading {
  // The sentence carries on, and so does its "a" or "an".
  claim every way in result.ways {
    any before in @ways { fitting.is_row_break(before.parse, way.parse) }
  }

  claim result.article == @article

  var ended = copy self
  if @is_mid_line { ended.settle_opening() }
  Reading {
    ways: ended.ways_after(:pause, :poet),
    article: @article,
    in_any_sense: Reading { ways: copy @in_any_sense }.ways_after(:pause, :poet),
  }
}

pub fn Reading.likeliest(self) -> read Parse { @ways[0].parse }
pub fn Reading.can_end(self) -> Bool { @likeliest().is_finished() }

// Whether the main clause most likely began in this many of the poet's latest words.
pub fn Reading.began_clause_within(self, word_count: Size) -> Bool {
  not @likeliest().lacks_clause() and @ways[0].onset is some(onset) and onset.age <= word_count
}

// Decides whether the sentence is still in its opening, so that later words can't make a subject of
// "all night". This happens at both ends of a line of Charon's, and at his punctuation.
fn Reading.settle_opening(edit self) {
  claim every way in @ways {
    any was in old @ways { was.parse == way.parse }
  }

  // After "while I count your", his noun is what's counted, though it could as easily be a subject.
  lacks_noun = @ways.any(way => {
    way.strain == 0 and way.parse.is_opening and way.parse.needs is [_, :noun(_, _)]
  })

  if @likeliest().is_opening or lacks_noun {
    @ways.retain(way => way.parse.is_opening)
  } else {
    // The poet's "falling snow" stays a subject. Left as a tie, an aside would overturn it.
    for edit way in @ways {
      if way.parse.is_opening { way.strain = max(way.strain, 1) }
    }
  }
}

// At the poet's comma, a whole opening overrules any main clause that began inside it, so that in
// "when I close my eyes," the eyes aren't a subject. One that began earlier stays.
fn Reading.close_opening(edit self) {
  // A far-fetched opening is better than a loose end, but not than a finished sentence.
  whole = @ways.filter(way => {
    way.parse.awaits_clause()
      and (way.strain < license or not @can_end())
      and not @ways.any(other => outranks(other, way))
  })

  if whole.filter(way => way.onset is not none).max_by(way => way.onset?.age else 0)
      is some(oldest) {
    least = @ways.first_where(way => begins_within(way, oldest))?.strain else oldest.strain
    @ways.retain(way => not begins_within(way, oldest) or can_stay_opening(way.parse))
    if edit @ways.first_where(way => way == oldest) is some(kept) { kept.strain = least }
  }

  for edit way in @ways {
    if way.parse.awaits_clause() { way.onset = Onset { age: 0 } }
  }
}

// "In the morning I wake," is a sentence, and not a way to say "in the morning that I wake,".
fn outranks(sentence: Way, whole: Way) -> Bool {
  sentence.onset?.lead is some(:preposition)
    and sentence.parse.is_finished()
    and sentence.strain < min(whole.strain, license)
    and begins_within(sentence, whole)
}

fn begins_within(way: Way, other: Way) -> Bool {
  (way.onset, other.onset) is (some(own), some(others)) and own.age <= others.age
}

// The comma may also part two adjectives, as in "under the cold, white moon".
fn can_stay_opening(parse: Parse) -> Bool {
  parse.awaits_clause() or (parse.lacks_clause() and parse.last is :adjective)
}

// Returns the onset that a way has once this token has taken it to `after`.
fn Reading.onset_after(self, before: Way, token: Token, after: Parse, voice: Voice) -> Onset? {
  :word(word) = token else return onset_after_break(before, after)
  is_new = before.parse.last is :stop
    or before.parse.lacks_clause() != after.lacks_clause()
    or (after.needs is [:thing(:subject)] and word.senses.has(:conjunction))

  age = try match voice {
    :poet => age_after_poet(before, after, is_new)
    :charon => @age_after_charon(before, after, is_new)
  }

  // A phrase may begin afresh once Charon's words have made an opening whole.
  if voice is :charon and after.awaits_clause() { return Onset { age } }
  Onset { age, lead: lead_after(before, word, after) }
}

fn onset_after_break(before: Way, after: Parse) -> Onset? {
  // A list that goes on after a break is only a guess.
  if after != before.parse { return none }

  // A phrase may begin afresh in a new row.
  onset = try before.onset
  if after.awaits_clause() and onset.lead is :other { Onset { age: onset.age } } else { onset }
}

// `is_new` is set if the word begins an opening or a main clause.
fn age_after_poet(before: Way, after: Parse, is_new: Bool) -> u32? {
  if is_new { return 1 }

  // Once "in the dark" is closed, "I sing" isn't a way to say "that I sing".
  age = try before.onset?.age
  if age == 0 and before.parse.awaits_clause() and after.needs.has(:gap) { return none }
  age + 1
}

fn Reading.age_after_charon(self, before: Way, after: Parse, is_new: Bool) -> u32? {
  // An opening that Charon takes up is counted afresh from there, and his main clause stands.
  if after.lacks_clause() and (is_new or @likeliest().lacks_clause()) { return 0 }

  // Forgetting an age that can't matter lets the search merge more of its paths.
  is_contested = @ways.any(other => other.parse.lacks_clause() and begins_within(before, other))
  if is_contested and not is_new { before.onset?.age } else { none }
}

fn lead_after(before: Way, word: Word, after: Parse) -> Lead {
  lead = before.onset?.lead else :undecided
  was_opening = before.parse.lacks_clause()
  if not after.lacks_clause() {
    // The main clause keeps its lead if it has a subject, so "in the morning light" isn't a
    // command.
    is_command = was_opening and after.verb is some(:bare_verb)
    return if is_command or before.parse.last is :stop { :undecided } else { lead }
  }

  if word.can_be(:subordinator) and after.needs.last() is some(:thing(:subject)) {
    :other
  } else if was_opening and lead is not :undecided {
    lead
  } else if word.senses.any(sense => sense is :preposition | :of)
      and after.needs is [_, :thing(:object)] {
    :preposition
  } else if word.senses.any(sense => sense is :verb(:base | :ing | :participle, _)) {
    :other
  } else {
    :undecided
  }
}

pub fn Reading.suits_article(self, word: Str) -> Bool {
  article = @article else return true
  spelling.takes_an(word) == (article is :an)
}

// Returns each way that the token can lead to, with its least strain, easiest first.
fn Reading.ways_after(self, token: Token, voice: Voice) -> List<Way> {
  claim if voice is :charon {
    every way in result {
      any before in @ways { is_move(before.parse, token, way.parse) }
    }
  }

  claim if token is :pause {
    every way in result {
      any before in @ways { fitting.is_row_break(before.parse, way.parse) }
    }
  }

  var found = List<Way>()
  for before in @ways {
    possessive: Possessive = if before.is_contracted { @possessive_at(token) } else { :ruled_out }
    if possessive is :reads_through { continue }
    moves = match voice {
      :poet => @poets_moves(before.parse, token)
      :charon => @charons_moves(before.parse, token)
    }

    for move in take moves {
      if voice is :charon and move.strain >= license { continue }
      onset = @onset_after(before, token, move.parse, voice)
      next = Way {
        parse: move.parse,
        strain: before.strain + move.strain,
        onset,
        is_contracted: move.is_contracted or possessive is :waiting,
      }

      if edit found.first_where(other => other.parse.is_like(next.parse)) is some(same) {
        if next.strain == same.strain and begins_within(same, next) { same.onset = onset }
        if next.strain < same.strain { same = next }
      } else {
        found.push(next)
      }
    }
  }

  // If Charon's words read as easily as an opening as they do otherwise, they're an opening. An
  // "'s" is more likely a possessive than an "is" with nothing after it.
  found.sort_by(
    way => (
      way.strain,
      way.is_contracted and way.parse.last is :nothing,
      way.parse.needs.size,
      voice is :charon and not way.parse.is_opening,
    )
  )

  found
}

// How an "'s" fares as a possessive, while other ways take it for "is" or "has".
type Possessive = waiting | reads_through | ruled_out

fn Reading.possessive_at(self, token: Token) -> Possessive {
  is_noun = token is :word(word) and word.senses.any(sense => sense is :noun(_))
  var possessive = Possessive.ruled_out
  for way in @ways {
    if way.is_contracted { continue }
    if is_noun and way.parse.needs.last() is some(:noun(_, _)) { return :reads_through }
    if way.parse.needs.any(need => need is :noun(_, _)) { possessive = :waiting }
  }

  possessive
}

fn Reading.poets_moves(self, parse: Parse, token: Token) -> List<Move> {
  claim if token is :pause {
    every move in result { fitting.is_row_break(parse, move.parse) }
  }

  match token {
    :word(word) => @poets_word_moves(parse, word)
    :pause => parse.after_pause()
    :stop => parse.after_stop()
  }
}

fn Reading.poets_word_moves(self, parse: Parse, word: Word) -> List<Move> {
  var moves = word.senses_as_written().flat_map(sense => {
    if sense is :noun_and_verb { parse.after_noun_and_verb() } else { parse.after_word(sense) }
  })

  // As a last resort the apostrophe is passed over, as in "the light is the stars', and I wait".
  if word.is_plural_possessive() {
    moves += @poets_word_moves(parse, Word { spelling: word.spelling, senses: copy word.senses })
      .map(move => Move { ..move, strain: move.strain + last_resort })
  }

  cues.update_for_poet(self, word, edit moves)
  moves
}

// Charon has fewer moves than the poet, so that his words agree, and no opening of his can pass for
// a whole sentence.
fn Reading.charons_moves(self, parse: Parse, token: Token) -> List<Move> {
  claim every move in result { move.strain >= license or is_move(parse, token, move.parse) }
  claim if token is :pause {
    every move in result { fitting.is_row_break(parse, move.parse) }
  }

  match token {
    :word(word) =>
      word.senses_as_written().flat_map(sense => @charons_word_moves(parse, word, sense))
    :pause => if parse.can_pause() { parse.after_pause() } else { [] }
    :stop => parse.after_stop()
  }
}

fn Reading.charons_word_moves(self, parse: Parse, word: Word, sense: Sense) -> List<Move> {
  claim every move in result {
    cues.is_agreed(parse, sense) and if parse.after_word(sense) returns moves { moves.has(move) }
  }

  if not cues.is_agreed(parse, sense) { return [] }

  // After an opening, he may begin the main clause only with a new line or after a comma.
  if @is_mid_line and parse.awaits_clause() { return parse.after_addition(sense) }

  // Taking "since" as a preposition would give "a moon / since the bridge fell" a main verb.
  is_leaning = not @is_mid_line and word.can_be(:subordinator)
  if is_leaning and parse.needs.last() is some(:verb(_)) { return [] }

  // His numbers only begin a phrase, or he could add "two moons" to "a thousand".
  if sense is :cardinal(_) { return [] }

  // After "the moon or the sun", a command of his would be taken for their verb.
  is_command =
    sense is :verb(:base | :be, _) and (parse.last is :stop or parse.needs.last() is some(:clause))
  if is_command and @ways.any(way => way.parse.has_cue(:loose_or)) { return [] }

  var moves = parse.after_word(sense)
  if sense is :predicative { moves.retain(move => not move.parse.has_cue(:no_noun)) }

  // An image with no verb can stand alone, but it isn't the clause that an opening needs.
  if parse.is_opening {
    moves.retain(move => move.parse.needs.first() is not some(:pause))
  }

  moves
}

fn resume_at(token: Token) -> List<Way> {
  ways = footholds.ways_after(token, :poet)
  if ways.is_empty() { opening.ways } else { ways }
}

fn Passage.advance(edit self, token: Token, take ways: List<Way>) {
  claim @reading.ways.size == (old ways).size
  claim every at, way in @reading.ways { way.parse == (old ways)[at].parse }
  claim @reading.ways[0].strain == 0

  least = ways[0].strain
  for edit way in ways { way.strain -= least }
  @strain += least
  article = if token is :word(word) { Article.from_name(word.spelling) } else { none }
  @reading = Reading { ways: ways, article }
}

// A reader has given up on these ways, so Charon can't build on them.
fn Passage.drop_far_fetched(edit self) { @reading.ways.retain(way => way.strain < license) }
