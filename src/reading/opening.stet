// Tells an opening, such as "when I close my eyes", from the main clause that it leans on.
//
// The same words can often be read as either. So each way keeps its onset, by which the poet's
// comma chooses among them, and the ends of Charon's lines decide what his own words are.
part of reading

// How a way's opening or main clause began. `age` counts the poet's words since then.
pub data Onset { age: u32, lead: Lead = :undecided }

// How the sentence's opening began: as in "in the dark", or as in "when I turn" or "holding you".
pub type Lead = undecided | preposition | other

// Decides whether the sentence is still in its opening, so that later words can't make a subject of
// "all night". This happens at both ends of a line of Charon's, and at his punctuation.
fn Reading.settle_opening(edit self) {
  claim every way in @ways {
    any was in old @ways { was.parse == way.parse }
  }

  // After "while I count your", his noun is what's counted, though it could as easily be a subject.
  lacks_noun = @ways.any(way => {
    way.strain == 0 and way.parse.is_opening and way.parse.needs is [_, :noun(_, _)]
  })

  if @likeliest().is_opening or lacks_noun {
    @ways.retain(way => way.parse.is_opening)
  } else {
    // The poet's "falling snow" stays a subject. Left as a tie, an aside would overturn it.
    for edit way in @ways {
      if way.parse.is_opening { way.strain = max(way.strain, 1) }
    }
  }
}

// At the poet's comma, a whole opening overrules any main clause that began inside it, so that in
// "when I close my eyes," the eyes aren't a subject. One that began earlier stays.
fn Reading.close_opening(edit self) {
  // A far-fetched opening is better than a loose end, but not than a finished sentence.
  whole = @ways.filter(way => {
    way.parse.awaits_clause()
      and (way.strain < license or not @can_end())
      and not @ways.any(other => outranks(other, way))
  })

  if whole.filter(way => way.onset is not none).max_by(way => way.onset?.age else 0)
      is some(oldest) {
    least = @ways.first_where(way => begins_within(way, oldest))?.strain else oldest.strain
    @ways.retain(way => not begins_within(way, oldest) or can_stay_opening(way.parse))
    if edit @ways.first_where(way => way == oldest) is some(kept) { kept.strain = least }
  }

  for edit way in @ways {
    if way.parse.awaits_clause() { way.onset = Onset { age: 0 } }
  }
}

// "In the morning I wake," is a sentence, and not a way to say "in the morning that I wake,".
fn outranks(sentence: Way, whole: Way) -> Bool {
  sentence.onset?.lead is some(:preposition)
    and sentence.parse.is_finished()
    and sentence.strain < min(whole.strain, license)
    and begins_within(sentence, whole)
}

fn begins_within(way: Way, other: Way) -> Bool {
  (way.onset, other.onset) is (some(own), some(others)) and own.age <= others.age
}

// The comma may also part two adjectives, as in "under the cold, white moon".
fn can_stay_opening(parse: Parse) -> Bool {
  parse.awaits_clause() or (parse.lacks_clause() and parse.last is :adjective)
}

// Whether the main clause most likely began in this many of the poet's latest words.
pub fn Reading.began_clause_within(self, word_count: Size) -> Bool {
  not @likeliest().lacks_clause() and @ways[0].onset is some(onset) and onset.age <= word_count
}

// Returns the onset that a way has once this token has taken it to `after`.
fn Reading.onset_after(self, before: Way, token: Token, after: Parse, voice: Voice) -> Onset? {
  :word(word) = token else return onset_after_break(before, after)
  is_new = before.parse.last is :stop
    or before.parse.lacks_clause() != after.lacks_clause()
    or (after.needs is [:thing(:subject)] and word.senses.has(:conjunction))

  age = try match voice {
    :poet => age_after_poet(before, after, is_new)
    :charon => @age_after_charon(before, after, is_new)
  }

  // A phrase may begin afresh once Charon's words have made an opening whole.
  if voice is :charon and after.awaits_clause() { return Onset { age } }
  Onset { age, lead: lead_after(before, word, after) }
}

fn onset_after_break(before: Way, after: Parse) -> Onset? {
  // A list that goes on after a break is only a guess.
  if after != before.parse { return none }

  // A phrase may begin afresh in a new row.
  onset = try before.onset
  if after.awaits_clause() and onset.lead is :other { Onset { age: onset.age } } else { onset }
}

// `is_new` is set if the word begins an opening or a main clause.
fn age_after_poet(before: Way, after: Parse, is_new: Bool) -> u32? {
  if is_new { return 1 }

  // Once "in the dark" is closed, "I sing" isn't a way to say "that I sing".
  age = try before.onset?.age
  if age == 0 and before.parse.awaits_clause() and after.needs.has(:gap) { return none }
  age + 1
}

fn Reading.age_after_charon(self, before: Way, after: Parse, is_new: Bool) -> u32? {
  // An opening that Charon takes up is counted afresh from there, and his main clause stands.
  if after.lacks_clause() and (is_new or @likeliest().lacks_clause()) { return 0 }

  // Forgetting an age that can't matter lets the search merge more of its paths.
  is_contested = @ways.any(other => other.parse.lacks_clause() and begins_within(before, other))
  if is_contested and not is_new { before.onset?.age } else { none }
}

fn lead_after(before: Way, word: Word, after: Parse) -> Lead {
  lead = before.onset?.lead else :undecided
  was_opening = before.parse.lacks_clause()
  if not after.lacks_clause() {
    // The main clause keeps its lead if it has a subject, so "in the morning light" isn't a
    // command.
    is_command = was_opening and after.verb is some(:bare_verb)
    return if is_command or before.parse.last is :stop { :undecided } else { lead }
  }

  if word.can_be(:subordinator) and after.needs.last() is some(:thing(:subject)) {
    :other
  } else if was_opening and lead is not :undecided {
    lead
  } else if word.senses.any(sense => sense is :preposition | :of)
      and after.needs is [_, :thing(:object)] {
    :preposition
  } else if word.senses.any(sense => sense is :verb(:base | :ing | :participle, _)) {
    :other
  } else {
    :undecided
  }
}
