// What a parse remembers of an earlier word, for as long as that bears on one of its needs.
//
// Every cue is set and dropped here: by `update` after any word, and then by `update_for_poet` if
// the word is the poet's. Punctuation leaves the cues alone, unless it ends the sentence.
import ./grammar { Move, Parse }
import ./reading { Reading }
import ./words { Form, Person, Sense, Word, agrees }

// `at` is the need's position in the parse. Whatever takes the need's place is cued in its turn.
pub data Cue { kind: Kind, at: Int }

pub type Kind =
  | locative        // The clause began with "where", so a form of "be" can finish it.
  | ever            // It has "ever" or "never", so "been" can.
  // The rest limit only what Charon may say. English lets the poet write "there's two moons".
  | question(Form)  // The subject of this verb is still to come, as in "why does the".
  | there(Form)     // So it is in "there is", where more verbs may come first.
  | loose_or        // The verb that's needed may not agree with the noun after "or".
  | plural          // The noun follows "a hundred" or the like.
  | no_noun         // It follows "asleep" or the like, as in "the half asleep child".

// "There" sets its cue before any verb has come. A past agrees with every subject, so it rules out
// nothing until `Cue.carried` puts the verb's own form in its place.
const there_before_its_verb = Kind.there(:past)

// Brings the cues up to date, once a word has taken a sentence from `before` to `after`.
pub fn update(before: Parse, sense: Sense, edit after: Parse) {
  if not before.cues.is_empty() {
    after.cues = before.cues.filter_map(cue => cue.carried(before, sense, after))
  }

  if left_by(before, sense, after) is some(kind) { add(edit after, kind) }
}

// Returns the cue that a word in this sense sets.
fn left_by(before: Parse, sense: Sense, after: Parse) -> Kind? {
  match sense {
    :locative => :locative
    :ever => :ever
    :verb(form, _) if after.needs.last() is some(:thing(:inverted_subject)) => :question(form)
    :existential if after.needs.last() is some(:verb(_)) => there_before_its_verb
    :there_is => :there(:third)
    :choice if is_loose_or(before, after) => :loose_or
    :multiple => :plural
    :predicative if after.needs.last() is some(:noun(_, _) | :time) => :no_noun
    else => none
  }
}

// Whether an "or" in a subject is read in a way that's only open to the poet: as "and", or as
// passing over a subject in another number, as in "the moons of ice or stone shines".
fn is_loose_or(before: Parse, after: Parse) -> Bool {
  match (before.needs.last(), before.last, after.needs.last()) {
    (_, _, some(:thing(:joint_subject))) => true
    (some(:verb(subject)), :noun(last) | :pronoun(last), some(:thing(:other_subject(none)))) =>
      subject != last
    else => false
  }
}

// A cue goes on the most urgent need. If the word has ended a phrase, that need isn't the word's
// own, except that an adjective leaves its noun still to come.
fn add(edit parse: Parse, kind: Kind) {
  if parse.last is :nothing or kind is :no_noun {
    parse.cues.push_unique(Cue { kind, at: parse.needs.size - 1 })
  }
}

// Returns what's left of a cue after one more word, or none if that word drops it.
fn Cue.carried(self, before: Parse, sense: Sense, after: Parse) -> Cue? {
  // In "is there no moon", "there" stands in for the subject.
  if @kind is :question(form) and sense is :existential and not after.is_finished() {
    return Cue { kind: :there(form), at: after.needs.size - 1 }
  }

  need = try after.needs.get(@at)
  is_verb_met = @at == before.needs.size - 1
    and before.needs[@at] is :verb(_)
    and sense is :verb(form, _)
    and form is not :ing | :participle

  lacks_subject = need is :noun(_, _)
    or (sense.general() is :focus | :adverb | :early_adverb and after.last is :nothing)

  match (@kind, sense) {
    (:locative | :ever, _) => self
    (:there(_), :verb(form, _)) if is_verb_met => Cue { kind: :there(form), at: @at }
    (:there(_), :verb(_, _) | :to) => self
    (:question(_) | :there(_), _) => if lacks_subject { self } else { none }
    (:loose_or, _) => if is_verb_met { none } else { self }
    (:plural | :no_noun, :noun(_) | :possessive) => none  // as in "a hundred year sleep"
    (:plural | :no_noun, _) => if need is :noun(_, _) | :time { self } else { none }
  }
}

// Adjusts the cues in the moves that a word of the poet's makes. These go by all of the word's
// senses and all of the reading's ways, which no one move of the grammar can see.
pub fn update_for_poet(before: Reading, word: Word, edit moves: List<Move>) {
  if word.senses.filter_map(sense => inversion(before, sense)).first() is some(kind) {
    for edit move in moves { add(edit move.parse, kind) }
  }

  // The poet's "if there were a" is rightly singular.
  if word.senses.has(:determiner(:one)) {
    for edit move in moves {
      move.parse.cues.retain(cue => cue.kind is not :question(:were) | :there(:were))
    }
  }
}

// A reader expects a subject after "what is", "why do" or "there seem", however else the grammar
// can read them. But "who has" may well go on to an object.
fn inversion(before: Reading, sense: Sense) -> Kind? {
  :verb(form, frame) = sense else return none
  is_auxiliary = frame is :being | :modal or (form is :base and frame is :perfect | :wanting)
  if not is_auxiliary { return none }
  for way in before.ways {
    match way.parse.needs.last() {
      some(:question) if frame is not :wanting => return :question(form)
      some(:verb(_)) if form is :base and way.parse.cues.any(cue => cue.kind is :there(_)) =>
        return :there(form)
      else => {}
    }
  }

  none
}

// Whether this form of "be" would need nothing after it. "Where there is" still lacks its subject.
pub fn can_end_with(parse: Parse, form: Form) -> Bool {
  kinds = for_next_word(parse)
  (kinds.has(:locative) or (kinds.has(:ever) and form is :participle))
    and not kinds.any(kind => kind is :there(_))
}

fn for_next_word(parse: Parse) -> List<Kind> {
  parse.cues.filter(cue => cue.at == parse.needs.size - 1).map(cue => cue.kind)
}

// Whether a word in this sense agrees with all that came before it.
pub fn is_agreed(parse: Parse, sense: Sense) -> Bool {
  if parse.cues.is_empty() { return true }
  person = person_of(sense)
  for_next_word(parse).all(kind => match kind {
    :locative | :ever => true
    :question(form) | :there(form) => person.map(subject => agrees(subject, form)) else true
    :loose_or => sense is not :verb(:base | :third | :am | :are | :was | :were, _)
    :plural => person is not some(:third)
    :no_noun => person is none and sense is not :time_noun | :possessive
  })
}

// Returns none unless the word can be the head of a subject.
fn person_of(sense: Sense) -> Person? {
  match sense {
    :noun(number) => number.person()
    :pronoun(person, _) => person
    :collective => :plural
    :what => :third
    else => none
  }
}
