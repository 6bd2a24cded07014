// What a parse remembers of an earlier word, for as long as that bears on one of its needs.
import ./grammar { Parse }
import ./words { Form, Person, Sense, agrees }

// `at` is the need's position in the parse. Whatever takes the need's place is cued in its turn.
pub data Cue { kind: Kind, at: Int }

pub type Kind =
  | locative        // The clause began with "where", so a form of "be" can finish it.
  | ever            // It has "ever" or "never", so "been" can.
  // The rest limit only what Charon may say. English lets the poet write "there's two moons".
  | question(Form)  // The subject of this verb is still to come, as in "why does the".
  | there(Form)     // So it is in "there is", where more verbs may come first.
  | loose_or        // The verb that's needed may not agree with the noun after "or".
  | plural          // The noun follows "a hundred" or the like.
  | no_noun         // It follows "asleep" or the like, as in "the half asleep child".

// Returns the cue that a word in this sense leaves, whichever need it has met.
pub fn left_by(sense: Sense, after: Parse) -> Kind? {
  match sense {
    :locative => :locative
    :ever => :ever
    :there_is => :there(:third)
    :multiple => :plural
    :predicative if after.needs.last() is some(:noun(_, _) | :time) => :no_noun
    else => none
  }
}

// Returns the cues that are left once a word has taken a sentence from `before` to `after`.
pub fn carried(before: Parse, sense: Sense, after: Parse) -> List<Cue> {
  before.cues.filter_map(cue => cue.carried(before, sense, after))
}

fn Cue.carried(self, before: Parse, sense: Sense, after: Parse) -> Cue? {
  // In "is there no moon", "there" stands in for the subject.
  if @kind is :question(form) and sense is :existential and not after.is_finished() {
    return Cue { kind: :there(form), at: after.needs.size - 1 }
  }

  need = try after.needs.get(@at)
  is_verb_met = @at == before.needs.size - 1
    and before.needs[@at] is :verb(_)
    and sense is :verb(form, _)
    and form is not :ing | :participle

  lacks_subject = need is :noun(_, _)
    or (sense.general() is :focus | :adverb | :early_adverb and after.last is :nothing)

  match (@kind, sense) {
    (:locative | :ever, _) => self
    (:there(_), :verb(form, _)) if is_verb_met => Cue { kind: :there(form), at: @at }
    (:there(_), :verb(_, _) | :to) => self
    (:question(_) | :there(_), _) => if lacks_subject { self } else { none }
    (:loose_or, _) => if is_verb_met { none } else { self }
    (:plural | :no_noun, :noun(_) | :possessive) => none  // as in "a hundred year sleep"
    (:plural | :no_noun, _) => if need is :noun(_, _) | :time { self } else { none }
  }
}

// Whether this form of "be" would need nothing after it. "Where there is" still lacks its subject.
pub fn can_end_with(parse: Parse, form: Form) -> Bool {
  kinds = for_next_word(parse)
  (kinds.has(:locative) or (kinds.has(:ever) and form is :participle))
    and not kinds.any(kind => kind is :there(_))
}

fn for_next_word(parse: Parse) -> List<Kind> {
  parse.cues.filter(cue => cue.at == parse.needs.size - 1).map(cue => cue.kind)
}

// Whether a word in this sense agrees with all that came before it.
pub fn is_agreed(parse: Parse, sense: Sense) -> Bool {
  if parse.cues.is_empty() { return true }
  person = person_of(sense)
  for_next_word(parse).all(kind => match kind {
    :locative | :ever => true
    :question(form) | :there(form) => person.map(subject => agrees(subject, form)) else true
    :loose_or => sense is not :verb(:base | :third | :am | :are | :was | :were, _)
    :plural => person is not some(:third)
    :no_noun => person is none and sense is not :time_noun | :possessive
  })
}

// Returns none unless the word can be the head of a subject.
fn person_of(sense: Sense) -> Person? {
  match sense {
    :noun(number) => number.person()
    :pronoun(person, _) => person
    :collective => :plural
    :what => :third
    else => none
  }
}
