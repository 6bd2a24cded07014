// The grammar, as the moves that one word can make in an unfinished sentence.
//
// A sentence in progress is a stack of what it still needs. A word either meets the need on top,
// or adds something optional to the phrase that has just ended.
import ./cues { Cue }
import ./words { Form, Frame, Number, Person, Quantity, Sense, agrees, counts }

// How hard a reader has to work to follow a move. Charon prefers the easier ones.
const plain = 0
const marked = 1
const rare = 2
const stretched = 3
pub const license = 5  // Only the poet may make these moves.

const max_needs = 4

pub type Role =
  | subject
  | joint_subject           // after "and"
  | other_subject(Person?)  // after "or", with the person of any subject that the "or" is inside
  | inverted_subject        // after its verb
  | object

pub type Need =
  | clause                // a main clause
  | thing(Role)           // a noun phrase
  | noun(Role, Quantity)  // the rest of one
  | verb(Person)
  | bare_verb
  | participle
  | gerund
  | complement  // what follows "is"
  | quality
  | infinitive
  | report    // what follows "I know"
  | question  // what follows "why"
  | time
  | pause  // An image with no verb can stand alone, but only if it's set apart.
  | gap    // "the name you" needs a verb or a preposition that has "the name" as its object.

// The phrase that has just ended, if one has.
pub type Last = stop | nothing | noun(Person) | pronoun(Person) | predicate | adjective

// One way to understand a sentence so far. The most urgent need is the last.
// `verb` is the need that a second verb would meet, as "wait" does in "I turn and wait".
// `is_opening` is set until the sentence's main clause begins, as it is after "when I turn".
pub data Parse {
  needs: List<Need>,
  last: Last,
  verb: Need? = none,
  is_opening: Bool = false,
  cues: List<Cue> = [],
}

// `is_contracted` is set if the move takes an "'s" for "is" or "has".
pub data Move { parse: Parse, strain: Int, is_contracted: Bool = false }

pub const start = Parse { needs: [], last: :stop }

// What a word does: the needs that it adds, and the phrase that it ends.
data Effect { needs: List<Need>, last: Last, strain: Int, verb: Need? = none }

fn opens(take needs: List<Need>, strain: Int = plain) -> List<Effect> {
  [Effect { needs, last: :nothing, strain }]
}

fn ends(last: Last, strain: Int = plain) -> List<Effect> { [Effect { needs: [], last, strain }] }

fn strained(take effects: List<Effect>, strain: Int) -> List<Effect> {
  for edit effect in effects { effect.strain += strain }
  effects
}

fn followed_by(take effects: List<Effect>, need: Need) -> List<Effect> {
  for edit effect in effects { effect.needs.insert(0, need) }
  effects
}

pub fn Parse.is_finished(self) -> Bool { @needs.is_empty() }

// Whether the two parses are the same, apart from `is_opening`.
pub fn Parse.is_like(self, other: Parse) -> Bool {
  @needs == other.needs and @last == other.last and @verb == other.verb and @cues == other.cues
}

// Whether a comma would be natural here.
pub fn Parse.can_pause(self) -> Bool {
  @last != :nothing and @needs.last() is none | some(:clause | :pause)
}

pub fn Parse.lacks_clause(self) -> Bool { @needs.first() is some(:clause) }

// Whether a phrase or a clause has just ended, with the clause that it leans on still to come.
pub fn Parse.awaits_clause(self) -> Bool { @last != :nothing and @needs.last() is some(:clause) }

// Returns only the moves in which the word meets no need.
pub fn Parse.after_addition(self, sense: Sense) -> List<Move> {
  @additions(sense.general()).filter_map(effect => @apply_word(sense, effect, @needs))
}

pub fn Parse.after_word(self, sense: Sense) -> List<Move> {
  claim every move in @after_addition(sense) { result.has(move) }

  var moves = @after_addition(sense)
  if @needs.last() is some(need) {
    rest = @needs[..@needs.size - 1]

    // In "you and I turn", the second subject changes the verb that's needed.
    effects = match (need, @last, sense) {
      (:verb(_), :noun(_) | :pronoun(_), :pairing) => opens([:thing(:joint_subject)])
      (:verb(person), :noun(last) | :pronoun(last), :choice) => after_or(person, last)
      (:report, _, :locative) => meet(need, :reporting)
      (_, _, :verb(form, :being)) if cues.can_end_with(self, form) =>
        with_bare_be(meet(need, sense))
      else => meet(need, sense.general())
    }

    for effect in effects {
      if @apply_word(sense, effect, rest) is some(move) { moves.push(move) }
    }
  }

  moves
}

fn with_bare_be(effects: [Effect]) -> List<Effect> {
  described = effects.filter(effect => effect.needs == [:complement])
  effects + described.map(effect => Effect { ..effect, needs: [], last: :predicate })
}

// The verb agrees with the nearer noun, unless "or" is inside the subject, as it is in "the moons
// of ice or stone". That's only a guess, so the poet's verb may go either way, or be plural.
fn after_or(subject: Person, last: Person) -> List<Effect> {
  nearer = opens([:thing(:other_subject(none))])
  both = opens([:thing(:joint_subject)])
  if subject == last { return nearer + both }
  opens([:thing(:other_subject(subject))]) + nearer + both
}

// Reads "moon's" as the end of a subject, and then "is" or "has". Like a possessive, it needn't
// have a determiner, as in "mother's gone".
pub fn Parse.after_noun_and_verb(self) -> List<Move> {
  var moves = List<Move>()
  for subject in @after_word(:noun(:singular)) + @after_word(:noun(:mass)) {
    if subject.parse.needs.last() is not some(:verb(_)) { continue }
    for frame in [Frame.being, :perfect] {
      // Unlike "is", it can't finish "where the moon's".
      moves += subject.parse.after_word(:verb(:third, frame))
        .filter(verb => verb.parse.last is :nothing or subject.parse.needs.has(:gap))
        .map(verb => Move { ..verb, strain: subject.strain + verb.strain, is_contracted: true })
    }
  }

  moves
}

// A comma, or the end of a row, allows more than could have come without it.
pub fn Parse.after_pause(self) -> List<Move> {
  // It never stands in for a missing noun, verb or clause.
  claim every move in result {
    every need in @needs { need is :pause | :gap or move.parse.needs.has(need) }
  }

  var moves: List<Move> = [Move { parse: self, strain: plain }]
  if @is_finished() { moves.push(Move { parse: start, strain: marked }) }
  if @needs == [:pause] { moves.push(Move { parse: start, strain: plain }) }
  var series = List<Effect>()
  if @last is :noun(_) { series += opens([:thing(:object)], rare) }
  if @is_finished() and @verb is some(verb) { series += opens([verb], rare) }
  moves + series.filter_map(effect => @apply(effect, @needs))
}

pub fn Parse.after_stop(self) -> List<Move> {
  if @is_finished() { return [Move { parse: start, strain: plain }] }
  @after_pause().filter(move => move.parse == start)
}

fn Parse.apply_word(self, sense: Sense, effect: Effect, kept: [Need]) -> Move? {
  var move = try @apply(effect, kept)
  cues.update(self, sense, edit move.parse)
  move
}

pub fn Parse.has_cue(self, kind: cues.Kind) -> Bool { @cues.any(cue => cue.kind == kind) }

fn Parse.apply(self, effect: Effect, kept: [Need]) -> Move? {
  is_in_gap = kept.last() is some(:gap)
  verb = if is_in_gap { none } else { effect.verb else @verb }
  var parse = if is_in_gap and effect.needs.first() is some(:thing(:object)) {
    needs = kept[..kept.size - 1] + effect.needs[1..]
    Parse { needs, last: if effect.needs.size == 1 { :predicate } else { :nothing }, verb }
  } else {
    Parse { needs: kept + effect.needs, last: effect.last, verb }
  }

  parse.cues = @cues
  parse.is_opening = (@is_opening or @last is :stop) and parse.lacks_clause()
  if parse.needs.size <= max_needs { Move { parse, strain: effect.strain } } else { none }
}

// Returns the ways in which a word meets a need, or begins to.
fn meet(need: Need, sense: Sense) -> List<Effect> {
  match (need, sense) {
    (:clause, _) => begin_clause(sense)
    (:thing(role), _) => begin_thing(role, sense)
    (:noun(role, quantity), _) => continue_thing(role, quantity, sense)
    (:verb(person), :verb(form, frame)) if agrees(person, form) => main_verb(need, frame)
    (:bare_verb, :verb(:base | :be, frame)) if frame != :modal => main_verb(need, frame)
    (:participle, :verb(:participle, frame)) | (:gerund, :verb(:ing, frame)) => after_verb(frame)
    (:verb(_) | :bare_verb | :participle, :adverb | :early_adverb) => opens([need])
    (:complement, _) => begin_complement(sense)
    (:quality, :adjective) => ends(:adjective)
    (:quality, :degree) | (:time, :adjective) => opens([need])
    (:infinitive, :to) => opens([:bare_verb])
    (:report, :reporting) => opens([:thing(:subject)])
    (:report, _) => strained(begin_thing(:subject, sense), marked)
    (:question, _) => begin_question(sense)
    (:time, :describing_noun) => opens([need], marked)
    (:time, :time_noun) => ends(:predicate)
    else => []
  }
}

fn begin_clause(sense: Sense) -> List<Effect> {
  others = match sense {
    :verb(:base, :modal) => opens([:bare_verb], marked)  // do not go
    :verb(:base | :be, frame) => strained(main_verb(:bare_verb, frame), marked)
    :subordinator => opens([:clause, :thing(:subject)])
    :early_adverb | :interjection => opens([:clause], marked)
    :question => opens([:question]) + opens([:clause], license)
    else => []
  }

  begin_thing(:subject, sense)
    + strained(followed_by(begin_thing(:object, sense), :pause), stretched)
    + followed_by(begin_modifier(sense), :clause)
    + begin_question(sense)
    + others
}

// The verb comes before its subject. Only the poet asks questions.
fn begin_question(sense: Sense) -> List<Effect> {
  :verb(form, frame) = sense else return []
  if form is :be | :ing | :participle { return [] }
  subject = Need.thing(:inverted_subject)
  effects = match frame {
    :being => opens([:complement, subject]) + opens([subject])
    :modal => opens([:bare_verb, subject])
    :perfect => opens([:participle, subject])
    else => List<Effect>()
  }

  strained(effects, license)
}

fn begin_thing(role: Role, sense: Sense) -> List<Effect> {
  match (role, sense) {
    (_, :determiner(quantity)) => opens([:noun(role, quantity)])
    (_, :focus) => opens([:thing(role)])
    (:object, :pronoun(_, :subject)) => []
    (:subject | :joint_subject | :other_subject(_), :pronoun(_, :object)) => []
    (_, :pronoun(person, _)) => end_thing(role, person, :pronoun(person))
    (_, :what) => {
      after = after_thing(role, :third)
      opens(after + [:gap, :thing(:subject)]) + opens(after + [:verb(:third)])
    }
    (:subject, :contraction(person, frame)) => main_verb(:verb(person), frame)
    // "From above", or "I gave up my name".
    (:object, :place_adverb) => ends(:predicate, license) + opens([:thing(:object)], license)
    (:subject, :existential) => opens([:verb(:third)], rare) + opens([:verb(:plural)], rare)
    (:inverted_subject, :existential) => ends(:nothing)
    (:other_subject(some(person)), _) =>
      followed_by(continue_thing(:object, :not_one, sense), :verb(person))
    else => continue_thing(role, :not_one, sense)
  }
}

fn continue_thing(role: Role, quantity: Quantity, sense: Sense) -> List<Effect> {
  match sense {
    :noun(number) => {
      ended = end_thing(role, number.person(), :noun(number.person()))
      compound = if number is :plural { [] } else { opens([:noun(role, quantity)], license) }
      strained(ended, if counts(quantity, number) { plain } else { license }) + compound
    }
    :adjective => [Effect { needs: [:noun(role, quantity)], last: :adjective, strain: plain }]
    :collective if quantity is :whatever => end_thing(role, :plural, :noun(:plural))
    :degree => opens([:noun(role, quantity), :quality], rare)
    :describing_noun | :verb(:ing, :intransitive) | :verb(:participle, :transitive) =>
      opens([:noun(role, quantity)], marked)
    // the reach
    :verb(:base, _) => strained(end_thing(role, :third, :noun(:third)), license)
    :cardinal(:many) if quantity is :whatever | :many => opens([:noun(role, :many)])
    // "No one" and "the bright one" are more often whole.
    :cardinal(:one) if quantity is :whatever => opens([:noun(role, :one)], marked)
    :possessive => opens([:noun(role, :whatever)])
    else => []
  }
}

fn end_thing(role: Role, person: Person, last: Last) -> List<Effect> {
  [Effect { needs: after_thing(role, person), last, strain: plain }]
}

fn after_thing(role: Role, person: Person) -> List<Need> {
  match role {
    :subject | :other_subject(_) => [:verb(person)]
    :joint_subject => [:verb(:plural)]
    :inverted_subject | :object => []
  }
}

fn main_verb(need: Need, frame: Frame) -> List<Effect> {
  after_verb(frame).map(effect => Effect { ..effect, verb: need })
}

fn after_verb(frame: Frame) -> List<Effect> {
  match frame {
    :intransitive => ends(:predicate)
    :transitive => opens([:thing(:object)])
    :giving => opens([:thing(:object), :thing(:object)], marked)
    :linking => opens([:quality], marked)
    :becoming => opens([:quality])
    :saying => opens([:report])
    :wanting => opens([:infinitive])
    :continuing => opens([:gerund], marked)
    :letting => opens([:bare_verb, :thing(:object)], marked)
    :being => opens([:complement]) + opens([:thing(:object)], marked)  // The second fills a gap.
    :modal => opens([:bare_verb])
    :perfect => opens([:participle])
  }
}

fn begin_complement(sense: Sense) -> List<Effect> {
  described = match sense {
    :adjective | :degree => meet(:quality, sense)
    :adverb | :early_adverb => opens([:complement])
    :place_adverb => ends(:predicate)
    :preposition => opens([:thing(:object)])
    :verb(form, frame) => begin_participle(form, frame)
    else => []
  }

  described + begin_thing(:object, sense)
}

// "Keeping the ice", or "kept in the dark".
fn begin_participle(form: Form, frame: Frame) -> List<Effect> {
  match (form, frame) {
    (:ing, _) => after_verb(frame)
    (:participle, :transitive) => ends(:predicate)
    (:participle, :giving) => opens([:thing(:object)], marked)
    else => []
  }
}

// Begins a phrase that says where, when or how, which may come before a clause or after it.
fn begin_modifier(sense: Sense) -> List<Effect> {
  match sense {
    :preposition => opens([:thing(:object)])
    :adverb => ends(:predicate)
    :place_adverb => ends(:predicate, marked)
    :time_determiner => opens([:time])
    :to => opens([:bare_verb], marked)
    :verb(form, frame) => strained(begin_participle(form, frame), marked)
    :adjective | :degree => strained(meet(:quality, sense), rare)
    else => []
  }
}

// Returns the ways in which a word adds something optional to the phrase that has just ended.
fn Parse.additions(self, sense: Sense) -> List<Effect> {
  match (@last, @needs.last()) {
    (:nothing, _) => []
    (:stop, _) => if sense is :conjunction { opens([:clause], marked) } else { begin_clause(sense) }
    (_, none | some(:clause | :pause)) => @add_to_clause(sense) + add_to_phrase(@last, sense)
    (_, some(:verb(_))) => @add_to_subject(sense)
    (_, some(:gap)) => if sense is :preposition | :of { opens([:thing(:object)], rare) } else { [] }
    (:adjective, some(:noun(_, _))) => if sense is :pairing { opens([:quality]) } else { [] }
    else => strained(add_to_phrase(@last, sense), license)
  }
}

fn Parse.add_to_clause(self, sense: Sense) -> List<Effect> {
  match sense {
    :conjunction => {
      var joined = if @is_finished() { opens([:clause]) } else { List<Effect>() }
      if @verb is some(verb) { joined += opens([verb]) + opens([:thing(:subject)]) }
      joined
    }
    :subordinator => opens([:thing(:subject)])
    :early_adverb => ends(:predicate, license)
    else => begin_modifier(sense)
  }
}

fn Parse.add_to_subject(self, sense: Sense) -> List<Effect> {
  if sense is :pairing and @last is :noun(_) | :pronoun(_) { return [] }  // See `after_word`.
  aside = strained(begin_modifier(sense), if @last is :pronoun(_) { rare } else { plain })
  aside + add_to_phrase(@last, sense)
}

fn add_to_phrase(last: Last, sense: Sense) -> List<Effect> {
  match (last, sense) {
    (:noun(_) | :adjective, :of) => opens([:thing(:object)])
    (_, :of) | (:pronoun(_), :conjunction) => opens([:thing(:object)], license)  // nothing but ice
    (:noun(_) | :pronoun(_), :pairing) => opens([:thing(:object)])
    (:adjective, :pairing) => opens([:quality])
    (:noun(person), :relative) => relative_clause(person)
    (:pronoun(person), :relative) => strained(relative_clause(person), license)
    (:noun(_), :pronoun(_, _) | :contraction(_, _)) =>
      strained(followed_by(begin_thing(:subject, sense), :gap), marked)
    (:noun(_), :determiner(_)) | (:pronoun(_), :pronoun(_, _)) =>
      strained(followed_by(begin_thing(:subject, sense), :gap), license)
    else => []
  }
}

fn relative_clause(person: Person) -> List<Effect> {
  opens([:verb(person)]) + opens([:gap, :thing(:subject)])
}
