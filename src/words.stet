// What the grammar knows about a word: the parts that it can play in a sentence.

pub type Number = singular | plural | mass

// What a verb agrees with: "I", then "it", then "we", "you" and "they".
pub type Person = first | third | plural

pub type Case = subject | object | either

// The nouns that a determiner goes with.
pub type Quantity =
  | whatever  // the, my
  | one       // a, every
  | not_many  // this
  | many      // these, two
  | not_one   // more, or no determiner at all

pub type Form =
  | base        // fall
  | third       // falls, is
  | past        // fell, and any other form that agrees with every subject, such as "can"
  | participle  // fallen
  | ing         // falling
  | be
  | am
  | are
  | was
  | were

// What has to follow a verb.
pub type Frame =
  | intransitive  // I fall
  | transitive    // I keep the ice
  | giving        // I give you the ice
  | linking       // I seem cold
  | becoming      // I grow cold, where "cold" could as well go on to "roses"
  | saying        // I know you turn
  | wanting       // I want to turn
  | continuing    // I keep turning
  | letting       // I let you turn
  | being         // I am cold, a stone, turning or in the dark
  | modal         // I can turn
  | perfect       // I have turned

pub type Sense =
  | noun(Number)
  | pronoun(Person, Case)  // Names are pronouns too, as far as the grammar goes.
  | determiner(Quantity)
  | cardinal(Quantity)  // "two" in "the two moons"
  | multiple            // "hundred" in "a hundred moons"
  | possessive          // moon's
  | noun_and_verb       // "moon's" as "moon is" or "moon has"
  | focus               // "only" in "only the ice"
  | adjective
  | predicative  // an adjective that doesn't go before a noun, such as "asleep"
  | collective   // "dead" in "the dead sing"
  | degree       // "so" in "so cold"
  | verb(Form, Frame)
  | contraction(Person, Frame)  // I'm
  | there_is                    // there's
  | adverb                      // "slowly", before or after its verb
  | early_adverb                // "always", before its verb
  | ever                        // "ever" or "never", likewise
  | place_adverb                // "away", after its verb
  | time_determiner             // "every" in "every night I turn"
  | time_noun                   // "night" there
  | preposition
  | of
  | to            // before a verb
  | pairing       // "and", between two things or two qualities
  | choice        // "or", likewise
  | conjunction   // "and" or "but", between two clauses or two verbs
  | subordinator  // while
  | locative      // "where", likewise
  | relative      // "that" in "the ice that burns"
  | reporting     // "that" in "I know that you turn"
  | what
  | question         // why
  | existential      // "there" in "there is ice"
  | interjection     // oh
  | describing_noun  // "kitchen" in "the kitchen door", in a line that the poet wrote for Charon

// `spelling` is in lower case. It leaves out the apostrophe of "stars'", so `senses` are those of
// "stars".
pub data Word { spelling: Text, senses: List<Sense>, has_apostrophe: Bool = false }

pub fn Word.can_be(self, general: Sense) -> Bool {
  @senses.any(sense => sense.general() == general)
}

pub fn Word.is_plural_possessive(self) -> Bool { @has_apostrophe and @senses.has(:noun(:plural)) }

const possessive_senses: List<Sense> = [:possessive]

pub fn Word.senses_as_written(self) -> [Sense] {
  if @is_plural_possessive() { possessive_senses[..] } else { @senses[..] }
}

// A pause is a comma, a colon or a dash. A stop ends a sentence.
pub type Token = word(Word) | pause | stop

pub const name_sense = Sense.pronoun(:third, :either)

// Returns the sense whose place this one takes in a sentence.
pub fn Sense.general(self) -> Sense {
  match self {
    :multiple => :possessive  // Both free the noun from an "a" before them.
    :predicative => :adjective
    :ever => :early_adverb
    :choice => :pairing
    :locative => :subordinator
    :there_is => :contraction(:third, :being)
    else => self
  }
}

pub table agrees(person: Person, form: Form) -> Bool {
  _                 | :past         => true
  :first or :plural | :base         => true
  :third            | :third        => true
  :first            | :am           => true
  :plural           | :are or :were => true
  :first or :third  | :was          => true
  _                 | _             => false
}

pub table counts(quantity: Quantity, number: Number) -> Bool {
  :whatever             | _         => true
  :one or :not_many     | :singular => true
  :many or :not_one     | :plural   => true
  :not_many or :not_one | :mass     => true
  _                     | _         => false
}

pub fn Number.person(self) -> Person {
  if self is :plural { :plural } else { :third }
}
