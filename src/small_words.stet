// The words that hold a sentence together. Those that carry its images are in lexicon.txt.
import ./numbers
import ./words { Sense, Word, name_sense }

pub const small_words: List<(Sense, Text)> = [
  (:determiner(:whatever), "the my your his her its our their no some any whose thy"),
  (:determiner(:one), "a an each every another one either neither"),
  (:determiner(:not_many), "this that much"),
  (:determiner(:many), "these those many few several both"),
  (:determiner(:many), numbers.small),
  (:cardinal(:many), numbers.small),
  (:cardinal(:one), "one"),
  (:determiner(:not_one), "all more most less enough such"),
  (:multiple, "hundred thousand million billion dozen few"),
  (:focus, "all both half only even just not almost such"),
  (:time_determiner, "every each all this that one last some"),
  (:pronoun(:first, :subject), "i"),
  (:pronoun(:third, :subject), "he she who"),
  (:pronoun(:plural, :subject), "we they"),
  (:pronoun(:plural, :either), "you these those both"),
  (:pronoun(:third, :either), "it this that nothing something everything anything mine yours ours"),
  (:pronoun(:third, :either), "nobody somebody everybody someone everyone anyone none hers theirs"),
  (:pronoun(:third, :object), "me him her myself yourself itself himself herself"),
  (:pronoun(:plural, :object), "us them ourselves themselves"),
  (name_sense, "pluto charon earth neptune saturn jupiter mars venus mercury uranus styx nix"),
  (name_sense, "hydra kerberos persephone god"),
  (:verb(:be, :being), "be"),
  (:verb(:am, :being), "am"),
  (:verb(:third, :being), "is isn't"),
  (:verb(:are, :being), "are aren't"),
  (:verb(:were, :being), "were weren't"),
  (:verb(:was, :being), "was wasn't"),
  (:verb(:participle, :being), "been"),
  (:verb(:ing, :being), "being"),
  (:verb(:past, :modal), "can cannot can't could couldn't will won't would wouldn't shall"),
  (:verb(:past, :modal), "should shouldn't may might must did didn't"),
  (:verb(:base, :modal), "do don't let's"),
  (:verb(:third, :modal), "does doesn't"),
  (:verb(:base, :perfect), "have haven't"),
  (:verb(:third, :perfect), "has hasn't"),
  (:verb(:past, :perfect), "had hadn't"),
  (:verb(:base, :transitive), "have do"),
  (:verb(:third, :transitive), "has does"),
  (:verb(:past, :transitive), "had did"),
  (:verb(:participle, :transitive), "had done born"),
  (:verb(:ing, :transitive), "having doing"),
  (:contraction(:first, :being), "i'm"),
  (:contraction(:third, :being), "it's he's she's that's"),
  (:there_is, "there's here's"),
  (:contraction(:plural, :being), "you're we're they're"),
  (:contraction(:first, :perfect), "i've i'd"),
  (:contraction(:third, :perfect), "it's he's she's he'd she'd"),
  (:contraction(:plural, :perfect), "you've we've they've you'd we'd they'd"),
  (:contraction(:first, :modal), "i'll i'd"),
  (:contraction(:third, :modal), "it'll he'll she'll he'd she'd"),
  (:contraction(:plural, :modal), "you'll we'll they'll you'd we'd they'd"),
  (:noun(:singular), "one"),
  (:predicative, "gone"),
  (:adjective, "only last far"),
  (:degree, "so too very more most less least as almost quite half"),
  (:degree, "truly wholly"),
  (:adverb, "truly wholly"),
  (:early_adverb, "not always still almost only also just even often sometimes once"),
  (:early_adverb, "too maybe perhaps already then seldom yet both"),
  (:ever, "ever never"),
  (:adverb, "again now forever tonight today tomorrow yesterday soon once twice always still"),
  (:place_adverb, "here there away home back down up out in on off over around apart together"),
  (:place_adverb, "alone near close closer far farther further behind below above inside outside"),
  (:place_adverb, "everywhere nowhere somewhere anywhere elsewhere anyway anymore instead ago by"),
  (:place_adverb, "outward inward forward backward along through enough"),
  (:preposition, "in on at to from with without for by into onto under over through across"),
  (:preposition, "between among around behind before after beyond beneath below above beside near"),
  (:preposition, "against along toward towards inside outside within upon past like unlike as"),
  (:preposition, "than about until since during despite except off down up amid underneath"),
  (:of, "of"),
  (:to, "to"),
  (:pairing, "and &"),
  (:choice, "or nor"),
  (:conjunction, "and or nor & but yet so then"),
  (:subordinator, "when while because if though although until till unless since as before"),
  (:subordinator, "after whenever whether than"),
  (:locative, "where wherever"),
  (:relative, "that which who whom"),
  (:reporting, "that how why"),
  (:what, "what whatever all"),
  (:question, "why how where when what who"),
  (:existential, "there here"),
  (:interjection, "o oh ah yes no please hello goodbye goodnight"),
]

// The pronouns above that have a noun in them, such as "something" and "nobody", end in one of
// these. Names are pronouns too, so "Persephone" counts, as does any such name that the poet
// teaches.
const noun_endings = "thing one body"

// The grammar has "every night" for a time and "something" for a pronoun, but a reader takes both
// for nouns.
pub fn is_like_noun(word: Word) -> Bool {
  word.senses.has(:time_noun)
    or (word.senses.has(:pronoun(:third, :either))
      and noun_endings.words().any(end => word.spelling.ends_with(end)))
}
