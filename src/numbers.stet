// The numbers in words from "two" to "ninety-nine", which are of two kinds.
//
// The small ones are built in, and only ever count a noun. The rest are derived, as "colder" is,
// and can also stand alone as a name does. So "I am sixty" could end, but "I am fifty" needs a
// noun. "One", "hundred" and the like have senses of their own, in small_words.stet.
import ./words { Sense, name_sense }

const two_to_nine = "two three four five six seven eight nine"
const small_tens = "twenty thirty forty fifty"
pub const small = "{two_to_nine} ten eleven twelve {small_tens}"

const teens = "thirteen fourteen fifteen sixteen seventeen eighteen nineteen"
const large_tens = "sixty seventy eighty ninety"
const tens = "{small_tens} {large_tens}"
const units = "one {two_to_nine}"

pub const derived_senses: List<Sense> = [:determiner(:many), :cardinal(:many), name_sense]

pub fn is_derived(word: Str) -> Bool {
  match word.cut('-') {
    (ten, some(unit)) => tens.words().has(ten) and units.words().has(unit)
    (_, none) => teens.words().has(word) or large_tens.words().has(word)
  }
}
