// The quick question about an unknown word, and what its answer teaches.
import unicode
import ./words { Form, Sense, name_sense }

table Kind    | letter: Str | hint: Str {
  noun        | "n"         | "a moon"
  plural      | "p"         | "moons"
  stuff       | "s"         | "ice"
  name        | "m"         | "Nix"
  verb        | "v"         | "drift"
  transitive  | "t"         | "hold it"
  adjective   | "a"         | "cold"
  adverb      | "d"         | "slowly"
  preposition | "r"         | "under"
}

pub fn question(word: Str) -> List<Text> {
  choices = Kind.all.map(kind => unicode.pad_end("{kind.letter} {kind.name} ({kind.hint})", 25))
  ["What is \"{word}\" here? Enter means {guess(word).name}, and /cancel goes back."]
    + choices.chunks(3).map(row => "     {row.join("").trim_end()}")
}

// Returns the senses that an answer gives the word, or none if it isn't an answer. It may name
// several kinds, each by its letter or in full.
pub fn learn(word: Str, answer: Str) -> List<Sense>? {
  if answer.is_blank() { return guessed_senses(word) }
  var learned = List<Sense>()
  for choice in answer.lower_ascii().words() {
    kind = try Kind.all.first_where(kind => choice == kind.letter or choice == kind.name)
    for sense in senses(word, kind) { learned.push_unique(sense) }
  }

  learned
}

pub fn guessed_senses(word: Str) -> List<Sense> { senses(word, guess(word)) }
pub fn guessed_kind(word: Str) -> Str { guess(word).name }

fn guess(word: Str) -> Kind {
  if word.ends_with("ly") {
    :adverb
  } else if ["ous", "ful", "less", "ish", "ic", "ive", "able", "al"].any(
    end => word.ends_with(end)
  ) {
    :adjective
  } else if word.ends_with("ing") or word.ends_with("ed") {
    :verb
  } else if has_s_ending(word) {
    :plural
  } else {
    :noun
  }
}

fn senses(word: Str, kind: Kind) -> List<Sense> {
  match kind {
    :noun => [:noun(:singular)]
    :plural => [:noun(:plural)]
    :stuff => [:noun(:mass)]
    :name => [name_sense]
    :verb => verb_forms(word).map(form => Sense.verb(form, :intransitive))
    :transitive => verb_forms(word).map(form => Sense.verb(form, :transitive))
    :adjective => [:adjective]
    :adverb => [:adverb]
    :preposition => [:preposition]
  }
}

fn verb_forms(word: Str) -> List<Form> {
  if has_ending(word, "ing") {
    [:ing]
  } else if has_ending(word, "ed") and not word.ends_with("eed") {
    [:past, :participle]
  } else if has_s_ending(word) {
    [:third]
  } else {
    [:base]
  }
}

// "Cling" and "shed" only look as if they had an ending.
fn has_ending(word: Str, ending: Str) -> Bool {
  word.strip_suffix(ending) is some(stem) and stem.bytes.any(letter => "aeiouy".has(letter))
}

fn has_s_ending(word: Str) -> Bool {
  word.ends_with("s") and not word.ends_with("ss") and not word.ends_with("us")
}
