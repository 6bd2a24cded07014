// English spelling rules: regular endings, and the choice between "a" and "an".
import unicode

fn is_vowel(letter: u8) -> Bool { letter is 'a' | 'e' | 'i' | 'o' | 'u' }

// Returns "carr" for "carry", but none for "stay".
fn before_consonant_y(word: Str) -> Str? {
  stem = try word.strip_suffix("y")
  if is_vowel(try stem.bytes.last()) { none } else { stem }
}

// Doubles the last letter of a word like "spin", whose only vowel comes just before it.
fn doubled(word: Str) -> Text {
  vowel = word.bytes.find_where(is_vowel) else return word
  if vowel != word.size - 2 { return word }
  last = word[vowel + 1]
  if is_vowel(last) or last is 'w' | 'x' | 'y' { word } else { "{word}{Char(last)}" }
}

pub fn with_s(word: Str) -> Text {
  if before_consonant_y(word) is some(stem) { return "{stem}ies" }
  takes_es = ["s", "x", "z", "ch", "sh", "go", "do", "echo"].any(end => word.ends_with(end))
  if takes_es { "{word}es" } else { "{word}s" }
}

pub fn with_ed(word: Str) -> Text {
  if before_consonant_y(word) is some(stem) { return "{stem}ied" }
  if word.ends_with("e") { "{word}d" } else { "{doubled(word)}ed" }
}

pub fn with_ing(word: Str) -> Text {
  if word.strip_suffix("ie") is some(stem) { return "{stem}ying" }
  if not word.ends_with("ee") and word.strip_suffix("e") is some(stem) { return "{stem}ing" }
  "{doubled(word)}ing"
}

// Adds "er", "est", "ly" or "ness" to an adjective.
fn with_ending(word: Str, ending: Str) -> Text {
  is_graded = ending.starts_with("e")
  if before_consonant_y(word) is some(stem) and (is_graded or stem.bytes.any(is_vowel)) {
    return "{stem}i{ending}"  // "drier" and "heavily", but "dryly"
  }

  if is_graded { return "{word.strip_suffix("e") else doubled(word)}{ending}" }
  if ending == "ly" and word.strip_suffix("le") is some(stem) {
    if stem.bytes.last() is some(letter) and not is_vowel(letter) { return "{stem}ly" }
  }

  "{word}{ending}"
}

// Returns the adjectives that `word` may have been made from by adding `ending`, real or not.
pub fn stems(word: Str, ending: Str) -> List<Text> {
  stem = word.strip_suffix(ending) else return []
  var found: List<Text> = [stem, "{stem}e", "{stem}le"]
  if stem.strip_suffix("i") is some(start) { found.push("{start}y") }
  if stem.size > 1 {
    shorter = stem.first_bytes(stem.size - 1)
    if doubled(shorter) == stem { found.push(shorter) }
  }

  found.filter(adjective => with_ending(adjective, ending) == word)
}

// Beginnings that don't sound as they look. The first list overrules the second.
const vowel_sounds = "hour honest hono heir unin unim unide unig uniss oner onei up x- 8"
const consonant_sounds = "uni unanim u- eu ewe one once oui"

// Whether a word in lower case follows "an" and not "a".
pub fn takes_an(word: Str) -> Bool {
  plain = unicode.nfd(word)  // This parts an accent from its letter.
  if vowel_sounds.words().any(start => plain.starts_with(start)) { return true }
  if consonant_sounds.words().any(start => plain.starts_with(start)) { return false }
  match plain.bytes {
    ['u', second, third, ..] if second != 'n' => not is_vowel(third)  // an urn, but a utopia
    ['1', '1' | '8'] | ['x'] => true
    ['1', '1' | '8', next, ..] => not next.is_digit()  // an 18,000, but a 180
    [first, ..] => is_vowel(first)
    [] => false
  }
}

test "regular endings" {
  expect ["moon", "sky", "day", "ash"].map(with_s) == ["moons", "skies", "days", "ashes"]
  expect ["turn", "carry", "fade", "hum"].map(with_ed) == ["turned", "carried", "faded", "hummed"]
  expect ["lie", "see", "fade", "spin", "glow"].map(with_ing)
    == ["lying", "seeing", "fading", "spinning", "glowing"]
}

test "stems undo an ending" {
  expect stems("heavier", "er").has("heavy")
  expect stems("thinnest", "est").has("thin")
  expect stems("gently", "ly").has("gentle")
  expect stems("moon", "ly").is_empty()
}

test "a or an goes by sound" {
  with_an = """
    orbit hour unlit uninvited unimagined unidentified unignited unissued honest honor heir usher
    urn urge uproar umbra ulterior utter udder ugly unending unused unopened unasked undone eon eye
    ember onerous oneiric onion éclair élan île x x-ray 8 80 800 8,000 11 18 11,000 18.5 8th
    """

  with_a = """
    moon universe house union unison unicorn unit useless usual usurper uranium urine utopia utensil
    utility ubiquitous ukulele unanimous uvula ufo u-turn eulogy euphoria ewe ewer one once one-way
    oneness ouija honey hollow year ñandu xylophone 1 7 12 110 180 1,100 248 2006
    """

  expect with_an.words().filter(word => not takes_an(word)) == []
  expect with_a.words().filter(takes_an) == [] and not takes_an("")
}
