// One voice's half of a row.
import unicode
import ./lexicon { Lexicon }
import ./spelling { takes_an }
import ./words { Sense, Token, Word }

// `words` is what's printed, with its capitals and punctuation. `tokens` is what the grammar reads.
pub data Line { words: List<Text>, tokens: List<Token> }

pub const silence = Line { words: [], tokens: [] }

pub fn Line.parse(text: Str, known: Lexicon) -> Line {
  claim result.words == unicode.words(text)

  var parsed = copy silence
  for typed in unicode.words(text) { parsed.words.push(typed) }
  parsed.tokens = tokens_in(parsed.text(), known)
  parsed
}

pub fn Line.text(self) -> Text { @words.join(" ") }
pub fn Line.is_silent(self) -> Bool { @words.is_empty() }

// Whether a reader of the printed words would find the same tokens that the grammar is given. A
// built-in word may have been narrowed to some of its senses, but can't have gained one.
pub fn Line.reads_as_printed(self) -> Bool {
  printed = Line.parse(@text(), Lexicon.new())
  printed.words == @words
    and printed.tokens.size == @tokens.size
    and every at, token in @tokens { can_read_as(printed.tokens[at], token) }
}

fn can_read_as(printed: Token, token: Token) -> Bool {
  (:word(seen), :word(meant)) = (printed, token) else return printed == token
  seen.spelling == meant.spelling
    and seen.has_apostrophe == meant.has_apostrophe
    and (meant.senses.all(sense => can_mean(seen, sense)) or not lexicon.is_built_in(seen.spelling))
}

fn can_mean(word: Word, sense: Sense) -> Bool {
  if sense is :describing_noun { can_describe(word) } else { word.senses.has(sense) }
}

fn can_describe(word: Word) -> Bool { word.senses.any(sense => sense is :noun(:singular | :mass)) }

// Lets each noun describe one that comes straight after it. The poet can always do that, by
// license, and Charon never does, so this is for a line that the poet wrote for him.
pub fn Line.with_describing_nouns(take self) -> Line {
  for at in 1..@tokens.size {
    is_noun =
      @tokens[at] is :word(next) and next.senses.any(sense => sense is :noun(_) | :possessive)
    if is_noun and edit @tokens[at - 1] is :word(word) and can_describe(word) {
      word.senses.push(:describing_noun)
    }
  }

  self
}

// Drops what the poet has taught about built-in words, since Charon can't use those senses.
pub fn Line.with_built_in_senses(take self) -> Line {
  for edit token in @tokens {
    if edit token is :word(word) and lexicon.is_built_in(word.spelling) {
      word.senses = Lexicon.new().senses(word.spelling)
    }
  }

  self
}

pub fn Line.ends_sentence(self) -> Bool {
  @tokens.last() is some(:stop) and not @text().ends_with(";")
}

// Leaves a word such as "ılık" alone, since its capital would be read as another letter.
pub fn Line.capitalized(take self) -> Line {
  if edit @words.first() is some(first) and first.char_list().first() is some(initial) {
    capital = unicode.title_char(initial)
    if unicode.lower_char(capital) == initial { first = "{capital}{first[initial.utf8_size()..]}" }
  }

  self
}

pub fn Line.spellings(self) -> List<Text> {
  @tokens.filter_map(token => if token is :word(word) { some(word.spelling) } else { none })
}

// Joins two of Charon's phrases. Punctuation closes up to the word before, and "a" becomes "an"
// where it has to.
pub fn Line.then(take self, next: Line) -> Line {
  seam = @words.size
  @words += next.words
  if seam > 0 {
    match next.tokens.first() {
      some(:pause | :stop) => {
        mark = @words.remove(seam)
        @words[seam - 1] += mark
      }
      some(:word(word)) if @words[seam - 1] == "a" and takes_an(word.spelling) => {
        @words[seam - 1] = "an"
        @tokens[@tokens.size - 1] = :word(Word { spelling: "an", senses: [:determiner(:one)] })
      }
      else => {}
    }
  }

  @tokens += next.tokens
  self
}

// What's typed between two spaces may hold several tokens, as `ice—and` does.
fn tokens_in(text: Str, known: Lexicon) -> List<Token> {
  chars = unicode.nfc(unicode.lower(text)).replace("...", "…").char_list()
  var tokens = List<Token>(), letters = "", is_quoting = false
  for at, char in chars {
    if is_in_word(chars, at) {
      letters.push_char(if char == '’' { '\'' } else { char })
      if not is_in_word(chars, at + 1) {
        tokens.push(:word(Word { spelling: letters, senses: known.senses(letters) }))
        letters.clear()
      }
    } else if char is '.' | '!' | '?' | ';' {
      tokens.push(:stop)
    } else if char is ',' | ':' | '-' | '–' | '—' | '…' | '(' | ')' {
      tokens.push(:pause)
    } else if opens_quote(chars, at) {
      is_quoting = true
    } else if is_apostrophe(chars, at) {
      if is_quoting and not is_inside_quote(chars, at) {
        is_quoting = false
      } else if chars.get(at - 1) == 's' and edit tokens.last() is some(:word(word)) {
        word.has_apostrophe = true
      }
    }
  }

  tokens
}

// Whether this is an apostrophe that's not part of a word, as the one in "don't" is.
fn is_apostrophe(chars: [Char], at: Int) -> Bool {
  chars[at] is '\'' | '’' and not is_in_word(chars, at)
}

// The apostrophe before one of these stands for missing letters.
const elisions = "tis twas twere twill til em neath tween twixt gainst bout"

fn opens_quote(chars: [Char], at: Int) -> Bool {
  if chars[at] == '‘' { return true }
  if chars[at] != '\'' or is_in_word(chars, at - 1) or chars.get(at + 1) is none | some(' ') {
    return false
  }

  is_leading = chars.get(at - 1) is none | some(' ') or is_in_word(chars, at + 1)
  is_leading and not elisions.words().has(word_at(chars, at + 1))
}

// Whether a quotation goes on past this apostrophe, as it does in 'the stars' light falls'.
fn is_inside_quote(chars: [Char], at: Int) -> Bool {
  if chars[at - 1] != 's' or chars.get(at + 1) != ' ' { return false }

  // What the poet has taught is left out of it, so that a line always divides in the same way.
  senses = Lexicon.new().senses(word_at(chars, at + 2))
  if not senses.is_empty() and not senses.any(sense => sense is :noun(_) | :adjective) {
    return false
  }

  for next in at + 1..chars.size {
    if opens_quote(chars, next) { return false }
    if is_apostrophe(chars, next) { return true }
  }

  false
}

fn word_at(chars: [Char], start: Int) -> Text {
  var letters = ""
  for at in start..chars.size {
    if not is_in_word(chars, at) { break }
    letters.push_char(chars[at])
  }

  letters
}

fn is_in_word(chars: [Char], at: Int) -> Bool {
  char = chars.get(at) else return false
  if is_word_char(char) { return true }
  before = chars.get(at - 1) else return false
  after = chars.get(at + 1) else return false
  match char {
    '\'' | '’' | '-' => is_word_char(before) and is_word_char(after)
    ',' | '.' => before.is_digit() and after.is_digit()
    else => false
  }
}

fn is_word_char(char: Char) -> Bool {
  if char == ' ' { return false }
  char == '&' or not (unicode.is_punctuation_or_symbol(char) or unicode.is_default_ignorable(char))
}
