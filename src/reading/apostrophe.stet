// Chooses between the poet's "'s" as a possessive, and as "is" or "has". A way that takes it for a
// verb is dropped as soon as the possessive reaches a noun.
part of reading

// How an "'s" fares as a possessive, while other ways take it for "is" or "has".
type Possessive = waiting | reads_through | ruled_out

fn Reading.possessive_at(self, token: Token) -> Possessive {
  is_noun = token is :word(word) and word.senses.any(sense => sense is :noun(_))
  var possessive = Possessive.ruled_out
  for way in @ways {
    if way.is_contracted { continue }
    if is_noun and way.parse.needs.last() is some(:noun(_, _)) { return :reads_through }
    if way.parse.needs.any(need => need is :noun(_, _)) { possessive = :waiting }
  }

  possessive
}
