import ./samples { parsed }

test "new lines leave out the old words, and each leaves the readings in a state of its own" {
  pluto = [parsed("I keep a heart")]
  before = Threads {}.after_pluto(pluto[0])
  var first_rng = random.new(1), second_rng = random.new(1)
  offered = partner.offers(before, pluto, [], edit first_rng)
  found = new_lines(before, pluto, [], [offered[0].line], edit second_rng)

  others = offered.filter(offer => offer.line.words != offered[0].line.words)
  expect found == others.group_by(offer => offer.threads).values().map(alike => alike[0])
  expect found.size < others.size
}
