import ../fixtures { march }

fn bracket_of(findings: [(Int, Finding)]) -> Bracket {
  Bracket.between(findings.map(((day, finding)) => Sighting { date: march(day), finding }))
}

test "a stage comes after the last short visit, and no later than the first that reached it" {
  found = bracket_of([(27, :reached), (20, :short), (24, :reached), (15, :short)])
  expect found == Bracket { last_short: march(20), first_reached: march(24) }
  expect found.earliest() == march(21) and found.width() == 4
  expect [20, 21, 24, 25].map(day => found.allows(march(day))) == [false, true, true, false]
}

test "visits on two days running give the very day" {
  expect bracket_of([(20, :short), (21, :reached)]).width() == 1
}

test "an unclear visit narrows nothing" {
  expect bracket_of([(20, :short), (22, :unclear), (24, :reached)]).width() == 4
}

test "a short visit after the flowers have fallen doesn't move the date" {
  found = bracket_of([(20, :short), (24, :reached), (28, :short), (30, :reached)])
  expect found == Bracket { last_short: march(20), first_reached: march(24) }
}

test "an end that no visit supports stays open" {
  expect bracket_of([]) == Bracket {}
  expect bracket_of([(20, :short), (22, :short)]) == Bracket { last_short: march(22) }
  expect bracket_of([(20, :reached)]) == Bracket { first_reached: march(20) }
  expect bracket_of([(20, :reached)]).width() is none
}
