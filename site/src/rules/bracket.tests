import ../fixtures { march, season_of, visit }
import ./bloom { Finding }
import ./protocol { Protocol }

// First bloom's range, from visits that found this on these days in March.
fn bracket_of(findings: [(Int, Finding)]) -> Bracket {
  visits = findings.map(((day, finding)) => match finding {
    :short => visit(day, 0, 0)
    :unclear => visit(day, 0, none)
    :reached => visit(day, 5, 0)
  })

  bloom.date_stage(season_of(visits), :first, Protocol {})
}

test "a stage comes after the last short visit, and no later than the first that reached it" {
  found = bracket_of([(27, :reached), (20, :short), (24, :reached), (15, :short)])
  expect found == :between(march(20), march(24))
  expect found.earliest() == march(21) and found.width() == 4
  expect [20, 21, 24, 25].map(day => found.allows(march(day))) == [false, true, true, false]
}

test "visits on two days running give the very day" {
  expect bracket_of([(20, :short), (21, :reached)]).width() == 1
}

test "an unclear visit narrows nothing" {
  expect bracket_of([(20, :short), (22, :unclear), (24, :reached)]).width() == 4
}

test "a short visit after the flowers have fallen doesn't move the date" {
  found = bracket_of([(20, :short), (24, :reached), (28, :short), (30, :reached)])
  expect found == :between(march(20), march(24))
}

test "an end that no visit supports stays open" {
  expect bracket_of([]) == :unknown
  expect bracket_of([(20, :short), (22, :short)]) == :not_seen(march(22))
  expect bracket_of([(20, :reached)]) == :reached_by(march(20))
  expect bracket_of([(20, :reached)]).width() is none
}
