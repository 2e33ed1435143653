import time
import ../fixtures { season_of, visit }

// Each stage is known to within two days, and comes `late` days after the original's.
fn spring(year: time.Year, late: Int = 0) -> Season {
  season_of(
    [
      visit(8 + late, 0, 0, year),
      visit(10 + late, 5, 5, year),
      visit(15 + late, 30, 30, year),
      visit(17 + late, 55, 35, year),
    ],
    year,
  )
}

// The original has a season for each of 2018 to 2025, and the young tree's begin in 2020.
fn judge(lateness: [Int], protocol: Protocol = Protocol {}) -> Comparison {
  original = List.filled_by(8, index => spring(2018 + index))
  compare(
    original,
    List.filled_by(lateness.size, index => spring(2020 + index, lateness[index])),
    protocol,
  )
}

test "a season is inside only if its worst case is, and outside only if its best case is" {
  expect judge([2, 3, 4, 5, -2, -5]).shared.map(it => it.standing)
    == [:inside, :unsure, :unsure, :outside, :inside, :outside]
}

test "a recommendation needs enough seasons inside the tolerance" {
  expect judge([]).verdict == :undecided
  expect judge([0, 1, 3, 3, 3]).verdict == :undecided
  expect judge([0, 1, -2]).verdict == :recommended
  expect judge([0, 1, -2], Protocol { seasons_needed: 4 }).verdict == :undecided
  expect judge([0, 1, -2], Protocol { tolerance_days: 2 }).verdict == :undecided
}

test "a tree that misses as often as it matches isn't recommended" {
  expect judge([0, 0, 0, 7, 7]).verdict == :recommended
  expect judge([0, 0, 0, 7, 7, 7]).verdict == :mismatched
}

test "a tree that matches more often than it misses is never turned down" {
  expect judge([0, 0, 7]).verdict == :undecided
  expect judge([0, 0, 0, 7, 7], Protocol { seasons_needed: 4 }).verdict == :undecided
}

test "each mix of seasons gets its verdict, and an uncertain season counts for neither side" {
  // There's a row for each number of seasons outside, and a column for each number inside.
  expected = [
    [Verdict.undecided, :undecided, :undecided, :recommended],
    [Verdict.mismatched, :mismatched, :undecided, :recommended],
    [Verdict.mismatched, :mismatched, :mismatched, :recommended],
  ]
  (inside, outside, unsure) = (each(0..=3), each(0..=2), each(0, 1))
  lateness = List.filled(inside, 0) + List.filled(outside, 7) + List.filled(unsure, 3)
  expect judge(lateness).verdict == expected[outside][inside]
}

test "only shared years are compared" {
  found = compare([spring(2022), spring(2023)], [spring(2023), spring(2024)], Protocol {})
  expect found.shared.map(it => it.year) == [2023]
}

test "both stages have to match" {
  slow = season_of([visit(8, 0, 0), visit(10, 5, 5), visit(25, 30, 30), visit(27, 55, 35)])
  expect compare_season(spring(2025), slow, Protocol {}).standing == :outside
}

test "either stage alone can put a season outside, or keep it from counting" {
  (first_late, full_late, expected) = each(
    (-7, 0, Standing.outside),
    (0, 7, Standing.outside),
    (3, 7, Standing.outside),
    (-7, 3, Standing.outside),
    (3, 0, Standing.unsure),
    (0, 3, Standing.unsure),
  )
  young = season_of([
    visit(8 + first_late, 0, 0),
    visit(10 + first_late, 5, 5),
    visit(15 + full_late, 30, 30),
    visit(17 + full_late, 55, 35),
  ])
  expect compare_season(spring(2025), young, Protocol {}).standing == expected
}

test "an open question holds back a good season, but doesn't hide a bad one" {
  (late, expected) = each((0, Standing.questioned), (7, Standing.outside))
  var fallen = spring(2025, late)
  fallen.record(visit(30, 1, 1))
  expect compare_season(spring(2025), fallen, Protocol {}).standing == expected
  expect compare_season(fallen, spring(2025), Protocol {}).standing == expected
}
