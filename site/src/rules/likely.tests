import ../fixtures { april, count, log, march, marked, my_spring, one_branch, season_of, visit }
import ./entries { max_buds }

fn days_of(season: Season, protocol: Protocol = Protocol {}) -> List<Date?> {
  Stage.all.map(stage => day_of(season, stage, protocol))
}

test "the line's meeting is rounded to the nearest day, and the later on a tie" {
  // From 70 flowers, the line takes 2.63, 2.5 and 2.38 days to reach 80.
  (open, day) = each((89, 23), (90, 23), (91, 22))
  season = one_branch([(march(20), 70), (march(25), open)])
  expect day_of(season, :full, Protocol {}) == march(day)
}

test "a likely day is never that of the visit which fell short, however near the line meets" {
  expect days_of(one_branch([(march(20), 4), (march(27), 90)])) == [march(21), march(26)]
  expect days_of(one_branch([(march(20), 0), (march(21), 100)])) == [march(21), march(21)]
}

test "the line aims at a whole number of flowers" {
  // 80% of 63 buds is 50.4 flowers, so full bloom needs 51.
  var season = marked([("A", 63)])
  count(edit season, march(10), 50, none)
  count(edit season, march(20), 52, none)
  expect day_of(season, :full, Protocol {}) == march(15)
}

test "first bloom needs no more flowers than full bloom does" {
  season = one_branch([(march(10), 0), (march(20), 100)])
  expect days_of(season, Protocol { first_bloom_flowers: 500 }) == [march(18), march(18)]
}

test "only the two visits that the range rests on matter" {
  // Mar 12 skipped a branch and settles nothing, and Mar 24 is after the petals fell.
  season = season_of([
    visit(8, 0, 0), visit(10, 1, 0), visit(12, 2, none), visit(20, 5, 4), visit(24, 0, 0),
  ])
  expect days_of(season) == [march(15), none]
}

test "two visits that skipped the same branch give no likely day" {
  season = season_of([visit(10, 0, none), visit(20, 60, none)])
  protocol = Protocol { first_bloom_flowers: 50 }
  expect bloom.date_stage(season, :first, protocol).width() == 10
  expect day_of(season, :first, protocol) is none
}

test "a branch that's lost on a visit's day is in the line only if that visit counted it" {
  var season = my_spring()
  count(edit season, april(4), 45, none)
  log(edit season, :storm, march(27), ["B"])
  expect days_of(season) == [march(22), none]

  count(edit season, march(27), 10, none)
  expect days_of(season) == [none, april(3)]
}

test "the order in which a visit lists its branches doesn't matter" {
  var season = my_spring()
  season.record(
    Visit { date: march(27), counts: Map.of_pairs([(2, 10), (1, 10)]) },
    replacing: march(27),
  )
  expect days_of(season) == [march(22), april(3)]
}

test "a line can span a leap year, with the most buds that a branch may have" {
  var season = marked([("A", max_buds), ("B", max_buds)], year: 2024)
  count(edit season, Date { year: 2024, month: 1, day: 1 }, 0, 0)
  count(edit season, Date { year: 2024, month: 12, day: 31 }, max_buds, max_buds)
  expect days_of(season) == [Date.of(2024, 1, 2), Date.of(2024, 10, 19)]
}

test "a season with no visits has no likely day" { expect days_of(season_of([])) == [none, none] }
