import ../fixtures { march, north, season_of, visit }
import ./entries { Event }

fn days_of(season: Season, stage: Stage, protocol: Protocol = Protocol {}) -> (Int?, Int?) {
  found = date_stage(season, stage, protocol)
  (found.last_short.map(it => Int(it.day)), found.first_reached.map(it => Int(it.day)))
}

test "a stage is reached at its threshold, and not one flower before" {
  season = season_of([visit(10, 2, 2), visit(13, 3, 2), visit(18, 50, 29), visit(22, 50, 30)])
  expect days_of(season, :first) == (10, 13)
  expect days_of(season, :full) == (18, 22)
}

test "the team's thresholds decide the dates" {
  season = season_of([visit(8, 0, 0), visit(10, 1, 0), visit(18, 40, 30), visit(22, 50, 30)])
  protocol = Protocol { first_bloom_flowers: 1, full_bloom_percent: 70 }
  expect days_of(season, :first, protocol) == (8, 10)
  expect days_of(season, :full, protocol) == (10, 18)
}

test "a skipped branch isn't taken for an empty one" {
  season = season_of([
    visit(10, 0, 0), visit(12, 4, none), visit(14, 39, none), visit(16, 40, none),
    visit(18, 55, 35),
  ])
  expect tally(season, season.visits[1]) == Tally { open: 4, skipped: 40, buds: 100 }
  expect days_of(season, :first) == (10, 14)

  // On the 14th, even 40 flowers on the north branch would have made only 79.
  expect days_of(season, :full) == (14, 18)
}

test "a lost branch leaves the sample from that day, and not before" {
  var season = season_of([visit(15, 48, 10), visit(17, 48, none), visit(18, 48, none)])
  season.set_event(1, Event { date: march(18), kind: :pruning, lost: [north] })
  expect season.visits.map(it => tally(season, it).buds) == [100, 100, 60]
  expect days_of(season, :full) == (15, 18)
}

test "a tree in full bloom has had its first, however few buds are marked" {
  expect Tally { open: 4, buds: 4 }.finding(:first, Protocol {}) == :reached
}
