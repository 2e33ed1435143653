import ../fixtures { march, north, one_branch, season_of, visit }
import ./entries { Event, Flowers }

fn days_of(season: Season, stage: Stage, protocol: Protocol = Protocol {}) -> (Int?, Int?) {
  found = date_stage(season, stage, protocol)
  (found.last_short().map(it => Int(it.day)), found.first_reached().map(it => Int(it.day)))
}

test "a stage is reached at its threshold, and not one flower before" {
  season = season_of([visit(10, 2, 2), visit(13, 3, 2), visit(18, 50, 29), visit(22, 50, 30)])
  expect days_of(season, :first) == (10, 13)
  expect days_of(season, :full) == (18, 22)
}

test "the team's thresholds decide the dates" {
  season = season_of([visit(8, 0, 0), visit(10, 1, 0), visit(18, 40, 30), visit(22, 50, 30)])
  protocol = Protocol { first_bloom_flowers: 1, full_bloom_percent: 70 }
  expect days_of(season, :first, protocol) == (8, 10)
  expect days_of(season, :full, protocol) == (10, 18)
}

test "a skipped branch isn't taken for an empty one" {
  season = season_of([
    visit(10, 0, 0), visit(12, 4, none), visit(14, 39, none), visit(16, 40, none),
    visit(18, 55, 35),
  ])
  expect tally(season, season.visits[1]) == Tally { open: 4, skipped: 40, buds: 100 }
  expect days_of(season, :first) == (10, 14)

  // On the 14th, even 40 flowers on the north branch would have made only 79.
  expect days_of(season, :full) == (14, 18)
}

test "a lost branch leaves the sample from that day, and not before" {
  var season = season_of([visit(15, 48, 10), visit(17, 48, none), visit(18, 48, none)])
  season.set_event(1, Event { date: march(18), kind: :pruning, lost: [north] })
  expect season.visits.map(it => tally(season, it).buds) == [100, 100, 60]
  expect days_of(season, :full) == (15, 18)
}

test "a branch that's counted on the day it's lost is still in that day's sample" {
  var season = season_of([visit(18, 48, 10), visit(19, 48, none)])
  season.set_event(1, Event { date: march(18), kind: :storm, lost: [north] })
  expect season.visits.map(it => tally(season, it))
    == [Tally { open: 58, buds: 100 }, Tally { open: 48, buds: 60 }]
}

test "a share that isn't a whole number of flowers is rounded up" {
  // 80% of 63 buds is 50.4 flowers.
  expect Tally { open: 50, buds: 63 }.finding(:full, Protocol {}) == :short
  expect Tally { open: 51, buds: 63 }.finding(:full, Protocol {}) == :reached
}

test "a tree in full bloom has had its first, however few buds are marked" {
  expect Tally { open: 4, buds: 4 }.finding(:first, Protocol {}) == :reached
}

test "the highest visit goes by flowers counted, and not by their share" {
  var season =
    season_of([visit(10, 0, 0), visit(14, 30, 30), visit(17, 45, none), visit(20, 44, none)])
  season.set_event(1, Event { date: march(15), kind: :storm, lost: [north] })
  expect date_stage(season, :full, Protocol {}) == :missed(march(10), march(14))
}

test "one branch's fall is a sign of a missed peak only if it's after the highest visit" {
  var season = season_of([visit(10, 10, 10), visit(14, 50, 9)])
  expect date_stage(season, :full, Protocol {}) == :not_seen(march(14))

  // The total holds, but the north branch falls again.
  season.record(visit(18, 51, 8))
  expect date_stage(season, :full, Protocol {}) == :missed(march(10), march(14))
}

test "a total that drops because a branch was skipped or lost isn't a fall" {
  var season = season_of([visit(10, 10, 30), visit(14, 12, none)])
  if each(false, true) {
    season.set_event(1, Event { date: march(12), kind: :storm, lost: [north] })
  }

  expect date_stage(season, :full, Protocol {}) == :not_seen(march(14))
}

type Growth = Int where 0 <= it <= 30
type Attendance = away | south_only | north_only | both
data Day { on_south: Growth, on_north: Growth, attendance: Attendance }

test "however irregular the visits, each range holds the true date" (days: [Day; 12]) {
  var season = season_of([]), on_south = 0, on_north = 0
  var totals = List<Int>()
  for index, day in days {
    on_south = min(on_south + day.on_south, 60)
    on_north = min(on_north + day.on_north, 40)
    totals.push(on_south + on_north)
    match day.attendance {
      :away => {}
      :south_only => season.record(visit(index + 1, on_south, none))
      :north_only => season.record(visit(index + 1, none, on_north))
      :both => season.record(visit(index + 1, on_south, on_north))
    }
  }

  for (stage, needed) in [(Stage.first, 5), (Stage.full, 80)] {
    true_day = (totals.find_where(open => open >= needed) else days.size) + 1
    expect date_stage(season, stage, Protocol {}).allows(march(true_day))
  }
}

type Height = Int where 0 <= it <= 100
type Summit = Int where 0 <= it < 10

test "once a count is seen to fall, the range holds the true date, even if the peak was missed" (
  heights: [Height; 10],
  summit: Summit,
  is_visited: [Bool; 10],
) {
  // The flowers open up to a peak, and then fall.
  truth = heights[..summit].sorted() + heights[summit..].sorted().reversed()
  var seen = List<(Date, Flowers)>()
  for index, open in truth {
    if is_visited[index] { seen.push((march(index + 1), open)) }
  }

  season = one_branch(seen)
  if questions.raised_by(season).is_empty() { return }
  for (stage, needed) in [(Stage.first, 5), (Stage.full, 80)] {
    true_day = (truth.find_where(open => open >= needed) else continue) + 1
    expect date_stage(season, stage, Protocol {}).allows(march(true_day))
  }
}
