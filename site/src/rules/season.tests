import ../fixtures { march, north, season_of, south, visit }

test "a count can equal the buds, but not exceed them" {
  var season = season_of([visit(20, 60, 40)])
  expect season.record(visit(21, 0, 41)) fails :too_many_flowers(Branch { name: "North", .. })
  expect season.visits.size == 1
}

test "the buds can't be corrected to fewer than have been counted" {
  var season = season_of([visit(20, 30, 5)])
  expect season.set_branch(south, "South", 29) fails :too_few_buds(30, _)
  season.set_branch(south, "South", 30)
}

test "visits are kept in order, one to a day" {
  var season = season_of([visit(24, 9, 9), visit(20, 0, 0), visit(22, 1, 1)])
  expect season.visits.map(it => it.date.day) == [20, 22, 24]
  expect season.record(visit(22, 2, 2)) fails :already_visited(_)
  expect season.record(visit(22, 2, 2), replacing: march(20)) fails :already_visited(_)

  season.record(visit(22, 2, 2), replacing: march(22))
  season.record(visit(26, 9, 9), replacing: march(20))
  expect season.visits == [visit(22, 2, 2), visit(24, 9, 9), visit(26, 9, 9)]
}

test "a visit needs a count on a marked branch, in the season's year" {
  var season = season_of([])
  expect season.record(visit(20, none, none)) fails :nothing_counted
  expect season.record(visit(20, 1, 1, year: 2024)) fails :wrong_year(2025)
  season.remove_branch(north)
  expect season.record(visit(20, 1, 1)) fails :unknown_branch
}

test "a lost branch can't be counted afterward, whichever is entered first" {
  var season = season_of([visit(20, 1, 1)])
  cut = Event { date: march(19), kind: :pruning, lost: [north] }
  expect season.set_event(1, cut) fails :counted_after_loss(_, _)

  season.set_event(1, Event { ..cut, date: march(20) })
  expect season.record(visit(21, 2, 2)) fails :counted_after_loss(_, _)
  season.record(visit(21, 2, none))
}

test "a branch with a history can't be removed" {
  var season = season_of([visit(20, 1, none)])
  season.set_event(1, Event { date: march(21), kind: :storm, lost: [north] })
  expect season.remove_branch(south) fails :branch_in_use
  expect season.remove_branch(north) fails :branch_in_use
  season.remove_event(1)
  season.remove_branch(north)
  expect season.branches.keys() == [south]
}

test "an event needs a day in the season's year, and can only take a marked branch" {
  var season = season_of([])
  storm = Event { date: march(20), kind: :storm }
  expect season.set_event(1, Event { ..storm, date: march(20, year: 2024) }) fails :wrong_year(2025)
  expect season.set_event(1, Event { ..storm, lost: [south, 3] }) fails :unknown_branch
  expect season.events.is_empty()
}

test "logging or deleting one event leaves the others" {
  var season = season_of([])
  for day in [20, 12, 16] {
    season.set_event(season.unused_event_id(), Event { date: march(day), kind: :storm })
  }

  season.remove_event(1)
  season.set_event(season.unused_event_id(), Event { date: march(14), kind: :pruning })
  expect season.events_by_date().map(((_, it)) => it.date.day) == [12, 14, 16]
}

test "at a visit, a branch is counted, skipped, lost or not yet marked" {
  var season = season_of([visit(10, 0, none)])
  season.remove_branch(north)
  season.set_branch(north, "North", 40)
  for (day, on_north) in [(12, some(3)), (14, none), (16, some(5)), (18, none)] {
    season.record(visit(day, 0, on_north))
  }

  season.set_event(1, Event { date: march(16), kind: :storm, lost: [north] })
  expect season.visits.map(it => season.state_at(it, north))
    == [:not_yet_marked, :counted(3), :skipped, :counted(5), :lost]
}
