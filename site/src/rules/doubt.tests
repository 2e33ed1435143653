import ../fixtures { count, log, march, marked }
import ./bloom

fn doubts(season: Season) -> List<Bool> {
  Stage.all.map(stage => bloom.date_stage(season, stage, Protocol {}).is_doubtful())
}

test "a range is doubtful if its visits have no branch in common" {
  var season = marked([("A", 50)])
  count(edit season, march(20), 0, none)
  log(edit season, :storm, march(22), ["A"])
  season.set_branch(2, "B", 50)
  count(edit season, march(27), none, 50)
  expect doubts(season) == [true, true]
}

test "a branch that was skipped is still in the sample, and may have been open" {
  // With A skipped, Mar 20 is short of full bloom only because B is bare.
  var season = marked([("A", 50), ("B", 50)])
  count(edit season, march(20), none, 0)
  log(edit season, :storm, march(22), ["B"])
  count(edit season, march(27), 50, none)
  expect doubts(season) == [false, true]
}

test "a late branch that's lost between the two visits was in neither sample" {
  var season = marked([("A", 50)])
  count(edit season, march(20), 0, none)
  season.set_branch(2, "B", 50)
  log(edit season, :storm, march(22), ["B"])
  count(edit season, march(27), 50, none)
  expect doubts(season) == [false, false]
}

test "a range with an open end is never doubtful" {
  var season = marked([("A", 50), ("B", 50)])
  count(edit season, march(20), 0, 50)
  log(edit season, :pruning, march(22), ["B"])
  count(edit season, march(27), 0, none)
  expect doubts(season) == [false, false]
}
