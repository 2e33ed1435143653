import ../fixtures { march, north, season_of, south, visit }
import ./entries { Event }

test "counts that rise or hold aren't questioned" {
  expect raised_by(season_of([visit(10, 0, 0), visit(12, 5, 0), visit(14, 5, 9)])).is_empty()
}

test "a branch that falls is questioned even if the tree's total rises" {
  season = season_of([visit(10, 10, 10), visit(12, 40, 9)])
  drop = Drop { branch: north, since: march(10), was: 10, now: 9 }
  expect raised_by(season) == [Question { date: march(12), drops: [drop], reason: none }]
}

test "a fall is found across a visit that skipped the branch, and is asked about once" {
  season = season_of([visit(10, 20, 1), visit(12, none, 2), visit(14, 8, 3), visit(16, 9, 4)])
  drop = Drop { branch: south, since: march(10), was: 20, now: 8 }
  expect raised_by(season) == [Question { date: march(14), drops: [drop], reason: none }]
}

test "an answer lapses when either count is changed" {
  day = each(10, 12)
  var season = season_of([visit(10, 20, 0), visit(12, 15, 0)])
  answer(edit season, raised_by(season)[0], :checked)
  expect count_unanswered(season) == 0

  var changed = season.visit_on(march(day)) else panic("both days have a visit")
  changed.counts[south] = 17
  season.record(changed, replacing: march(day))
  expect count_unanswered(season) == 1
}

test "a storm explains a fall only if it came between the counts" {
  day = each(9..=13)
  var season = season_of([visit(10, 20, 0), visit(12, 15, 0)])
  season.set_event(1, Event { date: march(day), kind: :storm })
  answer(edit season, raised_by(season)[0], :pruning)
  expect count_unanswered(season) == 1
  answer(edit season, raised_by(season)[0], :storm)
  expect count_unanswered(season) == if day is 10..=12 { 0 } else { 1 }

  season.remove_event(1)
  expect count_unanswered(season) == 1
}

test "a storm or pruning has to come between the two counts of every branch that fell" {
  // The south branch fell some time after the 10th, and the north after the 14th.
  var season = season_of([visit(10, 20, 5), visit(14, none, 9), visit(18, 15, 8)])
  (kind, reason) = each((EventKind.storm, Reason.storm), (EventKind.pruning, Reason.pruning))
  day = each(9, 12, 13, 14, 18, 19)
  season.set_event(1, Event { date: march(day), kind })

  question = raised_by(season)[0]
  expect question.drops.map(it => it.since) == [march(10), march(14)]
  is_between = day is 14..=18
  expect Reason.all.filter(it => can_explain(season, it, question.date, question.drops))
    == if is_between { [reason, :petal_fall, :checked] } else { [Reason.petal_fall, :checked] }

  answer(edit season, question, reason)
  expect count_unanswered(season) == if is_between { 0 } else { 1 }
}

test "each visit that fell needs an answer of its own" {
  var season = season_of([visit(10, 20, 9), visit(12, 15, 8), visit(14, 10, 8), visit(16, 9, 8)])
  expect count_unanswered(season) == 3
  answer(edit season, raised_by(season)[1], :petal_fall)
  expect raised_by(season).map(it => it.reason) == [none, some(Reason.petal_fall), none]
  expect count_unanswered(season) == 2
}

test "an answer doesn't cover a drop that the observer hadn't seen" {
  var season = season_of([visit(10, 20, 0), visit(12, 15, 3)])
  asked = raised_by(season)[0]
  season.record(visit(11, none, 4))
  answer(edit season, asked, :checked)
  expect count_unanswered(season) == 1
}

test "an answer doesn't bring back a visit that was deleted meanwhile" {
  var season = season_of([visit(10, 20, 0), visit(12, 15, 0)])
  asked = raised_by(season)[0]
  season.remove_visit(march(12))
  answer(edit season, asked, :checked)
  expect season.visits == [visit(10, 20, 0)]
}
