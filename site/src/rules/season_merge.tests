import ../fixtures { answer_on, april, count, log, march, marked, my_spring, their_spring }
import ./entries { Branch, Reason }

fn merged(mine: Season, theirs: Season, taken: [Date] = []) -> Merged {
  merge(mine, incoming.translate(mine, theirs) else panic("the branches pair"), taken)
}

fn dates_in(season: Season) -> List<Date> { season.visits.map(it => it.date) }

test "visits on days that I lack are added, and one with my counts is the same visit" {
  found = merged(my_spring(), their_spring())
  expect found.visits.map(it => it.fate)
    == [:added, :same(my_spring().visits[1], :nothing_new), :added, :added]
  expect dates_in(found.season) == [march(20), march(24), march(27), march(31), april(2), april(4)]
}

test "the same visit takes their note only if it has none" {
  (my_note, kept) = each(("", "Bees"), ("Windy", "Windy"))
  var mine = my_spring(), theirs = their_spring()
  count(edit mine, march(27), 10, 10, note: my_note)
  theirs.record(
    Visit { ..theirs.visits[1], note: "Bees", counted_by: "Ines" },
    replacing: march(27),
  )
  expect merged(mine, theirs).season.visit_on(march(27)) == Visit { ..mine.visits[1], note: kept }
}

test "any other is a clash, even if it only skipped a branch, and one whole visit stays" {
  var mine = my_spring(), theirs = their_spring()
  count(edit mine, march(27), 10, 10, note: "Windy")
  count(edit theirs, march(27), 10, each(some(11), none))

  kept = merged(mine, theirs, taken: [march(24)])
  expect kept.visits[1].fate == :clash(mine.visits[1], false)
  expect kept.season.visit_on(march(27)) == mine.visits[1]

  taken = merged(mine, theirs, taken: [march(27)])
  expect taken.season.visit_on(march(27)) == taken.visits[1].theirs
}

test "a count over my buds leaves its visit out, and is no clash" {
  var theirs = marked([("A", 60), ("B", 50)])
  count(edit theirs, april(3), 50, 44)
  count(edit theirs, april(4), 51, 44)
  found = merged(my_spring(), theirs, taken: [april(4)])
  expect found.visits.map(it => it.fate)
    == [:added, :left_out(:too_many_flowers(Branch { name: "A", buds: 50 }))]
  expect found.season.visits.has(my_spring().visits[2])
}

test "so does a count after the day that I lost its branch, but not one on that day" {
  var mine = my_spring(), theirs = marked([("A", 50), ("B", 50)])
  log(edit mine, :pruning, april(5), ["A"])
  for day in [5, 6] { count(edit theirs, april(day), 46, 46) }
  count(edit theirs, april(7), none, 47)
  expect merged(mine, theirs).visits.map(it => it.fate)
    == [:added, :left_out(:counted_after_loss(april(5), april(6))), :added]
}

test "a storm joins mine of that day, and a pruning is left out if I counted its branch later" {
  (my_note, kept, note) = each(("", "Hail", NoteFate.taken), ("Gale", "Gale", NoteFate.left_out))
  var mine = my_spring(), theirs = their_spring()
  log(edit mine, :storm, april(5), [], note: my_note)
  log(edit theirs, :storm, april(5), ["B"], note: "Hail")
  log(edit theirs, :pruning, april(3), ["A"])
  log(edit theirs, :pruning, april(5), [])

  found = merged(mine, theirs)
  expect found.events.map(it => it.fate) == [
    :left_out(:counted_after_loss(april(3), april(4))),
    :joined(1, Contribution { losses_taken: [2], note }),
    :added(Contribution {}),
  ]
  expect found.season.events.values() == [
    Event { date: april(5), kind: :storm, lost: [2], note: kept },
    Event { date: april(5), kind: :pruning },
  ]
}

test "a loss is judged by the merged visits, so taking theirs can let it in" {
  var theirs = their_spring()
  count(edit theirs, april(4), none, 45)
  log(edit theirs, :pruning, april(3), ["A"])
  expect merged(my_spring(), theirs).events_in(:pruning) == 0
  expect merged(my_spring(), theirs, taken: [april(4)]).events_in(:pruning) == 1
}

test "a storm takes no branch that I already have as lost, whichever came first" {
  var mine = my_spring(), theirs = their_spring()
  log(edit mine, :pruning, april(each(5, 7)), ["A"])
  log(edit theirs, :storm, april(6), ["A", "B"])
  expect merged(mine, theirs).season.events.values().map(it => it.lost) == [[1], [2]]
}

test "two storms on one day both come in, and only once" {
  var theirs = their_spring()
  log(edit theirs, :storm, april(5), ["A"])
  log(edit theirs, :storm, april(5), ["B"], note: "Hail")

  once = merged(my_spring(), theirs).season
  expect once.events.map((_, it) => "{it.lost.size} {it.note}") == ["1 ", "1 Hail"]
  expect merged(once, theirs).season == once
}

fn reasons_in(season: Season) -> List<(Date, Reason?)> {
  questions.raised_by(season).map(it => (it.date, it.reason))
}

test "their answer stands only where the merged counts fall as theirs did" {
  var theirs = their_spring()
  count(edit theirs, april(8), 20, 25)
  count(edit theirs, april(10), 5, 8)
  for day in [8, 10] { answer_on(edit theirs, april(day), :petal_fall) }
  expect reasons_in(merged(my_spring(), theirs).season)
    == [(april(8), none), (april(10), some(:petal_fall))]
}

test "on a visit that we both have, my answer wins if it fits, and otherwise theirs may" {
  var mine = my_spring(), theirs = their_spring()
  count(edit mine, april(8), 20, 25)
  count(edit theirs, april(8), 20, 25)
  is_answered = each(false, true)
  if is_answered { answer_on(edit mine, april(8), :checked) }

  // A visit on Apr 6 comes between, so that my answer lapses.
  last_high = april(each(4, 6))
  count(edit theirs, last_high, 45, 45)
  log(edit theirs, :storm, april(7), [])
  answer_on(edit theirs, april(8), :storm)

  found = merged(mine, theirs)
  is_mine = is_answered and last_high == april(4)
  expect reasons_in(found.season) == [(april(8), some(if is_mine { :checked } else { :storm }))]
  expect found.answered.is_empty() == is_mine
}

test "their answer doesn't stand without the storm that it blames" {
  var mine = marked([("A", 50), ("B", 50)]), theirs = their_spring()
  count(edit mine, april(9), none, 44)
  count(edit theirs, april(8), 20, none)
  log(edit theirs, :storm, april(7), ["B"])
  answer_on(edit theirs, april(8), :storm)
  expect reasons_in(merged(mine, theirs).season) == [(april(8), none)]
}
