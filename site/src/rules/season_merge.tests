import ../fixtures { april, count, log, march, marked, my_spring, their_spring }
import ./entries { Branch }

fn merged(mine: Season, theirs: Season, taken: [Date] = []) -> Merged {
  merge(mine, incoming.translate(mine, theirs) else panic("the branches pair"), taken)
}

fn dates_in(season: Season) -> List<Date> { season.visits.map(it => it.date) }

test "visits on days that I lack are added, and one with my counts is the same visit" {
  found = merged(my_spring(), their_spring())
  expect found.visits.map(it => it.fate) == [:added, :same(my_spring().visits[1]), :added, :added]
  expect dates_in(found.season) == [march(20), march(24), march(27), march(31), april(2), april(4)]
}

test "the same visit takes their note only if it has none" {
  (my_note, kept) = each(("", "Bees"), ("Windy", "Windy"))
  var mine = my_spring(), theirs = their_spring()
  count(edit mine, march(27), 10, 10, note: my_note)
  theirs.record(
    Visit { ..theirs.visits[1], note: "Bees", counted_by: "Ines" },
    replacing: march(27),
  )
  expect merged(mine, theirs).season.visit_on(march(27)) == Visit { ..mine.visits[1], note: kept }
}

test "any other is a clash, even if it only skipped a branch, and one whole visit stays" {
  var mine = my_spring(), theirs = their_spring()
  count(edit mine, march(27), 10, 10, note: "Windy")
  count(edit theirs, march(27), 10, each(some(11), none))

  kept = merged(mine, theirs, taken: [march(24)])
  expect kept.visits[1].fate == :clash(mine.visits[1], false)
  expect kept.season.visit_on(march(27)) == mine.visits[1]

  taken = merged(mine, theirs, taken: [march(27)])
  expect taken.season.visit_on(march(27)) == taken.visits[1].theirs
}

test "a count over my buds leaves its visit out, and is no clash" {
  var theirs = marked([("A", 60), ("B", 50)])
  count(edit theirs, april(3), 50, 44)
  count(edit theirs, april(4), 51, 44)
  found = merged(my_spring(), theirs, taken: [april(4)])
  expect found.visits.map(it => it.fate)
    == [:added, :left_out(:too_many_flowers(Branch { name: "A", buds: 50 }))]
  expect found.season.visits.has(my_spring().visits[2])
}

test "so does a count after the day that I lost its branch, but not one on that day" {
  var mine = my_spring(), theirs = marked([("A", 50), ("B", 50)])
  log(edit mine, :pruning, april(5), ["A"])
  for day in [5, 6] { count(edit theirs, april(day), 46, 46) }
  count(edit theirs, april(7), none, 47)
  expect merged(mine, theirs).visits.map(it => it.fate)
    == [:added, :left_out(:counted_after_loss(april(5), april(6))), :added]
}
