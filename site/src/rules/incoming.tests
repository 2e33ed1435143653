import ../fixtures { answer_on, april, count, log, march, marked, my_spring, their_spring }

fn translated(theirs: Season) -> Incoming {
  translate(my_spring(), theirs) else panic("the branches pair")
}

test "counts and losses go by their branch's name, and a skipped branch stays skipped" {
  var theirs = their_spring()
  count(edit theirs, april(2), 40, none)
  log(edit theirs, :storm, april(9), ["A", "B"])
  log(edit theirs, :pruning, april(3), ["B"])

  found = translated(theirs)
  expect found.visits[2].counts == Map.of_pairs([(1, 30), (2, 35)])
  expect found.visits[3].counts == Map.of_pairs([(1, 40)])
  expect found.events.map(it => (it.date, copy it.lost)) == [(april(3), [2]), (april(9), [1, 2])]
}

test "branches have to pair one to one" {
  (one, other) = each(("A B", "A C"), ("A B", "A"), ("A B", "A B b"), ("A a", "A a"), ("A", ""))
  seasons = [one, other].map(names => marked(names.words().list().map(it => (Text(it), 50))))
  expect translate(seasons[0], seasons[1]) is none and translate(seasons[1], seasons[0]) is none
}

test "buds that differ are noted" {
  expect translated(marked([(" b ", 50), ("a", 60)])).bud_gaps
    == [BudGap { mine: Branch { name: "A", buds: 50 }, their_buds: 60 }]
}

test "an answer's drops take my ids and my order" {
  var theirs = their_spring()
  count(edit theirs, april(8), 20, 25)
  answer_on(edit theirs, april(8), :petal_fall)
  expect translated(theirs).visits[4].answer?.drops == [
    Drop { branch: 1, since: april(2), was: 40, now: 20 },
    Drop { branch: 2, since: april(2), was: 42, now: 25 },
  ]
}

test "an answer about a branch that they've since deleted isn't taken for one about the rest" {
  var theirs = their_spring()
  drops = [1, 3].map(branch => Drop { branch, since: march(24), was: 11, now: 10 })
  answer = Answer { reason: :checked, drops }
  theirs.record(Visit { ..theirs.visits[1], answer }, replacing: march(27))
  expect translated(theirs).visits[1].answer is none
}
