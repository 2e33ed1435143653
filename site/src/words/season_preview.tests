import ../fixtures {
  answer_on, april, count, log, march, my_book, my_spring, their_book, their_spring,
}
import ../rules/pairing { Pairing }

fn plan_for(mine: Season, theirs: Season) -> SeasonPlan {
  merge.preview(Pairing(my_book(mine), their_book(theirs)))[0].seasons[0]
}

test "what's coming in is counted by kind, in a shared year and in a copied one" {
  var theirs = their_spring()
  log(edit theirs, :storm, april(5), [])
  for day in [6, 7] { log(edit theirs, :pruning, april(day), []) }
  expect coming_in(plan_for(my_spring(), theirs)) == "3 visits, 1 storm and 2 prunings come in."
  expect coming_in(plan_for(Season(2024), theirs)) == "4 visits, 1 storm and 2 prunings come in."
}

test "a note or an answer that my visit gains is mentioned" {
  var mine = my_spring(), theirs = my_spring()
  count(edit mine, april(8), 20, 25)
  count(edit theirs, april(8), 20, 25, note: "Petals on the path")
  answer_on(edit theirs, april(8), :petal_fall)

  plan = plan_for(mine, theirs)
  expect coming_in(plan) == "0 visits, 0 storms and 0 prunings come in."
  expect left_out(plan).is_empty()
    and remarks(plan) == [
      "Your visit on Apr 8 takes their note: Petals on the path",
      "The question about Apr 8 takes their answer.",
    ]
}

test "so is a note or a loss that gives way to mine" {
  var mine = my_spring(), theirs = my_spring()
  count(edit mine, march(27), 10, 10, note: "Windy")
  count(edit theirs, march(27), 10, 10, note: "Bees")
  log(edit mine, :storm, april(5), [], note: "Gale")
  log(edit mine, :pruning, april(6), ["A"])
  log(edit theirs, :storm, april(5), ["A", "B"], note: "Hail")

  plan = plan_for(mine, theirs)
  expect remarks(plan) == ["Your storm on Apr 5 takes their loss of B."]
  expect left_out(plan) == [
    "Their note on Mar 27 is left out, since that visit has yours: Bees",
    "The loss of A is left out of their storm on Apr 5, since it's already logged.",
    "The note on their storm on Apr 5 is left out, since yours has one: Hail",
  ]

  expect left_out(plan_for(theirs, theirs)).is_empty()
    and remarks(plan_for(theirs, theirs)).is_empty()
}

test "a season that doesn't pair names both sides' branches" {
  expect left_out(plan_for(Season(2025), their_spring())) == [
    "This season is left out, since its branches don't pair one to one. Yours: none. Theirs: b · a.",
  ]
}
