import ../fixtures { season_of, visit }

fn pair() -> Notebook {
  var book = Notebook.empty()
  original = book.add_tree(Tree(Profile { name: "Elder" }))
  _ = book.add_tree(Tree(Profile { name: "Sapling", replaces: original }))
  book.start_season(original, season_of([visit(20, 57, 0), visit(22, 58, 0)]))
  book
}

test "a tree has one season to a year, in order" {
  var book = pair()
  expect book.start_season(1, Season(2025)) fails :already_started(2025)
  book.start_season(1, Season(2023))
  expect book.trees[1].seasons.map(it => it.visits.size) == [0, 2]
}

test "a change to a season that has gone is refused" {
  var book = pair()
  book.remove_season(1, 2025)
  expect book.change_season(1, 2025, it => it.record(visit(21, 1, 1))) fails :gone
}

test "a proposal shows on both trees, and goes with the original" {
  var book = pair()
  expect book.proposals_for(each(1, 2)).map(it => "{it.young_name} for {it.original_name}")
    == ["Sapling for Elder"]
  book.remove_tree(1)
  expect book.trees[2].profile.replaces is none
}

test "a notebook reads back as it was saved" {
  expect json.try_decode<Notebook>(json.encode(pair())) == pair()
}

test "a saved notebook that breaks a rule isn't read" {
  var book = pair()
  book.start_season(1, Season(2023))
  (right, wrong) = each(("[1,57]", "[1,61]"), ("2025-03-22", "2025-03-20"), (":2023", ":2025"))
  saved = json.encode(book)
  expect saved.contains(right)
  expect json.try_decode<Notebook>(saved.replace(right, wrong)) is none
}
