import ../fixtures {
  book_of, count, march, marked, my_book, my_spring, season_of, their_book, their_spring, tree_of,
  visit,
}
import ./entries { Visit }
import ./protocol { Protocol }
import ./tree { Profile }

fn saved(chosen: Pairing) -> Notebook {
  var book = copy chosen.mine
  save(edit book, chosen)
  book
}

fn credits(season: Season) -> List<Text?> { season.visits.map(it => it.counted_by) }

test "a visit that joins my tree keeps its name, or else gets their observer's if there is one" {
  (observer, credited) = each<(Text, Text?)>(("Observer 2", "Observer 2"), ("", none))
  year = each(2024, 2025)
  theirs = season_of(
    [visit(10, 0, 0, year: year), Visit { ..visit(20, 9, 9, year: year), counted_by: "Ines" }],
    year: year,
  )

  book = saved(
    Pairing(my_book(season_of([])), book_of([tree_of("Elder", [theirs], observer: observer)]))
  )
  expect book.trees[1].season_in(year).map(credits) == [credited, some("Ines")]
}

test "a new tree comes just as it is" {
  file = book_of([tree_of("Gate", [their_spring()], observer: "Observer 2")])
  expect saved(Pairing(my_book(my_spring()), file)).trees.values()
    == [my_book(my_spring()).trees[1], file.trees[1]]
}

test "my rules, details and proposals stay" {
  var mine = my_book(my_spring()), file = their_book(their_spring())
  _ = mine.add_tree(Tree(Profile { name: "Whip", place: "Gate", replaces: 1 }))
  file.set_profile(1, Profile { name: "ELDER", place: "Pond", replaces: 1 })
  _ = file.add_tree(tree_of("Whip"))
  file.protocol = Protocol { full_bloom_percent: 60 }

  book = saved(Pairing(mine, file))
  expect book.protocol == mine.protocol and book.trees[1].seasons[0].visits.size == 6
  expect book.trees.map((_, it) => it.profile) == mine.trees.map((_, it) => it.profile)
}

test "a season whose branches don't pair is left out, and the tree's other years still come" {
  file = book_of([tree_of("Elder", [season_of([], year: 2024), marked([("A", 50), ("C", 50)])])])
  expect saved(Pairing(my_book(my_spring()), file)).trees[1].seasons
    == [season_of([], year: 2024), my_spring()]
}

test "a new tree's proposal follows its original, and is withdrawn if that's left out" {
  (destination, original) =
    each<(Destination, TreeId?)>((:mine(2), 2), (:new, 4), (:left_out, none))

  // My Whip's original is missing, and Young is about to get its id.
  mine = Notebook {
    protocol: Protocol {},
    trees: Map.of_pairs([(1, tree_of("Whip", replaces: 3)), (2, tree_of("Elder"))]),
  }

  var file = book_of([tree_of("Young")])
  file.set_profile(1, Profile { name: "Young", replaces: file.add_tree(mine.trees[2]) })

  var chosen = Pairing(mine, file)
  chosen.send(2, destination)
  book = saved(chosen)
  expect book.trees[3].profile == Profile { name: "Young", replaces: original }
  expect book.trees[1].profile.replaces is none
}

test "a new tree or an empty new year is a change, and a clash that I keep isn't" {
  var clashing = my_spring()
  count(edit clashing, march(27), 2, 2)
  (file, is_change) = each(
    (book_of([tree_of("Gate")]), true),
    (their_book(Season(2026)), true),
    (their_book(clashing), false),
  )

  expect preview(Pairing(my_book(my_spring()), file)).map(it => it.is_change()) == [is_change]
}
