import ../fixtures { book_of, march, north, season_of, tree_of, visit }
import ./entries { Event }

fn pair() -> Notebook {
  season = season_of([visit(20, 57, 0), visit(22, 58, 0)])
  book_of([tree_of("Elder", [season]), tree_of("Sapling", replaces: 1)])
}

test "a tree has one season to a year, in order" {
  var book = pair()
  expect book.start_season(1, Season(2025)) fails :already_started(2025)
  book.start_season(1, Season(2023))
  expect book.trees[1].seasons.map(it => it.visits.size) == [0, 2]
}

test "a change to a season that has gone is refused" {
  var book = pair()
  book.remove_season(1, 2025)
  expect book.change_season(1, 2025, it => it.record(visit(21, 1, 1))) fails :gone
}

test "a proposal shows on both trees, and goes with the original" {
  var book = pair()
  expect book.proposals_for(each(1, 2)).map(it => "{it.young_name} for {it.original_name}")
    == ["Sapling for Elder"]
  book.remove_tree(1)
  expect book.trees[2].profile.replaces is none
}

test "a notebook reads back as it was saved" {
  expect json.try_decode<Notebook>(json.encode(pair())) == pair()
}

test "a saved notebook that breaks a rule isn't read" {
  var book = pair()
  book.start_season(1, Season(2023))
  (right, wrong) = each(("[1,57]", "[1,61]"), ("2025-03-22", "2025-03-20"), (":2023", ":2025"))
  saved = json.encode(book)
  expect saved.contains(right)
  expect json.try_decode<Notebook>(saved.replace(right, wrong)) is none
}

test "nor is one that counts a lost or unmarked branch, or has an entry in the wrong year" {
  var book = pair()
  book.change_season(1, 2025, it => it.set_event(1, Event {
    date: march(25),
    kind: :storm,
    lost: [north],
  }))

  (right, wrong) = each(
    ("2025-03-25", "2025-03-21"),
    ("[1,57]", "[3,57]"),
    ("2025-03-25", "2026-03-25"),
    ("2025-03-20", "2024-03-20"),
  )
  saved = json.encode(book)
  expect json.try_decode<Notebook>(saved) == book and saved.contains(right)
  expect json.try_decode<Notebook>(saved.replace(right, wrong)) is none
}

// A file can have any ids, and can name an original that it doesn't have.
fn file_of(trees: List<(TreeId, Tree)>) -> Notebook {
  Notebook { protocol: Protocol { tolerance_days: 9 }, trees: Map.of_pairs(trees) }
}

fn proposals_in(book: Notebook) -> List<Text> {
  found = book.trees.keys().flat_map(id => book.proposals_for(id).filter(it => it.young == id))
  found.map(it => "{it.young_name} for {it.original_name}")
}

test "a proposal for a tree that's missing doesn't pass to one that's added" {
  var book = file_of([(1, tree_of("Whip", replaces: 2))])
  if each(false, true) {
    _ = book.add_tree(tree_of("Gate"))
  } else {
    book.add_trees_of(file_of([(7, tree_of("Gate"))]))
  }

  expect book.trees.keys() == [1, 2] and proposals_in(book).is_empty()
}

test "a new tree isn't proposed to replace itself, if it gets its deleted original's id" {
  var book = pair()
  book.remove_tree(2)
  id = book.add_tree(tree_of("Whip", replaces: 2))
  expect id == 2 and book.trees[id].profile.replaces is none
}

test "another notebook's proposals follow its trees, and never point at mine" {
  var book = pair()
  book.add_trees_of(file_of([
    (9, tree_of("Whip", replaces: 2)),
    (2, tree_of("Gate")),
    (5, tree_of("Orphan", replaces: each(1, 3, 4, 8))),
  ]))
  expect book.trees.map((_, it) => it.profile.replaces) == [none, some(1), some(4), none, none]
  expect proposals_in(book) == ["Sapling for Elder", "Whip for Gate"]
  expect book.trees.filter((id, _) => id <= 2) == pair().trees and book.protocol == pair().protocol
}

test "a tree that names itself as its original gets no verdict" {
  var book = pair()
  book.set_profile(1, Profile { name: "Elder", replaces: 1 })
  expect book.proposals_for(each(1, 2)).map(it => it.young_name) == ["Sapling"]
}

test "a proposal shows on no third tree" {
  var book = pair()
  expect book.proposals_for(book.add_tree(tree_of("Gate"))).is_empty()
}

test "a change to a tree that has gone is refused" {
  var book = pair()
  expect book.set_profile(3, Profile { name: "Gate" }) fails :gone
  expect book.start_season(3, Season(2025)) fails :gone
  expect book.change_season(3, 2025, it => it.record(visit(21, 1, 1))) fails :gone
  expect book == pair()
}

test "a change that's refused partway through leaves nothing behind" {
  var book = pair()
  expect book.change_season(1, 2025, it => {
    it.record(visit(21, 1, 1))
    it.record(visit(23, 61, 1))
  }) fails :too_many_flowers(_)

  expect book == pair()
}

test "changing or deleting one season leaves the tree's others" {
  var book = pair()
  for year in [2026, 2023, 2024] { book.start_season(1, season_of([], year)) }
  book.change_season(1, 2023, it => it.record(visit(21, 1, 1, year: 2023)))
  book.remove_season(1, 2024)
  expect book.trees[1].seasons.map(it => "{it.year}: {it.visits.size}")
    == ["2023: 1", "2025: 2", "2026: 0"]
}

test "clearing the example withdraws proposals for it, and resets the rules only if no tree is left" {
  var book = file_of([(1, tree_of("Elder")), (2, tree_of("Whip", replaces: 1))])
  book.trees[1].is_example = true
  book.clear_example()
  expect book == file_of([(2, tree_of("Whip"))])

  book.trees[2].is_example = true
  book.clear_example()
  expect book == Notebook.empty()
}

// With so few ids, steps often name a tree that has gone, or one that has taken over its id.
type FewIds = Int where 1 <= it <= 4

type Step =
  | add(replaces: FewIds?)
  | propose(young: FewIds, replaces: FewIds?)
  | remove(FewIds)
  | take_in(first_replaces: FewIds?, second_replaces: FewIds?)

fn name_of(book: Notebook, id: TreeId?) -> Text? {
  book.trees.get(try id).map(it => copy it.profile.name)
}

// The model goes by names, which are never used twice, and gives each tree's original.
test "a proposal stays with the tree that it was made for, whatever is added or deleted" (
  steps: List<Step>,
) {
  var book = Notebook.empty(), model = Map<Text, Text?>()
  for turn, step in steps {
    (name, second) = ("Tree {turn}", "Second {turn}")
    match step {
      :add(replaces) => {
        model[name] = name_of(book, replaces)
        _ = book.add_tree(tree_of(name, replaces: replaces))
      }
      :propose(young, replaces) => if name_of(book, young) is some(known) {
        model[known] = name_of(book, replaces)
        book.set_profile(young, Profile { name: known, replaces })
      }
      :remove(id) => {
        if name_of(book, id) is some(known) { model.retain((other, _) => other != known) }
        book.remove_tree(id)
      }
      :take_in(first_replaces, second_replaces) => {
        file = file_of([
          (3, tree_of(name, replaces: first_replaces)),
          (1, tree_of(second, replaces: second_replaces)),
        ])
        model[name] = name_of(file, first_replaces)
        model[second] = name_of(file, second_replaces)
        book.add_trees_of(file)
      }
    }

    expect book.trees.map((_, it) => copy it.profile.name) == model.keys()
    expect proposals_in(book) == model.filter_map((young, original) => {
      if original is some(named) and named != young and model.has(named) {
        "{young} for {named}"
      } else {
        none
      }
    })
  }
}
