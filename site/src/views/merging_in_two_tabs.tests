// What becomes of a merge when another tab saves while its preview is open.
import test_tabs { css, open_tab }
import ../fixtures { april, count, march, my_book, my_spring, their_book, their_spring, tree_of }
import ../rules/notebook { Notebook }
import ../rules/season { Season }
import ../rules/tree { Profile }
import ./driving {
  open_preview, preview_of, refusal, save_elsewhere, saved_book, submit, visits_in,
}

with test_tabs

const changed = "That was changed after you opened it, perhaps in another tab. Open it again."

test "a visit that another tab logs meanwhile stays, and is a clash once the preview is reopened" {
  tab = preview_of(my_book(my_spring()), their_book(their_spring()))
  other = open_tab("/")
  submit(other, "Log a visit", [("Date", "2025-04-02"), ("A", "41"), ("B", "41")])
  tab.click("Merge")
  expect refusal(tab) == changed
  expect visits_in(other) == ["Mar 20|0|0", "Mar 27|10|10", "Apr 2|41|41", "Apr 4|45|45"]

  tab.click("Cancel")
  tab.click("Merge into mine")
  is_taken = each(false, true)
  if is_taken { tab.click("Take theirs") }
  tab.click("Merge")
  expect visits_in(other)[4]
    == if is_taken { "Apr 2|40|42|Counted by Observer 2" } else { "Apr 2|41|41" }
}

// It has a clash on Mar 27, a year that I lack, and a new tree.
fn busy_file() -> Notebook {
  var theirs = their_spring()
  count(edit theirs, march(27), 2, 2)
  var file = their_book(theirs)
  file.start_season(1, Season(2024))
  _ = file.add_tree(tree_of("Young", replaces: 1))
  file
}

type Change =
  | recount
  | buds
  | new_year
  | lost_year
  | rules
  | rename
  | removal
  | made_up
  | same_new_tree

test "nothing is saved if what the preview showed has changed, even in a tab that hasn't heard" {
  set_time_limit(120s)
  var book = my_book(my_spring())
  tab = preview_of(book, busy_file())
  tab.click("Take theirs")
  match Change.all[each(0..Change.all.size)] {
    :recount => book.change_season(1, 2025, it => count(edit it, march(27), 11, 11))
    :buds => book.change_season(1, 2025, it => it.set_branch(1, "A", 90))
    :new_year => book.start_season(1, Season(2024))
    :lost_year => book.remove_season(1, 2025)
    :rules => book.protocol.full_bloom_percent = 60
    :rename => book.set_profile(1, Profile { name: "Gate" })
    :removal => book.remove_tree(1)
    :made_up => book.trees[1].is_example = true
    :same_new_tree => _ = book.add_tree(tree_of("Young"))
  }

  save_elsewhere(tab, book, is_heard: each(true, false))
  tab.click("Merge")
  expect refusal(tab) == changed and saved_book(tab) == book
}

test "another tab's work on other trees and years is kept beside the merge" {
  var book = my_book(my_spring())
  tab = preview_of(book, busy_file())
  book.start_season(1, Season(2026))
  _ = book.add_tree(tree_of("Gate", [my_spring()]))
  save_elsewhere(tab, book, is_heard: each(true, false))
  tab.click("Merge")
  expect saved_book(tab).trees
      .map((_, it) => "{it.profile.name} {it.seasons.map(s => "{s.visits.size}").join(" ")}")
    == ["Elder 0 6 0", "Gate 3", "Young "]
}

test "a tab that hadn't heard can merge once it opens the preview again" {
  var book = my_book(my_spring())
  tab = preview_of(book, their_book(their_spring()))
  book.change_season(1, 2025, it => count(edit it, april(2), 41, 41))
  save_elsewhere(tab, book, is_heard: false)
  for button in ["Merge", "Cancel", "Merge into mine"] { tab.click(button) }
  expect tab.texts(css(".clash legend")) == ["Your counts differ on Apr 2"]
}

test "of two tabs that merge the same file at once, only the first does" {
  tab = preview_of(my_book(my_spring()), busy_file())
  other = open_tab("/")
  open_preview(other, busy_file())
  for merging in [tab, other] { merging.click("Merge") }
  expect refusal(other) == changed and tab.texts(css("nav a")) == ["Elder", "Young"]
}
