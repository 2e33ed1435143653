// Merging a teammate's notebook, from its preview to what's saved.
import json
import test_tabs { BrowserTab, css, open_tab }
import ../example
import ../fixtures {
  answer_on, april, book_of, count, id_of, log, march, marked, my_book, my_spring, season_of,
  their_book, their_spring, tree_of, visit,
}
import ../rules/entries { Buds, Flowers }
import ../rules/notebook { Notebook }
import ../rules/protocol { Protocol }
import ../rules/season { Season }
import ../rules/tree { Profile }
import ./driving {
  download_notebook, open_file, open_preview, preview_of, ranges, save_elsewhere, saved_book,
  saved_text, visits_in,
}

with test_tabs

// How each season would change: what comes in, both ranges, and the questions.
fn changes(tab: BrowserTab) -> List<Text> {
  tab.texts(css("dialog :is(.coming-in, dd, .open-questions)"))
}

const usual_changes: List<Text> = [
  "3 visits, 0 storms and 0 prunings come in.",
  "Mar 21–27 → Mar 25–27",
  "Mar 28 – Apr 4 → Apr 1–2",
  "0 questions will be open.",
]

const six_visits: List<Text> = [
  "Mar 20|0|0",
  "Mar 24|1|1|Counted by Observer 2",
  "Mar 27|10|10",
  "Mar 31|30|35|Counted by Observer 2",
  "Apr 2|40|42|Counted by Observer 2",
  "Apr 4|45|45",
]

test "a teammate's visits narrow my ranges, come in only once, and go with one Undo" {
  (mine, file) = (my_book(my_spring()), their_book(their_spring()))
  tab = preview_of(mine, file)
  expect changes(tab) == usual_changes and not tab.is_visible("Nothing new")
  tab.click("Cancel")
  expect saved_text(tab) == json.encode(mine)
  expect tab.texts(css("dialog .primary")) == ["Merge into mine"]

  tab.click("Merge into mine")
  tab.click("Merge")
  expect tab.texts(css("nav a")) == ["Elder"] and visits_in(tab) == six_visits
  expect ranges(tab) == ["Mar 25–27", "Apr 1–2"]

  open_preview(tab, file)
  expect tab.is_visible("Nothing new") and tab.is_disabled("Merge") and changes(tab).is_empty()
  tab.click("Cancel")
  tab.click("Close")
  tab.click("Undo the last change")
  expect saved_text(tab) == json.encode(mine)
}

fn clashing_file() -> Notebook {
  var theirs = their_spring()
  count(edit theirs, march(27), 2, 2)
  their_book(theirs)
}

test "a clash shows both visits, and comes up again if I keep mine" {
  tab = preview_of(my_book(my_spring()), clashing_file())
  expect tab.texts(css(".clash :is(legend, label, p)")) == [
    "Your counts differ on Mar 27",
    "Keep mine", "A: 10 · B: 10.",
    "Take theirs", "A: 2 · B: 2. Counted by Observer 2.",
  ]

  if each(false, true) {
    for side in ["Take theirs", "Keep mine"] { tab.click(side) }
  }

  expect tab.is_checked("Keep mine") and not tab.is_checked("Take theirs")
  expect changes(tab) == usual_changes
  tab.click("Merge")
  expect visits_in(tab) == six_visits

  open_preview(tab, clashing_file())
  expect tab.is_checked("Keep mine") and tab.is_visible("Nothing new")
}

test "taking theirs changes the preview and then the page, and ends the clash" {
  tab = preview_of(my_book(my_spring()), clashing_file())
  tab.click("Take theirs")
  expect tab.is_checked("Take theirs") and not tab.is_checked("Keep mine")
  expect changes(tab)[..2]
    == ["4 visits, 0 storms and 0 prunings come in.", "Mar 21–27 → Mar 28–31"]
  tab.click("Merge")
  expect ranges(tab)[0] == "Mar 28–31" and visits_in(tab)[2] == "Mar 27|2|2|Counted by Observer 2"

  open_preview(tab, clashing_file())
  expect tab.count(css(".clash")) == 0 and tab.is_visible("Nothing new")
}

fn left_out(tab: BrowserTab) -> List<Text> { tab.texts(css(".left-out")) }

test "my buds stand, and a visit that counts more is left out" {
  var theirs = their_spring()
  theirs.set_branch(id_of(theirs, "A"), "a", 60)
  count(edit theirs, april(3), 55, 44)

  tab = preview_of(my_book(my_spring()), their_book(theirs))
  expect changes(tab) == usual_changes
  expect tab.texts(css(".remark")) == ["A keeps your 50 buds. The file has 60."]
  expect left_out(tab)
    == ["Their visit on Apr 3 (A: 55 · B: 44) is left out. A has only 50 buds recorded."]
  tab.click("Merge")
  expect visits_in(tab) == six_visits
  expect saved_book(tab).trees[1].seasons[0].branches == my_spring().branches
}

test "a season with other branches is left out, and a year that I lack still comes in" {
  var theirs = their_spring()
  theirs.set_branch(id_of(theirs, "B"), "C", 50)
  earlier = season_of([visit(10, 0, 0, year: 2024), visit(20, 9, 0, year: 2024)], year: 2024)

  tab = preview_of(
    my_book(my_spring()),
    book_of([tree_of("Elder", [earlier, theirs], observer: "Observer 2")]),
  )
  expect left_out(tab) == [
    "This season is left out, since its branches don't pair one to one. Yours: A · B. Theirs: C · a.",
  ]

  expect changes(tab) == [
    "2 visits, 0 storms and 0 prunings come in.",
    "No season → Mar 11–20",
    "No season → Not seen by Mar 20",
    "0 questions will be open.",
  ]

  tab.click("Merge")
  expect visits_in(tab) == ["Mar 20|0|0", "Mar 27|10|10", "Apr 4|45|45"]
  tab.type("Season", "2024 season")
  expect visits_in(tab) == ["Mar 10|0|0|Counted by Observer 2", "Mar 20|9|0|Counted by Observer 2"]
}

// It has one visit, on Mar 29.
fn spring_with_buds(on_a: Buds, on_b: Buds, open: Flowers) -> Season {
  var made = marked([("A", on_a), ("B", on_b)])
  count(edit made, march(29), open, open)
  made
}

const unlike_buds =
  "This season is left out, since branches whose buds differ so much may not be the same."

test "a teammate's 21% doesn't become my full bloom, and each branch that's to blame is named" {
  tab = preview_of(my_book(my_spring()), their_book(spring_with_buds(200, 200, 42)))
  expect changes(tab).is_empty() and tab.is_visible("Nothing new") and tab.is_disabled("Merge")
  expect left_out(tab) == [
    "{unlike_buds} A has 50 buds in your notebook, and 200 in the file. B has 50 buds in your notebook, and 200 in the file.",
  ]
}

test "a season is left out if a branch has over one and a half times the buds, on either side" {
  (buds, is_left_out) = each((200, true), (76, true), (33, true), (75, false), (34, false))
  earlier = marked([("A", buds), ("B", 50)], year: 2024)
  file = book_of([tree_of("Elder", [earlier, spring_with_buds(buds, 50, 30)])])
  tab = preview_of(my_book(my_spring()), file)
  reason = "{unlike_buds} A has 50 buds in your notebook, and {buds} in the file."
  expect left_out(tab) == if is_left_out { [reason] } else { [] }

  tab.click("Merge")
  expect ranges(tab)[1] == if is_left_out { "Mar 28 – Apr 4" } else { "Mar 30 – Apr 4" }
  seasons = saved_book(tab).trees[1].seasons
  expect seasons[0] == earlier and (seasons[1] == my_spring()) == is_left_out
}

test "their storm joins mine, and a pruning of a branch that I counted later is left out" {
  var mine = my_spring(), theirs = their_spring()
  log(edit mine, :storm, april(5), [])
  log(edit theirs, :storm, april(5), ["B"])
  log(edit theirs, :pruning, april(3), ["A"])

  tab = preview_of(my_book(mine), their_book(theirs))
  expect changes(tab)[0] == "3 visits, 1 storm and 0 prunings come in."
  expect tab.texts(css(".remark")) == ["Your storm on Apr 5 takes their loss of B."]
  expect left_out(tab)
    == ["Their pruning on Apr 3 is left out. It lost A, which has a count on Apr 4."]
  tab.click("Merge")
  expect tab.texts(css(".events :is(span, small)")) == ["Storm on Apr 5", "Lost: B."]
}

test "two storms of theirs can join one of mine, which takes both losses and the first note" {
  var mine = my_spring(), theirs = my_spring()
  log(edit mine, :storm, april(5), [])
  log(edit theirs, :storm, april(5), ["A"], note: "Hail")
  log(edit theirs, :storm, april(5), ["B"], note: "Wind")

  tab = preview_of(my_book(mine), their_book(theirs))
  expect changes(tab)[0] == "0 visits, 2 storms and 0 prunings come in."
  expect tab.texts(css(".remark")) == [
    "Your storm on Apr 5 takes their loss of A, B.",
    "Your storm on Apr 5 takes their note: Hail",
  ]

  expect left_out(tab)
    == ["The note on their storm on Apr 5 is left out, since yours has one: Wind"]
  tab.click("Merge")
  expect tab.texts(css(".events :is(span, small)")) == ["Storm on Apr 5", "Lost: A, B. Hail"]
}

test "a visit that counts a branch after I lost it is left out" {
  var mine = my_spring(), theirs = their_spring()
  log(edit mine, :pruning, april(4), ["A"])
  count(edit theirs, april(6), 46, 46)

  tab = preview_of(my_book(mine), their_book(theirs))
  expect left_out(tab) == ["Their visit on Apr 6 (A: 46 · B: 46) is left out. You lost A by Apr 4."]
  tab.click("Merge")
  expect visits_in(tab) == six_visits
}

test "a question reopens where its counts now fall from mine, and my answer to it stays" {
  var theirs = their_spring()
  count(edit theirs, april(8), 20, 25)
  count(edit theirs, april(10), 5, 8)
  for day in [8, 10] { answer_on(edit theirs, april(day), :petal_fall) }

  tab = preview_of(my_book(my_spring()), their_book(theirs))
  expect changes(tab)[3] == "1 question will be open."
  tab.click("Merge")
  expect tab.texts(css(".question :is(h2, p, .answer)")) == [
    "Why did counts run backward on Apr 8?",
    "A fell to 20 from 45 on Apr 4. B fell to 25 from 45 on Apr 4.",
    "Counts fell on Apr 10: natural petal fall.",
  ]

  tab.click("Checked, cause unknown")
  open_preview(tab, their_book(theirs))
  expect tab.is_visible("Nothing new")
}

fn larger_file() -> Notebook {
  var file = their_book(their_spring())
  _ = file.add_tree(tree_of("Young", replaces: 1))
  _ = file.add_tree(example.sample.trees[1])
  file
}

fn destinations(tab: BrowserTab) -> List<Text> { tab.texts(css("dialog option:checked")) }

fn fates(tab: BrowserTab) -> List<Text> { tab.texts(css(".fate")) }

test "a new tree's proposal follows its original, and a made-up tree is left out" {
  tab = preview_of(my_book(my_spring()), larger_file())
  expect tab.texts(css("dialog h3")) == ["elder", "Young", "Old Ferry Cherry"]
  expect destinations(tab) == ["Merge into my Elder", "Add as a new tree"]
  expect fates(tab) == ["Proposed to replace your Elder.", "Left out, since it's made up."]
  expect tab.texts(css("dialog option:disabled")) == ["Merge into my Elder"]
  tab.click("Merge")
  expect tab.texts(css("nav a")) == ["Elder", "Young"]
  expect saved_book(tab).trees[2].profile.replaces == 1
}

test "it's withdrawn if I leave the original out" {
  tab = preview_of(my_book(my_spring()), larger_file())
  tab.type("Where elder goes", "Leave out")
  expect changes(tab).is_empty()
    and fates(tab)[..2] == [
      "Left out, as you chose.",
      "Its proposal to replace elder is withdrawn, since that tree is left out.",
    ]

  tab.click("Merge")
  expect saved_book(tab).trees.values() == [my_book(my_spring()).trees[1], tree_of("Young")]
}

test "with two Elders of mine, theirs starts as left out, and I can tell which to choose" {
  var mine = my_book(my_spring())
  _ = mine.add_tree(tree_of("Elder"))
  tab = preview_of(mine, their_book(their_spring()))
  expect destinations(tab) == ["Leave out"] and tab.is_visible("Nothing new")
  expect fates(tab) == ["Left out, since more than one tree has this name. Choose where it goes."]
  expect tab.texts(css("dialog option"))[..2]
    == ["Merge into my Elder (1 of 2 · Observer 1)", "Merge into my Elder (2 of 2)"]

  tab.type("Where elder goes", "Merge into my Elder (2 of 2)")
  tab.click("Merge")
  expect saved_book(tab).trees.map((_, it) => it.seasons[0].visits.size) == [3, 4]
}

test "a made-up tree that I renamed Elder can't be paired with" {
  var mine = copy example.sample
  mine.set_profile(1, Profile { name: "Elder" })
  tab = preview_of(mine, their_book(their_spring()))
  expect destinations(tab) == ["Add as a new tree"]
  expect tab.texts(css("dialog option")) == ["Add as a new tree", "Leave out"]
}

test "a tree of another name can be paired by hand, and its visits keep their name when passed on" {
  var file = book_of([tree_of("Old one", [their_spring()], observer: "Observer 2")])
  file.protocol = Protocol { full_bloom_percent: 60 }
  tab = preview_of(my_book(my_spring()), file)
  expect destinations(tab) == ["Add as a new tree"]
  tab.type("Where Old one goes", "Merge into my Elder")
  expect changes(tab) == usual_changes
  tab.click("Merge")
  expect ranges(tab) == ["Mar 25–27", "Apr 1–2"]
    and saved_book(tab).protocol.full_bloom_percent == 80
  expect tab.texts(css("main > header :is(h1, p)")) == ["Elder", "Observer 1"]

  third = open_tab("/", browser: "a third volunteer's")
  no_visits = marked([("A", 50), ("B", 50)])
  save_elsewhere(third, book_of([tree_of("Elder", [no_visits], observer: "Observer 3")]))
  third.reload()
  open_file(third, download_notebook(tab))
  third.click("Merge into mine")
  third.click("Merge")
  expect visits_in(third) == [
    "Mar 20|0|0|Counted by Observer 1",
    "Mar 24|1|1|Counted by Observer 2",
    "Mar 27|10|10|Counted by Observer 1",
    "Mar 31|30|35|Counted by Observer 2",
    "Apr 2|40|42|Counted by Observer 2",
    "Apr 4|45|45|Counted by Observer 1",
  ]
}
