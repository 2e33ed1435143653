// Files that were edited by hand, which have to be refused or else work like any other.
import json
import test_tabs { BrowserTab, css, open_tab }
import time { Date }
import ../example
import ../fixtures { book_of, march, season_of, tree_of }
import ../rules/entries { Answer, Buds, Drop, Event, EventKind, Visit, max_buds }
import ../rules/notebook { Notebook }
import ../rules/protocol { Protocol }
import ../rules/season { Season }
import ./driving {
  add_trees, copy_report, download_notebook, log_visit, open_book, open_file, open_saved,
  preview_of, refusal, restore, submit,
}

with test_tabs

const largest = 9223372036854775807

// One tree, with one branch that has been counted, and one storm.
fn book_with_ids(tree: Int, branch: Int, storm: Int) -> Notebook {
  var season = Season(2025)
  season.set_branch(branch, "South", 100)
  season.record(Visit { date: march(10), counts: Map.of([branch], id => (id, 7)) })
  season.set_event(storm, Event { date: march(12), kind: :storm })

  Notebook { protocol: Protocol {}, trees: Map.of_pairs([(tree, tree_of("Elder", [season]))]) }
}

test "a tree can be added after one that has the largest id" {
  tab = open_tab("/")
  restore(tab, json.encode(book_with_ids(largest, 1, 1)))
  submit(tab, "Add a tree", [("Name", "Whip")])
  expect tab.texts(css("nav a")) == ["Elder", "Whip"]
}

test "whatever its ids, a notebook can be added to, read and backed up" {
  set_time_limit(120s)
  id = each(largest, largest - 1, largest - 3, 0, -1, -largest - 1)
  book = book_with_ids(id, id, id)
  is_from_file = each(false, true)
  tab = if is_from_file { open_tab("/") } else { open_book(book) }
  if is_from_file { restore(tab, json.encode(book)) }

  for name in ["North", "East"] {
    submit(tab, "Mark a branch", [("Name", name), ("Buds", "50")])
    submit(tab, "Log a storm or pruning", [("Date", "2025-03-14")])
  }

  log_visit(tab, "2025-03-20", "90", "50")
  expect tab.count(css(".events li")) == 3
  unmarked = "not yet marked"
  expect tab.texts(css(".visits tbody tr > :nth-child(-n+4)"))
    == ["Mar 10", "7", unmarked, unmarked, "Mar 20", "90", "50", unmarked]

  tab.click("Succession")
  submit(tab, "Add a young tree", [("Name", "Whip")])
  add_trees(tab, json.encode(example.sample))
  submit(tab, "Add a tree", [("Name", "Gate")])
  expect tab.texts(css("h1")) == ["Gate"]

  restore(tab, download_notebook(tab))
  expect tab.texts(css("nav a"))
    == ["Elder", "Whip", "Old Ferry Cherry", "Ferry Sapling", "Courtyard Sapling", "Gate"]
  for (name, question) in [
    ("Elder", "Can Whip succeed Elder?"),
    ("Ferry Sapling", "Can Ferry Sapling succeed Old Ferry Cherry?"),
  ] {
    tab.click(name)
    tab.click("Succession")
    expect tab.texts(css(".verdict h2")) == [question]
  }
}

const unsound = "That file isn't a notebook, or it breaks one of the rules."

fn with_lost_branch() -> Text {
  json.encode(book_with_ids(1, 1, 1)).replace(`"lost":[]`, `"lost":[9]`)
}

test "a file whose storm lost a branch that was never marked is refused" {
  tab = open_tab("/")
  open_file(tab, with_lost_branch())
  expect refusal(tab) == unsound and tab.stored_keys(:unsent).is_empty()
  expect not tab.is_visible("Add its trees to mine") and not tab.is_visible("Replace my notebook")
}

test "the same notebook still opens if it's already in the browser" {
  tab = open_saved(with_lost_branch())
  expect tab.has_text(css(".events"), "Lost: An unmarked branch") and tab.count(css(".alert")) == 0
}

test "a file is taken exactly when each loss is one that the form could have logged" {
  set_time_limit(120s)

  // The 2025 season marks branches 1 and 2, and only the 2024 season marks branch 3.
  var earlier = Season(2024), later = season_of([])
  earlier.set_branch(3, "West", 10)
  later.set_event(1, Event { date: march(12), kind: :storm, lost: [1] })
  later.set_event(2, Event { date: march(14), kind: each(EventKind.storm, EventKind.pruning) })
  book = book_of([tree_of("Elder", [season_of([])]), tree_of("Young", [earlier, later])])

  tab = open_tab("/")
  ids = ["", "0", "1", "2", "3"]
  for first in ids {
    for second in ids {
      lost = [first, second].filter(it => it != "").join(",")
      open_file(tab, json.encode(book).replace(`"lost":[]`, "\"lost\":[{lost}]"))
      is_possible = lost is "" | "1" | "2" | "1,2" | "2,1"
      expect tab.is_visible("Replace my notebook") == is_possible
      expect refusal(tab) == if is_possible { "" } else { unsound }
      tab.click("Close")
    }
  }
}

// The year's first and last days, with an answer about a branch that isn't there.
fn odd_season(year: time.Year, buds: Buds) -> Season {
  (first, last) = (Date { year, month: 1, day: 1 }, Date { year, month: 12, day: 31 })
  stray = Drop { branch: 9, since: last, was: 0, now: max_buds }
  var season = Season(year)
  season.set_branch(-1, "", buds)
  season.record(Visit { date: first, counts: Map.of([buds], it => (-1, it)) })
  season.record(Visit {
    date: last,
    counts: Map.of([0], it => (-1, it)),
    answer: Answer { reason: :storm, drops: [stray, stray] },
  })

  season.set_event(-1, Event { date: last, kind: :pruning, lost: [-1] })
  season
}

fn odd_book() -> Notebook {
  var book = Notebook.empty()
  seasons = [odd_season(0, 1), odd_season(2024, max_buds), Season(9999)]
  for (id, replaces) in [(1, 2), (2, 1), (3, 3), (4, largest)] {
    book.trees[id] = tree_of("", seasons, replaces: replaces)
  }

  book
}

test "every part of the page can show the oddest trees that a file is allowed" {
  set_time_limit(120s)
  book = odd_book()
  tab = open_tab("/")
  restore(tab, json.encode(book))
  for id in book.trees.keys() {
    for year in [0, 2024, 9999] {
      tab.visit("/?tree={id}&year={year}")
      expect tab.count(css(".visits tbody tr button")) == if year == 9999 { 0 } else { 2 }
      for form in ["Log a visit", "Log a storm or pruning", "New season"] {
        if year == 9999 and form == "Log a visit" { continue }  // It has no branch to count.
        tab.click(form)
        tab.click("Cancel")
      }

      tab.click("Season report")
      expect copy_report(tab).contains("{year} season")
      tab.click("Succession")
      expect tab.count(css(".proposal")) == if id <= 2 { 2 } else { 0 }
    }
  }
}

test "they can be merged too, beside the largest ids" {
  var mine = book_with_ids(largest, largest, largest)
  mine.change_season(largest, 2025, it => it.set_branch(largest, "", 9))
  var file = odd_book()
  file.start_season(4, odd_season(2025, 7))

  tab = preview_of(mine, file)
  tab.type(css(".their-tree:last-of-type select"), "Merge into my Elder")
  tab.click("Merge")
  expect tab.count(css("nav a")) == 4
  tab.type("Season", "2025 season")
  expect tab.count(css(".visits tbody tr")) == 3 and tab.is_visible("Pruning on Dec 31")
}

test "a storm can't join one of mine that lost an unmarked branch, and the preview says so" {
  var season = season_of([])
  season.set_event(1, Event { date: march(12), kind: :storm, lost: [1] })
  file = json.encode(book_of([tree_of("Elder", [season])]))

  tab = open_saved(file.replace(`"lost":[1]`, `"lost":[9]`))
  open_file(tab, file)
  tab.click("Merge into mine")
  expect tab.texts(css(".left-out"))
    == ["Their storm on Mar 12 is left out. Yours that day lost a branch that isn't marked."]
}
