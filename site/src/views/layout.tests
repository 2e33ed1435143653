// What has to fit a phone or a sheet of paper. Each test asks about the layout, which moves it to
// Chromium, where a click has to reach its target.
import json
import test_tabs { BrowserTab, css }
import ../fixtures { book_of, march, tree_of }
import ../rules/entries { BranchId, Event, Flowers, Visit, max_buds }
import ../rules/notebook { Notebook }
import ../rules/season { Season }
import ../rules/tree { Profile }
import ./driving { open_book, open_file }
import ./tree_screen { Part }

with test_tabs

// People name things with a word, with a phrase, or with a code that has no spaces.
const names: List<Text> = ["Gate", "South, red ribbon", "PrunusYedoensisSomeiYoshino2019"]

fn crowded_season(name: Str, branches: Int) -> Season {
  var season = Season(2025)
  for id in 1..=branches { season.set_branch(id, "{name} {id}", 400) }

  for (day, open) in [(10, 0), (20, 300), (24, 200)] {
    var counts = Map<BranchId, Flowers>()
    for id in 1..=branches { counts[id] = open }
    counted_by: Text? = if day == 20 { name } else { none }
    season.record(Visit { date: march(day), counts, note: name, counted_by })
  }

  season
}

fn crowded_book(name: Str, trees: Int, branches: Int) -> Notebook {
  season = crowded_season(name, branches)
  book_of(List.filled_by(trees, at => tree_of("{name} {at + 1}", [season])))
}

test "a sixth tree can be opened on a phone" {
  set_time_limit(120s)
  tab = open_book(book_of(List.filled_by(6, at => tree_of("Riverside Cherry {at + 1}"))))
  tab.resize(360, 740)
  expect not tab.overflows_horizontally(css("html"))
  tab.click("Riverside Cherry 6")
  expect tab.texts(css("h1")) == ["Riverside Cherry 6"]
}

test "on a phone every tree can be opened and counted, however many and whatever their names" {
  set_time_limit(120s)
  (name, trees) = (names[each(0..names.size)], each(2, 12))
  tab = open_book(crowded_book(name, trees, 4))
  tab.resize(360, 740)
  for number in [trees, 1] {
    tab.click(css("nav a", text: "{name} {number}"))
    expect tab.texts(css("h1")) == ["{name} {number}"]
    expect not tab.overflows_horizontally(css("html, nav a"))
  }

  for form in ["Log a visit", "Log a storm or pruning", "New season"] {
    tab.click(form)
    expect not tab.overflows_horizontally(css("dialog, dialog label"))
    tab.click("Cancel")
  }
}

test "the desktop sidebar's buttons stay in view beside 30 trees, and every tree can be opened" {
  set_time_limit(120s)
  (width, height) = each((1280, 720), (800, 420))
  tab = open_book(crowded_book("Riverside Cherry", 30, 2))
  tab.resize(width, height)
  for number in [1, 30] {
    tab.click(css("nav a", text: "Riverside Cherry {number}"))
    expect tab.texts(css("h1")) == ["Riverside Cherry {number}"]
    for distance in [5000.0, -5000.0] {
      tab.scroll_by(css("main"), 0.0, distance)
      buttons = tab.bounding_boxes(css(".tools button"))
      expect buttons.size == 5
        and buttons.all(it => 0.0 <= it.y and it.y + it.height <= F64(height))
    }
  }
}

// It has a clash, a visit and a season that are left out, a new tree and a made-up one.
fn crowded_file(name: Str) -> Notebook {
  var file = crowded_book(name, 4, 4)
  file.set_profile(3, Profile { name: "{name} 3", replaces: 1 })
  file.trees[4].is_example = true
  file.change_season(2, 2025, it => it.set_branch(5, name, 9))
  file.change_season(1, 2025, it => {
    it.set_branch(1, "{name} 1", 500)
    for (day, open) in [(15, 5), (20, 299), (22, 450)] {
      visit = Visit {
        date: march(day),
        counts: Map.of_pairs([(1, open)]),
        note: name,
        counted_by: name,
      }

      it.record(visit, replacing: visit.date)
    }
  })

  file
}

test "the preview of a merge fits a phone, whatever the names" {
  set_time_limit(120s)
  name = names[each(0..names.size)]
  tab = open_book(crowded_book(name, 2, 4))
  tab.resize(360, 740)
  open_file(tab, json.encode(crowded_file(name)))
  expect not tab.overflows_horizontally(css("dialog"))
  tab.click("Merge into mine")
  tab.click("Take theirs")
  expect tab.count(css(".left-out")) == 2 and tab.count(css(".fate")) == 2
  expect not tab.overflows_horizontally(css("html, dialog, dialog :is(section, fieldset, p, dl)"))
  box = tab.bounding_box(css("dialog"))
  expect 0.0 <= box.x and box.x + box.width <= 360.0
  tab.click("Merge")
  expect tab.count(css("nav a")) == 3 and not tab.overflows_horizontally(css("html"))
}

// Each visit's counts go to the branches in order, and it skips the rest.
fn visit_with(day: Int, counts: [Flowers], note: Str = "") -> Visit {
  Visit {
    date: march(day),
    counts: Map.of_pairs(List.filled_by(counts.size, at => (at + 1, counts[at]))),
    note,
  }
}

fn mostly_skipped_season(branches: Int) -> Season {
  var season = Season(2025)
  for id in 1..=branches { season.set_branch(id, "Branch {id}", 100) }
  season.record(visit_with(20, List.filled(branches, 0)))
  season.record(visit_with(24, [3], note: "rain, left early"))
  season.record(visit_with(27, List.filled(branches, 90)))
  season
}

// It has the largest count, each word for a missing one, a long note, and a possibly missed stage.
fn widest_season(name: Str, branches: Int) -> Season {
  var season = Season(2025)
  for id in 1..=branches {
    season.set_branch(id, "{name} {id}", max_buds)
    if id == 1 { season.record(visit_with(10, [0])) }
  }

  season.record(visit_with(12, List.filled(branches, 0)))
  season.record(visit_with(14, [1]))
  season.record(visit_with(20, List.filled(branches, max_buds / 2)))
  season.record(Visit { ..visit_with(22, [max_buds], note: name.repeat(9)), counted_by: name })
  season.set_event(1, Event { date: march(23), kind: :storm, lost: season.branches.keys()[1..] })
  season.record(visit_with(24, [0]))
  season
}

// A sheet of A4 with the usual margins is just over 680 pixels wide.
fn open_printout(book: Notebook) -> BrowserTab {
  tab = open_book(book)
  tab.resize(680, 1000)
  tab.set_printing(true)
  tab
}

type Sample = crowded | mostly_skipped | widest

fn Sample.seasons(self, branches: Int) -> List<Season> {
  match self {
    :crowded => names.map(name => crowded_season(name, branches))
    :mostly_skipped => [mostly_skipped_season(branches)]
    :widest => names.map(name => widest_season(name, branches))
  }
}

const printed_parts = "html, .caveats, .visits, .data-table, .data-table :is(table, tr, td, th)"

test "nothing on a printout is cut off, however many branches and whatever their names" {
  set_time_limit(120s)
  (sample, branches) = each<(Sample, Int)>(
    (:crowded, 2),
    (:crowded, 4),
    (:crowded, 10),
    (:mostly_skipped, 10),
    (:mostly_skipped, 18),
    (:mostly_skipped, 30),
    (:widest, 6),
    (:widest, 7),
    (:widest, 8),
    (:widest, 40),
  )
  var book = Notebook.empty()
  for at, season in sample.seasons(branches) {
    _ = book.add_tree(tree_of(names[at], [season], replaces: book.trees.keys().first()))
  }

  // Every page takes a while in Chromium, so only the widest seasons try the other parts.
  parts = Part.all.filter(it => it == :report or sample == :widest)
  tab = open_printout(book)
  for id, printed in book.trees {
    for part in parts {
      tab.visit("/?tree={id}&part={part.name}")
      expect tab.count(css(".data-table")) > 0
      expect not tab.overflows_horizontally(css(printed_parts))
      if part != :report { continue }

      notes = printed.seasons[0].visits.map(it => copy it.note).filter(it => it != "")
      cells = tab.texts(css(".visits td.wrap")).filter(it => it != "")
      expect cells.size == notes.size and not tab.is_visible("Download CSV")
      for at, note in notes { expect cells[at].starts_with(note) }
    }
  }
}

test "with many branches, each visit prints as a block that has its finding, counts and note" {
  set_time_limit(120s)
  branches = each(10, 18, 30)
  tab = open_printout(book_of([tree_of("Elder", [mostly_skipped_season(branches)])]))
  tab.visit("/?part=report")
  for words in ["Short of first bloom", "Can't tell", "Full bloom", "rain, left early"] {
    expect tab.has_text(css(".visits"), words)
  }

  // Each count is below its day, and has a line above it for its branch's name.
  for at, (day, first, rest) in [
    ("Mar 20", "0", "0"), ("Mar 24", "3", "skipped"), ("Mar 27", "90", "90"),
  ] {
    row = ".visits tbody tr:nth-child({at + 1})"
    expect tab.texts(css("{row} .day")) == [day]
    heading = tab.bounding_box(css("{row} .day"))
    for (id, count) in [(1, first), (branches, rest)] {
      cell = css("{row} td[data-label='Branch {id}']")
      box = tab.bounding_box(cell)
      expect tab.texts(cell) == [count]
      expect box.y >= heading.y + heading.height and box.height > 1.5 * heading.height
    }
  }
}
