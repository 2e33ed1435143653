// What Succession says when a stage that nobody saw counts against a tree.
import random
import test_tabs { BrowserTab, css }
import time { Date }
import ../fixtures { april, book_of, march, one_branch, season_of, tree_of, visit }
import ../rules/entries { Flowers }
import ./driving { open_book, submit }

with test_tabs

const limit = "If its peak passed between visits, only a count that falls can show it."

// Elder came to first bloom on Mar 24–25, and to full bloom on Mar 31 – Apr 1.
fn open_proposal(later_counts: [(Date, Flowers)], is_young_original: Bool = false) -> BrowserTab {
  var book = book_of([
    tree_of("Elder", [
      one_branch([(march(23), 0), (march(25), 8), (march(30), 70), (april(1), 90)]),
    ]),
    tree_of("Young", [one_branch([(march(23), 0), (march(25), 8)] + later_counts)]),
  ])
  if is_young_original {
    book.trees[1].profile.replaces = 2
  } else {
    book.trees[2].profile.replaces = 1
  }

  tab = open_book(book)
  tab.click("Succession")
  tab
}

fn notes_in(tab: BrowserTab) -> List<Text> { tab.texts(css(".proposal .unseen")) }

// The range is the replacement's full bloom.
fn range_and_verdict(tab: BrowserTab) -> List<Text> {
  tab.texts(css(".gaps tbody tr:last-child > :nth-child(3)")) + tab.texts(css(".verdict strong"))
}

test "a tree that's turned down for a stage that nobody saw is named, on either side" {
  is_young_original = each(false, true)
  tab = open_proposal([(april(8), 30)], is_young_original: is_young_original)
  expect range_and_verdict(tab)
    == [if is_young_original { "Mar 31 – Apr 1" } else { "Not seen by Apr 8" }, "Not recommended"]
  expect notes_in(tab) == ["Young wasn't seen at full bloom in 2025. {limit}"]
}

test "a count that falls takes the sentence away, with the verdict" {
  tab = open_proposal([(april(8), 30)])
  tab.click("Young")
  submit(tab, "Log a visit", [("Date", "2025-04-10"), ("South", "10")])
  tab.click("Succession")
  expect range_and_verdict(tab) == ["Possibly missed, after Mar 25", "Not enough evidence yet"]
  expect notes_in(tab).is_empty()
}

test "nothing is said of a stage that isn't outside, or that was seen" {
  close = open_proposal([(march(30), 60)])
  expect range_and_verdict(close) == ["Not seen by Mar 30", "Not enough evidence yet"]
  expect notes_in(close).is_empty()

  seen = open_proposal([(april(8), 30), (april(12), 85)])
  expect range_and_verdict(seen) == ["Apr 9–12", "Not recommended"] and notes_in(seen).is_empty()
}

test "there's a sentence for just those rows that are outside and read “Not seen by”" {
  set_time_limit(120s)
  var draws = random.new(1)
  var book =
    book_of([tree_of("Elder", [season_of([])]), tree_of("Young", [season_of([])], replaces: 1)])
  for year in 1925..2025 {
    for id in [1, 2] {
      visits = [5, 12, 19, 26].map(day => {
        (on_south, on_north) =
          [(0, 0), (0, 0), (20, 0), (60, 40)][draws.below(if day < 19 { 3 } else { 4 })]
        visit(day, on_south, on_north, year: year)
      })

      book.start_season(id, season_of(visits, year: year))
    }
  }

  tab = open_book(book)
  tab.click("Succession")
  var expected = List<Text>()
  for row in 1..=tab.count(css(".gaps tbody tr")) {
    at = ".gaps tbody tr:nth-child({row})"
    if tab.attribute(css("{at} svg"), "aria-label") != "outside" { continue }
    cells = tab.texts(css("{at} > *"))
    (year, stage) = cells[0].cut(' ')
    for (name, range) in [("Elder", cells[1]), ("Young", cells[2])] {
      if range.starts_with("Not seen by") {
        expected.push("{name} wasn't seen at {stage else ""} in {year}. {limit}")
      }
    }
  }

  expect ["Elder", "Young", "first", "full"].all(word => expected.any(it => it.contains(word)))
  expect notes_in(tab) == expected
}
