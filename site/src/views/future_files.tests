// A file can't bring in a day that hasn't come.
import clock { FakeClock }
import json
import random
import test_tabs { BrowserTab, css, open_blank_tab, open_tab }
import time { Date }
import ../fixtures { book_of, season_of, tree_of, visit }
import ../rules/entries { Event, EventKind, Visit }
import ../rules/notebook { Notebook }
import ../rules/season { Season }
import ../rules/tree { Profile, Tree }
import ./driving { open_book, open_file, preview_of, refusal }

with test_tabs

// It's 10:30 UTC on Jan 9, 2027.
with Clock = FakeClock { ms: 1_799_490_600_000 }

fn january(day: Int) -> Date { Date.of(2027, 1, day) else panic("January has no such day") }

fn choices_in(tab: BrowserTab) -> List<Text> {
  ["Merge into mine", "Add its trees to mine", "Replace my notebook"]
    .filter(it => tab.is_visible(it))
    .map(it => copy it)
}

fn ahead_of_time() -> Notebook {
  var stormy = season_of([], year: 2027)
  stormy.set_event(1, Event { date: january(11), kind: :storm })
  book_of([
    tree_of("Elder", [season_of([visit(23, 0, 0, year: 2030)], year: 2030)]),
    tree_of("Young", [stormy]),
  ])
}

test "a file with days that haven't come is refused, naming the earliest and its tree" {
  tab = open_tab("/")
  open_file(tab, json.encode(ahead_of_time()))
  expect choices_in(tab).is_empty() and tab.stored_keys(:unsent).is_empty()
  expect refusal(tab)
    == "Young has an entry on Jan 11, 2027, which hasn't come yet. Ask whoever sent the file to correct it."
}

test "a file may reach tomorrow, and have an empty season in any year" {
  var season = season_of([], year: 2027)
  season.record(Visit { ..visit(1, 0, 0), date: january(10) })
  var book = book_of([tree_of("Elder", [season])])
  book.start_season(1, Season(each(2028, 9999)))

  tab = open_tab("/")
  open_file(tab, json.encode(book))
  expect choices_in(tab) == ["Merge into mine", "Add its trees to mine", "Replace my notebook"]
}

test "a merge takes tomorrow's visit and storm from a teammate who's a day ahead" {
  var season = season_of([], year: 2027)
  season.record(Visit { ..visit(1, 0, 0), date: january(10) })
  season.set_event(1, Event { date: january(10), kind: :storm })

  tab = preview_of(
    book_of([tree_of("Elder", [season_of([], year: 2027)])]),
    book_of([tree_of("Elder", [season])]),
  )
  tab.click("Merge")
  expect tab.is_visible("Edit the visit on Jan 10") and tab.is_visible("Storm on Jan 10")
}

test "a notebook that's already in the browser opens, whatever its dates" {
  tab = open_book(ahead_of_time())
  expect tab.texts(css("nav a")) == ["Elder", "Young"] and tab.count(css(".alert")) == 0
  expect tab.is_visible("Edit the visit on Mar 23")
}

// With no kind, it's a visit.
fn enter(edit watched: Tree, date: Date, kind: EventKind?) {
  var season = watched.season_in(date.year) else season_of([], year: date.year)
  match kind {
    some(logged) => season.set_event(season.unused_event_id(), Event { date, kind: logged })
    none => season.record(Visit { ..visit(1, 0, 0), date }, replacing: date)
  }

  watched.put_season(season)
}

test "a file is refused exactly when any entry is past the observer's tomorrow, and says which" {
  set_time_limit(120s)
  (zone, tomorrow) = each(("Pacific/Pago_Pago", 9), ("UTC", 10), ("Pacific/Kiritimati", 11))
  var draws = random.new(tomorrow)
  tab = open_blank_tab()
  tab.set_time_zone(zone)
  tab.visit("/")

  kinds = [none, some(EventKind.storm), some(EventKind.pruning)]
  for _ in 0..40 {
    // The ids are out of order, so that "first in the file" can't be taken for the lowest.
    var book = Notebook.empty(), earliest: (Date, Text)? = none
    for id in [7, 2, 5] {
      var watched = Tree(Profile { name: "Tree {id}" })
      for _ in 0..draws.below(3) {
        date = Date {
          ..january(8 + draws.below(5)),
          year: [2026, 2027, 2027, 2028][draws.below(4)],
        }

        enter(edit watched, date, kinds[draws.below(3)])
        if date > january(tomorrow) and (earliest is none or date < (earliest?.0 else date)) {
          earliest = (date, "Tree {id} has an entry on Jan {date.day}, {date.year},")
        }
      }

      book.trees[id] = watched
    }

    open_file(tab, json.encode(book))
    if earliest is some((_, named)) {
      expect choices_in(tab).is_empty() and refusal(tab).starts_with(named)
    } else {
      expect choices_in(tab).size == 3 and refusal(tab) == ""
    }

    tab.click("Close")
  }

  expect tab.stored_keys(:unsent).is_empty()
}
