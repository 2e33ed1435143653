import test_tabs { css, open_blank_tab, open_tab, wait }
import ../fixtures { march, north, season_of, visit }
import ../rules/entries { Event }
import ./driving { log_visit, open_on, ranges, refusal, submit }

with test_tabs

test "each visit narrows the dates, and they outlast a reload" {
  tab = open_on(season_of([]))
  log_visit(tab, "2025-03-20", "10", "2")
  expect ranges(tab) == ["Mar 20 or earlier", "Not seen by Mar 20"]
  log_visit(tab, "2025-03-12", "0", "0")
  log_visit(tab, "2025-03-25", "45", "")
  log_visit(tab, "2025-04-02", "50", "30")
  tab.reload()
  expect ranges(tab) == ["Mar 13–20", "Mar 21 – Apr 2"]
  expect tab.texts(css(".visits tbody :is(td, th)")).filter(it => not it.is_empty()).join("|")
    == [
      "Mar 12|0|0|0%|Short of first bloom",
      "Mar 20|10|2|12%|In bloom, short of full",
      "Mar 25|45|skipped|45–85%|In bloom, maybe full",
      "Apr 2|50|30|80%|Full bloom",
    ].join("|")
}

test "a visit that can't be right is refused, and what was typed stays" {
  (date, on_south, reason) = each(
    ("2025-03-22", "61", "South has only 60 buds recorded."),
    ("2025-03-22", "", "Count at least one branch. Enter 0 if nothing is open yet."),
    ("2025-03-20", "9", "There's already a visit on Mar 20. Edit that one instead."),
    ("2024-03-22", "9", "This is the 2025 season, so the date has to be in 2025."),
  )
  tab = open_on(season_of([visit(20, 0, 0)]))
  log_visit(tab, date, on_south, "")
  expect refusal(tab) == reason and tab.value("South") == on_south
  tab.click("Cancel")
  expect ranges(tab) == ["Not seen by Mar 20", "Not seen by Mar 20"]
}

test "a count that isn't a number isn't saved as a skipped branch" {
  tab = open_on(season_of([]))
  log_visit(tab, "2025-03-20", each("1o", "-3", "2.5"), "4")
  expect tab.is_visible("New visit") and ranges(tab).is_empty()
}

test "a visit is for today unless it's changed, and can't be for tomorrow" {
  tab = open_on(season_of([], year: 2027))
  log_visit(tab, "2027-03-02", "0", "0")
  expect refusal(tab) == "That day hasn't come yet."
  tab.click("Cancel")
  submit(tab, "Log a visit", [("South", "9")])
  expect ranges(tab) == ["Mar 1 or earlier", "Not seen by Mar 1"]
}

test "a visit in a past season starts with no date" {
  tab = open_on(season_of([]))
  tab.click("Log a visit")
  expect tab.value("Date") == ""
}

test "today is the observer's day, and not the day in UTC" {
  // It's just after 09:00 UTC on March 1, which is still February in Honolulu.
  open_on(season_of([], year: 2027)).close()
  tab = open_blank_tab()
  tab.set_time_zone("Pacific/Honolulu")
  tab.visit("/")
  tab.click(each("Log a visit", "Log a storm or pruning"))
  expect tab.value("Date") == "2027-02-28"
  tab.type("Date", "2027-03-01")
  tab.click("Save")
  expect refusal(tab) == "That day hasn't come yet."
}

test "a count that runs backward is questioned as it's typed" {
  tab = open_on(season_of([visit(10, 2, 2), visit(20, 30, 5)]))
  tab.click("Log a visit")
  tab.type("Date", "2025-03-22")
  tab.type("South", "13")
  expect tab.texts(css(".counts small")) == ["Down from 30 on Mar 20. Count again?", "of 40 buds"]
  tab.click("Cancel")

  tab.click("Edit the visit on Mar 20")
  tab.type("Date", "2025-03-22")
  tab.type("South", "13")
  expect tab.texts(css(".counts small")) == ["of 60 buds", "of 40 buds"]
}

test "a count above the buds, or on a lost branch, is questioned as it's typed" {
  var season = season_of([])
  season.set_event(1, Event { date: march(21), kind: :storm, lost: [north] })
  tab = open_on(season)
  tab.click("Log a visit")
  tab.type("Date", "2025-03-22")
  tab.type("South", "60")
  expect tab.texts(css(".counts small")) == ["of 60 buds", "Logged as lost"]
  tab.type("South", "61")
  expect tab.texts(css(".counts small")) == ["More than its 60 buds", "Logged as lost"]
}

test "a visit can be moved or deleted, and either can be undone" {
  tab = open_on(season_of([visit(10, 0, 0), visit(20, 9, 9)]))
  submit(tab, "Edit the visit on Mar 10", [("Date", "2025-03-08")])
  expect ranges(tab)[0] == "Mar 9–20"
  tab.click("Edit the visit on Mar 8")
  tab.click("Delete")
  expect ranges(tab)[0] == "Mar 20 or earlier"
  tab.click("Undo")
  expect ranges(tab)[0] == "Mar 9–20"
  tab.click("Undo the last change")
  expect ranges(tab)[0] == "Mar 11–20"
  tab.click("Redo")
  expect ranges(tab)[0] == "Mar 9–20"
}

test "a change that's been undone no longer offers to undo the one before" {
  tab = open_on(season_of([]))
  log_visit(tab, "2025-03-10", "0", "0")
  log_visit(tab, "2025-03-14", "9", "0")
  expect tab.is_visible("Visit saved")
  tab.click("Undo the last change")
  wait(1s)
  expect not tab.is_visible("Visit saved") and ranges(tab)[0] == "Not seen by Mar 10"
}

test "two tabs keep each other's visits, and neither can undo the other's" {
  tab = open_on(season_of([]))
  other = open_tab("/")
  other.click("Log a visit")
  other.type("Date", "2025-03-14")
  other.type("South", "9")
  log_visit(tab, "2025-03-10", "0", "0")
  other.click("Save")
  expect ranges(tab)[0] == "Mar 11–14" and ranges(other)[0] == "Mar 11–14"
  expect tab.is_disabled("Undo the last change")
  wait(1s)
  expect other.is_visible("Visit saved") and not tab.is_visible("Visit saved")
}

test "the table lists every visit of a busy season" {
  tab = open_on(season_of(List.filled_by(31, index => visit(index + 1, index, 0))))
  expect tab.count(css(".visits tbody tr")) == 31
}
