import test_tabs { css }
import ../fixtures { season_of, visit }
import ./driving { open_on, submit }

with test_tabs

const asked = "Why did counts run backward on Mar 24?"

test "correcting the count removes the question" {
  tab = open_on(season_of([visit(20, 30, 5), visit(24, 4, 9)]))
  expect tab.is_visible(asked) and tab.is_visible("South fell to 4 from 30 on Mar 20.")
  submit(tab, "Correct the count", [("South", "40")])
  expect tab.count(css(".question")) == 0
}

test "a storm can be blamed once it's logged, and only while it is" {
  tab = open_on(season_of([visit(20, 30, 5), visit(24, 4, 9)]))
  expect not tab.is_visible("Storm damage")
  submit(tab, "Log a storm or pruning", [("Date", "2025-03-22")])
  tab.click("Storm damage")
  expect tab.is_visible("Counts fell on Mar 24: storm damage.") and not tab.is_visible(asked)
  tab.click("Edit Storm on Mar 22")
  tab.click("Delete")
  expect tab.is_visible(asked)
}

test "a storm isn't offered if it came before one of the fallen branches was last counted" {
  tab = open_on(season_of([visit(18, 30, 5), visit(22, none, 9), visit(24, 4, 8)]))
  submit(tab, "Log a storm or pruning", [("Date", "2025-03-20")])
  expect tab.texts(css(".question button"))
    == ["Natural petal fall", "Checked, cause unknown", "Correct the count"]
}

test "an answer outlasts a new note, and can be taken back" {
  tab = open_on(season_of([visit(20, 30, 5), visit(24, 4, 9)]))
  tab.click("Natural petal fall")
  submit(tab, "Edit the visit on Mar 24", [("Note", "Windy")])
  tab.click("Reopen")
  expect tab.is_visible(asked)
}
