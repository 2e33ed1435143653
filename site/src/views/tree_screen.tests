import test_tabs { css, open_tab }
import ../fixtures { march, north, season_of, visit }
import ../rules/entries { Event }
import ./driving { open_on, refusal, submit }

with test_tabs

test "a new season keeps the standing branches' names, and asks for their buds again" {
  var last_year = season_of([])
  last_year.set_event(1, Event { date: march(9), kind: :storm, lost: [north] })
  tab = open_on(last_year)
  submit(tab, "New season", [("Year", "2025"), ("Buds on branch 1", "70")])
  expect refusal(tab) == "This tree already has a 2025 season."
  tab.type("Year", "2062")
  tab.click("Save")
  expect refusal(tab) == "A season can't be started more than a year ahead."
  tab.type("Year", "2026")
  tab.click("Save")
  expect tab.value("Season") == "2026"
  expect tab.texts(css(".branch strong, .branch small")) == ["South", "70 buds, not counted"]
}

test "next year's season can be started, but not the one after" {
  tab = open_on(season_of([]))
  submit(tab, "New season", [
    ("Year", "2029"), ("Buds on branch 1", "70"), ("Buds on branch 2", "50"),
  ])
  expect refusal(tab) == "A season can't be started more than a year ahead."
  tab.type("Year", "2028")
  tab.click("Save")
  expect tab.value("Season") == "2028"
}

test "a season or a tree is deleted only after a yes" {
  tab = open_on(season_of([visit(20, 0, 0)]))
  for choice in ["Cancel", "Delete the season"] {
    expect not tab.is_visible("No seasons yet")
    tab.click("Tree and seasons")
    tab.click("Delete the 2025 season")
    tab.click(choice)
  }

  expect tab.is_visible("No seasons yet")
  tab.click("Tree and seasons")
  tab.click("Edit this tree")
  tab.click("Delete")
  tab.click("Delete the tree")
  expect tab.is_visible("Add your first tree")
  tab.click("Undo")
  expect tab.texts(css("h1")) == ["Elder"]
}

test "the season that's deleted is the one that's open" {
  tab = open_tab("/?tree=2&year=2024")
  tab.click("Tree and seasons")
  tab.click("Delete the 2024 season")
  tab.click("Delete the season")
  expect tab.texts(css("select option")) == ["2026 season", "2025 season", "2023 season"]
}

test "a new season takes its branches from the latest" {
  tab = open_tab("/")
  submit(tab, "Edit South", [("Name", "Riverside")])
  tab.click("New season")
  expect tab.value("Branch 1") == "Riverside"
}

test "a tree can't be proposed to replace itself" {
  tab = open_tab("/?tree=2")
  tab.click("Tree and seasons")
  tab.click("Edit this tree")
  expect tab.texts(css("dialog option"))
    == ["No other tree", "Old Ferry Cherry", "Courtyard Sapling"]
}
