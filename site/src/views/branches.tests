import test_tabs { css }
import ../fixtures { season_of, visit }
import ./driving { open_on, ranges, refusal, submit }

with test_tabs

test "the slider replays the branches visit by visit" {
  tab = open_on(season_of([visit(10, 1, none), visit(15, 30, 40)]))
  expect tab.texts(css(".branch small")) == ["30 of 60 open", "40 of 40 open"]
  expect tab.count(css(".branch .open")) == 18 + 36

  tab.type("Visit shown", "0")
  expect tab.texts(css(".branch small")) == ["1 of 60 open", "40 buds, not counted"]
  expect tab.count(css(".branch .open")) == 1
}

test "a branch's buds can be corrected, but not to fewer than a count" {
  tab = open_on(season_of([visit(15, 30, 30)]))
  submit(tab, "Edit South", [("Buds", "29")])
  expect refusal(tab) == "30 flowers were counted on Mar 15, so it can't have fewer buds than that."
  tab.type("Buds", "35")
  tab.click("Save")
  expect ranges(tab)[1] == "Mar 15 or earlier"

  submit(tab, "Mark a branch", [("Name", "West"), ("Buds", "25")])
  expect ranges(tab)[1] == "Mar 15 or earlier"
}

test "a branch can be deleted only if it has no history" {
  tab = open_on(season_of([visit(15, 30, none)]))
  tab.click("Edit South")
  tab.click("Delete")
  expect refusal(tab)
    == "This branch is in a visit or an event. If the tree has lost it, log the storm or pruning."
  tab.click("Cancel")
  tab.click("Edit North")
  tab.click("Delete")
  expect tab.texts(css(".branch strong")) == ["South"]
}
