import test_tabs { css }
import ../fixtures { march, north, season_of, south, visit }
import ../rules/entries { Event }
import ./driving { log_visit, open_on, ranges, refusal, submit }

with test_tabs

test "a pruned branch leaves the sample, and can't be counted afterward" {
  tab = open_on(season_of([visit(20, 30, 5), visit(24, 50, none)]))
  expect ranges(tab)[1] == "Not seen by Mar 20"

  tab.click("Log a storm or pruning")
  tab.type("What happened", "Pruning")
  tab.type("Date", "2025-03-19")
  tab.click(css("dialog label", text: "North"))
  tab.click("Save")
  expect refusal(tab) == "A branch lost on Mar 19 can't have a count on Mar 20."

  tab.type("Date", "2025-03-22")
  tab.click("Save")
  expect tab.texts(css(".events span, .events small")) == ["Pruning on Mar 22", "Lost: North."]
  expect ranges(tab)[1] == "Mar 21–24"
  expect tab.texts(css(".branch small")) == ["50 of 60 open", "40 buds, lost"]

  log_visit(tab, "2025-03-26", "55", "0")
  expect refusal(tab) == "A branch lost on Mar 22 can't have a count on Mar 26."
}

// A test's clock starts on March 1, 2027.
test "a storm or pruning is for today unless it's changed, and can't be for a later day" {
  (kind, later) = (each("Storm", "Pruning"), each("2027-03-02", "2027-12-31"))
  tab = open_on(season_of([], year: 2027))
  submit(tab, "Log a storm or pruning", [("What happened", kind), ("Date", later)])
  expect refusal(tab) == "That day hasn't come yet."
  tab.click("Cancel")
  expect tab.count(css(".events li")) == 0

  submit(tab, "Log a storm or pruning", [("What happened", kind)])
  submit(tab, "Edit {kind} on Mar 1", [("Date", later)])
  expect refusal(tab) == "That day hasn't come yet."
  tab.click("Cancel")
  expect tab.texts(css(".events span")) == ["{kind} on Mar 1"]
}

test "correcting an entry changes that one, and keeps what wasn't retyped" {
  var season = season_of([])
  season.set_event(1, Event { date: march(10), kind: :pruning, lost: [south, north], note: "Saw" })
  season.set_event(2, Event { date: march(15), kind: :storm, note: "Hail" })
  tab = open_on(season)
  tab.click("Edit Pruning on Mar 10")
  tab.click(css("dialog label", text: "South"))
  tab.type("Date", "2025-03-20")
  tab.click("Save")
  expect tab.texts(css(".events span, .events small"))
    == ["Storm on Mar 15", "Hail", "Pruning on Mar 20", "Lost: North. Saw"]
}
