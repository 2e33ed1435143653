import test_tabs { css }
import ../fixtures { season_of, visit }
import ./driving { log_visit, open_on, ranges, refusal }

test "a pruned branch leaves the sample, and can't be counted afterward" with test_tabs {
  tab = open_on(season_of([visit(20, 30, 5), visit(24, 50, none)]))
  expect ranges(tab)[1] == "Not seen by Mar 20"

  tab.click("Log a storm or pruning")
  tab.type("What happened", "Pruning")
  tab.type("Date", "2025-03-19")
  tab.click(css("dialog label", text: "North"))
  tab.click("Save")
  expect refusal(tab) == "A branch lost on Mar 19 can't have a count on Mar 20."

  tab.type("Date", "2025-03-22")
  tab.click("Save")
  expect tab.texts(css(".events span, .events small")) == ["Pruning on Mar 22", "Lost: North."]
  expect ranges(tab)[1] == "Mar 21–24"
  expect tab.texts(css(".branch small")) == ["50 of 60 open", "40 buds, lost"]

  log_visit(tab, "2025-03-26", "55", "0")
  expect refusal(tab) == "A branch lost on Mar 22 can't have a count on Mar 26."
}
