import test_tabs { css }
import ../fixtures { march, season_of, visit }
import ../rules/entries { Event }
import ./driving { open_on }

test "the chart puts each visit, window and event where its date and count say" with test_tabs {
  // The axis runs from the 9th to the 19th, so a day is ten percent.
  var season =
    season_of([visit(10, 0, 0), visit(12, 20, none), visit(15, 40, 10), visit(18, 55, 35)])
  season.set_event(1, Event { date: march(13), kind: :storm })
  season.set_event(2, Event { date: march(30), kind: :pruning })
  tab = open_on(season)

  dots = [1, 2, 3, 4].map(n => css(".bloom-chart circle:nth-of-type({n})"))
  expect dots.map(dot => tab.attribute(dot, "cx") else "") == ["10%", "30%", "60%", "90%"]
  expect dots.map(dot => tab.attribute(dot, "cy") else "") == ["100%", "80%", "50%", "10%"]
  expect tab.attribute(css(".skipped"), "y2") == "40%"
  expect tab.attribute(css(".window.stage-first"), "x") == "10%"
  expect tab.attribute(css(".window.stage-first"), "width") == "20%"
  expect tab.attribute(css(".window.stage-full"), "x") == "60%"
  expect tab.attribute(css(".window.stage-full"), "width") == "30%"
  expect tab.attribute(css(".threshold line"), "y1") == "20%"
  expect tab.attribute(css(".event-mark line"), "x1") == "40%"
  expect tab.texts(css(".tick")) == ["Mar 10", "Mar 12", "Mar 14", "Mar 16", "Mar 18"]
}
