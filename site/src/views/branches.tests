import test_tabs { css }
import ../fixtures { season_of, visit }
import ./driving { open_on }

with test_tabs

test "the slider replays the branches visit by visit" {
  tab = open_on(season_of([visit(10, 1, none), visit(15, 30, 40)]))
  expect tab.texts(css(".branch small")) == ["30 of 60 open", "40 of 40 open"]
  expect tab.count(css(".branch .open")) == 18 + 36

  tab.type("Visit shown", "0")
  expect tab.texts(css(".branch small")) == ["1 of 60 open", "40 buds, not counted"]
  expect tab.count(css(".branch .open")) == 1
}
