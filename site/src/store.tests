import test_tabs { css, wait }
import ./fixtures { season_of }
import ./views/driving { log_visit, open_on }

with test_tabs

test "a visit that the browser had no room for isn't called saved" {
  tab = open_on(season_of([]))
  log_visit(tab, "2025-03-10", "0", "0")
  expect tab.is_visible("Visit saved")

  tab.set_storage_full(true)
  log_visit(tab, "2025-03-14", "9", "0")
  wait(1s)
  expect not tab.is_visible("Visit saved")
}
