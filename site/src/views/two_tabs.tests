// What becomes of an open form when another tab changes the notebook.
import test_tabs { open_tab }
import ../fixtures { season_of }
import ./driving { open_on, submit }

with test_tabs

test "counts that are being typed outlast a new season in another tab" {
  tab = open_on(season_of([]))
  tab.click("Log a visit")
  tab.type("North", "30")
  submit(open_tab("/"), "New season", [("Buds on branch 1", "70"), ("Buds on branch 2", "50")])
  expect tab.is_visible("New visit") and tab.value("North") == "30"
}
