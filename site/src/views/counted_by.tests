// A visit that came from a teammate says who counted it.
import test_tabs { BrowserTab, css, open_tab }
import ../fixtures { season_of, visit }
import ../rules/entries { Visit }
import ./driving {
  add_trees, copy_report, download_csv, download_notebook, open_on, restore, submit,
}

with test_tabs

fn open_shared_season() -> BrowserTab {
  open_on(season_of([
    visit(10, 9, 9),
    Visit { ..visit(20, 6, 9), note: "Windy", counted_by: "Observer 2" },
  ]))
}

fn credits_in(tab: BrowserTab) -> List<List<Text>> {
  [1, 2].map(row => tab.texts(css(".visits tbody tr:nth-child({row}) .credit")))
}

test "the field notes and the report name who counted a visit, but the CSV doesn't" {
  tab = open_shared_season()
  expect credits_in(tab) == [[], ["Counted by Observer 2"]]
  tab.click("Season report")
  expect credits_in(tab) == [[], ["Counted by Observer 2"]]

  expect copy_report(tab).lines().filter(it => it.starts_with("- Mar")) == [
    "- Mar 10: South 9, North 9 (18% open).",
    "- Mar 20: South 6, North 9 (15% open). Counted by Observer 2. Windy",
  ]

  spreadsheet = download_csv(tab)
  expect spreadsheet.contains(
    "tree,place,observer,year,stage,earliest,latest,uncertainty,method,likely\r\n"
  )
  expect not spreadsheet.contains("Observer 2")
}

test "the name outlasts an answer, an edit and a backup" {
  tab = open_shared_season()
  tab.click("Natural petal fall")
  submit(tab, "Edit the visit on Mar 20", [("Date", "2025-03-21"), ("South", "12"), ("Note", "")])

  restored = open_tab("/", browser: "a new phone")
  backup = download_notebook(tab)
  if each(false, true) { restore(restored, backup) } else { add_trees(restored, backup) }
  restored.click(css("nav a", text: "Elder"))
  expect restored.is_visible("Edit the visit on Mar 21")
  expect credits_in(restored) == [[], ["Counted by Observer 2"]]
}
