// Helpers for the page tests.
import json
import test_tabs { BrowserTab, css, open_tab }
import ../rules/notebook { Notebook }
import ../rules/season { Season }
import ../rules/tree { Profile, Tree }

// Opens the page on a notebook that has just one tree, with this season.
pub fn open_on(season: Season) -> BrowserTab {
  var book = Notebook.empty()
  id = book.add_tree(Tree(Profile { name: "Elder" }))
  book.start_season(id, season)

  tab = open_tab("/")
  tab.store(:unsent, "notebook", json.encode(book))
  tab.reload()
  tab
}

// Opens a form by its button, types in the fields that are named, and saves it.
pub fn submit(tab: BrowserTab, button: Str, fields: [(Text, Text)]) {
  tab.click(button)
  for (label, text) in fields { tab.type(label, text) }
  tab.click("Save")
}

pub fn log_visit(tab: BrowserTab, date: Str, on_south: Str, on_north: Str) {
  submit(tab, "Log a visit", [("Date", date), ("South", on_south), ("North", on_north)])
}

pub fn ranges(tab: BrowserTab) -> List<Text> { tab.texts(css(".range")) }

pub fn refusal(tab: BrowserTab) -> Text { tab.texts(css("dialog .alert")).join(" ") }
