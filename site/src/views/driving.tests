// Helpers for the page tests.
import csv
import json
import test_tabs { BrowserTab, css, open_tab }
import ../rules/notebook { Notebook }
import ../rules/season { Season }
import ../rules/tree { Profile, Tree }

// Opens the page on a notebook that has just one tree, with this season.
pub fn open_on(season: Season) -> BrowserTab {
  var book = Notebook.empty()
  id = book.add_tree(Tree(Profile { name: "Elder" }))
  book.start_season(id, season)
  open_book(book)
}

// Opens the page on a young tree, which has been proposed to replace the original.
pub fn open_on_pair(original: Season, young: Season) -> BrowserTab {
  var book = Notebook.empty()
  original_id = book.add_tree(Tree(Profile { name: "Elder" }))
  book.start_season(original_id, original)
  young_id = book.add_tree(Tree(Profile { name: "Whip", replaces: original_id }))
  book.start_season(young_id, young)

  tab = open_book(book)
  tab.click("Whip")
  tab
}

// A notebook of trees that have these names, and one season each.
pub fn book_of(trees: [(Text, Season)]) -> Notebook {
  var book = Notebook.empty()
  for (name, season) in trees {
    book.start_season(book.add_tree(Tree(Profile { name })), season)
  }

  book
}

pub fn open_book(book: Notebook) -> BrowserTab {
  tab = open_tab("/")
  tab.store(:unsent, "notebook", json.encode(book))
  tab.reload()
  tab
}

// Chooses a file with this text under "Back up or share".
pub fn open_file(tab: BrowserTab, text: Str) {
  tab.click("Back up or share")
  tab.add_file("notebook.json", "application/json", text.bytes)
  tab.type(css("input[type=file]"), "notebook.json")
}

pub fn download_notebook(tab: BrowserTab) -> Text {
  tab.click("Back up or share")
  tab.click("Download the notebook")
  tab.click("Close")
  tab.downloads().last()?.text() else panic("nothing was downloaded")
}

// Opens a form by its button, types in the fields that are named, and saves it.
pub fn submit(tab: BrowserTab, button: Str, fields: [(Text, Text)]) {
  tab.click(button)
  for (label, text) in fields { tab.type(label, text) }
  tab.click("Save")
}

pub fn log_visit(tab: BrowserTab, date: Str, on_south: Str, on_north: Str) {
  submit(tab, "Log a visit", [("Date", date), ("South", on_south), ("North", on_north)])
}

pub fn ranges(tab: BrowserTab) -> List<Text> { tab.texts(css(".range")) }

pub fn refusal(tab: BrowserTab) -> Text { tab.texts(css("dialog .alert")).join(" ") }

pub data StageRow { stage: Text, earliest: Text, latest: Text }
pub StageRow is csv.Csv

// The report has to be open.
pub fn download_rows(tab: BrowserTab) -> List<StageRow> {
  tab.click("Download CSV")
  csv.decode<StageRow>(tab.downloads()[0].text(), ',')
}
