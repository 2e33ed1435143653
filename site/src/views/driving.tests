// The helpers that the page tests share. ../fixtures has the data that they open the page on.
import csv
import json
import test_tabs { BrowserTab, css, open_tab }
import ../fixtures { book_of, tree_of }
import ../rules/notebook { Notebook }
import ../rules/season { Season }

// Opens the page on a notebook that has just one tree, with this season.
pub fn open_on(season: Season) -> BrowserTab { open_book(book_of([tree_of("Elder", [season])])) }

// Opens the page on a young tree, which has been proposed to replace the original.
pub fn open_on_pair(original: Season, young: Season) -> BrowserTab {
  tab = open_book(book_of([tree_of("Elder", [original]), tree_of("Whip", [young], replaces: 1)]))
  tab.click("Whip")
  tab
}

pub fn open_book(book: Notebook) -> BrowserTab { open_saved(json.encode(book)) }

// Opens the page in a browser that has this text saved as its notebook.
pub fn open_saved(text: Str) -> BrowserTab {
  tab = open_tab("/")
  tab.store(:unsent, "notebook", text)
  tab.reload()
  tab
}

// A tab that hasn't heard of the save is like one that was asleep.
pub fn save_elsewhere(tab: BrowserTab, book: Notebook, is_heard: Bool = true) {
  tab.store(:unsent, "notebook", json.encode(book), is_heard: is_heard)
}

pub fn saved_text(tab: BrowserTab) -> Text {
  tab.stored(:unsent, "notebook") else panic("nothing is saved")
}

pub fn saved_book(tab: BrowserTab) -> Notebook { json.decode<Notebook>(saved_text(tab)) }

// Chooses a file with this text under "Back up or share".
pub fn open_file(tab: BrowserTab, text: Str) {
  tab.click("Back up or share")
  tab.add_file("notebook.json", "application/json", text.bytes)
  tab.type(css("input[type=file]"), "notebook.json")
}

// Replaces the tab's notebook with a file that has this text.
pub fn restore(tab: BrowserTab, text: Str) {
  open_file(tab, text)
  tab.click("Replace my notebook")
  tab.click("Replace it")
}

// Adds the trees of a file that has this text beside the tab's own.
pub fn add_trees(tab: BrowserTab, text: Str) {
  open_file(tab, text)
  tab.click("Add its trees to mine")
}

pub fn open_preview(tab: BrowserTab, file: Notebook) {
  open_file(tab, json.encode(file))
  tab.click("Merge into mine")
}

pub fn preview_of(mine: Notebook, file: Notebook) -> BrowserTab {
  tab = open_book(mine)
  open_preview(tab, file)
  tab
}

pub fn download_notebook(tab: BrowserTab) -> Text {
  tab.click("Back up or share")
  tab.click("Download the notebook")
  tab.click("Close")
  last_download(tab)
}

pub fn last_download(tab: BrowserTab) -> Text {
  tab.downloads().last()?.text() else panic("nothing was downloaded")
}

// Opens a form by its button, types in the fields that are named, and saves it.
pub fn submit(tab: BrowserTab, button: Str, fields: [(Text, Text)]) {
  tab.click(button)
  for (label, text) in fields { tab.type(label, text) }
  tab.click("Save")
}

pub fn log_visit(tab: BrowserTab, date: Str, on_south: Str, on_north: Str) {
  submit(tab, "Log a visit", [("Date", date), ("South", on_south), ("North", on_north)])
}

pub fn ranges(tab: BrowserTab) -> List<Text> { tab.texts(css(".range")) }

// Each stage's range, followed by its likely day if it has one.
pub fn cards(tab: BrowserTab) -> List<Text> {
  ["first", "full"].map(it => tab.texts(css(".stage-{it} :is(.range, .likely)")).join(" | "))
}

// Each visit's day, its counts on A and B, and who counted it.
pub fn visits_in(tab: BrowserTab) -> List<Text> {
  cells = ":is(td:nth-child(-n+3), th, .credit)"
  List.filled_by(
    tab.count(css(".visits tbody tr")),
    at => tab.texts(css(".visits tbody tr:nth-child({at + 1}) {cells}")).join("|"),
  )
}

pub fn certainties(tab: BrowserTab) -> List<Text> { tab.texts(css(".certainty")) }

pub fn refusal(tab: BrowserTab) -> Text { tab.texts(css("dialog .alert")).join(" ") }

// The report has to be open for this and for the downloads below.
pub fn copy_report(tab: BrowserTab) -> Text {
  tab.click("Copy as text")
  tab.copied() else panic("nothing was copied")
}

pub fn download_csv(tab: BrowserTab) -> Text {
  tab.click("Download CSV")
  last_download(tab)
}

pub data CsvRow {
  tree: Text,
  place: Text,
  observer: Text,
  year: Int,
  stage: Text,
  earliest: Text,
  latest: Text,
  uncertainty: Text,
  method: Text,
  likely: Text,
}

pub CsvRow is csv.Csv

pub fn download_rows(tab: BrowserTab) -> List<CsvRow> { csv.decode<CsvRow>(download_csv(tab), ',') }

// Each row's stage, and its range's first and last day.
pub fn download_ranges(tab: BrowserTab) -> List<(Text, Text, Text)> {
  download_rows(tab).map(it => (copy it.stage, copy it.earliest, copy it.latest))
}
