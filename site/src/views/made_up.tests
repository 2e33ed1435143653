// The example's reports mustn't pass for real ones.
import csv
import test_tabs { BrowserTab, css, open_tab }
import ../fixtures { season_of, visit }
import ./driving { download_notebook, open_file, open_on, submit }

with test_tabs

const sentence = "This is a made-up example, not an observation."

data Doubts { uncertainty: Text }
Doubts is csv.Csv

// Whether the open report says so on the page, in the copied text and at the start of each CSV
// row's uncertainty.
fn admissions(tab: BrowserTab) -> List<Bool> {
  tab.click("Copy as text")
  tab.click("Download CSV")
  file = tab.downloads().last()?.text() else ""
  rows = csv.decode<Doubts>(file, ',').map(it => it.uncertainty.starts_with(sentence))
  expect rows.has(true) == file.contains(sentence)
  expect file.lines()[0]
    .ends_with("tree,place,observer,year,stage,earliest,latest,uncertainty,method")
  [tab.has_text(css(".paper"), sentence), (tab.copied() else "").contains(sentence)] + rows
}

fn rename(tab: BrowserTab, name: Str) {
  tab.click("Tree and seasons")
  submit(tab, "Edit this tree", [("Name", name)])
}

test "a made-up tree says so, even renamed and passed on, and a real one beside it doesn't" {
  set_time_limit(120s)
  sender = open_tab("/", browser: "another volunteer's")
  rename(sender, "Mine")
  tab = open_on(season_of([visit(10, 0, 0), visit(20, 60, 40)]))
  open_file(tab, download_notebook(sender))
  tab.click("Add its trees to mine")

  for (name, is_made_up) in [("Mine", true), ("Elder", false)] {
    tab.click(name)
    tab.click("Season report")
    expect admissions(tab) == List.filled(4, is_made_up)
    tab.set_printing(true)
    expect tab.has_text(css("body"), sentence) == is_made_up
    tab.set_printing(false)
  }
}
