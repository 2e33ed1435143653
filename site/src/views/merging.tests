// The cases that the owner gave for merging a teammate's notebook.
import json
import test_tabs { BrowserTab, css }
import ../fixtures { count, march, my_book, my_spring, their_book, their_spring }
import ../rules/notebook { Notebook }
import ./driving { open_book, open_file, ranges }

with test_tabs

pub fn open_preview(tab: BrowserTab, file: Notebook) {
  open_file(tab, json.encode(file))
  tab.click("Merge into mine")
}

pub fn preview_of(mine: Notebook, file: Notebook) -> BrowserTab {
  tab = open_book(mine)
  open_preview(tab, file)
  tab
}

// How each season would change: what comes in, both ranges, and the questions.
fn changes(tab: BrowserTab) -> List<Text> {
  tab.texts(css("dialog :is(.coming-in, dd, .open-questions)"))
}

// Each visit's day, its counts on A and B, and who counted it.
pub fn visits_in(tab: BrowserTab) -> List<Text> {
  cells = ":is(td:nth-child(-n+3), th, .credit)"
  List.filled_by(
    tab.count(css(".visits tbody tr")),
    at => tab.texts(css(".visits tbody tr:nth-child({at + 1}) {cells}")).join("|"),
  )
}

const usual_changes: List<Text> = [
  "3 visits, 0 storms and 0 prunings come in.",
  "Mar 21–27 → Mar 25–27",
  "Mar 28 – Apr 4 → Apr 1–2",
  "0 questions will be open.",
]

const six_visits: List<Text> = [
  "Mar 20|0|0",
  "Mar 24|1|1|Counted by Observer 2",
  "Mar 27|10|10",
  "Mar 31|30|35|Counted by Observer 2",
  "Apr 2|40|42|Counted by Observer 2",
  "Apr 4|45|45",
]

test "a teammate's visits narrow my ranges, come in only once, and go with one Undo" {
  (mine, file) = (my_book(my_spring()), their_book(their_spring()))
  tab = preview_of(mine, file)
  expect changes(tab) == usual_changes and not tab.is_visible("Nothing new")
  tab.click("Cancel")
  expect tab.stored(:unsent, "notebook") == json.encode(mine)
  expect tab.texts(css("dialog .primary")) == ["Merge into mine"]

  tab.click("Merge into mine")
  tab.click("Merge")
  expect tab.texts(css("nav a")) == ["Elder"] and visits_in(tab) == six_visits
  expect ranges(tab) == ["Mar 25–27", "Apr 1–2"]

  open_preview(tab, file)
  expect tab.is_visible("Nothing new") and tab.is_disabled("Merge") and changes(tab).is_empty()
  tab.click("Cancel")
  tab.click("Close")
  tab.click("Undo the last change")
  expect tab.stored(:unsent, "notebook") == json.encode(mine)
}

fn clashing_file() -> Notebook {
  var theirs = their_spring()
  count(edit theirs, march(27), 2, 2)
  their_book(theirs)
}

test "a clash shows both visits, and comes up again if I keep mine" {
  tab = preview_of(my_book(my_spring()), clashing_file())
  expect tab.texts(css(".clash :is(legend, label, p)")) == [
    "Your counts differ on Mar 27",
    "Keep mine", "A 10, B 10.",
    "Take theirs", "A 2, B 2. Counted by Observer 2.",
  ]

  if each(false, true) {
    for side in ["Take theirs", "Keep mine"] { tab.click(side) }
  }

  expect tab.is_checked("Keep mine") and not tab.is_checked("Take theirs")
  expect changes(tab) == usual_changes
  tab.click("Merge")
  expect visits_in(tab) == six_visits

  open_preview(tab, clashing_file())
  expect tab.is_checked("Keep mine") and tab.is_visible("Nothing new")
}

test "taking theirs changes the preview and then the page, and ends the clash" {
  tab = preview_of(my_book(my_spring()), clashing_file())
  tab.click("Take theirs")
  expect tab.is_checked("Take theirs") and not tab.is_checked("Keep mine")
  expect changes(tab)[..2]
    == ["4 visits, 0 storms and 0 prunings come in.", "Mar 21–27 → Mar 28–31"]
  tab.click("Merge")
  expect ranges(tab)[0] == "Mar 28–31" and visits_in(tab)[2] == "Mar 27|2|2|Counted by Observer 2"

  open_preview(tab, clashing_file())
  expect tab.count(css(".clash")) == 0 and tab.is_visible("Nothing new")
}
