// A branch that's marked once its season has visits.
import test_tabs { BrowserTab, css, open_tab }
import ../fixtures { april, count, log, march, marked, my_book, my_spring, their_book }
import ../rules/entries { Visit }
import ../rules/season { Season }
import ./driving {
  cards, certainties, copy_report, download_notebook, open_on, open_saved, preview_of, restore,
  submit,
}

with test_tabs

const usual: List<Text> = ["Mar 21–27 | Likely Mar 22", "Mar 28 – Apr 4 | Likely Apr 3"]
const unmarked = "not yet marked"

fn mark_c(tab: BrowserTab) {
  submit(tab, "Mark a branch", [("Name", "C"), ("Buds", "50")])
}

// What each visit shows for C.
fn on_c(tab: BrowserTab) -> List<Text> { tab.texts(css(".visits tbody tr > :nth-child(4)")) }

// The report's words on the visits that skipped a branch. It starts and ends on Field notes.
fn skips(tab: BrowserTab) -> List<Text> {
  tab.click("Season report")
  found = tab.texts(css(".caveats li")).filter(it => it.starts_with("Some branches"))
  tab.click("Field notes")
  found.map(it => Text(it.cut('.').0))
}

test "a branch that's marked after a storm leaves the dates, even after a reload or a backup" {
  set_time_limit(120s)
  var season = my_spring()
  log(edit season, :storm, april(6), ["B"])
  tab = open_on(season)
  mark_c(tab)
  expect cards(tab) == usual and skips(tab).is_empty()
  expect on_c(tab) == [unmarked, unmarked, unmarked]

  submit(tab, "Log a visit", [("Date", "2025-04-08"), ("A", "46"), ("C", "40")])
  submit(tab, "Log a visit", [("Date", "2025-04-10"), ("A", "47")])
  way = each("as it is", "reloaded", "restored")
  shown = if way == "restored" { open_tab("/", browser: "a new phone") } else { tab }
  if way == "reloaded" { shown.reload() }
  if way == "restored" { restore(shown, download_notebook(tab)) }
  expect cards(shown) == usual and skips(shown) == ["Some branches weren't counted on Apr 10"]
  expect on_c(shown) == [unmarked, unmarked, unmarked, "40", "skipped"]
}

test "it joins the sample at its earliest count, even one that's added to an old visit" {
  tab = open_on(my_spring())
  mark_c(tab)
  submit(tab, "Edit the visit on Mar 27", [("C", "10")])
  expect cards(tab) == ["Mar 21–27", "Not seen by Mar 27"]
  expect certainties(tab) == ["7-day window", "Open-ended"]
  expect on_c(tab) == [unmarked, "10", "skipped"]
}

test "it leaves the sample again if its only count is taken back" {
  tab = open_on(my_spring())
  mark_c(tab)
  for typed in ["10", ""] { submit(tab, "Edit the visit on Mar 27", [("C", typed)]) }
  expect on_c(tab) == [unmarked, unmarked, unmarked] and skips(tab).is_empty()
  expect cards(tab) == usual
}

test "it isn't late in the next season, so a visit there can skip it" {
  var season = my_spring()
  log(edit season, :storm, april(6), ["B"])
  tab = open_on(season)
  mark_c(tab)
  tab.click("New season")
  expect [1, 2].map(number => tab.value("Branch {number}")) == ["A", "C"]
  tab.type("Year", "2026")
  for number in [1, 2] { tab.type("Buds on branch {number}", "50") }
  tab.click("Save")

  submit(tab, "Log a visit", [("Date", "2026-03-20"), ("A", "0")])
  expect tab.texts(css(".visits tbody tr > :nth-child(-n+5)"))
    == ["Mar 20", "0", "skipped", "0–50%", "Can't tell"]
  expect tab.texts(css(".branch small")) == ["0 of 50 open", "50 buds, not counted"]
}

test "the branch's card and the copied text say that it's not yet marked, until it's lost" {
  tab = open_on(my_spring())
  mark_c(tab)
  expect tab.texts(css(".branch small"))[2] == "50 buds, {unmarked}"
  tab.click("Log a storm or pruning")
  tab.type("Date", "2025-04-01")
  for target in ["C", "Save", "Season report"] { tab.click(target) }
  expect copy_report(tab).lines().filter(it => it.contains("% open")) == [
    "- Mar 20: A 0, B 0, C {unmarked} (0% open).",
    "- Mar 27: A 10, B 10, C {unmarked} (20% open).",
    "- Apr 4: A 45, B 45, C lost (90% open).",
  ]
}

// Opens a branch's form, and closes it again.
fn says_late(tab: BrowserTab, button: Str) -> Bool {
  tab.click(button)
  found = tab.has_text(css("dialog"), "It joins the sample at its earliest count.")
  tab.click("Cancel")
  found
}

test "the form says which branches are late, and correcting one doesn't change that" {
  tab = open_on(my_spring())
  expect says_late(tab, "Mark a branch")
  mark_c(tab)
  for name in ["A", "C"] {
    submit(tab, "Edit {name}", [("Name", "{name}2"), ("Buds", "51")])
  }

  expect says_late(tab, "Edit C2") and not says_late(tab, "Edit A2")
  expect on_c(tab) == [unmarked, unmarked, unmarked]
}

test "a branch that's marked before any visit isn't late, unless another tab logs one meanwhile" {
  is_overtaken = each(false, true)
  tab = open_on(marked([("A", 50), ("B", 50)]))
  other = open_tab("/")
  expect not says_late(tab, "Mark a branch")
  tab.click("Mark a branch")
  for (label, text) in [("Name", "C"), ("Buds", "50")] { tab.type(label, text) }
  if not is_overtaken { tab.click("Save") }
  submit(other, "Log a visit", [("Date", "2025-03-20"), ("A", "0"), ("B", "0")])
  if is_overtaken { tab.click("Save") }
  expect on_c(tab) == [if is_overtaken { unmarked } else { "skipped" }]
}

test "a branch that was saved before any could be late isn't" {
  old_text = `{"protocol":{},"trees":[[1,{"profile":{"name":"Elder"},"seasons":[{"year":2025,`
    + `"branches":[[1,{"name":"A","buds":50}],[2,{"name":"B","buds":50}],[3,{"name":"C","buds":50}]],`
    + `"visits":[{"date":"2025-03-20","counts":[[1,0],[2,0]]}]}]}]]}`
  tab = open_saved(old_text)
  expect on_c(tab) == ["skipped"] and not says_late(tab, "Edit C")
}

// C is marked before the first visit or after it.
fn spring_with_c(is_late: Bool) -> Season {
  var made = marked([("A", 50), ("B", 50)])
  if not is_late { made.set_branch(3, "C", 50) }
  count(edit made, march(20), 0, 0)
  made.set_branch(3, "C", 50)
  made
}

test "in a merge my branches stay late or not, whatever theirs are" {
  is_late = each(false, true)
  var theirs = spring_with_c(not is_late)
  count(edit theirs, march(24), 1, 1)
  tab = preview_of(my_book(spring_with_c(is_late)), their_book(theirs))
  tab.click("Merge")
  expect on_c(tab) == List.filled(2, Text(if is_late { unmarked } else { "skipped" }))
}

test "taking a teammate's count on my late branch brings it into the sample from that day" {
  var mine = my_spring(), theirs = marked([("A", 50), ("B", 50), ("C", 50)])
  mine.set_branch(3, "C", 50)
  theirs.record(Visit { date: march(27), counts: Map.of([1, 2, 3], id => (id, 10)) })
  tab = preview_of(my_book(mine), their_book(theirs))
  expect tab.texts(css(".clash p"))[0] == "A: 10 · B: 10 · C: {unmarked}."
  tab.click("Take theirs")
  expect tab.texts(css("dialog .stage-full dd")) == ["Mar 28 – Apr 4 → Not seen by Mar 27"]
  tab.click("Merge")
  expect on_c(tab) == [unmarked, "10", "skipped"]
}
