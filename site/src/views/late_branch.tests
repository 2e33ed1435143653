// A branch that's marked once its season has visits.
import json
import test_tabs { BrowserTab, css, open_tab }
import ../fixtures { april, log, my_spring }
import ../rules/notebook { Notebook }
import ./driving { download_notebook, open_file, open_on, submit }
import ./likely_day { cards }

with test_tabs

const usual: List<Text> = ["Mar 21–27 | Likely Mar 22", "Mar 28 – Apr 4 | Likely Apr 3"]
const unmarked = "not yet marked"

fn mark_c(tab: BrowserTab) {
  submit(tab, "Mark a branch", [("Name", "C"), ("Buds", "50")])
}

// What each visit shows for C.
fn on_c(tab: BrowserTab) -> List<Text> { tab.texts(css(".visits tbody tr > :nth-child(4)")) }

// The report's words on the visits that skipped a branch. It starts and ends on Field notes.
fn skips(tab: BrowserTab) -> List<Text> {
  tab.click("Season report")
  found = tab.texts(css(".caveats li")).filter(it => it.starts_with("Some branches"))
  tab.click("Field notes")
  found.map(it => Text(it.cut('.').0))
}

fn restored_from(tab: BrowserTab) -> BrowserTab {
  other = open_tab("/", browser: "a new phone")
  other.store(:unsent, "notebook", json.encode(Notebook.empty()))
  other.reload()
  open_file(other, download_notebook(tab))
  other.click("Replace my notebook")
  other.click("Replace it")
  other
}

test "a branch that's marked after a storm leaves the dates, even after a reload or a backup" {
  set_time_limit(120s)
  var season = my_spring()
  log(edit season, :storm, april(6), ["B"])
  tab = open_on(season)
  mark_c(tab)
  expect cards(tab) == usual and skips(tab).is_empty()
  expect on_c(tab) == [unmarked, unmarked, unmarked]

  submit(tab, "Log a visit", [("Date", "2025-04-08"), ("A", "46"), ("C", "40")])
  submit(tab, "Log a visit", [("Date", "2025-04-10"), ("A", "47")])
  way = each("as it is", "reloaded", "restored")
  if way == "reloaded" { tab.reload() }
  shown = if way == "restored" { restored_from(tab) } else { tab }
  expect cards(shown) == usual and skips(shown) == ["Some branches weren't counted on Apr 10"]
  expect on_c(shown) == [unmarked, unmarked, unmarked, "40", "skipped"]
}

test "it joins the sample at its earliest count, even one that's added to an old visit" {
  tab = open_on(my_spring())
  mark_c(tab)
  submit(tab, "Edit the visit on Mar 27", [("C", "10")])
  expect cards(tab) == ["Mar 21–27", "Not seen by Mar 27"]
  expect tab.texts(css(".certainty")) == ["7-day window", "Open-ended"]
  expect on_c(tab) == [unmarked, "10", "skipped"]
}
