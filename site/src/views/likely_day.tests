// A stage's likely day, wherever the page gives it.
import test_tabs { BrowserTab, css }
import ../fixtures { april, count, log, march, my_book, my_spring, their_book, their_spring }
import ./driving {
  cards, copy_report, download_rows, last_download, open_on, open_on_pair, preview_of, submit,
}

with test_tabs

const caution = "A likely day is an estimate, read off a straight line between two visits."

// Reads both stages back from Field notes, the report, its printout, the copied text and the CSV.
// It starts and ends on Field notes.
fn expect_everywhere(tab: BrowserTab, shown: [Text], cells: [Text]) {
  expect cards(tab) == shown
  tab.click("Season report")
  expect cards(tab) == shown
  tab.set_printing(true)
  expect cards(tab) == shown
  tab.set_printing(false)

  copied = copy_report(tab).lines().map(line => Text(line))
  for at, card in shown {
    (range, likely) = card.cut_text(" | ")
    line = copied[3 + at]
    expect line.contains(" bloom: {range}. ")
    expect if likely is some(words) {
      line.ends_with(". {words}.")
    } else {
      not line.contains("Likely")
    }
  }

  rows = download_rows(tab)
  expect rows.map(it => it.likely) == cells

  method = tab.texts(css(".paper > p:last-child"))[0]
  expect copied.last() == method and rows.all(it => it.method == method)
  has_any = cells.any(cell => cell != "")
  expect method.ends_with(". {caution}") == has_any and method.contains("likely") == has_any
  tab.click("Field notes")
}

const usual: List<Text> = ["Mar 21–27 | Likely Mar 22", "Mar 28 – Apr 4 | Likely Apr 3"]
const usual_cells: List<Text> = ["2025-03-22", "2025-04-03"]

test "each stage has a likely day along with its range, wherever the report goes" {
  set_time_limit(120s)
  tab = open_on(my_spring())
  expect_everywhere(tab, usual, usual_cells)
  expect (tab.copied() else "").lines()[3]
    == "- First bloom: Mar 21–27. Still short on Mar 20, and reached by Mar 27. Likely Mar 22."

  lines = last_download(tab).lines().map(line => Text(line))
  expect lines[0].ends_with(
    "tree,place,observer,year,stage,earliest,latest,uncertainty,method,likely"
  )
  expect lines[1].contains(",2025-03-21,2025-03-27,") and lines[1].ends_with(",2025-03-22")
  expect lines[2].contains(",2025-03-28,2025-04-04,") and lines[2].ends_with(",2025-04-03")
}

test "a new visit moves the likely day, to the later on a tie, and Undo brings it back" {
  set_time_limit(120s)
  tab = open_on(my_spring())
  submit(tab, "Log a visit", [("Date", "2025-03-30"), ("A", "35"), ("B", "35")])
  expect_everywhere(tab, [usual[0], "Mar 31 – Apr 4 | Likely Apr 2"], ["2025-03-22", "2025-04-02"])
  tab.click("Undo the last change")
  expect_everywhere(tab, usual, usual_cells)
}

test "the team's share for full bloom moves its likely day within the same range" {
  set_time_limit(120s)
  tab = open_on(my_spring())
  submit(tab, "Team's rules", [("Percent of buds open for full bloom", "60")])
  expect_everywhere(tab, [usual[0], "Mar 28 – Apr 4 | Likely Apr 1"], ["2025-03-22", "2025-04-01"])
}

test "a visit that has just the flowers needed is itself the likely day" {
  set_time_limit(120s)
  tab = open_on(my_spring())
  submit(tab, "Team's rules", [("Flowers open for first bloom", "20")])
  expect_everywhere(tab, ["Mar 21–27 | Likely Mar 27", usual[1]], ["2025-03-27", "2025-04-03"])
}

test "a range with no start has no likely day" {
  set_time_limit(120s)
  var season = my_spring()
  season.remove_visit(march(20))
  expect_everywhere(open_on(season), ["Mar 27 or earlier", usual[1]], ["", "2025-04-03"])
}

test "a range with no end has no likely day" {
  set_time_limit(120s)
  var season = my_spring()
  season.remove_visit(april(4))
  expect_everywhere(open_on(season), [usual[0], "Not seen by Mar 27"], ["2025-03-22", ""])
}

test "a visit that skipped a branch gives neither of its ranges a likely day" {
  set_time_limit(120s)
  var season = my_spring()
  count(edit season, march(27), 10, none)
  expect_everywhere(open_on(season), ["Mar 21–27", "Mar 28 – Apr 4"], ["", ""])
}

test "a branch that's lost between the two visits leaves no likely day" {
  set_time_limit(120s)
  var season = my_spring()
  count(edit season, april(4), 45, none)
  log(edit season, :storm, march(30), ["B"])
  expect_everywhere(open_on(season), [usual[0], "Mar 28 – Apr 4"], ["2025-03-22", ""])
}

test "one that's lost before both visits just makes the sample smaller" {
  set_time_limit(120s)
  var season = my_spring()
  for (date, open) in [(march(22), 0), (march(27), 10), (april(4), 45)] {
    count(edit season, date, open, none)
  }

  log(edit season, :storm, march(21), ["B"])
  shown: List<Text> = ["Mar 23–27 | Likely Mar 25", usual[1]]
  expect_everywhere(open_on(season), shown, ["2025-03-25", "2025-04-03"])
}

test "a steep line gives the range's first day, and not the day that was seen to be short" {
  set_time_limit(120s)
  var season = my_spring()
  count(edit season, march(20), 2, 2)
  count(edit season, march(27), 45, 45)
  shown: List<Text> = ["Mar 21–27 | Likely Mar 21", "Mar 21–27 | Likely Mar 26"]
  expect_everywhere(open_on(season), shown, ["2025-03-21", "2025-03-26"])
}

test "a possibly missed stage has none, and the method still ends on the other's estimate" {
  set_time_limit(120s)
  var season = my_spring()
  count(edit season, april(4), 5, 5)
  tab = open_on(season)
  expect_everywhere(tab, [usual[0], "Possibly missed, after Mar 20"], ["2025-03-22", ""])
  expect (tab.copied() else "").ends_with("before the highest count as short. {caution}\n")
}

test "Succession shows no likely days" {
  tab = open_on_pair(my_spring(), my_spring())
  expect cards(tab) == usual
  tab.click("Succession")
  expect tab.screen().contains("Mar 21–27") and not tab.screen().contains("Likely")
}

test "a merge's preview shows none either, but the merged visits give new ones" {
  tab = preview_of(my_book(my_spring()), their_book(their_spring()))
  preview = tab.texts(css("dialog")).join(" ")
  expect preview.contains("Mar 25–27") and not preview.contains("Likely")
  tab.click("Merge")
  expect cards(tab) == ["Mar 25–27 | Likely Mar 25", "Apr 1–2 | Likely Apr 2"]
}

test "a likely day is under its range and smaller, on a phone and on paper" {
  set_time_limit(120s)
  tab = open_on(my_spring())
  (part, width, is_printing) = each(("Field notes", 360, false), ("Season report", 700, true))
  tab.click(part)
  tab.resize(width, 1000)
  tab.set_printing(is_printing)
  for stage in ["first", "full"] {
    range = tab.bounding_box(css(".stage-{stage} .range"))
    likely = tab.bounding_box(css(".stage-{stage} .likely"))
    expect likely.x == range.x and range.y + range.height <= likely.y
    expect 0.0 < likely.height < range.height
  }
}
