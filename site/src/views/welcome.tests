import test_tabs { css, open_tab }
import ./driving { cards, log_visit, ranges, submit }

test "a newcomer goes from an empty notebook to a dated season" with test_tabs {
  tab = open_tab("/")
  tab.click("Start my own notebook")
  tab.click("Clear the example")
  submit(tab, "Add your first tree", [("Name", " Gate Cherry ")])
  expect tab.texts(css("nav a")) == ["Gate Cherry"]

  tab.click("Start a season")
  submit(tab, "Another branch", [
    ("Branch 1", "South"), ("Buds on branch 1", "30"), ("Branch 2", "North"),
    ("Buds on branch 2", "20"),
  ])
  expect tab.is_visible("No visits yet")
  log_visit(tab, "2027-02-20", "0", "0")
  log_visit(tab, "2027-02-27", "25", "15")
  expect ranges(tab) == ["Feb 21–27", "Feb 21–27"]
  expect not tab.is_visible("Start my own notebook")
}

test "the README's example gives the ranges and likely days that it shows" with test_tabs {
  tab = open_tab("/")
  tab.click("Start my own notebook")
  tab.click("Clear the example")
  submit(tab, "Add your first tree", [("Name", "Elder")])
  tab.click("Start a season")
  submit(tab, "Another branch", [
    ("Year", "2025"), ("Branch 1", "A"), ("Buds on branch 1", "50"), ("Branch 2", "B"),
    ("Buds on branch 2", "50"),
  ])
  for (date, open) in [("2025-03-20", "0"), ("2025-03-27", "10"), ("2025-04-04", "45")] {
    submit(tab, "Log a visit", [("Date", date), ("A", open), ("B", open)])
  }

  expect cards(tab) == ["Mar 21–27 | Likely Mar 22", "Mar 28 – Apr 4 | Likely Apr 3"]
}

test "clearing the example keeps a tree that was added beside it" with test_tabs {
  tab = open_tab("/")
  submit(tab, "Add a tree", [("Name", "Gate Cherry")])
  tab.click("Ferry Sapling")
  tab.click("Start my own notebook")
  tab.click("Clear the example")
  expect tab.texts(css("nav a")) == ["Gate Cherry"]
}

test "clearing the example warns that the team's rules go with it" with test_tabs {
  tab = open_tab("/")
  submit(tab, "Team's rules", [("Days that a replacement may differ by", "1")])
  tab.click("Start my own notebook")
  expect tab.has_text(css("dialog"), "team's rules")
}

test "clearing the example names a made-up tree that someone has taken over" with test_tabs {
  tab = open_tab("/?tree=3")
  tab.click("Tree and seasons")
  submit(tab, "Edit this tree", [("Name", "Gate Cherry")])
  tab.click("Ferry Sapling")
  tab.click("Start my own notebook")
  expect tab.has_text(css("dialog"), "Gate Cherry")
}
