import test_tabs { css, open_tab }

with test_tabs

test "a first visit opens the example's latest season" {
  tab = open_tab("/")
  expect tab.texts(css("h1")) == ["Old Ferry Cherry"]
  expect tab.texts(css(".range")) == ["Mar 24–26", "Apr 1–2"]
  expect tab.texts(css(".certainty")) == ["3-day window", "2-day window"]
  expect tab.count(css(".stage-first .possible")) == 3
}

test "the tree and the season that are open outlast a reload" {
  tab = open_tab("/")
  tab.click("Ferry Sapling")
  tab.type("Season", "2024 season")
  tab.reload()
  expect tab.texts(css("h1")) == ["Ferry Sapling"]
  expect tab.texts(css(".range")) == ["Mar 26–31", "Apr 4–7"]
}

test "an address for a tree that has gone opens the first one" {
  expect open_tab("/?tree=9&year=1999").texts(css("h1")) == ["Old Ferry Cherry"]
}

test "a visit after the petals fall isn't described as still short" {
  expect open_tab("/").has_text(css(".visits tbody tr:last-child"), "After full bloom")
}

test "each part fits a phone" {
  set_time_limit(120s)
  tab = open_tab("/")
  tab.resize(360, 740)
  for part in ["Field notes", "Season report", "Succession"] {
    tab.click(part)
    expect not tab.overflows_horizontally(css("html"))
  }
}

test "the page stands up to random use" {
  set_time_limit(120s)
  open_tab(each("/", "/?tree=2&part=succession")).run_random_steps(150)
}

test "a tree's link leads to its latest season, even one that was just started" {
  tab = open_tab("/?tree=1")
  tab.click("New season")
  for number in 1..=3 { tab.type("Buds on branch {number}", "50") }
  tab.click("Save")
  tab.type("Season", "2024 season")
  tab.click("Old Ferry Cherry")
  expect tab.value("Season") == "2027"
}
