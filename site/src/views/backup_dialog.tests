import test_tabs { BrowserTab, css, open_tab, role }
import ../fixtures { season_of }
import ./driving {
  add_trees, download_notebook, open_file, open_on, open_saved, ranges, refusal, restore,
  saved_text, submit,
}

with test_tabs

fn example_file() -> Text {
  download_notebook(open_tab("/", browser: "another volunteer's"))
}

fn offer_file(text: Str) -> BrowserTab {
  tab = open_on(season_of([]))
  open_file(tab, text)
  tab
}

test "another volunteer's trees join mine, and keep their own proposals" {
  tab = open_on(season_of([]))
  add_trees(tab, example_file())
  expect tab.texts(css("nav a"))
    == ["Elder", "Old Ferry Cherry", "Ferry Sapling", "Courtyard Sapling"]
  tab.click("Ferry Sapling")
  tab.click("Succession")
  expect tab.texts(css(".verdict h2")) == ["Can Ferry Sapling succeed Old Ferry Cherry?"]
}

test "replacing the notebook can be undone" {
  tab = open_on(season_of([]))
  restore(tab, example_file())
  expect tab.count(css("nav a")) == 3
  tab.click("Undo")
  expect tab.texts(css("nav a")) == ["Elder"]
}

test "a backup brings back everything, and the team's rules come only with a replacement" {
  other = open_tab("/", browser: "another volunteer's")
  other.click("Storm damage")
  submit(other, "Team's rules", [("Days that a replacement may differ by", "5")])
  backup = download_notebook(other)

  tab = open_on(season_of([]))
  is_replaced = each(false, true)
  if is_replaced { restore(tab, backup) } else { add_trees(tab, backup) }
  expect (saved_text(tab) == saved_text(other)) == is_replaced
  tab.click("Old Ferry Cherry")
  expect ranges(tab) == ["Mar 24–26", "Apr 1–2"]
  expect tab.is_visible("Counts fell on Apr 5: storm damage.")
  tab.click("Team's rules")
  expect tab.value("Days that a replacement may differ by") == if is_replaced { "5" } else { "3" }
}

test "a file that isn't a sound notebook is refused" {
  tab = offer_file(each("", `{}`, example_file().replace("[1,74]", "[1,79]")))
  expect refusal(tab) == "That file isn't a notebook, or it breaks one of the rules."
  expect not tab.is_visible("Replace my notebook")
}

test "the page says so if what it saved can't be read" {
  tab = open_saved("damaged")
  expect tab.has_text(role(:alert), "couldn't be read")
}

test "one stray click doesn't replace the notebook" {
  tab = offer_file(example_file())
  tab.click("Replace my notebook")
  tab.reload()
  expect tab.texts(css("nav a")) == ["Elder"]
}

test "going back to an older backup warns of the trees that have changed since" {
  tab = open_tab("/")
  tab.click("Storm damage")
  open_file(tab, example_file())
  tab.click("Replace my notebook")
  expect tab.is_visible("This removes Old Ferry Cherry, with anything that you've entered there.")
}
