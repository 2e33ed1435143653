// The example's reports mustn't pass for real ones.
import test_tabs { BrowserTab, css, open_tab, wait }
import ../example
import ../fixtures { april, book_of, log, my_spring, season_of, tree_of, visit }
import ../rules/tree { Profile, Tree }
import ./driving {
  add_trees, copy_report, download_notebook, download_rows, last_download, log_visit, open_book,
  open_on, open_on_pair, restore, submit,
}
import ./tree_screen

with test_tabs

const sentence = "This is a made-up example, not an observation."

// Whether the open report says so on the page, in the copied text and at the start of each CSV
// row's uncertainty.
fn admissions(tab: BrowserTab) -> List<Bool> {
  copied = copy_report(tab)
  rows = download_rows(tab).map(it => it.uncertainty.starts_with(sentence))
  file = last_download(tab)
  expect rows.has(true) == file.contains(sentence)
  expect file.lines()[0]
    .ends_with("tree,place,observer,year,stage,earliest,latest,uncertainty,method,likely")
  [tab.has_text(css(".paper"), sentence), copied.contains(sentence)] + rows
}

fn rename(tab: BrowserTab, name: Str) {
  tab.click("Tree and seasons")
  submit(tab, "Edit this tree", [("Name", name)])
}

test "a made-up tree says so, even renamed and passed on, and a real one beside it doesn't" {
  set_time_limit(120s)
  sender = open_tab("/", browser: "another volunteer's")
  rename(sender, "Mine")
  tab = open_on(season_of([visit(10, 0, 0), visit(20, 60, 40)]))
  add_trees(tab, download_notebook(sender))

  for (name, is_made_up) in [("Mine", true), ("Elder", false)] {
    tab.click(name)
    tab.click("Season report")
    expect admissions(tab) == List.filled(4, is_made_up)
    tab.set_printing(true)
    expect tab.has_text(css("body"), sentence) == is_made_up
    tab.set_printing(false)
  }
}

type Change = nothing | rename | new_season | new_visit | restore

test "every report says that it's made up exactly when its tree is, whatever is done to the tree" {
  set_time_limit(120s)

  // The real tree has the same name and counts as a made-up one, and is proposed to replace it.
  var book = example.sample
  real = book.add_tree(Tree(Profile { ..book.trees[3].profile, replaces: 3 }))
  book.start_season(real, book.trees[3].seasons[1])

  tab = open_book(book)
  change = Change.all[each(0..Change.all.size)]
  for id in book.trees.keys() {
    tab.visit("/?tree={id}&part=report")
    match change {
      :nothing => {}
      :rename => rename(tab, "Tree {id}")
      :new_season => {
        submit(tab, "New season", [1, 2, 3].map(it => ("Buds on branch {it}", "50")))
        tab.click("Season report")
      }
      :new_visit => log_visit(tab, "2026-02-01", "0", "0")
      :restore => {
        restore(tab, download_notebook(tab))
        tab.visit("/?tree={id}&part=report")
      }
    }

    for season in tab.texts(css("select[aria-label=Season] option")) {
      tab.type("Season", season)
      wait(2s)  // A browser takes only so many downloads at once.
      expect admissions(tab) == List.filled(4, id != real)
    }
  }
}

// The trees that the page says are made up.
fn named(tab: BrowserTab, is_printing: Bool, within: Str = "body") -> List<Text> {
  tab.set_printing(is_printing)
  found = tab.texts(css("{within} p"))
    .filter_map(it => Text(try it.strip_suffix(" is a made-up example, not an observation.")))
  tab.set_printing(false)
  found
}

test "a proposal names its made-up original, on screen and in print, and by its new name" {
  set_time_limit(120s)
  tab = open_tab("/")
  submit(tab, "Add a tree", [("Name", "Mine"), ("Proposed to replace", "Old Ferry Cherry")])
  submit(tab, "Start a season", [("Buds on branch 1", "50")])
  for name in ["Old Ferry Cherry", "Ferry Elder"] {
    tab.visit("/?tree=1")
    rename(tab, name)
    expect named(tab, true) == [name]

    tab.click("Mine")
    expect named(tab, true).is_empty()
    tab.click("Succession")
    expect named(tab, false) == [name] and named(tab, true) == [name]
  }
}

test "a proposal between two real trees names neither" {
  tab = open_on_pair(season_of([]), season_of([]))
  tab.click("Succession")
  expect tab.count(css(".proposal")) == 1 and not tab.screen().contains("made-up")
  expect named(tab, true).is_empty()
}

test "every printout says so of just the made-up trees whose dates or verdict it gives" {
  set_time_limit(120s)
  var season = my_spring()
  log(edit season, :storm, april(6), [])
  var book = book_of([tree_of("Elder", [season]), tree_of("Whip", [season], replaces: 1)])
  for id in [1, 2] { book.trees[id].is_example = each(false, true) }
  made_up = book.trees.values().filter(it => it.is_example).map(it => copy it.profile.name)

  tab = open_book(book)
  for id, open in book.trees {
    own = made_up.filter(name => name == open.profile.name)
    for part in tree_screen.Part.all {
      tab.visit("/?tree={id}&part={part.name}")
      match part {
        :notes => expect named(tab, true) == own
        :report => {
          tab.set_printing(true)
          expect tab.has_text(css("body"), sentence) == open.is_example
          tab.set_printing(false)
        }
        :succession => expect named(tab, true) == made_up and named(tab, false) == made_up
      }
    }

    // An open form is printed in place of the page.
    tab.click("Field notes")
    for button in ["Edit the visit on Mar 27", "Edit Storm on Apr 6"] {
      tab.click(button)
      expect named(tab, true, within: "dialog") == own
      tab.click("Cancel")
    }
  }
}
