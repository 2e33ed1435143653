// What becomes of an open form when another tab changes the notebook.
import json
import test_tabs { BrowserTab, css, open_tab }
import ../fixtures { book_of, march, season_of, tree_of, visit }
import ../rules/entries { Event }
import ../rules/notebook { Notebook }
import ../rules/protocol { Protocol }
import ./driving { open_book, open_on, ranges, refusal, save_elsewhere, saved_text, submit }

with test_tabs

const elder = 1
const whip = 2
const west = 3

// Elder's count fell on Mar 24, and its west branch has never been counted. Whip has no season.
fn starting_book() -> Notebook {
  var season = season_of([visit(10, 0, 0), visit(20, 30, 9), visit(24, 20, 9)])
  season.set_branch(west, "West", 50)
  season.set_event(1, Event { date: march(12), kind: :storm })

  book_of([tree_of("Elder", [season]), tree_of("Whip")])
}

// Every form on the page, with the clicks that open it and a field to type 17 in.
table Form      | clicks: List<Text>                     | field: Str {
  new_visit     | ["Log a visit"]                        | "West"
  edit_visit    | ["Edit the visit on Mar 20"]           | "West"
  correct_count | ["Correct the count"]                  | "West"
  new_event     | ["Log a storm or pruning"]             | "Note"
  edit_event    | ["Edit Storm on Mar 12"]               | "Note"
  new_branch    | ["Mark a branch"]                      | "Buds"
  edit_branch   | ["Edit West"]                          | "Buds"
  new_season    | ["New season"]                         | "Buds on branch 1"
  first_season  | ["Whip", "Start a season"]             | "Buds on branch 1"
  new_tree      | ["Add a tree"]                         | "Name"
  young_tree    | ["Succession", "Add a young tree"]     | "Name"
  edit_tree     | ["Tree and seasons", "Edit this tree"] | "Place"
  rules         | ["Team's rules"]                       | "Seasons that it has to match"
}

// Opens the form, and fills in enough for it to be saved.
fn fill_in(form: Form) -> BrowserTab {
  tab = open_book(starting_book())
  for target in form.clicks { tab.click(target) }
  tab.type(form.field, "17")
  match form {
    :new_visit | :new_event => tab.type("Date", "2025-03-28")
    :new_branch => tab.type("Name", "East")
    :new_season => for number in [2, 3] { tab.type("Buds on branch {number}", "40") }
    else => {}
  }

  tab
}

test "counts that are being typed outlast a new season in another tab" {
  tab = open_on(season_of([]))
  tab.click("Log a visit")
  tab.type("North", "30")
  submit(open_tab("/"), "New season", [("Buds on branch 1", "70"), ("Buds on branch 2", "50")])
  expect tab.is_visible("New visit") and tab.value("North") == "30"
}

test "every form stays open and can be saved, whatever another tab adds meanwhile" {
  set_time_limit(120s)
  form = Form.all[each(0..Form.all.size)]
  tab = fill_in(form)

  // The new visit also takes over the question about Mar 24.
  var book = starting_book()
  book.change_season(elder, 2025, it => {
    it.record(visit(22, 15, 9))
    it.set_event(2, Event { date: march(21), kind: :pruning })
    it.set_branch(4, "Crown", 80)
  })

  for id in [elder, whip] { book.start_season(id, season_of([], year: 2026)) }
  _ = book.add_tree(tree_of("Gate", replaces: elder))
  save_elsewhere(tab, book)

  expect tab.is_visible("Save") and tab.value(form.field) == "17"
  expect not saved_text(tab).contains("17")
  tab.click("Save")
  expect not tab.is_visible("Save")
  for added in ["17", "2025-03-22", "pruning", "Crown", "2026", "Gate"] {
    expect saved_text(tab).contains(added)
  }
}

test "so does the form for a first tree" {
  tab = open_book(Notebook.empty())
  tab.click("Add your first tree")
  tab.type("Name", "Gate")
  save_elsewhere(tab, starting_book())
  tab.click("Save")
  expect tab.texts(css("nav a")) == ["Elder", "Whip", "Gate"]
}

test "saving a storm doesn't overwrite a pruning that another tab logged in its place" {
  tab = fill_in(:edit_event)
  other = open_tab("/")
  other.click("Edit Storm on Mar 12")
  other.click("Delete")
  submit(other, "Log a storm or pruning", [("What happened", "Pruning"), ("Date", "2025-03-20")])
  tab.click("Save")
  expect other.texts(css(".events span")) == ["Pruning on Mar 20"]
}

test "a count doesn't pass to a branch that another tab marked in place of the one counted" {
  tab = fill_in(:new_visit)
  other = open_tab("/")
  other.click("Edit West")
  other.click("Delete")
  submit(other, "Mark a branch", [("Name", "Crown"), ("Buds", "80")])
  tab.click("Save")
  expect other.texts(css(".branch small"))[2] == "80 buds, not yet marked"
}

test "a visit that another tab has moved isn't saved again on its old day" {
  tab = fill_in(:edit_visit)
  other = open_tab("/")
  submit(other, "Edit the visit on Mar 20", [("Date", "2025-03-22")])
  tab.click("Save")
  expect ranges(other)[0] == "Mar 11–22"
}

test "a yes to deleting one tree doesn't delete another that was added meanwhile" {
  tabs = [open_tab("/?tree=3"), open_tab("/?tree=3")]
  for tab in tabs {
    for target in ["Tree and seasons", "Edit this tree", "Delete"] { tab.click(target) }
  }

  tabs[1].click("Delete the tree")
  submit(tabs[1], "Add a tree", [("Name", "Gate Cherry")])
  tabs[0].click("Delete the tree")
  expect tabs[1].texts(css("nav a")) == ["Old Ferry Cherry", "Ferry Sapling", "Gate Cherry"]
}

// To a form, something that's renamed looks the same as something else that has taken its id.
type Change =
  | recount_visits
  | delete_visits
  | redate_event
  | delete_event
  | recount_buds
  | rename_branch
  | move_trees
  | rename_trees
  | change_rules

fn Change.apply(self, edit book: Notebook) {
  book.change_season(elder, 2025, it => match self {
    :recount_visits => for (day, open) in [(20, 31), (24, 21)] {
      it.record(visit(day, open, 9), replacing: march(day))
    }
    :delete_visits => for day in [20, 24] { it.remove_visit(march(day)) }
    :redate_event => it.set_event(1, Event { date: march(13), kind: :storm })
    :delete_event => it.remove_event(1)
    :recount_buds => it.set_branch(west, it.branches[west].name, 55)
    :rename_branch => it.set_branch(west, "Crown", it.branches[west].buds)
    else => {}
  })

  match self {
    :move_trees => for _, edit moved in book.trees { moved.profile.place = "Weir" }
    :rename_trees => for _, edit renamed in book.trees { renamed.profile.name += " II" }
    :change_rules => book.protocol = Protocol { tolerance_days: 1 }
    else => {}
  }
}

// Whether the change is to what the form would overwrite, or to what its entry belongs to.
table concerns(form: Form, change: Change) -> Bool {
  :rules                             | :change_rules                     => true
  :rules or :new_tree or :young_tree | _                                 => false
  _                                  | :rename_trees                     => true
  :edit_tree                         | :move_trees                       => true
  :edit_tree or :new_season or :first_season | _                         => false
  _                                  | :rename_branch                    => true
  :edit_visit or :correct_count      | :recount_visits or :delete_visits => true
  :edit_event                        | :redate_event or :delete_event    => true
  :edit_branch                       | :recount_buds                     => true
  _                                  | _                                 => false
}

test "a form neither saves nor deletes once what it's about has changed, and says why" {
  set_time_limit(120s)
  (form, change) = (Form.all[each(0..Form.all.size)], Change.all[each(0..Change.all.size)])
  if not concerns(form, change) { return }
  tab = fill_in(form)
  var book = starting_book()
  change.apply(edit book)
  save_elsewhere(tab, book)

  has_delete = form is :edit_visit | :correct_count | :edit_event | :edit_branch
  for button in ["Save", "Delete"] {
    if button == "Delete" and not has_delete { continue }
    tab.click(button)
    expect saved_text(tab) == json.encode(book)
    expect refusal(tab).contains("changed after you opened it") and tab.value(form.field) == "17"
  }
}

test "a form can still be saved after any change that isn't about it" {
  set_time_limit(120s)
  form = Form.all[each(0..Form.all.size)]
  tab = fill_in(form)
  var book = starting_book()
  for change in Change.all.filter(it => not concerns(form, it)) { change.apply(edit book) }
  save_elsewhere(tab, book)
  tab.click("Save")
  expect not tab.is_visible("Save") and saved_text(tab).contains("17")
}

test "a yes deletes nothing if the notebook has changed since the question" {
  set_time_limit(120s)
  tab = open_book(starting_book())
  clicks: List<Text> = each(
    ["Tree and seasons", "Edit this tree", "Delete", "Delete the tree"],
    ["Tree and seasons", "Delete the 2025 season", "Delete the season"],
  )
  for target in clicks[..clicks.size - 1] { tab.click(target) }

  var book = starting_book()
  each(Change.recount_visits, Change.rename_trees).apply(edit book)
  save_elsewhere(tab, book)
  tab.click(clicks[clicks.size - 1])
  expect saved_text(tab) == json.encode(book)
  expect tab.screen().contains("changed after you opened it")
}
