import json
import test_tabs { css }
import ../example
import ../fixtures { tree_of }
import ../rules/notebook { Notebook }
import ../rules/protocol { Protocol }
import ./driving { open_book, open_file, saved_book }

with test_tabs

// Every command that removes a whole season or more.
table Removal | clicks: List<Text>                               | yes: Str {
  season      | ["Tree and seasons", "Delete the 2026 season"]   | "Delete the season"
  tree        | ["Tree and seasons", "Edit this tree", "Delete"] | "Delete the tree"
  made_up     | ["Start my own notebook"]                        | "Clear the example"
  everything  | ["Replace my notebook"]                          | "Replace it"
}

test "nothing is removed before a yes, and the question names just what goes" {
  set_time_limit(120s)
  var before = example.sample
  before.trees[3].profile.name = "Taken Over"
  if each(false, true) { _ = before.add_tree(tree_of("My Own")) }
  if each(false, true) { before.protocol = Protocol { tolerance_days: 1 } }

  tab = open_book(before)
  removal = Removal.all[each(0..Removal.all.size)]
  if removal == :everything { open_file(tab, json.encode(Notebook.empty())) }
  for target in removal.clicks { tab.click(target) }
  expect saved_book(tab) == before
  question = tab.texts(css("dialog")).first_where(it => it.contains(removal.yes)) else ""
  tab.click(removal.yes)

  after = saved_book(tab)
  expect after != before
  expect question.contains("team's rules") == (after.protocol != before.protocol)
  for id, was in before.trees {
    expect question.contains(was.profile.name) == not after.trees.has(id)
    now = after.trees.get(id) else continue
    for season in was.seasons {
      expect now.seasons.has(season) or question.contains("{season.year}")
    }
  }
}
