// Files that were edited by hand, which have to be refused or else work like any other.
import json
import test_tabs { BrowserTab, css, open_tab }
import ../fixtures { march }
import ../rules/entries { Branch, Event, Visit }
import ../rules/notebook { Notebook }
import ../rules/protocol { Protocol }
import ../rules/season { Season }
import ../rules/tree { Profile, Tree }
import ./driving { open_book, open_file, submit }

with test_tabs

const largest = 9223372036854775807

// One tree, with one branch that has been counted, and one storm.
fn book_with_ids(tree: Int, branch: Int, storm: Int) -> Notebook {
  var season = Season(2025)
  season.set_branch(branch, Branch { name: "South", buds: 100 })
  season.record(Visit { date: march(10), counts: Map.of([branch], id => (id, 7)) })
  season.set_event(storm, Event { date: march(12), kind: :storm })

  var elder = Tree(Profile { name: "Elder" })
  elder.put_season(season)
  Notebook { protocol: Protocol {}, trees: Map.of([tree], id => (id, copy elder)) }
}

fn restore(book: Notebook) -> BrowserTab {
  tab = open_tab("/")
  open_file(tab, json.encode(book))
  tab.click("Replace my notebook")
  tab.click("Replace it")
  tab
}

test "a tree can be added after one that has the largest id" {
  tab = restore(book_with_ids(largest, 1, 1))
  submit(tab, "Add a tree", [("Name", "Whip")])
  expect tab.texts(css("nav a")) == ["Elder", "Whip"]
}
