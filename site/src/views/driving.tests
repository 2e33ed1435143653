// Helpers for the page tests.
import json
import test_tabs { BrowserTab, open_tab }
import ../rules/notebook { Notebook }
import ../rules/season { Season }
import ../rules/tree { Profile, Tree }

// Opens the page on a notebook that has just one tree, with this season.
pub fn open_on(season: Season) -> BrowserTab {
  var book = Notebook.empty()
  id = book.add_tree(Tree(Profile { name: "Elder" }))
  book.start_season(id, season)

  tab = open_tab("/")
  tab.store(:unsent, "notebook", json.encode(book))
  tab.reload()
  tab
}
