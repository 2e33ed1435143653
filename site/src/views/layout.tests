// What has to fit a phone or a sheet of paper. Each test asks about the layout, which moves it to
// Chromium, where a click has to reach its target.
import test_tabs { css }
import ../rules/notebook { Notebook }
import ../rules/tree { Profile, Tree }
import ./driving { open_book }

with test_tabs

test "a sixth tree can be opened on a phone" {
  set_time_limit(120s)
  var book = Notebook.empty()
  for number in 1..=6 {
    _ = book.add_tree(Tree(Profile { name: "Riverside Cherry {number}" }))
  }

  tab = open_book(book)
  tab.resize(360, 740)
  expect not tab.overflows_horizontally(css("html"))
  tab.click("Riverside Cherry 6")
  expect tab.texts(css("h1")) == ["Riverside Cherry 6"]
}
