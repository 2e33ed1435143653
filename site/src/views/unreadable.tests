// What the page does with a saved notebook that it can't read.
import test_tabs { BrowserTab, css, open_tab, wait }
import ./driving { submit }

with test_tabs

fn open_damaged(text: Str) -> BrowserTab {
  tab = open_tab("/")
  tab.store(:unsent, "notebook", text)
  tab.reload()
  tab
}

fn warnings_in(tab: BrowserTab) -> Int {
  tab.texts(css("main .alert")).count(it => it.contains("couldn't be read"))
}

fn press(tab: BrowserTab, warning: Int, button: Str) {
  tab.click(css("main .alert:nth-child({warning + 1}) button", text: button))
}

// What each warning's download holds, in the page's order.
fn offered_in(tab: BrowserTab) -> List<Text> {
  List.filled_by(warnings_in(tab), warning => {
    press(tab, warning, "Download the unreadable notebook")
    wait(2s)  // A browser takes only so many downloads at once.
    tab.downloads().last()?.text() else panic("nothing was downloaded")
  })
}

fn add_tree(tab: BrowserTab, name: Str) { submit(tab, "Add a tree", [("Name", name)]) }

test "an unreadable notebook can be downloaded until it's discarded" {
  tab = open_damaged("damaged 1")
  tab.click("Storm damage")
  add_tree(tab, "Gate Cherry")
  tab.reload()
  expect offered_in(tab) == ["damaged 1"]

  tab.click("Discard it")
  tab.click("Cancel")
  expect offered_in(tab) == ["damaged 1"]

  tab.click("Discard it")
  tab.click("Discard the notebook")
  tab.reload()
  expect warnings_in(tab) == 0 and tab.texts(css("nav a")).has("Gate Cherry")
}

test "a second unreadable notebook is offered beside the first" {
  tab = open_damaged("damaged 1")
  tab.click("Storm damage")
  add_tree(tab, "Gate Cherry")
  tab.store(:unsent, "notebook", "damaged 2")
  tab.reload()
  add_tree(tab, "Well Cherry")
  expect offered_in(tab) == ["damaged 1", "damaged 2"]
}
