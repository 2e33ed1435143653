// What the page does with a saved notebook that it can't read.
import json
import random
import test_tabs { BrowserTab, css, open_tab, wait }
import ../rules/notebook { Notebook }
import ./driving { last_download, open_saved, restore, saved_text, submit }

with test_tabs

fn warnings_in(tab: BrowserTab) -> Int {
  tab.texts(css("main .alert")).count(it => it.contains("couldn't be read"))
}

fn press(tab: BrowserTab, warning: Int, button: Str) {
  tab.click(css("main .alert:nth-child({warning + 1}) button", text: button))
}

// What each warning's download holds, in the page's order.
fn offered_in(tab: BrowserTab) -> List<Text> {
  List.filled_by(warnings_in(tab), warning => {
    press(tab, warning, "Download the unreadable notebook")
    wait(2s)  // A browser takes only so many downloads at once.
    last_download(tab)
  })
}

fn add_tree(tab: BrowserTab, name: Str) { submit(tab, "Add a tree", [("Name", name)]) }

test "an unreadable notebook can be downloaded until it's discarded" {
  tab = open_saved("damaged 1")
  tab.click("Storm damage")
  add_tree(tab, "Gate Cherry")
  tab.reload()
  expect offered_in(tab) == ["damaged 1"]

  tab.click("Discard it")
  tab.click("Cancel")
  expect offered_in(tab) == ["damaged 1"]

  tab.click("Discard it")
  tab.click("Discard the notebook")
  tab.reload()
  expect warnings_in(tab) == 0 and tab.texts(css("nav a")).has("Gate Cherry")
}

test "a second unreadable notebook is offered beside the first" {
  tab = open_saved("damaged 1")
  tab.click("Storm damage")
  add_tree(tab, "Gate Cherry")
  tab.store(:unsent, "notebook", "damaged 2")
  tab.reload()
  add_tree(tab, "Well Cherry")
  expect offered_in(tab) == ["damaged 1", "damaged 2"]
}

type Step =
  | damage
  | damage_unheard
  | change
  | change_with_no_room
  | undo
  | reload
  | open_backup
  | discard
  | think_again

// Each is unreadable in its own way, and a download mustn't tidy any of them.
const damaged: List<Text> = ["", " damaged\r\n", "\u{feff}桜 🌸", `{"trees":[`, `{}`]

// The model is just the texts that have been damaged, and not since discarded with a yes.
test "every tab offers each unreadable notebook, whatever happens, until a yes discards it" {
  set_time_limit(120s)
  var draws = random.new(each(1, 2, 5))
  tabs = [open_tab("/"), open_tab("/")]
  var owed = Set<Text>(), discarded = Set<Text>()
  for turn in 0..30 {
    tab = tabs[draws.below(2)]
    step = if owed.is_empty() { Step.damage } else { Step.all[draws.below(Step.all.size)] }
    was_unsaved = tab.has_text(css("main"), "couldn't save")
    match step {
      :damage | :damage_unheard => {
        text = damaged[draws.below(damaged.size)]
        tab.store(:unsent, "notebook", text, is_heard: step == :damage)
        owed.add(text)
        if step == :damage_unheard { add_tree(tab, "Tree {turn}") }
      }
      :change | :change_with_no_room => {
        tab.set_storage_full(step == :change_with_no_room)
        add_tree(tab, "Tree {turn}")
        tab.set_storage_full(false)
      }
      :undo => if tab.is_enabled("Undo the last change") { tab.click("Undo the last change") }
      :reload => tab.reload()
      :open_backup => restore(tab, json.encode(Notebook.empty()))
      :discard | :think_again => {
        (offered, trees) = (offered_in(tab), tab.texts(css("nav a")))
        chosen = draws.below(offered.size)
        press(tab, chosen, "Discard it")
        tab.click(if step == :discard { "Discard the notebook" } else { "Cancel" })
        if step == :discard {
          _ = owed.swap_remove(offered[chosen])
          discarded.add(offered[chosen])
        }

        expect tab.texts(css("nav a")) == trees
      }
    }

    // A slot that couldn't save remembers the text that was in its way, and copies it at each try.
    if was_unsaved and step is :damage_unheard | :change | :open_backup {
      for text in offered_in(tab).filter(it => discarded.has(it)) { owed.add(text) }
    }

    for open in tabs { expect offered_in(open).sorted() == owed.keys().sorted() }
  }
}

test "with no room for a copy it's still offered, and discarding it keeps the unsaved changes" {
  tab = open_tab("/")
  tab.store(:unsent, "notebook", "damaged", is_heard: false)
  tab.set_storage_full(true)
  tab.reload()
  add_tree(tab, "Gate Cherry")
  expect offered_in(tab) == ["damaged"] and tab.stored_keys(:unsent) == ["notebook"]

  is_freed = each(false, true)
  tab.set_storage_full(not is_freed)
  tab.click("Discard it")
  tab.click("Discard the notebook")
  expect warnings_in(tab) == 0 and tab.texts(css("nav a")).has("Gate Cherry")
  expect tab.has_text(css("main"), "couldn't save") == not is_freed
}

test "discarding one that was damaged under an open page keeps the notebook that the page shows" {
  tab = open_tab("/")
  add_tree(tab, "Gate Cherry")
  tab.store(:unsent, "notebook", "damaged")
  tab.click("Discard it")
  tab.click("Discard the notebook")
  tab.reload()
  expect warnings_in(tab) == 0 and tab.texts(css("nav a")).has("Gate Cherry")
}

test "a yes discards only the notebook that it was about, whatever another tab does meanwhile" {
  tab = open_saved("damaged 1")
  tab.click("Discard it")

  other = open_tab("/")
  other.click("Discard it")
  other.click("Discard the notebook")
  other.store(:unsent, "notebook", "damaged 2")
  is_saved_over = each(false, true)
  if is_saved_over { add_tree(other, "Gate Cherry") }

  tab.click("Discard the notebook")
  tab.reload()
  expect offered_in(tab) == ["damaged 2"]
  expect tab.texts(css("nav a")).has("Gate Cherry") == is_saved_over
}

test "discarding the copy of a notebook that has since become readable leaves the notebook" {
  tab = open_tab("/")
  add_tree(tab, "Gate Cherry")
  tab.store(:unsent, "notebook.unread", saved_text(tab))
  tab.click("Discard it")
  tab.click("Discard the notebook")
  tab.reload()
  expect warnings_in(tab) == 0 and tab.texts(css("nav a")).has("Gate Cherry")
}

test "the warning fits a phone, and isn't printed" {
  set_time_limit(120s)
  tab = open_saved("damaged")
  tab.resize(360, 740)
  expect warnings_in(tab) == 1 and not tab.overflows_horizontally(css("html, main .alert"))
  tab.set_printing(true)
  expect warnings_in(tab) == 0 and not tab.is_visible("Download the unreadable notebook")
}
