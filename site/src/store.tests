import random
import test_tabs { css, open_tab, wait }
import ./fixtures { book_of, march, my_spring, season_of, tree_of, visit }
import ./views/driving { log_visit, open_on, save_elsewhere, submit }

with test_tabs

test "a visit that the browser had no room for isn't called saved" {
  tab = open_on(season_of([]))
  log_visit(tab, "2025-03-10", "0", "0")
  expect tab.is_visible("Visit saved")

  tab.set_storage_full(true)
  log_visit(tab, "2025-03-14", "9", "0")
  wait(1s)
  expect not tab.is_visible("Visit saved")
}

type Step = log | undo | redo | fill_storage | free_storage

// A few long runs cost much less than many short ones, since each has to open the page.
test "whenever a reload would lose something, the page says so, until a save goes through" {
  set_time_limit(120s)
  var draws = random.new(each(1, 2, 3, 4))
  tab = open_on(season_of([]))
  fresh = open_tab("/")
  var is_full = false
  for day in 1..=31 {
    step = Step.all[draws.below(Step.all.size)]
    match step {
      :log => log_visit(tab, "{march(day)}", "{day}", "0")
      :undo | :redo => {
        button = if step == :undo { "Undo the last change" } else { "Redo" }
        if tab.is_disabled(button) { continue }
        tab.click(button)
      }
      :fill_storage | :free_storage => {
        is_full = step == :fill_storage
        tab.set_storage_full(is_full)
        continue
      }
    }

    wait(1s)
    fresh.reload()
    is_warned = tab.texts(css("main .alert")).any(it => it.contains("couldn't save"))
    is_kept = fresh.texts(css(".visits tbody tr")) == tab.texts(css(".visits tbody tr"))
    if is_full { expect is_kept or is_warned } else { expect is_kept and not is_warned }
    if step == :log { expect tab.is_visible("Visit saved") == is_kept }
  }
}

test "undo in a tab that couldn't save doesn't erase what another tab has saved since" {
  tab = open_on(season_of([]))
  tab.set_storage_full(true)
  log_visit(tab, "2025-03-10", "0", "0")
  tab.set_storage_full(false)

  other = open_tab("/")
  log_visit(other, "2025-03-14", "9", "0")
  tab.click("Undo the last change")
  other.reload()
  expect other.is_visible("Edit the visit on Mar 14")
}

test "no command erases a save that the tab hasn't heard of" {
  set_time_limit(120s)
  (is_asleep, command) = (each(false, true), each("Undo", "Undo the last change", "Redo", "Save"))
  tab = open_on(season_of([]))
  tab.set_storage_full(not is_asleep)
  log_visit(tab, "2025-03-10", "0", "0")
  log_visit(tab, "2025-03-12", "1", "0")
  if command == "Redo" { tab.click("Undo the last change") }
  tab.set_storage_full(false)

  theirs = book_of([tree_of("Elder", [season_of([visit(14, 9, 0)])])])
  save_elsewhere(tab, theirs, is_heard: not is_asleep)
  if command == "Save" { log_visit(tab, "2025-03-20", "9", "9") } else { tab.click(command) }

  // Nor does a second try, once the tab has had a look at what's saved.
  if command != "Save" and tab.is_enabled("Redo") { tab.click("Redo") }
  if tab.is_enabled("Undo the last change") { tab.click("Undo the last change") }
  tab.reload()
  expect tab.is_visible("Edit the visit on Mar 14")
}

test "Undo goes back 100 changes, and no further" {
  set_time_limit(120s)
  (later_changes, is_back) = each((99, true), (100, false))
  tab = open_on(my_spring())
  tab.click("Edit the visit on Apr 4")
  tab.click("Delete")
  for number in 1..=later_changes {
    submit(tab, "Edit the visit on Mar 20", [("Note", "Note {number}")])
  }

  while tab.is_enabled("Undo the last change") { tab.click("Undo the last change") }
  expect tab.is_visible("Edit the visit on Apr 4") == is_back
}
