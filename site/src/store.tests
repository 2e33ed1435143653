import test_tabs { css, open_tab, wait }
import ./fixtures { season_of }
import ./views/driving { log_visit, open_on }

with test_tabs

test "a visit that the browser had no room for isn't called saved" {
  tab = open_on(season_of([]))
  log_visit(tab, "2025-03-10", "0", "0")
  expect tab.is_visible("Visit saved")

  tab.set_storage_full(true)
  log_visit(tab, "2025-03-14", "9", "0")
  wait(1s)
  expect not tab.is_visible("Visit saved")
}

type Step = log | undo | redo | fill_storage | free_storage

test "whenever a reload would lose something, the page says so, until a save goes through" (
  steps: [Step; 6],
) {
  set_time_limit(120s)
  tab = open_on(season_of([]))
  fresh = open_tab("/")
  var is_full = false
  for index, step in steps {
    match step {
      :log => log_visit(tab, "2025-03-1{index}", "{index}", "0")
      :undo | :redo => {
        button = if step == :undo { "Undo the last change" } else { "Redo" }
        if tab.is_disabled(button) { continue }
        tab.click(button)
      }
      :fill_storage | :free_storage => {
        is_full = step == :fill_storage
        tab.set_storage_full(is_full)
        continue
      }
    }

    wait(1s)
    fresh.reload()
    is_warned = tab.texts(css("main .alert")).any(it => it.contains("couldn't save"))
    is_kept = fresh.texts(css(".visits tbody tr")) == tab.texts(css(".visits tbody tr"))
    if is_full { expect is_kept or is_warned } else { expect is_kept and not is_warned }
    if step == :log { expect tab.is_visible("Visit saved") == is_kept }
  }
}
