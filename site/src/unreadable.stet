// Saved notebooks that can't be read. Each is kept exactly as it was, since someone may repair it,
// until the person chooses to discard it.
import json
import storage
import widgets/dialog
import ./rules/notebook { Notebook }
import ./store { area, notebook_key }

// Before a slot saves over a text that it can't read, it copies that to the first free key of
// "KEY.unread", "KEY.unread.2" and so on, unless it finds the text on the way.
const copy_prefix = "{notebook_key}.unread"

// All of them, each once.
pub var texts: List<Text> = []

// The copies' keys begin with the notebook's, so this hears of those too.
live other_tabs = storage.watch(notebook_key, on.outside_change: find_all())

// Any save can turn one up, since a tab that was asleep hasn't heard what was written meanwhile.
task follow_store {
  restart on store.is_unreadable, store.saves_tried

  find_all()
}

fn find_all() {
  var found = Set.of(copy_keys().filter_map(key => Storage.get(area, key)))

  // A slot whose save has failed stops following what's stored.
  is_suspect = store.is_unreadable or store.is_unsaved

  // One that's still in place could be overwritten. So it's copied at once, and listed even if
  // there's no room for that.
  if is_suspect and text_in_place() is some(text) and not found.has(text) {
    _ = Storage.set(area, free_key(), text)
    found.add(text)
  }

  @texts = found.keys()
}

// What's saved under the notebook's own key, if that can't be read.
fn text_in_place() -> Text? {
  text = try Storage.get(area, notebook_key)
  if json.try_decode<Notebook>(text) is none { text } else { none }
}

fn copy_keys() -> List<Text> {
  Storage.keys(area).filter(key => key.starts_with(copy_prefix))
}

fn free_key() -> Text {
  taken = copy_keys()
  var key: Text = copy_prefix, number = 1
  while taken.has(key) {
    number += 1
    key = "{copy_prefix}.{number}"
  }

  key
}

pub fn discard_if_confirmed(text: Str) {
  if not await dialog.confirm(
    "Discard the unreadable notebook?",
    detail: "Unless you've downloaded it, nobody will be able to repair it. This can't be undone.",
    accept: "Discard the notebook",
    is_destructive: true,
  ) {
    return
  }

  // Emptying its place would bring back the example. But the page may be showing the last notebook
  // that it could read, or changes that had no room, so that's saved instead.
  shown = copy store.book
  is_in_place = text_in_place() == text
  if is_in_place { _ = Storage.set(area, notebook_key, none) }

  // The copies go second, or another tab would make a new one.
  remove_copies(text)
  if is_in_place { store.save_again(shown) }
  find_all()
}

// This goes by the text, since another tab may have put a different one under the same key.
fn remove_copies(text: Str) {
  for key in copy_keys() {
    if Storage.get(area, key) == text { _ = Storage.set(area, key, none) }
  }
}
