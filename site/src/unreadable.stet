// Saved notebooks that can't be read. Each is kept exactly as it was, since someone may repair it.
import json
import ./rules/notebook { Notebook }

// Before a slot saves over a text that it can't read, it copies that to the first free key of
// "notebook.unread", "notebook.unread.2" and so on, unless it finds the text on the way.
const copy_prefix = "notebook.unread"

fn copy_keys() -> List<Text> {
  Storage.keys(:unsent).filter(key => key.starts_with(copy_prefix))
}

fn free_key() -> Text {
  taken = copy_keys()
  var key: Text = copy_prefix, number = 1
  while taken.has(key) {
    number += 1
    key = "{copy_prefix}.{number}"
  }

  key
}

// What's saved under the key, if that isn't a notebook that can be read.
pub fn text_at(key: Str) -> Text? {
  text = try Storage.get(:unsent, key)
  if json.try_decode<Notebook>(text) is none { text } else { none }
}

// Lists them all, each once. `in_place` is one that's still under the notebook's own key, where
// another could overwrite it. So it's copied at once, and listed even if there's no room for that.
pub fn gather(in_place: Text?) -> List<Text> {
  var found = Set.of(copy_keys().filter_map(key => Storage.get(:unsent, key)))
  if in_place is some(text) and not found.has(text) {
    _ = Storage.set(:unsent, free_key(), text)
    found.add(text)
  }

  found.keys()
}

// This goes by the text, since another tab may have put a different one under the same key.
pub fn remove_copies(text: Str) {
  for key in copy_keys() {
    if Storage.get(:unsent, key) == text { _ = Storage.set(:unsent, key, none) }
  }
}
