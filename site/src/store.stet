// The notebook, as it's saved in the browser. Every change to it goes through this file.
import storage
import extra/undo { History }
import widgets/dialog
import widgets/toasts
import ./example
import ./rules/notebook { Notebook }
import ./rules/refusal { Refusal }
import ./rules/season { Season }
import ./rules/seen { Entry, Seen }
import ./rules/sheet { Sheet }
import ./unreadable
import ./words/refusals

const notebook_key = "notebook"

// Counts can't be made again, so they go in the area that outlasts a crash.
live saved = storage.slot(
  notebook_key,
  example.sample,
  area: :unsent,
  shows_notice: false,
  on.outside_change: forget_history(),
)

var history = History<Notebook>.new(max_steps: 100)
pub var unreadable_texts: List<Text> = []

pub live book = @saved.value
pub live is_unsaved = @saved.has_failed
pub live can_undo = @history.can_undo()
pub live can_redo = @history.can_redo()

// `done` tells the person what happened, as in "Visit saved".
pub fn change<R: Owned>(
  seen: Seen,
  done: Str,
  make_change: pure fn(edit Notebook) -> R fails Refusal,
) -> R {
  (before, outcome) = @saved.change(it => {
    if not seen.is_still_in(it) { fail Refusal.changed }
    (copy it, make_change(edit it))
  })

  find_unreadable()
  @history.record(before)
  offer_undo(if @saved.has_failed { "Not saved in this browser" } else { done })
  outcome
}

// `opened` is the season as the form first showed it, and `edited` is the entry that it's changing.
pub fn change_season(
  opened: Sheet,
  edited: Entry?,
  done: Str,
  make_change: pure fn(edit Season) fails Refusal,
) {
  change(
    :season(opened, edited),
    done,
    it => it.change_season(opened.tree_id, opened.season.year, make_change),
  )
}

// Asks before a change that removes something, and returns whether it was made.
pub fn remove_if_confirmed(
  question: Str,
  detail: Str = "",
  accept: Str,
  done: Str,
  remove: pure fn(edit Notebook),
) -> Bool {
  seen = Seen.notebook(@book)
  if not await dialog.confirm(question, detail: detail, accept: accept, is_destructive: true) {
    return false
  }

  change(seen, done, it => remove(edit it)) catch e {
    toasts.show(refusals.explain(e), kind: :error)
    return false
  }

  true
}

// Only the latest change has a toast, so its button can't undo a different one.
action offer_undo(done: Text) {
  restart if running

  if await toasts.show_with_button(done, "Undo", duration: 6s) { step_back() }
}

fn step_back() {
  var restored = copy @book
  if @history.undo(edit restored) { put_back(restored) }
}

pub fn undo_change() {
  offer_undo.stop()
  step_back()
}

pub fn redo_change() {
  var restored = copy @book
  if @history.redo(edit restored) { put_back(restored) }
}

// A tab that's asleep, or can't save, keeps its history when another tab saves.
fn put_back(restored: Notebook) {
  shown = copy @book
  @saved.change(it => if it == shown { it = restored })
  find_unreadable()
}

// Undo would otherwise erase what another tab has saved.
fn forget_history() {
  offer_undo.stop()
  @history.clear()
}

// The copies' keys begin with the notebook's, so this hears of those too.
live other_tabs = storage.watch(notebook_key, on.outside_change: find_unreadable())

task follow_unreadable {
  restart on @saved.is_unreadable

  find_unreadable()
}

// Any save can turn one up, since a tab that was asleep hasn't heard what was written meanwhile.
fn find_unreadable() {
  // A slot whose save has failed stops following what's stored.
  is_suspect = @saved.is_unreadable or @saved.has_failed
  in_place = if is_suspect { unreadable.text_at(notebook_key) } else { none }
  @unreadable_texts = unreadable.gather(in_place)
}

pub fn discard_if_confirmed(text: Str) {
  if not await dialog.confirm(
    "Discard the unreadable notebook?",
    detail: "Unless you've downloaded it, nobody will be able to repair it. This can't be undone.",
    accept: "Discard the notebook",
    is_destructive: true,
  ) {
    return
  }

  // Emptying its place would bring back the example. But the page may be showing the last notebook
  // that it could read, or changes that had no room, so that's saved instead.
  shown = copy @book
  is_in_place = unreadable.text_at(notebook_key) == text
  if is_in_place { _ = Storage.set(:unsent, notebook_key, none) }

  // The copies go second, or another tab would make a new one.
  unreadable.remove_copies(text)
  if is_in_place and (shown != example.sample or @is_unsaved) { @saved.set(shown) }
  find_unreadable()
}
