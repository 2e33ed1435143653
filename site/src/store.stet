// The notebook, as it's saved in the browser, and its Undo. Every change goes through this file.
import page
import storage
import extra/undo { History }
import widgets/dialog
import widgets/toasts
import ./example
import ./rules/notebook { Notebook }
import ./rules/refusal { Refusal }
import ./rules/season { Season }
import ./rules/seen { Entry, Seen }
import ./rules/sheet { Sheet }
import ./words/refusals

pub const notebook_key = "notebook"

// Counts can't be made again, so they go in the area that outlasts a crash.
pub const area = page.StorageArea.unsent

live saved = storage.slot(
  notebook_key,
  example.sample,
  area: area,
  shows_notice: false,
  on.outside_change: forget_history(),
)

var history = History<Notebook>.new(max_steps: 100)

// How many times this tab has tried to save a change, an Undo or a Redo.
pub var saves_tried = 0

pub live book = @saved.value
pub live is_unsaved = @saved.has_failed
pub live is_unreadable = @saved.is_unreadable
pub live can_undo = @history.can_undo()
pub live can_redo = @history.can_redo()

// `done` tells the person what happened, as in "Visit saved".
pub fn change<R: Owned>(
  seen: Seen,
  done: Str,
  make_change: pure fn(edit Notebook) -> R fails Refusal,
) -> R {
  (before, outcome) = @saved.change(it => {
    if not seen.is_still_in(it) { fail Refusal.changed }
    (copy it, make_change(edit it))
  })

  @saves_tried += 1
  @history.record(before)
  offer_undo(if @saved.has_failed { "Not saved in this browser" } else { done })
  outcome
}

// `opened` is the season as the form first showed it, and `edited` is the entry that it's changing.
pub fn change_season(
  opened: Sheet,
  edited: Entry?,
  done: Str,
  make_change: pure fn(edit Season) fails Refusal,
) {
  change(
    :season(opened, edited),
    done,
    it => it.change_season(opened.tree_id, opened.season.year, make_change),
  )
}

// Asks before a change that removes something, and returns whether it was made.
pub fn remove_if_confirmed(
  question: Str,
  detail: Str = "",
  accept: Str,
  done: Str,
  remove: pure fn(edit Notebook),
) -> Bool {
  seen = Seen.notebook(@book)
  if not await dialog.confirm(question, detail: detail, accept: accept, is_destructive: true) {
    return false
  }

  change(seen, done, it => remove(edit it)) catch e {
    toasts.show(refusals.explain(e), kind: :error)
    return false
  }

  true
}

// Only the latest change has a toast, so its button can't undo a different one.
action offer_undo(done: Text) {
  restart if running

  if await toasts.show_with_button(done, "Undo", duration: 6s) { step_back() }
}

fn step_back() {
  var restored = copy @book
  if @history.undo(edit restored) { put_back(restored) }
}

pub fn undo_change() {
  offer_undo.stop()
  step_back()
}

pub fn redo_change() {
  var restored = copy @book
  if @history.redo(edit restored) { put_back(restored) }
}

// A tab that's asleep, or can't save, keeps its history when another tab saves.
fn put_back(restored: Notebook) {
  shown = copy @book
  @saved.change(it => if it == shown { it = restored })
  @saves_tried += 1
}

// Undo would otherwise erase what another tab has saved.
fn forget_history() {
  offer_undo.stop()
  @history.clear()
}

// Fills the notebook's place once that has been emptied. An empty place opens on the example, so
// that needs no saving, unless it's to clear a save that failed.
pub fn save_again(shown: Notebook) {
  if shown != example.sample or @is_unsaved { @saved.set(shown) }
}
