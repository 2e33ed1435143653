// What a person was looking at when they began a change. The notebook can change under an open
// form, by another tab or by Undo, and ids and dates are given out again. So a change is made only
// if what it's about is still as it was seen.
import time { Date }
import ./entries { BranchId }
import ./notebook { Notebook }
import ./pairing { Pairing }
import ./protocol { Protocol }
import ./season { Season }
import ./sheet { Sheet }
import ./tree { Profile, TreeId }

pub type Entry = visit(Date) | branch(BranchId) | event(Int)

// A tree or a branch that's only being added to is known by its name, so that correcting its other
// details doesn't cost someone what they've typed.
pub type Seen =
  | nothing
  | notebook(Notebook)
  | rules(Protocol)
  | profile(id: TreeId, profile: Profile)
  | tree(id: TreeId, name: Text)
  | season(sheet: Sheet, edited: Entry?)
  | merge(Pairing)

pub fn Seen.is_still_in(self, book: Notebook) -> Bool {
  match self {
    :nothing => true
    :notebook(was) => book == was
    :rules(was) => book.protocol == was
    :profile(id, was) => book.trees.get(id)?.profile == was
    :tree(id, name) => book.trees.get(id)?.profile.name == name
    :season(sheet, edited) => {
      found = book.trees.get(sheet.tree_id) else return false
      now = found.season_in(sheet.season.year) else return false
      found.profile.name == sheet.profile.name and is_unchanged(sheet.season, now, edited)
    }
    // If the names would pair differently now, another tab may have added a tree already.
    :merge(shown) => book.protocol == shown.mine.protocol
      and pairing.pair_by_name(book, shown.file) == shown.by_name
      and shown.choices.all((id, _) => has_same_target(shown, book, id))
  }
}

// Whether any tree of mine that the file's is paired with is as it was, in the file's years.
fn has_same_target(shown: Pairing, book: Notebook, id: TreeId) -> Bool {
  :mine(target) = shown.choices[id].destination else return true
  was = shown.mine.trees[target]
  now = book.trees.get(target) else return false
  now.profile == was.profile
    and not now.is_example
    and shown.file.trees[id].seasons.all(it => now.season_in(it.year) == was.season_in(it.year))
}

fn is_unchanged(was: Season, now: Season, edited: Entry?) -> Bool {
  // A count or a loss never goes to a branch that has another name than the form gave it.
  claim if result {
    every id, branch in now.branches {
      was.branches.get(id) is none or was.branches[id].name == branch.name
    }
  }

  // The visit that a form is about to overwrite or delete is one that it showed.
  claim if result and edited is some(:visit(date)) {
    every visit in now.visits { visit.date != date or was.visits.has(visit) }
  }

  // Nothing is refused unless something has changed.
  claim if identical(was, now) { result }

  if was.branches.any((id, branch) => now.branches.get(id) is some(it) and it.name != branch.name) {
    return false
  }

  match edited {
    some(:visit(date)) => now.visit_on(date) == was.visit_on(date)
    some(:branch(id)) => now.branches.get(id) == was.branches.get(id)
    some(:event(id)) => now.events.get(id) == was.events.get(id)
    none => true
  }
}
