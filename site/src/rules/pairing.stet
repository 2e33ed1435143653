// What a person has chosen for a merge: where each of the file's trees goes, and whose visit stays
// in each clash.
import time { Date }
import ./incoming { is_same_name }
import ./notebook { Notebook }
import ./tree { TreeId }

pub type Destination = mine(TreeId) | new | left_out

// `taken` has the days of the clashes where they chose "Take theirs".
pub data Choice { destination: Destination, taken: List<Date> = [] }

// `mine` is my notebook as it was when the preview opened. `choices` go by the file's ids.
pub type Pairing {
  pub readonly mine: Notebook,
  pub readonly file: Notebook,
  pub readonly choices: Map<TreeId, Choice>,
}
  // Each of the file's trees has a choice, and made-up trees take no part.
  claim every id: TreeId { @choices.has(id) == @file.trees.has(id) }
  claim every id, choice in @choices {
    (choice.destination == :left_out or is_real(@file, id))
      and (if choice.destination is :mine(target) { is_real(@mine, target) })
  }
  // No two are paired with one.
  claim every id, choice in @choices {
    every other, rival in @choices {
      id == other or choice.destination is not :mine(_) or choice.destination != rival.destination
    }
  }

pub fn is_real(book: Notebook, id: TreeId) -> Bool {
  book.trees.get(id) is some(found) and not found.is_example
}

pub fn Pairing.new(take mine: Notebook, take file: Notebook) -> Pairing {
  var choices = Map<TreeId, Choice>()
  for id, _ in file.trees {
    choices[id] = Choice { destination: first_destination(mine, file, id) }
  }

  Pairing { mine, file, choices }
}

// Where a file's tree starts, going by the names.
pub fn first_destination(mine: Notebook, file: Notebook, id: TreeId) -> Destination {
  if not is_real(file, id) { return :left_out }
  name = file.trees[id].profile.name
  target = mine.trees.keys().first_where(it => is_named(mine, it, name)) else return :new
  if has_another(mine, target, name) or has_another(file, id, name) {
    :left_out
  } else {
    :mine(target)
  }
}

fn is_named(book: Notebook, id: TreeId, name: Str) -> Bool {
  is_real(book, id) and is_same_name(book.trees[id].profile.name, name)
}

fn has_another(book: Notebook, id: TreeId, name: Str) -> Bool {
  book.trees.any((other, _) => other != id and is_named(book, other, name))
}

// Where a proposal's original goes. The file may not have it.
pub fn Pairing.destination_of(self, original: TreeId?) -> Destination {
  @choices.get(original else return :left_out)?.destination else :left_out
}

pub fn Pairing.can_send(self, id: TreeId, destination: Destination) -> Bool {
  if not is_real(@file, id) { return false }
  :mine(target) = destination else return true
  is_real(@mine, target)
    and @choices.all((other, choice) => other == id or choice.destination != destination)
}

// The clashes with one tree aren't those with another, so they go back to "Keep mine".
pub fn Pairing.send(edit self, id: TreeId, destination: Destination) {
  if @can_send(id, destination) { @choices[id] = Choice { destination } }
}

pub fn Pairing.settle_clash(edit self, id: TreeId, date: Date, is_taken: Bool) {
  require @choices.has(id)

  edit choice = @choices[id]
  choice.taken.retain(it => it != date)
  if is_taken { choice.taken.push(date) }
}
