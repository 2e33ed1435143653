// What a person has chosen for a merge: where each of the file's trees goes, and whose visit stays
// in each clash.
import time { Date }
import unicode
import ./notebook { Notebook }
import ./tree { TreeId }

pub type Destination = mine(TreeId) | new | left_out

// `taken` has the days of the clashes where they chose "Take theirs".
pub data Choice { destination: Destination, taken: List<Date> = [] }

// `mine` is my notebook as it was when the preview opened. `by_name` has where each of the file's
// trees started, and `choices` where it goes now.
pub type Pairing {
  pub readonly mine: Notebook,
  pub readonly file: Notebook,
  pub readonly by_name: Map<TreeId, Destination>,
  pub readonly choices: Map<TreeId, Choice>,
}
  // Each of the file's trees has a choice, and made-up trees take no part.
  claim every id: TreeId { @choices.has(id) == @file.trees.has(id) }
  claim every id, choice in @choices {
    (choice.destination == :left_out or is_real(@file, id))
      and (if choice.destination is :mine(target) { is_real(@mine, target) })
  }
  // No two are paired with one.
  claim every id, choice in @choices {
    every other, rival in @choices {
      id == other or choice.destination is not :mine(_) or choice.destination != rival.destination
    }
  }

pub fn is_real(book: Notebook, id: TreeId) -> Bool {
  book.trees.get(id) is some(found) and not found.is_example
}

pub fn Pairing.new(take mine: Notebook, take file: Notebook) -> Pairing {
  claim every id, choice in result.choices {
    choice.taken.is_empty() and is_start(result.mine, result.file, id, choice.destination)
  }

  by_name = pair_by_name(mine, file)
  var choices = Map<TreeId, Choice>()
  for id, destination in by_name { choices[id] = Choice { destination } }
  Pairing { mine, file, by_name, choices }
}

spec fn is_namesake(book: Notebook, id: TreeId, name: Str) -> Bool {
  is_real(book, id) and unicode.name_key(book.trees[id].profile.name) == unicode.name_key(name)
}

spec fn is_only(book: Notebook, id: TreeId, name: Str) -> Bool {
  every other: TreeId { is_namesake(book, other, name) == (other == id) }
}

// Whether the file's tree should start there: with my tree of that name if it repeats on neither
// side, as new if I have none, and otherwise as left out.
spec fn is_start(mine: Notebook, file: Notebook, id: TreeId, start: Destination) -> Bool {
  if not is_real(file, id) { return start == :left_out }
  name = file.trees[id].profile.name
  has_one = any target: TreeId { is_namesake(mine, target, name) }
  match start {
    :mine(target) => is_only(mine, target, name) and is_only(file, id, name)
    :new => not has_one
    :left_out => has_one
      and not (is_only(file, id, name) and any target: TreeId { is_only(mine, target, name) })
  }
}

pub fn pair_by_name(mine: Notebook, file: Notebook) -> Map<TreeId, Destination> {
  claim every id: TreeId { result.has(id) == file.trees.has(id) }
  claim every id, start in result { is_start(mine, file, id, start) }

  (my_names, their_names) = (real_names(mine), real_names(file))
  var found = Map<TreeId, Destination>()
  for id, _ in file.trees {
    start = start_of(id, my_names, their_names)
    prove is_start(mine, file, id, start)
    found[id] = start
  }

  found
}

// Each real tree's name, in the form that's compared.
type Names = Map<TreeId, Text>

fn real_names(book: Notebook) -> Names {
  claim every id: TreeId {
    result.get(id)
      == if is_real(book, id) { unicode.name_key(book.trees[id].profile.name) } else { none }
  }

  var names = Map<TreeId, Text>()
  for id, listed in book.trees {
    if not listed.is_example { names[id] = unicode.name_key(listed.profile.name) }
  }

  names
}

spec fn is_sole(names: Names, id: TreeId, name: Str) -> Bool {
  every other: TreeId { (names.get(other) == name) == (other == id) }
}

fn start_of(id: TreeId, mine: Names, theirs: Names) -> Destination {
  claim match result {
    :mine(target) =>
      theirs.has(id) and is_sole(mine, target, theirs[id]) and is_sole(theirs, id, theirs[id])
    :new => theirs.has(id) and every target: TreeId { mine.get(target) != theirs[id] }
    :left_out => not theirs.has(id) or any target: TreeId {
      mine.get(target) == theirs[id]
        and not (is_sole(mine, target, theirs[id]) and is_sole(theirs, id, theirs[id]))
    }
  }

  name = theirs.get(id) else return :left_out
  target = mine.keys().first_where(it => mine[it] == name) else return :new
  if repeats(mine, target) or repeats(theirs, id) { :left_out } else { :mine(target) }
}

fn repeats(names: Names, id: TreeId) -> Bool {
  name = names[id]
  names.any((other, it) => other != id and it == name)
}

// Where a proposal's original goes. The file may not have it.
pub fn Pairing.destination_of(self, original: TreeId?) -> Destination {
  @choices.get(original else return :left_out)?.destination else :left_out
}

fn Pairing.can_send(self, id: TreeId, destination: Destination) -> Bool {
  if not is_real(@file, id) { return false }
  :mine(target) = destination else return true
  is_real(@mine, target)
    and @choices.all((other, choice) => other == id or choice.destination != destination)
}

// The clashes with one tree aren't those with another, so they go back to "Keep mine".
pub fn Pairing.send(edit self, id: TreeId, destination: Destination) {
  if @can_send(id, destination) { @choices[id] = Choice { destination } }
}

pub fn Pairing.settle_clash(edit self, id: TreeId, date: Date, is_taken: Bool) {
  require @choices.has(id)

  edit choice = @choices[id]
  choice.taken.retain(it => it != date)
  if is_taken { choice.taken.push(date) }
}
