// What a merge would do with one of the file's trees, in words.
import unicode
import ../rules/notebook { Notebook }
import ../rules/pairing { Pairing }
import ../rules/tree { TreeId }

// Each real tree's name, with what tells it from any others of that name.
pub fn labels(book: Notebook) -> Map<TreeId, Text> {
  real = book.trees.keys().filter(id => pairing.is_real(book, id))
  namesakes = real.group_by(id => unicode.name_key(book.trees[id].profile.name))
  Map.of(real, id => {
    profile = book.trees[id].profile
    alike = namesakes[unicode.name_key(profile.name)]
    name = profile.name.trim()
    if alike.size == 1 { return (id, name) }
    place = "{(alike.find(id) else panic("it has its own name")) + 1} of {alike.size}"
    (id, "{name} ({[place, profile.byline()].filter(it => not it.is_empty()).join(" · ")})")
  })
}

// Why the tree is left out, or what becomes of a new one's proposal.
pub fn remark(chosen: Pairing, id: TreeId) -> Text? {
  match chosen.choices[id].destination {
    :left_out => "Left out, {why_left_out(chosen, id)}"
    :new => proposal(chosen, try chosen.file.trees[id].profile.replaces)
    :mine(_) => none
  }
}

fn why_left_out(chosen: Pairing, id: TreeId) -> Text {
  if chosen.file.trees[id].is_example { return "since it's made up." }
  if chosen.by_name[id] != :left_out { return "as you chose." }
  "since more than one tree has this name. Choose where it goes."
}

fn proposal(chosen: Pairing, original: TreeId) -> Text? {
  name = (try chosen.file.trees.get(original)).profile.name.trim()
  match chosen.destination_of(original) {
    :mine(id) => "Proposed to replace your {chosen.mine.trees[id].profile.name.trim()}."
    :new => "Proposed to replace the new {name}."
    :left_out => "Its proposal to replace {name} is withdrawn, since that tree is left out."
  }
}
