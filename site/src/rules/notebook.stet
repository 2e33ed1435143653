// Everything that the page keeps: the team's rules and the trees.
import json { Json }
import ./protocol { Protocol }
import ./season { Refusal, Season }
import ./tree { Profile, Tree, TreeId }

pub data Notebook { protocol: Protocol, trees: Map<TreeId, Tree>, is_example: Bool = false }
pub Notebook is Json

pub fn Notebook.empty() -> Notebook { Notebook { protocol: Protocol {}, trees: Map() } }

pub fn Notebook.add_tree(edit self, take added: Tree) -> TreeId {
  claim not (old @trees).has(result)

  id = (@trees.keys().max() else 0) + 1
  @trees[id] = added
  id
}

pub fn Notebook.remove_tree(edit self, id: TreeId) {
  @trees.retain((other, _) => other != id)

  // The id may be given out again, and a proposal mustn't pass to a different tree.
  for _, edit other in @trees {
    if other.profile.replaces == id { other.profile.replaces = none }
  }
}

pub fn Notebook.set_profile(edit self, id: TreeId, take profile: Profile) {
  edit found = @trees.get(id) else fail Refusal.gone
  found.profile = profile
}

pub fn Notebook.start_season(edit self, id: TreeId, take started: Season) {
  edit found = @trees.get(id) else fail Refusal.gone
  if found.season_in(started.year) is not none { fail Refusal.already_started(started.year) }
  found.put_season(started)
}

pub fn Notebook.remove_season(edit self, id: TreeId, year: Int) {
  if edit @trees.get(id) is some(found) { found.remove_season(year) }
}

// A change that's refused partway through leaves the notebook as it was.
pub fn Notebook.change_season(
  edit self,
  id: TreeId,
  year: Int,
  change: fn(edit Season) fails Refusal,
) {
  edit found = @trees.get(id) else fail Refusal.gone
  var changed = found.season_in(year) else fail Refusal.gone
  change(edit changed)
  found.put_season(changed)
}

pub data Proposal { original: TreeId, key young: TreeId }

// The proposals that a tree is part of, on either side.
pub fn Notebook.proposals_for(self, id: TreeId) -> List<Proposal> {
  @trees.keys().filter_map(young => {
    original = try @trees[young].profile.replaces
    is_pair = original != young and @trees.has(original)
    if is_pair and (id == original or id == young) { Proposal { original, young } } else { none }
  })
}
