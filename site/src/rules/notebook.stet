// Everything that the page keeps: the team's rules and the trees.
import json { Json }
import ./protocol { Protocol }
import ./season { Refusal, Season }
import ./tree { Profile, Tree, TreeId }
import ./succession { Comparison }

pub data Notebook { protocol: Protocol, trees: Map<TreeId, Tree> }
pub Notebook is Json

pub fn Notebook.empty() -> Notebook { Notebook { protocol: Protocol {}, trees: Map() } }

fn Notebook.next_id(self) -> TreeId { (@trees.keys().max() else 0) + 1 }

// A tree's original may be missing, if it was deleted or a file left it out. Its id can be given
// out again, and a proposal mustn't pass to a different tree.
fn Notebook.withdraw_stale_proposals(edit self) {
  known = Set.of(@trees.keys())
  for _, edit young in @trees {
    if young.profile.replaces is some(id) and not known.has(id) { young.profile.replaces = none }
  }
}

pub fn Notebook.add_tree(edit self, take added: Tree) -> TreeId {
  claim not (old @trees).has(result)

  @withdraw_stale_proposals()
  if added.profile.replaces is some(original) and not @trees.has(original) {
    added.profile.replaces = none
  }

  id = @next_id()
  @trees[id] = added
  id
}

// The trees get new ids here, and their proposals follow them. The other's rules aren't taken.
pub fn Notebook.add_trees_of(edit self, other: Notebook) {
  @withdraw_stale_proposals()
  first_id = @next_id()
  for position in 0..other.trees.size {
    var added = copy other.trees.value_at(position)
    if added.profile.replaces is some(original) {
      added.profile.replaces = other.trees.position(original).map(it => first_id + it)
    }

    @trees[first_id + position] = added
  }
}

pub fn Notebook.remove_tree(edit self, id: TreeId) {
  @trees.retain((other, _) => other != id)
  @withdraw_stale_proposals()
}

// The person's own trees stay. If they have none, any rules that they tried out go too.
pub fn Notebook.clear_example(edit self) {
  made_up = @trees.keys().filter(id => @trees[id].is_example)
  for id in made_up { @remove_tree(id) }
  if @trees.is_empty() { @protocol = Protocol {} }
}

pub fn Notebook.set_profile(edit self, id: TreeId, take profile: Profile) {
  edit found = @trees.get(id) else fail Refusal.gone
  found.profile = profile
  @withdraw_stale_proposals()
}

pub fn Notebook.start_season(edit self, id: TreeId, take started: Season) {
  edit found = @trees.get(id) else fail Refusal.gone
  if found.season_in(started.year) is not none { fail Refusal.already_started(started.year) }
  found.put_season(started)
}

pub fn Notebook.remove_season(edit self, id: TreeId, year: Int) {
  if edit @trees.get(id) is some(found) { found.remove_season(year) }
}

// A change that's refused partway through leaves the notebook as it was.
pub fn Notebook.change_season(
  edit self,
  id: TreeId,
  year: Int,
  change: fn(edit Season) fails Refusal,
) {
  edit found = @trees.get(id) else fail Refusal.gone
  var changed = found.season_in(year) else fail Refusal.gone
  change(edit changed)
  found.put_season(changed)
}

pub data Proposal {
  key young: TreeId,
  young_name: Text,
  original_name: Text,
  comparison: Comparison,
}

// The proposals that a tree is part of, on either side.
pub fn Notebook.proposals_for(self, id: TreeId) -> List<Proposal> {
  involved = @trees.keys().filter(young => young == id or @trees[young].profile.replaces == id)
  involved.filter_map(young => @proposal_of(young))
}

fn Notebook.proposal_of(self, id: TreeId) -> Proposal? {
  young = try @trees.get(id)
  if young.profile.replaces == id { return none }
  original = try @trees.get(try young.profile.replaces)
  Proposal {
    young: id,
    young_name: young.profile.name,
    original_name: original.profile.name,
    comparison: succession.compare(original.seasons, young.seasons, @protocol),
  }
}
