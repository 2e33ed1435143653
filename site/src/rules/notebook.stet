// Everything that the page keeps: the team's rules and the trees.
import json { Json }
import ./ids
import ./protocol { Protocol }
import ./refusal { Refusal }
import ./season { Season }
import ./tree { Profile, Tree, TreeId }
import ./succession { Comparison }

pub data Notebook { protocol: Protocol, trees: Map<TreeId, Tree> }
pub Notebook is Json

pub fn Notebook.empty() -> Notebook { Notebook { protocol: Protocol {}, trees: Map() } }

// The tree's original, if it has one and this notebook has that.
pub spec fn Notebook.original_of(self, young: Tree) -> TreeId? {
  id = try young.profile.replaces
  if @trees.has(id) { id } else { none }
}

// Whether `now` is the same tree with the same seasons, and is proposed to replace this one.
pub spec fn is_kept(was: Tree, now: Tree, replaces: TreeId?) -> Bool {
  identical(now.seasons, was.seasons)
    and now.is_example == was.is_example
    and now.profile == Profile { ..was.profile, replaces }
}

// Whether the rules and every tree are still there, and no proposal has passed to another tree.
pub spec fn keeps_all(was: Notebook, now: Notebook) -> Bool {
  now.protocol == was.protocol and every id, before in was.trees {
    now.trees.get(id) is some(after) and is_kept(before, after, was.original_of(before))
  }
}

// Whether every tree is still there, and is made up just if it was before.
spec fn keeps_origins(was: Notebook, now: Notebook) -> Bool {
  every id, before in was.trees { now.trees.get(id)?.is_example == before.is_example }
}

// A tree's original may be missing, if it was deleted or a file left it out. Its id can be given
// out again, and a proposal mustn't pass to a different tree.
fn Notebook.withdraw_stale_proposals(edit self) {
  claim keeps_all(old self, self) and @trees.keys() == (old @trees).keys()

  known = Set.of(@trees.keys())
  for _, edit young in @trees {
    invariant every id, was in old @trees {
      @trees.get(id) is some(now)
        and is_kept(
          was,
          now,
          if _rest.has(id) { was.profile.replaces } else { (old self).original_of(was) },
        )
    }

    if young.profile.replaces is some(id) and not known.has(id) { young.profile.replaces = none }
  }
}

pub fn Notebook.add_tree(edit self, take added: Tree) -> TreeId {
  claim never panics
  claim not (old @trees).has(result) and @trees.size == old @trees.size + 1
  claim @trees.get(result) is some(now)
    and is_kept(old added, now, (old self).original_of(old added))
  claim keeps_all(old self, self)

  @withdraw_stale_proposals()
  if added.profile.replaces is some(original) and not @trees.has(original) {
    added.profile.replaces = none
  }

  id = ids.unused(@trees.keys())
  @trees[id] = added
  id
}

// Whether this notebook has the other's tree at this position, where `new_ids` has each one's id.
spec fn Notebook.has_copy(self, other: Notebook, position: Int, new_ids: [TreeId]) -> Bool {
  was = other.trees.value_at(position)
  now = @trees.get(new_ids[position]) else return false
  has_same_original = match other.original_of(was) {
    some(id) => other.trees.position(id) is some(at) and now.profile.replaces == new_ids[at]
    none => now.profile.replaces is none
  }

  has_same_original and is_kept(was, now, now.profile.replaces)
}

// The trees get new ids here, and their proposals follow them. The other's rules aren't taken.
pub fn Notebook.add_trees_of(edit self, other: Notebook) {
  claim never panics
  claim keeps_all(old self, self) and @trees.size == old @trees.size + other.trees.size

  // The other's trees come after mine, in their order.
  claim every position in 0..other.trees.size {
    @has_copy(other, position, @trees.keys()[old @trees.size..])
  }

  // None of them ends up proposed to replace a tree of mine, or one of mine to replace theirs.
  claim every id, young in @trees {
    if young.profile.replaces is some(original) {
      @trees.has(original) and (old @trees).has(original) == (old @trees).has(id)
    }
  }

  @withdraw_stale_proposals()
  new_ids = ids.several_unused(@trees.keys(), other.trees.size)
  for position in 0..other.trees.size {
    invariant keeps_all(old self, self) and @trees.size == old @trees.size + position
    invariant @trees.keys() == (old @trees).keys() + new_ids[..position]
    invariant every done in 0..position { @has_copy(other, done, new_ids) }

    var added = copy other.trees.value_at(position)
    if added.profile.replaces is some(original) {
      added.profile.replaces = other.trees.position(original).map(it => new_ids[it])
    }

    @trees[new_ids[position]] = added
  }
}

pub fn Notebook.remove_tree(edit self, id: TreeId) {
  claim @protocol == old @protocol
  claim every other: TreeId {
    @trees.has(other) == (other != id and (old @trees).has(other))
  }

  claim every other, now in @trees {
    (old @trees).get(other) is some(was) and is_kept(was, now, @original_of(was))
  }

  @trees.retain((other, _) => other != id)
  @withdraw_stale_proposals()
}

// The person's own trees stay. If they have none, any rules that they tried out go too.
pub fn Notebook.clear_example(edit self) {
  claim every id, was in old @trees {
    if @trees.get(id) is some(now) {
      not was.is_example and is_kept(was, now, @original_of(was))
    } else {
      was.is_example
    }
  }

  claim @protocol == if @trees.is_empty() { Protocol {} } else { old @protocol }

  @trees.retain((_, it) => not it.is_example)
  @withdraw_stale_proposals()
  if @trees.is_empty() { @protocol = Protocol {} }
}

pub fn Notebook.set_profile(edit self, id: TreeId, take profile: Profile) {
  claim succeeds == (old @trees).has(id)
  claim keeps_origins(old self, self)
  claim every other, was in old @trees {
    @trees.get(other) is some(now) and identical(now.seasons, was.seasons)
  }

  // The tree gets these details, and no other tree's details or proposal change.
  claim if succeeds {
    @protocol == old @protocol and every other, was in old @trees {
      wanted = if other == id { old profile } else { was.profile }
      replaces = if wanted.replaces is some(original) and @trees.has(original) {
        wanted.replaces
      } else {
        none
      }

      @trees.get(other) is some(now) and now.profile == Profile { ..wanted, replaces }
    }
  }

  edit found = @trees.get(id) else fail Refusal.gone
  found.profile = profile
  @withdraw_stale_proposals()
}

spec fn Notebook.has_season(self, id: TreeId, wanted: Season) -> Bool {
  @trees.get(id) is some(found) and found.seasons.has(wanted)
}

// Whether every season is still there and unchanged, apart from this tree's in this year.
spec fn keeps_other_seasons(was: Notebook, now: Notebook, id: TreeId, year: Int) -> Bool {
  every owner, before in was.trees {
    every kept in before.seasons {
      (owner == id and kept.year == year) or now.has_season(owner, kept)
    }
  }
}

pub fn Notebook.start_season(edit self, id: TreeId, take started: Season) {
  // A new season never takes the place of one that's there.
  claim succeeds
    == ((old @trees).get(id) is some(was)
      and every other in was.seasons { other.year != old started.year })
  claim if fails { identical(self, old self) } else { @has_season(id, old started) }
  claim keeps_other_seasons(old self, self, id, old started.year)
  claim keeps_origins(old self, self)

  edit found = @trees.get(id) else fail Refusal.gone
  if found.season_in(started.year) is not none { fail Refusal.already_started(started.year) }
  found.put_season(started)
}

pub fn Notebook.remove_season(edit self, id: TreeId, year: Int) {
  claim if @trees.get(id) is some(now) {
    every kept in now.seasons { kept.year != year }
  }

  claim keeps_other_seasons(old self, self, id, year)
  claim keeps_origins(old self, self)

  if edit @trees.get(id) is some(found) { found.remove_season(year) }
}

// A change that's refused partway through leaves the notebook as it was.
pub fn Notebook.change_season(
  edit self,
  id: TreeId,
  year: Int,
  change: fn(edit Season) fails Refusal,
) {
  claim if fails { identical(self, old self) }
  claim every other, was in old @trees { other == id or @trees.get(other) == was }
  claim keeps_origins(old self, self)

  // A season is put back, and takes the place of no other year's.
  claim if succeeds {
    any Tree.put_season(_, added) returned _ {
      @has_season(id, added) and keeps_other_seasons(old self, self, id, added.year)
    }
  }

  edit found = @trees.get(id) else fail Refusal.gone
  var changed = found.season_in(year) else fail Refusal.gone
  change(edit changed)
  found.put_season(changed)
}

// `made_up` names those of the two trees that are examples, the original first.
pub data Proposal {
  key young: TreeId,
  young_name: Text,
  original_name: Text,
  made_up: List<Text>,
  comparison: Comparison,
}

// Whether this compares a young tree with the different tree that it was proposed to replace, each
// on its own side, by the team's rules, and names just those that are made up.
spec fn Notebook.is_fair(self, proposal: Proposal) -> Bool {
  young = @trees.get(proposal.young) else return false
  original_id = young.profile.replaces else return false
  original = @trees.get(original_id) else return false
  original_id != proposal.young
    and proposal.young_name == young.profile.name
    and proposal.original_name == original.profile.name
    and proposal.made_up.size == Int(original.is_example) + Int(young.is_example)
    and (not original.is_example or proposal.made_up.first() == original.profile.name)
    and (not young.is_example or proposal.made_up.last() == young.profile.name)
    and proposal.comparison == succession.compare(original.seasons, young.seasons, @protocol)
}

// The proposals that a tree is part of, on either side.
pub fn Notebook.proposals_for(self, id: TreeId) -> List<Proposal> {
  claim every proposal in result { @is_fair(proposal) }
  claim every young, proposed in @trees {
    is_involved = @original_of(proposed) is some(original)
      and original != young
      and (young == id or original == id)
    is_involved == any proposal in result { proposal.young == young }
  }

  involved = @trees.keys().filter(young => young == id or @trees[young].profile.replaces == id)
  involved.filter_map(young => @proposal_of(young))
}

fn Notebook.proposal_of(self, id: TreeId) -> Proposal? {
  // A tree always matches itself, so that mustn't pass for evidence.
  claim (result is not none)
    == (@trees.get(id) is some(young) and @original_of(young) is some(original) and original != id)
  claim if result is some(found) { found.young == id and @is_fair(found) }

  young = try @trees.get(id)
  if young.profile.replaces == id { return none }
  original = try @trees.get(try young.profile.replaces)
  Proposal {
    young: id,
    young_name: young.profile.name,
    original_name: original.profile.name,
    made_up: [original, young].filter(it => it.is_example).map(it => copy it.profile.name),
    comparison: succession.compare(original.seasons, young.seasons, @protocol),
  }
}
