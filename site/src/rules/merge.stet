// Merges a teammate's notebook into mine. The preview and the save go by the same plans.
import time { Date }
import ./entries { EventKind }
import ./incoming { BudGap }
import ./notebook { Notebook }
import ./pairing { Destination, Pairing }
import ./refusal { Refusal }
import ./season { Season }
import ./season_merge { Merged }
import ./tree { Profile, Tree, TreeId }

// What becomes of one of the file's seasons.
pub type SeasonPlan =
  | copied(Season)
  | shared(mine: Season, bud_gaps: List<BudGap>, merged: Merged)
  | unpaired(mine: Season, theirs: Season)
  | unlike_buds(mine: Season, too_wide: List<BudGap>)

pub fn SeasonPlan.year(self) -> Int {
  match self {
    :copied(season) | :shared(season, _, _) | :unpaired(season, _) | :unlike_buds(season, _) =>
      season.year
  }
}

// It's none if my season stays as it is.
pub fn SeasonPlan.to_save(self) -> Season? {
  match self {
    :copied(theirs) => theirs
    :shared(mine, _, merged) if merged.season != mine => merged.season
    else => none
  }
}

pub fn SeasonPlan.visits_in(self) -> Int {
  match self {
    :copied(theirs) => theirs.visits.size
    :shared(_, _, merged) => merged.visits_in()
    :unpaired(_, _) | :unlike_buds(_, _) => 0
  }
}

pub fn SeasonPlan.events_in(self, kind: EventKind) -> Int {
  match self {
    :copied(theirs) => theirs.events.count((_, it) => it.kind == kind)
    :shared(_, _, merged) => merged.events_in(kind)
    :unpaired(_, _) | :unlike_buds(_, _) => 0
  }
}

// Whether each of their visits is in the planned season, or is one that the plan says stays out.
spec fn accounts_for(plan: SeasonPlan, mine: Season?, theirs: Season, taken: [Date]) -> Bool {
  match plan {
    :copied(copied) => mine is none
      and copied.year == theirs.year
      and identical(copied.branches, theirs.branches)
      and every visit in theirs.visits { season_merge.has_counts(copied, visit) }
    :unpaired(own, _) => identical(mine, some(own)) and not incoming.do_branches_pair(own, theirs)
    :unlike_buds(own, _) =>
      identical(mine, some(own)) and not incoming.have_like_buds(own.branches, theirs.branches)
    :shared(own, _, merged) => identical(mine, some(own))
      and incoming.do_branches_pair(own, theirs)
      and incoming.have_like_buds(own.branches, theirs.branches)
      and season_merge.keeps_entries(own, merged.season, taken)
      and merged.visits.size == theirs.visits.size
      and every at in 0..theirs.visits.size {
        arrival = merged.visits[at]
        incoming.has_their_counts(own.branches, arrival.theirs, theirs.branches, theirs.visits[at])
          and season_merge.is_fate(own, arrival.theirs, taken, arrival.fate)
          and (arrival.stays_out() or season_merge.has_counts(merged.season, arrival.theirs))
      }
  }
}

fn plan_season(mine: Season?, theirs: Season, observer: Str, taken: [Date]) -> SeasonPlan {
  claim accounts_for(result, mine, theirs, taken)

  var credited = copy theirs
  credited.credit(observer)
  own = mine else return :copied(credited)
  found = incoming.translate(own, credited) else return :unpaired(own, credited)
  too_wide = found.bud_gaps.filter(it => it.is_too_wide())
  if not too_wide.is_empty() { return :unlike_buds(own, too_wide) }
  :shared(own, found.bud_gaps, season_merge.merge(own, found, taken))
}

fn plan_seasons(mine: Tree, theirs: Tree, taken: [Date]) -> List<SeasonPlan> {
  claim result.size == theirs.seasons.size and every at in 0..result.size {
    accounts_for(result[at], mine.season_in(theirs.seasons[at].year), theirs.seasons[at], taken)
  }

  var plans = List<SeasonPlan>()
  for done, season in theirs.seasons {
    invariant plans.size == done and every at in 0..plans.size {
      accounts_for(plans[at], mine.season_in(theirs.seasons[at].year), theirs.seasons[at], taken)
    }

    plans.push(plan_season(mine.season_in(season.year), season, theirs.profile.observer, taken))
  }

  plans
}

// What becomes of one of the file's trees.
pub data TreePlan { key id: TreeId, destination: Destination, seasons: List<SeasonPlan> }

pub fn TreePlan.is_change(self) -> Bool {
  @destination == :new or @seasons.any(it => it.to_save() is not none)
}

pub fn preview(chosen: Pairing) -> List<TreePlan> {
  chosen.choices.map((id, choice) => {
    theirs = chosen.file.trees[id]
    seasons: List<SeasonPlan> = match choice.destination {
      :mine(target) => plan_seasons(chosen.mine.trees[target], theirs, choice.taken)
      :new => theirs.seasons.map(it => SeasonPlan.copied(it))
      :left_out => []
    }

    TreePlan { id, destination: choice.destination, seasons }
  })
}

// Whether the tree has every count, note and loss that it had, apart from the visits on these days.
spec fn keeps_seasons(was: Tree, now: Tree, taken: [Date]) -> Bool {
  every before in was.seasons {
    now.season_in(before.year) is some(after) and season_merge.keeps_entries(before, after, taken)
  }
}

// Whether each of their years that has a plan is just as that says.
spec fn follows_plans(was: Tree, now: Tree, theirs: Tree, plans: [SeasonPlan]) -> Bool {
  plans.size <= theirs.seasons.size and every at in 0..plans.size {
    year = theirs.seasons[at].year
    identical(now.season_in(year), plans[at].to_save() else was.season_in(year))
  }
}

spec fn is_merged(was: Tree, now: Tree, theirs: Tree, taken: [Date]) -> Bool {
  keeps_seasons(was, now, taken)
    and follows_plans(was, now, theirs, plan_seasons(was, theirs, taken))
}

// Whether the file's tree has been merged into the one that it's paired with, if there is one.
spec fn has_merged(was: Notebook, now: Notebook, chosen: Pairing, id: TreeId) -> Bool {
  require chosen.choices.has(id)

  :mine(target) = chosen.choices[id].destination else return true
  was.trees.get(target) is some(before)
    and now.trees.get(target) is some(after)
    and is_merged(before, after, chosen.file.trees[id], chosen.choices[id].taken)
}

spec fn is_paired(chosen: Pairing, target: TreeId) -> Bool {
  any _, choice in chosen.choices { choice.destination == :mine(target) }
}

pub fn save(edit book: Notebook, chosen: Pairing) {
  // My rules, details and proposals stay, and so does all of a tree that isn't paired.
  claim if succeeds {
    book.protocol == old book.protocol and every id, was in old book.trees {
      book.trees.get(id) is some(now)
        and now.is_example == was.is_example
        and now.profile == Profile { ..was.profile, replaces: (old book).original_of(was) }
        and (is_paired(chosen, id) or identical(now.seasons, was.seasons))
    }
  }

  claim if succeeds {
    every id, _ in chosen.choices { has_merged(old book, book, chosen, id) }
  }

  claim if succeeds { has_new_trees(old book, book, chosen) }
  claim if succeeds {
    every position in 0..new_trees(chosen).size {
      has_followed(book, old book.trees.size, chosen, position)
    }
  }

  merge_paired_trees(edit book, chosen)
  add_new_trees(edit book, chosen)
}

spec fn keeps_details(was: Notebook, now: Notebook, chosen: Pairing) -> Bool {
  now.protocol == was.protocol
    and now.trees.size == was.trees.size
    and (every id: TreeId { now.trees.has(id) == was.trees.has(id) })
    and every id, before in was.trees {
      after = now.trees[id]
      after.profile == before.profile
        and after.is_example == before.is_example
        and (is_paired(chosen, id) or identical(after.seasons, before.seasons))
    }
}

fn merge_paired_trees(edit book: Notebook, chosen: Pairing) {
  claim if succeeds { keeps_details(old book, book, chosen) }
  claim if succeeds {
    every id, _ in chosen.choices { has_merged(old book, book, chosen, id) }
  }

  for id, choice in chosen.choices {
    invariant keeps_details(old book, book, chosen)
    invariant every other, done in chosen.choices {
      if not _rest.has(other) {
        has_merged(old book, book, chosen, other)
      } else if done.destination is :mine(paired) {
        identical(book.trees.get(paired), (old book.trees).get(paired))
      }
    }

    :mine(target) = choice.destination else continue
    edit own = book.trees.get(target) else fail Refusal.gone
    merge_tree(edit own, chosen.file.trees[id], choice.taken)
  }
}

fn merge_tree(edit mine: Tree, theirs: Tree, taken: [Date]) {
  claim mine.profile == old mine.profile and mine.is_example == old mine.is_example
  claim is_merged(old mine, mine, theirs, taken)

  plans = plan_seasons(mine, theirs, taken)
  for at, plan in plans {
    invariant mine.profile == old mine.profile and mine.is_example == old mine.is_example
    invariant keeps_seasons(old mine, mine, taken)
      and follows_plans(old mine, mine, theirs, plans[..at])
    invariant every later in at..plans.size {
      year = theirs.seasons[later].year
      identical(mine.season_in(year), (old mine).season_in(year))
    }

    if plan.to_save() is some(merged) { mine.put_season(merged) }
  }
}

fn new_trees(chosen: Pairing) -> Map<TreeId, Tree> {
  claim every id: TreeId {
    identical(
      result.get(id),
      if chosen.destination_of(id) == :new { chosen.file.trees.get(id) } else { none },
    )
  }

  chosen.file.trees.filter((id, _) => chosen.choices[id].destination == :new)
}

// Whether the new trees, and no others, come after mine, each with its details and all its seasons.
spec fn has_new_trees(was: Notebook, now: Notebook, chosen: Pairing) -> Bool {
  added = new_trees(chosen)
  now.trees.size == was.trees.size + added.size and every position in 0..added.size {
    found = now.trees.value_at(was.trees.size + position)
    not was.trees.has(now.trees.key_at(was.trees.size + position))
      and notebook.is_kept(added.value_at(position), found, found.profile.replaces)
  }
}

// Whether this new tree's proposal has followed its original. `first` is where the new trees begin.
spec fn has_followed(book: Notebook, first: Int, chosen: Pairing, position: Int) -> Bool {
  added = new_trees(chosen)
  if not (0 <= first and 0 <= position < added.size and first + added.size == book.trees.size) {
    return false
  }

  replaces = book.trees.value_at(first + position).profile.replaces
  original = added.value_at(position).profile.replaces else return replaces is none
  match chosen.destination_of(original) {
    :mine(target) => replaces == target
    :new => added.position(original) is some(at) and replaces == book.trees.key_at(first + at)
    :left_out => replaces is none
  }
}

// Adding them keeps just the proposals among themselves, so the others are made afterward.
fn add_new_trees(edit book: Notebook, chosen: Pairing) {
  claim notebook.keeps_all(old book, book) and has_new_trees(old book, book, chosen)
  claim every position in 0..new_trees(chosen).size {
    has_followed(book, old book.trees.size, chosen, position)
  }

  added = new_trees(chosen)
  first = book.trees.size
  book.add_trees_of(Notebook { ..chosen.file, trees: added })
  for position in 0..added.size {
    invariant notebook.keeps_all(old book, book) and has_new_trees(old book, book, chosen)

    if chosen.destination_of(added.value_at(position).profile.replaces) is :mine(original) {
      book.trees.value_at(first + position).profile.replaces = original
    }
  }
}
