// Merges a teammate's notebook into mine. The preview and the save go by the same plans.
import time { Date }
import ./entries { EventKind }
import ./incoming { BudGap }
import ./notebook { Notebook }
import ./pairing { Destination, Pairing }
import ./season { Refusal, Season }
import ./season_merge { Merged }
import ./tree { Tree, TreeId }

// What becomes of one of the file's seasons.
pub type SeasonPlan =
  | copied(Season)
  | shared(mine: Season, bud_gaps: List<BudGap>, merged: Merged)
  | unpaired(mine: Season, theirs: Season)

pub fn SeasonPlan.year(self) -> Int {
  match self {
    :copied(season) | :shared(season, _, _) | :unpaired(season, _) => season.year
  }
}

// It's none if my season stays as it is.
pub fn SeasonPlan.to_save(self) -> Season? {
  match self {
    :copied(theirs) => theirs
    :shared(mine, _, merged) if merged.season != mine => merged.season
    else => none
  }
}

pub fn SeasonPlan.visits_in(self) -> Int {
  match self {
    :copied(theirs) => theirs.visits.size
    :shared(_, _, merged) => merged.visits_in()
    :unpaired(_, _) => 0
  }
}

pub fn SeasonPlan.events_in(self, kind: EventKind) -> Int {
  match self {
    :copied(theirs) => theirs.events.count((_, it) => it.kind == kind)
    :shared(_, _, merged) => merged.events_in(kind)
    :unpaired(_, _) => 0
  }
}

fn plan_season(mine: Season?, take theirs: Season, observer: Str, taken: [Date]) -> SeasonPlan {
  theirs.credit(observer)
  own = mine else return :copied(theirs)
  found = incoming.translate(own, theirs) else return :unpaired(own, theirs)
  :shared(own, found.bud_gaps, season_merge.merge(own, found, taken))
}

fn plan_seasons(mine: Tree, theirs: Tree, taken: [Date]) -> List<SeasonPlan> {
  theirs.seasons.map(it => plan_season(mine.season_in(it.year), it, theirs.profile.observer, taken))
}

// What becomes of one of the file's trees.
pub data TreePlan { key id: TreeId, destination: Destination, seasons: List<SeasonPlan> }

pub fn TreePlan.is_change(self) -> Bool {
  @destination == :new or @seasons.any(it => it.to_save() is not none)
}

pub fn preview(chosen: Pairing) -> List<TreePlan> {
  chosen.choices.map((id, choice) => {
    theirs = chosen.file.trees[id]
    seasons: List<SeasonPlan> = match choice.destination {
      :mine(target) => plan_seasons(chosen.mine.trees[target], theirs, choice.taken)
      :new => theirs.seasons.map(it => SeasonPlan.copied(it))
      :left_out => []
    }

    TreePlan { id, destination: choice.destination, seasons }
  })
}

pub fn save(edit book: Notebook, chosen: Pairing) {
  for id, choice in chosen.choices {
    :mine(target) = choice.destination else continue
    edit own = book.trees.get(target) else fail Refusal.gone
    merge_tree(edit own, chosen.file.trees[id], choice.taken)
  }

  add_new_trees(edit book, chosen)
}

fn merge_tree(edit mine: Tree, theirs: Tree, taken: [Date]) {
  for plan in plan_seasons(mine, theirs, taken) {
    if plan.to_save() is some(merged) { mine.put_season(merged) }
  }
}

// Adding them keeps just the proposals among themselves, so the others are made afterward.
fn add_new_trees(edit book: Notebook, chosen: Pairing) {
  added = chosen.file.trees.filter((id, _) => chosen.choices[id].destination == :new)
  first = book.trees.size
  book.add_trees_of(Notebook { ..chosen.file, trees: added })
  for position in 0..added.size {
    if chosen.destination_of(added.value_at(position).profile.replaces) is :mine(original) {
      book.trees.value_at(first + position).profile.replaces = original
    }
  }
}
