// Puts a teammate's season in terms of my branches, since each notebook has its own ids for them.
import unicode
import ./entries { Answer, Branch, BranchId, Buds, Drop, Event, Flowers, Visit }
import ./season { Season }

fn is_same_name(one: Str, other: Str) -> Bool { unicode.name_key(one) == unicode.name_key(other) }

expect is_same_name(" elder", "Elder\u{a0}") and is_same_name("ÉRABLE", "érable")
expect not is_same_name("Old one", each("Oldone", "Old  one", "Old one 2"))

pub data BudGap { mine: Branch, their_buds: Buds }

// With so many more buds on one side, they may well be two different branches.
pub fn BudGap.is_too_wide(self) -> Bool {
  2 * max(@mine.buds, @their_buds) > 3 * min(@mine.buds, @their_buds)
}

// Their entries, earliest first. They may not fit my season.
pub type Incoming {
  pub readonly visits: List<Visit>,
  pub readonly events: List<Event>,
  pub readonly bud_gaps: List<BudGap>,
}
  claim every later in 0..@visits.size {
    every earlier in 0..later { @visits[earlier].date < @visits[later].date }
  }

// Their id for each of my branches, in the order that I marked them.
type Pairs = Map<BranchId, BranchId>

// Whether each branch has exactly one of its name in the other season.
spec fn has_namesakes(season: Season, other: Season) -> Bool {
  every _, branch in season.branches {
    any id, _ in other.branches { is_only_namesake(other, id, branch.name) }
  }
}

spec fn is_only_namesake(season: Season, id: BranchId, name: Str) -> Bool {
  season.branches.has(id)
    and every other, branch in season.branches { is_same_name(name, branch.name) == (other == id) }
}

pub spec fn do_branches_pair(mine: Season, theirs: Season) -> Bool {
  has_namesakes(mine, theirs) and has_namesakes(theirs, mine)
}

// Whether a count stands for much the same share on my branch as on theirs of that name: neither
// has over one and a half times the other's buds.
pub spec fn have_like_buds(mine: Map<BranchId, Branch>, theirs: Map<BranchId, Branch>) -> Bool {
  every _, branch in mine {
    every _, namesake in theirs {
      if is_same_name(branch.name, namesake.name) {
        2 * branch.buds <= 3 * namesake.buds and 2 * namesake.buds <= 3 * branch.buds
      }
    }
  }
}

// Whether my visit is on the day of theirs, with just its counts, each on the branch of that name.
pub spec fn has_their_counts(
  mine: Map<BranchId, Branch>,
  visit: Visit,
  theirs: Map<BranchId, Branch>,
  their_visit: Visit,
) -> Bool {
  visit.date == their_visit.date
    and (every id, _ in visit.counts { mine.has(id) })
    and every id, branch in mine {
      every their_id, namesake in theirs {
        if is_same_name(branch.name, namesake.name) {
          visit.counts.get(id) == their_visit.counts.get(their_id)
        }
      }
    }
}

pub fn translate(mine: Season, theirs: Season) -> Incoming? {
  claim (result is not none) == do_branches_pair(mine, theirs)
  claim if result is some(found) {
    found.visits.size == theirs.visits.size and every at in 0..theirs.visits.size {
      has_their_counts(mine.branches, found.visits[at], theirs.branches, theirs.visits[at])
    }
  }

  claim if result is some(found) {
    every event in found.events {
      any _, their_event in theirs.events { event.is_like(their_event) }
    }
  }

  claim if result is some(found) {
    have_like_buds(mine.branches, theirs.branches)
      == every gap in found.bud_gaps { not gap.is_too_wide() }
  }

  _ = try namesakes(theirs, mine)
  pairs = try namesakes(mine, theirs)
  Incoming {
    visits: theirs.visits.map(visit => Visit {
      ..visit,
      counts: translate_counts(visit, pairs),
      answer: translate_answer(visit, theirs, pairs),
    }),
    events: theirs.events_by_date().map(((_, event)) => Event {
      ..event,
      lost: pairs.keys().filter(id => event.lost.has(pairs[id])),
    }),
    bud_gaps: gaps_in(mine, theirs, pairs),
  }
}

fn gaps_in(mine: Season, theirs: Season, pairs: Pairs) -> List<BudGap> {
  proved require every id, branch in mine.branches {
    pairs.get(id) is some(it) and is_only_namesake(theirs, it, branch.name)
  }

  claim have_like_buds(mine.branches, theirs.branches)
    == every gap in result { not gap.is_too_wide() }

  var gaps = List<BudGap>()
  for id, branch in mine.branches {
    their_buds = theirs.branches[pairs[id]].buds
    if branch.buds != their_buds { gaps.push(BudGap { mine: branch, their_buds }) }
  }

  gaps
}

fn namesakes(season: Season, other: Season) -> Pairs? {
  claim (result is not none) == has_namesakes(season, other)
  claim if result is some(found) {
    every id, branch in season.branches {
      found.get(id) is some(it) and is_only_namesake(other, it, branch.name)
    }
  }

  claim if result is some(found) {
    every id, _ in found { season.branches.has(id) }
  }

  var pairs = Map<BranchId, BranchId>()
  for id, branch in season.branches {
    invariant every done, named in season.branches {
      _rest.has(done) or (pairs.get(done) is some(it) and is_only_namesake(other, it, named.name))
    }

    found = try other.branches.keys()
      .first_where(it => is_same_name(branch.name, other.branches[it].name))
    if other.branches.any((it, rival) => it != found and is_same_name(branch.name, rival.name)) {
      return none
    }

    pairs[id] = found
  }

  pairs
}

fn translate_counts(visit: Visit, pairs: Pairs) -> Map<BranchId, Flowers> {
  claim every id: BranchId {
    result.get(id)
      == if pairs.get(id) is some(their_id) { visit.counts.get(their_id) } else { none }
  }

  var counts = Map<BranchId, Flowers>()
  for id, their_id in pairs {
    if visit.counts.get(their_id) is some(count) { counts[id] = count }
  }

  counts
}

// A question lists its drops in the order of the season's branches, so an answer has to as well.
fn translate_answer(visit: Visit, theirs: Season, pairs: Pairs) -> Answer? {
  given = try visit.answer

  // One that could fit no question of theirs, as when its branch was deleted, mustn't fit mine.
  if theirs.branches.filter_map((id, _) => drop_on(given, id)) != given.drops { return none }
  drops = pairs.filter_map((id, their_id) => Drop { ..try drop_on(given, their_id), branch: id })
  Answer { ..given, drops }
}

fn drop_on(given: Answer, id: BranchId) -> Drop? { given.drops.first_where(it => it.branch == id) }
