// Puts a teammate's season in terms of my branches, since each notebook has its own ids for them.
import unicode
import ./entries { Answer, Branch, BranchId, Drop, Event, Flowers, Visit }
import ./season { Season }

fn is_same_name(one: Str, other: Str) -> Bool {
  unicode.name_key(one) == unicode.name_key(other)
}

expect is_same_name(" elder", "Elder\u{a0}") and is_same_name("ÉRABLE", "érable")
expect not is_same_name("Old one", each("Oldone", "Old  one", "Old one 2"))

pub data BudGap { mine: Branch, their_buds: Int }

// Their entries, earliest first. They may not fit my season.
pub data Incoming { visits: List<Visit>, events: List<Event>, bud_gaps: List<BudGap> }

// Their id for each of my branches, in the order that I marked them.
type Pairs = Map<BranchId, BranchId>

// It's none unless the branches pair one to one.
pub fn translate(mine: Season, theirs: Season) -> Incoming? {
  _ = try namesakes(theirs, mine)
  pairs = try namesakes(mine, theirs)
  Incoming {
    visits: theirs.visits.map(visit => Visit {
      ..visit,
      counts: translate_counts(visit, pairs),
      answer: translate_answer(visit, theirs, pairs),
    }),
    events: theirs.events_by_date().map(((_, event)) => Event {
      ..event,
      lost: pairs.keys().filter(id => event.lost.has(pairs[id])),
    }),
    bud_gaps: pairs.filter_map((id, their_id) => {
      gap = BudGap { mine: mine.branches[id], their_buds: theirs.branches[their_id].buds }
      if gap.mine.buds != gap.their_buds { gap } else { none }
    }),
  }
}

// It's none unless each branch has exactly one of its name in the other season.
fn namesakes(season: Season, other: Season) -> Pairs? {
  var pairs = Map<BranchId, BranchId>()
  for id, branch in season.branches {
    found = try other.branches.keys()
      .first_where(it => is_same_name(branch.name, other.branches[it].name))
    if other.branches.any((it, rival) => it != found and is_same_name(branch.name, rival.name)) {
      return none
    }

    pairs[id] = found
  }

  pairs
}

fn translate_counts(visit: Visit, pairs: Pairs) -> Map<BranchId, Flowers> {
  var counts = Map<BranchId, Flowers>()
  for id, their_id in pairs {
    if visit.counts.get(their_id) is some(count) { counts[id] = count }
  }

  counts
}

// A question lists its drops in the order of the season's branches, so an answer has to as well.
fn translate_answer(visit: Visit, theirs: Season, pairs: Pairs) -> Answer? {
  given = try visit.answer

  // One that could fit no question of theirs, as when its branch was deleted, mustn't fit mine.
  if theirs.branches.filter_map((id, _) => drop_on(given, id)) != given.drops { return none }
  drops = pairs.filter_map((id, their_id) => Drop { ..try drop_on(given, their_id), branch: id })
  Answer { ..given, drops }
}

fn drop_on(given: Answer, id: BranchId) -> Drop? { given.drops.first_where(it => it.branch == id) }
