// Finds the ranges that rest on a change in the marked branches, as when a slow one is pruned.
import ./entries { Visit }
import ./protocol { Protocol, Stage }
import ./season { Season }

pub spec fn did_a_flower_open(earlier: Visit, later: Visit) -> Bool {
  any id, now in later.counts { earlier.counts.get(id) is some(was) and was < now }
}

// Whether the branches in both visits' samples wouldn't give the range by themselves. `short` and
// `reached` are the visits at its ends.
pub fn is_doubtful(
  season: Season,
  short: Visit,
  reached: Visit,
  stage: Stage,
  protocol: Protocol,
) -> Bool {
  proved require season.visits.has(short) and season.visits.has(reached)

  // A change of branches alone never gives a sure range.
  claim result or did_a_flower_open(short, reached)

  var buds = 0, most_before = 0, least_after = 0
  for id, branch in season.branches {
    invariant least_after <= most_before or did_a_flower_open(short, reached)

    (before, after) = (season.state_at(short, id), season.state_at(reached, id))
    if not before.is_in_sample() or not after.is_in_sample() { continue }

    // A skipped branch may have been all in flower, or all bare.
    buds += branch.buds
    most_before += before.count() else branch.buds
    least_after += after.count() else 0
  }

  buds == 0
    or protocol.is_reached(stage, most_before, buds)
    or not protocol.is_reached(stage, least_after, buds)
}
