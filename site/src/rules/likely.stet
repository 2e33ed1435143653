// Estimates one day for a stage, from the two visits that its range rests on.
import time { Date }
import ./bloom
import ./entries { Visit }
import ./protocol { Protocol, Stage }
import ./season { Season }

pub fn day_of(season: Season, stage: Stage, protocol: Protocol) -> Date? {
  found = bloom.date_stage(season, stage, protocol)
  short = season.visit_on(try found.last_short) else panic("a range starts after a visit")
  reached = season.visit_on(try found.first_reached) else panic("a range ends on a visit")
  (from, to) = (bloom.tally(season, short), bloom.tally(season, reached))
  if from.skipped > 0 or to.skipped > 0 or not count_same_branches(short, reached) { return none }

  days = days_to_meet(
    needed: protocol.flowers_needed(stage, to.buds) - from.open,
    rise: to.open - from.open,
    width: time.days_between(short.date, reached.date),
  )

  // A stage is dated after the visit that fell short, even if the line meets nearest to that day.
  short.date.plus_days(max(days, 1))
}

fn count_same_branches(first: Visit, second: Visit) -> Bool {
  first.counts.all((id, _) => second.counts.has(id))
    and second.counts.all((id, _) => first.counts.has(id))
}

// How long a line that gains `rise` flowers in `width` days takes to gain `needed` of them, to the
// nearest day, and the later on a tie.
fn days_to_meet(needed: Int, rise: Int, width: Int) -> Int {
  (2 * needed * width + rise) / (2 * rise)
}
