// Turns a season's counts into what each visit found, and those into the dates of each stage.
import time { Date }
import ./bracket { Bracket }
import ./doubt
import ./entries { BranchId, Buds, Visit }
import ./protocol { Protocol, Stage }
import ./questions
import ./season { Season }

// One visit's totals. `buds` are on all the branches in its sample, and `skipped` of them are on
// branches that weren't counted.
pub data Tally { open: Int = 0, skipped: Int = 0, buds: Int = 0 }
  where 0 <= open and 0 <= skipped and open <= buds - skipped

// A late branch joins the sample at its earliest count, and a lost one leaves it on that day. One
// that the visit counted is always in it, since a count on the day of a loss may have come first.
spec fn is_in_sample(season: Season, visit: Visit, id: BranchId) -> Bool {
  has_joined = season.branches.get(id)?.is_late != true
    or any other in season.visits { other.date <= visit.date and other.counts.has(id) }
  is_standing = every _, event in season.events {
    visit.date < event.date or not event.lost.has(id)
  }

  visit.counts.has(id) or (has_joined and is_standing)
}

pub fn tally(season: Season, visit: Visit) -> Tally {
  spec marked = season.branches.entry_list()
  claim result.open == marked.sum(it => visit.counts.get(it.key) else 0)
  claim result.buds
    == marked.sum(it => if is_in_sample(season, visit, it.key) { it.value.buds } else { 0 })

  // Every bud in the sample was either looked at or skipped.
  claim result.buds - result.skipped
    == marked.sum(it => if visit.counts.has(it.key) { it.value.buds } else { 0 })

  // A recorded visit always has buds to take a share of.
  claim if season.visits.has(visit) { result.buds > result.skipped }

  var open = 0, skipped = 0, buds = 0
  for id, branch in season.branches {
    match season.state_at(visit, id) {
      :counted(count) => open += count
      :skipped => skipped += branch.buds
      :lost | :not_yet_marked => continue
    }

    buds += branch.buds
  }

  Tally { open, skipped, buds }
}

// Marking a branch changes nothing that a visit has found.
pub proof fn marking_a_branch_keeps_each_tally(
  was: Season,
  id: BranchId,
  name: Str,
  buds: Buds,
  visit: Visit,
) {
  require not was.branches.has(id) and was.visits.has(visit)
  claim with_branch(was, id, name, buds) is some(now)
    and if tally(was, visit) returns before {
      if tally(now, visit) returns after { after == before }
    }

  // The new branch is late and nobody has counted it, so it adds nothing to any of the sums.
  now = with_branch(was, id, name, buds) else return
  spec marked = was.branches.entry_list()
  spec added = now.branches.entry_list()[was.branches.size]
  prove identical(now.branches.entry_list(), marked + [added])
  prove not is_in_sample(now, visit, id)
  prove every it in marked {
    is_in_sample(now, visit, it.key) == is_in_sample(was, visit, it.key)
  }
}

spec fn with_branch(season: Season, id: BranchId, name: Str, buds: Buds) -> Season? {
  var marked = copy season
  marked.set_branch(id, name, buds) catch _ { return none }
  marked
}

// A visit is `unclear` if the branches that it skipped could have tipped it either way.
pub type Finding = short | unclear | reached

pub fn Tally.finding(self, stage: Stage, protocol: Protocol) -> Finding {
  // A visit decides a stage only if the skipped branches couldn't have changed the answer.
  claim every open in @open..=@open + @skipped {
    result == :unclear or protocol.is_reached(stage, open, @buds) == (result == :reached)
  }

  // Otherwise it always does.
  claim if @skipped == 0 { result != :unclear }
  claim if result == :unclear {
    not protocol.is_reached(stage, @open, @buds)
      and protocol.is_reached(stage, @open + @skipped, @buds)
  }

  if protocol.is_reached(stage, @open, @buds) { return :reached }
  if protocol.is_reached(stage, @open + @skipped, @buds) { :unclear } else { :short }
}

// No visit finds full bloom without finding first bloom too.
pub proof fn full_bloom_implies_first(total: Tally, protocol: Protocol) {
  claim if total.finding(:full, protocol) == :reached {
    total.finding(:first, protocol) == :reached
  }

  claim if total.finding(:first, protocol) == :short { total.finding(:full, protocol) == :short }
}

// The highest visit has the most open flowers in all, and is the earliest on a tie.
spec fn is_highest(season: Season, visit: Visit) -> Bool {
  open = tally(season, visit).open
  every other in season.visits {
    if other.date < visit.date {
      tally(season, other).open < open
    } else {
      tally(season, other).open <= open
    }
  }
}

spec fn falls_after(season: Season, peak: Visit) -> Bool {
  any later in season.visits {
    peak.date < later.date and questions.ran_backward(season, later)
  }
}

// Whether the stage is possibly missed, and `peak` is the season's highest visit.
pub spec fn is_missed_at(season: Season, peak: Visit, stage: Stage, protocol: Protocol) -> Bool {
  is_highest(season, peak)
    and (every visit in season.visits { finding_at(season, visit, stage, protocol) != :reached })
    and falls_after(season, peak)
}

pub spec fn is_missed(season: Season, stage: Stage, protocol: Protocol) -> Bool {
  any peak in season.visits { is_missed_at(season, peak, stage, protocol) }
}

// Whether the stage could have come on this day, and stayed.
spec fn agrees_with_visits(season: Season, day: Date, stage: Stage, protocol: Protocol) -> Bool {
  every visit in season.visits {
    finding_at(season, visit, stage, protocol) != if visit.date < day { :reached } else { :short }
  }
}

spec fn counts_as_short(
  season: Season,
  visit: Visit,
  found: Bracket,
  stage: Stage,
  protocol: Protocol,
) -> Bool {
  is_beforehand = if (found.first_reached() else found.missed_peak()) is some(end) {
    visit.date < end
  } else {
    true
  }

  is_beforehand and finding_at(season, visit, stage, protocol) == :short
}

// Whether a flower was seen to open between the range's two visits, if it has both.
pub spec fn saw_a_flower_open(season: Season, range: Bracket) -> Bool {
  every short in season.visits {
    every reached in season.visits {
      if range.last_short() == short.date and range.first_reached() == reached.date {
        doubt.did_a_flower_open(short, reached)
      }
    }
  }
}

pub fn date_stage(season: Season, stage: Stage, protocol: Protocol) -> Bracket {
  // A possibly missed stage could have come on the highest visit's day, or on any later one.
  claim every peak in season.visits {
    if is_missed_at(season, peak, stage, protocol) {
      result.missed_peak() == peak.date
        and every day: Date { day < peak.date or result.allows(day) }
    }
  }

  // No other stage is called possibly missed.
  claim if result.missed_peak() is not none { is_missed(season, stage, protocol) }

  claim every visit in season.visits {
    match finding_at(season, visit, stage, protocol) {
      :reached => result.first_reached() is some(end) and end <= visit.date
      :short => result.may_be_past_peak(visit.date) or not result.allows(visit.date)
      :unclear => true
    }
  }

  // A day that agrees with every visit is never ruled out.
  claim every day: Date {
    if agrees_with_visits(season, day, stage, protocol) { result.allows(day) }
  }

  // The range is never empty or backward, and a stage that was seen is never called missed.
  claim if result.first_reached() is some(end) {
    result.allows(end) and result.missed_peak() is none
  }

  // A range opens after every short visit that came before the stage was seen, or may have passed.
  claim every visit in season.visits {
    if counts_as_short(season, visit, result, stage, protocol) {
      result.last_short() is some(start) and visit.date <= start
    }
  }

  // Each end is the date of a visit that found what it stands for.
  claim if result.first_reached() is some(end) {
    any visit in season.visits {
      visit.date == end and finding_at(season, visit, stage, protocol) == :reached
    }
  }

  claim if result.last_short() is some(start) {
    any visit in season.visits {
      visit.date == start and finding_at(season, visit, stage, protocol) == :short
    }
  }

  // Only a range with both ends is doubtful, and every other such range saw a flower open.
  claim if result.is_doubtful() { result.width() is not none }
  claim result.is_doubtful() or saw_a_flower_open(season, result)

  if first_to_reach(season, stage, protocol) is some(reached) {
    short =
      last_short_before(season, reached.date, stage, protocol) else return :reached_by(reached.date)
    if doubt.is_doubtful(season, short, reached, stage, protocol) {
      return :doubtful(short.date, reached.date)
    }

    return :between(short.date, reached.date)
  }

  peak = peak_before_fall(season)
  match (last_short_before(season, peak, stage, protocol)?.date, peak) {
    (short, some(highest)) => :missed(short, highest)
    (some(short), none) => :not_seen(short)
    (none, none) => :unknown
  }
}

// The short visit and the one that reached the stage, if its range has both ends.
pub fn ends_of(season: Season, stage: Stage, protocol: Protocol) -> (Visit, Visit)? {
  claim if date_stage(season, stage, protocol) returns range {
    if result is some((short, reached)) {
      range.last_short() == short.date and range.first_reached() == reached.date
    } else {
      range.width() is none
    }
  }

  claim if result is some((short, reached)) {
    identical(season.visit_on(short.date), some(short))
      and identical(season.visit_on(reached.date), some(reached))
  }

  reached = try first_to_reach(season, stage, protocol)
  (try last_short_before(season, reached.date, stage, protocol), reached)
}

// The visit that the stage's range ends on.
pub fn first_to_reach(season: Season, stage: Stage, protocol: Protocol) -> Visit? {
  claim every visit in season.visits {
    if finding_at(season, visit, stage, protocol) == :reached {
      result is some(first) and first.date <= visit.date
    }
  }

  claim if result is some(first) {
    finding_at(season, first, stage, protocol) == :reached
      and any visit in season.visits { identical(visit, first) }
  }

  season.visits.first_where(it => finding_at(season, it, stage, protocol) == :reached)
}

// The visit that a range starts after. Flowers fall, so one that's short on the `limit` or later,
// once the stage has been seen or may have passed, says nothing of when it came.
fn last_short_before(season: Season, limit: Date?, stage: Stage, protocol: Protocol) -> Visit? {
  claim every visit in season.visits {
    if is_before(visit.date, limit) and finding_at(season, visit, stage, protocol) == :short {
      result is some(last) and visit.date <= last.date
    }
  }

  claim if result is some(last) {
    is_before(last.date, limit)
      and finding_at(season, last, stage, protocol) == :short
      and any visit in season.visits { identical(visit, last) }
  }

  season.visits.last_where(
    it => is_before(it.date, limit) and finding_at(season, it, stage, protocol) == :short
  )
}

fn is_before(date: Date, limit: Date?) -> Bool {
  if limit is some(end) { date < end } else { true }
}

// Full bloom is never dated before first bloom, and is possibly missed whenever first bloom is.
pub proof fn stages_come_in_order(season: Season, protocol: Protocol) {
  claim if date_stage(season, :first, protocol) returns first {
    if date_stage(season, :full, protocol) returns full {
      (if full.first_reached() is some(later) {
        first.first_reached() is some(end) and end <= later
      }) and (if first.missed_peak() is not none { full.missed_peak() == first.missed_peak() })
    }
  }
}

// The day of the highest visit, if a count ran backward at a later one.
fn peak_before_fall(season: Season) -> Date? {
  claim every peak in season.visits {
    (result == peak.date) == (is_highest(season, peak) and falls_after(season, peak))
  }

  claim if result is some(day) {
    any peak in season.visits { peak.date == day }
  }

  highest = try season.visits.max_by(visit => tally(season, visit).open)
  has_fallen = season.visits.any(it => highest.date < it.date and questions.has_drops(season, it))
  if has_fallen { highest.date } else { none }
}

pub fn finding_at(season: Season, visit: Visit, stage: Stage, protocol: Protocol) -> Finding {
  spec total = tally(season, visit)
  claim (result == :reached) == protocol.is_reached(stage, total.open, total.buds)
  claim (result == :short) == not protocol.is_reached(stage, total.open + total.skipped, total.buds)

  tally(season, visit).finding(stage, protocol)
}
