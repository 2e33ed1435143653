// Estimates one day for a stage, from the two visits that its range rests on.
import time { Date }
import ./bloom
import ./entries { BranchId, Visit }
import ./protocol { Protocol, Stage }
import ./season { Season }

// Whether the two visits counted the same branches, and neither skipped one.
spec fn are_comparable(season: Season, short: Visit, reached: Visit) -> Bool {
  bloom.tally(season, short).skipped == 0
    and bloom.tally(season, reached).skipped == 0
    and every id: BranchId { short.counts.has(id) == reached.counts.has(id) }
}

// Whether the line between the two visits is past the flowers needed, this many half days after the
// first of them.
spec fn is_past(season: Season, short: Visit, reached: Visit, needed: Int, half_days: Int) -> Bool {
  (from, to) = (bloom.tally(season, short).open, bloom.tally(season, reached).open)
  (to - from) * half_days > (needed - from) * 2 * time.days_between(short.date, reached.date)
}

pub fn day_of(season: Season, stage: Stage, protocol: Protocol) -> Date? {
  spec ends = bloom.ends_of(season, stage, protocol)

  // A forecaster is never given a day that the visits rule out, or one for an open-ended range.
  claim if bloom.date_stage(season, stage, protocol) returns range {
    if result is some(day) { range.allows(day) and range.width() is not none }
  }

  // A range with both ends has a likely day exactly when its two visits can be compared.
  claim (result is not none)
    == (ends is some((short, reached)) and are_comparable(season, short, reached))

  // The line meets the flowers needed within half a day of it, and a tie goes to the later day.
  // The one exception is the range's first day, which also takes a line that meets them sooner.
  claim if ends is some((short, reached)) and result is some(day) {
    needed = protocol.flowers_needed(stage, bloom.tally(season, reached).buds)
    days = time.days_between(short.date, day)
    short.date < day <= reached.date
      and is_past(season, short, reached, needed, 2 * days + 1)
      and (days == 1 or not is_past(season, short, reached, needed, 2 * days - 1))
  }

  (short, reached) = try bloom.ends_of(season, stage, protocol)
  (from, to) = (bloom.tally(season, short), bloom.tally(season, reached))
  if from.skipped > 0 or to.skipped > 0 or not count_same_branches(short, reached) { return none }

  needed = protocol.flowers_needed(stage, to.buds)

  // Both visits have the same buds, and so need the same number. The line must rise through it.
  prove from.buds == to.buds
  prove bloom.finding_at(season, short, stage, protocol) == :short
  prove bloom.finding_at(season, reached, stage, protocol) == :reached
  prove from.open < needed <= to.open
  prove short.date < reached.date

  days = days_to_meet(
    needed: needed - from.open,
    rise: to.open - from.open,
    width: time.days_between(short.date, reached.date),
  )

  // A stage is dated after the visit that fell short, even if the line meets nearest to that day.
  short.date.plus_days(max(days, 1))
}

// Full bloom is never likely on an earlier day than first bloom.
pub proof fn likely_days_come_in_order(season: Season, protocol: Protocol) {
  claim if day_of(season, :first, protocol) returns some(first) {
    if day_of(season, :full, protocol) returns some(full) { first <= full }
  }

  if day_of(season, :first, protocol) is none or day_of(season, :full, protocol) is none { return }
  (short, reached) = bloom.ends_of(season, :first, protocol) else return
  (late_short, late_reached) = bloom.ends_of(season, :full, protocol) else return
  (start, end) = (short.date, reached.date)
  if end <= late_short.date { return }

  // Ranges that overlap rest on the same two visits, so both days are read off one line.
  prove bloom.tally(season, reached).skipped == 0 and bloom.tally(season, late_short).skipped == 0
  prove bloom.finding_at(season, late_reached, :full, protocol) == :reached
  prove bloom.finding_at(season, late_reached, :first, protocol) == :reached
  prove end <= late_reached.date
  prove bloom.finding_at(season, reached, :full, protocol) != :unclear
  prove bloom.finding_at(season, reached, :full, protocol) == :reached
  prove end == late_reached.date
  prove bloom.finding_at(season, short, :first, protocol) == :short
  prove bloom.finding_at(season, short, :full, protocol) == :short
  prove bloom.finding_at(season, late_short, :first, protocol) != :unclear
  prove bloom.finding_at(season, late_short, :first, protocol) == :short
  prove start == late_short.date
  prove identical(short, late_short) and identical(reached, late_reached)

  // That line rises, so it can't meet full bloom's larger number any sooner.
  buds = bloom.tally(season, reached).buds
  (fewer, more) = (protocol.flowers_needed(:first, buds), protocol.flowers_needed(:full, buds))
  prove fewer <= more
  first_day = day_of(season, :first, protocol) else return
  full_day = day_of(season, :full, protocol) else return
  (wait, late_wait) = (time.days_between(start, first_day), time.days_between(start, full_day))
  prove late_wait >= 1
  if wait <= 1 { return }
  prove not is_past(season, short, reached, fewer, 2 * wait - 1)
  prove is_past(season, short, reached, more, 2 * late_wait + 1)
  (from, to) = (bloom.tally(season, short).open, bloom.tally(season, reached).open)
  prove (fewer - from) * 2 * time.days_between(start, end)
    <= (more - from) * 2 * time.days_between(start, end)
  prove (to - from) * (2 * wait - 1) < (to - from) * (2 * late_wait + 1)
  prove from < to
  prove wait <= late_wait
}

fn count_same_branches(first: Visit, second: Visit) -> Bool {
  claim result == every id: BranchId { first.counts.has(id) == second.counts.has(id) }

  first.counts.all((id, _) => second.counts.has(id))
    and second.counts.all((id, _) => first.counts.has(id))
}

// How long a line that gains `rise` flowers in `width` days takes to gain `needed` of them, to the
// nearest day, and the later on a tie.
fn days_to_meet(needed: Int, rise: Int, width: Int) -> Int {
  proved require 0 < needed <= rise and width > 0
  claim 0 <= result <= width
  claim rise * (2 * result - 1) <= needed * 2 * width < rise * (2 * result + 1)

  (2 * needed * width + rise) / (2 * rise)
}
