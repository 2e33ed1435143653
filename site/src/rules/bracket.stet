// Dates a stage between two visits, from what each visit found.
import time { Date }

// A visit is `unclear` if the branches that it skipped could have tipped it either way.
pub type Finding = short | unclear | reached

pub data Sighting { date: Date, finding: Finding }

// The stage came after `last_short`, and no later than `first_reached`. An end that no visit
// supports is left open. If the stage is possibly missed, `missed_peak` is the day of the season's
// highest visit. A range `is_doubtful` if it rests on a change in the marked branches.
pub data Bracket {
  last_short: Date? = none,
  first_reached: Date? = none,
  missed_peak: Date? = none,
  is_doubtful: Bool = false,
}

// Whether the stage could have come on this day.
pub fn Bracket.allows(self, date: Date) -> Bool {
  if @last_short is some(short) and date <= short { return false }
  if @first_reached is some(reached) and reached < date { return false }
  true
}

// Even the highest visit may be past a missed peak, so neither it nor a later one counts as short.
pub fn Bracket.may_be_past_peak(self, date: Date) -> Bool {
  @missed_peak is some(peak) and peak <= date
}

// Whether a visit found the stage short, and it has been neither reached nor possibly missed.
pub fn Bracket.is_not_seen_yet(self) -> Bool {
  @last_short is not none and @first_reached is none and @missed_peak is none
}

// The first day that the stage could have come on.
pub fn Bracket.earliest(self) -> Date? {
  claim if result is some(first) {
    every day: Date {
      @allows(day) == (first <= day and is_by(day, @first_reached))
    }
  }

  // A range that has both ends always has a first day.
  claim if @last_short is some(start) and @first_reached is some(end) and start < end {
    result is not none
  }

  (try @last_short).plus_days(1)
}

spec fn is_by(date: Date, end: Date?) -> Bool {
  if end is some(limit) { date <= limit } else { true }
}

// How many days the stage could have come on, or none if an end is open.
pub fn Bracket.width(self) -> Int? { time.days_between(try @last_short, try @first_reached) }

// Flowers fall, so a visit that's short once the stage has been seen says nothing of when it came.
spec fn is_short_beforehand(sighting: Sighting, sightings: [Sighting]) -> Bool {
  sighting.finding == :short
    and every other in sightings { other.finding != :reached or sighting.date < other.date }
}

// The sightings may be in any order. `peak` is the highest visit's day, if a count fell after it.
pub fn Bracket.between(sightings: [Sighting], peak: Date? = none) -> Bracket {
  // The stage is dated no later than the first visit that reached it,
  claim every seen in sightings {
    if seen.finding == :reached { result.first_reached is some(end) and end <= seen.date }
  }

  // and after the last that fell short, unless that may have been past a missed peak.
  claim every seen in sightings {
    if is_short_beforehand(seen, sightings) and not result.may_be_past_peak(seen.date) {
      result.last_short is some(start) and seen.date <= start
    }
  }

  // Only a stage that no visit reached can have been missed.
  claim result.missed_peak == if result.first_reached is none { peak } else { none }

  // Findings alone can't show a doubt.
  claim not result.is_doubtful

  // Each end is a real visit, so the range is never narrower than the evidence.
  claim if result.first_reached is some(date) {
    sightings.has(Sighting { date, finding: :reached })
  }

  claim if result.last_short is some(date) { sightings.has(Sighting { date, finding: :short }) }

  // The range is never empty or backward.
  claim if result.last_short is some(start) and result.first_reached is some(end) { start < end }
  claim if result.last_short is some(start) and result.missed_peak is some(day) { start < day }

  first_reached = sightings.filter(it => it.finding == :reached).map(it => it.date).min()
  missed_peak = if first_reached is none { peak } else { none }
  last_short = sightings
    .filter(
      it => it.finding == :short
        and is_before(it.date, first_reached)
        and is_before(it.date, missed_peak)
    )
    .map(it => it.date)
    .max()
  Bracket { last_short, first_reached, missed_peak }
}

fn is_before(date: Date, end: Date?) -> Bool {
  if end is some(limit) { date < limit } else { true }
}
