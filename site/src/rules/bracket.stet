// A stage's range of dates, in each shape that the visits can give it. bloom.stet finds which.
import time { Date }

// The stage came after the visit that was `short`, and no later than the one that `reached` it. An
// end that no visit supports is left open. A range is `doubtful` if it rests on a change in the
// marked branches. If the stage is possibly `missed`, `peak` is the day of the highest visit.
pub type Bracket =
  | between(short: Date, reached: Date)
  | doubtful(short: Date, reached: Date)
  | reached_by(reached: Date)
  | missed(short: Date?, peak: Date)
  | not_seen(short: Date)
  | unknown

pub fn Bracket.last_short(self) -> Date? {
  match self {
    :between(short, _) | :doubtful(short, _) | :not_seen(short) => short
    :missed(short, _) => short
    :reached_by(_) | :unknown => none
  }
}

pub fn Bracket.first_reached(self) -> Date? {
  match self {
    :between(_, reached) | :doubtful(_, reached) | :reached_by(reached) => reached
    :missed(_, _) | :not_seen(_) | :unknown => none
  }
}

pub fn Bracket.missed_peak(self) -> Date? {
  if self is :missed(_, peak) { peak } else { none }
}

pub fn Bracket.is_doubtful(self) -> Bool { self is :doubtful(_, _) }

// Whether the stage could have come on this day.
pub fn Bracket.allows(self, date: Date) -> Bool {
  if @last_short() is some(short) and date <= short { return false }
  if @first_reached() is some(reached) and reached < date { return false }
  true
}

// Even the highest visit may be past a missed peak, so neither it nor a later one counts as short.
pub fn Bracket.may_be_past_peak(self, date: Date) -> Bool {
  @missed_peak() is some(peak) and peak <= date
}

// The first day that the stage could have come on.
pub fn Bracket.earliest(self) -> Date? {
  claim if result is some(first) {
    every day: Date {
      @allows(day) == (first <= day and is_by(day, @first_reached()))
    }
  }

  // A range that has both ends always has a first day.
  claim if @last_short() is some(start) and @first_reached() is some(end) and start < end {
    result is not none
  }

  (try @last_short()).plus_days(1)
}

spec fn is_by(date: Date, end: Date?) -> Bool {
  if end is some(limit) { date <= limit } else { true }
}

// How many days the stage could have come on, or none if an end is open.
pub fn Bracket.width(self) -> Int? { time.days_between(try @last_short(), try @first_reached()) }
