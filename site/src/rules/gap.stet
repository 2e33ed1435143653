// How far apart two trees came to a stage, when neither date is known exactly.
import time { Date }
import ./bracket { Bracket }
import ./protocol { Tolerance }

// The days by which the young tree followed the original, which are negative if it led. An end is
// none if the visits set no limit on that side.
pub data Gap { least: Int?, most: Int? }

pub type Fit = inside | unsure | outside

pub fn Gap.between(original: Bracket, young: Bracket) -> Gap {
  Gap {
    least: longest_wait(young, original).map(days => -days),
    most: longest_wait(original, young),
  }
}

// The days from the earliest date that `first` allows to the latest that `second` does.
fn longest_wait(first: Bracket, second: Bracket) -> Int? {
  time.days_between(try first.last_short(), try second.first_reached()) - 1
}

pub fn Gap.fit(self, tolerance: Tolerance) -> Fit {
  match (@least, @most) {
    (some(least), some(most)) if -tolerance <= least and most <= tolerance => :inside
    (some(least), _) if least > tolerance => :outside
    (_, some(most)) if most < -tolerance => :outside
    else => :unsure
  }
}

// Whichever days the two trees really reached the stage on, a fit that isn't `unsure` is right.
pub proof fn fit_holds_for_true_dates(
  original: Bracket,
  young: Bracket,
  original_day: Date,
  young_day: Date,
  tolerance: Tolerance,
) {
  require original.allows(original_day) and young.allows(young_day)

  spec apart = time.days_between(original_day, young_day).abs()
  claim if Gap.between(original, young).fit(tolerance) == :inside { apart <= tolerance }
  claim if Gap.between(original, young).fit(tolerance) == :outside { apart > tolerance }
}

// Whether even the first day that `second` allows is too long after the last that `first` does.
spec fn surely_lags(first: Bracket, second: Bracket, tolerance: Tolerance) -> Bool {
  first.first_reached() is some(end)
    and second.last_short() is some(short)
    and time.days_between(end, short) + 1 > tolerance
}

// Whether even the last day that `second` allows is soon enough after the first that `first` does.
spec fn surely_keeps_up(first: Bracket, second: Bracket, tolerance: Tolerance) -> Bool {
  first.last_short() is some(short)
    and second.first_reached() is some(end)
    and time.days_between(short, end) <= tolerance + 1
}

// A fit is never left `unsure` when the ranges settle it.
pub proof fn fit_is_decided_when_it_can_be(
  original: Bracket,
  young: Bracket,
  tolerance: Tolerance,
) {
  require original.width() is not some(..=0) and young.width() is not some(..=0)

  spec fit = Gap.between(original, young).fit(tolerance)
  claim (fit == :inside)
    == (surely_keeps_up(original, young, tolerance) and surely_keeps_up(young, original, tolerance))
  claim (fit == :outside)
    == (surely_lags(original, young, tolerance) or surely_lags(young, original, tolerance))
}
