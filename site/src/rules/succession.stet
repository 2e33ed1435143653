// Decides whether a young tree can take over from the original.
import time { Date }
import ./bloom
import ./bracket { Bracket }
import ./gap { Fit, Gap }
import ./protocol { Protocol, Stage }
import ./questions
import ./season { Season }

pub data StageComparison { original: Bracket, young: Bracket, gap: Gap, fit: Fit }

pub table Standing | label: Str {
  inside           | "Inside tolerance"
  outside          | "Outside tolerance"
  unsure           | "Too uncertain"
  questioned       | "Has open questions"
}

pub data SharedSeason {
  key year: Int,
  first: StageComparison,
  full: StageComparison,
  standing: Standing,
}

pub fn SharedSeason.at(self, stage: Stage) -> StageComparison {
  match stage {
    :first => @first
    :full => @full
  }
}

pub table Verdict | label: Str {
  recommended     | "Recommended"
  undecided       | "Not enough evidence yet"
  mismatched      | "Not recommended"
}

pub data Comparison { shared: List<SharedSeason>, verdict: Verdict }

pub fn Comparison.count(self, standing: Standing) -> Int {
  @shared.count(it => it.standing == standing)
}

table standing_of(first: Fit, full: Fit, has_questions: Bool) -> Standing {
  :outside | _        | _     => :outside
  _        | :outside | _     => :outside
  :inside  | :inside  | false => :inside
  :inside  | :inside  | true  => :questioned
  _        | _        | _     => :unsure
}

// Whether the stage is possibly missed, and the season's highest visit came by this day.
spec fn is_missed_by(season: Season, day: Date, stage: Stage, protocol: Protocol) -> Bool {
  any peak in season.visits {
    peak.date <= day and bloom.is_missed_at(season, peak, stage, protocol)
  }
}

fn compare_stage(
  original: Season,
  young: Season,
  stage: Stage,
  protocol: Protocol,
) -> StageComparison {
  // Each tree is shown with its own dates.
  claim result.original == bloom.date_stage(original, stage, protocol)
  claim result.young == bloom.date_stage(young, stage, protocol)
  claim result.gap == Gap.between(result.original, result.young)

  // Whichever days in the two ranges were the true ones, a fit that isn't `unsure` is right.
  claim every original_day: Date {
    every young_day: Date {
      if result.original.allows(original_day) and result.young.allows(young_day) {
        is_close = time.days_between(original_day, young_day).abs() <= protocol.tolerance_days
        result.fit != if is_close { :outside } else { :inside }
      }
    }
  }

  // A missed peak isn't held against a tree that may have bloomed together with the other.
  claim if result.fit == :outside {
    every day: Date {
      not (result.original.allows(day) and is_missed_by(young, day, stage, protocol))
        and not (result.young.allows(day) and is_missed_by(original, day, stage, protocol))
    }
  }

  // Nor does it count in a tree's favor.
  claim if bloom.is_missed(original, stage, protocol) or bloom.is_missed(young, stage, protocol) {
    result.fit != :inside
  }

  // A doubtful stage is neither inside nor outside.
  claim if result.original.is_doubtful() or result.young.is_doubtful() { result.fit == :unsure }

  // A range counts for or against a tree only if flowers opened in it, and not just because the
  // branches changed.
  claim if result.fit != :unsure {
    bloom.saw_a_flower_open(original, result.original)
      and bloom.saw_a_flower_open(young, result.young)
  }

  original_dates = bloom.date_stage(original, stage, protocol)
  young_dates = bloom.date_stage(young, stage, protocol)
  apart = Gap.between(original_dates, young_dates)
  is_doubtful = original_dates.is_doubtful() or young_dates.is_doubtful()
  StageComparison {
    original: original_dates,
    young: young_dates,
    gap: apart,
    fit: if is_doubtful { :unsure } else { apart.fit(protocol.tolerance_days) },
  }
}

spec fn is_doubtful_at(original: Season, young: Season, stage: Stage, protocol: Protocol) -> Bool {
  bloom.date_stage(original, stage, protocol).is_doubtful()
    or bloom.date_stage(young, stage, protocol).is_doubtful()
}

spec fn fit_at(original: Season, young: Season, stage: Stage, protocol: Protocol) -> Fit {
  if is_doubtful_at(original, young, stage, protocol) { return :unsure }
  Gap.between(bloom.date_stage(original, stage, protocol), bloom.date_stage(young, stage, protocol))
    .fit(protocol.tolerance_days)
}

fn compare_season(original: Season, young: Season, protocol: Protocol) -> SharedSeason {
  spec first_fit = fit_at(original, young, :first, protocol)
  spec full_fit = fit_at(original, young, :full, protocol)
  spec is_settled =
    questions.count_unanswered(original) == 0 and questions.count_unanswered(young) == 0
  claim (result.standing == :inside)
    == (first_fit == :inside and full_fit == :inside and is_settled)

  claim result.first == compare_stage(original, young, :first, protocol)
  claim result.full == compare_stage(original, young, :full, protocol)

  // Leaving a question open can't hide a bad season.
  claim (result.standing == :outside) == (first_fit == :outside or full_fit == :outside)

  // A season is put down to its questions only if answering them would make it count.
  claim (result.standing == :questioned)
    == (first_fit == :inside and full_fit == :inside and not is_settled)

  // A missed peak can't make a good season.
  claim every stage: Stage {
    if bloom.is_missed(original, stage, protocol) or bloom.is_missed(young, stage, protocol) {
      result.standing != :inside
    }
  }

  // Nor can a doubtful stage, and a season that has one is outside only by its other stage.
  claim every stage: Stage {
    if is_doubtful_at(original, young, stage, protocol) {
      other_fit = if stage == :first { full_fit } else { first_fit }
      result.standing == if other_fit == :outside { :outside } else { :unsure }
    }
  }

  first = compare_stage(original, young, :first, protocol)
  full = compare_stage(original, young, :full, protocol)
  has_questions = questions.count_unanswered(original) > 0 or questions.count_unanswered(young) > 0
  SharedSeason {
    year: original.year,
    first,
    full,
    standing: standing_of(first.fit, full.fit, has_questions),
  }
}

// A young tree has to agree often enough, and more often than it clearly doesn't.
fn verdict_on(shared: [SharedSeason], protocol: Protocol) -> Verdict {
  inside = shared.count(it => it.standing == :inside)
  outside = shared.count(it => it.standing == :outside)
  if outside > 0 and outside >= inside { return :mismatched }
  if inside >= protocol.seasons_needed { :recommended } else { :undecided }
}

pub fn compare(original: [Season], young: [Season], protocol: Protocol) -> Comparison {
  spec inside = result.shared.count(it => it.standing == :inside)
  spec outside = result.shared.count(it => it.standing == :outside)
  claim (result.verdict == :recommended) == (inside >= protocol.seasons_needed and inside > outside)

  // A tree is never turned down for want of evidence, or while it matches more often than not.
  claim (result.verdict == :mismatched) == (outside > 0 and outside >= inside)

  // Only the years that both trees have are compared.
  claim every season in result.shared {
    any ours in original {
      any theirs in young {
        ours.year == theirs.year and season == compare_season(ours, theirs, protocol)
      }
    }
  }

  // None of those is left out or stands in for another, so a good season can't be counted twice.
  claim result.shared.map(it => it.year)
    == original
      .filter(ours => young.any(theirs => theirs.year == ours.year))
      .map(it => Int(it.year))

  var shared = List<SharedSeason>()
  for ours in original {
    theirs = young.first_where(it => it.year == ours.year) else continue
    shared.push(compare_season(ours, theirs, protocol))
  }

  Comparison { verdict: verdict_on(shared, protocol), shared }
}
