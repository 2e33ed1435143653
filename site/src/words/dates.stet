// Dates and ranges in words. None of them claims more than its bracket does.
import time { Date }
import ../rules/bracket { Bracket }

pub fn day(date: Date) -> Text { "{month(date)} {date.day}" }

pub fn month(date: Date) -> Str { time.month_names[date.month - 1].first_bytes(3) }

pub fn range(dates: Bracket) -> Text {
  match dates {
    :between(_, reached) | :doubtful(_, reached) => span(dates.earliest() else reached, reached)
    :reached_by(reached) => "{day(reached)} or earlier"
    :missed(some(short), _) => "Possibly missed, after {day(short)}"
    :missed(none, _) => "Possibly missed"
    :not_seen(short) => "Not seen by {day(short)}"
    :unknown => "Unknown"
  }
}

fn span(from: Date, to: Date) -> Text {
  if from == to { return day(to) }
  if from.month == to.month { "{day(from)}–{to.day}" } else { "{day(from)} – {day(to)}" }
}

pub fn likely(date: Date) -> Text { "Likely {day(date)}" }

pub fn certainty(dates: Bracket) -> Text {
  match dates {
    :between(short, reached) => match time.days_between(short, reached) {
      1 => "Known to the day"
      days => "{days}-day window"
    }
    :doubtful(_, _) => "Doubtful"
    :reached_by(_) | :missed(_, _) | :not_seen(_) | :unknown => "Open-ended"
  }
}

pub fn evidence(dates: Bracket) -> Text {
  match dates {
    :between(short, reached) | :doubtful(short, reached) =>
      "Still short on {day(short)}, and reached by {day(reached)}."
    :reached_by(reached) => "Reached by {day(reached)}, and no earlier visit found it short."
    :missed(short, peak) => (short.map(it => "Still short on {day(it)}. ") else "")
      + "The highest visit, on {day(peak)}, may already have been past the peak."
    :not_seen(short) => "Short on {day(short)}, and no visit has found it reached."
    :unknown => "No visit has settled it either way."
  }
}
