// Dates and ranges in words. None of them claims more than its bracket does.
import time { Date }
import ../rules/bracket { Bracket }

pub fn day(date: Date) -> Text { "{month(date)} {date.day}" }

pub fn month(date: Date) -> Str { time.month_names[date.month - 1].first_bytes(3) }

pub fn range(dates: Bracket) -> Text {
  is_missed = dates.missed_peak is not none
  match (dates.last_short, dates.first_reached) {
    (some(_), some(end)) => span(dates.earliest() else end, end)
    (none, some(end)) => "{day(end)} or earlier"
    (some(short), none) if is_missed => "Possibly missed, after {day(short)}"
    (none, none) if is_missed => "Possibly missed"
    (some(short), none) => "Not seen by {day(short)}"
    (none, none) => "Unknown"
  }
}

fn span(from: Date, to: Date) -> Text {
  if from == to { return day(to) }
  if from.month == to.month { "{day(from)}–{to.day}" } else { "{day(from)} – {day(to)}" }
}

pub fn likely(date: Date) -> Text { "Likely {day(date)}" }

pub fn certainty(dates: Bracket) -> Text {
  if dates.is_doubtful { return "Doubtful" }
  match dates.width() {
    some(1) => "Known to the day"
    some(days) => "{days}-day window"
    none => "Open-ended"
  }
}

pub fn evidence(dates: Bracket) -> Text {
  if dates.missed_peak is some(peak) {
    before = dates.last_short.map(short => "Still short on {day(short)}. ") else ""
    return "{before}The highest visit, on {day(peak)}, may already have been past the peak."
  }

  match (dates.last_short, dates.first_reached) {
    (some(short), some(end)) => "Still short on {day(short)}, and reached by {day(end)}."
    (none, some(end)) => "Reached by {day(end)}, and no earlier visit found it short."
    (some(short), none) => "Short on {day(short)}, and no visit has found it reached."
    (none, none) => "No visit has settled it either way."
  }
}
