// Everything that a forecaster should know before relying on a season's dates.
import time
import ../rules/bloom
import ../rules/protocol { Stage }
import ../rules/questions { Question }
import ../rules/sheet { Sheet }
import ./dates
import ./events

pub fn of(sheet: Sheet) -> List<Text> {
  var found = List<Text>()
  if sheet.is_example { found.push(made_up("This")) }
  for stage in Stage.all { found.push(about_stage(sheet, stage)) }
  for question in questions.raised_by(sheet.season) { found.push(about_question(sheet, question)) }

  partial = sheet.season.visits.filter(visit => bloom.tally(sheet.season, visit).skipped > 0)
  if not partial.is_empty() {
    days = partial.map(visit => dates.day(visit.date)).join(", ")
    found.push(
      "Some branches weren't counted on {days}. Such a visit dates a stage only if they couldn't have changed the answer."
    )
  }

  for (_, logged) in sheet.season.events_by_date() {
    if logged.lost.is_empty() { continue }
    lost = logged.lost.size.with_noun("marked branch", "marked branches")
    found.push("{events.title(logged)} took {lost}, so later shares come from a smaller sample.")
  }

  found
}

// `subject` is a tree's name, or "This" in that tree's own report.
pub fn made_up(subject: Str) -> Text { "{subject} is a made-up example, not an observation." }

fn about_stage(sheet: Sheet, stage: Stage) -> Text {
  "{stage.label} " + match sheet.dates_of(stage) {
    :between(short, reached) => match time.days_between(short, reached) {
      1 => "is known to the day."
      2 => "could have come on either of 2 days."
      days => "could have come on any of {days} days."
    }
    :doubtful(short, reached) => "is doubtful, since the marked branches changed between {dates.day(short)} and {dates.day(reached)}."
    :reached_by(_) => "has no earliest date, since no earlier visit found it short."
    :missed(_, peak) => "wasn't seen, and may have come and gone between visits. The highest visit was on {dates.day(peak)}, and a count fell later."
    :not_seen(_) | :unknown => "hasn't been seen, so it has no latest date."
  }
}

fn about_question(sheet: Sheet, question: Question) -> Text {
  reason = question.reason.map(it => it.label.lower_ascii()) else "not yet explained"
  "Counts ran backward on {dates.day(question.date)} ({reason}). {events.drops(sheet.season, question)}"
}
