// The season's record as it leaves the page: as text for a message, or CSV for a spreadsheet.
import csv
import time { Date }
import ../rules/bloom
import ../rules/entries { Visit }
import ../rules/protocol { Stage }
import ../rules/sheet { Sheet }
import ./caveats
import ./counts
import ./dates
import ./events

pub fn title(sheet: Sheet) -> Text { "{sheet.profile.name}, {sheet.season.year} season" }

pub fn method(sheet: Sheet) -> Text {
  branches = sheet.season.branches.values()
  sample = branches.map(it => "{it.name} ({it.buds.with_noun("bud", "buds")})").join(", ")
  "Marked branches: {if branches.is_empty() { "none" } else { sample }}. "
    + "First bloom is {sheet.protocol.first_bloom_flowers.with_noun("flower", "flowers")} open among them, "
    + "and full bloom is {sheet.protocol.full_bloom_percent}% of their buds. "
    + first_bloom_exception(sheet)
    + "A stage is dated after the last visit that fell short, and no later than the first that reached it."
    + missed_peak_exception(sheet)
    + likely_day_caution(sheet)
}

fn likely_day_caution(sheet: Sheet) -> Text {
  if Stage.all.all(stage => sheet.likely_day(stage) is none) { return "" }
  " A likely day is an estimate, read off a straight line between two visits."
}

fn missed_peak_exception(sheet: Sheet) -> Text {
  if Stage.all.all(stage => sheet.dates_of(stage).missed_peak() is none) { return "" }
  " If no visit reached a stage and a count fell after the highest visit, only visits before the highest count as short."
}

fn first_bloom_exception(sheet: Sheet) -> Text {
  visit = bloom.first_to_reach(sheet.season, :first, sheet.protocol) else return ""
  if bloom.tally(sheet.season, visit).open >= sheet.protocol.first_bloom_flowers { return "" }
  "Full bloom counts as first bloom too, even with fewer flowers than that. "
}

pub fn as_text(sheet: Sheet) -> Text {
  stages = Stage.all.map(stage => {
    found = sheet.dates_of(stage)
    likely = sheet.likely_day(stage).map(date => " {dates.likely(date)}.") else ""
    "{stage.label}: {dates.range(found)}. {dates.evidence(found)}{likely}"
  })

  logged = sheet.season.events_by_date()
    .map(((_, it)) => "{events.title(it)}. {events.detail(sheet.season, it)}")

  "{title(sheet)}\n{sheet.profile.byline()}".trim()
    + section("Dates", stages)
    + section("Uncertainty", caveats.of(sheet))
    + section("Visits", sheet.season.visits.map(visit => visit_line(sheet, visit)))
    + section("Storms and pruning", logged)
    + "\n\n{method(sheet)}\n"
}

fn section(heading: Str, lines: [Text]) -> Text {
  if lines.is_empty() { return "" }
  "\n\n{heading}\n" + lines.map(line => "- {line.trim()}").join("\n")
}

fn visit_line(sheet: Sheet, visit: Visit) -> Text {
  counted = sheet.season.branches.map(
    (id, branch) => "{branch.name} {counts.on_branch(sheet.season, visit, id)}"
  )
  share = counts.share(bloom.tally(sheet.season, visit))
  "{dates.day(visit.date)}: {counted.join(", ")} ({share} open). {counts.remarks(visit)}"
}

// There's a row for each stage. An open end of a range is left blank, as is a missing likely day.
pub fn as_csv(sheet: Sheet) -> Text {
  var writer = csv.Writer.for_people(',')
  writer.write_row([
    "tree", "place", "observer", "year", "stage", "earliest", "latest", "uncertainty", "method",
    "likely",
  ])
  for stage in Stage.all {
    found = sheet.dates_of(stage)
    writer.write_row([
      sheet.profile.name,
      sheet.profile.place,
      sheet.profile.observer,
      "{sheet.season.year}",
      stage.label,
      date_cell(found.earliest()),
      date_cell(found.first_reached()),
      caveats.of(sheet).join(" "),
      method(sheet),
      date_cell(sheet.likely_day(stage)),
    ])
  }

  // Excel needs the byte-order mark to read names that aren't ASCII.
  "\u{feff}{writer.take_text()}"
}

fn date_cell(date: Date?) -> Text { date.map(it => "{it}") else "" }
