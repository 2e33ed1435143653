import test_tabs { BrowserTab, css }
import ../fixtures { march, north, season_of, visit }
import ../rules/entries { Event }
import ./driving { StageRow, download_rows, open_on }

with test_tabs

fn open_troubled_report() -> BrowserTab {
  var season =
    season_of([visit(10, 0, 0), visit(12, 2, none), visit(15, 40, 20), visit(22, 30, none)])
  season.set_event(1, Event { date: march(20), kind: :storm, lost: [north], note: "Hail" })
  tab = open_on(season)
  tab.click("Season report")
  tab
}

test "the report states every doubt, on the page and when it's copied" {
  tab = open_troubled_report()
  tab.click("Copy as text")
  expected = """
    Elder, 2025 season

    Dates
    - First bloom: Mar 11–15. Still short on Mar 10, and reached by Mar 15.
    - Full bloom: Possibly missed, after Mar 12. Still short on Mar 12. The highest visit, on Mar 15, may already have been past the peak.

    Uncertainty
    - First bloom could have come on any of 5 days.
    - Full bloom wasn't seen, and may have come and gone between visits. The highest visit was on Mar 15, and a count fell later.
    - Counts ran backward on Mar 22 (not yet explained). South fell to 30 from 40 on Mar 15.
    - Some branches weren't counted on Mar 12. Such a visit dates a stage only if they couldn't have changed the answer.
    - Storm on Mar 20 took 1 marked branch, so later shares come from a smaller sample.

    Visits
    - Mar 10: South 0, North 0 (0% open).
    - Mar 12: South 2, North skipped (2–42% open).
    - Mar 15: South 40, North 20 (60% open).
    - Mar 22: South 30, North lost (50% open).

    Storms and pruning
    - Storm on Mar 20. Lost: North. Hail

    Marked branches: South (60 buds), North (40 buds). First bloom is 5 flowers open among them, and full bloom is 80% of their buds. A stage is dated after the last visit that fell short, and no later than the first that reached it.

    """
  expect tab.copied() == expected
  expect tab.texts(css(".caveats li")).map(it => "- {it}").join("\n")
    == expected.lines()[7..12].join("\n")
}

test "the spreadsheet has each range's first and last day, and leaves an open end blank" {
  expect download_rows(open_troubled_report()) == [
    StageRow { stage: "First bloom", earliest: "2025-03-11", latest: "2025-03-15" },
    StageRow { stage: "Full bloom", earliest: "2025-03-13", latest: "" },
  ]
}

test "a report on a season that began too late says so" {
  tab = open_on(season_of([visit(20, 30, 0), visit(21, 60, 40)]))
  tab.click("Season report")
  expect tab.texts(css(".caveats li")) == [
    "First bloom has no earliest date, since no earlier visit found it short.",
    "Full bloom is known to the day.",
  ]
}
