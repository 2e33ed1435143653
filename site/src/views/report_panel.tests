import test_tabs { BrowserTab, css }
import ../fixtures { march, north, season_of, visit }
import ../rules/entries { Event }
import ./driving { copy_report, download_ranges, download_rows, open_on, submit }

with test_tabs

fn open_troubled_report() -> BrowserTab {
  var season =
    season_of([visit(10, 0, 0), visit(12, 2, none), visit(15, 40, 20), visit(22, 30, none)])
  season.set_event(1, Event { date: march(20), kind: :storm, lost: [north], note: "Hail" })
  tab = open_on(season)
  tab.click("Season report")
  tab
}

test "the report states every caveat, on the page and when it's copied" {
  tab = open_troubled_report()
  expected = """
    Elder, 2025 season

    Dates
    - First bloom: Mar 11–15. Still short on Mar 10, and reached by Mar 15. Likely Mar 11.
    - Full bloom: Possibly missed, after Mar 12. Still short on Mar 12. The highest visit, on Mar 15, may already have been past the peak.

    Uncertainty
    - First bloom could have come on any of 5 days.
    - Full bloom wasn't seen, and may have come and gone between visits. The highest visit was on Mar 15, and a count fell later.
    - Counts ran backward on Mar 22 (not yet explained). South fell to 30 from 40 on Mar 15.
    - Some branches weren't counted on Mar 12. Such a visit dates a stage only if they couldn't have changed the answer.
    - Storm on Mar 20 took 1 marked branch, so later shares come from a smaller sample.

    Visits
    - Mar 10: South 0, North 0 (0% open).
    - Mar 12: South 2, North skipped (2–42% open).
    - Mar 15: South 40, North 20 (60% open).
    - Mar 22: South 30, North lost (50% open).

    Storms and pruning
    - Storm on Mar 20. Lost: North. Hail

    Marked branches: South (60 buds), North (40 buds). First bloom is 5 flowers open among them, and full bloom is 80% of their buds. A stage is dated after the last visit that fell short, and no later than the first that reached it. If no visit reached a stage and a count fell after the highest visit, only visits before the highest count as short. A likely day is an estimate, read off a straight line between two visits.

    """
  expect copy_report(tab) == expected
  expect tab.texts(css(".caveats li")).map(it => "- {it}").join("\n")
    == expected.lines()[7..12].join("\n")
}

test "the spreadsheet has each range's first and last day, and leaves an open end blank" {
  expect download_ranges(open_troubled_report())
    == [("First bloom", "2025-03-11", "2025-03-15"), ("Full bloom", "2025-03-13", "")]
}

test "a report on a season that began too late says so" {
  tab = open_on(season_of([visit(20, 30, 0), visit(21, 60, 40)]))
  tab.click("Season report")
  expect tab.texts(css(".caveats li")) == [
    "First bloom has no earliest date, since no earlier visit found it short.",
    "Full bloom is known to the day.",
  ]
}

test "the report gives the observer's own answer, and no caveat for a storm that took no branch" {
  var season = season_of([visit(10, 0, 0), visit(12, 30, 9), visit(14, 29, 20)])
  season.set_event(1, Event { date: march(13), kind: :storm })
  tab = open_on(season)
  answer = each("Storm damage", "Checked, cause unknown")
  tab.click(answer)
  tab.click("Season report")
  expect tab.texts(css(".caveats li")) == [
    "First bloom could have come on either of 2 days.",
    "Full bloom hasn't been seen, so it has no latest date.",
    "Counts ran backward on Mar 14 ({answer.lower_ascii()}). South fell to 29 from 30 on Mar 12.",
  ]
}

test "each row of the spreadsheet names its tree, and has every caveat and the team's own rules" {
  tab = open_troubled_report()
  submit(tab, "Team's rules", [
    ("Flowers open for first bloom", "1"),
    ("Percent of buds open for full bloom", "55"),
  ])
  tab.click("Tree and seasons")
  submit(tab, "Edit this tree", [("Place", `Gate, "east"`), ("Observer", "Hana")])
  expect tab.attribute(css(".threshold line"), "y1") == "45%"

  caveats = tab.texts(css(".caveats li"))
  expect caveats.size == 5
  method = "Marked branches: South (60 buds), North (40 buds). First bloom is 1 flower open among them, and full bloom is 55% of their buds. A stage is dated after the last visit that fell short, and no later than the first that reached it."
  rows = download_rows(tab)
  expect rows.size == 2
  for row in rows {
    expect (row.tree, row.place, row.observer, row.year) == ("Elder", `Gate, "east"`, "Hana", 2025)
    expect row.uncertainty == caveats.join(" ") and row.method == method
  }
}

test "a tree's name can't run as a formula in the team's spreadsheet" {
  tab = open_troubled_report()
  tab.click("Tree and seasons")
  submit(tab, "Edit this tree", [("Name", "=1+1")])
  expect download_rows(tab)[0].tree == "'=1+1"
}
