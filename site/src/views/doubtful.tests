// A range that rests on a change in the marked branches.
import test_tabs { css }
import time { Date }
import ../fixtures { april, count, log, march, marked }
import ../rules/entries { Flowers }
import ../rules/season { Season }
import ./driving {
  cards, certainties, copy_report, download_rows, last_download, open_on, open_on_pair, ranges,
  submit,
}

with test_tabs

fn spring(visits: [(Date, Flowers, Flowers)]) -> Season {
  var made = marked([("A", 50), ("B", 50)])
  for (date, on_a, on_b) in visits { count(edit made, date, on_a, on_b) }
  made
}

// B is pruned on Mar 28, and A has 42 flowers on the next day.
fn pruned(take season: Season) -> Season {
  log(edit season, :pruning, march(28), ["B"])
  count(edit season, march(29), 42, none)
  season
}

test "losing a slow branch makes full bloom doubtful, unless the other reached it by itself" {
  set_time_limit(120s)
  (on_a, certainty, line) = each(
    (
      42,
      "Doubtful",
      "Full bloom is doubtful, since the marked branches changed between Mar 28 and Mar 29.",
    ),
    (39, "Known to the day", "Full bloom is known to the day."),
  )
  tab = open_on(pruned(spring([(march(20), 0, 0), (march(27), on_a, 5), (march(28), on_a, 5)])))
  for part in ["Field notes", "Season report"] {
    tab.click(part)
    expect ranges(tab) == ["Mar 21–27", "Mar 29"]
    expect certainties(tab) == ["7-day window", certainty]
  }

  expect tab.texts(css(".caveats li"))[..2]
    == ["First bloom could have come on any of 7 days.", line]
  (copied, row) = (copy_report(tab), download_rows(tab)[1])
  expect row.earliest == "2025-03-29" and row.latest == "2025-03-29"
  expect copied.contains("\n- {line}\n") and row.uncertainty.contains(line)
  for text in [tab.screen(), copied, last_download(tab)] {
    expect text.lower_ascii().contains("known to the day") == (on_a == 39)
  }
}

test "a late branch that brings first bloom with it makes that doubtful" {
  tab = open_on(spring([(march(20), 0, 0), (march(24), 1, 1)]))
  submit(tab, "Mark a branch", [("Name", "C"), ("Buds", "50")])
  submit(tab, "Log a visit", [("Date", "2025-03-25"), ("A", "1"), ("B", "1"), ("C", "6")])
  tab.click("Season report")
  expect ranges(tab)[0] == "Mar 25" and certainties(tab)[0] == "Doubtful"
  expect tab.texts(css(".caveats li"))[0]
    == "First bloom is doubtful, since the marked branches changed between Mar 24 and Mar 25."
}

test "a doubtful stage is neither inside nor outside, but the other stage can still be outside" {
  (first, full, standing, first_fit) = each(
    ((march(20), march(21)), (march(28), march(29)), "Too uncertain", "inside"),
    ((march(20), march(21)), (april(9), april(10)), "Too uncertain", "inside"),
    ((march(10), march(11)), (march(28), march(29)), "Outside tolerance", "outside"),
  )
  sure = spring([(first.0, 0, 0), (first.1, 4, 4), (full.0, 35, 35), (full.1, 45, 45)])
  doubtful = pruned(spring([(march(20), 0, 0), (march(21), 4, 4), (march(28), 42, 5)]))
  is_young = each(true, false)
  tab = if is_young { open_on_pair(sure, doubtful) } else { open_on_pair(doubtful, sure) }
  tab.click("Succession")
  name = if is_young { "Whip" } else { "Elder" }
  expect tab.texts(css(".verdict .doubtful")) == [
    "Full bloom in 2025 is doubtful for {name}, since its marked branches changed. That stage counts for neither side.",
  ]

  expect tab.texts(css(".verdict li")) == ["2025 {standing}"]
  expect [1, 2].map(
    row => tab.attribute(css(".gaps tbody tr:nth-child({row}) svg"), "aria-label") else ""
  ) == [first_fit, "unsure"]
}

// B is lost between the two visits, and A has 42 flowers at both.
fn stormy_spring() -> Season {
  var made = spring([(march(20), 0, 0), (march(27), 42, 5)])
  log(edit made, :storm, march(30), ["B"])
  count(edit made, april(4), 42, none)
  made
}

test "a doubtful range keeps its dates and its evidence, and has no likely day" {
  tab = open_on(stormy_spring())
  expect cards(tab) == ["Mar 21–27 | Likely Mar 21", "Mar 28 – Apr 4"]
  expect certainties(tab) == ["7-day window", "Doubtful"]
  expect tab.texts(css(".stage-full .evidence")) == ["Still short on Mar 27, and reached by Apr 4."]
  tab.click("Season report")
  expect tab.texts(css(".caveats li"))[1]
    == "Full bloom is doubtful, since the marked branches changed between Mar 27 and Apr 4."
}

test "a stage that's doubtful for both trees is named twice, for the original first" {
  tab = open_on_pair(stormy_spring(), stormy_spring())
  tab.click("Succession")
  expect tab.texts(css(".verdict li")) == ["2025 Too uncertain"]
  expect tab.texts(css(".verdict .doubtful")) == ["Elder", "Whip"].map(
    name => "Full bloom in 2025 is doubtful for {name}, since its marked branches changed. That stage counts for neither side."
  )
}
