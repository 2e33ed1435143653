// What each part of the page says of a season whose peak may have come between visits.
import test_tabs { BrowserTab, css }
import time { Date }
import ../fixtures { april, march, one_branch }
import ../rules/entries { Flowers }
import ./driving { copy_report, download_ranges, download_rows, open_on, open_on_pair, ranges }

with test_tabs

// The original came to first bloom on Mar 24–25, and to full bloom on Mar 31 – Apr 1.
fn open_young(counts: [(Date, Flowers)]) -> BrowserTab {
  original = one_branch([(march(23), 0), (march(25), 8), (march(30), 70), (april(1), 90)])
  open_on_pair(original, one_branch(counts))
}

// The young tree's full bloom, its gap from the original's, the season's standing and the verdict.
fn full_bloom_outcome(tab: BrowserTab) -> List<Text> {
  tab.click("Succession")
  cells = tab.texts(css(".gaps tbody tr:last-child > *"))
  cells[2..4] + tab.texts(css(".verdict li")) + tab.texts(css(".verdict strong"))
}

fn come_and_gone(tab: BrowserTab) -> List<Text> {
  tab.click("Season report")
  tab.texts(css(".caveats li")).filter(it => it.contains("may have come and gone"))
}

test "a missed peak doesn't condemn a tree, whether or not the fall is explained" {
  tab = open_young([(march(23), 0), (march(25), 8), (march(30), 70), (april(8), 30)])
  if each(false, true) { tab.click("Natural petal fall") }
  expect ranges(tab) == ["Mar 24–25", "Possibly missed, after Mar 25"]
  expect full_bloom_outcome(tab) == [
    "Possibly missed, after Mar 25",
    "can't be told",
    "2025 Too uncertain",
    "Not enough evidence yet",
  ]
  expect come_and_gone(tab) == [
    "Full bloom wasn't seen, and may have come and gone between visits. The highest visit was on Mar 30, and a count fell later.",
  ]
  expect download_ranges(tab)[1] == ("Full bloom", "2025-03-26", "")
}

test "a tree that was short long before its highest visit is still late" {
  tab = open_young([
    (march(23), 0), (march(25), 8), (april(6), 30), (april(9), 70), (april(16), 20),
  ])
  expect full_bloom_outcome(tab) == [
    "Possibly missed, after Apr 6",
    "at least 6 days later",
    "2025 Outside tolerance",
    "Not recommended",
  ]
}

test "a fall before the highest visit is no sign of a missed peak" {
  tab = open_young([(march(23), 0), (march(25), 8), (march(27), 6), (march(30), 60)])
  expect ranges(tab) == ["Mar 24–25", "Not seen by Mar 30"]
  expect come_and_gone(tab).is_empty()
  expect download_ranges(tab)[1] == ("Full bloom", "2025-03-31", "")
}

test "a stage that was reached after a fall keeps its range" {
  tab = open_young([
    (march(23), 0), (march(25), 8), (march(30), 70), (april(1), 60), (april(3), 85),
  ])
  expect ranges(tab) == ["Mar 24–25", "Apr 2–3"]
  expect come_and_gone(tab).is_empty()
}

test "the earlier of two equal visits is the highest, and may leave both ends open" {
  tab = open_young([(march(30), 70), (april(2), 70), (april(8), 30)])
  expect ranges(tab) == ["Mar 30 or earlier", "Possibly missed"]
  expect tab.texts(css(".stage-full .evidence"))
    == ["The highest visit, on Mar 30, may already have been past the peak."]
  expect come_and_gone(tab) == [
    "Full bloom wasn't seen, and may have come and gone between visits. The highest visit was on Mar 30, and a count fell later.",
  ]
  expect download_ranges(tab)[1] == ("Full bloom", "", "")
}

test "both stages can be missed" {
  tab = open_young([(march(20), 0), (march(23), 3), (april(15), 0)])
  expect ranges(tab) == ["Possibly missed, after Mar 20", "Possibly missed, after Mar 20"]
  expect full_bloom_outcome(tab)[2] == "2025 Too uncertain"
  expect come_and_gone(tab) == [
    "First bloom wasn't seen, and may have come and gone between visits. The highest visit was on Mar 23, and a count fell later.",
    "Full bloom wasn't seen, and may have come and gone between visits. The highest visit was on Mar 23, and a count fell later.",
  ]
}

test "the highest visit and later ones are called short only if no count fell after it" {
  open = [3, each(0, 3, 40, 70), each(0, 3, 40, 70)]
  days = [10, 15, 20]
  highest = open.find(open.max() else 0) else panic("one count is the highest")
  has_fallen = [1, 2].any(later => highest < later and open[later] < open[later - 1])
  short_days = if has_fallen { days[..highest] } else { days[..] }

  tab = open_on(one_branch([0, 1, 2].map(index => (march(days[index]), open[index]))))
  tab.click(each("Field notes", "Season report"))
  rows = tab.texts(css(".visits tbody tr")).filter(it => it.lower_ascii().contains("short"))
  expect days.filter(day => rows.any(it => it.starts_with("Mar {day}"))) == short_days

  card = tab.texts(css(".stage-card.stage-full"))[0].lower_ascii()
  expect days.last_where(day => card.contains("short on mar {day}")) == short_days.last()
}

test "a visit that may be past the peak says so, and whether the tree was in bloom" {
  tab = open_young([
    (march(23), 0), (march(25), 8), (march(30), 70), (april(8), 30), (april(15), 0),
  ])
  expect tab.texts(css(".visits tbody tr > :nth-child(4)")) == [
    "Short of first bloom",
    "In bloom, short of full",
    "In bloom, maybe past peak",
    "In bloom, maybe past peak",
    "Maybe past peak",
  ]
}

test "the method says how a missed peak is dated, wherever it's given, only if there is one" {
  usual = "Marked branches: South (100 buds). First bloom is 5 flowers open among them, and full bloom is 80% of their buds. A stage is dated after the last visit that fell short, and no later than the first that reached it."
  added = " If no visit reached a stage and a count fell after the highest visit, only visits before the highest count as short."
  caution = " A likely day is an estimate, read off a straight line between two visits."

  // The counts on Mar 25, Apr 8 and Apr 10. In the last two, a fall is no sign of a missed peak.
  (open, ending) = each(
    ([8, 30, 30], caution),
    ([8, 30, 10], added + caution),
    ([1, 3, 0], added),
    ([8, 90, 10], caution),
    ([8, 6, 30], caution),
  )
  tab = open_young([
    (march(23), 0),
    (march(25), open[0]),
    (april(8), open[1]),
    (april(10), open[2]),
  ])
  tab.click("Season report")

  method = usual + ending
  expect tab.texts(css(".paper > p")) == [method]
  expect copy_report(tab).ends_with("\n{method}\n")
  expect download_rows(tab).map(it => copy it.method) == [method, method]
}
