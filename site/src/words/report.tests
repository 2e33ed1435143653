import ../fixtures { march, north, season_of, visit }
import ../rules/entries { Event, Flowers }
import ../rules/protocol { Percent, Protocol }
import ../rules/tree { Profile }

const exception = "Full bloom counts as first bloom too, even with fewer flowers than that."

// The north branch is lost on Mar 15, which leaves 60 buds.
fn sheet_of(open: [(Int, Flowers)], protocol: Protocol) -> Sheet {
  var season = season_of(open.map(((day, count)) => visit(day, count, none)))
  season.set_event(1, Event { date: march(15), kind: :storm, lost: [north] })
  Sheet { tree_id: 1, profile: Profile { name: "Elder" }, is_example: false, season, protocol }
}

test "the method doesn't say 50 flowers of a first bloom that was dated by 48" {
  sheet = sheet_of([(20, 48)], Protocol { first_bloom_flowers: 50 })
  expect sheet.dates_of(:first).first_reached() == march(20)
  expect method(sheet).contains("First bloom is 50 flowers") and method(sheet).contains(exception)
}

type OnSouth = Int where 0 <= it <= 60
type Threshold = Int where 1 <= it <= 70

test "the method states the exception exactly when first bloom's date rests on it" (
  before_storm: OnSouth,
  after_storm: OnSouth,
  flowers: Threshold,
  percent: Percent,
) {
  protocol = Protocol { first_bloom_flowers: flowers, full_bloom_percent: percent }
  sheet = sheet_of([(10, before_storm), (20, after_storm)], protocol)
  dated_by = sheet.dates_of(:first)
    .first_reached()
    .map(date => if date == march(10) { before_storm } else { after_storm })
  expect method(sheet).contains(exception) == (dated_by is some(open) and open < flowers)
}
