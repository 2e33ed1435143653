import ../fixtures { march, north, season_of, visit }
import ../rules/entries { Event, Flowers }
import ../rules/protocol { Protocol }
import ../rules/tree { Profile }

const exception = "Full bloom counts as first bloom too, even with fewer flowers than that."

// The north branch is lost on Mar 15, which leaves 60 buds.
fn sheet_of(open: [(Int, Flowers)], protocol: Protocol) -> Sheet {
  var season = season_of(open.map(((day, count)) => visit(day, count, none)))
  season.set_event(1, Event { date: march(15), kind: :storm, lost: [north] })
  Sheet { tree_id: 1, profile: Profile { name: "Elder" }, season, protocol }
}

test "the method doesn't say 50 flowers of a first bloom that was dated by 48" {
  sheet = sheet_of([(20, 48)], Protocol { first_bloom_flowers: 50 })
  expect sheet.dates_of(:first).first_reached == march(20)
  expect method(sheet).contains("First bloom is 50 flowers") and method(sheet).contains(exception)
}
