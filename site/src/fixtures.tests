// Short ways to write test data.
import time { Date }
import ./rules/entries { Branch, BranchId, Flowers, Visit }
import ./rules/season { Season }

pub fn march(day: Int, year: Int = 2025) -> Date {
  Date.of(year, 3, day) else panic("March has no such day")
}

pub fn april(day: Int) -> Date { Date.of(2025, 4, day) else panic("April has no such day") }

pub const south = 1
pub const north = 2

// A visit in March. A branch whose count is none was skipped.
pub fn visit(day: Int, on_south: Flowers?, on_north: Flowers?, year: Int = 2025) -> Visit {
  var counts = Map<BranchId, Flowers>()
  if on_south is some(count) { counts[south] = count }
  if on_north is some(count) { counts[north] = count }
  Visit { date: march(day, year), counts }
}

// A season with 60 buds on its south branch and 40 on its north, so a flower is one percent.
pub fn season_of(visits: [Visit], year: time.Year = 2025) -> Season {
  var made = Season(year)
  made.set_branch(south, Branch { name: "South", buds: 60 })
  made.set_branch(north, Branch { name: "North", buds: 40 })
  for entry in visits { made.record(entry) }
  made
}

// A season with one branch of 100 buds, and the flowers that were open on it on each date.
pub fn one_branch(counts: [(Date, Flowers)]) -> Season {
  var made = Season(2025)
  made.set_branch(south, Branch { name: "South", buds: 100 })
  for (date, count) in counts {
    made.record(Visit { date, counts: Map.of([count], it => (south, it)) })
  }

  made
}
