// Short ways to write test data.
import time { Date }
import ./rules/entries { BranchId, Buds, Event, EventKind, Flowers, Reason, Visit }
import ./rules/notebook { Notebook }
import ./rules/questions
import ./rules/season { Season }
import ./rules/tree { Profile, Tree, TreeId }

pub fn march(day: Int, year: Int = 2025) -> Date {
  Date.of(year, 3, day) else panic("March has no such day")
}

pub fn april(day: Int) -> Date { Date.of(2025, 4, day) else panic("April has no such day") }

pub const south = 1
pub const north = 2

// A visit in March. A branch whose count is none was skipped.
pub fn visit(day: Int, on_south: Flowers?, on_north: Flowers?, year: Int = 2025) -> Visit {
  var counts = Map<BranchId, Flowers>()
  if on_south is some(count) { counts[south] = count }
  if on_north is some(count) { counts[north] = count }
  Visit { date: march(day, year), counts }
}

// A season with 60 buds on its south branch and 40 on its north, so a flower is one percent.
pub fn season_of(visits: [Visit], year: time.Year = 2025) -> Season {
  var made = Season(year)
  made.set_branch(south, "South", 60)
  made.set_branch(north, "North", 40)
  for entry in visits { made.record(entry) }
  made
}

// A season with one branch of 100 buds, and the flowers that were open on it on each date.
pub fn one_branch(counts: [(Date, Flowers)]) -> Season {
  var made = Season(2025)
  made.set_branch(south, "South", 100)
  for (date, count) in counts {
    made.record(Visit { date, counts: Map.of([count], it => (south, it)) })
  }

  made
}

// A season whose branches have these names and buds, and ids that count up from 1.
pub fn marked(branches: [(Text, Buds)], year: time.Year = 2025) -> Season {
  var made = Season(year)
  for (name, buds) in branches { made.set_branch(made.unused_branch_id(), name, buds) }

  made
}

pub fn id_of(season: Season, name: Str) -> BranchId {
  season.branches.keys().first_where(id => season.branches[id].name.equals_no_case_ascii(name))
    else panic("no branch has that name")
}

// Logs a visit, in place of any on that day, to a season whose branches are A and B.
pub fn count(edit season: Season, date: Date, on_a: Flowers?, on_b: Flowers?, note: Str = "") {
  var counts = Map<BranchId, Flowers>()
  if on_a is some(flowers) { counts[id_of(season, "A")] = flowers }
  if on_b is some(flowers) { counts[id_of(season, "B")] = flowers }
  season.record(Visit { date, counts, note }, replacing: date)
}

pub fn log(edit season: Season, kind: EventKind, date: Date, lost: [Text], note: Str = "") {
  event = Event { date, kind, lost: lost.map(name => id_of(season, name)), note }
  season.set_event(season.unused_event_id(), event)
}

pub fn answer_on(edit season: Season, date: Date, reason: Reason) {
  asked = questions.raised_by(season).first_where(it => it.date == date) else panic("no question")
  questions.answer(edit season, asked, reason)
}

// Two volunteers' seasons on the same tree. They marked its branches in different orders.
pub fn my_spring() -> Season {
  var made = marked([("A", 50), ("B", 50)])
  count(edit made, march(20), 0, 0)
  count(edit made, march(27), 10, 10)
  count(edit made, april(4), 45, 45)
  made
}

pub fn their_spring() -> Season {
  var made = marked([("b", 50), ("a", 50)])
  count(edit made, march(24), 1, 1)
  count(edit made, march(27), 10, 10)
  count(edit made, march(31), 30, 35)
  count(edit made, april(2), 40, 42)
  made
}

pub fn tree_of(
  name: Str,
  seasons: [Season] = [],
  observer: Str = "",
  replaces: TreeId? = none,
) -> Tree {
  var made = Tree(Profile { name, observer, replaces })
  for season in seasons { made.put_season(season) }
  made
}

// The trees' ids count up from 1. A tree can be proposed to replace one that comes before it.
pub fn book_of(trees: [Tree]) -> Notebook {
  var book = Notebook.empty()
  for listed in trees { _ = book.add_tree(listed) }
  book
}

pub fn my_book(season: Season) -> Notebook {
  book_of([tree_of("Elder", [season], observer: "Observer 1")])
}

pub fn their_book(season: Season) -> Notebook {
  book_of([tree_of(" elder", [season], observer: "Observer 2")])
}
