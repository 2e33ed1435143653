// The made-up notebook that a first visit opens. The ferry sapling is one season short of being
// recommended, and gets it once the old tree's storm question is answered.
import time { Date }
import ./rules/entries { BranchId, Event, Flowers, Visit }
import ./rules/notebook { Notebook }
import ./rules/season { Season }
import ./rules/tree { Profile, Tree }

pub const sample = build() catch _ { panic("the example breaks a rule") }

// The percent of a branch's buds that are open on each day from the one when it starts.
const opening = [1, 3, 8, 16, 29, 45, 61, 75, 86, 93, 96]
const branch_names: List<Text> = ["South", "East", "North"]

fn build() -> Notebook {
  var book = Notebook.empty()
  original = book.add_tree(old_tree())
  _ = book.add_tree(ferry_sapling(original))
  _ = book.add_tree(courtyard_sapling(original))
  for _, edit made in book.trees { made.is_example = true }
  book
}

fn old_tree() -> Tree {
  var made =
    Tree(Profile { name: "Old Ferry Cherry", place: "Ferry landing", observer: "Hana Mori" })
  made.put_season(spring(2022, 23, [15, 22, 25, 29, 32]))
  made.put_season(spring(2023, 18, [11, 17, 19, 22, 24, 27]))
  made.put_season(spring(2024, 28, [20, 25, 31, 34, 38]))
  made.put_season(spring(2025, 25, [18, 24, 27, 30, 32, 34]))

  var stormy = spring(2026, 24, [16, 20, 23, 26, 29])
  stormy.set_event(1, Event {
    date: spring_day(2026, 18),
    kind: :pruning,
    note: "Dead wood taken from the crown",
  })

  stormy.set_event(2, Event {
    date: spring_day(2026, 35),
    kind: :storm,
    note: "Gale and heavy rain overnight",
  })

  stormy.record(counted(stormy, 31, [66, 56, 43], "Bees all over the south side"))
  stormy.record(counted(stormy, 33, [74, 69, 61], ""))
  stormy.record(counted(stormy, 36, [41, 52, 63], "Petals thick on the path"))
  made.put_season(stormy)
  made
}

fn ferry_sapling(original: Int) -> Tree {
  var made = Tree(Profile {
    name: "Ferry Sapling",
    place: "Twenty paces upstream",
    observer: "Hana Mori",
    replaces: original,
  })

  made.put_season(spring(2023, 19, [11, 17, 19, 21, 24, 26, 28]))
  made.put_season(spring(2024, 28, [20, 25, 31, 34, 38]))
  made.put_season(spring(2025, 25, [18, 24, 27, 30, 32, 34]))
  made.put_season(spring(2026, 25, [16, 23, 26, 29, 31, 33]))
  made
}

fn courtyard_sapling(original: Int) -> Tree {
  var made = Tree(Profile {
    name: "Courtyard Sapling",
    place: "By the library's south wall",
    observer: "Tomas Reyes",
    replaces: original,
  })

  made.put_season(spring(2025, 18, [12, 17, 19, 23, 25, 27]))
  made.put_season(spring(2026, 18, [13, 18, 20, 24, 26]))
  made
}

// A season whose buds start to open on the day `start`. The south branch is a day ahead of the
// east, and the north a day behind.
fn spring(year: time.Year, start: Int, visit_days: [Int]) -> Season {
  var made = Season(year)
  for index, name in branch_names { made.set_branch(index + 1, name, 54 + start - 3 * index) }

  for day in visit_days {
    counts =
      made.branches.map((id, branch) => branch.buds * percent_open(day - start + 2 - id) / 100)
    made.record(counted(made, day, counts, ""))
  }

  made
}

fn percent_open(days: Int) -> Int {
  if days < 0 { 0 } else { opening[min(days, opening.size - 1)] }
}

fn counted(made: Season, day: Int, flowers: [Int], note: Str) -> Visit {
  var counts = Map<BranchId, Flowers>()
  for index, count in flowers { counts[index + 1] = count }
  Visit { date: spring_day(made.year, day), counts, note }
}

// Day 1 is the first of March, and day 32 is the first of April.
fn spring_day(year: Int, day: Int) -> Date {
  Date.of(year, 3, 1)?.plus_days(day - 1) else panic("the example's dates are real")
}
