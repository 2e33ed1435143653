// What a file has to meet beyond the rules of a notebook. One that's already in the browser isn't
// held to these, so that a wrong clock can't lock anyone out.
import time { Date }
import ./notebook { Notebook }
import ./season { Season }
import ./tree { Tree }

pub type Flaw = unsound | too_late(tree: Text, date: Date)

spec fn has_entry_on(season: Season, day: Date) -> Bool {
  (any visit in season.visits { visit.date == day })
    or any _, event in season.events { event.date == day }
}

// Whether the tree has a visit, a storm or a pruning on this day, and that's later than tomorrow.
// Tomorrow is allowed, since another volunteer may be a day ahead.
spec fn is_ahead(watched: Tree, day: Date, today: Date) -> Bool {
  day.day_number() > today.day_number() + 1
    and any season in watched.seasons { has_entry_on(season, day) }
}

// Whether this is the earliest such day in the file, and no tree before this one has it.
spec fn is_first_ahead(book: Notebook, position: Int, date: Date, today: Date) -> Bool {
  0 <= position < book.trees.size
    and is_ahead(book.trees.value_at(position), date, today)
    and every other in 0..book.trees.size {
      every day: Date {
        if is_ahead(book.trees.value_at(other), day, today) {
          date < day or (date == day and position <= other)
        }
      }
    }
}

// A report counts the branches that each event lost, so they have to be different, marked ones.
spec fn are_real_losses(season: Season) -> Bool {
  every _, event in season.events {
    every id in event.lost {
      season.branches.has(id) and event.lost.count(it => it == id) == 1
    }
  }
}

pub fn flaw_in(book: Notebook, today: Date) -> Flaw? {
  spec is_too_late = any _, watched in book.trees {
    any day: Date { is_ahead(watched, day, today) }
  }

  spec is_sound = every _, watched in book.trees {
    every season in watched.seasons { are_real_losses(season) }
  }

  claim (result is some(:too_late(_, _))) == is_too_late
  claim (result is none) == (is_sound and not is_too_late)
  claim if result is some(:too_late(name, date)) {
    any position in 0..book.trees.size {
      is_first_ahead(book, position, date, today)
        and name == book.trees.value_at(position).profile.name
    }
  }

  if earliest_in_book(book, today) is some((position, date)) {
    return :too_late(book.trees.value_at(position).profile.name, date)
  }

  if book.trees.any((_, it) => it.seasons.any(has_false_loss)) { :unsound } else { none }
}

fn has_false_loss(season: Season) -> Bool {
  claim result == not are_real_losses(season)

  for _, event in season.events {
    for at, id in event.lost {
      if not season.branches.has(id) or event.lost[..at].has(id) { return true }
    }
  }

  false
}

fn earliest_in_book(book: Notebook, today: Date) -> (Int, Date)? {
  claim if result is some((position, date)) { is_first_ahead(book, position, date, today) }
  claim if result is none {
    every other in 0..book.trees.size {
      every day: Date { not is_ahead(book.trees.value_at(other), day, today) }
    }
  }

  late = book.trees.values().map(it => earliest_in_tree(it, today))
  date = try late.filter_map(it => it).min()
  (late.find(date) else panic("the earliest is one of them"), date)
}

fn earliest_in_tree(watched: Tree, today: Date) -> Date? {
  claim if result is some(date) { is_ahead(watched, date, today) }
  claim every day: Date {
    if is_ahead(watched, day, today) { result is some(date) and date <= day }
  }

  dates = watched.seasons.flat_map(entry_dates)
  prove every season in watched.seasons {
    every day: Date {
      if has_entry_on(season, day) { entry_dates(season).has(day) and dates.has(day) }
    }
  }

  dates.filter(date => time.days_between(today, date) > 1).min()
}

fn entry_dates(season: Season) -> List<Date> {
  claim every day: Date { result.has(day) == has_entry_on(season, day) }

  season.visits.map(it => it.date) + season.events.map((_, it) => it.date)
}
