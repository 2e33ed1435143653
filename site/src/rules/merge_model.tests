// Drawn notebooks, merged by the rules and by a plain model that goes by names and days.
import random { Rng }
import time { Date }
import ../fixtures { march }
import ../words/season_preview
import ../words/tree_preview
import ./entries { BranchId, Event, EventKind, Flowers, Reason, Visit }
import ./merge
import ./notebook { Notebook }
import ./pairing { Destination, Pairing }
import ./questions
import ./season { Season }
import ./tree { Profile, Tree }

fn one_of(edit draws: Rng, choices: [Text]) -> Text { choices[draws.below(choices.size)] }

// With so few days and flowers, two seasons often share a visit, a storm or a drop.
fn drawn_season(edit draws: Rng, year: time.Year) -> Season {
  var made = Season(year), names: List<Text> = ["A", one_of(edit draws, ["B", " b"])]
  if draws.below(8) == 0 { names.push(one_of(edit draws, ["a", "C"])) }
  draws.shuffle(edit names)
  for at, name in names {
    // A visit that's deleted again makes the branches after the first late.
    if at == 1 and draws.below(4) == 0 {
      made.record(Visit { date: march(31, year), counts: Map.of_pairs([(1, 0)]) })
    }

    made.set_branch(at + 1, name, [2, 3, 3, 3, 4][draws.below(5)])
  }

  made.remove_visit(march(31, year))
  for _ in 0..draws.below(4) {
    made.set_event(made.unused_event_id(), Event {
      date: march(3 + draws.below(4), year),
      kind: EventKind.all[draws.below(2)],
      lost: made.branches.keys().filter(_ => draws.below(4) == 0),
      note: one_of(edit draws, ["", "", "Gale", "Hail"]),
    })
  }

  for day in 1..=6 {
    var counts = Map<BranchId, Flowers>()
    for id, branch in made.branches {
      usual = if day <= 2 { branch.buds } else { day % 2 }
      if draws.below(8) > 0 {
        counts[id] = if draws.below(6) > 0 { usual } else { 0 }
      }
    }

    note = one_of(edit draws, ["", "Bees", "Windy"])
    counted_by: Text? = if draws.below(4) == 0 { "Ines" } else { none }
    visit = Visit { date: march(day, year), counts, note, counted_by }
    if draws.below(4) > 0 {
      made.record(visit) catch _ { continue }
    }
  }

  for asked in questions.raised_by(made) {
    if draws.below(4) > 0 {
      questions.answer(edit made, asked, Reason.all[draws.below(4)])
    }
  }

  made
}

fn drawn_book(edit draws: Rng) -> Notebook {
  var book = Notebook.empty()
  for _ in 0..=draws.below(4) {
    var made = Tree(Profile {
      name: one_of(edit draws, ["Elder", " elder", "Gate", "Whip"]),
      observer: one_of(edit draws, ["", "Hana", "Tomas"]),
      replaces: book.trees.keys().get(draws.below(3)),
    })

    made.is_example = draws.below(8) == 0
    for year in [2024, 2025] {
      if draws.below(4) > 0 { made.put_season(drawn_season(edit draws, year)) }
    }

    _ = book.add_tree(made)
  }

  book
}

fn drawn_pairing(edit draws: Rng) -> Pairing {
  mine = drawn_book(edit draws)
  var chosen = Pairing(mine, drawn_book(edit draws))
  for id in chosen.file.trees.keys() {
    places: List<Destination> = [:new, :left_out, :mine(1), :mine(2), :mine(3)]
    if draws.below(2) == 0 { chosen.send(id, places[draws.below(places.size)]) }
    for _ in 0..4 {
      chosen.settle_clash(id, march(1 + draws.below(6), 2024 + draws.below(2)), true)
    }
  }

  chosen
}

fn saved(chosen: Pairing) -> Notebook {
  var book = copy chosen.mine
  merge.save(edit book, chosen)
  book
}

// The model. An answer is kept as words, and `stands` is worked out afresh from the counts.
data PlainVisit {
  counts: Map<Text, Int>,
  note: Text,
  by: Text?,
  answers: List<(Reason, List<Text>)>,
}

data PlainEvent { day: Int, kind: EventKind, lost: List<Text>, note: Text }

data Plain {
  buds: Map<Text, Int>,
  late: List<Text>,
  visits: Map<Int, PlainVisit>,
  events: List<PlainEvent>,
}

fn name_of(season: Season, id: BranchId) -> Text { season.branches[id].name.trim().upper_ascii() }

fn names_in(season: Season) -> List<Text> {
  season.branches.map((id, _) => name_of(season, id)).sorted()
}

fn plain(season: Season, observer: Str = "") -> Plain {
  Plain {
    buds: Map.of(season.branches.keys(), id => (name_of(season, id), season.branches[id].buds)),
    late: season.branches.keys()
      .filter(id => season.branches[id].is_late)
      .map(id => name_of(season, id)),
    visits: Map.of(
      season.visits,
      visit => (
        Int(visit.date.day),
        PlainVisit {
          counts: Map.of(visit.counts.keys(), id => (name_of(season, id), visit.counts[id])),
          note: visit.note,
          by: if visit.counted_by is none and observer != "" {
            Text(observer)
          } else {
            visit.counted_by
          },
          answers: [visit.answer]
            .filter_map(it => it)
            .map(
              given => (
                given.reason,
                given.drops
                  .map(it => "{name_of(season, it.branch)} {it.since.day} {it.was} {it.now}")
                  .sorted(),
              )
            ),
        },
      ),
    ),
    events: season.events.map((_, it) => PlainEvent {
      day: it.date.day,
      kind: it.kind,
      lost: it.lost.map(id => name_of(season, id)).sorted(),
      note: it.note,
    }),
  }
}

// The first of a day's answers that fits.
fn Plain.standing(self, day: Int) -> Reason? {
  var drops = List<Text>(), latest = 0
  for name, now in @visits[day].counts {
    since =
      @visits.keys().filter(it => it < day and @visits[it].counts.has(name)).max() else continue
    was = @visits[since].counts[name]
    if now < was {
      drops.push("{name} {since} {was} {now}")
      latest = max(latest, since)
    }
  }

  for (reason, given_for) in @visits[day].answers {
    is_borne_out = reason is :petal_fall | :checked
      or @events.any(it => it.kind.name == reason.name and latest <= it.day <= day)
    if given_for == drops.sorted() and is_borne_out { return reason }
  }

  none
}

fn Plain.take_in(edit self, theirs: Plain, taken: [Int]) {
  for day, visit in theirs.visits {
    if visit.counts.any((name, count) => count > @buds[name]) { continue }
    if @events.any(it => it.day < day and it.lost.any(name => visit.counts.has(name))) { continue }
    if edit @visits.get(day) is some(own) and own.counts == visit.counts {
      if own.note == "" { own.note = visit.note }
      own.answers += visit.answers
    } else if not @visits.has(day) or taken.has(day) {
      @visits[day] = visit
    }
  }

  own_events = @events.size
  for event in theirs.events.sorted_by(it => it.day) {
    if @visits.any((day, it) => event.day < day and event.lost.any(name => it.counts.has(name))) {
      continue
    }

    lost = event.lost.filter(name => @events.all(it => not it.lost.has(name)))
    at = List
      .filled_by(own_events, it => it)
      .filter(it => @events[it].day == event.day and @events[it].kind == event.kind)
      .min_by(it => Int(@events[it].note == ""))
    if at is some(joined) {
      @events[joined].lost = (@events[joined].lost + lost).sorted()
      if @events[joined].note == "" { @events[joined].note = event.note }
    } else {
      @events.push(PlainEvent { ..event, lost })
    }
  }
}

fn Plain.settled(self) -> Plain {
  var bare = copy self
  for day, edit visit in bare.visits {
    visit.answers = [@standing(day)].filter_map(it => (try it, List<Text>()))
  }

  bare
}

fn expected(mine: Season?, theirs: Season, observer: Str, taken: [Date]) -> Plain {
  own = mine else return plain(theirs, observer: observer)
  var model = plain(own)
  if names_in(own) == names_in(theirs) and model.buds.size == own.branches.size {
    for name, buds in plain(theirs).buds {
      if F64(buds) > 1.5 * F64(model.buds[name]) or F64(model.buds[name]) > 1.5 * F64(buds) {
        return model
      }
    }

    days = taken.filter(it => it.year == own.year).map(it => Int(it.day))
    model.take_in(plain(theirs, observer: observer), days)
  }

  model
}

test "each of my seasons ends up as the model says, and as the preview showed" (seed: u32) {
  var draws = random.new(seed)
  for _ in 0..10 {
    chosen = drawn_pairing(edit draws)
    book = saved(chosen)
    var shown = copy chosen.mine
    for plan in merge.preview(chosen) {
      :mine(target) = plan.destination else continue
      theirs = chosen.file.trees[plan.id]
      for at, season in theirs.seasons {
        mine = chosen.mine.trees[target].season_in(season.year)
        model = expected(mine, season, theirs.profile.observer, chosen.choices[plan.id].taken)
        expect book.trees[target].season_in(season.year).map(it => plain(it).settled())
          == model.settled()
        if plan.seasons[at].to_save() is some(after) { shown.trees[target].put_season(after) }
      }
    }

    expect book.trees.filter((id, _) => shown.trees.has(id)) == shown.trees
    expect merge.preview(chosen).any(it => it.is_change()) == (book != chosen.mine)
  }
}

test "merging the same file again, into the same trees with the same choices, changes nothing" (
  seed: u32,
) {
  var draws = random.new(seed)
  for _ in 0..10 {
    first = drawn_pairing(edit draws)
    book = saved(first)
    var again = Pairing(book, first.file), next_new = first.mine.trees.size
    for id, _ in first.choices { again.send(id, :left_out) }
    for id, choice in first.choices {
      is_new = choice.destination == :new
      again.send(id, if is_new { :mine(book.trees.key_at(next_new)) } else { choice.destination })
      expect (again.choices[id].destination is :mine(_)) == (choice.destination != :left_out)
      if is_new { next_new += 1 }
      for date in choice.taken { again.settle_clash(id, date, true) }
    }

    expect saved(again) == book and not merge.preview(again).any(it => it.is_change())
  }
}

test "every count in the file is on the right tree, day and branch, or the preview says why not" (
  seed: u32,
) {
  var draws = random.new(seed)
  for _ in 0..10 {
    chosen = drawn_pairing(edit draws)
    book = saved(chosen)
    var new_ids = book.trees.keys().filter(id => not chosen.mine.trees.has(id))
    for plan in merge.preview(chosen) {
      target = match plan.destination {
        :mine(id) => id
        :new => new_ids.remove(0)
        :left_out => {
          expect (tree_preview.remark(chosen, plan.id) else "").starts_with("Left out, ")
          continue
        }
      }

      for at, season in chosen.file.trees[plan.id].seasons {
        now = plain(book.trees[target].season_in(season.year) else panic("the year is there"))
        reasons = season_preview.left_out(plan.seasons[at])
        for day, visit in plain(season).visits {
          is_shown_as_clash = plan.seasons[at] is :shared(_, _, merged)
            and merged.visits.any(it => it.theirs.date.day == day and it.fate is :clash(_, false))
          is_explained = reasons.any(
            it => it.starts_with("Their visit on Mar {day} ")
              or it.starts_with("This season is left out")
          )
          expect now.visits.get(day)?.counts == visit.counts or is_shown_as_clash or is_explained
        }
      }
    }
  }
}

test "the fates say just which notes and losses are in the merged season" (seed: u32) {
  var draws = random.new(seed)
  for _ in 0..10 {
    for plan in merge.preview(drawn_pairing(edit draws)).flat_map(it => it.seasons) {
      :shared(mine, _, merged) = plan else continue
      for arrival in merged.visits {
        :same(was, note) = arrival.fate else continue
        now = merged.season.visit_on(was.date) else panic("my visit stays")
        expect (note == :taken) == (now.note != was.note)
        expect (note == :left_out)
          == (arrival.theirs.note != "" and arrival.theirs.note != now.note)
      }

      var rebuilt = copy mine.events
      for arrival in merged.events {
        (:added(brought) | :joined(_, brought)) = arrival.fate else continue
        theirs = arrival.theirs
        alike = merged.season.events.values().filter(it => it.is_like(theirs))
        expect brought.losses_left_out
          == theirs.lost.filter(id => alike.all(it => not it.lost.has(id)))
        expect (brought.note == :left_out)
          == (theirs.note != "" and alike.all(it => it.note != theirs.note))
        :joined(id, _) = arrival.fate else continue
        rebuilt[id].lost += brought.losses_taken
        if brought.note == :taken { rebuilt[id].note += theirs.note }
      }

      expect merged.season.events.filter((id, _) => mine.events.has(id)) == rebuilt
    }
  }
}

test "no count that comes in stands for over one and a half times its share, or under two thirds" (
  seed: u32,
) {
  var draws = random.new(seed)
  for _ in 0..10 {
    chosen = drawn_pairing(edit draws)
    book = saved(chosen)
    for id, choice in chosen.choices {
      :mine(target) = choice.destination else continue
      for season in chosen.file.trees[id].seasons {
        was = plain(chosen.mine.trees[target].season_in(season.year) else continue)
        now = plain(book.trees[target].season_in(season.year) else panic("the year is there"))
        for day, visit in now.visits {
          if was.visits.get(day)?.counts == visit.counts { continue }
          for name, _ in visit.counts {
            growth = F64(plain(season).buds[name]) / F64(now.buds[name])
            expect 0.66 < growth <= 1.5
          }
        }
      }
    }
  }
}
