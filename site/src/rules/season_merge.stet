// Merges a teammate's entries into my season of the same year. Each entry's fate says what's taken
// from it and what's left out, and both the merged season and the preview's words follow from that.
import time { Date }
import ./entries { BranchId, Event, EventKind, Visit }
import ./incoming { Incoming }
import ./questions
import ./refusal { Refusal }
import ./season { Season }

// A note of theirs is `nothing_new` if it's blank, or if it's there already.
pub type NoteFate = taken | left_out | nothing_new

pub type VisitFate =
  | added
  | same(mine: Visit, note: NoteFate)
  | clash(mine: Visit, is_taken: Bool)
  | left_out(Refusal)

pub data VisitArrival { theirs: Visit, fate: VisitFate }

// What a storm or pruning of theirs brings. A branch that's already lost isn't taken again, and it
// counts as left out unless an event of the same kind and date lost it.
pub data Contribution {
  losses_taken: List<BranchId> = [],
  losses_left_out: List<BranchId> = [],
  note: NoteFate = :nothing_new,
}

fn Contribution.adds_anything(self) -> Bool { not @losses_taken.is_empty() or @note == :taken }

// `id` is that of my event of the same kind and date.
pub type EventFate = added(Contribution) | joined(id: Int, Contribution) | left_out(Refusal)

pub data EventArrival { theirs: Event, fate: EventFate }

// The merged season, and what became of each of their entries. `answered` has the days of my visits
// that took their answer.
pub data Merged {
  season: Season,
  visits: List<VisitArrival>,
  events: List<EventArrival>,
  answered: List<Date>,
}

pub fn Merged.visits_in(self) -> Int { @visits.count(it => it.comes_in()) }

pub fn Merged.events_in(self, kind: EventKind) -> Int {
  @events.count(it => it.theirs.kind == kind and it.comes_in())
}

// Whether every count, note and loss is still there, apart from the visits on these days.
pub spec fn keeps_entries(was: Season, now: Season, taken: [Date]) -> Bool {
  now.year == was.year
    and identical(now.branches, was.branches)
    and (every visit in was.visits { taken.has(visit.date) or keeps_visit(now, visit) })
    and keeps_events(was, now)
}

spec fn keeps_visit(season: Season, was: Visit) -> Bool {
  season.visit_on(was.date) is some(now)
    and now.counts == was.counts
    and now.counted_by == was.counted_by
    and (was.note == "" or now.note == was.note)
}

spec fn keeps_events(was: Season, now: Season) -> Bool {
  every id, before in was.events {
    now.events.get(id) is some(after)
      and after.date == before.date
      and after.kind == before.kind
      and (before.note == "" or after.note == before.note)
      and every branch in before.lost { after.lost.has(branch) }
  }
}

pub spec fn has_counts(season: Season, wanted: Visit) -> Bool {
  season.visit_on(wanted.date) is some(found) and found.counts == wanted.counts
}

// Whether their visit gets the fate that the rules give it.
pub spec fn is_fate(mine: Season, theirs: Visit, taken: [Date], fate: VisitFate) -> Bool {
  season.are_possible_counts(mine, theirs) == (fate is not :left_out(_)) and match fate {
    :left_out(_) => true
    :added => mine.visit_on(theirs.date) is none
    :same(own, note) => identical(mine.visit_on(theirs.date), some(own))
      and own.counts == theirs.counts
      and (note == :taken) == (own.note == "" and theirs.note != "")
    :clash(own, is_taken) => identical(mine.visit_on(theirs.date), some(own))
      and own.counts != theirs.counts
      and is_taken == taken.has(theirs.date)
  }
}

// Whether the preview is to say that this visit isn't taken.
pub spec fn VisitArrival.stays_out(self) -> Bool { @fate is :left_out(_) | :clash(_, false) }

// `taken` has the days of the clashes where I chose "Take theirs".
pub fn merge(mine: Season, theirs: Incoming, taken: [Date]) -> Merged {
  claim keeps_entries(mine, result.season, taken)
  claim result.visits.size == theirs.visits.size and every at in 0..theirs.visits.size {
    arrival = result.visits[at]
    identical(arrival.theirs, theirs.visits[at])
      and is_fate(mine, arrival.theirs, taken, arrival.fate)
      and (arrival.stays_out() or has_counts(result.season, arrival.theirs))
  }

  // No visit is made up, or made of a mix of their counts and mine.
  claim every day: Date {
    if result.season.visit_on(day) is some(visit) {
      (mine.visit_on(day) is some(own) and own.counts == visit.counts)
        or any it in theirs.visits { it.date == day and it.counts == visit.counts }
    }
  }

  // Nor is the day of a storm or pruning.
  claim every id, event in result.season.events {
    mine.events.has(id) or any it in theirs.events { it.date == event.date }
  }

  var merged = copy mine
  visits = theirs.visits.map(it => VisitArrival { theirs: it, fate: fate_of(mine, it, taken) })
  take_visits(edit merged, visits)
  events = take_events(edit merged, theirs.events)

  // Answers go last, since whether one fits depends on all the counts, storms and prunings.
  answered = take_answers(edit merged, visits)
  Merged { season: merged, visits, events, answered }
}

fn fate_of(mine: Season, theirs: Visit, taken: [Date]) -> VisitFate {
  claim is_fate(mine, theirs, taken, result)

  mine.check_counts(theirs) catch e { return :left_out(e) }
  kept = mine.visit_on(theirs.date) else return :added
  if kept.counts != theirs.counts { return :clash(kept, taken.has(theirs.date)) }
  :same(kept, note_fate(kept.note, theirs.note, is_known: kept.note == theirs.note))
}

// Their note never takes the place of mine.
fn note_fate(mine: Str, theirs: Str, is_known: Bool) -> NoteFate {
  if theirs.is_empty() { return :nothing_new }
  if mine.is_empty() { return :taken }
  if is_known { :nothing_new } else { :left_out }
}

pub fn VisitArrival.comes_in(self) -> Bool { @fate is :added | :clash(_, true) }

// It's none if that day stays as I have it.
fn VisitArrival.to_record(self) -> Visit? {
  if @comes_in() { return @theirs }
  if @fate is :same(mine, :taken) { Visit { ..mine, note: @theirs.note } } else { none }
}

spec fn differ_only_in_visits(was: Season, now: Season) -> Bool {
  now.year == was.year
    and identical(now.branches, was.branches)
    and identical(now.events, was.events)
}

// Whether these arrivals have been recorded, each in place of any visit that day, and no others.
spec fn has_recorded(was: Season, now: Season, arrivals: [VisitArrival]) -> Bool {
  differ_only_in_visits(was, now)
    and (every it in arrivals {
      identical(now.visit_on(it.theirs.date), it.to_record() else was.visit_on(it.theirs.date))
    })
    and every day: Date {
      identical(now.visit_on(day), was.visit_on(day))
        or any it in arrivals { it.theirs.date == day }
    }
}

fn take_visits(edit merged: Season, arrivals: [VisitArrival]) {
  proved require every later in 0..arrivals.size {
    every earlier in 0..later { arrivals[earlier].theirs.date < arrivals[later].theirs.date }
  }

  proved require every it in arrivals {
    if it.fate is :same(mine, _) { mine.date == it.theirs.date }
  }

  claim has_recorded(old merged, merged, arrivals)

  for at, arrival in arrivals {
    invariant has_recorded(old merged, merged, arrivals[..at])

    if arrival.to_record() is some(visit) {
      merged.record(visit, replacing: visit.date) catch _ { panic("its counts were checked") }
    }
  }
}

spec fn differ_only_in_events(was: Season, now: Season) -> Bool {
  now.year == was.year
    and identical(now.branches, was.branches)
    and identical(now.visits, was.visits)
}

fn EventArrival.comes_in(self) -> Bool {
  match @fate {
    :added(_) => true
    :joined(_, brought) => brought.adds_anything()
    :left_out(_) => false
  }
}

fn take_events(edit merged: Season, theirs: [Event]) -> List<EventArrival> {
  claim differ_only_in_events(old merged, merged)
  claim keeps_events(old merged, merged)
  claim every id, event in merged.events {
    (old merged).events.has(id) or any it in theirs { it.date == event.date }
  }

  mine = copy merged.events
  var arrivals = List<EventArrival>()
  for event in theirs {
    fate = take_event(edit merged, event, counterpart(mine, event))
    arrivals.push(EventArrival { theirs: event, fate })
  }

  arrivals
}

// The id of my event of that kind and date. If I have several, one with a note is preferred, or a
// second merge of a copied season would give that note to another of them.
fn counterpart(mine: Map<Int, Event>, theirs: Event) -> Int? {
  alike = mine.keys().filter(id => mine[id].is_like(theirs))
  alike.first_where(id => not mine[id].note.is_empty()) else alike.first()
}

fn take_event(edit merged: Season, theirs: Event, joins: Int?) -> EventFate {
  claim differ_only_in_events(old merged, merged) and keeps_events(old merged, merged)
  claim every id, event in merged.events {
    (old merged).events.has(id) or event.date == theirs.date
  }

  if merged.visits.first_where(it => theirs.contradicts(it)) is some(later) {
    return :left_out(:counted_after_loss(theirs.date, later.date))
  }

  id = joins else merged.unused_event_id()
  was = copy merged.events.get(id) else Event { date: theirs.date, kind: theirs.kind }
  brought = contribution(merged, theirs, was)
  if joins is none or brought.adds_anything() {
    now = Event {
      ..was,
      lost: was.lost + brought.losses_taken,
      note: if brought.note == :taken { theirs.note } else { was.note },
    }

    // This is refused only if mine lost an unmarked branch, as one from an old file may have.
    merged.set_event(id, now) catch e { return :left_out(e) }
  }

  if joins is none { :added(brought) } else { :joined(id, brought) }
}

// `target` is the event that theirs goes into, which is blank if it's being added.
fn contribution(merged: Season, theirs: Event, target: Event) -> Contribution {
  is_known = merged.events.any((_, it) => it.is_like(theirs) and it.note == theirs.note)
  var brought = Contribution { note: note_fate(target.note, theirs.note, is_known: is_known) }
  for id in theirs.lost {
    if not merged.events.any((_, it) => it.lost.has(id)) {
      brought.losses_taken.push(id)
    } else if not merged.events.any((_, it) => it.is_like(theirs) and it.lost.has(id)) {
      brought.losses_left_out.push(id)
    }
  }

  brought
}

spec fn differ_only_in_answers(was: Season, now: Season) -> Bool {
  differ_only_in_visits(was, now) and every day: Date {
    identical(questions.bare_visit(now, day), questions.bare_visit(was, day))
  }
}

// A visit that came in has its answer with it, so this is just for those that we both have.
fn take_answers(edit merged: Season, arrivals: [VisitArrival]) -> List<Date> {
  claim differ_only_in_answers(old merged, merged)

  var answered = List<Date>()
  for question in questions.raised_by(merged) {
    invariant differ_only_in_answers(old merged, merged)

    if question.reason is not none { continue }
    arrival = arrivals.first_where(it => it.theirs.date == question.date) else continue
    if arrival.fate is not :same(_, _) { continue }
    reason = questions.standing_reason(merged, arrival.theirs, question.drops) else continue
    questions.answer(edit merged, question, reason) catch _ { panic("an answer is never refused") }
    answered.push(question.date)
  }

  answered
}
