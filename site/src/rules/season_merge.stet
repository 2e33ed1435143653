// Merges a teammate's entries into my season of the same year.
import time { Date }
import ./entries { Event, EventKind, Visit }
import ./incoming { Incoming }
import ./questions
import ./season { Refusal, Season }

pub type VisitFate =
  | added
  | same(mine: Visit)
  | clash(mine: Visit, is_taken: Bool)
  | left_out(Refusal)

pub data VisitArrival { theirs: Visit, fate: VisitFate }

// One that has `joined` mine gave it a loss or a note, and one that's the `same` had none to give.
pub type EventFate = added | joined | same | left_out(Refusal)

pub data EventArrival { theirs: Event, fate: EventFate }

// The merged season, and what became of each of their entries. `answered` has the days of my visits
// that took their answer.
pub data Merged {
  season: Season,
  visits: List<VisitArrival>,
  events: List<EventArrival>,
  answered: List<Date>,
}

pub fn Merged.visits_in(self) -> Int { @visits.count(it => it.comes_in()) }

pub fn Merged.events_in(self, kind: EventKind) -> Int {
  @events.count(it => it.theirs.kind == kind and it.fate is :added | :joined)
}

// `taken` has the days of the clashes where I chose "Take theirs".
pub fn merge(mine: Season, theirs: Incoming, taken: [Date]) -> Merged {
  var merged = copy mine
  visits = theirs.visits.map(it => VisitArrival { theirs: it, fate: fate_of(mine, it, taken) })
  take_visits(edit merged, visits)

  var events = List<EventArrival>()
  for event in theirs.events {
    fate = take_event(edit merged, event, counterpart(mine, event))
    events.push(EventArrival { theirs: event, fate })
  }

  // Answers go last, since whether one fits depends on all the counts, storms and prunings.
  answered = take_answers(edit merged, visits)
  Merged { season: merged, visits, events, answered }
}

fn fate_of(mine: Season, theirs: Visit, taken: [Date]) -> VisitFate {
  mine.check_counts(theirs) catch e { return :left_out(e) }
  kept = mine.visit_on(theirs.date) else return :added
  if kept.counts == theirs.counts { :same(kept) } else { :clash(kept, taken.has(theirs.date)) }
}

pub fn VisitArrival.comes_in(self) -> Bool { @fate is :added | :clash(_, true) }

// It's none if that day stays as I have it.
fn VisitArrival.to_record(self) -> Visit? {
  if @comes_in() { return @theirs }
  :same(mine) = @fate else return none
  if mine.note.is_empty() { Visit { ..mine, note: @theirs.note } } else { none }
}

fn take_visits(edit merged: Season, arrivals: [VisitArrival]) {
  for arrival in arrivals {
    if arrival.to_record() is some(visit) {
      merged.record(visit, replacing: visit.date) catch _ { panic("its counts were checked") }
    }
  }
}

// The id of my event of that kind and date. If I have several, one with a note is preferred, or a
// second merge of a copied season would give that note to another of them.
fn counterpart(mine: Season, theirs: Event) -> Int? {
  alike = mine.events.keys().filter(id => mine.events[id].is_like(theirs))
  alike.first_where(id => not mine.events[id].note.is_empty()) else alike.first()
}

fn take_event(edit merged: Season, theirs: Event, joins: Int?) -> EventFate {
  if merged.visits.first_where(it => theirs.contradicts(it)) is some(later) {
    return :left_out(:counted_after_loss(theirs.date, later.date))
  }

  id = joins else merged.unused_event_id()
  was = copy merged.events.get(id) else Event { date: theirs.date, kind: theirs.kind }
  now = Event {
    ..was,
    lost: was.lost + theirs.lost.filter(it => not merged.events.any((_, e) => e.lost.has(it))),
    note: if was.note.is_empty() { theirs.note } else { was.note },
  }

  if joins is not none and now == was { return :same }

  // This is refused only if mine lost an unmarked branch, as one from an old file may have.
  merged.set_event(id, now) catch e { return :left_out(e) }
  if joins is none { :added } else { :joined }
}

// A visit that came in has its answer with it, so this is just for those that we both have.
fn take_answers(edit merged: Season, arrivals: [VisitArrival]) -> List<Date> {
  var answered = List<Date>()
  for question in questions.raised_by(merged) {
    if question.reason is not none { continue }
    arrival = arrivals.first_where(it => it.theirs.date == question.date) else continue
    if arrival.fate is not :same(_) { continue }
    reason = questions.standing_reason(merged, arrival.theirs, question.drops) else continue
    questions.answer(edit merged, question, reason) catch _ { panic("an answer is never refused") }
    answered.push(question.date)
  }

  answered
}
