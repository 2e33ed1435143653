// Merges a teammate's entries into my season of the same year.
import time { Date }
import ./entries { Visit }
import ./incoming { Incoming }
import ./season { Refusal, Season }

pub type VisitFate =
  | added
  | same(mine: Visit)
  | clash(mine: Visit, is_taken: Bool)
  | left_out(Refusal)

pub data VisitArrival { theirs: Visit, fate: VisitFate }

// The merged season, and what became of each of their entries.
pub data Merged { season: Season, visits: List<VisitArrival> }

// `taken` has the days of the clashes where I chose "Take theirs".
pub fn merge(mine: Season, theirs: Incoming, taken: [Date]) -> Merged {
  var merged = copy mine
  visits = theirs.visits.map(it => VisitArrival { theirs: it, fate: fate_of(mine, it, taken) })
  for arrival in visits {
    if arrival.to_record() is some(visit) {
      merged.record(visit, replacing: visit.date) catch _ { panic("its counts were checked") }
    }
  }

  Merged { season: merged, visits }
}

fn fate_of(mine: Season, theirs: Visit, taken: [Date]) -> VisitFate {
  mine.check_counts(theirs) catch e { return :left_out(e) }
  kept = mine.visit_on(theirs.date) else return :added
  if kept.counts == theirs.counts { :same(kept) } else { :clash(kept, taken.has(theirs.date)) }
}

pub fn VisitArrival.comes_in(self) -> Bool { @fate is :added | :clash(_, true) }

// It's none if that day stays as I have it.
fn VisitArrival.to_record(self) -> Visit? {
  if @comes_in() { return @theirs }
  :same(mine) = @fate else return none
  if mine.note.is_empty() { Visit { ..mine, note: @theirs.note } } else { none }
}
