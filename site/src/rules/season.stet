// One tree's record for one calendar year. Only the methods here can change it.
import json { Json }
import time { Date }
import ./entries { Branch, BranchId, Buds, Event, Flowers, Visit }
import ./ids
import ./refusal { Refusal }

pub type Season {
  pub readonly year: time.Year,
  pub readonly branches: Map<BranchId, Branch> = Map(),
  pub readonly visits: List<Visit> = [],
  pub readonly events: Map<Int, Event> = Map(),
}
  // Every count belongs to a marked branch, and never exceeds the buds recorded for it.
  claim every visit in @visits {
    every id, count in visit.counts { @branches.get(id) is some(branch) and count <= branch.buds }
  }
  // No branch is counted after the day that it was lost.
  // allow(slow-guard): A season has a handful of events, and at most 366 visits.
  claim every visit in @visits {
    every _, event in @events {
      every id in event.lost { visit.date <= event.date or not visit.counts.has(id) }
    }
  }
  // The visits are in order, with at most one to a day, and everything falls within the year.
  // allow(slow-guard): A season has at most 366 visits.
  claim every later in 0..@visits.size {
    every earlier in 0..later { @visits[earlier].date < @visits[later].date }
  }
  claim every visit in @visits { visit.date.year == @year and not visit.counts.is_empty() }
  claim every _, event in @events { event.date.year == @year }

pub Season is Json

pub fn Season.new(year: time.Year) -> Season { Season { year } }

pub fn Season.visit_on(self, date: Date) -> Visit? {
  claim every visit in @visits { visit.date != date or identical(result, some(visit)) }
  claim if result is some(found) {
    found.date == date and any visit in @visits { identical(visit, found) }
  }

  @visits.first_where(it => it.date == date)
}

// Whether a storm or pruning took the branch on this day or earlier.
pub fn Season.is_lost(self, id: BranchId, date: Date) -> Bool {
  @events.any((_, event) => event.date <= date and event.lost.has(id))
}

// How a branch stood at a visit.
pub type BranchState = counted(Flowers) | skipped | lost | not_yet_marked

pub fn BranchState.is_in_sample(self) -> Bool { self is :counted(_) | :skipped }

pub fn BranchState.count(self) -> Flowers? {
  if self is :counted(flowers) { flowers } else { none }
}

// A count comes first, since one on the day of a loss may have been made before it.
pub fn Season.state_at(self, visit: Visit, id: BranchId) -> BranchState {
  if visit.counts.get(id) is some(count) { return :counted(count) }
  if @is_lost(id, visit.date) { return :lost }
  has_joined = @branches.get(id)?.is_late != true
    or @visits.any(it => it.date <= visit.date and it.counts.has(id))
  if has_joined { :skipped } else { :not_yet_marked }
}

// Whether the branch is late, or would be if it were marked now.
pub fn Season.is_late(self, id: BranchId) -> Bool {
  @branches.get(id)?.is_late else (not @visits.is_empty())
}

// The branches that the tree still has at the season's end.
pub fn Season.standing_branches(self) -> List<Branch> {
  standing = @branches.keys().filter(id => not @events.any((_, event) => event.lost.has(id)))
  standing.map(id => @branches[id])
}

pub fn Season.events_by_date(self) -> List<(Int, Event)> {
  @events.map((id, event) => (id, copy event)).sorted_by(((_, event)) => event.date)
}

pub fn Season.unused_branch_id(self) -> BranchId {
  claim never panics
  claim not @branches.has(result)

  ids.unused(@branches.keys())
}

pub fn Season.unused_event_id(self) -> Int {
  claim never panics
  claim not @events.has(result)

  ids.unused(@events.keys())
}

// Marks a new branch, or corrects one. bloom.stet proves that a new one changes no visit's totals.
pub fn Season.set_branch(edit self, id: BranchId, name: Str, buds: Buds) {
  claim succeeds == every visit in old @visits { (visit.counts.get(id) else 0) <= buds }
  claim if fails {
    identical(self, old self)
  } else {
    @branches.get(id) is some(now) and now.name == name and now.buds == buds
  }

  // A new branch is late exactly when there are visits, and a correction never changes that.
  claim if succeeds {
    @branches[id].is_late
      == if (old @branches).get(id) is some(was) { was.is_late } else { @visits.size > 0 }
  }

  claim every other: BranchId {
    other == id or @branches.get(other) == (old @branches).get(other)
  }

  // A new branch goes last.
  claim if succeeds and not (old @branches).has(id) {
    @branches.size == old @branches.size + 1
      and identical(@branches.entry_list()[..old @branches.size], (old @branches).entry_list())
  }

  claim identical(self, Season { ..old self, branches: @branches })

  for visit in @visits {
    if visit.counts.get(id) is some(count) and count > buds {
      fail Refusal.too_few_buds(count, visit.date)
    }
  }

  @branches[id] = Branch { name, buds, is_late: @is_late(id) }
}

// This is for a branch that was marked by mistake. One that has a history leaves by an event.
pub fn Season.remove_branch(edit self, id: BranchId) {
  spec is_counted = any visit in old @visits { visit.counts.has(id) }
  spec is_lost = any _, event in old @events { event.lost.has(id) }
  claim fails == (is_counted or is_lost)
  claim every other: BranchId {
    @branches.get(other) == if succeeds and other == id { none } else { (old @branches).get(other) }
  }

  claim identical(self, Season { ..old self, branches: @branches })

  if @visits.any(visit => visit.counts.has(id)) or @events.any((_, event) => event.lost.has(id)) {
    fail Refusal.branch_in_use
  }

  @branches.retain((other, _) => other != id)
}

pub spec fn are_possible_counts(season: Season, visit: Visit) -> Bool {
  is_within_buds = every id, count in visit.counts {
    season.branches.get(id) is some(branch) and count <= branch.buds
  }

  is_before_losses = every _, event in season.events {
    every id in event.lost { visit.date <= event.date or not visit.counts.has(id) }
  }

  not visit.counts.is_empty() and is_within_buds and is_before_losses
}

// Adds a visit, or puts it in place of the one on the day that it's `replacing`.
pub fn Season.record(edit self, visit: Visit, replacing: Date? = none) {
  claim if fails { identical(self, old self) } else { @visits.has(visit) }

  // No other visit is ever overwritten.
  claim every other in old @visits { other.date == replacing or @visits.has(other) }
  claim identical(self, Season { ..old self, visits: @visits })

  // A visit that's moved leaves no copy behind.
  claim if succeeds {
    every kept in @visits {
      kept == visit or (kept.date != replacing and (old @visits).has(kept))
    }
  }

  // Correcting a visit changes what's found on its day, and on no other.
  claim if succeeds and replacing == visit.date {
    every day: Date {
      identical(
        @visit_on(day),
        if day == visit.date { some(visit) } else { (old self).visit_on(day) },
      )
    }
  }

  // A visit that could have happened is never refused.
  spec is_free = visit.date == replacing or every other in old @visits { other.date != visit.date }
  claim succeeds == (is_free and visit.date.year == @year and are_possible_counts(old self, visit))

  @check_counts(visit)
  if visit.date.year != @year { fail Refusal.wrong_year(@year) }
  if visit.date != replacing and @visits.any(other => other.date == visit.date) {
    fail Refusal.already_visited(visit.date)
  }

  if replacing is some(date) { @remove_visit(date) }
  position = @visits.find_where(other => visit.date < other.date) else @visits.size
  @visits.insert(position, visit)
}

pub fn Season.check_counts(self, visit: Visit) {
  claim succeeds == are_possible_counts(self, visit)

  if visit.counts.is_empty() { fail Refusal.nothing_counted }
  for id, count in visit.counts {
    branch = @branches.get(id) else fail Refusal.unknown_branch
    if count > branch.buds { fail Refusal.too_many_flowers(branch) }
  }

  for _, event in @events {
    if event.contradicts(visit) { fail Refusal.counted_after_loss(event.date, visit.date) }
  }
}

pub fn Season.remove_visit(edit self, date: Date) {
  claim identical(@visits, (old @visits).filter(visit => visit.date != date))
  claim identical(self, Season { ..old self, visits: @visits })

  @visits.retain(visit => visit.date != date)
}

// Names who counted each visit that names nobody yet.
pub fn Season.credit(edit self, observer: Str) {
  claim identical(self, Season { ..old self, visits: @visits }) and @visits.size == old @visits.size
  claim every at in 0..@visits.size {
    identical(@visits[at], Visit { ..(old @visits)[at], counted_by: @visits[at].counted_by })
  }

  if observer.is_blank() { return }
  @visits = @visits.map(it => Visit { ..it, counted_by: it.counted_by else Text(observer) })
}

// Logs a new storm or pruning, or corrects one.
pub fn Season.set_event(edit self, id: Int, event: Event) {
  claim if fails { identical(self, old self) } else { @events.get(id) == event }
  claim every other: Int {
    other == id or @events.get(other) == (old @events).get(other)
  }

  claim identical(self, Season { ..old self, events: @events })

  // An event that could have happened is never refused.
  spec are_possible_losses = every branch in event.lost {
    (old @branches).has(branch)
      and every visit in old @visits { visit.date <= event.date or not visit.counts.has(branch) }
  }

  claim succeeds == (event.date.year == @year and are_possible_losses)

  if event.date.year != @year { fail Refusal.wrong_year(@year) }
  if event.lost.any(branch => not @branches.has(branch)) { fail Refusal.unknown_branch }
  for visit in @visits {
    if event.contradicts(visit) { fail Refusal.counted_after_loss(event.date, visit.date) }
  }

  @events[id] = event
}

pub fn Season.remove_event(edit self, id: Int) {
  claim every other: Int {
    @events.get(other) == if other == id { none } else { (old @events).get(other) }
  }

  claim identical(self, Season { ..old self, events: @events })

  @events.retain((other, _) => other != id)
}
