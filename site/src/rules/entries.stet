// What an observer writes down. season.stet has the rules for how these entries fit together.
import time { Date }

// A million is far more than anyone can count on a branch, and keeps every total within an Int.
pub const max_buds = 1_000_000

pub type Buds = Int where 1 <= it <= max_buds, "Enter from 1 to 1,000,000 buds."
pub type Flowers = Int where 0 <= it <= max_buds, "Enter a count from 0 up to the branch's buds."

pub type BranchId = Int

// A branch `is_late` if its season already had visits when it was marked.
pub data Branch { name: Text, buds: Buds, is_late: Bool = false }

// `counts` has the open flowers on each branch that was counted. One that was skipped is left out.
// `counted_by` names the teammate whose visit this was, if a merge brought it in.
pub data Visit {
  key date: Date,
  counts: Map<BranchId, Flowers>,
  note: Text = "",
  answer: Answer? = none,
  counted_by: Text? = none,
}

// A count that ran backward. It `was` higher when the branch was last counted, on the day `since`.
pub data Drop { key branch: BranchId, since: Date, was: Flowers, now: Flowers }

pub table Reason | label: Str               | needs: EventKind? {
  storm          | "Storm damage"           | :storm
  pruning        | "Pruning"                | :pruning
  petal_fall     | "Natural petal fall"     | none
  checked        | "Checked, cause unknown" | none
}

// The observer's explanation of a visit's drops. It keeps the drops that it was given for, so that
// it lapses if a count is changed later.
pub data Answer { reason: Reason, drops: List<Drop> }

pub table EventKind | label: Str {
  storm             | "Storm"
  pruning           | "Pruning"
}

// `lost` has the marked branches that were broken off or cut away.
pub data Event { date: Date, kind: EventKind, lost: List<BranchId> = [], note: Text = "" }

pub fn Event.is_like(self, other: Event) -> Bool { @kind == other.kind and @date == other.date }

// Whether the visit counts a branch that this event had already taken. A count on the same day
// may have come first, so it's allowed.
pub fn Event.contradicts(self, visit: Visit) -> Bool {
  @date < visit.date and @lost.any(id => visit.counts.has(id))
}
