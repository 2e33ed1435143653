// What a merge would do with one of the file's seasons, in words.
import ../rules/bloom
import ../rules/entries { BranchId, Event, Visit }
import ../rules/incoming { BudGap }
import ../rules/merge { SeasonPlan }
import ../rules/protocol { Protocol, Stage }
import ../rules/questions
import ../rules/refusal { Refusal }
import ../rules/season { Season }
import ../rules/season_merge { Contribution, EventArrival, VisitArrival }
import ./counts
import ./dates
import ./events
import ./refusals

pub fn coming_in(plan: SeasonPlan) -> Text {
  visits = plan.visits_in().with_noun("visit", "visits")
  storms = plan.events_in(:storm).with_noun("storm", "storms")
  prunings = plan.events_in(:pruning).with_noun("pruning", "prunings")
  "{visits}, {storms} and {prunings} come in."
}

pub fn range_before(plan: SeasonPlan, stage: Stage, protocol: Protocol) -> Text {
  :shared(mine, _, _) = plan else return "No season"
  dates.range(bloom.date_stage(mine, stage, protocol))
}

pub fn open_questions(season: Season) -> Text {
  "{questions.count_unanswered(season).with_noun("question", "questions")} will be open."
}

// A branch's name may have a comma in it, or end in a number.
pub fn counted(season: Season, visit: Visit) -> Text {
  season.branches.map((id, it) => "{it.name}: {counts.on_branch(season, visit, id)}").join(" · ")
}

// Buds that differ, and what my own entries gain.
pub fn remarks(plan: SeasonPlan) -> List<Text> {
  :shared(mine, bud_gaps, merged) = plan else return []
  var found = bud_gaps.map(
    it => "{it.mine.name} keeps your {it.mine.buds.with_noun("bud", "buds")}. The file has {it.their_buds}."
  )

  for arrival in merged.visits {
    if arrival.fate is :same(kept, :taken) {
      found.push("Your visit on {dates.day(kept.date)} takes their note: {arrival.theirs.note}")
    }
  }

  for id, _ in mine.events { found += gains_of_event(mine, id, merged.events) }

  found + merged.answered.map(it => "The question about {dates.day(it)} takes their answer.")
}

// Several of their storms or prunings may have joined this one of mine.
fn gains_of_event(mine: Season, id: Int, arrivals: [EventArrival]) -> List<Text> {
  var losses = List<BranchId>(), note: Text? = none
  for arrival in arrivals {
    if arrival.fate is :joined(target, brought) and target == id {
      losses += brought.losses_taken
      if brought.note == :taken { note = arrival.theirs.note }
    }
  }

  own = mine.events[id]
  var found = List<Text>()
  if not losses.is_empty() {
    found.push("Your {title(own)} takes their loss of {events.branch_names(mine, losses)}.")
  }

  if note is some(taken) { found.push("Your {title(own)} takes their note: {taken}") }
  found
}

// All that's left out and why, apart from the clashes.
pub fn left_out(plan: SeasonPlan) -> List<Text> {
  match plan {
    :copied(_) => []
    :unpaired(mine, theirs) => [
      "This season is left out, since its branches don't pair one to one. Yours: {marked(mine)}. Theirs: {marked(theirs)}.",
    ]
    :unlike_buds(_, too_wide) => [
      "This season is left out, since branches whose buds differ so much may not be the same. {too_wide.map(both_buds).join(" ")}",
    ]
    :shared(mine, _, merged) => merged.visits.filter_map(it => left_out_of_visit(mine, it))
      + merged.events.flat_map(it => left_out_of_event(merged.season, it))
  }
}

fn both_buds(gap: BudGap) -> Text {
  "{gap.mine.name} has {gap.mine.buds.with_noun("bud", "buds")} in your notebook, and {gap.their_buds} in the file."
}

fn marked(season: Season) -> Text {
  if season.branches.is_empty() { return "none" }
  season.branches.map((_, it) => copy it.name).join(" · ")
}

fn left_out_of_visit(mine: Season, arrival: VisitArrival) -> Text? {
  theirs = arrival.theirs
  day = dates.day(theirs.date)
  match arrival.fate {
    :left_out(reason) => "Their visit on {day} ({counted(mine, theirs)}) is left out. "
      + match reason {
        :counted_after_loss(lost_on, _) => {
          lost = theirs.counts.keys().filter(id => mine.is_lost(id, lost_on))
          "You lost {events.branch_names(mine, lost)} by {dates.day(lost_on)}."
        }
        else => refusals.explain(reason)
      }
    :same(_, :left_out) =>
      "Their note on {day} is left out, since that visit has yours: {theirs.note}"
    else => none
  }
}

fn left_out_of_event(merged: Season, arrival: EventArrival) -> List<Text> {
  theirs = arrival.theirs
  match arrival.fate {
    :left_out(reason) => [
      "Their {title(theirs)} is left out. {why_refused(merged, theirs, reason)}",
    ]
    :added(brought) | :joined(_, brought) => parts_left_out(merged, theirs, brought)
  }
}

fn why_refused(merged: Season, theirs: Event, reason: Refusal) -> Text {
  match reason {
    :counted_after_loss(_, day) => {
      lost = theirs.lost.filter(id => merged.visit_on(day)?.counts.has(id) == true)
      "It lost {events.branch_names(merged, lost)}, which has a count on {dates.day(day)}."
    }
    :unknown_branch => "Yours that day lost a branch that isn't marked."
    else => refusals.explain(reason)
  }
}

fn parts_left_out(merged: Season, theirs: Event, brought: Contribution) -> List<Text> {
  var found = List<Text>()
  if not brought.losses_left_out.is_empty() {
    names = events.branch_names(merged, brought.losses_left_out)
    found.push(
      "The loss of {names} is left out of their {title(theirs)}, since it's already logged."
    )
  }

  if brought.note == :left_out {
    found.push("The note on their {title(theirs)} is left out, since yours has one: {theirs.note}")
  }

  found
}

fn title(logged: Event) -> Text { "{logged.kind.name} on {dates.day(logged.date)}" }
