// Questions the counts that run backward.
import time { Date }
import ./entries { Answer, BranchId, Drop, Reason, Visit }
import ./season { Season }

// `reason` is the observer's answer, for as long as that still fits the record.
pub data Question { key date: Date, drops: List<Drop>, reason: Reason? }

// Compares a branch's count with the last one before it, passing over visits that skipped it.
fn drop_at(season: Season, visit: Visit, branch: BranchId) -> Drop? {
  // A count is questioned exactly when it's lower than the one before.
  claim every earlier in season.visits {
    if is_previous_count(season, earlier, visit.date, branch) and visit.counts.has(branch) {
      (result is not none) == (visit.counts[branch] < earlier.counts[branch])
    }
  }

  // A branch's first count, or one that was skipped, is never questioned.
  claim if result is not none {
    visit.counts.has(branch)
      and any earlier in season.visits { is_previous_count(season, earlier, visit.date, branch) }
  }

  now = try visit.counts.get(branch)
  previous = try season.visits.last_where(it => it.date < visit.date and it.counts.has(branch))
  was = try previous.counts.get(branch)
  if now < was { Drop { branch, since: previous.date, was, now } } else { none }
}

spec fn is_previous_count(season: Season, earlier: Visit, date: Date, branch: BranchId) -> Bool {
  earlier.date < date and earlier.counts.has(branch) and every other in season.visits {
    not (earlier.date < other.date < date and other.counts.has(branch))
  }
}

pub spec fn ran_backward(season: Season, visit: Visit) -> Bool {
  any branch, count in visit.counts {
    any earlier in season.visits {
      is_previous_count(season, earlier, visit.date, branch) and count < earlier.counts[branch]
    }
  }
}

// The visit may be one that's still being typed.
pub fn drops_at(season: Season, visit: Visit) -> List<Drop> {
  season.branches.keys().filter_map(branch => drop_at(season, visit, branch))
}

pub fn has_drops(season: Season, visit: Visit) -> Bool {
  proved require season.visits.has(visit)
  claim result == ran_backward(season, visit)

  not drops_at(season, visit).is_empty()
}

// A storm or pruning can only be blamed if one was logged between the two counts.
pub fn can_explain(season: Season, reason: Reason, date: Date, drops: [Drop]) -> Bool {
  kind = reason.needs else return true
  drops.all(drop => season.events.any((_, it) => it.kind == kind and drop.since <= it.date <= date))
}

fn question_at(season: Season, visit: Visit) -> Question? {
  drops = drops_at(season, visit)
  if drops.is_empty() { return none }
  Question { date: visit.date, reason: standing_reason(season, visit, drops), drops }
}

fn standing_reason(season: Season, visit: Visit, drops: [Drop]) -> Reason? {
  given = try visit.answer
  still_fits = given.drops == drops and can_explain(season, given.reason, visit.date, drops)
  if still_fits { given.reason } else { none }
}

pub fn raised_by(season: Season) -> List<Question> {
  season.visits.filter_map(visit => question_at(season, visit))
}

pub fn count_unanswered(season: Season) -> Int { raised_by(season).count(it => it.reason is none) }

// Answers the question as the observer saw it. With no reason, it takes the answer back.
pub fn answer(edit season: Season, question: Question, reason: Reason?) {
  visit = season.visit_on(question.date) else return
  given = reason.map(it => Answer { reason: it, drops: question.drops })
  season.record(Visit { ..visit, answer: given }, replacing: question.date)
}
