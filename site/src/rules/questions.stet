// Questions the counts that run backward.
import time { Date }
import ./entries { Answer, BranchId, Drop, EventKind, Reason, Visit }
import ./season { Season }

// `reason` is the observer's answer, for as long as that still fits the record.
pub data Question { key date: Date, drops: List<Drop>, reason: Reason? }

// Compares a branch's count with the last one before it, passing over visits that skipped it.
fn drop_at(season: Season, visit: Visit, branch: BranchId) -> Drop? {
  // A count is questioned exactly when it's lower than the one before.
  claim every earlier in season.visits {
    if is_previous_count(season, earlier, visit.date, branch) and visit.counts.has(branch) {
      (result is not none) == (visit.counts[branch] < earlier.counts[branch])
    }
  }

  // A branch's first count, or one that was skipped, is never questioned.
  claim if result is some(drop) { drop.branch == branch and is_drop_at(season, visit, drop) }

  now = try visit.counts.get(branch)
  previous = try season.visits.last_where(it => it.date < visit.date and it.counts.has(branch))
  was = try previous.counts.get(branch)
  if now < was { Drop { branch, since: previous.date, was, now } } else { none }
}

spec fn is_previous_count(season: Season, earlier: Visit, date: Date, branch: BranchId) -> Bool {
  earlier.date < date and earlier.counts.has(branch) and every other in season.visits {
    not (earlier.date < other.date < date and other.counts.has(branch))
  }
}

// Whether the visit has this very drop, with the right day and the right counts.
spec fn is_drop_at(season: Season, visit: Visit, drop: Drop) -> Bool {
  drop.now < drop.was
    and visit.counts.get(drop.branch) == drop.now
    and any earlier in season.visits {
      is_previous_count(season, earlier, visit.date, drop.branch)
        and earlier.date == drop.since
        and earlier.counts[drop.branch] == drop.was
    }
}

spec fn fell_at(season: Season, visit: Visit, branch: BranchId) -> Bool {
  visit.counts.get(branch) is some(count) and any earlier in season.visits {
    is_previous_count(season, earlier, visit.date, branch) and count < earlier.counts[branch]
  }
}

pub spec fn ran_backward(season: Season, visit: Visit) -> Bool {
  any branch, _ in visit.counts { fell_at(season, visit, branch) }
}

// The visit may be one that's still being typed.
pub fn drops_at(season: Season, visit: Visit) -> List<Drop> {
  // Every drop is listed, and nothing else is.
  claim every drop in result { is_drop_at(season, visit, drop) }
  claim every branch, _ in season.branches {
    if fell_at(season, visit, branch) {
      any drop in result { drop.branch == branch }
    }
  }

  season.branches.keys().filter_map(branch => drop_at(season, visit, branch))
}

pub fn has_drops(season: Season, visit: Visit) -> Bool {
  proved require season.visits.has(visit)
  claim result == ran_backward(season, visit)

  not drops_at(season, visit).is_empty()
}

spec fn was_logged(season: Season, kind: EventKind, from: Date, to: Date) -> Bool {
  any _, event in season.events {
    event.kind == kind and from <= event.date and event.date <= to
  }
}

// Whether the record bears out this reason for a drop that was found on this date.
spec fn accounts_for(season: Season, reason: Reason, date: Date, drop: Drop) -> Bool {
  match reason {
    :storm => was_logged(season, :storm, drop.since, date)
    :pruning => was_logged(season, :pruning, drop.since, date)
    :petal_fall | :checked => true
  }
}

// A storm or pruning can only be blamed if one was logged between the two counts.
pub fn can_explain(season: Season, reason: Reason, date: Date, drops: [Drop]) -> Bool {
  claim result == every drop in drops { accounts_for(season, reason, date, drop) }

  kind = reason.needs else return true
  drops.all(drop => season.events.any((_, it) => it.kind == kind and drop.since <= it.date <= date))
}

// Whether the visit's answer was given for just the drops that it has now, and accounts for each.
spec fn is_answered(season: Season, visit: Visit) -> Bool {
  visit.answer is some(given)
    and given.drops == drops_at(season, visit)
    and every drop in given.drops { accounts_for(season, given.reason, visit.date, drop) }
}

spec fn has_open_question(season: Season, visit: Visit) -> Bool {
  ran_backward(season, visit) and not is_answered(season, visit)
}

spec fn is_about(question: Question, season: Season, visit: Visit) -> Bool {
  question.date == visit.date
    and question.drops == drops_at(season, visit)
    and question.reason == if is_answered(season, visit) { visit.answer?.reason } else { none }
}

fn question_at(season: Season, visit: Visit) -> Question? {
  proved require season.visits.has(visit)
  claim (result is not none) == ran_backward(season, visit)
  claim if result is some(question) { is_about(question, season, visit) }

  drops = drops_at(season, visit)
  if drops.is_empty() { return none }
  Question { date: visit.date, reason: standing_reason(season, visit, drops), drops }
}

// The visit's answer, if it fits these drops.
pub fn standing_reason(season: Season, visit: Visit, drops: [Drop]) -> Reason? {
  given = try visit.answer
  still_fits = given.drops == drops and can_explain(season, given.reason, visit.date, drops)
  if still_fits { given.reason } else { none }
}

pub fn raised_by(season: Season) -> List<Question> {
  // Each visit whose counts ran backward is asked about, and no other is.
  claim every visit in season.visits {
    ran_backward(season, visit) == any question in result { question.date == visit.date }
  }

  claim every question in result {
    any visit in season.visits { is_about(question, season, visit) }
  }

  season.visits.filter_map(visit => question_at(season, visit))
}

pub fn count_unanswered(season: Season) -> Int {
  claim result == season.visits.count(visit => has_open_question(season, visit))

  season.visits.count(visit => question_at(season, visit) is some(asked) and asked.reason is none)
}

// That day's visit, without its answer.
pub spec fn bare_visit(season: Season, day: Date) -> Visit? {
  Visit { ..try season.visit_on(day), answer: none }
}

// Answers the question as the observer saw it. With no reason, it takes the answer back.
pub fn answer(edit season: Season, question: Question, reason: Reason?) {
  // The answer is kept with its visit, and changes no count and no other visit.
  claim identical(season.branches, old season.branches)
    and identical(season.events, old season.events)
  claim every was in old season.visits {
    kept = reason.map(it => Answer { reason: it, drops: question.drops })
    season.visits.has(if was.date == question.date { Visit { ..was, answer: kept } } else { was })
  }

  claim season.year == old season.year and every day: Date {
    identical(bare_visit(season, day), bare_visit(old season, day))
  }

  // It's never refused, so the page needs no way to say that it was.
  claim succeeds

  visit = season.visit_on(question.date) else return
  given = reason.map(it => Answer { reason: it, drops: question.drops })
  season.record(Visit { ..visit, answer: given }, replacing: question.date)
}
