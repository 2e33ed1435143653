// Tells a person why an entry or a file wasn't taken, and what to do about it.
import ../rules/intake { Flaw }
import ../rules/refusal { Refusal }
import ./dates

pub fn explain(refusal: Refusal) -> Text {
  match refusal {
    :wrong_year(year) => "This is the {year} season, so the date has to be in {year}."
    :in_future => "That day hasn't come yet."
    :already_visited(date) => "There's already a visit on {dates.day(date)}. Edit that one instead."
    :nothing_counted => "Count at least one branch. Enter 0 if nothing is open yet."
    :unknown_branch => "One of those branches is no longer marked."
    :too_many_flowers(branch) =>
      "{branch.name} has only {branch.buds.with_noun("bud", "buds")} recorded."
    :too_few_buds(counted, date) =>
      "{counted} flowers were counted on {dates.day(date)}, so it can't have fewer buds than that."
    :counted_after_loss(lost_on, counted_on) =>
      "A branch lost on {dates.day(lost_on)} can't have a count on {dates.day(counted_on)}."
    :branch_in_use =>
      "This branch is in a visit or an event. If the tree has lost it, log the storm or pruning."
    :already_started(year) => "This tree already has a {year} season."
    :too_far_ahead => "A season can't be started more than a year ahead."
    :gone => "That has been deleted in another tab."
    :changed => "That was changed after you opened it, perhaps in another tab. Open it again."
  }
}

pub fn explain_file(flaw: Flaw) -> Text {
  match flaw {
    :unsound => "That file isn't a notebook, or it breaks one of the rules."
    :too_late(name, date) => "{name} has an entry on {dates.day(date)}, {date.year}, which hasn't come yet. Ask whoever sent the file to correct it."
  }
}
