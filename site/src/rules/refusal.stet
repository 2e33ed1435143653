// Why a change wasn't made, wherever on the page it was asked for.
import time { Date }
import ./entries { Branch }

// Something is `gone` if another tab has deleted it meanwhile, and `changed` if it's no longer as
// the person saw it.
pub type Refusal =
  | wrong_year(year: Int)
  | in_future
  | already_visited(date: Date)
  | nothing_counted
  | unknown_branch
  | too_many_flowers(branch: Branch)
  | too_few_buds(counted: Int, date: Date)
  | counted_after_loss(lost_on: Date, counted_on: Date)
  | branch_in_use
  | already_started(year: Int)
  | too_far_ahead
  | gone
  | changed
