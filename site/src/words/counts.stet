// Counts in words.
import ../rules/bloom { Finding, Tally }
import ../rules/entries { Branch, BranchId, Visit }
import ../rules/protocol { Protocol }
import ../rules/season { BranchState, Season }

pub fn on_branch(season: Season, visit: Visit, id: BranchId) -> Text {
  state_text(season.state_at(visit, id))
}

fn state_text(state: BranchState) -> Text {
  match state {
    :counted(count) => "{count}"
    :skipped => "skipped"
    :lost => "lost"
    :not_yet_marked => "not yet marked"
  }
}

// A branch has no state if its season has no visits.
pub fn on_card(branch: Branch, state: BranchState?) -> Text {
  buds = branch.buds.with_noun("bud", "buds")
  match state {
    some(:counted(open)) => "{open} of {branch.buds} open"
    some(:skipped) | none => "{buds}, not counted"
    some(absent) => "{buds}, {state_text(absent)}"
  }
}

pub fn credit(visit: Visit) -> Text? { visit.counted_by.map(name => "Counted by {name}") }

// Who counted the visit, and its note.
pub fn remarks(visit: Visit) -> Text { (credit(visit).map(it => "{it}. ") else "") + visit.note }

pub fn finding(total: Tally, protocol: Protocol, may_be_past_peak: Bool) -> Text {
  describe(total.finding(:first, protocol), total.finding(:full, protocol), may_be_past_peak)
}

table describe(first: Finding, full: Finding, may_be_past_peak: Bool) -> Str {
  _        | :reached | _     => "Full bloom"
  :reached | :unclear | _     => "In bloom, maybe full"
  :reached | :short   | false => "In bloom, short of full"
  :reached | :short   | true  => "In bloom, maybe past peak"
  :unclear | _        | _     => "Can't tell"
  :short   | _        | false => "Short of first bloom"
  :short   | _        | true  => "Maybe past peak"
}

expect finding(Tally { open: 2, skipped: 40, buds: 100 }, Protocol {}, each(false, true))
  == "Can't tell"

// This rounds down, so that a visit just short of a threshold never appears to have met it. It's a
// range if branches were skipped.
pub fn share(total: Tally) -> Text {
  least = total.open * 100 / total.buds
  most = (total.open + total.skipped) * 100 / total.buds
  if least == most { "{least}%" } else { "{least}–{most}%" }
}

expect share(Tally { open: 799, buds: 1000 }) == "79%"
expect share(Tally { open: 30, skipped: 80, buds: 200 }) == "15–55%"
