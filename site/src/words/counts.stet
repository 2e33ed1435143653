// Counts in words.
import ../rules/bloom { Tally }

// This rounds down, so that a visit just short of a threshold never appears to have met it. It's a
// range if branches were skipped.
pub fn share(total: Tally) -> Text {
  least = total.open * 100 / total.buds
  most = (total.open + total.skipped) * 100 / total.buds
  if least == most { "{least}%" } else { "{least}–{most}%" }
}

expect share(Tally { open: 799, buds: 1000 }) == "79%"
expect share(Tally { open: 30, skipped: 80, buds: 200 }) == "15–55%"
