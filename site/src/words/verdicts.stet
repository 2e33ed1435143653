// A comparison of two trees in words.
import ../rules/gap { Gap }
import ../rules/notebook { Proposal }
import ../rules/protocol { Protocol, Stage }
import ../rules/succession { Comparison }

pub fn days(count: Int) -> Text { count.with_noun("day", "days") }

// When the young tree came to a stage, relative to the original.
pub fn difference(apart: Gap) -> Text {
  match (apart.least, apart.most) {
    (some(least), some(most)) if least == most => offset(least)
    (some(least), some(most)) if least > 0 => "{least} to {offset(most)}"
    (some(least), some(most)) if most < 0 => "{-most} to {offset(least)}"
    (some(least), some(most)) => "{offset(least)} to {offset(most)}"
    (some(least), none) if least > 0 => "at least {offset(least)}"
    (none, some(most)) if most < 0 => "at least {offset(most)}"
    else => "can't be told"
  }
}

fn offset(late: Int) -> Text {
  if late == 0 {
    "same day"
  } else if late > 0 {
    "{days(late)} later"
  } else {
    "{days(-late)} earlier"
  }
}

expect difference(Gap { least: 0, most: 0 }) == "same day"
expect difference(Gap { least: 2, most: 5 }) == "2 to 5 days later"
expect difference(Gap { least: none, most: -4 }) == "at least 4 days earlier"
expect difference(Gap { least: -1, most: 2 }) == "1 day earlier to 2 days later"
expect difference(Gap { least: each(-1, 0), most: none }) == "can't be told"
expect difference(Gap { least: none, most: each(0, 1) }) == "can't be told"

pub fn reasons(found: Comparison, protocol: Protocol) -> Text {
  if found.shared.is_empty() { return "The two trees have no season in common yet." }
  shared = found.shared.size.with_noun("shared season", "shared seasons")
  "Of {shared}, {found.count(:inside)} counted inside the tolerance of {days(protocol.tolerance_days)}, and {found.count(:outside)} outside. "
    + "The team asks for at least {protocol.seasons_needed} inside, and more inside than outside."
}

// Each stage that counts against the proposal though one tree was never seen to reach it.
pub fn unseen_stages(proposal: Proposal) -> List<Text> {
  var found = List<Text>()
  for season in proposal.comparison.shared {
    for stage in Stage.all {
      compared = season.at(stage)
      if compared.fit != :outside { continue }
      name = if compared.young is :not_seen(_) {
        proposal.young_name
      } else if compared.original is :not_seen(_) {
        proposal.original_name
      } else {
        continue
      }

      found.push(
        "{name} wasn't seen at {stage.label.lower_ascii()} in {season.year}. If its peak passed between visits, only a count that falls can show it."
      )
    }
  }

  found
}

// Each stage that counts for neither side because it's doubtful, wherever its bar lies.
pub fn doubtful_stages(proposal: Proposal) -> List<Text> {
  var found = List<Text>()
  for season in proposal.comparison.shared {
    for stage in Stage.all {
      compared = season.at(stage)
      for (name, range) in [
        (proposal.original_name, compared.original),
        (proposal.young_name, compared.young),
      ] {
        if not range.is_doubtful() { continue }
        found.push(
          "{stage.label} in {season.year} is doubtful for {name}, since its marked branches changed. That stage counts for neither side."
        )
      }
    }
  }

  found
}
