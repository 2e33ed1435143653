// Storms, pruning and falling counts in words.
import ../rules/entries { BranchId, Event }
import ../rules/questions { Question }
import ../rules/season { Season }
import ./dates

pub fn title(logged: Event) -> Text { "{logged.kind.label} on {dates.day(logged.date)}" }

pub fn detail(season: Season, logged: Event) -> Text {
  if logged.lost.is_empty() { return logged.note }
  "Lost: {branch_names(season, logged.lost)}. {logged.note}".trim()
}

pub fn branch_names(season: Season, ids: [BranchId]) -> Text {
  ids.map(id => branch_name(season, id)).join(", ")
}

pub fn drops(season: Season, question: Question) -> Text {
  question.drops
    .map(
      it => "{branch_name(season, it.branch)} fell to {it.now} from {it.was} on {dates.day(it.since)}."
    )
    .join(" ")
}

fn branch_name(season: Season, id: BranchId) -> Text {
  season.branches.get(id)?.name else "An unmarked branch"
}
