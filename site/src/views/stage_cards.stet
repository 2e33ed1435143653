// The season's two results, each with the days that it could have come on.
import time { Date }
import ../rules/bracket { Bracket }
import ../rules/protocol { Stage }
import ../rules/sheet { Sheet }
import ../words/dates

pub view StageCards(sheet: Sheet) {
  <div class="stage-cards">
    for stage in Stage.all {
      found = sheet.dates_of(stage)
      <article class="stage-card stage-{stage.name}" aria-label={stage.label}>
        <header>
          <h2>{stage.label}</h2><span class="certainty">{dates.certainty(found)}</span>
        </header>
        <p class="range">{dates.range(found)}</p>
        if sheet.likely_day(stage) is some(date) { <p class="likely">{dates.likely(date)}</p> }
        <DayStrip found={found}/>
        <p class="evidence muted">{dates.evidence(found)}</p>
      </article>
    }
  </div>
}

// More days than this wouldn't fit across a phone.
const max_days_between = 6

view DayStrip(found: Bracket) {
  <ol class="days" aria-hidden="true">
    if found.last_short() is some(date) {
      <li class="visited">"{date.day}"<small>"short"</small></li>
    }
    if days_between(found) is some(days) {
      for date in days key date { <li class="possible">"{date.day}"</li> }
    } else {
      <li class="possible many">"···"</li>
    }
    if found.first_reached() is some(date) {
      <li class="visited possible">"{date.day}"<small>"reached"</small></li>
    }
  </ol>
}

// The days between the two visits, or none if there are too many to draw.
fn days_between(found: Bracket) -> List<Date>? {
  end = try found.first_reached()
  days = (try found.earliest()).through(end).filter(date => date != end)
  if days.size <= max_days_between { days } else { none }
}
