// One season in the preview of a merge.
import page
import time { Date }
import ../rules/bloom
import ../rules/entries { Visit }
import ../rules/merge { SeasonPlan }
import ../rules/protocol { Protocol, Stage }
import ../rules/season { Season }
import ../words/counts
import ../words/dates
import ../words/season_preview

// `on.settle` has a clash's day, and whether to take theirs.
pub view SeasonPlanCard(plan: SeasonPlan, protocol: Protocol, on.settle: (Date, Bool)) {
  live after = plan.to_save()

  <div class="stack season-plan">
    <h4>"{plan.year()} season"</h4>
    if @after is some(after) {
      <p class="coming-in">{season_preview.coming_in(plan)}</p>
      <dl>
        for stage in Stage.all {
          <div class="stage-{stage.name}">
            <dt>{stage.label}</dt>
            <dd>
              {season_preview.range_before(plan, stage, protocol)}" → "
              <strong>{dates.range(bloom.date_stage(after, stage, protocol))}</strong>
            </dd>
          </div>
        }
      </dl>
      <p class="open-questions">{season_preview.open_questions(after)}</p>
    } else if plan is :shared(_, _, _) {
      <p class="muted">"It stays as it is."</p>
    }
    for i, remark in season_preview.remarks(plan) key i { <p class="remark">{remark}</p> }
    for i, reason in season_preview.left_out(plan) key i {
      <p class="alert warning left-out">{reason}</p>
    }
    if plan is :shared(mine, _, merged) {
      for arrival in merged.visits key arrival.theirs.date {
        :clash(kept, is_taken) = arrival.fate else continue
        <Clash
          season={mine}
          mine={kept}
          theirs={arrival.theirs}
          is_taken={is_taken}
          on.choose={on.settle((kept.date, value))}
        />
      }
    }
  </div>
}

view Clash(season: Season, mine: Visit, theirs: Visit, is_taken: Bool, on.choose: Bool) {
  var group = page.uuid()

  <fieldset class="clash">
    <legend>"Your counts differ on {dates.day(mine.date)}"</legend>
    for takes in [false, true] {
      visit = if takes { theirs } else { mine }
      <div>
        <label>
          <input
            type="radio"
            name="clash-{@group}"
            checked={takes == is_taken}
            on.change={on.choose(takes)}
          />
          if takes { "Take theirs" } else { "Keep mine" }
        </label>
        <p class="muted">"{season_preview.counted(season, visit)}. {counts.remarks(visit)}"</p>
      </div>
    }
  </fieldset>
}
