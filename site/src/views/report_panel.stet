import browser
import icons { Icon }
import widgets/toasts
import ../rules/sheet { Sheet }
import ../words/caveats
import ../words/events
import ../words/report
import ./bloom_chart { BloomChart }
import ./stage_cards { StageCards }
import ./visit_table { VisitTable }

pub view ReportPanel(sheet: Sheet) {
  action copy_report() {
    skip if running

    if await Clipboard.write(report.as_text(sheet)) {
      toasts.show("Report copied", kind: :success)
    } else {
      toasts.show("This browser wouldn't copy the report.", kind: :error)
    }
  }

  <div class="row screen-only">
    <button on.click={Window.print()}><Icon name={icons.printer}/>"Print"</button>
    <button on.click={copy_report()}><Icon name={icons.clipboard}/>"Copy as text"</button>
    <button on.click={Files.download(File([report.as_csv(sheet)], "{report.title(sheet)}.csv"))}>
      <Icon name={icons.download}/>"Download CSV"
    </button>
  </div>
  <Paper sheet={sheet}/>
}

view Paper(sheet: Sheet) {
  <article class="paper">
    <header>
      <hgroup><h2>{report.title(sheet)}</h2><p>{sheet.profile.byline()}</p></hgroup>
      <img src="/blossom.svg" alt="" width="52" height="52"/>
    </header>
    <StageCards sheet={sheet}/>
    <h3>"Uncertainty"</h3>
    <ul class="caveats" class.made-up={sheet.is_example}>
      for i, caveat in caveats.of(sheet) key i { <li>{caveat}</li> }
    </ul>
    <h3>"Visits"</h3>
    <BloomChart sheet={sheet}/>
    <VisitTable sheet={sheet}/>
    if not sheet.season.events.is_empty() {
      <h3>"Storms and pruning"</h3>
      <ul>
        for (id, logged) in sheet.season.events_by_date() key id {
          <li>"{events.title(logged)}. {events.detail(sheet.season, logged)}"</li>
        }
      </ul>
    }
    <p class="muted">{report.method(sheet)}</p>
  </article>
}
