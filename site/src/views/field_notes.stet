import ../rules/sheet { Sheet }
import ./bloom_chart { BloomChart }
import ./branches { Branches }
import ./made_up_note { PrintedMadeUpNote }
import ./stage_cards { StageCards }
import ./visits { Visits }
import ./event_log { EventLog }
import ./question_list { QuestionList }

pub view FieldNotes(sheet: Sheet) {
  <PrintedMadeUpNote sheet={sheet}/>
  if sheet.season.visits.is_empty() {
    <div class="empty">
      <h2>
        if sheet.season.branches.is_empty() { "Mark a branch to begin" } else { "No visits yet" }
      </h2>
      <p>
        "Try to log one visit before any flower opens. Without it, first bloom has no earliest date."
      </p>
    </div>
  } else {
    <StageCards sheet={sheet}/>
    <QuestionList sheet={sheet}/>
    <BloomChart sheet={sheet}/>
  }
  <Branches sheet={sheet}/>
  if not sheet.season.visits.is_empty() { <Visits sheet={sheet}/> }
  <EventLog sheet={sheet}/>
}
