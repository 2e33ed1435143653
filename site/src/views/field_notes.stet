import ../rules/sheet { Sheet }
import ./bloom_chart { BloomChart }
import ./branches { Branches }
import ./stage_cards { StageCards }
import ./visits { Visits }
import ./event_log { EventLog }
import ./question_list { QuestionList }

pub view FieldNotes(sheet: Sheet) {
  if not sheet.season.visits.is_empty() {
    <StageCards sheet={sheet}/>
    <BloomChart sheet={sheet}/>
    <QuestionList sheet={sheet}/>
  }
  <Branches sheet={sheet}/>
  if not sheet.season.visits.is_empty() { <Visits sheet={sheet}/> }
  <EventLog sheet={sheet}/>
}
