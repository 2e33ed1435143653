import ../rules/sheet { Sheet }
import ./bloom_chart { BloomChart }
import ./branches { Branches }
import ./stage_cards { StageCards }
import ./visits { Visits }

pub view FieldNotes(sheet: Sheet) {
  if not sheet.season.visits.is_empty() {
    <StageCards sheet={sheet}/>
    <BloomChart sheet={sheet}/>
  }
  <Branches sheet={sheet}/>
  if not sheet.season.visits.is_empty() { <Visits sheet={sheet}/> }
}
