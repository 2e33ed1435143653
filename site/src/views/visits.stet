import icons { Icon }
import ../rules/entries { Visit }
import ../rules/sheet { Sheet }
import ./visit_dialog { VisitDialog }
import ./visit_table { VisitTable }

pub view Visits(sheet: Sheet) {
  var editing: Visit? = none

  <section>
    <header><h2>"Visits"</h2></header>
    <VisitTable sheet={sheet} is_editable={true} on.choose={@editing = value}/>
    if @editing is some(visit) {
      <VisitDialog key={visit.date} sheet={sheet} edited={visit} on.close={@editing = none}/>
    }
  </section>
}

pub view LogVisitButton(sheet: Sheet) {
  var is_open = false

  <button class="primary" disabled={sheet.season.branches.is_empty()} on.click={@is_open = true}>
    <Icon name={icons.plus}/>"Log a visit"
  </button>
  if @is_open { <VisitDialog sheet={sheet} on.close={@is_open = false}/> }
}
