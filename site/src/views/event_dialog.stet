import time { Date }
import ../rules/entries { BranchId, Event, EventKind }
import ../rules/refusal { Refusal }
import ../rules/seen { Entry }
import ../rules/sheet { Sheet }
import ../store
import ../today { local_today }
import ./form_dialog { FormDialog }
import ./made_up_note { PrintedMadeUpNote }

// Logs a new storm or pruning, or corrects the one that has this `id`.
pub view EventDialog(sheet: Sheet, id: Int? = none, edited: Event? = none, on.close) {
  var opened = sheet
  var kind = edited?.kind else EventKind.storm
  var date: Date? = edited?.date else today.suggest_in(sheet.season.year)
  var lost: List<BranchId> = edited?.lost else []
  var note: Text = edited?.note else ""
  var refusal: Refusal? = none

  fn save() {
    day = @date else return
    if day > local_today() { fail Refusal.in_future }
    logged = Event { date: day, kind: @kind, lost: @lost, note: @note.trim() }
    known_id = id
    store.change_season(
      @opened,
      id.map(it => Entry.event(it)),
      "{@kind.label} saved",
      it => it.set_event(known_id else it.unused_event_id(), logged),
    )
    on.close()
  }

  fn delete() {
    deleted = id else return
    store.change_season(@opened, :event(deleted), "Entry deleted", it => it.remove_event(deleted))
    on.close()
  }

  <FormDialog
    title="Storm or pruning"
    refusal={edit @refusal}
    can_delete={id is not none}
    on.save={save() catch e { @refusal = e }}
    on.delete={delete() catch e { @refusal = e }}
    on.close={on.close()}
  >
    <PrintedMadeUpNote sheet={sheet}/>
    <label>
      "What happened"
      <select value={edit @kind}>
        for choice in EventKind.all { <option value={choice.name}>{choice.label}</option> }
      </select>
    </label>
    <label>"Date" <input type="date" required value={edit @date}/></label>
    <fieldset>
      <legend>"Marked branches that were broken or cut off"</legend>
      for branch_id, branch in sheet.season.branches {
        <label>
          <input
            type="checkbox"
            checked={@lost.has(branch_id)}
            on.change={
              if checked { @lost.push(branch_id) } else { @lost.retain(it => it != branch_id) }
            }
          />
          {branch.name}
        </label>
      }
    </fieldset>
    <label>"Note" <input value={edit @note} placeholder="Optional"/></label>
  </FormDialog>
}
