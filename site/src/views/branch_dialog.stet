import ../rules/entries { Branch, BranchId, Buds }
import ../rules/refusal { Refusal }
import ../rules/seen { Entry }
import ../rules/sheet { Sheet }
import ../store
import ./form_dialog { FormDialog }

// Marks a new branch, or corrects the one that has this `id`.
pub view BranchDialog(sheet: Sheet, id: BranchId? = none, edited: Branch? = none, on.close) {
  var opened = sheet
  var name: Text = edited?.name else ""
  var buds: Buds? = edited?.buds
  var refusal: Refusal? = none

  fn save() {
    (typed_name, typed_buds) = (Text(@name.trim()), @buds else return)
    known_id = id
    store.change_season(
      @opened,
      id.map(it => Entry.branch(it)),
      "Branch saved",
      it => it.set_branch(known_id else it.unused_branch_id(), typed_name, typed_buds),
    )
    on.close()
  }

  fn delete() {
    deleted = id else return
    store.change_season(
      @opened,
      :branch(deleted),
      "Branch deleted",
      it => it.remove_branch(deleted),
    )
    on.close()
  }

  <FormDialog
    title="Marked branch"
    refusal={edit @refusal}
    can_save={not @name.is_blank()}
    can_delete={id is not none}
    on.save={save() catch e { @refusal = e }}
    on.delete={delete() catch e { @refusal = e }}
    on.close={on.close()}
  >
    <label>"Name" <input value={edit @name} placeholder="South, red ribbon"/></label>
    <label>"Buds" <input inputmode="numeric" required value={edit @buds}/></label>
    if sheet.season.is_late(id else sheet.season.unused_branch_id()) {
      <p class="muted">
        "This branch is late, since it's marked after the season's first visit. It joins the sample at "
        "its earliest count. Visits before that show it as “not yet marked”, and didn't skip it."
      </p>
    }
  </FormDialog>
}
