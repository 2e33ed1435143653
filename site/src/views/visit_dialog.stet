import time { Date }
import ../rules/entries { Branch, BranchId, Flowers, Visit }
import ../rules/questions
import ../rules/refusal { Refusal }
import ../rules/season { Season }
import ../rules/seen { Entry }
import ../rules/sheet { Sheet }
import ../store
import ../today { local_today }
import ../words/dates
import ./form_dialog { FormDialog }
import ./made_up_note { PrintedMadeUpNote }

data CountField { key id: BranchId, branch: Branch, count: Flowers? }

// Logs a new visit, or corrects the `edited` one.
pub view VisitDialog(sheet: Sheet, edited: Visit? = none, on.close) {
  var opened = sheet
  var date: Date? = if edited is some(visit) {
    visit.date
  } else {
    today.suggest_in(sheet.season.year)
  }

  var fields = sheet.season.branches.map((id, branch) => CountField {
    id,
    branch,
    count: edited?.counts.get(id),
  })

  var note: Text = edited?.note else ""
  var refusal: Refusal? = none

  live counts = Map.of(@fields.filter_map(it => (it.id, try it.count)), entry => entry)
  live draft = @date.map(day => Visit {
    date: day,
    counts: @counts,
    note: @note.trim(),
    answer: edited?.answer,
    counted_by: edited?.counted_by,
  })

  live others = without(sheet.season, edited)

  fn save() {
    visit = @draft else return
    if visit.date > local_today() { fail Refusal.in_future }
    replacing = edited?.date
    store.change_season(
      @opened,
      replacing.map(it => Entry.visit(it)),
      "Visit saved",
      it => it.record(visit, replacing: replacing),
    )
    on.close()
  }

  fn delete() {
    visit = edited else return
    store.change_season(
      @opened,
      :visit(visit.date),
      "Visit deleted",
      it => it.remove_visit(visit.date),
    )
    on.close()
  }

  <FormDialog
    title={if edited is none { "New visit" } else { "Edit visit" }}
    refusal={edit @refusal}
    can_delete={edited is not none}
    on.save={save() catch e { @refusal = e }}
    on.delete={delete() catch e { @refusal = e }}
    on.close={on.close()}
  >
    <PrintedMadeUpNote sheet={sheet}/>
    <label>"Date" <input type="date" required value={edit @date}/></label>
    <p class="muted">
      "Count the open flowers on each branch. Leave one blank if you didn't count it."
    </p>
    <div class="counts">
      for i, field in @fields {
        warning = warning_about(field, @others, @draft)
        <label>
          {field.branch.name}
          <input
            aria-label={field.branch.name}
            inputmode="numeric"
            autocomplete="off"
            value={edit @fields[i].count}
          />
          <small aria-live="polite" class.warning={warning is not none}>
            {warning else "of {field.branch.buds.with_noun("bud", "buds")}"}
          </small>
        </label>
      }
    </div>
    <label>"Note" <input value={edit @note} placeholder="Optional"/></label>
  </FormDialog>
}

// A visit that's being moved to a later day mustn't be compared with itself.
fn without(take others: Season, edited: Visit?) -> Season {
  if edited is some(visit) { others.remove_visit(visit.date) }
  others
}

// The best time to question a count is while the observer is still under the tree.
fn warning_about(field: CountField, others: Season, draft: Visit?) -> Text? {
  if (field.count else 0) > field.branch.buds { return "More than its {field.branch.buds} buds" }
  visit = try draft
  if others.is_lost(field.id, visit.date) { return "Logged as lost" }
  drop = try questions.drops_at(others, visit).first_where(it => it.branch == field.id)
  "Down from {drop.was} on {dates.day(drop.since)}. Count again?"
}
