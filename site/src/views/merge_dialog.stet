// The preview of a merge. It stays as it opened, and is refused if another tab changes what it
// shows.
import ../rules/merge { TreePlan }
import ../rules/notebook { Notebook }
import ../rules/pairing { Destination, Pairing }
import ../rules/refusal { Refusal }
import ../rules/tree { TreeId }
import ../store
import ../words/tree_preview
import ./form_dialog { FormDialog }
import ./season_plan { SeasonPlanCard }

pub view MergeDialog(file: Notebook, on.merge, on.close) {
  var chosen = Pairing(store.book, file)
  var refusal: Refusal? = none
  var my_labels = tree_preview.labels(store.book)
  var their_labels = tree_preview.labels(file)
  live plans = merge.preview(@chosen)
  live is_change = @plans.any(it => it.is_change())
  live paired = Set.of(@plans.filter_map(it => if it.destination is :mine(id) { id } else { none }))

  fn save() {
    shown = copy @chosen
    store.change(:merge(shown), "Notebook merged", it => merge.save(edit it, shown))
    on.merge()
  }

  <FormDialog
    title="Preview of the merge"
    refusal={edit @refusal}
    save_label="Merge"
    can_save={@is_change}
    on.save={save() catch e { @refusal = e }}
    on.close={on.close()}
  >
    <p role="status" class.alert={not @is_change} class.muted={@is_change}>
      if @is_change { "Nothing is saved until you choose Merge." } else { "Nothing new" }
    </p>
    for plan in @plans {
      label = @their_labels.get(plan.id) else @chosen.file.trees[plan.id].profile.name
      <section class="stack their-tree">
        <h3>{label}</h3>
        if pairing.is_real(@chosen.file, plan.id) {
          <DestinationField
            label={label}
            destination={plan.destination}
            targets={@my_labels}
            paired={@paired}
            on.choose={@chosen.send(plan.id, value)}
          />
        }
        if tree_preview.remark(@chosen, plan.id) is some(remark) { <p class="fate">{remark}</p> }
        for season in plan.seasons key season.year() {
          <SeasonPlanCard
            plan={season}
            protocol={@chosen.mine.protocol}
            on.settle={@chosen.settle_clash(plan.id, value.0, value.1)}
          />
        }
      </section>
    }
  </FormDialog>
}

// `paired` has the trees of mine that some tree of the file's goes to.
view DestinationField(
  label: Str,
  destination: Destination,
  targets: Map<TreeId, Text>,
  paired: Set<TreeId>,
  on.choose: Destination,
) {
  live options = targets.map((id, name) => (Destination.mine(id), "Merge into my {name}"))
    + [(:new, "Add as a new tree"), (:left_out, "Leave out")]

  <select
    aria-label="Where {label} goes"
    value={@options.find_where(it => it.0 == destination) else panic("it's one of them")}
    on.change={on.choose(@options[value].0)}
  >
    for i, (option, text) in @options key i {
      <option value={i} disabled={option != destination and option is :mine(id) and paired.has(id)}>
        {text}
      </option>
    }
  </select>
}
