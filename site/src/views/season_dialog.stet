import icons { Icon }
import router
import time
import ../rules/entries { Buds }
import ../rules/refusal { Refusal }
import ../rules/season { Season }
import ../rules/tree { Tree, TreeId }
import ../store
import ../today { local_today }
import ./form_dialog { FormDialog }

data BranchField { name: Text = "", buds: Buds? = none }

// The branches keep their names from the latest season, but their buds have to be counted afresh.
fn starting_fields(watched: Tree) -> List<BranchField> {
  latest = watched.seasons.last() else return [BranchField {}]
  latest.standing_branches().map(branch => BranchField { name: branch.name })
}

pub view SeasonDialog(id: TreeId, watched: Tree, on.close) {
  var opened_name = watched.profile.name
  var year: time.Year? = local_today().year
  var fields = starting_fields(watched)
  var refusal: Refusal? = none

  fn save() {
    var started = Season(@year else return)
    if started.year > local_today().year + 1 { fail Refusal.too_far_ahead }
    for field in @fields {
      branch_id = started.unused_branch_id()
      name = if field.name.is_blank() { "Branch {branch_id}" } else { field.name.trim() }
      started.set_branch(branch_id, name, field.buds else return)
    }

    tree_id = id
    store.change(:tree(id, @opened_name), "Season started", it => it.start_season(tree_id, started))
    router.push("/?tree={id}&year={started.year}")
    on.close()
  }

  <FormDialog
    title="New season"
    refusal={edit @refusal}
    on.save={save() catch e { @refusal = e }}
    on.close={on.close()}
  >
    <label>"Year" <input inputmode="numeric" required value={edit @year}/></label>
    <p class="muted">
      "Mark a few branches on different sides of the tree, and count the flower buds on each."
    </p>
    for i in 0..@fields.size {
      <div class="branch-fields">
        <label>
          "Branch {i + 1}" <input value={edit @fields[i].name} placeholder="Its side or its tag"/>
        </label>
        <label>
          "Buds"
          <input
            aria-label="Buds on branch {i + 1}"
            inputmode="numeric"
            required
            value={edit @fields[i].buds}
          />
        </label>
        <button
          type="button"
          class="ghost icon"
          aria-label="Remove branch {i + 1}"
          on.click={_ = @fields.remove(i)}
        >
          <Icon name={icons.x}/>
        </button>
      </div>
    }
    <div>
      <button type="button" on.click={@fields.push(BranchField {})}>
        <Icon name={icons.plus}/>"Another branch"
      </button>
    </div>
  </FormDialog>
}
