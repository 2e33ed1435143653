import router
import ../rules/refusal { Refusal }
import ../rules/tree { Profile, Tree, TreeId }
import ../store
import ./form_dialog { FormDialog }

// Adds a tree, or edits the one that has this `id`. The fields start with the `initial` details.
pub view TreeDialog(id: TreeId? = none, initial: Profile = Profile { name: "" }, on.close) {
  var opened = initial
  var name = initial.name
  var place = initial.place
  var observer = initial.observer
  var replaces = initial.replaces
  var refusal: Refusal? = none
  live others = store.book.trees.keys().filter(other => other != id)

  // Another tab may delete the chosen tree while this form is open.
  task forget_deleted_choice {
    restart on @others

    if @replaces is some(chosen) and not @others.has(chosen) { @replaces = none }
  }

  fn save() {
    profile = Profile {
      name: @name.trim(),
      place: @place.trim(),
      observer: @observer.trim(),
      replaces: @replaces,
    }

    if copy id is some(known_id) {
      store.change(
        :profile(known_id, @opened),
        "Tree saved",
        it => it.set_profile(known_id, profile),
      )
    } else {
      added = store.change(:nothing, "Tree added", it => it.add_tree(Tree(profile)))
      router.push("/?tree={added}")
    }

    on.close()
  }

  action delete() {
    skip if running

    deleted = id else return
    _ = await store.remove_if_confirmed(
      "Delete {initial.name} and all its seasons?",
      accept: "Delete the tree",
      done: "Tree deleted",
      remove: it => it.remove_tree(deleted),
    )
  }

  <FormDialog
    title={if id is none { "New tree" } else { "Edit tree" }}
    refusal={edit @refusal}
    can_save={not @name.is_blank()}
    can_delete={id is not none}
    on.save={save() catch e { @refusal = e }}
    on.delete={delete()}
    on.close={on.close()}
  >
    <label>"Name" <input value={edit @name}/></label>
    <label>"Place" <input value={edit @place} placeholder="Optional"/></label>
    <label>"Observer" <input value={edit @observer} placeholder="Optional"/></label>
    if not @others.is_empty() {
      <label>
        "Proposed to replace"
        <select value={edit @replaces}>
          <option value="">"No other tree"</option>
          for other, listed in store.book.trees if other != id {
            <option value={other}>{listed.profile.name}</option>
          }
        </select>
      </label>
    }
  </FormDialog>
}

// The form outlasts its button, which may be in an empty screen that another tab fills.
var adding: Profile? = none

pub view AddTreeButton(replaces: TreeId? = none, children: view(), ...button) {
  <button ... on.click={@adding = Profile { name: "", replaces }}>children()</button>
}

// Draw this once, in a part of the page that's always there.
pub view AddTreeDialog() {
  if @adding is some(blank) {
    <TreeDialog key={blank.replaces else 0} initial={blank} on.close={@adding = none}/>
  }
}
