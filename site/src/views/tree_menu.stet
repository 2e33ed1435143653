import icons { Icon }
import widgets/menus
import ../rules/tree { Tree, TreeId }
import ../store
import ./tree_dialog { TreeDialog }

// `year` is that of the season that's open.
pub view TreeMenu(id: TreeId, watched: Tree, year: Int?) {
  var is_editing = false

  action delete_season(tree_id: TreeId, deleted: Int) {
    skip if running

    _ = await store.remove_if_confirmed(
      "Delete the {deleted} season and its visits?",
      accept: "Delete the season",
      done: "Season deleted",
      remove: it => it.remove_season(tree_id, deleted),
    )
  }

  <menus.Menu aria-label="Tree and seasons" class="icon">
    view label() { <Icon name={icons.ellipsis}/> }
    <menus.MenuItem on.click={@is_editing = true}>"Edit this tree"</menus.MenuItem>
    if year is some(open) {
      <menus.MenuItem on.click={delete_season(id, open)}>"Delete the {open} season"</menus.MenuItem>
    }
  </menus.Menu>
  if @is_editing {
    <TreeDialog key={id} id={id} initial={watched.profile} on.close={@is_editing = false}/>
  }
}
