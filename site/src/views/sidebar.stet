import icons { Icon }
import ../rules/tree { TreeId }
import ../store
import ./tree_dialog { AddTreeButton }
import ./protocol_dialog { ProtocolDialog }
import ./backup_dialog { BackupDialog }

pub view Sidebar(open_id: TreeId?) {
  var is_setting_rules = false
  var is_backing_up = false

  <header class="screen-only">
    <a class="brand" href="/">
      <img src="/blossom.svg" alt="" width="28" height="28"/>"Blossom Observer"
    </a>
    <nav aria-label="Trees">
      for id, listed in store.book.trees {
        <a href="/?tree={id}" aria-current={if id == open_id { "page" }}>
          <Icon
            name={if listed.profile.replaces is none { icons.tree_deciduous } else { icons.sprout }}
          />
          {listed.profile.name}
        </a>
      }
    </nav>
    <div class="row tools">
      <AddTreeButton class="ghost tool" aria-label="Add a tree">
        <Icon name={icons.plus}/><span class="wide-only">"Add a tree"</span>
      </AddTreeButton>
      <button class="ghost tool" aria-label="Team's rules" on.click={@is_setting_rules = true}>
        <Icon name={icons.sliders_horizontal}/><span class="wide-only">"Team's rules"</span>
      </button>
      <button class="ghost tool" aria-label="Back up or share" on.click={@is_backing_up = true}>
        <Icon name={icons.archive}/><span class="wide-only">"Back up or share"</span>
      </button>
      <button
        class="ghost icon"
        aria-label="Undo the last change"
        data-tip="Undo"
        disabled={not store.can_undo}
        on.click={store.undo_change()}
      >
        <Icon name={icons.undo_2}/>
      </button>
      <button
        class="ghost icon"
        aria-label="Redo"
        data-tip="Redo"
        disabled={not store.can_redo}
        on.click={store.redo_change()}
      >
        <Icon name={icons.redo_2}/>
      </button>
    </div>
  </header>
  if @is_backing_up { <BackupDialog on.close={@is_backing_up = false}/> }
  if @is_setting_rules { <ProtocolDialog on.close={@is_setting_rules = false}/> }
}
