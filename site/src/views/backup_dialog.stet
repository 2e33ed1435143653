// With no server, a file is both the backup and the way to pass trees between volunteers.
import browser
import icons { Icon }
import json
import router
import uploads
import widgets/dialog
import ../rules/intake { Flaw }
import ../rules/notebook { Notebook }
import ../store
import ../today { local_today }
import ../words/refusals
import ../words/removals
import ./merge_dialog { MergeDialog }

type Opened = nothing | refused(Flaw) | notebook(Notebook)

pub view BackupDialog(on.close) {
  var opened = Opened.nothing
  var is_merging = false

  action open_file(file: File) {
    restart if running

    text = await Files.read_text(file)
    @opened = match json.try_decode<Notebook>(text else "") {
      some(found) if intake.flaw_in(found, local_today()) is some(flaw) => :refused(flaw)
      some(found) => :notebook(found)
      none => :refused(:unsound)
    }
  }

  fn download() {
    Files.download(File([json.encode(store.book)], "blossom-notebook-{local_today()}.json"))
  }

  fn add_trees(found: Notebook) {
    store.change(:nothing, "Trees added", it => it.add_trees_of(found))
    on.close()
  }

  action restore(found: Notebook) {
    skip if running

    if await store.remove_if_confirmed(
      "Replace your notebook with that one?",
      detail: removals.warning(store.book, found),
      accept: "Replace it",
      done: "Notebook replaced",
      remove: it => it = found,
    ) {
      router.replace("/")
      await on.close()
    }
  }

  if @is_merging and @opened is :notebook(found) {
    <MergeDialog file={found} on.merge={on.close()} on.close={@is_merging = false}/>
    return
  }

  <dialog.Dialog aria-label="Back up or share" on.close={on.close()}>
    <div class="stack">
      <h2>"Back up or share"</h2>
      <p class="muted">
        "The notebook is kept only in this browser. Download it to keep it safe, or to send it to your team."
      </p>
      <div class="row">
        <button on.click={download()}><Icon name={icons.download}/>"Download the notebook"</button>
        <uploads.FileButton
          accept=".json"
          multiple={false}
          on.files={for file in value { open_file(file) }}
        >
          <Icon name={icons.upload}/>"Open a notebook"
        </uploads.FileButton>
      </div>
      match @opened {
        :nothing => {}
        :refused(flaw) => <p class="alert danger" role="alert">{refusals.explain_file(flaw)}</p>
        :notebook(found) => {
          <p role="status">"That notebook has {found.trees.size.with_noun("tree", "trees")}."</p>
          <div class="row">
            <button class="primary" on.click={@is_merging = true}>"Merge into mine"</button>
            <button on.click={add_trees(found)}>"Add its trees to mine"</button>
            <button on.click={restore(found)}>"Replace my notebook"</button>
          </div>
        }
      }
      <div class="row"><button class="ghost end" on.click={on.close()}>"Close"</button></div>
    </div>
  </dialog.Dialog>
}
