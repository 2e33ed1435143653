import widgets/dialog
import ../rules/refusal { Refusal }
import ../words/refusals

// A form in a dialog. A stray tap outside doesn't close it, since that would lose what was typed.
pub view FormDialog(
  title: Str,
  edit refusal: Refusal? = none,
  save_label: Str = "Save",
  can_save: Bool = true,
  can_delete: Bool = false,
  on.save,
  on.delete,
  on.close,
  children: view(),
) {
  <dialog.AlertDialog aria-label={title} on.close={on.close()}>
    <form class="stack" on.submit={on.save()} on.input={@refusal = none}>
      <h2>{title}</h2>
      children()
      if @refusal is some(reason) {
        <p class="alert danger" role="alert">{refusals.explain(reason)}</p>
      }
      <footer>
        if can_delete {
          <button type="button" class="ghost delete" on.click={on.delete()}>"Delete"</button>
        }
        <button type="button" on.click={on.close()}>"Cancel"</button>
        <button class="primary" disabled={not can_save}>{save_label}</button>
      </footer>
    </form>
  </dialog.AlertDialog>
}
