import browser
import icons { Icon }
import ../unreadable

pub view UnreadableWarnings() {
  action discard(text: Text) {
    skip if running

    await unreadable.discard_if_confirmed(text)
  }

  count = unreadable.texts.size

  for i, text in unreadable.texts key text {
    <div class="alert danger stack screen-only" role="alert">
      <p>
        if count == 1 { "A saved notebook" } else { "Saved notebook {i + 1} of {count}" }
        " couldn't be read. Someone may be able to repair it. If you have a backup, open it from “Back up or share”."
      </p>
      <div class="row">
        <button on.click={Files.download(File([text], "unreadable-notebook-{i + 1}.json"))}>
          <Icon name={icons.download}/>"Download the unreadable notebook"
        </button>
        <button class="ghost" on.click={discard(text)}>"Discard it"</button>
      </div>
    </div>
  }
}
