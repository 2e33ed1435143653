// What a newcomer sees: a note above the example, and then the start of their own notebook.
import router
import ../store
import ../words/removals
import ./branch_sketch { BranchSketch }
import ./tree_dialog { AddTreeButton }

pub view ExampleNote() {
  action start_afresh() {
    skip if running

    var cleared = copy store.book
    cleared.clear_example()
    if await store.remove_if_confirmed(
      "Start your own notebook?",
      detail: "{removals.warning(store.book, cleared)} Any tree that you've added stays.",
      accept: "Clear the example",
      done: "Example cleared",
      remove: it => it.clear_example(),
    ) {
      router.replace("/")
    }
  }

  <aside class="row example screen-only">
    <span>"This tree is made up, so try anything."</span>
    <button class="link" on.click={start_afresh()}>"Start my own notebook"</button>
  </aside>
}

pub view Welcome() {
  <title>"Blossom Observer"</title>
  <div class="welcome">
    <BranchSketch open={3} buds={4}/>
    <h1>"Which cherry tree do you watch?"</h1>
    <p class="muted">
      "You needn't visit every day. Count the flowers on a few marked branches whenever you can, "
      "and get an honest range of dates for first bloom and full bloom."
    </p>
    <AddTreeButton class="primary">"Add your first tree"</AddTreeButton>
  </div>
}
