// The marked branches, as they stood at any one visit.
import icons { Icon }
import ../rules/entries { Branch, BranchId, Visit }
import ../rules/sheet { Sheet }
import ../words/counts
import ../words/dates
import ./branch_sketch { BranchSketch }
import ./branch_dialog { BranchDialog }

pub view Branches(sheet: Sheet) {
  var is_adding = false

  // Until the slider is moved, this follows the latest visit.
  var chosen: Int? = none
  live last = sheet.season.visits.size - 1
  live position = min(@chosen else @last, @last)
  live shown = sheet.season.visits.get(@position)

  task follow_new_visits {
    restart on @last

    @chosen = none
  }

  <section>
    <header>
      <h2>"Marked branches"</h2>
      if @shown is some(visit) and @last > 0 {
        <div class="replay end">
          <input
            type="range"
            aria-label="Visit shown"
            aria-valuetext={dates.day(visit.date)}
            min="0"
            max={@last}
            value={@position}
            on.input={@chosen = value}
          />
          <span>"on {dates.day(visit.date)}"</span>
        </div>
      }
      <button on.click={@is_adding = true}><Icon name={icons.plus}/>"Mark a branch"</button>
    </header>
    if @is_adding {
      <BranchDialog sheet={sheet} on.close={@is_adding = false}/>
    }
    <ul class="branches">
      for id, branch in sheet.season.branches {
        <BranchCard sheet={sheet} id={id} branch={branch} visit={@shown}/>
      }
    </ul>
  </section>
}

view BranchCard(sheet: Sheet, id: BranchId, branch: Branch, visit: Visit?) {
  var is_editing = false

  state = visit.map(it => sheet.season.state_at(it, id))

  <li class="branch" class.uncounted={state is some(:skipped | :lost | :not_yet_marked)}>
    <div class="sketch"><BranchSketch open={state?.count() else 0} buds={branch.buds}/></div>
    <div>
      <strong>{branch.name}</strong>
      <small class="muted">{counts.on_card(branch, state)}</small>
    </div>
    <button class="ghost icon small" aria-label="Edit {branch.name}" on.click={@is_editing = true}>
      <Icon name={icons.pencil}/>
    </button>
    if @is_editing {
      <BranchDialog key={id} sheet={sheet} id={id} edited={branch} on.close={@is_editing = false}/>
    }
  </li>
}
