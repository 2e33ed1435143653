// The marked branches, as they stood at any one visit.
import ../rules/entries { Branch, BranchId, Visit }
import ../rules/sheet { Sheet }
import ../words/dates
import ./branch_sketch { BranchSketch }

pub view Branches(sheet: Sheet) {
  // Until the slider is moved, this follows the latest visit.
  var chosen: Int? = none
  live last = sheet.season.visits.size - 1
  live position = min(@chosen else @last, @last)
  live shown = sheet.season.visits.get(@position)

  task follow_new_visits {
    restart on @last

    @chosen = none
  }

  <section>
    <header>
      <h2>"Marked branches"</h2>
      if @shown is some(visit) and @last > 0 {
        <div class="replay">
          <input
            type="range"
            aria-label="Visit shown"
            aria-valuetext={dates.day(visit.date)}
            min="0"
            max={@last}
            value={@position}
            on.input={@chosen = value}
          />
          <span>"on {dates.day(visit.date)}"</span>
        </div>
      }
    </header>
    <ul class="branches">
      for id, branch in sheet.season.branches {
        <BranchCard sheet={sheet} id={id} branch={branch} visit={@shown}/>
      }
    </ul>
  </section>
}

view BranchCard(sheet: Sheet, id: BranchId, branch: Branch, visit: Visit?) {
  count = visit?.counts.get(id)
  is_lost = visit is some(seen) and sheet.season.is_lost(id, seen.date)

  <li class="branch" class.uncounted={visit is not none and count is none}>
    <div class="sketch"><BranchSketch open={count else 0} buds={branch.buds}/></div>
    <div>
      <strong>{branch.name}</strong>
      <small class="muted">
        if count is some(open) {
          "{open} of {branch.buds} open"
        } else {
          "{branch.buds.with_noun("bud", "buds")}, {if is_lost { "lost" } else { "not counted" }}"
        }
      </small>
    </div>
  </li>
}
