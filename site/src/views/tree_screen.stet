import icons { Icon }
import router
import widgets/tabs
import ../rules/sheet { Sheet }
import ../rules/tree { Tree, TreeId }
import ../store
import ./field_notes { FieldNotes }
import ./visits { LogVisitButton }
import ./season_dialog { SeasonDialog }
import ./tree_menu { TreeMenu }
import ./succession_panel { SuccessionPanel }
import ./report_panel { ReportPanel }

pub table Part | label: Str {
  notes        | "Field notes"
  report       | "Season report"
  succession   | "Succession"
}

// With no `year`, or one that the tree doesn't have, this shows its latest season.
pub view TreeScreen(id: TreeId, tree: Tree, year: Int?, edit part: Part) {
  var is_starting = false

  // This is the latest as of when the address was opened. Following a season that another tab
  // starts would close any form that's being filled in.
  var latest_year = tree.seasons.last()?.year
  live season = tree.seasons.first_where(it => it.year == year)
    else tree.seasons.first_where(it => it.year == @latest_year)
    else tree.seasons.last()
  live sheet = @season.map(it => Sheet {
    tree_id: id,
    profile: tree.profile,
    is_example: tree.is_example,
    season: it,
    protocol: store.book.protocol,
  })

  // Replacing the notebook can put a different tree at the same address.
  task follow_address {
    restart on year, tree.profile.name

    @latest_year = tree.seasons.last()?.year
  }

  <title>"{tree.profile.name} · Blossom Observer"</title>
  <header class="screen-only">
    <hgroup>
      <h1>{tree.profile.name}</h1>
      <p>{tree.profile.byline()}</p>
    </hgroup>
    <div class="row">
      if @season is some(open) {
        <select
          aria-label="Season"
          value={open.year}
          on.change={router.push("/?tree={id}&year={value}&part={@part.name}")}
        >
          for choice in tree.seasons.reversed() key choice.year {
            <option value={choice.year}>"{choice.year} season"</option>
          }
        </select>
        <button aria-label="New season" on.click={@is_starting = true}>
          <Icon name={icons.calendar_plus}/><span class="wide-only">"New season"</span>
        </button>
      }
      <TreeMenu id={id} watched={tree} year={@season.map(it => Int(it.year))}/>
      if @sheet is some(open) { <LogVisitButton key={open.season.year} sheet={open}/> }
    </div>
  </header>
  if @is_starting {
    <SeasonDialog key={id} id={id} watched={tree} on.close={@is_starting = false}/>
  }
  if @sheet is some(open) {
    <tabs.Tabs
      id="parts"
      class="screen-only"
      aria-label="Parts of the record"
      items={Part.all}
      selected={@part}
      on.select={@part = value}
    >
      view label(item) { {item.label} }
    </tabs.Tabs>
    <tabs.Panel id="parts" class="panel">
      match @part {
        :notes => <FieldNotes key={open.season.year} sheet={open}/>
        :report => <ReportPanel sheet={open}/>
        :succession => <SuccessionPanel id={id}/>
      }
    </tabs.Panel>
  } else {
    <div class="empty">
      <h2>"No seasons yet"</h2>
      <p>"A season begins with a count of the buds on the branches that you'll watch."</p>
      <button class="primary" on.click={@is_starting = true}>"Start a season"</button>
    </div>
  }
}
