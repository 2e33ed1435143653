// Each shared season's two stages, with the possible gap drawn against the team's tolerance.
import fields
import extra/data_table
import ../rules/gap { Fit, Gap }
import ../rules/protocol { Stage }
import ../rules/succession { SharedSeason }
import ../words/dates
import ../words/verdicts

data Row { stage: Text, original: Text, young: Text, difference: Text, gap: Gap, fit: Fit }
Row is fields.Fields

fn row_for(shared: SharedSeason, stage: Stage) -> Row {
  compared = shared.at(stage)
  Row {
    stage: "{shared.year} {stage.label.lower_ascii()}",
    original: dates.range(compared.original),
    young: dates.range(compared.young),
    difference: verdicts.difference(compared.gap),
    gap: compared.gap,
    fit: compared.fit,
  }
}

// How many days the bars' shared scale has to cover on each side of zero.
fn reach_of(rows: [Row], tolerance: Int) -> Int {
  widest = rows.map(row => max((row.gap.least else 0).abs(), (row.gap.most else 0).abs())).max()
  max(widest else 0, tolerance) + 2
}

pub view GapTable(shared: [SharedSeason], tolerance: Int) {
  live rows = shared.flat_map(season => Stage.all.map(stage => row_for(season, stage)))
  live reach = reach_of(@rows, tolerance)
  live columns = [
    data_table.column("stage", "Stage", sortable: false),
    data_table.column("original", "Original", sortable: false),
    data_table.column("young", "Young tree", sortable: false),
    data_table.column("difference", "Young tree was", sortable: false, cell_class: "wrap"),
    data_table.column("bar", "Against ±{verdicts.days(tolerance)}", has_data: false),
  ]
  live table = data_table.table(@rows, row => row.stage, @columns, query: data_table.Query {
    page_size: max(@rows.size, 1),
  })

  <data_table.Table table={@table} label="Shared seasons" class="gaps">
    view cell(row, field) {
      if field == "bar" {
        <GapBar apart={row.gap} fit={row.fit} tolerance={tolerance} reach={@reach}/>
      } else {
        {@table.cell_text(row, field)}
      }
    }
  </data_table.Table>
}

// Each day is one unit wide, and the leftmost is `reach` days early.
view GapBar(apart: Gap, fit: Fit, tolerance: Int, reach: Int) {
  least = apart.least else -reach
  most = apart.most else reach

  <svg
    class="fit-{fit.name}"
    viewBox="{-reach} 0 {2 * reach + 1} 10"
    preserveAspectRatio="none"
    role="img"
    aria-label={fit.name}
  >
    <rect class="tolerance" x={-tolerance} width={2 * tolerance + 1} height="10"/>
    <line x1="0.5" x2="0.5" y2="10"/>
    <rect class="gap" x={least} width={most - least + 1} y="3" height="4"/>
  </svg>
}
