import fields
import icons { Icon }
import time { Date }
import extra/data_table { Column }
import ../rules/bloom
import ../rules/bracket { Bracket }
import ../rules/entries { Visit }
import ../rules/sheet { Sheet }
import ../words/counts
import ../words/dates

data Row { date: Date, share: Text, finding: Text, note: Text }
Row is fields.Fields

// Full bloom's dates serve for both stages: if first bloom is possibly missed, so is full bloom.
fn row_for(sheet: Sheet, full_bloom: Bracket, visit: Visit) -> Row {
  total = bloom.tally(sheet.season, visit)
  is_past = full_bloom.first_reached() is some(date) and date < visit.date
  finding = counts.finding(total, sheet.protocol, full_bloom.may_be_past_peak(visit.date))
  Row {
    date: visit.date,
    share: counts.share(total),
    finding: if is_past { "After full bloom" } else { finding },
    note: visit.note,
  }
}

// A branch's column is named by its id.
fn columns_for(sheet: Sheet, is_editable: Bool) -> List<Column> {
  var columns: List<Column> = [
    data_table.column("date", "Date", sortable: false, cell_class: "day"),
  ]
  for id, branch in sheet.season.branches {
    columns.push(data_table.column("{id}", branch.name, numeric: true, has_data: false))
  }

  columns.push(
    data_table.column("share", "Open", sortable: false, numeric: true, cell_class: "share")
  )
  columns.push(data_table.column("finding", "Finding", sortable: false, cell_class: "finding"))
  columns.push(data_table.column("note", "Note", sortable: false, cell_class: "wrap"))
  if is_editable { columns.push(data_table.actions_column("Edit")) }
  columns
}

// With more branches than this, a sheet of A4 may have no room for a column each.
const max_printed_branches = 6

pub view VisitTable(sheet: Sheet, is_editable: Bool = false, on.choose: Visit) {
  live full_bloom = sheet.dates_of(:full)
  live rows = sheet.season.visits.map(visit => row_for(sheet, @full_bloom, visit))
  live columns = columns_for(sheet, is_editable)

  // One page holds a visit for every day of the year.
  live table = data_table.table(@rows, row => "{row.date}", @columns, query: data_table.Query {
    page_size: 366,
  })

  <data_table.Table
    table={@table}
    label="Visits"
    class="visits"
    class.crowded={sheet.season.branches.size > max_printed_branches}
    empty="No visits yet."
  >
    view cell(row, field) {
      visit = sheet.season.visit_on(row.date) else return
      if field.to_int() is some(branch) {
        {counts.on_branch(sheet.season, visit, branch)}
      } else if field == "date" {
        {dates.day(row.date)}
      } else if field == "note" and counts.credit(visit) is some(credit) {
        <span>{row.note}<small class="credit muted">{credit}</small></span>
      } else if field == "actions" {
        <button
          class="ghost icon small"
          aria-label="Edit the visit on {dates.day(row.date)}"
          on.click={on.choose(visit)}
        >
          <Icon name={icons.pencil}/>
        </button>
      } else {
        {@table.cell_text(row, field)}
      }
    }
  </data_table.Table>
}
