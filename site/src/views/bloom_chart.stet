// The share of buds open at each visit, over the windows in which the stages came. Positions are
// percentages, so that the chart can stretch while its lettering keeps its size.
import time { Date }
import ../rules/bloom
import ../rules/protocol { Stage }
import ../rules/sheet { Sheet }
import ../words/counts
import ../words/dates

data Axis { first: Date, last: Date }

// There's a day's margin at each end.
fn Axis.x(self, date: Date) -> F64 {
  100.0 * F64(time.days_between(@first, date) + 1) / F64(time.days_between(@first, @last) + 2)
}

fn Axis.ticks(self) -> List<Date> {
  step = time.days_between(@first, @last) / 5 + 1
  @first.through(@last).filter(date => time.days_between(@first, date) % step == 0)
}

fn y(part: Int, whole: Int) -> F64 { 100.0 - 100.0 * F64(part) / F64(whole) }

pub view BloomChart(sheet: Sheet) {
  first = sheet.season.visits.first() else return
  last = sheet.season.visits.last() else return
  axis = Axis { first: first.date, last: last.date }

  <figure class="bloom-chart">
    <svg role="img" aria-label="Share of marked buds open at each visit">
      <Windows sheet={sheet} axis={axis}/>
      <Grid axis={axis} threshold={sheet.protocol.full_bloom_percent}/>
      <EventMarks sheet={sheet} axis={axis}/>
      <VisitMarks sheet={sheet} axis={axis}/>
    </svg>
    <figcaption>
      for stage in Stage.all {
        <span class="key stage-{stage.name}">"{stage.label} window"</span>
      }
      <span>"Each dot is a visit. Nobody saw what lies between them."</span>
    </figcaption>
  </figure>
}

view Windows(sheet: Sheet, axis: Axis) {
  for stage in Stage.all {
    found = sheet.dates_of(stage)
    left = axis.x(found.last_short() else continue)
    right = axis.x(found.first_reached() else continue)
    <rect class="window stage-{stage.name}" x="{left}%" width="{right - left}%" height="100%"/>
  }
}

view Grid(axis: Axis, threshold: Int) {
  for percent in [0, 50, 100] {
    <line class="rule" x2="100%" y1="{100 - percent}%" y2="{100 - percent}%"/>
    <text x="-8" y="{100 - percent}%" dy="4" text-anchor="end">"{percent}%"</text>
  }
  <g class="threshold stage-full">
    <line x2="100%" y1="{100 - threshold}%" y2="{100 - threshold}%"/>
    <text x="4" y="{100 - threshold}%" dy="14">"Full bloom at {threshold}%"</text>
  </g>
  for date in axis.ticks() key date {
    <text class="tick" x="{axis.x(date)}%" y="100%" dy="22" text-anchor="middle">
      {dates.day(date)}
    </text>
  }
}

view EventMarks(sheet: Sheet, axis: Axis) {
  for _, logged in sheet.season.events if axis.first <= logged.date <= axis.last {
    x = axis.x(logged.date)
    <g class="event-mark">
      <line x1="{x}%" x2="{x}%" y2="100%"/>
      <text x="{x}%" y="-8" text-anchor="middle">{logged.kind.label}</text>
    </g>
  }
}

view VisitMarks(sheet: Sheet, axis: Axis) {
  visits = sheet.season.visits
  tallies = visits.map(visit => bloom.tally(sheet.season, visit))
  xs = visits.map(visit => axis.x(visit.date))
  ys = tallies.map(it => y(it.open, it.buds))

  for i in 1..visits.size {
    <line class="guess" x1="{xs[i - 1]}%" y1="{ys[i - 1]}%" x2="{xs[i]}%" y2="{ys[i]}%"/>
  }
  for i, total in tallies key i {
    if total.skipped > 0 {
      top = y(total.open + total.skipped, total.buds)
      <line class="skipped" x1="{xs[i]}%" x2="{xs[i]}%" y1="{ys[i]}%" y2="{top}%"/>
    }
    <circle
      cx="{xs[i]}%"
      cy="{ys[i]}%"
      r="6"
      data-tip="{dates.day(visits[i].date)}: {counts.share(total)} open"
    />
  }
}
