// Compares a season's dates with a slow, plain reading of the README, which shares no code with
// them.
import ../fixtures { march, marked, north, visit }
import ../words/caveats
import ../words/dates
import ./entries { Buds, Event }
import ./questions
import ./succession

// Counts come in steps of ten, so that they often tie or land on a threshold.
type SouthTens = Int where 0 <= it <= 6
type NorthTens = Int where 0 <= it <= 4
type Tens = Int where 1 <= it <= 10
type DayIndex = Int where 0 <= it < 6

// A day with neither count had no visit.
data Day { on_south: SouthTens?, on_north: NorthTens? }

data Diary {
  days: [Day; 6],
  north_lost_on: DayIndex?,
  is_north_late: Bool = false,
  first_bloom: Tens,
  full_bloom: Tens,
}

// The flowers counted on the south branch, which is 0, or the north, which is 1.
fn Diary.count(self, day: Int, branch: Int) -> Int? {
  if branch == 0 { return @days[day].on_south.map(tens => tens * 10) }
  if day > (@north_lost_on else day) { none } else { @days[day].on_north.map(tens => tens * 10) }
}

fn Diary.visited(self) -> List<Int> {
  [0, 1, 2, 3, 4, 5].filter(day => @count(day, 0) is not none or @count(day, 1) is not none)
}

fn Diary.total(self, day: Int) -> Int { (@count(day, 0) else 0) + (@count(day, 1) else 0) }

// Whether the north branch is in the day's sample.
fn Diary.has_north(self, day: Int) -> Bool {
  if @count(day, 1) is not none { return true }
  has_joined = not @is_north_late or @visited().any(it => it < day and @count(it, 1) is not none)
  has_joined and day < (@north_lost_on else 6)
}

// Whether the tree was at the stage, if the skipped branches were all in flower or all bare.
fn Diary.is_at(
  self,
  day: Int,
  stage: Stage,
  are_skipped_open: Bool,
  south_only: Bool = false,
) -> Bool {
  has_north = @has_north(day) and not south_only
  var open = @count(day, 0) else if are_skipped_open { 60 } else { 0 }
  if has_north {
    open += @count(day, 1) else if are_skipped_open { 40 } else { 0 }
  }

  if open >= @full_bloom * if has_north { 10 } else { 6 } { return true }
  stage == :first and open >= @first_bloom * 10
}

fn Diary.fell_on(self, day: Int) -> Bool {
  [0, 1].any(branch => {
    earlier = @visited().filter(it => it < day).filter_map(it => @count(it, branch))
    @count(day, branch) is some(now) and earlier.last() is some(was) and now < was
  })
}

// The south branch is in every sample, and the north only counts if it's in both.
fn Diary.is_doubtful(self, short: Int, reached: Int, stage: Stage) -> Bool {
  south_only = not @has_north(short) or not @has_north(reached)
  @is_at(short, stage, true, south_only: south_only)
    or not @is_at(reached, stage, false, south_only: south_only)
}

// The days of the last visit that counts as short, the first that reached the stage, and the
// highest if the stage is possibly missed.
fn Diary.landmarks(self, stage: Stage) -> (Int?, Int?, Int?) {
  visited = @visited()
  reached = visited.first_where(day => @is_at(day, stage, false))
  highest = visited.first_where(day => visited.all(other => @total(other) <= @total(day)))
  is_missed = reached is none and visited.any(day => day > (highest else day) and @fell_on(day))
  peak = if is_missed { highest } else { none }
  short =
    visited.last_where(day => day < (reached else peak else 6) and not @is_at(day, stage, true))
  (short, reached, peak)
}

fn Diary.dates_of(self, stage: Stage) -> Bracket {
  match @landmarks(stage) {
    (short, _, some(peak)) => :missed(short.map(day => march(day + 1)), march(peak + 1))
    (some(short), some(reached), none) if @is_doubtful(short, reached, stage) =>
      :doubtful(march(short + 1), march(reached + 1))
    (some(short), some(reached), none) => :between(march(short + 1), march(reached + 1))
    (some(short), none, none) => :not_seen(march(short + 1))
    (none, some(reached), none) => :reached_by(march(reached + 1))
    (none, none, none) => :unknown
  }
}

// Whether the day's visit counted every branch in its sample.
fn Diary.is_complete(self, day: Int) -> Bool {
  @count(day, 0) is not none and (@count(day, 1) is not none or not @has_north(day))
}

// Tries each day in the range, and keeps the last of those on which the line is nearest its mark.
fn Diary.likely_day(self, stage: Stage) -> Date? {
  (some(short), some(reached), _) = @landmarks(stage) else return none
  has_north = @count(short, 1) is not none
  if not @is_complete(short) or not @is_complete(reached) { return none }
  if has_north != (@count(reached, 1) is not none) { return none }

  var needed = @full_bloom * if has_north { 10 } else { 6 }
  if stage == :first and @first_bloom * 10 < needed { needed = @first_bloom * 10 }
  in_range = [5, 4, 3, 2, 1, 0].filter(day => short < day <= reached)
  nearest = in_range.min_by(day => {
    on_line = @total(short) * (reached - day) + @total(reached) * (day - short)
    (on_line - needed * (reached - short)).abs()
  })

  nearest.map(day => march(day + 1))
}

// The visits are entered latest first, as when someone copies up an old notebook.
fn Diary.as_sheet(self) -> Sheet {
  var season = marked([("South", 60)])
  if @is_north_late { season.record(visit(31, 0, none)) }
  season.set_branch(north, "North", 40)
  season.remove_visit(march(31))
  for day in reverse @visited() {
    season.record(visit(day + 1, @count(day, 0), @count(day, 1)))
  }

  if @north_lost_on is some(day) {
    season.set_event(1, Event { date: march(day + 1), kind: :storm, lost: [north] })
  }

  protocol = Protocol {
    first_bloom_flowers: @first_bloom * 10,
    full_bloom_percent: @full_bloom * 10,
  }

  Sheet { tree_id: 1, profile: Profile { name: "Elder" }, is_example: false, season, protocol }
}

test "the dates and questions agree with a plain model, through skips, late branches, losses and falls" (
  diary: Diary,
) {
  sheet = diary.as_sheet()
  for stage in Stage.all { expect sheet.dates_of(stage) == diary.dates_of(stage) }
  expect questions.raised_by(sheet.season).map(it => it.date)
    == diary.visited().filter(day => diary.fell_on(day)).map(day => march(day + 1))
}

test "the likely days agree with a plain model, through skips, late branches, losses and falls" (
  diary: Diary,
) {
  sheet = diary.as_sheet()
  for stage in Stage.all { expect sheet.likely_day(stage) == diary.likely_day(stage) }
}

// Few drawn diaries have two complete visits that are days apart.
test "they agree for two complete visits, however far apart and however steep the line" {
  for width in 1..=5 {
    for tens in 0..=6 {
      for first_bloom in 1..=10 {
        var days = [Day { on_south: none, on_north: none }; 6]
        days[0] = Day { on_south: 0, on_north: 0 }
        days[width] = Day { on_south: tens, on_north: 4 }
        diary = Diary { days, north_lost_on: none, first_bloom, full_bloom: 8 }
        for stage in Stage.all {
          expect diary.as_sheet().likely_day(stage) == diary.likely_day(stage)
        }
      }
    }
  }
}

const west = 3

test "marking a branch changes no range, likely day, question or verdict until it's counted" (
  diary: Diary,
  rival: Diary,
  buds: Buds,
  next_visit: SouthTens?,
  is_lost: Bool,
) {
  var before = diary.as_sheet()
  if before.season.visits.is_empty() { return }
  var after = copy before
  after.season.set_branch(west, "West", buds)

  // Nor does correcting it, losing it, or logging a visit that leaves it blank.
  after.season.set_branch(west, "Crown", 1 + buds / 2)
  if is_lost {
    after.season.set_event(2, Event { date: march(8), kind: :pruning, lost: [west] })
  }

  if next_visit is some(tens) {
    before.season.record(visit(7, tens * 10, none))
    after.season.record(visit(7, tens * 10, none))
  }

  for stage in Stage.all {
    expect after.dates_of(stage) == before.dates_of(stage)
    expect after.likely_day(stage) == before.likely_day(stage)
  }

  expect questions.raised_by(after.season) == questions.raised_by(before.season)
  other = [rival.as_sheet().season]
  protocol = Protocol { ..before.protocol, seasons_needed: 1 }
  expect succession.compare([after.season], other, protocol)
    == succession.compare([before.season], other, protocol)
}

test "neither a card nor the report gives a range's width unless a flower was seen to open in it" (
  diary: Diary,
) {
  sheet = diary.as_sheet()
  for at, stage in Stage.all {
    found = sheet.dates_of(stage)
    short = Int((found.last_short() else continue).day) - 1
    reached = Int((found.first_reached() else continue).day) - 1
    has_opened = [0, 1].any(branch => {
      diary.count(short, branch) is some(was)
        and diary.count(reached, branch) is some(now)
        and was < now
    })

    for words in [dates.certainty(found), caveats.of(sheet)[at]] {
      expect has_opened or not words.contains("day")
    }
  }
}

test "a range is doubtful only if the branches did change, and then it has no likely day" (
  diary: Diary,
) {
  sheet = diary.as_sheet()
  for stage in Stage.all {
    found = sheet.dates_of(stage)
    if not found.is_doubtful() { continue }
    ends = [found.last_short(), found.first_reached()].filter_map(it => it)
    expect ends.count(date => diary.has_north(Int(date.day) - 1)) == 1
    expect sheet.likely_day(stage) is none
  }
}
