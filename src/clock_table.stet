// The supplied table of clock changes, which ties what the clock shows to real hours.
import csv
import ./calendar { BlockEnd, Day, LocalHour, Mark, Period, WallHour }
import ./refusals { Refusal }
import ./rows

// A delivery hour, counted from 1970-01-01 00:00 UTC.
pub type Hour = Int

// The hours from `start` up to, but not including, `end`.
pub data Span { start: Hour, end: Hour }

pub const all_time = Span { start: Int.min_value(), end: Int.max_value() }

pub fn Span.size(self) -> Int { @end - @start }

pub fn Span.has(self, hour: Hour) -> Bool { @start <= hour < @end }

// From the hour `at`, the clock is `offset` hours ahead of UTC.
data Change { at: Hour, offset: Int }

// These two conditions are what give every day 23, 24 or 25 hours.
spec fn follows(earlier: Change, later: Change) -> Bool {
  later.at >= earlier.at + 48 and later.offset - earlier.offset is -1 | 1
}

// The offset still alternates if a whole year's rows are lost, so only the gap gives that away.
const max_days_apart = 366

fn check_neighbors(earlier: Change, later: Change) {
  claim succeeds == (follows(earlier, later) and later.at - earlier.at <= 8784)

  if later.at < earlier.at + 48 or (later.offset - earlier.offset).abs() != 1 {
    fail Refusal {
      message: "a change must move the clock by one hour, at least two days after the one above",
    }
  }

  if later.at - earlier.at > max_days_apart * 24 {
    fail Refusal {
      message: "a change must come at most {max_days_apart} days after the one above, "
        + "so rows may be missing",
    }
  }
}

pub type ClockTable { changes: List<Change> }
  claim @changes.size >= 2
  claim every i in 1..@changes.size { follows(@changes[i - 1], @changes[i]) }

  // No table has lost a year: 8,784 hours are 366 days.
  claim every i in 1..@changes.size { @changes[i].at - @changes[i - 1].at <= 8784 }

// The position of the last of the first `count` changes that has happened by `hour`, or else 0.
spec fn latest(changes: [Change], count: Int, hour: Int) -> Int {
  claim 0 <= result < max(count, 1)
  claim if count <= changes.size and result > 0 { changes[result].at <= hour }
  claim if count <= changes.size {
    every i in result + 1..count { hour < changes[i].at }
  }

  if count <= 1 or count > changes.size { return 0 }
  if changes[count - 1].at <= hour { count - 1 } else { latest(changes, count - 1, hour) }
}

// What the table says that the clock shows as `hour` begins.
pub spec fn ClockTable.shows(self, hour: Int) -> Int {
  hour + @changes[latest(@changes, @changes.size, hour)].offset
}

// Within two days, the clock gains or loses at most an hour.
proof fn at_most_one_change(clock: ClockTable, a: Int, b: Int) {
  require a <= b <= a + 48
  claim b - a - 1 <= clock.shows(b) - clock.shows(a) <= b - a + 1
}

// The clock may show the same hour twice in a row, but never an earlier one.
pub proof fn never_runs_backward(clock: ClockTable, a: Int, b: Int) {
  require a <= b
  claim clock.shows(a) <= clock.shows(b)
  claim if b >= a + 2 { clock.shows(a) < clock.shows(b) }
  decreases b - a

  if b > a + 2 { never_runs_backward(clock, a, b - 1) }
}

fn ClockTable.offset(self, hour: Hour) -> Int {
  claim hour + result == @shows(hour)

  @changes[max(@changes.partition_point(change => change.at <= hour) - 1, 0)].offset
}

// What the clock shows as the hour begins.
pub fn ClockTable.wall(self, hour: Hour) -> WallHour {
  claim Int(result) == @shows(hour)

  WallHour(hour + @offset(hour))
}

// Says whether the clocks change as this hour begins, or one hour before or after that.
pub spec fn ClockTable.is_near_change(self, hour: Int) -> Bool {
  // The table doesn't say what the clock showed before its first row, so that row doesn't count.
  any i in 1..@changes.size { hour - 1 <= @changes[i].at <= hour + 1 }
}

pub fn ClockTable.changes_near(self, hour: Hour) -> Bool {
  claim result == @is_near_change(hour)

  @offset(hour - 2) != @offset(hour + 1)
}

// Returns the first hour at which the clock shows `wall` or later.
fn ClockTable.first_hour_from(self, wall: WallHour) -> Hour {
  claim every hour: Int { (hour >= result) == (@shows(hour) >= Int(wall)) }

  var hour = Int(wall) - @offset(Int(wall))
  while @wall(hour) >= wall { hour -= 1 }
  while @wall(hour) < wall { hour += 1 }

  prove every other: Int { (other >= hour) == (@shows(other) >= Int(wall)) } by {
    if other >= hour {
      never_runs_backward(self, hour, other)
    } else {
      never_runs_backward(self, other, hour - 1)
    }
  }

  hour
}

// Nothing is known of the clock outside the table, so it covers only the whole days between its
// first change and its last.
fn ClockTable.first_day(self) -> Day { @wall(@changes[0].at).day() + 1 }

fn ClockTable.last_day(self) -> Day { @wall(@changes[@changes.size - 1].at).day() - 1 }

spec fn ClockTable.is_covered(self, day: Int) -> Bool {
  @shows(@changes[0].at) < 24 * day and 24 * (day + 1) <= @shows(@changes[@changes.size - 1].at)
}

fn ClockTable.covers(self, day: Day) -> Bool {
  claim result == @is_covered(day)

  @first_day() <= day <= @last_day()
}

// The refusal for an hour or a period, written as `text`, with a day that the table doesn't cover.
fn not_covered(text: Str) -> Refusal {
  Refusal { message: "{text} isn't between the first and the last change in the clock table" }
}

// An hour has a mark exactly when the clock shows the same for its neighbor.
pub spec fn ClockTable.mark_for(self, hour: Int) -> Mark? {
  if @shows(hour + 1) == @shows(hour) { return :first }
  if @shows(hour - 1) == @shows(hour) { :second } else { none }
}

// A refusal names the hour, which in a block tells the start from the end.
fn refusal(local: LocalHour, reason: Str) -> Refusal {
  Refusal { message: "{local.text()} {reason}" }
}

pub fn ClockTable.resolve(self, local: LocalHour) -> Hour {
  spec wall = Int(local.wall)
  claim if succeeds { @shows(result) == wall and @mark_for(result) == local.mark }

  // With no mark, no other hour could have been meant.
  claim if succeeds and local.mark is none {
    every other: Int { other == result or @shows(other) != wall }
  }

  // Every hour that the table covers can be named.
  claim every hour: Int {
    if @is_covered(local.wall.day()) and @shows(hour) == wall and @mark_for(hour) == local.mark {
      succeeds and result == hour
    }
  }

  if not @covers(local.wall.day()) { fail not_covered(local.text()) }
  hour = @first_hour_from(local.wall)
  if @wall(hour) != local.wall {
    fail refusal(local, "doesn't exist, as the clocks go forward")
  }

  is_repeated = @wall(hour + 1) == local.wall

  // Only this hour and the next can show that time.
  prove every other: Int {
    if other >= hour + 2 { @shows(other) > @shows(hour) }
  } by {
    if other >= hour { never_runs_backward(self, hour, other) }
  }

  mark = local.mark else {
    if not is_repeated { return hour }
    fail refusal(
      local,
      "comes twice, as the clocks go back: add A for the first or B for the second",
    )
  }

  if not is_repeated {
    fail refusal(local, "has a mark, but that hour comes only once")
  }

  if mark is :first { hour } else { hour + 1 }
}

// Returns the hour as a user writes it, with a mark if it needs one.
pub fn ClockTable.local(self, hour: Hour) -> LocalHour {
  claim Int(result.wall) == @shows(hour) and result.mark == @mark_for(hour)

  wall = @wall(hour)
  if @wall(hour + 1) == wall { return LocalHour { wall, mark: :first } }
  if @wall(hour - 1) == wall { return LocalHour { wall, mark: :second } }
  LocalHour { wall }
}

// Returns none if the table doesn't cover all of these days.
fn ClockTable.days(self, first: Day, end: Day) -> Span? {
  claim (result is none) == not (@is_covered(first) and @is_covered(end - 1))
  claim if result is some(span) {
    every hour: Int {
      (span.start <= hour < span.end) == (24 * first <= @shows(hour) < 24 * end)
    }
  }

  claim if result is some(span) and end == first + 1 { 23 <= span.end - span.start <= 25 }

  if not (@covers(first) and @covers(end - 1)) { return none }
  start = @first_hour_from(calendar.midnight(first))
  proof at_most_one_change(self, start, start + 25)
  Span { start, end: @first_hour_from(calendar.midnight(end)) }
}

// The span runs from the midnight that begins `first` to the one that ends `last`.
pub spec fn ClockTable.is_span_of(self, span: Span, first: Int, last: Int) -> Bool {
  (every hour: Int { (hour >= span.start) == (@shows(hour) >= 24 * first) })
    and every hour: Int { (hour >= span.end) == (@shows(hour) >= 24 * (last + 1)) }
}

// Returns the hours of a day on which something is traded or scheduled, or between two such days.
pub fn ClockTable.hours_of(self, day: Day) -> Span {
  claim @is_span_of(result, day, day)

  @days(day, day + 1) else panic("the table covers every hour that has been read")
}

pub spec fn ClockTable.is_named(self, hour: Int, local: LocalHour) -> Bool {
  @shows(hour) == Int(local.wall) and @mark_for(hour) == local.mark
}

// The clock shows this time or a later one as `hour` begins, where A comes before B.
pub spec fn ClockTable.has_reached(self, local: LocalHour, hour: Int) -> Bool {
  @shows(hour) >= Int(local.wall)
    and not (@shows(hour) == Int(local.wall)
      and @mark_for(hour) == :first
      and local.mark == :second)
}

// Every hour from the named one on has reached it, and no earlier hour has.
pub proof fn reached_from(clock: ClockTable, local: LocalHour, named: Hour) {
  require clock.is_named(named, local)
  claim every hour: Int { clock.has_reached(local, hour) == (hour >= named) } by {
    if hour >= named {
      never_runs_backward(clock, named, hour)
    } else {
      never_runs_backward(clock, hour, named)
    }
  }
}

pub spec fn ClockTable.is_hour_of(self, period: Period, hour: Int) -> Bool {
  match period {
    :days(first, end) => 24 * first <= @shows(hour) < 24 * end
    :hour(local) => @is_named(hour, local)
    :block(start, end) => @has_reached(start, hour) and match end {
      :before(local) => not @has_reached(local, hour)
      :end_of_day => @shows(hour) < 24 * (start.wall.day() + 1)
    }
  }
}

// The table covers the hour, which exists and has the right mark.
spec fn ClockTable.knows_hour(self, local: LocalHour) -> Bool {
  @is_covered(local.wall.day()) and any hour: Hour { @is_named(hour, local) }
}

// The table covers all of the period and knows each hour that it names, and a block isn't empty.
pub spec fn ClockTable.knows(self, period: Period) -> Bool {
  match period {
    :days(first, end) => @is_covered(first) and @is_covered(end - 1)
    :hour(local) => @knows_hour(local)
    :block(start, :end_of_day) => @knows_hour(start)
    :block(start, :before(end)) => @knows_hour(start)
      and @knows_hour(end)
      and (start.wall < end.wall
        or (start.wall == end.wall and start.mark == :first and end.mark == :second))
  }
}

// A block's start and end are never guessed, just as a single hour isn't.
fn ClockTable.block(self, start: LocalHour, end: BlockEnd, text: Str) -> Span {
  claim succeeds == @knows(:block(start, end))
  claim if succeeds {
    every hour: Hour { result.has(hour) == @is_hour_of(:block(start, end), hour) }
  }

  // A time with no mark is only accepted if the clock shows it just once.
  claim if succeeds and start.mark is none {
    every hour: Int { (@shows(hour) == Int(start.wall)) == (hour == result.start) }
  }

  claim if succeeds and end is :before(local) and local.mark is none {
    every hour: Int { (@shows(hour) == Int(local.wall)) == (hour == result.end) }
  }

  span = Span {
    start: @resolve(start),
    end: match end {
      :before(local) => @resolve(local)
      :end_of_day => @first_hour_from(calendar.midnight(start.wall.day() + 1))
    },
  }

  proof reached_from(self, start, span.start)
  if end is :before(local) {
    proof reached_from(self, local, span.end)
  }

  if span.end <= span.start {
    fail Refusal { message: "{text} doesn't end after it starts, and a block can't pass midnight" }
  }

  span
}

// `text` is the period as it was written, for a refusal to quote.
fn ClockTable.span(self, period: Period, text: Str) -> Span {
  claim succeeds == @knows(period)
  claim if succeeds {
    every hour: Hour { result.has(hour) == @is_hour_of(period, hour) }
  }

  // No hour depends on what the clock did before the table begins, or after it ends.
  claim if succeeds {
    every hour in result.start..result.end {
      @changes[0].at < hour < @changes[@changes.size - 1].at
    }
  }

  match period {
    :days(first, end) => @days(first, end) else fail not_covered(text)
    :block(start, end) => @block(start, end, text)
    :hour(local) => {
      start = @resolve(local)
      Span { start, end: start + 1 }
    }
  }
}

pub fn ClockTable.read_hour(self, text: Str) -> Hour {
  claim any calendar.read_local_hour(asked) returned answer {
    asked == text
      and if answer is some(named) and @knows(:hour(named)) {
        succeeds and every hour: Hour { (hour == result) == @is_hour_of(:hour(named), hour) }
      } else {
        fails
      }
  }

  local = calendar.read_local_hour(text)
    else fail Refusal { message: "\"{text}\" isn't an hour such as 2027-10-31 14:00" }
  @resolve(local)
}

pub fn ClockTable.read_period(self, text: Str) -> Span {
  claim any calendar.read_period(asked) returned answer {
    asked == text
      and if answer is some(named) and @knows(named) {
        succeeds and every hour: Hour { result.has(hour) == @is_hour_of(named, hour) }
      } else {
        fails
      }
  }

  period = calendar.read_period(text) else fail Refusal {
    message: "\"{text}\" isn't a period such as 2027-Q4, 2027-10, 2027-10-31, "
      + "2027-10-31 08:00-12:00 or 2027-10-31 14:00",
  }

  @span(period, text)
}

data Row { utc: Text, offset: Text }
Row is csv.Csv

fn read_offset(text: Str) -> Int? {
  if text.strip_prefix("-") is some(behind) { return -(try calendar.read_hour_of_day(behind)) }
  calendar.read_hour_of_day(try text.strip_prefix("+"))
}

fn read_change(row: Row) -> Change {
  at = calendar.read_wall_hour(row.utc)
    else fail Refusal { message: "\"{row.utc}\" isn't an hour such as 2027-10-31 01:00" }
  offset = read_offset(row.offset)
    else fail Refusal { message: "\"{row.offset}\" isn't an offset in whole hours, such as +01:00" }
  Change { at: Int(at), offset }
}

pub fn read(text: Str) -> ClockTable {
  var changes = List<Change>()
  rows.for_each<Row>(text, row => {
    change = read_change(row)
    if changes.last() is some(previous) { check_neighbors(previous, change) }
    changes.push(change)
  })

  if changes.size < 2 {
    fail Refusal { message: "the table needs a change before the deliveries and one after them" }
  }

  ClockTable { changes }
}
