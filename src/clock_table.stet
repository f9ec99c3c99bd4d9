// The supplied table of clock changes, which ties what the clock shows to real hours.
import csv
import ./calendar { Day, WallHour }
import ./refusals { Refusal }
import ./rows

// A delivery hour, counted from 1970-01-01 00:00 UTC.
pub type Hour = Int

// The hours from `start` up to, but not including, `end`.
pub data Span { start: Hour, end: Hour }

pub const all_time = Span { start: Int.min_value(), end: Int.max_value() }

pub fn Span.size(self) -> Int { @end - @start }

pub fn Span.has(self, hour: Hour) -> Bool { @start <= hour < @end }

// From the hour `at`, the clock is `offset` hours ahead of UTC.
data Change { at: Hour, offset: Int }

// These two conditions are what give every day 23, 24 or 25 hours.
spec fn follows(earlier: Change, later: Change) -> Bool {
  later.at >= earlier.at + 48 and later.offset - earlier.offset is -1 | 1
}

// The offset still alternates if a whole year's rows are lost, so only the gap gives that away.
const max_days_apart = 366

fn check_neighbors(earlier: Change, later: Change) {
  claim succeeds == (follows(earlier, later) and later.at - earlier.at <= 8784)

  if later.at < earlier.at + 48 or (later.offset - earlier.offset).abs() != 1 {
    fail Refusal {
      message: "a change must move the clock by one hour, at least two days after the one above",
    }
  }

  if later.at - earlier.at > max_days_apart * 24 {
    fail Refusal {
      message: "a change must come at most {max_days_apart} days after the one above, "
        + "so rows may be missing",
    }
  }
}

pub type ClockTable { changes: List<Change> }
  claim @changes.size >= 2
  claim every i in 1..@changes.size { follows(@changes[i - 1], @changes[i]) }

  // No table has lost a year: 8,784 hours are 366 days.
  claim every i in 1..@changes.size { @changes[i].at - @changes[i - 1].at <= 8784 }

// The position of the last of the first `count` changes that has happened by `hour`, or else 0.
spec fn latest(changes: [Change], count: Int, hour: Int) -> Int {
  claim 0 <= result < max(count, 1)
  claim if count <= changes.size and result > 0 { changes[result].at <= hour }
  claim if count <= changes.size {
    every i in result + 1..count { hour < changes[i].at }
  }

  if count <= 1 or count > changes.size { return 0 }
  if changes[count - 1].at <= hour { count - 1 } else { latest(changes, count - 1, hour) }
}

// What the table says that the clock shows as `hour` begins.
pub spec fn ClockTable.shows(self, hour: Int) -> Int {
  hour + @changes[latest(@changes, @changes.size, hour)].offset
}

// Within two days, the clock gains or loses at most an hour.
pub proof fn at_most_one_change(clock: ClockTable, a: Int, b: Int) {
  require a <= b <= a + 48
  claim b - a - 1 <= clock.shows(b) - clock.shows(a) <= b - a + 1
}

// The clock may show the same hour twice in a row, but never an earlier one.
pub proof fn never_runs_backward(clock: ClockTable, a: Int, b: Int) {
  require a <= b
  claim clock.shows(a) <= clock.shows(b)
  claim if b >= a + 2 { clock.shows(a) < clock.shows(b) }
  decreases b - a

  if b > a + 2 { never_runs_backward(clock, a, b - 1) }
}

fn ClockTable.offset(self, hour: Hour) -> Int {
  claim hour + result == @shows(hour)

  @changes[max(@changes.partition_point(change => change.at <= hour) - 1, 0)].offset
}

// What the clock shows as the hour begins.
pub fn ClockTable.wall(self, hour: Hour) -> WallHour {
  claim Int(result) == @shows(hour)

  WallHour(hour + @offset(hour))
}

// Says whether the clocks change as this hour begins, or one hour before or after that.
pub spec fn ClockTable.is_near_change(self, hour: Int) -> Bool {
  // The table doesn't say what the clock showed before its first row, so that row doesn't count.
  any i in 1..@changes.size { hour - 1 <= @changes[i].at <= hour + 1 }
}

pub fn ClockTable.changes_near(self, hour: Hour) -> Bool {
  claim result == @is_near_change(hour)

  @offset(hour - 2) != @offset(hour + 1)
}

// Returns the first hour at which the clock shows `wall` or later.
pub fn ClockTable.first_hour_from(self, wall: WallHour) -> Hour {
  claim every hour: Int { (hour >= result) == (@shows(hour) >= Int(wall)) }

  var hour = Int(wall) - @offset(Int(wall))
  while @wall(hour) >= wall { hour -= 1 }
  while @wall(hour) < wall { hour += 1 }

  prove every other: Int { (other >= hour) == (@shows(other) >= Int(wall)) } by {
    if other >= hour {
      never_runs_backward(self, hour, other)
    } else {
      never_runs_backward(self, other, hour - 1)
    }
  }

  hour
}

// Nothing is known of the clock outside the table, so it covers only the whole days between its
// first change and its last.
fn ClockTable.first_day(self) -> Day { @wall(@changes[0].at).day() + 1 }

fn ClockTable.last_day(self) -> Day { @wall(@changes[@changes.size - 1].at).day() - 1 }

pub spec fn ClockTable.is_between_changes(self, hour: Int) -> Bool {
  @changes[0].at < hour < @changes[@changes.size - 1].at
}

pub spec fn ClockTable.is_covered(self, day: Int) -> Bool {
  @shows(@changes[0].at) < 24 * day and 24 * (day + 1) <= @shows(@changes[@changes.size - 1].at)
}

pub fn ClockTable.covers(self, day: Day) -> Bool {
  claim result == @is_covered(day)

  @first_day() <= day <= @last_day()
}

// The refusal for an hour or a period, written as `text`, with a day that the table doesn't cover.
pub fn not_covered(text: Str) -> Refusal {
  Refusal { message: "{text} isn't between the first and the last change in the clock table" }
}

data Row { utc: Text, offset: Text }
Row is csv.Csv

fn read_offset(text: Str) -> Int? {
  if text.strip_prefix("-") is some(behind) { return -(try calendar.read_hour_of_day(behind)) }
  calendar.read_hour_of_day(try text.strip_prefix("+"))
}

fn read_change(row: Row) -> Change {
  at = calendar.read_wall_hour(row.utc)
    else fail Refusal { message: "\"{row.utc}\" isn't an hour such as 2027-10-31 01:00" }
  offset = read_offset(row.offset)
    else fail Refusal { message: "\"{row.offset}\" isn't an offset in whole hours, such as +01:00" }
  Change { at: Int(at), offset }
}

pub fn read(text: Str) -> ClockTable {
  var changes = List<Change>()
  rows.for_each<Row>(text, row => {
    change = read_change(row)
    if changes.last() is some(previous) { check_neighbors(previous, change) }
    changes.push(change)
  })

  if changes.size < 2 {
    fail Refusal { message: "the table needs a change before the deliveries and one after them" }
  }

  ClockTable { changes }
}
