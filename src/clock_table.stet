// The supplied table of clock changes, which ties what the clock shows to real hours.
import csv
import ./calendar { Day, LocalHour, Mark, Period, WallHour }
import ./rows { Refusal }

// A delivery hour, counted from 1970-01-01 00:00 UTC.
pub type Hour = Int

// The hours from `start` up to, but not including, `end`.
pub data Span { start: Hour, end: Hour }

pub fn Span.size(self) -> Int { @end - @start }

pub fn Span.has(self, hour: Hour) -> Bool { @start <= hour < @end }

// From the hour `at`, the clock is `offset` hours ahead of UTC.
data Change { at: Hour, offset: Int }

// These two conditions are what give every day 23, 24 or 25 hours.
fn can_follow(earlier: Change, later: Change) -> Bool {
  later.at >= earlier.at + 48 and (later.offset - earlier.offset).abs() == 1
}

pub type ClockTable { changes: List<Change> }
  claim @changes.size >= 2

fn ClockTable.offset(self, hour: Hour) -> Int {
  @changes[max(@changes.partition_point(change => change.at <= hour) - 1, 0)].offset
}

// What the clock shows as the hour begins.
pub fn ClockTable.wall(self, hour: Hour) -> WallHour { WallHour(hour + @offset(hour)) }

// Returns the first hour at which the clock shows `wall` or later.
fn ClockTable.first_hour_from(self, wall: WallHour) -> Hour {
  var hour = Int(wall) - @offset(Int(wall))
  while @wall(hour) >= wall { hour -= 1 }
  while @wall(hour) < wall { hour += 1 }
  hour
}

// Nothing is known of the clock outside the table, so it covers only the whole days between its
// first change and its last.
fn ClockTable.first_day(self) -> Day { @wall(@changes[0].at).day() + 1 }

fn ClockTable.last_day(self) -> Day { @wall(@changes[@changes.size - 1].at).day() - 1 }

fn ClockTable.covers(self, day: Day) -> Bool { @first_day() <= day <= @last_day() }

pub table Problem | message: Str {
  not_covered     | "isn't between the first and the last change in the clock table"
  skipped         | "doesn't exist, as the clocks go forward"
  unmarked        | "comes twice, as the clocks go back: add A for the first or B for the second"
  not_repeated    | "has a mark, but that hour comes only once"
}

pub fn ClockTable.resolve(self, local: LocalHour) -> Hour {
  if not @covers(local.wall.day()) { fail Problem.not_covered }
  hour = @first_hour_from(local.wall)
  if @wall(hour) != local.wall { fail Problem.skipped }

  is_repeated = @wall(hour + 1) == local.wall
  mark = local.mark else {
    if is_repeated { fail Problem.unmarked }
    return hour
  }

  if not is_repeated { fail Problem.not_repeated }
  if mark is :first { hour } else { hour + 1 }
}

// Returns the hour as a user writes it, with a mark if it needs one.
pub fn ClockTable.local(self, hour: Hour) -> LocalHour {
  wall = @wall(hour)
  if @wall(hour + 1) == wall { return LocalHour { wall, mark: :first } }
  if @wall(hour - 1) == wall { return LocalHour { wall, mark: :second } }
  LocalHour { wall }
}

fn ClockTable.days(self, first: Day, end: Day) -> Span {
  if not (@covers(first) and @covers(end - 1)) { fail Problem.not_covered }
  Span {
    start: @first_hour_from(calendar.midnight(first)),
    end: @first_hour_from(calendar.midnight(end)),
  }
}

fn ClockTable.span(self, period: Period) -> Span {
  match period {
    :days(first, end) => @days(first, end)
    :hour(local) => {
      start = @resolve(local)
      Span { start, end: start + 1 }
    }
  }
}

pub fn ClockTable.read_hour(self, text: Str) -> Hour {
  local = calendar.read_local_hour(text)
    else fail Refusal { message: "\"{text}\" isn't an hour such as 2027-10-31 14:00" }
  @resolve(local) catch problem { fail Refusal { message: "{text} {problem.message}" } }
}

pub fn ClockTable.read_period(self, text: Str) -> Span {
  period = calendar.read_period(text) else fail Refusal {
    message: "\"{text}\" isn't a period such as 2027-Q4, 2027-10, 2027-10-31 or 2027-10-31 14:00",
  }

  @span(period) catch problem { fail Refusal { message: "{text} {problem.message}" } }
}

data Row { utc: Text, offset: Text }
Row is csv.Csv

fn read_offset(text: Str) -> Int? {
  if text.strip_prefix("-") is some(behind) { return -(try calendar.read_hour_of_day(behind)) }
  calendar.read_hour_of_day(try text.strip_prefix("+"))
}

fn read_change(row: Row) -> Change {
  at = calendar.read_wall_hour(row.utc)
    else fail Refusal { message: "\"{row.utc}\" isn't an hour such as 2027-10-31 01:00" }
  offset = read_offset(row.offset)
    else fail Refusal { message: "\"{row.offset}\" isn't an offset in whole hours, such as +01:00" }
  Change { at: Int(at), offset }
}

pub fn read(text: Str) -> ClockTable {
  var changes = List<Change>()
  rows.for_each<Row>(text, row => {
    change = read_change(row)
    if changes.last() is some(previous) and not can_follow(previous, change) {
      fail Refusal {
        message: "a change must move the clock by one hour, at least two days after the one above",
      }
    }

    changes.push(change)
  })

  if changes.size < 2 {
    fail Refusal { message: "the table needs a change before the deliveries and one after them" }
  }

  ClockTable { changes }
}
