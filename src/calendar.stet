// Dates and hours as they are written, before any clock change is taken into account.
import time
import ./glibc { Glibc }

// What a clock shows, counted in hours from 1970-01-01 00:00 as if every day had 24.
pub type WallHour = distinct Int

// Days since 1970-01-01.
pub type Day = Int

// Says which of a repeated hour is meant: A is before the clocks go back, and B is after.
pub table Mark | letter: Str {
  first        | "A"
  second       | "B"
}

pub data LocalHour { wall: WallHour, mark: Mark? = none }

// What a trade delivers over. A quarter and a month are the days from `first` up to `end`.
pub type Period =
  | hour(LocalHour)
  | block(start: LocalHour, end: BlockEnd)
  | days(first: Day, end: Day)

// 24:00 isn't the next day's 00:00, which may be skipped, repeated or outside the clock table.
pub type BlockEnd = before(LocalHour) | end_of_day

table Layout  | pattern: Str {
  month       | "%Y-%m"
  day         | "%Y-%m-%d"
  hour        | "%Y-%m-%d %H:%M"
  time_of_day | "%H:%M"
}

pub fn midnight(day: Day) -> WallHour { WallHour(day * 24) }

pub fn WallHour.day(self) -> Day { Int(self).floor_div(24) }

pub fn WallHour.hour_of_day(self) -> Int { Int(self).floor_mod(24) }

pub fn date(day: Day) -> time.Date { time.Date.from_day_number(day) }

fn write(wall: WallHour, layout: Layout) -> Text {
  match layout {
    :month => "{date(wall.day()).year_month()}"
    :day => "{date(wall.day())}"
    :hour => "{date(wall.day())} {wall.hour_of_day().zero_pad(2)}:00"
    :time_of_day => "{wall.hour_of_day().zero_pad(2)}:00"
  }
}

pub fn LocalHour.text(self) -> Text { "{write(@wall, :hour)}{@mark?.letter else ""}" }

// glibc accepts 30 February, stray spaces and missing digits, so its answer only counts if it's
// written just as the text is. That also refuses a time that isn't on the hour.
fn read(text: Str, layout: Layout) -> WallHour? {
  seconds = try Glibc.seconds(text, layout.pattern)
  wall = WallHour(seconds.floor_div(3600))
  if time.DayNumber.of(wall.day()) is none or write(wall, layout) != text { return none }
  wall
}

// Reads "2027-10-31 02:00", with no mark.
pub fn read_wall_hour(text: Str) -> WallHour? { read(text, :hour) }

// Reads "00:00" to "23:00".
pub fn read_hour_of_day(text: Str) -> Int? { (try read(text, :time_of_day)).hour_of_day() }

// Reads "2027-10-31 02:00", or the same with a mark, as in "2027-10-31 02:00B".
pub fn read_local_hour(text: Str) -> LocalHour? {
  claim if result is some(local) { local.text() == text }

  for mark in Mark.all {
    if text.strip_suffix(mark.letter) is some(unmarked) {
      return LocalHour { wall: try read_wall_hour(unmarked), mark }
    }
  }

  LocalHour { wall: try read_wall_hour(text) }
}

table first_month_of_quarter(quarter: Str) -> Str? {
  "1"  => "01"
  "2"  => "04"
  "3"  => "07"
  "4"  => "10"
  else => none
}

fn read_months(first_month: Str, count: Int) -> Period? {
  first = (try read(first_month, :month)).day()
  last_month = try date(first).year_month().plus_months(count - 1)
  :days(first, last_month.last_day().day_number() + 1)
}

// Whether the end is after the start is left to the clock table, as either may have a mark.
fn read_block(day: Str, start_time: Str, end_time: Str) -> Period? {
  start = try read_local_hour("{day} {start_time}")
  if end_time == "24:00" { return :block(start, :end_of_day) }
  :block(start, :before(try read_local_hour("{day} {end_time}")))
}

// Reads a quarter ("2027-Q4"), a month ("2027-10"), a day ("2027-10-31"), a block
// ("2027-10-31 08:00-12:00") or an hour.
pub fn read_period(text: Str) -> Period? {
  if text.cut_text("-Q") is (year, some(quarter)) {
    return read_months("{year}-{try first_month_of_quarter(quarter)}", 3)
  }

  if text.cut(' ') is (day, some(times)) and times.cut('-') is (start, some(end)) {
    return read_block(day, start, end)
  }

  if text.has(':') { return :hour(try read_local_hour(text)) }
  if text.count("-") == 1 { return read_months(text, 1) }
  day = (try read(text, :day)).day()
  :days(day, day + 1)
}
