// The user's peak hours, which repeat each week by the local clock.
import csv
import ./calendar { WallHour }
import ./refusals { Refusal }
import ./rows

const weekdays: [Str; 7] = ["Mon", "Tue", "Wed", "Thu", "Fri", "Sat", "Sun"]

// One row of the peak hours. Weekdays count from 0 for Monday. `last_day` is included, and
// `end_hour` isn't.
data Window { first_day: Int, last_day: Int, start_hour: Int, end_hour: Int }

pub type PeakHours { windows: List<Window> }

// Whether a row has this hour, counted from the start of its week. 1970-01-05 was a Monday.
pub spec fn PeakHours.is_peak(self, wall: Int) -> Bool {
  in_week = (wall - 4 * 24).floor_mod(7 * 24)
  any window in @windows {
    window.first_day <= in_week / 24 <= window.last_day
      and window.start_hour <= in_week % 24 < window.end_hour
  }
}

pub fn PeakHours.has(self, wall: WallHour) -> Bool {
  claim result == @is_peak(Int(wall))

  weekday = (wall.day() + 3).floor_mod(7)  // 1970-01-01 was a Thursday.
  hour = wall.hour_of_day()
  @windows.any(window => {
    window.first_day <= weekday <= window.last_day and window.start_hour <= hour < window.end_hour
  })
}

data Row { days: Text, from: Text, to: Text }
Row is csv.Csv

fn read_days(text: Str) -> (Int, Int)? {
  (first_name, last_name) = text.cut('-')
  first = try weekdays.find(first_name)
  last = try weekdays.find(last_name else first_name)
  if first <= last { (first, last) } else { none }
}

fn read_time(text: Str) -> Int {
  if text == "24:00" { return 24 }
  calendar.read_hour_of_day(text)
    else fail Refusal { message: "\"{text}\" isn't a whole hour from 00:00 to 24:00" }
}

fn read_window(row: Row) -> Window {
  (first_day, last_day) = read_days(row.days)
    else fail Refusal { message: "\"{row.days}\" isn't a day, or a range within Mon-Sun" }
  start_hour = read_time(row.from)
  end_hour = read_time(row.to)
  if start_hour >= end_hour {
    fail Refusal { message: "{row.to} isn't after {row.from}: use two rows to pass midnight" }
  }

  Window { first_day, last_day, start_hour, end_hour }
}

pub fn read(text: Str) -> PeakHours {
  var windows = List<Window>()
  rows.for_each<Row>(text, row => windows.push(read_window(row)))
  if windows.is_empty() { fail Refusal { message: "there are no peak hours" } }
  PeakHours { windows }
}
