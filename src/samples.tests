// Inputs that several modules' tests share.
import ./book
import ./clock_table { ClockTable, Span }
import ./peak
import ./periods
import ./trade { Trade }

pub const german_changes = """
  utc,offset
  2026-10-25 01:00,+01:00
  2027-03-28 01:00,+02:00
  2027-10-31 01:00,+01:00
  2028-03-26 01:00,+02:00
  """

pub fn germany() -> ClockTable { clock_table.read(german_changes) }

// The hours that are compared, with or without `--period`.
pub fn span_of(period: Str?) -> Span {
  if period is some(text) { periods.read(text, germany()) } else { clock_table.all_time }
}

// A longer stretch of the same table, for tests that drop some of it.
pub const german_rows: List<Text> = [
  "2026-10-25 01:00,+01:00",
  "2027-03-28 01:00,+02:00",
  "2027-10-31 01:00,+01:00",
  "2028-03-26 01:00,+02:00",
  "2028-10-29 01:00,+01:00",
  "2029-03-25 01:00,+02:00",
  "2029-10-28 01:00,+01:00",
  "2030-03-31 01:00,+02:00",
]

pub const weekday_peak = "days,from,to\nMon-Fri,08:00,20:00\n"

pub const trades_header = "id,counterparty,side,period,load,kwh\n"

pub const schedule_header = "counterparty,hour,kwh\n"

pub fn trades(rows: Str) -> List<Trade> {
  book.read(trades_header + rows, germany(), peak.read(weekday_peak))
}
