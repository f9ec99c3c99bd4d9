// Inputs that several modules' tests share.
import ./clock_table { ClockTable }

pub const german_changes = """
  utc,offset
  2026-10-25 01:00,+01:00
  2027-03-28 01:00,+02:00
  2027-10-31 01:00,+01:00
  2028-03-26 01:00,+02:00
  """

pub fn germany() -> ClockTable { clock_table.read(german_changes) }
