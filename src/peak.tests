fn is_peak(hour: Str) -> Bool {
  peak =
    read("days,from,to\nMon-Fri,08:00,20:00\nFri,19:00,21:00\nSun,22:00,24:00\nSat-Sat,06:00,07:00")
  peak.has(calendar.read_wall_hour(hour) else panic("that's an hour"))
}

// 2027-01-04 is a Monday.
test is_peak {
  "2027-01-04 00:00" => false
  "2027-01-04 07:00" => false
  "2027-01-04 08:00" => true
  "2027-01-04 19:00" => true
  "2027-01-04 20:00" => false
  "2027-01-08 08:00" => true
  "2027-01-08 20:00" => true
  "2027-01-09 06:00" => true
  "2027-01-09 12:00" => false
  "2027-01-10 12:00" => false
  "2027-01-10 23:00" => true
  "1969-12-28 23:00" => true
}

test "peak hours that make no sense are refused" {
  (row, complaint) = each(
    ("", "there are no peak hours"),
    ("Fri-Mon,08:00,20:00", "isn't a day"),
    ("Mon-,08:00,20:00", "isn't a day"),
    ("Montag,08:00,20:00", "isn't a day"),
    ("Mon,08:30,20:00", "isn't a whole hour"),
    ("Mon,08:00,25:00", "isn't a whole hour"),
    ("Mon,08:00,08:00", "isn't after"),
    ("Mon,22:00,06:00", "isn't after"),
  )

  expect read("days,from,to\n{row}") fails Refusal { message } and message.contains(complaint)
}
