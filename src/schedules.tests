import ./samples { germany, schedule_header }

fn from_files(files: [Str]) -> Schedules {
  var schedules = Schedules.new()
  for file in files { schedules.read(schedule_header + file, germany()) }
  schedules
}

test "a schedule may be in any order, and spread over files" {
  found = from_files(["A,2027-10-31 02:00B,-5\nB,2027-10-31 02:00A,6", "A,2027-10-31 02:00A,7"])
  first = hour_names.read("2027-10-31 02:00A", germany())
  expect found.by_counterparty["A"].kwh == Map.of_pairs([(first, 7), (first + 1, -5)])
  expect found.by_counterparty["B"].kwh == Map.of_pairs([(first, 6)])
}

test "a row that can't be trusted is refused" {
  (row, complaint) = each(
    ("A,2027-10-31 02:00,1", "comes twice"),
    ("A,2027-03-28 02:00,0", "doesn't exist"),
    ("A,2027-10-31,1", "isn't an hour"),
    ("A,2027-10-31 01:00,0", "A's schedule already has 2027-10-31 01:00"),
    ("A,2027-10-31 03:00,", "isn't a whole number"),
    ("A,2027-10-31 03:00,2.5", "isn't a whole number"),
    ("A,2027-10-31 03:00,-9223372036854775808", "isn't a whole number"),
    ("A,2027-10-31 03:00,-{max_kwh}", "the schedules add up"),
    (",2027-10-31 03:00,1", "the counterparty is blank"),
  )

  expect from_files(["A,2027-10-31 01:00,1", row]) fails Refusal { message }
    and message.contains(complaint)
}
