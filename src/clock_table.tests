import time
import ./samples { german_rows, germany }

fn hours_in(period: Str) -> Int { germany().read_period(period).size() }

test hours_in {
  "2027-03-27"        => 24
  "2027-03-28"        => 23
  "2027-10-31"        => 25
  "2027-11-01"        => 24
  "2027-03"           => 743
  "2027-10"           => 745
  "2027-Q1"           => 2159
  "2027-Q4"           => 2209
  "2027-10-31 02:00B" => 1
  "2026-10-26"        => 24
  "2028-03-25"        => 24
}

fn in_utc(text: Str) -> Text {
  span = germany().read_period(text) catch refusal { return refusal.message }
  time.format(Moment.from_seconds(span.start * 3600))
}

test in_utc {
  "2027-01"           => "2026-12-31T23:00:00.000Z"
  "2027-07-01"        => "2027-06-30T22:00:00.000Z"
  "2027-03-28 01:00"  => "2027-03-28T00:00:00.000Z"
  "2027-03-28 03:00"  => "2027-03-28T01:00:00.000Z"
  "2027-10-31 02:00A" => "2027-10-31T00:00:00.000Z"
  "2027-10-31 02:00B" => "2027-10-31T01:00:00.000Z"
  "2027-10-31 03:00"  => "2027-10-31T02:00:00.000Z"
}

test "an hour is never guessed" {
  (text, problem) = each(
    ("2027-10-31 02:00", Problem.unmarked),
    ("2027-03-28 02:00", Problem.skipped),
    ("2027-03-28 02:00A", Problem.skipped),
    ("2027-10-31 03:00B", Problem.not_repeated),
    ("2026-10-25 02:00", Problem.not_covered),
    ("2026-10-25", Problem.not_covered),
    ("2028-03-26", Problem.not_covered),
    ("2028-Q1", Problem.not_covered),
    ("9999-12-31", Problem.not_covered),
  )

  expect in_utc(text) == "{text} {problem.message}"
}

test "every hour of a quarter reads back as it's written" {
  clock = germany()
  quarter = clock.read_period(each("2027-Q1", "2027-Q4"))
  for hour in quarter.start..quarter.end {
    expect clock.read_hour(clock.local(hour).text()) == hour
  }
}

test "clocks may change at midnight, and be behind UTC" {
  clock = read("""
    utc,offset
    2026-09-06 04:00,-03:00
    2027-04-04 03:00,-04:00
    2027-09-05 04:00,-03:00
    2028-04-02 03:00,-04:00
    """)

  long_day = clock.read_period("2027-04-03")
  expect long_day.size() == 25 and clock.local(long_day.end - 1).text() == "2027-04-03 23:00B"
  short_day = clock.read_period("2027-09-05")
  expect short_day.size() == 23 and clock.local(short_day.start).text() == "2027-09-05 01:00"
}

test "changes may be just two days apart" {
  clock = read("utc,offset\n2026-10-25 01:00,+01:00\n2026-10-27 01:00,+02:00")
  expect clock.read_period("2026-10-26").size() == 24
}

test "changes may be 366 days apart by UTC, and not an hour more" {
  (before, after) = each(("+01:00", "+02:00"), ("+02:00", "+01:00"))
  first_row = "utc,offset\n2026-10-25 01:00,{before}"
  expect read("{first_row}\n2027-10-26 01:00,{after}").read_period("2027-01-15").size() == 24
  expect read("{first_row}\n2027-10-26 02:00,{after}") fails Refusal { message }
    and message.starts_with("line 3: a change must come at most 366 days")
}

test "a table that can't be right is refused" {
  (second_row, complaint) = each(
    ("", "the table needs a change before"),
    ("2027-10-31 01:00,+01:00", "line 3: a change must"),  // The spring change is missing.
    ("2027-03-28 01:00,+03:00", "line 3: a change must"),
    ("2026-03-29 01:00,+02:00", "line 3: a change must"),
    ("2026-10-27 00:00,+02:00", "line 3: a change must"),
    ("2028-10-29 01:00,+01:00", "line 3: a change must move"),  // It's too late as well.
    ("2027-03-28 01:00,+01:30", "isn't an offset"),
    ("2027-03-28 01:00,02:00", "isn't an offset"),
    ("2027-03-28,+02:00", "isn't an hour"),
  )

  expect read("utc,offset\n2026-10-25 01:00,+01:00\n{second_row}") fails Refusal { message }
    and message.contains(complaint)
}

test "whichever rows the German table loses, it's accepted only if they were at its ends" {
  kept = german_rows.filter(_ => each(true, false))
  rows_left = kept.join("\n")
  if kept.size >= 2 and german_rows.join("\n").contains(rows_left) {
    expect read("utc,offset\n{rows_left}").changes.size == kept.size
  } else {
    expect read("utc,offset\n{rows_left}") fails Refusal { .. }
  }
}
