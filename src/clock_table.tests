import time
import ./samples { german_rows, germany }

// What a refusal says after the hour or the period that it's about.
table Reason    | message: Str {
  not_covered   | "isn't between the first and the last change in the clock table"
  skipped       | "doesn't exist, as the clocks go forward"
  unmarked      | "comes twice, as the clocks go back: add A for the first or B for the second"
  not_repeated  | "has a mark, but that hour comes only once"
  ends_too_soon | "doesn't end after it starts, and a block can't pass midnight"
}

fn hours_in(period: Str) -> Int { germany().read_period(period).size() }

test hours_in {
  "2027-03-27"        => 24
  "2027-03-28"        => 23
  "2027-10-31"        => 25
  "2027-11-01"        => 24
  "2027-03"           => 743
  "2027-10"           => 745
  "2027-Q1"           => 2159
  "2027-Q4"           => 2209
  "2027-10-31 02:00B" => 1
  "2026-10-26"        => 24
  "2028-03-25"        => 24
}

fn in_utc(text: Str) -> Text {
  span = germany().read_period(text) catch refusal { return refusal.message }
  time.format(Moment.from_seconds(span.start * 3600))
}

test in_utc {
  "2027-01"           => "2026-12-31T23:00:00.000Z"
  "2027-07-01"        => "2027-06-30T22:00:00.000Z"
  "2027-03-28 01:00"  => "2027-03-28T00:00:00.000Z"
  "2027-03-28 03:00"  => "2027-03-28T01:00:00.000Z"
  "2027-10-31 02:00A" => "2027-10-31T00:00:00.000Z"
  "2027-10-31 02:00B" => "2027-10-31T01:00:00.000Z"
  "2027-10-31 03:00"  => "2027-10-31T02:00:00.000Z"
}

test "an hour is never guessed" {
  (text, reason) = each(
    ("2027-10-31 02:00", Reason.unmarked),
    ("2027-03-28 02:00", Reason.skipped),
    ("2027-03-28 02:00A", Reason.skipped),
    ("2027-10-31 03:00B", Reason.not_repeated),
    ("2026-10-25 02:00", Reason.not_covered),
    ("2026-10-25", Reason.not_covered),
    ("2028-03-26", Reason.not_covered),
    ("2028-Q1", Reason.not_covered),
    ("9999-12-31", Reason.not_covered),
  )

  expect in_utc(text) == "{text} {reason.message}"
}

test "every hour of a quarter reads back as it's written" {
  clock = germany()
  quarter = clock.read_period(each("2027-Q1", "2027-Q4"))
  for hour in quarter.start..quarter.end {
    expect clock.read_hour(clock.local(hour).text()) == hour
  }
}

const chilean_changes = """
  utc,offset
  2026-09-06 04:00,-03:00
  2027-04-04 03:00,-04:00
  2027-09-05 04:00,-03:00
  2028-04-02 03:00,-04:00
  """

test "clocks may change at midnight, and be behind UTC" {
  clock = read(chilean_changes)
  long_day = clock.read_period("2027-04-03")
  expect long_day.size() == 25 and clock.local(long_day.end - 1).text() == "2027-04-03 23:00B"
  short_day = clock.read_period("2027-09-05")
  expect short_day.size() == 23 and clock.local(short_day.start).text() == "2027-09-05 01:00"
}

fn times_in(block: Str) -> Text {
  clock = germany()
  span = clock.read_period(block)
  times = List.filled_by(span.size(), i => "{clock.local(span.start + i).text()[11..]}")
  times.join(" ")
}

test times_in {
  "2027-10-05 08:00-12:00"   => "08:00 09:00 10:00 11:00"
  "2027-10-05 00:00-01:00"   => "00:00"
  "2027-10-05 23:00-24:00"   => "23:00"
  "2027-03-28 01:00-05:00"   => "01:00 03:00 04:00"
  "2027-03-28 01:00-03:00"   => "01:00"
  "2027-10-31 01:00-04:00"   => "01:00 02:00A 02:00B 03:00"
  "2027-10-31 01:00-02:00A"  => "01:00"
  "2027-10-31 01:00-02:00B"  => "01:00 02:00A"
  "2027-10-31 02:00A-03:00"  => "02:00A 02:00B"
  "2027-10-31 02:00B-03:00"  => "02:00B"
  "2027-10-31 02:00A-02:00B" => "02:00A"
}

test "a block from 00:00 to 24:00 is its day, even the first or the last that's covered" {
  day = each("2026-10-26", "2027-03-28", "2027-10-31", "2027-12-31", "2028-03-25")
  expect germany().read_period("{day} 00:00-24:00") == germany().read_period(day)
}

test "a block may end at 24:00 when the next day's 00:00 is skipped or repeated" {
  cuban_changes =
    "utc,offset\n2027-03-14 05:00,-04:00\n2027-11-07 05:00,-05:00\n" + "2028-03-12 05:00,-04:00"
  (changes, day, size) = each(
    (chilean_changes, "2027-09-04", 2),
    (chilean_changes, "2027-04-03", 3),
    (cuban_changes, "2027-11-06", 2),
  )

  expect read(changes).read_period("{day} 22:00-24:00").size() == size
}

test "a block's start and end are never guessed" {
  (day, times, named, reason) = each(
    ("2027-10-31", "02:00-05:00", "02:00", Reason.unmarked),
    ("2027-10-31", "00:00-02:00", "02:00", Reason.unmarked),
    ("2027-10-31", "02:00A-02:00", "02:00", Reason.unmarked),
    ("2027-03-28", "02:00-05:00", "02:00", Reason.skipped),
    ("2027-03-28", "00:00-02:00", "02:00", Reason.skipped),
    ("2027-10-31", "01:00A-05:00", "01:00A", Reason.not_repeated),
    ("2027-10-31", "01:00-03:00B", "03:00B", Reason.not_repeated),
    ("2026-10-25", "08:00-24:00", "08:00", Reason.not_covered),
    ("2028-03-26", "00:00-01:00", "00:00", Reason.not_covered),
  )

  expect in_utc("{day} {times}") == "{day} {named} {reason.message}"
}

test "a block must end after it starts" {
  times = each("22:00-06:00", "22:00-00:00", "08:00-08:00", "02:00B-02:00A", "02:00A-02:00A")
  expect in_utc("2027-10-31 {times}") == "2027-10-31 {times} {Reason.ends_too_soon.message}"
}

test "changes may be just two days apart" {
  clock = read("utc,offset\n2026-10-25 01:00,+01:00\n2026-10-27 01:00,+02:00")
  expect clock.read_period("2026-10-26").size() == 24
}

test "changes may be 366 days apart by UTC, and not an hour more" {
  (before, after) = each(("+01:00", "+02:00"), ("+02:00", "+01:00"))
  first_row = "utc,offset\n2026-10-25 01:00,{before}"
  expect read("{first_row}\n2027-10-26 01:00,{after}").read_period("2027-01-15").size() == 24
  expect read("{first_row}\n2027-10-26 02:00,{after}") fails Refusal { message }
    and message.starts_with("line 3: a change must come at most 366 days")
}

test "a table that can't be right is refused" {
  (second_row, complaint) = each(
    ("", "the table needs a change before"),
    ("2027-10-31 01:00,+01:00", "line 3: a change must"),  // The spring change is missing.
    ("2027-03-28 01:00,+03:00", "line 3: a change must"),
    ("2026-03-29 01:00,+02:00", "line 3: a change must"),
    ("2026-10-27 00:00,+02:00", "line 3: a change must"),
    ("2028-10-29 01:00,+01:00", "line 3: a change must move"),  // It's too late as well.
    ("2027-03-28 01:00,+01:30", "isn't an offset"),
    ("2027-03-28 01:00,02:00", "isn't an offset"),
    ("2027-03-28,+02:00", "isn't an hour"),
  )

  expect read("utc,offset\n2026-10-25 01:00,+01:00\n{second_row}") fails Refusal { message }
    and message.contains(complaint)
}

test "whichever rows the German table loses, it's accepted only if they were at its ends" {
  kept = german_rows.filter(_ => each(true, false))
  rows_left = kept.join("\n")
  if kept.size >= 2 and german_rows.join("\n").contains(rows_left) {
    expect read("utc,offset\n{rows_left}").changes.size == kept.size
  } else {
    expect read("utc,offset\n{rows_left}") fails Refusal { .. }
  }
}
