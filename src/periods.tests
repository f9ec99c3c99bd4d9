import time
import ./samples { germany }

// What a refusal says after the hour or the period that it's about.
table Reason    | message: Str {
  not_covered   | "isn't between the first and the last change in the clock table"
  skipped       | "doesn't exist, as the clocks go forward"
  unmarked      | "comes twice, as the clocks go back: add A for the first or B for the second"
  not_repeated  | "has a mark, but that hour comes only once"
  ends_too_soon | "doesn't end after it starts, and a block can't pass midnight"
}

fn hours_in(period: Str) -> Int { read(period, germany()).size() }

test hours_in {
  "2027-03-27"        => 24
  "2027-03-28"        => 23
  "2027-10-31"        => 25
  "2027-11-01"        => 24
  "2027-03"           => 743
  "2027-10"           => 745
  "2027-Q1"           => 2159
  "2027-Q4"           => 2209
  "2027-10-31 02:00B" => 1
  "2026-10-26"        => 24
  "2028-03-25"        => 24
}

fn in_utc(text: Str) -> Text {
  span = read(text, germany()) catch refusal { return refusal.message }
  time.format(Moment.from_seconds(span.start * 3600))
}

test in_utc {
  "2027-01"           => "2026-12-31T23:00:00.000Z"
  "2027-07-01"        => "2027-06-30T22:00:00.000Z"
  "2027-03-28 01:00"  => "2027-03-28T00:00:00.000Z"
  "2027-03-28 03:00"  => "2027-03-28T01:00:00.000Z"
  "2027-10-31 02:00A" => "2027-10-31T00:00:00.000Z"
  "2027-10-31 02:00B" => "2027-10-31T01:00:00.000Z"
  "2027-10-31 03:00"  => "2027-10-31T02:00:00.000Z"
}

test "an hour is never guessed" {
  (text, reason) = each(
    ("2027-10-31 02:00", Reason.unmarked),
    ("2027-03-28 02:00", Reason.skipped),
    ("2027-03-28 02:00A", Reason.skipped),
    ("2027-10-31 03:00B", Reason.not_repeated),
    ("2026-10-25 02:00", Reason.not_covered),
    ("2026-10-25", Reason.not_covered),
    ("2028-03-26", Reason.not_covered),
    ("2028-Q1", Reason.not_covered),
    ("9999-12-31", Reason.not_covered),
  )

  expect in_utc(text) == "{text} {reason.message}"
}

const chilean_changes = """
  utc,offset
  2026-09-06 04:00,-03:00
  2027-04-04 03:00,-04:00
  2027-09-05 04:00,-03:00
  2028-04-02 03:00,-04:00
  """

test "clocks may change at midnight, and be behind UTC" {
  clock = clock_table.read(chilean_changes)
  long_day = read("2027-04-03", clock)
  expect long_day.size() == 25 and hour_names.write(long_day.end - 1, clock) == "2027-04-03 23:00B"
  short_day = read("2027-09-05", clock)
  expect short_day.size() == 23 and hour_names.write(short_day.start, clock) == "2027-09-05 01:00"
}

fn times_in(block: Str) -> Text {
  clock = germany()
  span = read(block, clock)
  times = List.filled_by(span.size(), i => "{hour_names.write(span.start + i, clock)[11..]}")
  times.join(" ")
}

test times_in {
  "2027-10-05 08:00-12:00"   => "08:00 09:00 10:00 11:00"
  "2027-10-05 00:00-01:00"   => "00:00"
  "2027-10-05 23:00-24:00"   => "23:00"
  "2027-03-28 01:00-05:00"   => "01:00 03:00 04:00"
  "2027-03-28 01:00-03:00"   => "01:00"
  "2027-10-31 01:00-04:00"   => "01:00 02:00A 02:00B 03:00"
  "2027-10-31 01:00-02:00A"  => "01:00"
  "2027-10-31 01:00-02:00B"  => "01:00 02:00A"
  "2027-10-31 02:00A-03:00"  => "02:00A 02:00B"
  "2027-10-31 02:00B-03:00"  => "02:00B"
  "2027-10-31 02:00A-02:00B" => "02:00A"
}

test "a block from 00:00 to 24:00 is its day, even the first or the last that's covered" {
  day = each("2026-10-26", "2027-03-28", "2027-10-31", "2027-12-31", "2028-03-25")
  expect read("{day} 00:00-24:00", germany()) == read(day, germany())
}

test "a block may end at 24:00 when the next day's 00:00 is skipped or repeated" {
  cuban_changes =
    "utc,offset\n2027-03-14 05:00,-04:00\n2027-11-07 05:00,-05:00\n" + "2028-03-12 05:00,-04:00"
  (changes, day, size) = each(
    (chilean_changes, "2027-09-04", 2),
    (chilean_changes, "2027-04-03", 3),
    (cuban_changes, "2027-11-06", 2),
  )

  expect read("{day} 22:00-24:00", clock_table.read(changes)).size() == size
}

test "a block's start and end are never guessed" {
  (day, times, named, reason) = each(
    ("2027-10-31", "02:00-05:00", "02:00", Reason.unmarked),
    ("2027-10-31", "00:00-02:00", "02:00", Reason.unmarked),
    ("2027-10-31", "02:00A-02:00", "02:00", Reason.unmarked),
    ("2027-03-28", "02:00-05:00", "02:00", Reason.skipped),
    ("2027-03-28", "00:00-02:00", "02:00", Reason.skipped),
    ("2027-10-31", "01:00A-05:00", "01:00A", Reason.not_repeated),
    ("2027-10-31", "01:00-03:00B", "03:00B", Reason.not_repeated),
    ("2026-10-25", "08:00-24:00", "08:00", Reason.not_covered),
    ("2028-03-26", "00:00-01:00", "00:00", Reason.not_covered),
  )

  expect in_utc("{day} {times}") == "{day} {named} {reason.message}"
}

test "a block must end after it starts" {
  times = each("22:00-06:00", "22:00-00:00", "08:00-08:00", "02:00B-02:00A", "02:00A-02:00A")
  expect in_utc("2027-10-31 {times}") == "2027-10-31 {times} {Reason.ends_too_soon.message}"
}
