// These tests call the real C code.

fn day_count(text: Str) -> Int? {
  :days(first, end) = try read_period(text) else return none
  end - first
}

test day_count {
  "2027-Q1"    => 90
  "2028-Q1"    => 91
  "2027-Q2"    => 91
  "2027-Q3"    => 92
  "2027-Q4"    => 92
  "9999-Q4"    => 92
  "2028-02"    => 29
  "2100-02"    => 28
  "2028-02-29" => 1
}

test "a quarter begins with its first month" {
  (quarter, month) = each((1, 1), (2, 4), (3, 7), (4, 10))
  expect read_period("2027-Q{quarter}") is some(:days(first, _))
    and date(first) == time.Date { year: 2027, month, day: 1 }
}

test "the hour before 1970 isn't mistaken for an error" {
  expect read_wall_hour("1969-12-31 23:00") == WallHour(-1)
}

test "what glibc would let through is refused" {
  expect read_period(
    each(
      "2027-02-29",
      "2027-04-31",
      "2027-1-5",
      "27-01-05",
      " 2027-01",
      "2027-01-112:00",
      "2027-01-05 12:30",
      "2027-01-05\0",
      "0000-01-01 00:00 ",
    )
  ) is none
}

test "a malformed period is refused" {
  expect read_period(
    each(
      "",
      "2027",
      "2027-13",
      "2027-Q0",
      "2027-Q5",
      "2027-Q",
      "-Q1",
      "2027-01-05A",
      "2027-01-05 24:00",
      "2027-10-31 02:00C",
      "2027-10-31 02:00AB",
      "2027-10-31 02:00BA",
      "2027-01-05 12:00:00",
    )
  ) is none
}

test "a block needs a day, and two whole hours with all their digits" {
  expect read_period(
    each(
      "2027-10-05 08:00-11:30",
      "2027-10-05 08:30-12:00",
      "2027-10-05 8:00-12:00",
      "2027-10-05 08:00-9:00",
      "2027-10-05 08:00-12:0",
      "2027-10-05 08-12",
      "2027-10-05 08:00-",
      "2027-10-05 -12:00",
      "2027-10-05 08:00 - 12:00",
      "2027-10-05  08:00-12:00",
      "2027-10-05 08:00-12:00-16:00",
      "2027-10-05 08:00-2027-10-06 12:00",
      "2027-10-05 24:00-24:00",
      "2027-10-05 08:00-25:00",
      "2027-10-05 08:00-24:00A",
      "2027-10-5 08:00-12:00",
      "2027-02-29 08:00-12:00",
      "2027-10 08:00-12:00",
      "2027-Q4 08:00-12:00",
      "08:00-12:00",
    )
  ) is none
}

test read_hour_of_day {
  "00:00" => 0
  "23:00" => 23
  "08:15" => none
  "8:00"  => none
}

test "glibc agrees with Stet's own calendar" (day: time.Date, hour: time.Hour, mark: Mark?) {
  text = "{day} {hour.zero_pad(2)}:00{mark?.letter else ""}"
  local = LocalHour { wall: WallHour(day.day_number() * 24 + hour), mark }
  expect read_period(text) == :hour(local) and local.text() == text
  expect read_period("{day}") == :days(day.day_number(), day.day_number() + 1)
}
