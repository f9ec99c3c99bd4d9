import ./periods
import ./samples { german_rows }

test "changes may be just two days apart" {
  clock = read("utc,offset\n2026-10-25 01:00,+01:00\n2026-10-27 01:00,+02:00")
  expect periods.read("2026-10-26", clock).size() == 24
}

test "changes may be 366 days apart by UTC, and not an hour more" {
  (before, after) = each(("+01:00", "+02:00"), ("+02:00", "+01:00"))
  first_row = "utc,offset\n2026-10-25 01:00,{before}"
  expect periods.read("2027-01-15", read("{first_row}\n2027-10-26 01:00,{after}")).size() == 24
  expect read("{first_row}\n2027-10-26 02:00,{after}") fails Refusal { message }
    and message.starts_with("line 3: a change must come at most 366 days")
}

test "a table that can't be right is refused" {
  (second_row, complaint) = each(
    ("", "the table needs a change before"),
    ("2027-10-31 01:00,+01:00", "line 3: a change must"),  // The spring change is missing.
    ("2027-03-28 01:00,+03:00", "line 3: a change must"),
    ("2026-03-29 01:00,+02:00", "line 3: a change must"),
    ("2026-10-27 00:00,+02:00", "line 3: a change must"),
    ("2028-10-29 01:00,+01:00", "line 3: a change must move"),  // It's too late as well.
    ("2027-03-28 01:00,+01:30", "isn't an offset"),
    ("2027-03-28 01:00,02:00", "isn't an offset"),
    ("2027-03-28,+02:00", "isn't an hour"),
  )

  expect read("utc,offset\n2026-10-25 01:00,+01:00\n{second_row}") fails Refusal { message }
    and message.contains(complaint)
}

test "whichever rows the German table loses, it's accepted only if they were at its ends" {
  kept = german_rows.filter(_ => each(true, false))
  rows_left = kept.join("\n")
  if kept.size >= 2 and german_rows.join("\n").contains(rows_left) {
    expect read("utc,offset\n{rows_left}").changes.size == kept.size
  } else {
    expect read("utc,offset\n{rows_left}") fails Refusal { .. }
  }
}
