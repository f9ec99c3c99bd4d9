// Hour 0 gets the first quantity, and so on. `none` leaves an hour unlisted.
fn profile_of(quantities: [Int?]) -> Profile {
  var profile = Profile {}
  for hour, quantity in reverse quantities {
    if quantity is some(kwh) { profile.kwh[hour] = kwh }
  }

  profile
}

fn described(ours: [Int?], theirs: [Int?], period: Span = clock_table.all_time) -> Text {
  found = Comparison(profile_of(ours), profile_of(theirs), period).runs
  found.map(run => "{run.span.start}..{run.span.end}: {run.gap}").join(", ")
}

test "a run lasts while the difference stays the same" {
  expect described([5, 6, 7, 7], [4, 5, 6, 9]) == "0..3: -1, 3..4: 2"
}

test "an hour that agrees, or that nobody lists, ends a run" {
  expect described([5, 5, 5], [4, 5, 4]) == "0..1: -1, 2..3: -1"
  expect described([5, none, 5], [4, none, 4]) == "0..1: -1, 2..3: -1"
}

test "an hour that only one side lists is compared with zero" {
  expect described([5, none, 0, none], [none, 3, none, 0]) == "0..1: -5, 1..2: 3"
  expect described([], []) == ""
}

test "a run is cut off at the ends of the period" {
  expect described([5, 5, 5, 5], [4, 4, 4, 4], Span { start: 1, end: 3 }) == "1..3: -1"
}

test "a comparison that's narrowed to a period has that period's runs" {
  ours = profile_of([5, 5, none, 5, 5, none])
  theirs = profile_of([4, 4, none, 5, 4, 3])
  start = each(-1..7)
  period = Span { start, end: start + each(1..5) }
  expect Comparison(ours, theirs, clock_table.all_time).during(period).runs
    == Comparison(ours, theirs, period).runs
}
