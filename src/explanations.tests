import ./hour_names
import ./profile { Profile }
import ./samples { germany, span_of }

// Lays both sides' quantities on the hours from `first`, with no trades to blame.
fn shifts(first: Str, ours: [Int], theirs: [Int], period: Str? = none) -> Text {
  start = hour_names.read(first, germany())
  var our_profile = Profile {}, their_profile = Profile {}
  for index, kwh in ours { our_profile.kwh[start + index] = kwh }
  for index, kwh in theirs { their_profile.kwh[start + index] = kwh }
  found = stretches_and_moves(Comparison(our_profile, their_profile, span_of(period)), germany())
  found
    .map(explanation => match explanation {
      :shifted_stretch(span, shift) => "{span.start - start}..{span.end - start} {shift.name}"
      :move(span, shift) => "{span.start - start}..{span.end - start} moved {shift.name}"
      :mistakes(_) => panic("there are no trades")
    })
    .join(", ")
}

const ordinary_day = "2027-06-01 00:00"

test "a whole schedule may be early or late" {
  expect shifts(ordinary_day, [0, 5, 5, 8, 0], [0, 0, 5, 5, 8]) == "1..5 late"
  expect shifts(ordinary_day, [0, 5, 5, 8, 0], [5, 5, 8, 0, 0]) == "0..4 early"
}

test "a part of a schedule may be shifted, on top of a flat load" {
  expect shifts(ordinary_day, [3, 5, 8, 3, 3], [3, 3, 5, 8, 3]) == "1..4 late"
}

test "hours that are moved leave a hole, and add to the hour that they reach" {
  expect shifts(ordinary_day, [3, 5, 8, 3], [3, 0, 13, 3]) == "1..2 moved late"
  expect shifts(ordinary_day, [3, 5, 8, 3], [8, 8, 0, 3]) == "1..3 moved early"
  expect shifts(ordinary_day, [3, 5, 8, 0], [3, 5, 0, 8]) == "2..3 moved late"
  expect shifts(ordinary_day, [3, 5, 8, 3], [3, 0, 14, 3]) == ""
  expect shifts(ordinary_day, [3, 5, 8, 3], [3, 1, 12, 3]) == ""
  expect shifts(ordinary_day, [3, 5, 8, 3], [3, 0, 8, 8]) == ""
}

test "a shift doesn't explain a wrong quantity, or power that has gone missing" {
  expect shifts(ordinary_day, [0, 5, 5, 8, 0], [0, 0, 5, 5, 9]) == ""
  expect shifts(ordinary_day, [0, 5, 8, 0], [0, 0, 5, 0]) == ""
  expect shifts(ordinary_day, [0, 5, 8, 0], [0, 8, 0, 0]) == ""
  expect shifts(ordinary_day, [0, 5, 5, 0], [0, 0, 5, 0]) == ""
}

test "a schedule that misses the clock change loses an hour, and is shifted from there" {
  ours = [3, 3, 3, 3, 3, 3, 3, 8, 3, 3]
  theirs = [3, 3, 3, 3, 3, 3, 8, 3, 3, 0]
  expect shifts("2027-10-31 00:00", ours, theirs) == "6..10 early"
  expect shifts(ordinary_day, ours, theirs) == ""
}

// Each of these stretches drops or doubles power at one edge, which is just before the hour at the
// index `edge`. Nothing is delivered at its other edge.
table Lossy     | ours: [Int; 5]  | theirs: [Int; 5] | edge: Int | found: Str {
  doubles_first | [3, 5, 8, 0, 2] | [3, 3, 5, 8, 2]  | 1         | "1..4 late"
  drops_first   | [3, 5, 8, 0, 2] | [3, 8, 0, 0, 2]  | 1         | "1..3 early"
  drops_last    | [2, 0, 5, 8, 3] | [2, 0, 0, 5, 3]  | 4         | "2..4 late"
  doubles_last  | [2, 0, 5, 8, 3] | [2, 5, 8, 3, 3]  | 4         | "1..4 early"
}

fn hours_after(hour: Str, count: Int) -> Text {
  clock = germany()
  hour_names.write(hour_names.read(hour, clock) + count, clock)
}

test "power may be dropped or doubled up to one hour from a clock change" {
  stretch = each(Lossy.all)
  distance = each(-3..4)
  first = hours_after(each("2027-03-28 03:00", "2027-10-31 02:00B"), distance - stretch.edge)
  expected = if distance.abs() <= 1 { stretch.found } else { "" }
  expect shifts(first, stretch.ours, stretch.theirs) == expected
}

test "power may be dropped or doubled at an end of the period, but not an hour inside it" {
  stretch = each(Lossy.all)
  distance = each(0..3)
  edge = if stretch is :doubles_first | :drops_first { distance } else { 24 - distance }
  first = hours_after(ordinary_day, edge - stretch.edge)
  expected = if distance == 0 { stretch.found } else { "" }
  expect shifts(first, stretch.ours, stretch.theirs, "2027-06-01") == expected
}

test "a flat load carries an edge outward, but only as far as it stays flat" {
  distance = each(-5..6)
  first = hours_after("2027-10-31 02:00B", distance - 4)

  // The first difference is `distance` hours after the change, and the shift may have begun up to
  // two hours before that.
  expect shifts(first, [9, 3, 3, 3, 5, 8, 0], [9, 3, 3, 3, 3, 5, 8])
    == if -1 <= distance <= 3 { "4..7 late" } else { "" }

  // Here the differences end there, and the shift may have gone on for two more hours.
  expect shifts(first, [0, 0, 5, 3, 3, 3, 9], [0, 0, 0, 5, 3, 3, 9])
    == if -3 <= distance <= 1 { "2..4 late" } else { "" }
}

test "a clock change at one edge doesn't excuse the other" {
  first = each("2027-10-31 02:00A", "2027-10-30 23:00")
  expect shifts(first, [3, 5, 8, 4, 2], [3, 3, 5, 8, 2]) == ""
  expect shifts(first, [3, 5, 8, 4, 2], [3, 8, 4, 2, 2]) == ""
}

test "one wrong hour isn't a shift, even at a clock change" {
  expect shifts("2027-10-31 02:00A", [3, 5, 8], [3, each(3, 8), 8]) == ""
}

test "a shift may run past the ends of the period" {
  ours = List.filled_by(26, hour => hour + 1)
  for first_hour in [0, 1] {
    theirs = [0, first_hour] + ours[1..24]
    expect shifts("2027-05-31 23:00", ours, theirs, "2027-06-01") == "1..25 late"
  }
}

type SmallKwh = Int where -2 <= it <= 2
type SmallNet = List<SmallKwh> where 1 <= it.size <= 8

// The quantities are small, so that the load is often flat or has holes.
test "moving any stretch of our net by an hour is explained" (
  net: SmallNet,
  from: u8,
  count: u8,
  shift: Shift,
) {
  start = hour_names.read(each(ordinary_day, "2027-10-31 00:00"), germany())
  first = Int(from) % net.size
  last = first + Int(count) % (net.size - first)
  var ours = Profile {}, theirs = Profile {}
  for index, kwh in net {
    ours.kwh[start + index] = kwh
    step = if first <= index <= last { shift.hours } else { 0 }
    theirs.kwh.get_or_insert(start + index + step, 0) += kwh
  }

  comparison = Comparison(ours, theirs, clock_table.all_time)
  expect stretches_and_moves(comparison, germany()).is_empty() == comparison.agrees()
}
