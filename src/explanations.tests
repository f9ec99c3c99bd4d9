import ./clock_table { Span }
import ./hour_names
import ./periods
import ./profile { Profile }
import ./samples { germany, trades }

const quarter = "Q,A,buy,2027-Q4,base,1000000\n"
const month = "M,A,sell,2027-10,peak,50001\n"
const hour_sold = "H,A,sell,2027-10-31 02:00B,base,40\n"

fn span_of(period: Str?) -> Span {
  if period is some(text) { periods.read(text, germany()) } else { clock_table.all_time }
}

// Their schedule is the net of the trades as they have booked them.
fn found_by_check(our_rows: Str, their_rows: Str, period: Str? = none) -> List<Explanation> {
  ours = trades(our_rows)
  find(
    ours,
    Comparison(profile.net(ours), profile.net(trades(their_rows)), span_of(period)),
    germany(),
  )
}

test "an omitted trade is named, odd kilowatt-hours and all" {
  all = quarter + month + hour_sold
  expect found_by_check(all, month + hour_sold) == [:trade("Q", :omitted)]
  expect found_by_check(all, quarter + hour_sold) == [:trade("M", :omitted)]
  expect found_by_check(all, quarter + month) == [:trade("H", :omitted)]
}

test "two omitted trades, or one that's a kilowatt-hour off, explain nothing" {
  expect found_by_check(quarter + month + hour_sold, quarter) == []
  expect found_by_check(quarter + month, "{quarter}X,A,buy,2027-10-01 08:00,base,1") == []
}

test "a trade that's missing from one day is omitted only if that day is all that's compared" {
  theirs = "D,A,buy,2027-11-01,base,240"
  ours = "M,A,buy,2027-11,base,7200\nX,A,buy,2027-11,base,720"
  expect found_by_check(ours, theirs, "2027-11-01") == [:trade("X", :omitted)]
  expect found_by_check(ours, "{ours}\nD,A,sell,2027-11-01,base,24") == []
}

test "a trade in the wrong one of the repeated hours is shifted" {
  theirs = "{quarter}H,A,sell,2027-10-31 02:00A,base,40"
  expect found_by_check(quarter + hour_sold, theirs).has(:trade("H", :shifted(:early)))
}

test "a trade that's two hours off isn't named as shifted" {
  expect found_by_check(hour_sold, "H,A,sell,2027-10-31 04:00,base,40") == []
}

test "a schedule that agrees needs no explanation" {
  expect found_by_check(quarter + hour_sold, quarter, "2027-11") == []
}

// Lays both sides' quantities on the hours from `first`, with no trades to blame.
fn shifts(first: Str, ours: [Int], theirs: [Int], period: Str? = none) -> Text {
  start = hour_names.read(first, germany())
  var our_profile = Profile {}, their_profile = Profile {}
  for index, kwh in ours { our_profile.kwh[start + index] = kwh }
  for index, kwh in theirs { their_profile.kwh[start + index] = kwh }
  found = find([], Comparison(our_profile, their_profile, span_of(period)), germany())
  found
    .map(explanation => match explanation {
      :schedule(span, shift) => "{span.start - start}..{span.end - start} {shift.name}"
      :moved(span, shift) => "{span.start - start}..{span.end - start} moved {shift.name}"
      :trade(_, _) => panic("there are no trades")
    })
    .join(", ")
}

const ordinary_day = "2027-06-01 00:00"

test "a whole schedule may be early or late" {
  expect shifts(ordinary_day, [0, 5, 5, 8, 0], [0, 0, 5, 5, 8]) == "1..5 late"
  expect shifts(ordinary_day, [0, 5, 5, 8, 0], [5, 5, 8, 0, 0]) == "0..4 early"
}

test "a part of a schedule may be shifted, on top of a flat load" {
  expect shifts(ordinary_day, [3, 5, 8, 3, 3], [3, 3, 5, 8, 3]) == "1..4 late"
}

test "hours that are moved leave a hole, and add to the hour that they reach" {
  expect shifts(ordinary_day, [3, 5, 8, 3], [3, 0, 13, 3]) == "1..2 moved late"
  expect shifts(ordinary_day, [3, 5, 8, 3], [8, 8, 0, 3]) == "1..3 moved early"
  expect shifts(ordinary_day, [3, 5, 8, 0], [3, 5, 0, 8]) == "2..3 moved late"
  expect shifts(ordinary_day, [3, 5, 8, 3], [3, 0, 14, 3]) == ""
  expect shifts(ordinary_day, [3, 5, 8, 3], [3, 1, 12, 3]) == ""
  expect shifts(ordinary_day, [3, 5, 8, 3], [3, 0, 8, 8]) == ""
}

test "a shift doesn't explain a wrong quantity, or power that has gone missing" {
  expect shifts(ordinary_day, [0, 5, 5, 8, 0], [0, 0, 5, 5, 9]) == ""
  expect shifts(ordinary_day, [0, 5, 8, 0], [0, 0, 5, 0]) == ""
  expect shifts(ordinary_day, [0, 5, 8, 0], [0, 8, 0, 0]) == ""
  expect shifts(ordinary_day, [0, 5, 5, 0], [0, 0, 5, 0]) == ""
}

test "a schedule that misses the clock change loses an hour, and is shifted from there" {
  ours = [3, 3, 3, 3, 3, 3, 3, 8, 3, 3]
  theirs = [3, 3, 3, 3, 3, 3, 8, 3, 3, 0]
  expect shifts("2027-10-31 00:00", ours, theirs) == "6..10 early"
  expect shifts(ordinary_day, ours, theirs) == ""
}

// Each of these stretches drops or doubles power at one edge, which is just before the hour at the
// index `edge`. Nothing is delivered at its other edge.
table Lossy     | ours: [Int; 5]  | theirs: [Int; 5] | edge: Int | found: Str {
  doubles_first | [3, 5, 8, 0, 2] | [3, 3, 5, 8, 2]  | 1         | "1..4 late"
  drops_first   | [3, 5, 8, 0, 2] | [3, 8, 0, 0, 2]  | 1         | "1..3 early"
  drops_last    | [2, 0, 5, 8, 3] | [2, 0, 0, 5, 3]  | 4         | "2..4 late"
  doubles_last  | [2, 0, 5, 8, 3] | [2, 5, 8, 3, 3]  | 4         | "1..4 early"
}

fn hours_after(hour: Str, count: Int) -> Text {
  clock = germany()
  hour_names.write(hour_names.read(hour, clock) + count, clock)
}

test "power may be dropped or doubled up to one hour from a clock change" {
  stretch = each(Lossy.all)
  distance = each(-3..4)
  first = hours_after(each("2027-03-28 03:00", "2027-10-31 02:00B"), distance - stretch.edge)
  expected = if distance.abs() <= 1 { stretch.found } else { "" }
  expect shifts(first, stretch.ours, stretch.theirs) == expected
}

test "power may be dropped or doubled at an end of the period, but not an hour inside it" {
  stretch = each(Lossy.all)
  distance = each(0..3)
  edge = if stretch is :doubles_first | :drops_first { distance } else { 24 - distance }
  first = hours_after(ordinary_day, edge - stretch.edge)
  expected = if distance == 0 { stretch.found } else { "" }
  expect shifts(first, stretch.ours, stretch.theirs, "2027-06-01") == expected
}

test "a flat load carries an edge outward, but only as far as it stays flat" {
  distance = each(-5..6)
  first = hours_after("2027-10-31 02:00B", distance - 4)

  // The first difference is `distance` hours after the change, and the shift may have begun up to
  // two hours before that.
  expect shifts(first, [9, 3, 3, 3, 5, 8, 0], [9, 3, 3, 3, 3, 5, 8])
    == if -1 <= distance <= 3 { "4..7 late" } else { "" }

  // Here the differences end there, and the shift may have gone on for two more hours.
  expect shifts(first, [0, 0, 5, 3, 3, 3, 9], [0, 0, 0, 5, 3, 3, 9])
    == if -3 <= distance <= 1 { "2..4 late" } else { "" }
}

test "a clock change at one edge doesn't excuse the other" {
  first = each("2027-10-31 02:00A", "2027-10-30 23:00")
  expect shifts(first, [3, 5, 8, 4, 2], [3, 3, 5, 8, 2]) == ""
  expect shifts(first, [3, 5, 8, 4, 2], [3, 8, 4, 2, 2]) == ""
}

test "one wrong hour isn't a shift, even at a clock change" {
  expect shifts("2027-10-31 02:00A", [3, 5, 8], [3, each(3, 8), 8]) == ""
}

test "a shift may run past the ends of the period" {
  ours = List.filled_by(26, hour => hour + 1)
  for first_hour in [0, 1] {
    theirs = [0, first_hour] + ours[1..24]
    expect shifts("2027-05-31 23:00", ours, theirs, "2027-06-01") == "1..25 late"
  }
}

type SmallKwh = Int where -2 <= it <= 2
type SmallNet = List<SmallKwh> where 1 <= it.size <= 8

// The quantities are small, so that the load is often flat or has holes.
test "moving any stretch of our net by an hour is explained" (
  net: SmallNet,
  from: u8,
  count: u8,
  shift: Shift,
) {
  start = hour_names.read(each(ordinary_day, "2027-10-31 00:00"), germany())
  first = Int(from) % net.size
  last = first + Int(count) % (net.size - first)
  var ours = Profile {}, theirs = Profile {}
  for index, kwh in net {
    ours.kwh[start + index] = kwh
    step = if first <= index <= last { shift.hours } else { 0 }
    theirs.kwh.get_or_insert(start + index + step, 0) += kwh
  }

  comparison = Comparison(ours, theirs, clock_table.all_time)
  expect find([], comparison, germany()).is_empty() == comparison.agrees()
}

// Few products, so that generated trades overlap around the long day.
table Product     | cells: Str {
  weekday_peak    | "2027-10-29,peak"
  weekday_offpeak | "2027-10-29,offpeak"
  saturday        | "2027-10-30,base"
  long_day        | "2027-10-31,base"
  first_repeat    | "2027-10-31 02:00A,base"
  second_repeat   | "2027-10-31 02:00B,base"
}

type SmallTotal = Int where 1 <= it <= 1000
data Deal { product: Product, side: trade.Side, total: SmallTotal }
type Deals = List<Deal> where 1 <= it.size <= 6

test "any omission or shift that changes the schedule is found, and no other slip" (
  deals: Deals,
  choice: u8,
  slip: Slip,
  is_one_day: Bool,
) {
  var text = ""
  for id, deal in deals {
    text.add("{id},A,{deal.side.name},{deal.product.cells},{deal.total}\n")
  }

  ours = trades(text)
  chosen = Int(choice) % ours.size

  var theirs = Profile {}
  for index, booked in ours {
    if index == chosen and slip is :omitted { continue }
    step = if index == chosen and slip is :shifted(shift) { shift.hours } else { 0 }
    factor = match (index == chosen, slip) {
      (true, :doubled) => 2
      (true, :reversed) => -1
      else => 1
    }

    for delivery in booked.deliveries() {
      theirs.kwh.get_or_insert(delivery.hour + step, 0) += factor * delivery.kwh
    }
  }

  period = span_of(if is_one_day { "2027-10-31" } else { none })
  comparison = Comparison(profile.net(ours), theirs, period)
  expect find(ours, comparison, germany()).has(:trade("{chosen}", slip))
    == (not comparison.agrees() and slip is :omitted | :shifted(_))
}
