import ./profile { Profile }
import ./samples { germany, span_of, trades }

const quarter = "Q,A,buy,2027-Q4,base,1000000\n"
const month = "M,A,sell,2027-10,peak,50001\n"
const hour_sold = "H,A,sell,2027-10-31 02:00B,base,40\n"

// Their schedule is the net of the trades as they have booked them.
fn found_by_check(our_rows: Str, their_rows: Str, period: Str? = none) -> List<Explanation> {
  ours = trades(our_rows)
  find(
    ours,
    Comparison(profile.net(ours), profile.net(trades(their_rows)), span_of(period)),
    germany(),
  )
}

fn blames(row: Size, slip: Slip) -> Explanation { :mistakes([Mistake { row, slip }]) }

test "an omitted trade is named, odd kilowatt-hours and all" {
  all = quarter + month + hour_sold
  expect found_by_check(all, month + hour_sold) == [blames(0, :omitted)]
  expect found_by_check(all, quarter + hour_sold) == [blames(1, :omitted)]
  expect found_by_check(all, quarter + month) == [blames(2, :omitted)]
}

test "two omitted trades, or one that's a kilowatt-hour off, explain nothing" {
  expect found_by_check(quarter + month + hour_sold, quarter) == []
  expect found_by_check(quarter + month, "{quarter}X,A,buy,2027-10-01 08:00,base,1") == []
}

test "a trade that's missing from one day is omitted only if that day is all that's compared" {
  theirs = "D,A,buy,2027-11-01,base,240"
  ours = "M,A,buy,2027-11,base,7200\nX,A,buy,2027-11,base,720"
  expect found_by_check(ours, theirs, "2027-11-01") == [blames(1, :omitted)]
  expect found_by_check(ours, "{ours}\nD,A,sell,2027-11-01,base,24") == []
}

test "a trade in the wrong one of the repeated hours is shifted" {
  theirs = "{quarter}H,A,sell,2027-10-31 02:00A,base,40"
  expect found_by_check(quarter + hour_sold, theirs).has(blames(1, :shifted(:early)))
}

test "a trade that's two hours off isn't named as shifted" {
  expect found_by_check(hour_sold, "H,A,sell,2027-10-31 04:00,base,40") == []
}

test "a schedule that agrees needs no explanation" {
  expect found_by_check(quarter + hour_sold, quarter, "2027-11") == []
}

// Few products, so that generated trades overlap around the long day.
table Product     | cells: Str {
  weekday_peak    | "2027-10-29,peak"
  weekday_offpeak | "2027-10-29,offpeak"
  saturday        | "2027-10-30,base"
  long_day        | "2027-10-31,base"
  first_repeat    | "2027-10-31 02:00A,base"
  second_repeat   | "2027-10-31 02:00B,base"
}

type SmallTotal = Int where 1 <= it <= 1000
data Deal { product: Product, side: trade.Side, total: SmallTotal }
type Deals = List<Deal> where 1 <= it.size <= 6

test "any omission or shift that changes the schedule is found, and no other slip" (
  deals: Deals,
  choice: u8,
  slip: Slip,
  is_one_day: Bool,
) {
  var text = ""
  for id, deal in deals {
    text.add("{id},A,{deal.side.name},{deal.product.cells},{deal.total}\n")
  }

  ours = trades(text)
  chosen = Int(choice) % ours.size

  var theirs = Profile {}
  for index, booked in ours {
    if index == chosen and slip is :omitted { continue }
    step = if index == chosen and slip is :shifted(shift) { shift.hours } else { 0 }
    factor = match (index == chosen, slip) {
      (true, :doubled) => 2
      (true, :reversed) => -1
      else => 1
    }

    for delivery in booked.deliveries() {
      theirs.kwh.get_or_insert(delivery.hour + step, 0) += factor * delivery.kwh
    }
  }

  period = span_of(if is_one_day { "2027-10-31" } else { none })
  comparison = Comparison(profile.net(ours), theirs, period)
  expect find(ours, comparison, germany()).has(blames(chosen, slip))
    == (not comparison.agrees() and slip is :omitted | :shifted(_))
}
