import ./clock_table { Span }
import ./profile
import ./samples { germany, trades }

const quarter = "Q,A,buy,2027-Q4,base,1000000\n"
const month = "M,A,sell,2027-10,peak,50001\n"
const hour_sold = "H,A,sell,2027-10-31 02:00B,base,40\n"

fn span_of(period: Str?) -> Span {
  if period is some(text) { germany().read_period(text) } else { clock_table.all_time }
}

// Their schedule is the net of the trades as they have booked them.
fn explain(our_rows: Str, their_rows: Str, period: Str? = none) -> List<Explanation> {
  ours = trades(our_rows)
  find(ours, Comparison(profile.net(ours), profile.net(trades(their_rows)), span_of(period)))
}

test "an omitted trade is named, odd kilowatt-hours and all" {
  all = quarter + month + hour_sold
  expect explain(all, month + hour_sold) == [:trade("Q", :omitted)]
  expect explain(all, quarter + hour_sold) == [:trade("M", :omitted)]
  expect explain(all, quarter + month) == [:trade("H", :omitted)]
}

test "two omitted trades, or one that's a kilowatt-hour off, explain nothing" {
  expect explain(quarter + month + hour_sold, quarter) == []
  expect explain(quarter + month, "{quarter}X,A,buy,2027-10-01 08:00,base,1") == []
}

test "a trade that's missing from one day is omitted only if that day is all that's compared" {
  theirs = "D,A,buy,2027-11-01,base,240"
  ours = "M,A,buy,2027-11,base,7200\nX,A,buy,2027-11,base,720"
  expect explain(ours, theirs, "2027-11-01") == [:trade("X", :omitted)]
  expect explain(ours, "{ours}\nD,A,sell,2027-11-01,base,24") == []
}

test "a trade in the wrong one of the repeated hours is shifted" {
  theirs = "{quarter}H,A,sell,2027-10-31 02:00A,base,40"
  expect explain(quarter + hour_sold, theirs).has(:trade("H", :shifted(:early)))
}

test "a trade that's two hours off isn't" {
  expect explain(hour_sold, "H,A,sell,2027-10-31 04:00,base,40") == []
}

test "a schedule that agrees needs no explanation" {
  expect explain(quarter + hour_sold, quarter, "2027-11") == []
}
