import ./hour_names
import ./profile { Profile }
import ./samples { germany, trades }

pub const one_trade = "T,A,buy,2027-06-01 01:00,base,5"

// That trade, against their quantities from 00:00 on.
pub fn against_one_trade(theirs: [Int]) -> Comparison {
  midnight = hour_names.read("2027-06-01 00:00", germany())
  var schedule = Profile {}
  for index, kwh in theirs { schedule.kwh[midnight + index] = kwh }
  Comparison(profile.net(trades(one_trade)), schedule, clock_table.all_time)
}

// A search hardly ever gets this far with mistakes that don't fit.
test "mistakes only fit if the hours that agree still do" {
  late = [Mistake { row: 0, slip: :shifted(:late) }]
  expect fits(late, trades(one_trade), against_one_trade([0, 0, 5]))
  expect not fits(late, trades(one_trade), against_one_trade(each([0, 0, 0], [0, 5, 5], [1, 0, 5])))
}
