// What a schedule may have done with one trade, and how that changes each hour.
import ./clock_table { Hour }
import ./trade { Trade }

pub table Shift | hours: Int {
  early         | -1
  late          | 1
}

pub type Slip = omitted | doubled | reversed | shifted(Shift)

// What the trade contributes to an hour of a schedule that has made this slip.
spec fn scheduled(trade: Trade, slip: Slip, hour: Int) -> Int {
  match slip {
    :omitted => 0
    :doubled => 2 * trade.delivers(hour)
    :reversed => -trade.delivers(hour)
    :shifted(shift) => trade.delivers(hour - shift.hours)
  }
}

pub spec fn slip_gap(trade: Trade, slip: Slip, hour: Int) -> Int {
  scheduled(trade, slip, hour) - trade.delivers(hour)
}

pub fn gap_from(trade: Trade, slip: Slip, hour: Hour) -> Int {
  claim result == slip_gap(trade, slip, hour)

  booked = trade.kwh_at(hour)
  match slip {
    :omitted => -booked
    :doubled => booked
    :reversed => -2 * booked
    :shifted(shift) => trade.kwh_at(hour - shift.hours) - booked
  }
}
