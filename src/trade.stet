// One trade, and how its total is spread over its hours.
import ./clock_table { Hour }

// Far more than the world uses in a year, and small enough that no difference overflows.
pub const max_kwh = 1_000_000_000_000_000_000

pub type Total = Int where 1 <= it <= max_kwh

pub type Side = buy | sell

pub type Hours = List<Hour> where it.size > 0 and every i in 1..it.size { it[i - 1] < it[i] }

// Trades for the same product share one list of hours.
pub data Trade { id: Text, counterparty: Text, side: Side, total: Total, hours: Frozen<Hours> }

// Here and in schedules, power that we receive is positive, and power that we deliver is negative.
pub data Delivery { hour: Hour, kwh: Int }

pub spec fn Trade.signed(self, kwh: Int) -> Int {
  if @side is :buy { kwh } else { -kwh }
}

// Every hour gets the same, and the earliest hours get one each of what's left over.
pub spec fn Trade.delivers(self, hour: Int) -> Int {
  position = @hours.find(hour) else return 0
  @signed(@total / @hours.size + if position < @total % @hours.size { 1 } else { 0 })
}

// The quantity for the hour at this position in `hours`.
fn Trade.share(self, position: Int) -> Int {
  kwh = @total / @hours.size + if position < @total % @hours.size { 1 } else { 0 }
  if @side is :buy { kwh } else { -kwh }
}

pub fn Trade.deliveries(self) -> List<Delivery> {
  claim result.sum(delivery => delivery.kwh) == @signed(@total)
  claim result.size == @hours.size and every i, hour in @hours { result[i].hour == hour }
  claim every delivery in result { delivery.kwh == @delivers(delivery.hour) }

  // No hour runs against the trade, or is a whole kilowatt-hour away from an even share.
  claim every delivery in result {
    @signed(delivery.kwh) >= 0
      and -@hours.size < @signed(delivery.kwh) * @hours.size - @total < @hours.size
  }

  var deliveries = List<Delivery>()
  for position, hour in @hours {
    invariant deliveries.sum(delivery => delivery.kwh)
      == @signed(position * (@total / @hours.size) + min(position, @total % @hours.size))

    deliveries.push(Delivery { hour, kwh: @share(position) })
  }

  deliveries
}

pub fn Trade.kwh_at(self, hour: Hour) -> Int {
  claim result == @delivers(hour)

  position = @hours.partition_point(each => each < hour)
  if @hours.get(position) == hour { @share(position) } else { 0 }
}
