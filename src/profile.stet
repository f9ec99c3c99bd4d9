// Quantities by the hour: either the net of some trades, or a counterparty's schedule.
import ./clock_table { Hour }
import ./trade { Trade }

pub data Profile { kwh: Map<Hour, Int> = Map() }

// An hour that isn't listed has no delivery.
pub fn Profile.at(self, hour: Hour) -> Int { @kwh.get(hour) else 0 }

fn Profile.add(edit self, trade: Trade) {
  claim every hour: Hour { @at(hour) == (old self).at(hour) + trade.delivers(hour) }

  deliveries = trade.deliveries()
  for done, delivery in deliveries {
    invariant every hour: Hour {
      @at(hour)
        == (old self).at(hour)
          + if trade.hours[..done].has(hour) { trade.delivers(hour) } else { 0 }
    }

    @kwh.get_or_insert(delivery.hour, 0) += delivery.kwh
  }
}

pub fn net(trades: [Trade]) -> Profile {
  claim every hour: Hour { result.at(hour) == trades.sum(trade => trade.delivers(hour)) }

  var profile = Profile {}
  for trade in trades { profile.add(trade) }

  profile
}
