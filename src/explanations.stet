// Looks for one mistake that accounts for all the differences in a schedule.
import ./clock_table { Hour }
import ./runs { Comparison }
import ./trade { Trade }

pub table Shift | hours: Int {
  early         | -1
  late          | 1
}

// What a schedule may have done with one trade.
pub type Slip = omitted | shifted(Shift)

pub type Explanation = trade(id: Text, Slip)

const slips: [Slip; 3] = [:omitted, :shifted(:early), :shifted(:late)]

// What the trade contributes to an hour of a schedule that has made this slip.
spec fn scheduled(trade: Trade, slip: Slip, hour: Int) -> Int {
  match slip {
    :omitted => 0
    :shifted(shift) => trade.delivers(hour - shift.hours)
  }
}

spec fn slip_gap(trade: Trade, slip: Slip, hour: Int) -> Int {
  scheduled(trade, slip, hour) - trade.delivers(hour)
}

fn gap_from(trade: Trade, slip: Slip, hour: Hour) -> Int {
  claim result == slip_gap(trade, slip, hour)

  moved_here = if slip is :shifted(shift) { trade.kwh_at(hour - shift.hours) } else { 0 }
  moved_here - trade.kwh_at(hour)
}

// Says whether our net would equal their schedule, if we made the same slip.
fn slip_explains(trade: Trade, slip: Slip, comparison: Comparison) -> Bool {
  claim result == every hour in comparison.period.start..comparison.period.end {
    comparison.theirs.at(hour)
      == comparison.ours.at(hour) - trade.delivers(hour) + scheduled(trade, slip, hour)
  }

  // Nearly every trade is ruled out here, by the first difference.
  fits_runs(trade, slip, comparison) and fits_own_hours(trade, slip, comparison)
}

fn fits_runs(trade: Trade, slip: Slip, comparison: Comparison) -> Bool {
  claim result == every run in comparison.runs {
    every hour in run.span.start..run.span.end { slip_gap(trade, slip, hour) == run.gap }
  }

  for run in comparison.runs {
    for hour in run.span.start..run.span.end {
      if gap_from(trade, slip, hour) != run.gap { return false }
    }
  }

  true
}

// The slip mustn't change an hour that agrees, either.
fn fits_own_hours(trade: Trade, slip: Slip, comparison: Comparison) -> Bool {
  spec period = comparison.period
  claim if result {
    every hour in period.start..period.end {
      slip_gap(trade, slip, hour) == 0 or slip_gap(trade, slip, hour) == comparison.gap_at(hour)
    }
  }

  claim if not result {
    any hour in period.start..period.end { slip_gap(trade, slip, hour) != comparison.gap_at(hour) }
  }

  step = if slip is :shifted(shift) { shift.hours } else { 0 }
  trade.hours.all(hour => {
    fits_hour(trade, slip, comparison, hour) and fits_hour(trade, slip, comparison, hour + step)
  })
}

fn fits_hour(trade: Trade, slip: Slip, comparison: Comparison, hour: Hour) -> Bool {
  claim result
    == (not comparison.period.has(hour) or slip_gap(trade, slip, hour) == comparison.gap_at(hour))

  not comparison.period.has(hour)
    or gap_from(trade, slip, hour) == comparison.theirs.at(hour) - comparison.ours.at(hour)
}

// Returns every mistake that would explain the differences on its own.
pub fn find(trades: [Trade], comparison: Comparison) -> List<Explanation> {
  var found = List<Explanation>()
  if comparison.agrees() { return found }
  for slip in slips {
    for trade in trades {
      if slip_explains(trade, slip, comparison) { found.push(:trade(trade.id, slip)) }
    }
  }

  found
}
