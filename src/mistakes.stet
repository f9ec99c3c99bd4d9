// Looks for mistakes in our trades that together account for all the differences in a schedule.
import ./clock_table { Hour }
import ./explanations { Slip }
import ./runs { Comparison }
import ./trade { Trade }

// `row` is the trade's position among our trades with the counterparty.
pub data Mistake { row: Size, slip: Slip }

// In the order in which they're reported.
const slips: [Slip; 5] = [:omitted, :doubled, :reversed, :shifted(:early), :shifted(:late)]

fn fits_hour(mistakes: [Mistake], trades: [Trade], comparison: Comparison, hour: Hour) -> Bool {
  not comparison.period.has(hour)
    or comparison.theirs.at(hour) - comparison.ours.at(hour)
      == mistakes.sum(mistake => explanations.gap_from(trades[mistake.row], mistake.slip, hour))
}

// Only the hours that differ, and those in or next to a mistaken trade, can fail to fit.
fn fits(mistakes: [Mistake], trades: [Trade], comparison: Comparison) -> Bool {
  for run in comparison.runs {
    for hour in run.span.start..run.span.end {
      if not fits_hour(mistakes, trades, comparison, hour) { return false }
    }
  }

  for mistake in mistakes {
    for hour in trades[mistake.row].hours {
      for near in hour - 1..hour + 2 {
        if not fits_hour(mistakes, trades, comparison, near) { return false }
      }
    }
  }

  true
}

// Returns the first `wanted` explanations, in order.
pub fn find(trades: [Trade], comparison: Comparison, wanted: Int) -> List<List<Mistake>> {
  var found = List<List<Mistake>>()
  for row in 0..trades.size {
    for slip in slips {
      mistake = Mistake { row, slip }
      if found.size < wanted and fits([mistake], trades, comparison) { found.push([mistake]) }
    }
  }

  found
}
