// A mistake in one of our trades, and whether some of them account for a schedule's differences.
import ./clock_table { Hour }
import ./runs { Comparison }
import ./slips { Slip }
import ./trade { Trade }

// `row` is the trade's position among our trades with the counterparty.
pub data Mistake { row: Size, slip: Slip }

// What making this mistake would add to our net in an hour.
pub spec fn Mistake.gap(self, trades: [Trade], hour: Int) -> Int {
  trade = trades.get(@row) else return 0
  slips.slip_gap(trade, @slip, hour)
}

pub spec fn explains_hour(
  mistakes: [Mistake],
  trades: [Trade],
  comparison: Comparison,
  hour: Hour,
) -> Bool {
  comparison.theirs.at(hour)
    == comparison.ours.at(hour) + mistakes.sum(mistake => mistake.gap(trades, hour))
}

// Each mistake is about a later trade than the one before it, and our net would equal their
// schedule if we made them all.
pub spec fn explains(mistakes: [Mistake], trades: [Trade], comparison: Comparison) -> Bool {
  opaque
  (every mistake in mistakes { mistake.row < trades.size })
    and (every i in 1..mistakes.size { mistakes[i - 1].row < mistakes[i].row })
    and every hour in comparison.period.start..comparison.period.end {
      explains_hour(mistakes, trades, comparison, hour)
    }
}

pub spec fn can_explain(count: Int, trades: [Trade], comparison: Comparison) -> Bool {
  any mistakes: List<Mistake> {
    mistakes.size == count and explains(mistakes, trades, comparison)
  }
}

// What making all of these mistakes would add to our net in an hour.
fn total_gap(mistakes: [Mistake], trades: [Trade], hour: Hour) -> Int {
  claim result == mistakes.sum(mistake => mistake.gap(trades, hour))

  mistakes.sum(mistake => slips.gap_from(trades[mistake.row], mistake.slip, hour))
}

fn fits_runs(mistakes: [Mistake], trades: [Trade], comparison: Comparison) -> Bool {
  claim result == every run in comparison.runs {
    every hour in run.span.start..run.span.end { explains_hour(mistakes, trades, comparison, hour) }
  }

  for run in comparison.runs {
    for hour in run.span.start..run.span.end {
      if total_gap(mistakes, trades, hour) != run.gap { return false }
    }
  }

  true
}

fn fits_hour(mistakes: [Mistake], trades: [Trade], comparison: Comparison, hour: Hour) -> Bool {
  claim result
    == (not comparison.period.has(hour) or explains_hour(mistakes, trades, comparison, hour))

  not comparison.period.has(hour)
    or total_gap(mistakes, trades, hour) == comparison.theirs.at(hour) - comparison.ours.at(hour)
}

// Tries all of the mistakes in the hours that `one` could change: its trade's own, and those that
// it's shifted to.
fn fits_own_hours(
  mistakes: [Mistake],
  trades: [Trade],
  comparison: Comparison,
  one: Mistake,
) -> Bool {
  spec period = comparison.period
  claim if result {
    every hour in period.start..period.end {
      one.gap(trades, hour) == 0 or explains_hour(mistakes, trades, comparison, hour)
    }
  }

  claim if not result {
    any hour in period.start..period.end { not explains_hour(mistakes, trades, comparison, hour) }
  }

  step = if one.slip is :shifted(shift) { shift.hours } else { 0 }
  trades[one.row].hours.all(hour => {
    fits_hour(mistakes, trades, comparison, hour)
      and (step == 0 or fits_hour(mistakes, trades, comparison, hour + step))
  })
}

// Only the hours that differ, and those that a mistake changes, can fail to fit.
pub fn fits(mistakes: [Mistake], trades: [Trade], comparison: Comparison) -> Bool {
  claim result == explains(mistakes, trades, comparison)

  for i in 1..mistakes.size {
    if mistakes[i - 1].row >= mistakes[i].row { return false }
  }

  // Nearly every wrong guess is ruled out by the first difference.
  fits_runs(mistakes, trades, comparison)
    and mistakes.all(one => fits_own_hours(mistakes, trades, comparison, one))
}
