// A mistake in one of our trades, and whether some of them account for a schedule's differences.
import ./clock_table { Hour }
import ./runs { Comparison }
import ./slips { Slip }
import ./trade { Trade }

// `row` is the trade's position among our trades with the counterparty.
pub data Mistake { row: Size, slip: Slip }

// What making this mistake would add to our net in an hour.
pub spec fn Mistake.gap(self, trades: [Trade], hour: Int) -> Int {
  trade = trades.get(@row) else return 0
  slips.slip_gap(trade, @slip, hour)
}

pub spec fn explains_hour(
  mistakes: [Mistake],
  trades: [Trade],
  comparison: Comparison,
  hour: Hour,
) -> Bool {
  comparison.theirs.at(hour)
    == comparison.ours.at(hour) + mistakes.sum(mistake => mistake.gap(trades, hour))
}

// Each mistake is about a later trade than the one before it, and our net would equal their
// schedule if we made them all.
pub spec fn explains(mistakes: [Mistake], trades: [Trade], comparison: Comparison) -> Bool {
  opaque
  (every mistake in mistakes { mistake.row < trades.size })
    and (every i in 1..mistakes.size { mistakes[i - 1].row < mistakes[i].row })
    and every hour in comparison.period.start..comparison.period.end {
      explains_hour(mistakes, trades, comparison, hour)
    }
}

pub spec fn can_explain(count: Int, trades: [Trade], comparison: Comparison) -> Bool {
  any mistakes: List<Mistake> {
    mistakes.size == count and explains(mistakes, trades, comparison)
  }
}

spec fn is_near(trade: Trade, hour: Int) -> Bool {
  any own in trade.hours { own - 1 <= hour <= own + 1 }
}

fn fits_hour(mistakes: [Mistake], trades: [Trade], comparison: Comparison, hour: Hour) -> Bool {
  claim result
    == (not comparison.period.has(hour) or explains_hour(mistakes, trades, comparison, hour))

  not comparison.period.has(hour)
    or comparison.theirs.at(hour) - comparison.ours.at(hour)
      == mistakes.sum(mistake => slips.gap_from(trades[mistake.row], mistake.slip, hour))
}

fn fits_near(mistakes: [Mistake], trades: [Trade], comparison: Comparison, trade: Trade) -> Bool {
  claim result == every hour in comparison.period.start..comparison.period.end {
    not is_near(trade, hour) or explains_hour(mistakes, trades, comparison, hour)
  }

  trade.hours.all(own => {
    fits_hour(mistakes, trades, comparison, own - 1)
      and fits_hour(mistakes, trades, comparison, own)
      and fits_hour(mistakes, trades, comparison, own + 1)
  })
}

// Only the hours that differ, and those in or next to a mistaken trade, can fail to fit.
pub fn fits(mistakes: [Mistake], trades: [Trade], comparison: Comparison) -> Bool {
  claim result == explains(mistakes, trades, comparison)

  for i in 1..mistakes.size {
    if mistakes[i - 1].row >= mistakes[i].row { return false }
  }

  for run in comparison.runs {
    for hour in run.span.start..run.span.end {
      if not fits_hour(mistakes, trades, comparison, hour) { return false }
    }
  }

  if not mistakes.all(mistake => fits_near(mistakes, trades, comparison, trades[mistake.row])) {
    return false
  }

  prove every run in comparison.runs {
    every hour in run.span.start..run.span.end { explains_hour(mistakes, trades, comparison, hour) }
  }

  prove every hour in comparison.period.start..comparison.period.end {
    explains_hour(mistakes, trades, comparison, hour)
  }

  true
}
