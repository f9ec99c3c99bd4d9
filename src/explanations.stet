// Looks for one mistake that accounts for all the differences in a schedule.
import ./clock_table { ClockTable, Hour, Span }
import ./moves
import ./runs { Comparison }
import ./slips { Shift, Slip }
import ./stretches
import ./trade { Trade }

pub type Explanation =
  | trade(id: Text, Slip)
  | schedule(Span, Shift)  // Each of these hours has its neighbor's quantity in place of its own.
  | moved(Span, Shift)     // What's due in these hours has been taken out, and added an hour away.

// The slips that `check` looks for.
const checked_slips: [Slip; 3] = [:omitted, :shifted(:early), :shifted(:late)]

// Our net would equal their schedule, if we made the same slip.
spec fn explains(trade: Trade, slip: Slip, comparison: Comparison) -> Bool {
  opaque
  every hour in comparison.period.start..comparison.period.end {
    comparison.theirs.at(hour)
      == comparison.ours.at(hour) - trade.delivers(hour) + slips.scheduled(trade, slip, hour)
  }
}

fn slip_explains(trade: Trade, slip: Slip, comparison: Comparison) -> Bool {
  claim result == explains(trade, slip, comparison)

  // Nearly every trade is ruled out here, by the first difference.
  fits_runs(trade, slip, comparison) and fits_own_hours(trade, slip, comparison)
}

fn fits_runs(trade: Trade, slip: Slip, comparison: Comparison) -> Bool {
  claim result == every run in comparison.runs {
    every hour in run.span.start..run.span.end { slips.slip_gap(trade, slip, hour) == run.gap }
  }

  for run in comparison.runs {
    for hour in run.span.start..run.span.end {
      if slips.gap_from(trade, slip, hour) != run.gap { return false }
    }
  }

  true
}

// The slip mustn't change an hour that agrees, either.
fn fits_own_hours(trade: Trade, slip: Slip, comparison: Comparison) -> Bool {
  spec period = comparison.period
  claim if result {
    every hour in period.start..period.end {
      slips.slip_gap(trade, slip, hour) == 0
        or slips.slip_gap(trade, slip, hour) == comparison.gap_at(hour)
    }
  }

  claim if not result {
    any hour in period.start..period.end {
      slips.slip_gap(trade, slip, hour) != comparison.gap_at(hour)
    }
  }

  step = if slip is :shifted(shift) { shift.hours } else { 0 }
  trade.hours.all(hour => {
    fits_hour(trade, slip, comparison, hour) and fits_hour(trade, slip, comparison, hour + step)
  })
}

fn fits_hour(trade: Trade, slip: Slip, comparison: Comparison, hour: Hour) -> Bool {
  claim result
    == (not comparison.period.has(hour)
      or slips.slip_gap(trade, slip, hour) == comparison.gap_at(hour))

  not comparison.period.has(hour)
    or slips.gap_from(trade, slip, hour) == comparison.theirs.at(hour) - comparison.ours.at(hour)
}

// A trade is named as omitted or shifted exactly when the schedule differs, and that slip explains
// it. It's never named with another slip.
pub spec fn names_the_right_trades(
  found: [Explanation],
  trades: [Trade],
  comparison: Comparison,
) -> Bool {
  every id: Text {
    every slip: Slip {
      found.has(:trade(id, slip))
        == (comparison.runs.size > 0
          and slip is :omitted | :shifted(_)
          and any trade in trades { trade.id == id and explains(trade, slip, comparison) })
    }
  }
}

// With nothing due on either side, a move is also a shifted stretch, and is named just as that.
spec fn is_only_moved(span: Span, shift: Shift, comparison: Comparison, clock: ClockTable) -> Bool {
  moves.explains(span, shift, comparison)
    and every other: Span { not stretches.explains(other, shift, comparison, clock) }
}

// Whether `check` names this as a shifted stretch or a move.
pub spec fn is_stretch(
  explanation: Explanation,
  comparison: Comparison,
  clock: ClockTable,
) -> Bool {
  match explanation {
    :trade(_, _) => false
    :schedule(span, shift) => stretches.explains(span, shift, comparison, clock)
    :moved(span, shift) => is_only_moved(span, shift, comparison, clock)
  }
}

pub spec fn names_the_right_stretches(
  found: [Explanation],
  comparison: Comparison,
  clock: ClockTable,
) -> Bool {
  every span: Span {
    every shift: Shift {
      found.has(:schedule(span, shift)) == stretches.explains(span, shift, comparison, clock)
        and found.has(:moved(span, shift)) == is_only_moved(span, shift, comparison, clock)
    }
  }
}

// The cause is one of these trades with one of these slips, and it explains the differences.
spec fn is_among(
  cause: Explanation,
  trades: [Trade],
  tried: [Slip],
  comparison: Comparison,
) -> Bool {
  cause is :trade(id, slip)
    and tried.has(slip)
    and any trade in trades { trade.id == id and explains(trade, slip, comparison) }
}

// Returns every mistake that would explain the differences on its own.
pub fn find(trades: [Trade], comparison: Comparison, clock: ClockTable) -> List<Explanation> {
  claim names_the_right_trades(result, trades, comparison)
  claim names_the_right_stretches(result, comparison, clock)

  var found = List<Explanation>()
  if comparison.agrees() { return found }
  for slips_tried, slip in checked_slips {
    invariant every cause: Explanation {
      found.has(cause) == is_among(cause, trades, checked_slips[..slips_tried], comparison)
    }

    spec before = found
    for tried, trade in trades {
      invariant every cause: Explanation {
        found.has(cause)
          == (before.has(cause) or is_among(cause, trades[..tried], [slip], comparison))
      }

      if slip_explains(trade, slip, comparison) { found.push(:trade(trade.id, slip)) }
    }
  }

  for tried, shift in Shift.all {
    invariant every span: Span {
      every each: Shift {
        found.has(:schedule(span, each))
          == (Shift.all[..tried].has(each) and stretches.explains(span, each, comparison, clock))
      }
    }

    invariant every span: Span {
      every each: Shift {
        found.has(:moved(span, each))
          == (Shift.all[..tried].has(each) and is_only_moved(span, each, comparison, clock))
      }
    }

    if stretches.find(comparison, shift, clock) is some(span) {
      found.push(:schedule(span, shift))
    } else if moves.find(comparison, shift) is some(span) {
      found.push(:moved(span, shift))
    }
  }

  found
}
