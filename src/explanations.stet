// Looks for one mistake that accounts for all the differences in a schedule.
import ./clock_table { ClockTable, Hour, Span }
import ./runs { Comparison }
import ./trade { Trade }

pub table Shift | hours: Int {
  early         | -1
  late          | 1
}

// What a schedule may have done with one trade.
pub type Slip = omitted | doubled | reversed | shifted(Shift)

pub type Explanation =
  | trade(id: Text, Slip)
  | schedule(Span, Shift)  // Each of these hours has its neighbor's quantity in place of its own.
  | moved(Span, Shift)     // What's due in these hours has been taken out, and added an hour away.

// The slips that `check` looks for.
const slips: [Slip; 3] = [:omitted, :shifted(:early), :shifted(:late)]

// What the trade contributes to an hour of a schedule that has made this slip.
spec fn scheduled(trade: Trade, slip: Slip, hour: Int) -> Int {
  match slip {
    :omitted => 0
    :doubled => 2 * trade.delivers(hour)
    :reversed => -trade.delivers(hour)
    :shifted(shift) => trade.delivers(hour - shift.hours)
  }
}

pub spec fn slip_gap(trade: Trade, slip: Slip, hour: Int) -> Int {
  scheduled(trade, slip, hour) - trade.delivers(hour)
}

pub fn gap_from(trade: Trade, slip: Slip, hour: Hour) -> Int {
  claim result == slip_gap(trade, slip, hour)

  booked = trade.kwh_at(hour)
  match slip {
    :omitted => -booked
    :doubled => booked
    :reversed => -2 * booked
    :shifted(shift) => trade.kwh_at(hour - shift.hours) - booked
  }
}

// Our net would equal their schedule, if we made the same slip.
spec fn explains(trade: Trade, slip: Slip, comparison: Comparison) -> Bool {
  opaque
  every hour in comparison.period.start..comparison.period.end {
    comparison.theirs.at(hour)
      == comparison.ours.at(hour) - trade.delivers(hour) + scheduled(trade, slip, hour)
  }
}

fn slip_explains(trade: Trade, slip: Slip, comparison: Comparison) -> Bool {
  claim result == explains(trade, slip, comparison)

  // Nearly every trade is ruled out here, by the first difference.
  fits_runs(trade, slip, comparison) and fits_own_hours(trade, slip, comparison)
}

fn fits_runs(trade: Trade, slip: Slip, comparison: Comparison) -> Bool {
  claim result == every run in comparison.runs {
    every hour in run.span.start..run.span.end { slip_gap(trade, slip, hour) == run.gap }
  }

  for run in comparison.runs {
    for hour in run.span.start..run.span.end {
      if gap_from(trade, slip, hour) != run.gap { return false }
    }
  }

  true
}

// The slip mustn't change an hour that agrees, either.
fn fits_own_hours(trade: Trade, slip: Slip, comparison: Comparison) -> Bool {
  spec period = comparison.period
  claim if result {
    every hour in period.start..period.end {
      slip_gap(trade, slip, hour) == 0 or slip_gap(trade, slip, hour) == comparison.gap_at(hour)
    }
  }

  claim if not result {
    any hour in period.start..period.end { slip_gap(trade, slip, hour) != comparison.gap_at(hour) }
  }

  step = if slip is :shifted(shift) { shift.hours } else { 0 }
  trade.hours.all(hour => {
    fits_hour(trade, slip, comparison, hour) and fits_hour(trade, slip, comparison, hour + step)
  })
}

fn fits_hour(trade: Trade, slip: Slip, comparison: Comparison, hour: Hour) -> Bool {
  claim result
    == (not comparison.period.has(hour) or slip_gap(trade, slip, hour) == comparison.gap_at(hour))

  not comparison.period.has(hour)
    or gap_from(trade, slip, hour) == comparison.theirs.at(hour) - comparison.ours.at(hour)
}

// Their quantity in this hour is the one that we have next to it. A schedule that's only for the
// period has nothing to move in from outside it.
spec fn has_moved(comparison: Comparison, shift: Shift, hour: Hour) -> Bool {
  comparison.theirs.at(hour) == our_kwh(comparison, hour - shift.hours)
    or (comparison.theirs.at(hour) == 0
      and not (comparison.period.start <= hour - shift.hours < comparison.period.end))
}

spec fn our_kwh(comparison: Comparison, hour: Int) -> Int {
  if Int.min_value() <= hour <= Int.max_value() { comparison.ours.at(hour) } else { 0 }
}

fn is_shifted(comparison: Comparison, shift: Shift, hour: Hour) -> Bool {
  claim result == has_moved(comparison, shift, hour)

  source = hour - shift.hours
  comparison.theirs.at(hour) == comparison.ours.at(source)
    or (comparison.theirs.at(hour) == 0 and not comparison.period.has(source))
}

// What a shift drops or doubles, if it begins or ends just before the hour `edge`.
spec fn kwh_at_edge(comparison: Comparison, shift: Shift, edge: Int) -> Int {
  our_kwh(comparison, min(edge, edge - shift.hours))
}

// A shift changes the total only by what's at its edges, so one with empty edges loses no power.
pub proof fn only_edges_change_the_total(
  comparison: Comparison,
  shift: Shift,
  start: Hour,
  end: Hour,
) {
  require start <= end
  claim range_list(start, end)
      .sum(hour => our_kwh(comparison, hour - shift.hours) - our_kwh(comparison, hour))
    == shift.hours * (kwh_at_edge(comparison, shift, start) - kwh_at_edge(comparison, shift, end))
  decreases end - start

  if start < end {
    only_edges_change_the_total(comparison, shift, start, end - 1)
  }
}

// The shift may have gone on from `edge` to `at`, which is near a clock change or ends the period.
spec fn reaches(
  comparison: Comparison,
  shift: Shift,
  edge: Hour,
  at: Hour,
  clock: ClockTable,
) -> Bool {
  (at == comparison.period.start or at == comparison.period.end or clock.is_near_change(at))
    and every hour in min(edge, at)..max(edge, at) { has_moved(comparison, shift, hour) }
}

spec fn is_excused(
  comparison: Comparison,
  shift: Shift,
  edge: Hour,
  direction: Int,
  clock: ClockTable,
) -> Bool {
  kwh_at_edge(comparison, shift, edge) == 0 or any at: Hour {
    (if direction < 0 { at <= edge } else { at >= edge })
      and reaches(comparison, shift, edge, at, clock)
  }
}

// Whatever is delivered at the edge of a shift gets dropped or doubled. That can only be blamed on
// the shift at a clock change or an end of the period. A flat load hides where a shift really ends,
// so this follows it outward from `edge`, with a `direction` of -1 or 1.
fn is_plausible_edge(
  comparison: Comparison,
  shift: Shift,
  edge: Hour,
  direction: Int,
  clock: ClockTable,
) -> Bool {
  require direction is -1 | 1
  claim result == is_excused(comparison, shift, edge, direction, clock)

  if comparison.ours.at(if shift is :late { edge - 1 } else { edge }) == 0 { return true }

  var at = edge
  while at != comparison.period.start
      and at != comparison.period.end
      and not clock.changes_near(at) {
    invariant if direction < 0 { at <= edge } else { at >= edge }
    invariant every passed: Hour {
      if edge <= passed < at or at < passed <= edge {
        not reaches(comparison, shift, edge, passed, clock)
      }
    }

    if not is_shifted(comparison, shift, min(at, at + direction)) { return false }
    at += direction
  }

  prove reaches(comparison, shift, edge, at, clock)
  true
}

// The rule for a shifted stretch, as NOTES.md gives it.
spec fn is_shifted_stretch(
  span: Span,
  shift: Shift,
  comparison: Comparison,
  clock: ClockTable,
) -> Bool {
  opaque
  runs = comparison.runs
  runs.size > 0
    and span.start == runs[0].span.start
    and span.end == runs[runs.size - 1].span.end
    and span.end - span.start >= 2
    and (every hour in span.start..span.end { has_moved(comparison, shift, hour) })
    and (runs.sum(run => run.gap * (run.span.end - run.span.start)) == 0
      or (is_excused(comparison, shift, span.start, -1, clock)
        and is_excused(comparison, shift, span.end, 1, clock)))
}

// Returns the hours from the first difference to the last, if they have all been shifted.
fn shifted_span(comparison: Comparison, shift: Shift, clock: ClockTable) -> Span? {
  claim every span: Span {
    (result == span) == is_shifted_stretch(span, shift, comparison, clock)
  }

  claim if result is some(span) {
    every hour in comparison.period.start..comparison.period.end {
      if span.has(hour) {
        comparison.theirs.at(hour) == comparison.ours.at(hour - shift.hours)
          or (comparison.theirs.at(hour) == 0 and not comparison.period.has(hour - shift.hours))
      } else {
        comparison.theirs.at(hour) == comparison.ours.at(hour)
      }
    }
  }

  span = try comparison.extent()

  // One wrong hour is too little to show a shift.
  if span.size() < 2 { return none }
  for hour in span.start..span.end {
    if not is_shifted(comparison, shift, hour) { return none }
  }

  keeps_total = comparison.runs.sum(run => run.gap * run.span.size()) == 0
  has_plausible_edges = is_plausible_edge(comparison, shift, span.start, -1, clock)
    and is_plausible_edge(comparison, shift, span.end, 1, clock)
  if keeps_total or has_plausible_edges { span } else { none }
}

spec fn kwh_within(comparison: Comparison, span: Span, hour: Int) -> Int {
  if span.start <= hour < span.end { our_kwh(comparison, hour) } else { 0 }
}

// Our net would equal their schedule, if we moved all that's due in `span` by an hour. The span
// begins and ends with a delivery, and is compared both where it was and where it lands.
spec fn is_moved_stretch(span: Span, shift: Shift, comparison: Comparison) -> Bool {
  opaque
  period = comparison.period
  span.start < span.end
    and comparison.ours.at(span.start) != 0
    and our_kwh(comparison, span.end - 1) != 0
    and period.start <= min(span.start, span.start + shift.hours)
    and max(span.end, span.end + shift.hours) <= period.end
    and every hour in period.start..period.end {
      comparison.theirs.at(hour)
        == comparison.ours.at(hour)
          - kwh_within(comparison, span, hour)
          + kwh_within(comparison, span, hour - shift.hours)
    }
}

// A move's differences run from the hour that it empties to the last one that it reaches.
proof fn extent_of_move(span: Span, shift: Shift, comparison: Comparison) {
  require is_moved_stretch(span, shift, comparison)

  spec runs = comparison.runs
  spec first = min(span.start, span.start + shift.hours)
  spec end = max(span.end, span.end + shift.hours)
  claim runs.size > 0 and runs[0].span.start == first and runs[runs.size - 1].span.end == end

  prove comparison.gap_at(first) != 0 and comparison.gap_at(end - 1) != 0
  prove every run in runs { first <= run.span.start and run.span.end <= end }
}

fn moved_span(comparison: Comparison, shift: Shift) -> Span? {
  claim every span: Span {
    (result == span) == is_moved_stretch(span, shift, comparison)
  }

  prove every span: Span {
    if is_moved_stretch(span, shift, comparison) {
      comparison.runs.size > 0
        and comparison.runs[0].span.start == min(span.start, span.start + shift.hours)
        and comparison.runs[comparison.runs.size - 1].span.end
          == max(span.end, span.end + shift.hours)
    }
  } by {
    if is_moved_stretch(span, shift, comparison) { extent_of_move(span, shift, comparison) }
  }

  Span { start, end } = try comparison.extent()
  span = if shift is :late { Span { start, end: end - 1 } } else { Span { start: start + 1, end } }
  for hour in start..end {
    stayed = if span.has(hour) { 0 } else { comparison.ours.at(hour) }
    arrived = if span.has(hour - shift.hours) { comparison.ours.at(hour - shift.hours) } else { 0 }
    if comparison.theirs.at(hour) != stayed + arrived { return none }
  }

  span
}

// A trade is named as omitted or shifted exactly when the schedule differs, and that slip explains
// it. It's never named with another slip.
pub spec fn names_the_right_trades(
  found: [Explanation],
  trades: [Trade],
  comparison: Comparison,
) -> Bool {
  every id: Text {
    every slip: Slip {
      found.has(:trade(id, slip))
        == (comparison.runs.size > 0
          and slip is :omitted | :shifted(_)
          and any trade in trades { trade.id == id and explains(trade, slip, comparison) })
    }
  }
}

// With nothing due on either side, a move is also a shifted stretch, and is named just as that.
spec fn is_only_moved(span: Span, shift: Shift, comparison: Comparison, clock: ClockTable) -> Bool {
  is_moved_stretch(span, shift, comparison)
    and every other: Span { not is_shifted_stretch(other, shift, comparison, clock) }
}

// Whether `check` names this as a shifted stretch or a move.
pub spec fn is_stretch(
  explanation: Explanation,
  comparison: Comparison,
  clock: ClockTable,
) -> Bool {
  match explanation {
    :trade(_, _) => false
    :schedule(span, shift) => is_shifted_stretch(span, shift, comparison, clock)
    :moved(span, shift) => is_only_moved(span, shift, comparison, clock)
  }
}

pub spec fn names_the_right_stretches(
  found: [Explanation],
  comparison: Comparison,
  clock: ClockTable,
) -> Bool {
  every span: Span {
    every shift: Shift {
      found.has(:schedule(span, shift)) == is_shifted_stretch(span, shift, comparison, clock)
        and found.has(:moved(span, shift)) == is_only_moved(span, shift, comparison, clock)
    }
  }
}

// The cause is one of these trades with one of these slips, and it explains the differences.
spec fn is_among(
  cause: Explanation,
  trades: [Trade],
  tried: [Slip],
  comparison: Comparison,
) -> Bool {
  cause is :trade(id, slip)
    and tried.has(slip)
    and any trade in trades { trade.id == id and explains(trade, slip, comparison) }
}

// Returns every mistake that would explain the differences on its own.
pub fn find(trades: [Trade], comparison: Comparison, clock: ClockTable) -> List<Explanation> {
  claim names_the_right_trades(result, trades, comparison)
  claim names_the_right_stretches(result, comparison, clock)

  var found = List<Explanation>()
  if comparison.agrees() { return found }
  for slips_tried, slip in slips {
    invariant every cause: Explanation {
      found.has(cause) == is_among(cause, trades, slips[..slips_tried], comparison)
    }

    spec before = found
    for tried, trade in trades {
      invariant every cause: Explanation {
        found.has(cause)
          == (before.has(cause) or is_among(cause, trades[..tried], [slip], comparison))
      }

      if slip_explains(trade, slip, comparison) { found.push(:trade(trade.id, slip)) }
    }
  }

  for tried, shift in Shift.all {
    invariant every span: Span {
      every each: Shift {
        found.has(:schedule(span, each))
          == (Shift.all[..tried].has(each) and is_shifted_stretch(span, each, comparison, clock))
      }
    }

    invariant every span: Span {
      every each: Shift {
        found.has(:moved(span, each))
          == (Shift.all[..tried].has(each) and is_only_moved(span, each, comparison, clock))
      }
    }

    if shifted_span(comparison, shift, clock) is some(span) {
      found.push(:schedule(span, shift))
    } else if moved_span(comparison, shift) is some(span) {
      found.push(:moved(span, shift))
    }
  }

  found
}
