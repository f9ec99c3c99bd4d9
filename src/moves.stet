// Looks for a move, in which all that's due in some hours is taken out, and added an hour away.
import ./clock_table { Span }
import ./runs { Comparison }
import ./slips { Shift }

spec fn kwh_within(comparison: Comparison, span: Span, hour: Int) -> Int {
  if span.start <= hour < span.end { comparison.our_kwh(hour) } else { 0 }
}

// Our net would equal their schedule, if we moved all that's due in `span` by an hour. The span
// begins and ends with a delivery, and is compared both where it was and where it lands.
pub spec fn explains(span: Span, shift: Shift, comparison: Comparison) -> Bool {
  opaque
  period = comparison.period
  span.start < span.end
    and comparison.ours.at(span.start) != 0
    and comparison.our_kwh(span.end - 1) != 0
    and period.start <= min(span.start, span.start + shift.hours)
    and max(span.end, span.end + shift.hours) <= period.end
    and every hour in period.start..period.end {
      comparison.theirs.at(hour)
        == comparison.ours.at(hour)
          - kwh_within(comparison, span, hour)
          + kwh_within(comparison, span, hour - shift.hours)
    }
}

// A move's differences run from the hour that it empties to the last one that it reaches.
proof fn extent_of_move(span: Span, shift: Shift, comparison: Comparison) {
  require explains(span, shift, comparison)

  spec runs = comparison.runs
  spec first = min(span.start, span.start + shift.hours)
  spec end = max(span.end, span.end + shift.hours)
  claim runs.size > 0 and runs[0].span.start == first and runs[runs.size - 1].span.end == end

  prove comparison.gap_at(first) != 0 and comparison.gap_at(end - 1) != 0
  prove every run in runs { first <= run.span.start and run.span.end <= end }
}

// Returns the hours that have been moved, where they were before the move.
pub fn find(comparison: Comparison, shift: Shift) -> Span? {
  claim every span: Span { (result == span) == explains(span, shift, comparison) }

  prove every span: Span {
    if explains(span, shift, comparison) {
      comparison.runs.size > 0
        and comparison.runs[0].span.start == min(span.start, span.start + shift.hours)
        and comparison.runs[comparison.runs.size - 1].span.end
          == max(span.end, span.end + shift.hours)
    }
  } by {
    if explains(span, shift, comparison) { extent_of_move(span, shift, comparison) }
  }

  Span { start, end } = try comparison.extent()
  span = if shift is :late { Span { start, end: end - 1 } } else { Span { start: start + 1, end } }
  for hour in start..end {
    stayed = if span.has(hour) { 0 } else { comparison.ours.at(hour) }
    arrived = if span.has(hour - shift.hours) { comparison.ours.at(hour - shift.hours) } else { 0 }
    if comparison.theirs.at(hour) != stayed + arrived { return none }
  }

  span
}
