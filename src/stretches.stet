// Looks for a shifted stretch, in which each hour has its neighbor's quantity in place of its own.
import ./clock_table { ClockTable, Hour, Span }
import ./runs { Comparison }
import ./slips { Shift }

// Their quantity in this hour is the one that we have next to it. A schedule that's only for the
// period has nothing to move in from outside it.
spec fn has_neighbors_kwh(comparison: Comparison, shift: Shift, hour: Hour) -> Bool {
  comparison.theirs.at(hour) == comparison.our_kwh(hour - shift.hours)
    or (comparison.theirs.at(hour) == 0
      and not (comparison.period.start <= hour - shift.hours < comparison.period.end))
}

fn is_shifted(comparison: Comparison, shift: Shift, hour: Hour) -> Bool {
  claim result == has_neighbors_kwh(comparison, shift, hour)

  source = hour - shift.hours
  comparison.theirs.at(hour) == comparison.ours.at(source)
    or (comparison.theirs.at(hour) == 0 and not comparison.period.has(source))
}

// What a shift drops or doubles, if it begins or ends just before the hour `edge`.
spec fn kwh_at_edge(comparison: Comparison, shift: Shift, edge: Int) -> Int {
  comparison.our_kwh(min(edge, edge - shift.hours))
}

// A shift changes the total only by what's at its edges, so one with empty edges loses no power.
pub proof fn only_edges_change_the_total(
  comparison: Comparison,
  shift: Shift,
  start: Hour,
  end: Hour,
) {
  require start <= end
  claim range_list(start, end)
      .sum(hour => comparison.our_kwh(hour - shift.hours) - comparison.our_kwh(hour))
    == shift.hours * (kwh_at_edge(comparison, shift, start) - kwh_at_edge(comparison, shift, end))
  decreases end - start

  if start < end {
    only_edges_change_the_total(comparison, shift, start, end - 1)
  }
}

// The shift may have gone on from `edge` to `at`, which is near a clock change or ends the period.
spec fn reaches(
  comparison: Comparison,
  shift: Shift,
  edge: Hour,
  at: Hour,
  clock: ClockTable,
) -> Bool {
  (at == comparison.period.start or at == comparison.period.end or clock.is_near_change(at))
    and every hour in min(edge, at)..max(edge, at) { has_neighbors_kwh(comparison, shift, hour) }
}

spec fn is_excused(
  comparison: Comparison,
  shift: Shift,
  edge: Hour,
  direction: Int,
  clock: ClockTable,
) -> Bool {
  kwh_at_edge(comparison, shift, edge) == 0 or any at: Hour {
    (if direction < 0 { at <= edge } else { at >= edge })
      and reaches(comparison, shift, edge, at, clock)
  }
}

// Whatever is delivered at the edge of a shift gets dropped or doubled. That can only be blamed on
// the shift at a clock change or an end of the period. A flat load hides where a shift really ends,
// so this follows it outward from `edge`, with a `direction` of -1 or 1.
fn is_plausible_edge(
  comparison: Comparison,
  shift: Shift,
  edge: Hour,
  direction: Int,
  clock: ClockTable,
) -> Bool {
  require direction is -1 | 1
  claim result == is_excused(comparison, shift, edge, direction, clock)

  if comparison.ours.at(if shift is :late { edge - 1 } else { edge }) == 0 { return true }

  var at = edge
  while at != comparison.period.start
      and at != comparison.period.end
      and not clock.changes_near(at) {
    invariant if direction < 0 { at <= edge } else { at >= edge }
    invariant every passed: Hour {
      if edge <= passed < at or at < passed <= edge {
        not reaches(comparison, shift, edge, passed, clock)
      }
    }

    if not is_shifted(comparison, shift, min(at, at + direction)) { return false }
    at += direction
  }

  prove reaches(comparison, shift, edge, at, clock)
  true
}

// The rule for a shifted stretch, as NOTES.md gives it.
pub spec fn explains(span: Span, shift: Shift, comparison: Comparison, clock: ClockTable) -> Bool {
  opaque
  runs = comparison.runs
  runs.size > 0
    and span.start == runs[0].span.start
    and span.end == runs[runs.size - 1].span.end
    and span.end - span.start >= 2
    and (every hour in span.start..span.end { has_neighbors_kwh(comparison, shift, hour) })
    and (runs.sum(run => run.gap * (run.span.end - run.span.start)) == 0
      or (is_excused(comparison, shift, span.start, -1, clock)
        and is_excused(comparison, shift, span.end, 1, clock)))
}

// Returns the hours from the first difference to the last, if they have all been shifted.
pub fn find(comparison: Comparison, shift: Shift, clock: ClockTable) -> Span? {
  claim every span: Span { (result == span) == explains(span, shift, comparison, clock) }

  claim if result is some(span) {
    every hour in comparison.period.start..comparison.period.end {
      if span.has(hour) {
        comparison.theirs.at(hour) == comparison.ours.at(hour - shift.hours)
          or (comparison.theirs.at(hour) == 0 and not comparison.period.has(hour - shift.hours))
      } else {
        comparison.theirs.at(hour) == comparison.ours.at(hour)
      }
    }
  }

  span = try comparison.extent()

  // One wrong hour is too little to show a shift.
  if span.size() < 2 { return none }
  for hour in span.start..span.end {
    if not is_shifted(comparison, shift, hour) { return none }
  }

  keeps_total = comparison.runs.sum(run => run.gap * run.span.size()) == 0
  has_plausible_edges = is_plausible_edge(comparison, shift, span.start, -1, clock)
    and is_plausible_edge(comparison, shift, span.end, 1, clock)
  if keeps_total or has_plausible_edges { span } else { none }
}
