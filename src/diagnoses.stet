// Chooses what `explain` says about a schedule that differs.
part proofs/diagnoses

import ./calendar { Day }
import ./clock_table { ClockTable, Span }
import ./explain_search { Search }
import ./explanations { Explanation }
import ./findings { Finding }
import ./mistakes
import ./periods
import ./runs { Comparison }
import ./trade { Trade }

const max_lines = 3

// The first explanations with the fewest mistakes, and whether more of them fit.
pub data Verdict { explanations: List<Explanation>, has_others: Bool }

spec fn size(explanation: Explanation) -> Int {
  if explanation is :mistakes(made) { made.size } else { 1 }
}

// Whether `explain` may give this for the differences.
spec fn is_allowed(
  explanation: Explanation,
  trades: [Trade],
  comparison: Comparison,
  clock: ClockTable,
) -> Bool {
  if explanation is :mistakes(made) {
    1 <= made.size <= 3 and mistakes.explains(made, trades, comparison)
  } else {
    explanation.is_stretch_or_move(comparison, clock)
  }
}

// Each explanation fits. If anything does, there's one, and none that's given is longer.
spec fn Verdict.is_right(self, trades: [Trade], comparison: Comparison, clock: ClockTable) -> Bool {
  opaque
  (every given in @explanations { is_allowed(given, trades, comparison, clock) })
    and every other: Explanation {
      if is_allowed(other, trades, comparison, clock) {
        @explanations.size > 0 and every given in @explanations { size(given) <= size(other) }
      }
    }
}

fn judge(trades: [Trade], comparison: Comparison, clock: ClockTable) -> Verdict {
  require not comparison.agrees()
  claim result.is_right(trades, comparison, clock)

  stretches_and_moves = explanations.stretches_and_moves(comparison, clock)
  prove not mistakes.can_explain(0, trades, comparison)

  search = Search(trades, comparison)
  wanted = max_lines + 1
  var found = search.singles(wanted)
  if found.is_empty() and stretches_and_moves.is_empty() {
    found = search.pairs(wanted)
    if found.is_empty() { found = search.triples(wanted) }
  }

  fitting = found.map(made => Explanation.mistakes(made)) + stretches_and_moves
  Verdict { explanations: fitting.first_items(max_lines), has_others: fitting.size > max_lines }
}

// Consecutive days, from `first` to `last`, that each differ and have this verdict.
pub data DayGroup { first: Day, last: Day, differing_hours: Int, verdict: Verdict }

spec fn DayGroup.has(self, hour: Int, clock: ClockTable) -> Bool {
  24 * @first <= clock.shows(hour) < 24 * (@last + 1)
}

// The group counts the hours that differ on its days, and each day has its verdict.
spec fn DayGroup.is_right(
  self,
  trades: [Trade],
  comparison: Comparison,
  clock: ClockTable,
) -> Bool {
  @first <= @last
    and (any span: Span {
      periods.is_span_of(span, @first, @last, clock)
        and @differing_hours == comparison.count_differing(span.start, span.end)
    })
    and every day in @first..@last + 1 { @verdict.is_right_on(day, trades, comparison, clock) }
}

spec fn Verdict.is_right_on(
  self,
  day: Int,
  trades: [Trade],
  comparison: Comparison,
  clock: ClockTable,
) -> Bool {
  any that_day: Comparison {
    identical(that_day.ours, comparison.ours)
      and identical(that_day.theirs, comparison.theirs)
      and periods.is_span_of(that_day.period, day, day, clock)
      and that_day.runs.size > 0
      and @is_right(trades, that_day, clock)
  }
}

// The groups are right, in order and apart, so each differing hour is counted in exactly one.
spec fn are_right(
  groups: [DayGroup],
  trades: [Trade],
  comparison: Comparison,
  clock: ClockTable,
) -> Bool {
  (every group in groups { group.is_right(trades, comparison, clock) })
    and (every i in 1..groups.size { groups[i - 1].last < groups[i].first })
    and every hour in comparison.period.start..comparison.period.end {
      comparison.gap_at(hour) == 0 or any group in groups { group.has(hour, clock) }
    }
}

fn judge_days(trades: [Trade], comparison: Comparison, clock: ClockTable) -> List<DayGroup> {
  claim are_right(result, trades, comparison, clock)

  var groups = List<DayGroup>()
  extent = comparison.extent() else return groups
  first_day = clock.wall(extent.start).day()
  last_day = clock.wall(extent.end - 1).day()
  prove every hour in extent.start..extent.end {
    24 * first_day <= clock.shows(hour) < 24 * (last_day + 1)
  } by {
    // The clock never goes back to an earlier day, so no difference lies outside these days.
    clock_table.never_runs_backward(clock, extent.start, hour)
    clock_table.never_runs_backward(clock, hour, extent.end - 1)
  }

  for day in first_day..last_day + 1 {
    invariant every group in groups {
      group.last < day and group.is_right(trades, comparison, clock)
    }

    invariant every hour in extent.start..extent.end {
      if comparison.gap_at(hour) != 0 and clock.shows(hour) < 24 * day {
        any group in groups { group.has(hour, clock) }
      }
    }

    that_day = comparison.during(periods.hours_of(day, clock))
    if that_day.agrees() { continue }

    differing_hours = that_day.differing_hours()
    verdict = judge(trades, that_day, clock)
    if edit groups.last() is some(group) and group.last == day - 1 and group.verdict == verdict {
      proof one_more_day(
        comparison, clock, group.first, day, that_day.period, group.differing_hours,
      )
      group.last = day
      group.differing_hours += differing_hours
    } else {
      groups.push(DayGroup { first: day, last: day, differing_hours, verdict })
    }
  }

  groups
}

pub data Diagnosis { verdict: Verdict, days: List<DayGroup> }

const hours_in_longest_day = 25

// Returns none if the schedule agrees or is missing, as `explain` then has nothing to add.
pub fn diagnose(finding: Finding, clock: ClockTable) -> Diagnosis? {
  spec period = finding.comparison.period
  claim (result is not none) == (finding.has_schedule and finding.comparison.runs.size > 0)
  claim if result is some(diagnosis) {
    diagnosis.verdict.is_right(finding.trades, finding.comparison, clock)
  }

  claim if result is some(diagnosis) {
    if diagnosis.verdict.explanations.is_empty() and period.end - period.start > 25 {
      are_right(diagnosis.days, finding.trades, finding.comparison, clock)
    } else {
      diagnosis.days.is_empty()
    }
  }

  Finding { trades, comparison, has_schedule, .. } = finding
  if comparison.agrees() or not has_schedule { return none }

  verdict = judge(trades, comparison, clock)
  is_within_a_day = comparison.period.end <= comparison.period.start + hours_in_longest_day
  needs_days = verdict.explanations.is_empty() and not is_within_a_day
  Diagnosis { verdict, days: if needs_days { judge_days(trades, comparison, clock) } else { [] } }
}
