// Chooses what `explain` says about a schedule that differs.
import ./calendar { Day }
import ./clock_table { ClockTable }
import ./explanations { Explanation }
import ./mistakes { Mistake, Search }
import ./runs { Comparison }
import ./trade { Trade }

const max_lines = 3

// A shifted stretch or a move counts as one mistake, and never combines with others.
pub type Cause = mistakes(List<Mistake>) | stretch(Explanation)

// The first explanations with the fewest mistakes, and whether more of them fit.
pub data Verdict { causes: List<Cause>, has_others: Bool }

spec fn Cause.size(self) -> Int {
  if self is :mistakes(made) { made.size } else { 1 }
}

spec fn Cause.explains(self, trades: [Trade], comparison: Comparison, clock: ClockTable) -> Bool {
  match self {
    :mistakes(made) => 1 <= made.size <= 3 and mistakes.explains(made, trades, comparison)
    :stretch(explanation) => explanations.is_stretch(explanation, comparison, clock)
  }
}

// Each cause explains the differences. If anything does, there's a cause, and none is longer.
spec fn Verdict.is_right(self, trades: [Trade], comparison: Comparison, clock: ClockTable) -> Bool {
  opaque
  (every cause in @causes { cause.explains(trades, comparison, clock) }) and every other: Cause {
    if other.explains(trades, comparison, clock) {
      @causes.size > 0 and every cause in @causes { cause.size() <= other.size() }
    }
  }
}

fn judge(trades: [Trade], comparison: Comparison, clock: ClockTable) -> Verdict {
  require not comparison.agrees()
  claim result.is_right(trades, comparison, clock)

  // With no trades to blame, `check`'s search finds just the stretches and moves.
  stretches = explanations.find([], comparison, clock)
  prove every each: Explanation {
    stretches.has(each) == explanations.is_stretch(each, comparison, clock)
  }

  prove not mistakes.can_explain(0, trades, comparison)

  search = Search(trades, comparison)
  wanted = max_lines + 1
  var found = search.singles(wanted)
  if found.is_empty() and stretches.is_empty() {
    found = search.pairs(wanted)
    if found.is_empty() { found = search.triples(wanted) }
  }

  causes = found.map(made => Cause.mistakes(made)) + stretches.map(each => Cause.stretch(each))
  prove every cause in causes { cause.explains(trades, comparison, clock) }
  prove every count in 1..4 {
    if mistakes.can_explain(count, trades, comparison) {
      causes.size > 0 and every cause in causes { cause.size() <= count }
    }
  }

  prove if stretches.size > 0 {
    causes.size > 0 and every cause in causes { cause.size() == 1 }
  }

  Verdict { causes: causes.first_items(max_lines), has_others: causes.size > max_lines }
}

// Consecutive days, from `first` to `last`, that each differ and have this verdict.
pub data DayGroup { first: Day, last: Day, differing_hours: Int, verdict: Verdict }

fn judge_days(trades: [Trade], comparison: Comparison, clock: ClockTable) -> List<DayGroup> {
  var groups = List<DayGroup>()
  extent = comparison.extent() else return groups
  for day in clock.wall(extent.start).day()..clock.wall(extent.end - 1).day() + 1 {
    that_day = comparison.during(clock.hours_of(day))
    if that_day.agrees() { continue }

    differing_hours = that_day.differing_hours()
    verdict = judge(trades, that_day, clock)
    if edit groups.last() is some(group) and group.last == day - 1 and group.verdict == verdict {
      group.last = day
      group.differing_hours += differing_hours
    } else {
      groups.push(DayGroup { first: day, last: day, differing_hours, verdict })
    }
  }

  groups
}

pub data Diagnosis { verdict: Verdict, days: List<DayGroup> }

const hours_in_longest_day = 25

pub fn diagnose(trades: [Trade], comparison: Comparison, clock: ClockTable) -> Diagnosis {
  require not comparison.agrees()
  claim result.verdict.is_right(trades, comparison, clock)

  verdict = judge(trades, comparison, clock)
  is_day_or_hour = comparison.period.end <= comparison.period.start + hours_in_longest_day
  if is_day_or_hour or not verdict.causes.is_empty() { return Diagnosis { verdict, days: [] } }
  Diagnosis { verdict, days: judge_days(trades, comparison, clock) }
}
