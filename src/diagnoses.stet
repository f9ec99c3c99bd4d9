// Chooses what `explain` says about a schedule that differs.
import ./calendar { Day }
import ./clock_table { ClockTable }
import ./explanations { Explanation }
import ./mistakes { Mistake, Search }
import ./runs { Comparison }
import ./trade { Trade }

const max_lines = 3

// A shifted stretch or a move counts as one mistake, and never combines with others.
pub type Cause = mistakes(List<Mistake>) | stretch(Explanation)

// The first explanations with the fewest mistakes, and whether more of them fit.
pub data Verdict { causes: List<Cause>, has_others: Bool }

fn judge(trades: [Trade], comparison: Comparison, clock: ClockTable) -> Verdict {
  // With no trades to blame, `check`'s search finds just the stretches and moves.
  stretches = explanations.find([], comparison, clock)
  search = Search(trades, comparison)
  wanted = max_lines + 1
  var found = search.singles(wanted)
  if found.is_empty() and stretches.is_empty() {
    found = search.pairs(wanted)
    if found.is_empty() { found = search.triples(wanted) }
  }

  causes = found.map(made => Cause.mistakes(made)) + stretches.map(each => Cause.stretch(each))
  Verdict { causes: causes.first_items(max_lines), has_others: causes.size > max_lines }
}

// Consecutive days, from `first` to `last`, that each differ and have this verdict.
pub data DayGroup { first: Day, last: Day, differing_hours: Int, verdict: Verdict }

fn judge_days(trades: [Trade], comparison: Comparison, clock: ClockTable) -> List<DayGroup> {
  var groups = List<DayGroup>()
  extent = comparison.extent() else return groups
  for day in clock.wall(extent.start).day()..clock.wall(extent.end - 1).day() + 1 {
    that_day = comparison.during(clock.hours_of(day))
    if that_day.agrees() { continue }

    differing_hours = that_day.differing_hours()
    verdict = judge(trades, that_day, clock)
    if edit groups.last() is some(group) and group.last == day - 1 and group.verdict == verdict {
      group.last = day
      group.differing_hours += differing_hours
    } else {
      groups.push(DayGroup { first: day, last: day, differing_hours, verdict })
    }
  }

  groups
}

pub data Diagnosis { verdict: Verdict, days: List<DayGroup> }

const hours_in_longest_day = 25

pub fn diagnose(trades: [Trade], comparison: Comparison, clock: ClockTable) -> Diagnosis {
  verdict = judge(trades, comparison, clock)
  is_day_or_hour = comparison.period.end <= comparison.period.start + hours_in_longest_day
  if is_day_or_hour or not verdict.causes.is_empty() { return Diagnosis { verdict, days: [] } }
  Diagnosis { verdict, days: judge_days(trades, comparison, clock) }
}
