// Compares our trades with each counterparty's schedule.
import ./clock_table { ClockTable, Span }
import ./explanations { Explanation }
import ./profile { Profile }
import ./runs { Comparison }
import ./trade { Trade }

pub data Finding {
  counterparty: Text,
  has_schedule: Bool,
  comparison: Comparison,
  explanations: List<Explanation>,
}

fn compare(
  counterparty: Str,
  trades: [Trade],
  schedule: Profile?,
  period: Span,
  clock: ClockTable,
) -> Finding {
  comparison = Comparison(profile.net(trades), schedule else Profile {}, period)
  found = explanations.find(trades, comparison, clock)
  Finding { counterparty, has_schedule: schedule is not none, comparison, explanations: found }
}

// Returns a finding for everyone who has a trade or a schedule, in order of name.
pub fn compare_all(
  trades: [Trade],
  schedules: Map<Text, Profile>,
  period: Span,
  clock: ClockTable,
) -> List<Finding> {
  var by_counterparty = trades.group_by(trade => trade.counterparty)
  for name, _ in schedules { _ = by_counterparty.get_or_insert(name, []) }
  names = by_counterparty.keys().sorted()
  names.map(name => compare(name, by_counterparty[name], schedules.get(name), period, clock))
}
