// Compares our trades with each counterparty's schedule.
import ./clock_table { Span }
import ./profile { Profile }
import ./runs { Run }
import ./trade { Trade }

pub data Finding {
  counterparty: Text,
  has_schedule: Bool,
  ours: Profile,
  theirs: Profile,
  runs: List<Run>,
}

pub fn Finding.agrees(self) -> Bool { @runs.is_empty() }

fn compare(counterparty: Str, trades: [Trade], schedule: Profile?, period: Span) -> Finding {
  ours = profile.net(trades)
  theirs = schedule else Profile {}
  found = runs.between(ours, theirs, period)
  Finding { counterparty, has_schedule: schedule is not none, ours, theirs, runs: found }
}

// Returns a finding for everyone who has a trade or a schedule, in order of name.
pub fn compare_all(trades: [Trade], schedules: Map<Text, Profile>, period: Span) -> List<Finding> {
  var by_counterparty = trades.group_by(trade => trade.counterparty)
  for name, _ in schedules { _ = by_counterparty.get_or_insert(name, []) }
  names = by_counterparty.keys().sorted()
  names.map(name => compare(name, by_counterparty[name], schedules.get(name), period))
}
