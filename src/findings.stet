// Compares our trades with each counterparty's schedule.
import ./clock_table { Hour, Span }
import ./profile { Profile }
import ./refusals { Refusal }
import ./runs { Comparison }
import ./trade { Trade }

pub data Finding {
  counterparty: Text,
  trades: List<Trade>,  // Ours with this counterparty, in the order of their rows.
  has_schedule: Bool,
  comparison: Comparison,
}

// The finding compares these trades with this schedule.
spec fn Finding.compares(self, trades: [Trade], schedule: Profile?, period: Span) -> Bool {
  opaque
  identical(@trades, trades)
    and @has_schedule == (schedule is not none)
    and @comparison.period == period
    and (every hour: Hour {
      @comparison.ours.at(hour) == trades.sum(trade => trade.delivers(hour))
    })
    and (every hour: Hour { @comparison.theirs.at(hour) == (schedule?.at(hour) else 0) })
}

fn compare(
  counterparty: Str,
  take trades: List<Trade>,
  schedule: Profile?,
  period: Span,
) -> Finding {
  claim result.counterparty == counterparty and result.compares(old trades, schedule, period)

  comparison = Comparison(profile.net(trades), schedule else Profile {}, period)
  Finding { counterparty, trades, has_schedule: schedule is not none, comparison }
}

spec fn trades_with(name: Str, trades: [Trade]) -> [Trade] {
  trades.filter(trade => trade.counterparty == name)
}

spec fn is_counterparty(name: Str, trades: [Trade], schedules: Map<Text, Profile>) -> Bool {
  schedules.has(name) or any trade in trades { trade.counterparty == name }
}

// Someone who has only a schedule gets an empty group. The trades are moved into their groups, as
// `group_by` would copy the whole book.
fn group_trades(take trades: List<Trade>, schedules: Map<Text, Profile>) -> Map<Text, List<Trade>> {
  claim every name: Text {
    result.has(name) == is_counterparty(name, old trades, schedules)
  }

  claim every name, group in result { identical(group, trades_with(name, old trades)) }

  var groups = Map<Text, List<Trade>>()
  for done, trade in take trades {
    invariant every name: Text {
      groups.has(name) == any earlier in (old trades)[..done] { earlier.counterparty == name }
    }

    invariant every name, group in groups {
      identical(group, trades_with(name, (old trades)[..done]))
    }

    edit group = groups.get_or_insert(trade.counterparty, [])
    group.push(trade)
  }

  for name, _ in schedules {
    invariant every other: Text {
      groups.has(other)
        == ((schedules.has(other) and not _rest.has(other))
          or any trade in old trades { trade.counterparty == other })
    }

    invariant every other, group in groups { identical(group, trades_with(other, old trades)) }

    _ = groups.get_or_insert(name, [])
  }

  groups
}

// Some trade has one of these hours, or some schedule has a row for it, whatever the quantity.
pub spec fn has_something(period: Span, trades: [Trade], schedules: Map<Text, Profile>) -> Bool {
  any hour in period.start..period.end {
    (any trade in trades { trade.hours.has(hour) })
      or any _, schedule in schedules { schedule.kwh.has(hour) }
  }
}

// With nothing in the period, as after a mistyped year, every schedule would agree.
pub fn refuse_if_empty(period: Span, trades: [Trade], schedules: Map<Text, Profile>) {
  claim succeeds == has_something(period, trades, schedules)

  is_traded = trades.any(trade => trade.hours.any(hour => period.has(hour)))
  if is_traded or schedules.any((_, schedule) => schedule.kwh.any((hour, _) => period.has(hour))) {
    return
  }

  fail Refusal {
    message: "nothing to compare: no trade and no schedule has any of the compared hours",
  }
}

// Returns a finding for everyone who has a trade or a schedule, in order of name.
pub fn compare_all(
  take trades: List<Trade>,
  schedules: Map<Text, Profile>,
  period: Span,
) -> List<Finding> {
  // Each of them is reported, and nobody else is.
  claim every name: Text {
    is_counterparty(name, old trades, schedules)
      == any finding in result { finding.counterparty == name }
  }

  // Nobody is reported twice.
  claim every i in 1..result.size { result[i - 1].counterparty < result[i].counterparty }

  // A finding takes in all of that counterparty's trades and its schedule, and nobody else's.
  claim every finding in result {
    own_trades = trades_with(finding.counterparty, old trades)
    finding.compares(own_trades, schedules.get(finding.counterparty), period)
  }

  var by_counterparty = group_trades(trades, schedules)
  names = by_counterparty.keys().sorted()
  prove every name: Text { names.has(name) == by_counterparty.has(name) }

  var found = List<Finding>()
  for name in names {
    own_trades = by_counterparty.swap_remove(name) else panic("each name comes once")
    found.push(compare(name, own_trades, schedules.get(name), period))
  }

  found
}
