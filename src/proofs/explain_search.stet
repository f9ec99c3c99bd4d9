// Why the search's shortcuts never lose an explanation.
part of explain_search

proof fn slips_reach_one_hour(trade: Trade, slip: Slip, hour: Int) {
  claim if hour < trade.hours[0] - 1 or hour > trade.hours[trade.hours.size - 1] + 1 {
    slips.slip_gap(trade, slip, hour) == 0
  }
}

proof fn agreeing_hours_weigh_nothing(comparison: Comparison, start: Hour, from: Hour, end: Hour) {
  require start <= from <= end
  require every hour in from..end { comparison.gap_at(hour) == 0 }
  claim weigh_gaps(comparison, start, end) == weigh_gaps(comparison, start, from)
  decreases end - from

  if from < end {
    agreeing_hours_weigh_nothing(comparison, start, from, end - 1)
  }
}

proof fn only_the_reach_is_weighed(trade: Trade, slip: Slip, period: Span, span: Span) {
  require span.start == max(trade.hours[0] - 1, period.start)
  require span.end == min(trade.hours[trade.hours.size - 1] + 2, period.end)
  require span.start < span.end
  claim weigh_slip(trade, slip, period.start, period.end)
    == weigh_slip(trade, slip, span.start, span.end)

  prove every hour in period.start..period.end {
    span.has(hour) or slips.slip_gap(trade, slip, hour) == 0
  } by {
    // No slip changes anything more than an hour away from the trade.
    slips_reach_one_hour(trade, slip, hour)
  }
}

proof fn weigh_one_more_hour(made: [Mistake], trades: [Trade], start: Hour, end: Hour) {
  require start < end
  claim made.sum(mistake => weigh_mistake(mistake, trades, start, end))
    == made.sum(mistake => weigh_mistake(mistake, trades, start, end - 1))
      + weight(end - 1) * made.sum(mistake => mistake.gap(trades, end - 1))
  decreases made.size

  if made.last() is some(last) {
    weigh_one_more_hour(made[..made.size - 1], trades, start, end)
    prove weigh_mistake(last, trades, start, end)
      == weigh_mistake(last, trades, start, end - 1) + weight(end - 1) * last.gap(trades, end - 1)
  }
}

proof fn fingerprints_add_up(
  made: [Mistake],
  trades: [Trade],
  comparison: Comparison,
  start: Hour,
  end: Hour,
) {
  require every hour in start..end { explains_hour(made, trades, comparison, hour) }
  claim weigh_gaps(comparison, start, end)
    == made.sum(mistake => weigh_mistake(mistake, trades, start, end))
  decreases end - start

  if start < end {
    fingerprints_add_up(made, trades, comparison, start, end - 1)
    weigh_one_more_hour(made, trades, start, end)
    prove explains_hour(made, trades, comparison, end - 1)
  }
}

proof fn out_of_reach_is_needless(
  made: List<Mistake>,
  at: Int,
  trades: [Trade],
  comparison: Comparison,
) {
  require 0 <= at < made.size and explains(made, trades, comparison)
  require not is_in_reach(made[at], trades, comparison.period)
  claim can_explain(made.size - 1, trades, comparison)

  spec rest = made.without(at)
  prove every hour in comparison.period.start..comparison.period.end {
    explains_hour(rest, trades, comparison, hour)
  } by {
    slips_reach_one_hour(trades[made[at].row], made[at].slip, hour)
  }
}

// Where a mistake is among the candidates.
spec fn Search.position(self, mistake: Mistake) -> Int {
  @candidates.find_where(candidate => candidate.mistake == mistake) else -1
}

spec fn Search.lists(self, mistake: Mistake) -> Bool {
  at = @position(mistake)
  0 <= at < @candidates.size
    and @candidates[at].mistake == mistake
    and @candidates[at].fingerprint
      == weigh_mistake(mistake, @trades, @comparison.period.start, @comparison.period.end)
}

// An explanation that can't be shortened is made of candidates whose fingerprints add up.
proof fn shortest_is_listed(search: Search, made: List<Mistake>) {
  require explains(made, search.trades, search.comparison)
  require not can_explain(made.size - 1, search.trades, search.comparison)

  spec period = search.comparison.period
  claim every i in 0..made.size { search.lists(made[i]) }
  claim search.target
    == made.sum(mistake => weigh_mistake(mistake, search.trades, period.start, period.end))

  prove every i in 0..made.size { is_in_reach(made[i], search.trades, period) } by {
    if not is_in_reach(made[i], search.trades, period) {
      out_of_reach_is_needless(made, i, search.trades, search.comparison)
    }
  }

  fingerprints_add_up(made, search.trades, search.comparison, period.start, period.end)
}

spec fn Search.begins_no_pair(self, i: Int) -> Bool {
  first = @candidates.get(i) else return true
  @is_dead_end([first.mistake], @target - first.fingerprint)
}

spec fn Search.begin_no_triple(self, i: Int, j: Int) -> Bool {
  first = @candidates.get(i) else return true
  second = @candidates.get(j) else return true
  first.mistake.row == second.mistake.row
    or @is_dead_end(
      [first.mistake, second.mistake],
      @target - first.fingerprint - second.fingerprint,
    )
}

// `first` and these two have the right fingerprint together, and are about three trades.
spec fn Search.add_up(self, first: Candidate, one: Candidate, other: Candidate) -> Bool {
  first.fingerprint + one.fingerprint + other.fingerprint == @target
    and one.mistake.row > first.mistake.row
    and other.mistake.row > first.mistake.row
    and one.mistake.row != other.mistake.row
}

// If the first of three mistakes leaves a differing hour alone, one of the other two changes it,
// and so is a suspect.
proof fn skipping_misses_no_triple(search: Search, at: Int, suspects: [Candidate], hour: Hour) {
  require 0 <= at < search.candidates.size

  spec first = search.candidates[at]

  require search.comparison.period.has(hour) and search.comparison.gap_at(hour) != 0
  require first.mistake.gap(search.trades, hour) == 0
  require every each in search.candidates {
    each.mistake.gap(search.trades, hour) == 0 or suspects.has(each)
  }

  require every suspect in suspects {
    every other in search.candidates { not search.add_up(first, suspect, other) }
  }

  claim every j in at + 1..search.candidates.size { search.begin_no_triple(at, j) }
}

proof fn no_single_is_missed(search: Search) {
  claim if search.is_dead_end([], search.target) { search.is_answer([], 1) }

  if search.is_dead_end([], search.target)
      and not can_explain(0, search.trades, search.comparison) {
    prove every made: List<Mistake> {
      if made.size == 1 { not explains(made, search.trades, search.comparison) }
    } by {
      if explains(made, search.trades, search.comparison) { shortest_is_listed(search, made) }
    }
  }
}

proof fn no_pair_is_missed(search: Search) {
  spec found_none = every i in 0..search.candidates.size { search.begins_no_pair(i) }
  claim if found_none { search.is_answer([], 2) }

  if found_none and not can_explain(1, search.trades, search.comparison) {
    prove every made: List<Mistake> {
      if made.size == 2 { not explains(made, search.trades, search.comparison) }
    } by {
      if explains(made, search.trades, search.comparison) {
        shortest_is_listed(search, made)
        prove search.lists(made[0]) and search.lists(made[1])
      }
    }
  }
}

proof fn no_triple_is_missed(search: Search) {
  spec found_none = every i in 0..search.candidates.size {
    every j in i + 1..search.candidates.size { search.begin_no_triple(i, j) }
  }

  claim if found_none { search.is_answer([], 3) }

  if found_none and not can_explain(2, search.trades, search.comparison) {
    prove every made: List<Mistake> {
      if made.size == 3 { not explains(made, search.trades, search.comparison) }
    } by {
      if explains(made, search.trades, search.comparison) {
        shortest_is_listed(search, made)
        prove made == [made[0], made[1]] + [made[2]]
      }
    }
  }
}
