// The search of `explain`, for up to three mistakes that together account for all the differences.
part proofs/explain_search

import ./clock_table { Hour, Span }
import ./mistakes { Mistake, can_explain, explains, explains_hour }
import ./runs { Comparison }
import ./slips { Slip }
import ./trade { Trade }

// In the order in which they're reported.
const all_slips: [Slip; 5] = [:omitted, :doubled, :reversed, :shifted(:early), :shifted(:late)]

// A fingerprint sums up a change in the compared hours, as each hour's change times its weight.
// Mistakes can only fit if their fingerprints add up to that of the differences. The weights are
// scrambled so that few others do, and have 60 bits so that 10^18 kWh don't overflow.
type Fingerprint = i128

fn weight(hour: Hour) -> Fingerprint {
  var bits = u64.wrap(hour) +% 0x9e37_79b9_7f4a_7c15
  bits = (bits ^ (bits >> 30)) *% 0xbf58_476d_1ce4_e5b9
  bits = (bits ^ (bits >> 27)) *% 0x94d0_49bb_1331_11eb
  (bits ^ (bits >> 31)) >> 4
}

spec fn weigh_gaps(comparison: Comparison, start: Hour, end: Hour) -> Int {
  decreases end - start

  if end <= start { return 0 }
  weigh_gaps(comparison, start, end - 1) + weight(end - 1) * comparison.gap_at(end - 1)
}

spec fn weigh_slip(trade: Trade, slip: Slip, start: Hour, end: Hour) -> Int {
  decreases end - start

  if end <= start { return 0 }
  weigh_slip(trade, slip, start, end - 1) + weight(end - 1) * slips.slip_gap(trade, slip, end - 1)
}

spec fn weigh_mistake(mistake: Mistake, trades: [Trade], start: Hour, end: Hour) -> Int {
  trade = trades.get(mistake.row) else return 0
  weigh_slip(trade, mistake.slip, start, end)
}

fn fingerprint_of_runs(comparison: Comparison) -> Fingerprint {
  spec period = comparison.period
  claim result == weigh_gaps(comparison, period.start, period.end)

  var total: Fingerprint = 0
  spec var done: Hour = period.start
  for at, run in comparison.runs {
    invariant done == if at == 0 { period.start } else { comparison.runs[at - 1].span.end }
    invariant total == weigh_gaps(comparison, period.start, done)

    proof agreeing_hours_weigh_nothing(comparison, period.start, done, run.span.start)
    for hour in run.span.start..run.span.end {
      invariant total == weigh_gaps(comparison, period.start, hour)

      total += weight(hour) * run.gap
    }

    spec done = run.span.end
  }

  proof agreeing_hours_weigh_nothing(comparison, period.start, done, max(done, period.end))

  total
}

// The compared hours that a mistake in this trade could change.
fn reach(trade: Trade, period: Span) -> Span {
  Span {
    start: max(trade.hours[0] - 1, period.start),
    end: min(trade.hours[trade.hours.size - 1] + 2, period.end),
  }
}

fn fingerprint_of_slip(trade: Trade, slip: Slip, span: Span) -> Fingerprint {
  claim result == weigh_slip(trade, slip, span.start, span.end)

  var total: Fingerprint = 0
  for hour in span.start..span.end { total += weight(hour) * slips.gap_from(trade, slip, hour) }

  total
}

data Candidate { mistake: Mistake, fingerprint: Fingerprint }

spec fn is_in_reach(mistake: Mistake, trades: [Trade], period: Span) -> Bool {
  trades.get(mistake.row) is some(trade)
    and max(trade.hours[0] - 1, period.start)
      < min(trade.hours[trade.hours.size - 1] + 2, period.end)
}

// The candidates are in order of row and have the right fingerprints, and none is missing that's in
// reach and above the row `end`.
spec fn are_listed(candidates: [Candidate], trades: [Trade], period: Span, end: Int) -> Bool {
  (every candidate in candidates {
    candidate.fingerprint == weigh_mistake(candidate.mistake, trades, period.start, period.end)
  })
    and (every j in 0..candidates.size {
      every i in 0..j { candidates[i].mistake.row <= candidates[j].mistake.row }
    })
    and every mistake: Mistake {
      if mistake.row < end and is_in_reach(mistake, trades, period) {
        any candidate in candidates { candidate.mistake == mistake }
      }
    }
}

// A mistake that changes no compared hour is never among the fewest, so a trade that's out of
// reach is left out. That's what keeps the search of a single day short.
fn list_candidates(trades: [Trade], period: Span) -> List<Candidate> {
  claim are_listed(result, trades, period, trades.size)

  var candidates = List<Candidate>()
  for row, trade in trades {
    span = reach(trade, period)
    if span.start >= span.end { continue }
    for done, slip in all_slips {
      invariant are_listed(candidates, trades, period, row)
      invariant every candidate in candidates { candidate.mistake.row <= row }
      invariant every listed in all_slips[..done] {
        any candidate in candidates { candidate.mistake == Mistake { row, slip: listed } }
      }

      proof only_the_reach_is_weighed(trade, slip, period, span)
      fingerprint = fingerprint_of_slip(trade, slip, span)
      candidates.push(Candidate { mistake: Mistake { row, slip }, fingerprint })
    }
  }

  candidates
}

// Tries each choice of all but the last mistake, in order, and looks up the last by its
// fingerprint.
pub type Search {
  pub readonly trades: [Trade],
  pub readonly comparison: read Comparison,
  target: Fingerprint,
  candidates: List<Candidate>,
  by_fingerprint: Map<Fingerprint, List<Candidate>>,
}
  claim @target == weigh_gaps(@comparison, @comparison.period.start, @comparison.period.end)
  claim are_listed(@candidates, @trades, @comparison.period, @trades.size)
  claim every candidate in @candidates {
    @by_fingerprint.get(candidate.fingerprint) is some(alike) and alike.has(candidate)
  }

pub fn Search.new(trades: [Trade], comparison: Comparison) -> Search {
  claim identical(result.trades, trades) and identical(result.comparison, comparison)

  candidates = list_candidates(trades, comparison.period)
  by_fingerprint = candidates.group_by(candidate => candidate.fingerprint)
  Search { trades, comparison, target: fingerprint_of_runs(comparison), candidates, by_fingerprint }
}

spec fn Search.all_explain(self, found: [List<Mistake>], count: Int) -> Bool {
  every made in found { made.size == count and explains(made, @trades, @comparison) }
}

// Each of these is `count` mistakes that explain the differences, and there's at least one unless
// that's impossible, or can be done with one mistake less.
pub spec fn Search.is_answer(self, found: [List<Mistake>], count: Int) -> Bool {
  @all_explain(found, count)
    and (found.size > 0
      or not can_explain(count, @trades, @comparison)
      or can_explain(count - 1, @trades, @comparison))
}

// No candidate completes these mistakes to an explanation with the right fingerprint.
spec fn Search.is_dead_end(self, chosen: [Mistake], rest: Int) -> Bool {
  every last in @candidates {
    last.fingerprint != rest or not explains(chosen + [last.mistake], @trades, @comparison)
  }
}

// Adds the explanations that are `chosen` and one more mistake, whose fingerprint must be `rest`.
fn Search.complete(
  self,
  chosen: [Mistake],
  rest: Fingerprint,
  wanted: Int,
  edit found: List<List<Mistake>>,
) {
  claim if @all_explain(old found, chosen.size + 1) { @all_explain(found, chosen.size + 1) }
  claim found.size >= (old found).size
  claim found.size > 0 or wanted <= 0 or @is_dead_end(chosen, rest)

  candidates = @by_fingerprint.get(rest) else return
  for tried, last in candidates {
    invariant found.size > 0 or every each in candidates[..tried] {
      not explains(chosen + [each.mistake], @trades, @comparison)
    }

    if found.size >= wanted { return }
    made = chosen + [last.mistake]
    if mistakes.fits(made, @trades, @comparison) { found.push(made) }
  }
}

fn changes(mistake: Mistake, trades: [Trade], hour: Hour) -> Bool {
  claim result == (mistake.gap(trades, hour) != 0)

  slips.gap_from(trades[mistake.row], mistake.slip, hour) != 0
}

// Whether `first`, a suspect and another candidate have the right fingerprint together. Those two
// must be about two later trades, in either order.
fn Search.has_suspect_after(self, first: Candidate, suspects: [Candidate]) -> Bool {
  claim result or every suspect in suspects {
    every other in @candidates { not @add_up(first, suspect, other) }
  }

  row = first.mistake.row
  suspects.any(suspect => {
    suspect.mistake.row > row
      and @by_fingerprint.get(@target - first.fingerprint - suspect.fingerprint) is some(alike)
      and alike.any(other => other.mistake.row > row and other.mistake.row != suspect.mistake.row)
  })
}

// These three return the first `wanted` explanations of their size, if none is shorter.
pub fn Search.singles(self, wanted: Int) -> List<List<Mistake>> {
  require wanted > 0
  claim @is_answer(result, 1)

  var found = List<List<Mistake>>()
  @complete([], @target, wanted, edit found)
  proof no_single_is_missed(self)
  found
}

pub fn Search.pairs(self, wanted: Int) -> List<List<Mistake>> {
  require wanted > 0
  claim @is_answer(result, 2)

  var found = List<List<Mistake>>()
  for at, first in @candidates {
    invariant @all_explain(found, 2)
    invariant found.size > 0 or every i in 0..at { @begins_no_pair(i) }

    @complete([first.mistake], @target - first.fingerprint, wanted, edit found)
  }

  proof no_pair_is_missed(self)
  found
}

pub fn Search.triples(self, wanted: Int) -> List<List<Mistake>> {
  require wanted > 0 and not @comparison.agrees()
  claim @is_answer(result, 3)

  // One of the three has to change the first hour that differs, and few candidates do.
  hour = @comparison.runs[0].span.start
  suspects = @candidates.filter(candidate => changes(candidate.mistake, @trades, hour))

  var found = List<List<Mistake>>()
  for at, first in @candidates {
    invariant @all_explain(found, 3)
    invariant found.size > 0 or every i in 0..at {
      every j in i + 1..@candidates.size { @begin_no_triple(i, j) }
    }

    if found.size >= wanted { break }
    if not changes(first.mistake, @trades, hour) and not @has_suspect_after(first, suspects) {
      proof skipping_misses_no_triple(self, at, suspects, hour)
      continue
    }

    for next in at + 1..@candidates.size {
      invariant found.size > 0 or every j in at + 1..next { @begin_no_triple(at, j) }

      second = @candidates[next]
      if second.mistake.row == first.mistake.row { continue }
      rest = @target - first.fingerprint - second.fingerprint
      @complete([first.mistake, second.mistake], rest, wanted, edit found)
    }
  }

  proof no_triple_is_missed(self)
  found
}
