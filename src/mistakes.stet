// Looks for mistakes in our trades that together account for all the differences in a schedule.
import ./clock_table { Hour, Span }
import ./explanations { Slip }
import ./runs { Comparison }
import ./trade { Trade }

// `row` is the trade's position among our trades with the counterparty.
pub data Mistake { row: Size, slip: Slip }

// In the order in which they're reported.
const slips: [Slip; 5] = [:omitted, :doubled, :reversed, :shifted(:early), :shifted(:late)]

fn fits_hour(mistakes: [Mistake], trades: [Trade], comparison: Comparison, hour: Hour) -> Bool {
  not comparison.period.has(hour)
    or comparison.theirs.at(hour) - comparison.ours.at(hour)
      == mistakes.sum(mistake => explanations.gap_from(trades[mistake.row], mistake.slip, hour))
}

// Only the hours that differ, and those in or next to a mistaken trade, can fail to fit.
fn fits(mistakes: [Mistake], trades: [Trade], comparison: Comparison) -> Bool {
  for run in comparison.runs {
    for hour in run.span.start..run.span.end {
      if not fits_hour(mistakes, trades, comparison, hour) { return false }
    }
  }

  for mistake in mistakes {
    for hour in trades[mistake.row].hours {
      for near in hour - 1..hour + 2 {
        if not fits_hour(mistakes, trades, comparison, near) { return false }
      }
    }
  }

  true
}

// A fingerprint sums up a change in the compared hours, as each hour's change times its weight.
// Mistakes can only fit if their fingerprints add up to that of the differences. The weights are
// scrambled so that few others do, and have 60 bits so that 10^18 kWh don't overflow.
type Fingerprint = i128

fn weight(hour: Hour) -> Fingerprint {
  var bits = u64.wrap(hour) +% 0x9e37_79b9_7f4a_7c15
  bits = (bits ^ (bits >> 30)) *% 0xbf58_476d_1ce4_e5b9
  bits = (bits ^ (bits >> 27)) *% 0x94d0_49bb_1331_11eb
  (bits ^ (bits >> 31)) >> 4
}

fn fingerprint_of_runs(comparison: Comparison) -> Fingerprint {
  var total: Fingerprint = 0
  for run in comparison.runs {
    for hour in run.span.start..run.span.end { total += weight(hour) * run.gap }
  }

  total
}

// The compared hours that a mistake in this trade could change.
fn reach(trade: Trade, period: Span) -> Span {
  Span {
    start: max(trade.hours[0] - 1, period.start),
    end: min(trade.hours[trade.hours.size - 1] + 2, period.end),
  }
}

fn fingerprint_of_slip(trade: Trade, slip: Slip, span: Span) -> Fingerprint {
  var total: Fingerprint = 0
  for hour in span.start..span.end {
    total += weight(hour) * explanations.gap_from(trade, slip, hour)
  }

  total
}

data Candidate { mistake: Mistake, fingerprint: Fingerprint }

// A mistake that changes no compared hour is never among the fewest, so a trade that's out of
// reach is left out. That's what keeps the search of a single day short.
fn list_candidates(trades: [Trade], period: Span) -> List<Candidate> {
  var candidates = List<Candidate>()
  for row, trade in trades {
    span = reach(trade, period)
    if span.start >= span.end { continue }
    for slip in slips {
      fingerprint = fingerprint_of_slip(trade, slip, span)
      candidates.push(Candidate { mistake: Mistake { row, slip }, fingerprint })
    }
  }

  candidates
}

// Tries each choice of all but the last mistake, in order, and looks up the last by its
// fingerprint.
pub type Search {
  trades: [Trade],
  comparison: read Comparison,
  target: Fingerprint,
  candidates: List<Candidate>,
  by_fingerprint: Map<Fingerprint, List<Candidate>>,
}

pub fn Search.new(trades: [Trade], comparison: Comparison) -> Search {
  candidates = list_candidates(trades, comparison.period)
  by_fingerprint = candidates.group_by(candidate => candidate.fingerprint)
  Search { trades, comparison, target: fingerprint_of_runs(comparison), candidates, by_fingerprint }
}

// Adds the explanations that are `chosen` and one more mistake, whose fingerprint must be `rest`.
fn Search.complete(
  self,
  chosen: [Mistake],
  rest: Fingerprint,
  wanted: Int,
  edit found: List<List<Mistake>>,
) {
  candidates = @by_fingerprint.get(rest) else return
  for last in candidates {
    if found.size >= wanted { return }
    if chosen.any(mistake => mistake.row >= last.mistake.row) { continue }
    mistakes = chosen + [last.mistake]
    if fits(mistakes, @trades, @comparison) { found.push(mistakes) }
  }
}

// These three return the first `wanted` explanations of their size, if none is shorter.
pub fn Search.singles(self, wanted: Int) -> List<List<Mistake>> {
  var found = List<List<Mistake>>()
  @complete([], @target, wanted, edit found)
  found
}

pub fn Search.pairs(self, wanted: Int) -> List<List<Mistake>> {
  var found = List<List<Mistake>>()
  for first in @candidates {
    @complete([first.mistake], @target - first.fingerprint, wanted, edit found)
  }

  found
}

pub fn Search.triples(self, wanted: Int) -> List<List<Mistake>> {
  var found = List<List<Mistake>>()
  for at, first in @candidates {
    if found.size >= wanted { break }
    for second in @candidates[at + 1..] {
      if second.mistake.row == first.mistake.row { continue }
      rest = @target - first.fingerprint - second.fingerprint
      @complete([first.mistake, second.mistake], rest, wanted, edit found)
    }
  }

  found
}
