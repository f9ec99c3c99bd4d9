// Chooses what `explain` says about a schedule that differs.
import ./clock_table { ClockTable }
import ./explanations { Explanation }
import ./mistakes { Mistake, Search }
import ./runs { Comparison }
import ./trade { Trade }

const max_lines = 3

// A shifted stretch or a move counts as one mistake, and never combines with others.
pub type Cause = mistakes(List<Mistake>) | stretch(Explanation)

// The first explanations with the fewest mistakes, and whether more of them fit.
pub data Verdict { causes: List<Cause>, has_others: Bool }

pub fn judge(trades: [Trade], comparison: Comparison, clock: ClockTable) -> Verdict {
  // With no trades to blame, `check`'s search finds just the stretches and moves.
  stretches = explanations.find([], comparison, clock)
  search = Search(trades, comparison)
  wanted = max_lines + 1
  var found = search.singles(wanted)
  if found.is_empty() and stretches.is_empty() {
    found = search.pairs(wanted)
    if found.is_empty() { found = search.triples(wanted) }
  }

  causes = found.map(made => Cause.mistakes(made)) + stretches.map(each => Cause.stretch(each))
  Verdict { causes: causes.first_items(max_lines), has_others: causes.size > max_lines }
}
