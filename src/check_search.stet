// The search of `check`, for one mistake that accounts for all the differences.
import ./clock_table { ClockTable }
import ./explanations { Explanation }
import ./mistakes { Mistake }
import ./runs { Comparison }
import ./slips { Slip }
import ./trade { Trade }

// The slips that `check` looks for, in the order in which they're reported.
const checked_slips: [Slip; 3] = [:omitted, :shifted(:early), :shifted(:late)]

// A trade is named as omitted or shifted exactly when the schedule differs, and that alone explains
// it. It's never named with another slip. Every shifted stretch and move is named, and no other.
pub spec fn are_right(
  found: [Explanation],
  trades: [Trade],
  comparison: Comparison,
  clock: ClockTable,
) -> Bool {
  every each: Explanation {
    found.has(each)
      == if each is :mistakes(made) {
        comparison.runs.size > 0
          and made is [only]
          and only.slip is :omitted | :shifted(_)
          and mistakes.explains(made, trades, comparison)
      } else {
        each.is_stretch_or_move(comparison, clock)
      }
  }
}

fn single_mistakes(trades: [Trade], comparison: Comparison) -> List<Mistake> {
  claim every each: Mistake {
    result.has(each)
      == (checked_slips.has(each.slip) and mistakes.explains([each], trades, comparison))
  }

  var found = List<Mistake>()
  for tried, slip in checked_slips {
    for row in 0..trades.size {
      invariant every each: Mistake {
        found.has(each)
          == ((checked_slips[..tried].has(each.slip) or (each.slip == slip and each.row < row))
            and mistakes.explains([each], trades, comparison))
      }

      mistake = Mistake { row, slip }
      if mistakes.fits([mistake], trades, comparison) { found.push(mistake) }
    }
  }

  found
}

// Returns every mistake that would explain the differences on its own.
pub fn find(trades: [Trade], comparison: Comparison, clock: ClockTable) -> List<Explanation> {
  claim are_right(result, trades, comparison, clock)

  if comparison.agrees() { return [] }
  single_mistakes(trades, comparison).map(mistake => Explanation.mistakes([mistake]))
    + explanations.stretches_and_moves(comparison, clock)
}
