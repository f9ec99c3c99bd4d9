// What `check` and `explain` give as the cause of a schedule's differences.
import ./clock_table { ClockTable, Span }
import ./mistakes { Mistake }
import ./moves
import ./runs { Comparison }
import ./slips { Shift }
import ./stretches

// A shifted stretch or a move counts as one mistake, and never combines with others.
pub type Explanation = mistakes(List<Mistake>) | shifted_stretch(Span, Shift) | move(Span, Shift)

// Whether this is a shifted stretch or a move that explains the differences. With nothing due on
// either side, a move is also a shifted stretch, and is named just as that.
pub spec fn Explanation.is_stretch_or_move(
  self,
  comparison: Comparison,
  clock: ClockTable,
) -> Bool {
  match self {
    :mistakes(_) => false
    :shifted_stretch(span, shift) => stretches.explains(span, shift, comparison, clock)
    :move(span, shift) => moves.explains(span, shift, comparison)
      and every other: Span { not stretches.explains(other, shift, comparison, clock) }
  }
}

// Returns the explanations that blame no trade. Both commands list these last.
pub fn stretches_and_moves(comparison: Comparison, clock: ClockTable) -> List<Explanation> {
  claim every each: Explanation {
    result.has(each) == each.is_stretch_or_move(comparison, clock)
  }

  var found = List<Explanation>()
  for tried, shift in Shift.all {
    invariant every each: Explanation {
      found.has(each)
        == (each is :shifted_stretch(_, way) | :move(_, way)
          and Shift.all[..tried].has(way)
          and each.is_stretch_or_move(comparison, clock))
    }

    if stretches.find(comparison, shift, clock) is some(span) {
      found.push(:shifted_stretch(span, shift))
    } else if moves.find(comparison, shift) is some(span) {
      found.push(:move(span, shift))
    }
  }

  found
}
