// Runs steps, which is where a script spends nearly all of its time.
import ./cells { Cell }
import ./code { Position }
import ./steps { StepId, Steps, view_size }

// Returns the first instruction that it can't do, of which it has done no part.
pub fn run_steps(steps: Steps, first: StepId, base: Size, edit stack: [Cell]) -> Position {
  var at = first
  loop {
    edit frame = stack[base..][..view_size - 1]
    step = steps.all[at]
    for index in 0..step.formula_count {
      formula = step.formulas[index]
      divisor = steps.divisors[formula.divisor]
      frame[formula.to] = formula.apply(frame[formula.left], frame[formula.right], divisor)
        else return Position { address: steps.origins[at][index], base }
    }

    match step.exit {
      :proceed => at = step.next
      :branch(test, otherwise) => {
        holds = test.apply(frame[test.left], frame[test.right]) else break
        at = if holds { step.next } else { otherwise }
      }
      :interpret => break
    }
  }

  Position { address: steps.origins[at][steps.all[at].formula_count], base }
}
