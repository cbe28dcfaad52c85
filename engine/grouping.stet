// Groups each function's pieces into steps. A step follows jumps, and runs on past the place where
// two paths meet, so a piece can be in several steps.
import ./code { Address, Code }
import ./formulas { Formula }
import ./pieces { Joiner, Piece }
import ./short_plans { StepId }
import ./steps { Step, Steps, max_formulas, max_frame_size, no_step }

pub fn steps_for(code: Code) -> Steps {
  var joiner = Joiner.new()
  var steps = Steps {
    all: [],
    origins: [],
    starting_at: List.filled(code.instructions.size, no_step),
    divisors: [],
  }

  for id, function in code.functions {
    if function.frame_size > max_frame_size { continue }
    end = code.functions.get(id + 1)?.entry else u32(code.instructions.size)
    add_function(edit steps, joiner.join(code, function.entry, end))
  }

  steps.divisors = joiner.divisor_table()
  steps
}

fn add_function(edit steps: Steps, pieces: [Piece]) {
  _ = step_at(edit steps, pieces[0].start)
  while steps.all.size < steps.origins.size {
    // allow(may-not-terminate): at most one step starts at each address.
    step = make_step(edit steps, steps.all.size, pieces)
    steps.all.push(step)
  }
}

// A new step is only given its origin here, and is made later.
fn step_at(edit steps: Steps, address: Address) -> StepId {
  if steps.starting_at[address] == no_step {
    steps.starting_at[address] = u32(steps.origins.size)
    steps.origins.push([address; max_formulas + 1])
  }

  steps.starting_at[address]
}

fn make_step(edit steps: Steps, id: Size, pieces: [Piece]) -> Step {
  var step = Step {
    formulas: [Formula { to: 0 }; max_formulas],
    formula_count: 0,
    next: 0,
    exit: :proceed,
  }

  var address = steps.origins[id][0]
  loop {
    // allow(may-not-terminate): a jump only goes back to a loop's condition, which ends in an exit.
    piece = pieces[pieces.partition_point(each => each.start < address)]
    steps.origins[id][step.formula_count] = address
    match piece.action {
      :jump(target) => address = target
      :formula(formula) => {
        if step.formula_count == max_formulas {
          return Step { ..step, next: step_at(edit steps, address) }
        }

        step.formulas[step.formula_count] = formula
        step.formula_count += 1
        address = piece.end
      }
      :branch(condition, if_false) => {
        var next = step_at(edit steps, piece.end), otherwise = step_at(edit steps, if_false)
        if condition.is_opposite { swap(edit next, edit otherwise) }
        return Step { ..step, next, exit: :branch(condition.test, otherwise) }
      }
      :branch_on(condition, if_false) => {
        next = step_at(edit steps, piece.end)
        return Step { ..step, next, exit: :branch_on(condition, step_at(edit steps, if_false)) }
      }
      :exit(exit) => {
        next = if exit is :give(_) { 0 } else { step_at(edit steps, piece.end) }
        return Step { ..step, next, exit }
      }
      :leave(successors) => {
        for successor in successors { _ = step_at(edit steps, successor) }
        return Step { ..step, exit: :interpret }
      }
    }
  }
}
