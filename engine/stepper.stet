// Runs steps, which is where a script spends nearly all of its time.
import arrays
import hint
import ./cells { Cell }
import ./code { Key, Position }
import ./links { destination_of, frame_offset_of, max_short_results, resume_of }
import ./plans { Plans }
import ./short_plans { StepId }
import ./steps { Steps, view_size }

// Returns the first instruction that it can't do, of which it has done no part.
pub fn run_steps(
  edit steps: Steps,
  first: StepId,
  first_base: Size,
  edit plans: Plans,
  edit stack: [Cell],
) -> Position {
  hint.no_inline()

  var at = first, base: Size = first_base
  room = stack.size - view_size
  loop {
    edit view = stack[base - 1..][..view_size]
    edit frame = view[1..]
    step = steps.all[at]
    for index in 0..step.formula_count {
      formula = step.formulas[index]
      divisor = steps.divisors[formula.divisor]
      frame[formula.to] = formula.apply(frame[formula.left], frame[formula.right], divisor)
        else return Position { address: steps.origins[at][index], base }
    }

    match step.exit {
      :proceed => at = step.next
      :branch(test, otherwise) => {
        holds = test.apply(frame[test.left], frame[test.right]) else break
        at = if holds { step.next } else { otherwise }
      }
      :first_call(key) => {
        id = plans.find(key) else break
        steps.all[at].exit = match plans.all[id].form {
          :short(plan, none) => :call(plan)
          :short(_, _) => :call_with_items(id)
          :long(_) => :interpret
        }

        break
      }
      :call(plan) => {
        if base + plan.stack_needed > room { break }
        plan.replay(none, plans.constants, edit view)
        (at, base) = (plan.entry, base + plan.parameters.to)
      }
      :call_with_items(id) => {
        :short(plan, items) = plans.all[id].form else break
        if base + plan.stack_needed > room { break }
        plan.replay(items, plans.constants, edit view)
        (at, base) = (plan.entry, base + plan.parameters.to)
      }
      :call_value(site, callee, positional_count) => {
        if not frame[callee].is_function() { break }
        id = plans.find(Key { site, target: frame[callee].function(), positional_count }) else break
        :short(plan, items) = plans.all[id].form else break
        if base + plan.stack_needed > room { break }
        plan.replay(items, plans.constants, edit view)
        (at, base) = (plan.entry, base + plan.parameters.to)
      }
      :give(sources) => {
        results = arrays.map(sources, source => frame[source])
        link = view[0]
        if frame_offset_of(link) == 0 { break }
        (at, base) = (resume_of(link), base - frame_offset_of(link))
        edit caller = stack[base..][..256]
        for position in 0..max_short_results {
          caller[destination_of(link, position)] = results[position]
        }
      }
      :interpret => break
    }
  }

  Position { address: steps.origins[at][steps.all[at].formula_count], base }
}
