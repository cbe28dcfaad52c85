// Runs steps, which is where a script spends nearly all of its time.
import arrays
import hint
import ./cells { Cell, false_cell, true_cell }
import ./code { Key, Position }
import ./heap { ListHeap }
import ./links { destination_of, frame_offset_of, max_short_results, resume_of }
import ./plans { Plans }
import ./short_plans { StepId, gather_size }
import ./steps { Condition, Steps, view_size }

// Returns the first instruction that it can't do, of which it has done no part.
pub fn run_steps(
  edit steps: Steps,
  first: StepId,
  first_base: Size,
  edit heap: ListHeap,
  edit plans: Plans,
  edit stack: [Cell],
) -> Position {
  hint.no_inline()

  var at = first, base: Size = first_base
  room = stack.size - view_size
  loop {
    edit view = stack[base - 1..][..view_size]
    edit frame = view[1..]
    step = steps.all[at]
    for index in 0..step.formula_count {
      formula = step.formulas[index]
      divisor = steps.divisors[formula.divisor]
      frame[formula.to] = formula.apply(frame[formula.left], frame[formula.right], divisor)
        else return Position { address: steps.origins[at][index], base }
    }

    match step.exit {
      :proceed => at = step.next
      :branch(test, otherwise) => {
        holds = test.apply(frame[test.left], frame[test.right]) else break
        at = if holds { step.next } else { otherwise }
      }
      :first_call(key) => {
        id = plans.find(key) else break
        steps.all[at].exit = match plans.all[id].form {
          :short(plan, none) => :call(plan)
          :short(_, _) => :call_with_items(id)
          :long(_) => :interpret
        }

        break
      }
      :call(plan) => {
        if base + plan.stack_needed > room { break }
        plan.replay(none, plans.constants, edit view)
        (at, base) = (plan.entry, base + plan.parameters.to)
      }
      :call_with_items(id) => {
        :short(plan, items) = plans.all[id].form else break
        if base + plan.stack_needed > room { break }
        plan.replay(items, plans.constants, edit view)
        (at, base) = (plan.entry, base + plan.parameters.to)
      }
      :call_value(site, callee, positional_count) => {
        if not frame[callee].is_function() { break }
        id = plans.find(Key { site, target: frame[callee].function(), positional_count }) else break
        :short(plan, items) = plans.all[id].form else break
        if base + plan.stack_needed > room { break }
        plan.replay(items, plans.constants, edit view)
        (at, base) = (plan.entry, base + plan.parameters.to)
      }
      :give(sources) => {
        results = arrays.map(sources, source => frame[source])
        link = view[0]
        if frame_offset_of(link) == 0 { break }
        (at, base) = (resume_of(link), base - frame_offset_of(link))
        edit caller = stack[base..][..256]
        for position in 0..max_short_results {
          caller[destination_of(link, position)] = results[position]
        }
      }
      :call_spreading(site, callee, list, first_item, other_count) => {
        cell = frame[list]
        if not frame[callee].is_function() { break }
        var items = [Cell { bits: 0 }; gather_size], count = 0
        if cell.is_list() {
          start = heap.start_of(cell)
          count = start[0].small_int()
          items.copy_from(start[1..])
        } else if cell.is_rest() {
          count = cell.rest_size()
          items.copy_from(stack[base - cell.rest_distance()..][..gather_size])
        } else {
          break
        }

        if count > gather_size { break }
        key = Key {
          site,
          target: stack[base + callee].function(),
          positional_count: other_count + count,
        }

        id = plans.find(key) else break
        :short(plan, rest) = plans.all[id].form else break
        if base + plan.stack_needed > room { break }
        edit again = stack[base - 1..][..view_size]
        again[1 + Int(first_item)..][..gather_size].copy_from(items)
        plan.replay(rest, plans.constants, edit again)
        (at, base) = (plan.entry, base + plan.parameters.to)
      }
      :load(to, cell) => (frame[to], at) = (cell, step.next)
      :list(to, size, sources) => {
        frame[to] =
          heap.try_add_short(size, arrays.map(sources, source => frame[source])) else break
        at = step.next
      }
      :size(to, list) => {
        cell = frame[list]
        frame[to] = if cell.is_rest() {
          Cell.of_size(cell.rest_size())
        } else if cell.is_list() {
          heap.start_of(cell)[0]
        } else {
          break
        }

        at = step.next
      }
      :item(to, list, index) => {
        (cell, position) = (frame[list], frame[index])
        if not position.is_small_int() { break }
        if cell.is_list() {
          frame[to] = heap.items(cell).get(position.small_int()) else break
        } else if cell.is_rest() and 0 <= position.small_int() < cell.rest_size() {
          stack[base + to] = stack[base - cell.rest_distance() + position.small_int()]
        } else {
          break
        }

        at = step.next
      }
      :divide(to, left, right) => {
        (a, b) = (frame[left], frame[right])
        if not a.is_small_int() or not b.is_small_int() or b.bits <= 0 { break }
        frame[to] = Cell { bits: 2 * (a.bits / b.bits) }
        at = step.next
      }
      :remainder(to, left, right) => {
        (a, b) = (frame[left], frame[right])
        if not a.is_small_int() or not b.is_small_int() or b.bits <= 0 { break }
        frame[to] = Cell { bits: a.bits % b.bits }
        at = step.next
      }
      :decide(to, Condition { test, is_opposite }) => {
        frame[to] =
          Cell.of_bool((test.apply(frame[test.left], frame[test.right]) else break) != is_opposite)
        at = step.next
      }
      :branch_on(condition, otherwise) => {
        at = if frame[condition] == true_cell {
          step.next
        } else if frame[condition] == false_cell {
          otherwise
        } else {
          break
        }
      }
      :interpret => break
    }
  }

  Position { address: steps.origins[at][steps.all[at].formula_count], base }
}
