// Finds the registers that a collection has to keep. A call never clears its frame, so the others
// may still have lists that the script has finished with.
import ./cells { Cell }
import ./code { Code, Position }
import ./frames { link_place, place_on_stack }
import ./heap { CellHeap }
import ./links { destination_of, host_link, is_short_link, max_short_results, plan_of }
import ./plans { Plans }
import ./returns { caller_of }
import ./steps { Steps }
import ./views { discard }

// Says whether each register is held, up to the end of the frame that has paused.
pub fn held_registers(
  paused: Position,
  stack: [Cell],
  code: Code,
  steps: Steps,
  plans: Plans,
  heap: CellHeap,
) -> List<Bool> {
  var is_held = List.filled(paused.base + code.function_at(paused.address).frame_size, false)
  var base = paused.base
  mark_frame(paused, stack, code, heap, edit is_held)

  // A caller holds what it will when it resumes, apart from the results that it's waiting for.
  while stack[link_place(base)] != host_link {
    // allow(may-not-terminate): each caller's frame is lower on the stack.
    link = stack[link_place(base)]
    caller = caller_of(link, base, steps, plans)
    base = caller.base
    mark_frame(caller, stack, code, heap, edit is_held)
    unmark_results(link, code, plans, edit is_held[base..])
  }

  is_held
}

// Unmarks the registers that a link sends results to. `is_held` starts at the caller's base.
inline fn unmark_results(link: Cell, code: Code, plans: Plans, edit is_held: [Bool]) {
  if is_short_link(link) {
    for position in 0..max_short_results {
      to = destination_of(link, position)
      if to != discard { is_held[to] = false }
    }
  } else {
    site = code.sites[plans.all[plan_of(link)].key.site]
    for each in site.destinations { is_held[each.to] = false }
  }
}

// Marks a frame's link, its variables, its waiting values, and the arguments that are below it.
fn mark_frame(frame: Position, stack: [Cell], code: Code, heap: CellHeap, edit is_held: [Bool]) {
  (base, held) = (frame.base, code.held[frame.address])
  is_held[link_place(base)..base + held.variable_count].fill(true)

  var next = held.last_waiting
  while next is some(id) {
    // allow(may-not-terminate): each id is less than the one before.
    is_held[base + code.waiting[id].register] = true
    next = code.waiting[id].earlier
  }

  // Several parameters may have the rest parameter's cell, but its items are only marked once.
  parameters = stack[base..][..code.function_at(frame.address).signature.parameter_count()]
  rest = parameters.find_where(cell => cell.is_rest())
  named_rest = parameters.find_where(cell => cell.is_named_rest())
  for found in [rest, named_rest] {
    (first, size) = place_on_stack(parameters[found else continue], heap, base)
    is_held[first..first + size].fill(true)
  }
}
