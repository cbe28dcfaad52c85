// The terms that the claims on running a call are written in. None of this is compiled.
import ./binding { collected_names }
import ./cells { Cell, zero_cell }
import ./code { Code, Function, Key, Operand, Position, Site }
import ./heap { ListHeap }
import ./links { long_link }
import ./plans { Form, Plans, argument, is_named_rest_for, parameter }
import ./shapes { Shapes }
import ./short_plans { Constants, gather_size }
import ./shuffle { Register }
import ./values { PlanId }

// Whether the instruction at a position is a call, with this site, target and layout.
pub spec fn is_call_with(
  key: Key,
  code: Code,
  heap: ListHeap,
  stack: [Cell],
  here: Position,
) -> Bool {
  match code.instructions.get(here.address) {
    some(:call(site, target, count)) =>
      key.site == site and key.target == target and key.positional_count == count
    some(:call_value(site, callee, count)) => key.site == site
      and is_target(key, stack, here.base + callee)
      and key.positional_count == count
    some(:call_spreading(id, callee)) => key.site == id
      and is_target(key, stack, here.base + callee)
      and code.sites.get(id) is some(site)
      and spreads_only_lists(site.operands, stack, here.base)
      and key.positional_count + site.names.size
        == values_of(site.operands, heap, stack, here.base).size
    else => false
  }
}

spec fn is_target(key: Key, stack: [Cell], at: Int) -> Bool {
  stack.get(at) is some(cell) and cell.is_function() and cell.function() == key.target
}

pub spec fn spreads_only_lists(operands: [Operand], stack: [Cell], base: Int) -> Bool {
  every operand in operands {
    if operand is :spread(list) {
      stack.get(base + list) is some(cell) and (cell.is_list() or cell.is_rest())
    }
  }
}

// A call's arguments, with each list that it spreads replaced by its items.
pub spec fn values_of(operands: [Operand], heap: ListHeap, stack: [Cell], base: Int) -> [Cell] {
  last = operands.last() else return []
  values_of(operands[..operands.size - 1], heap, stack, base) + values_from(last, heap, stack, base)
}

pub spec fn values_from(operand: Operand, heap: ListHeap, stack: [Cell], base: Int) -> [Cell] {
  match operand {
    :register(from) => [stack.get(base + from) else zero_cell]
    :constant(cell) => [cell]
    :spread(list) => items_of(stack.get(base + list) else zero_cell, heap, stack, base)
  }
}

pub spec fn items_of(list: Cell, heap: ListHeap, stack: [Cell], base: Int) -> [Cell] {
  if not list.is_rest() { return heap.items_of(list) }
  first = base - list.rest_distance()
  if 0 <= first <= stack.size - list.rest_size() {
    stack[first..first + list.rest_size()]
  } else {
    []
  }
}

// What the proof of a call takes from the compiler on trust: that the instruction describes its
// site, and that a rest parameter's cell hasn't left its frame.
pub spec fn suits(site: Site, key: Key, spreads: Bool, stack: [Cell], base: Int) -> Bool {
  spreads == site.operands.any(operand => operand is :spread(_))
    and (spreads
      or (key.positional_count == site.positional_count
        and base + site.window + site.operands.size <= stack.size))
    and has_rests_below(site.operands, stack, base)
}

pub spec fn has_rests_below(operands: [Operand], stack: [Cell], base: Int) -> Bool {
  every operand in operands {
    if operand is :spread(list) and stack.get(base + list) is some(cell) and cell.is_rest() {
      cell.rest_size() <= cell.rest_distance() <= base
    }
  }
}

// The callee's frame, which starts at `frame`, has what a call with these values has to give it.
// The named values are last.
pub spec fn has_parameters(
  callee: Function,
  values: [Cell],
  names: [Text],
  shapes: Shapes,
  stack: [Cell],
  frame: Int,
) -> Bool {
  (slots, limit) = (callee.signature.slots, callee.signature.positional_limit)
  (count, kept) = (values.size - names.size, collected_names(callee.signature, names))
  (every at in 0..slots.size {
    value_for(at, callee, values, names) is some(value) and stack.get(frame + at) == value
  })
    and (not callee.signature.has_rest
      or (stack.get(frame + slots.size) is some(rest)
        and rest.is_rest()
        and rest.rest_size() == max(count - limit, 0)
        and every index in limit..count {
          stack.get(frame - rest.rest_distance() + index - limit) == values[index]
        }))
    and (not callee.signature.has_named_rest
      or (stack.get(frame + callee.signature.parameter_count() - 1) is some(rest)
        and is_named_rest_for(rest, kept, shapes)))
    and every at, name in kept {
      names.find(name) is some(index)
        and values.get(count + index) is some(value)
        and stack.get(frame - 1 - kept.size + at) == value
    }
}

spec fn value_for(at: Int, callee: Function, values: [Cell], names: [Text]) -> Cell? {
  count = values.size - names.size
  if at < count and at < callee.signature.positional_limit { return values.get(at) }
  if names.find((try callee.signature.slots.get(at)).name) is some(index) {
    return values.get(count + index)
  }

  try callee.defaults.get(at)
}

pub spec fn is_same_below(end: Int, before: [Cell], after: [Cell]) -> Bool {
  every at in 0..end { after.get(at) == before.get(at) }
}

pub spec fn has_items(stack: [Cell], first: Int, items: [Cell]) -> Bool {
  every index, item in items { stack.get(first + index) == item }
}

// Each value is where the site's plan expects it.
pub spec fn is_ready(site: Site, values: [Cell], stack: [Cell], base: Int) -> Bool {
  every index, value in values {
    argument(site, values.size - site.names.size, index).gives(value, stack, base)
  }
}

pub spec fn is_replay_of(
  form: Form,
  constants: Constants,
  before: [Cell],
  after: [Cell],
  base: Int,
) -> Bool {
  after.size == before.size
    and base + form.stack_needed() <= after.size
    and every at, cell in after { form.origin(constants, at - base).gives(cell, before, base) }
}

// That plan has been replayed, and its link is below the new frame.
pub spec fn has_entered(
  plans: Plans,
  id: PlanId,
  before: [Cell],
  after: [Cell],
  base: Int,
  frame: Int,
) -> Bool {
  form = plans.all.get(id)?.form else return false
  is_replay_of(form, plans.constants, before, after, base)
    and frame == base + form.frame_offset()
    and after.get(frame - 1) == if form is :short(plan, _) { plan.link } else { long_link(id) }
}

// Replaying a call's plan gives each parameter its value, and changes nothing of the caller's.
pub proof fn replay_passes_the_arguments(
  form: Form,
  constants: Constants,
  shapes: Shapes,
  site: Site,
  callee: Function,
  values: [Cell],
  names: [Text],
  before: [Cell],
  after: [Cell],
  base: Size,
) {
  spec count = values.size - names.size

  require count >= 0, form.passes_arguments(constants, shapes, site, callee, count, names)
  require is_ready(site, values, before, base), is_replay_of(form, constants, before, after, base)

  claim has_parameters(callee, values, names, shapes, after, base + form.frame_offset())
  claim is_same_below(base + site.window - 1, before, after)
}

// A call that spreads nothing has nothing to do before its plan is replayed.
pub proof fn plain_call_is_ready(site: Site, heap: ListHeap, stack: [Cell], base: Size) {
  require not site.operands.any(operand => operand is :spread(_))
  require base + site.window + site.operands.size <= stack.size
  claim values_of(site.operands, heap, stack, base).size == site.operands.size
  claim is_ready(site, values_of(site.operands, heap, stack, base), stack, base)

  plain_values(site.operands, heap, stack, base)
}

// A call that spreads one short list only has to copy its items to the window.
pub proof fn one_list_is_ready(
  site: Site,
  at: Size,
  list: Register,
  heap: ListHeap,
  before: [Cell],
  after: [Cell],
  base: Size,
) {
  spec items = values_from(:spread(list), heap, before, base)
  spec values = values_of(site.operands, heap, before, base)

  require site.only_spread() == (at, list),
    items.size <= gather_size,
    base + site.window <= before.size
  require is_same_below(base + site.window, before, after)
  require has_items(after, base + site.window + at, items)

  claim values.size == site.operands.size - 1 + items.size
  claim is_ready(site, values, after, base)

  values_around(site.operands, at, heap, before, base)
}

proof fn plain_values(operands: [Operand], heap: ListHeap, stack: [Cell], base: Int) {
  require every operand in operands { operand is not :spread(_) }

  spec values = values_of(operands, heap, stack, base)
  claim values.size == operands.size
  claim every at, operand in operands {
    values.get(at) == values_from(operand, heap, stack, base).get(0)
  }

  if operands.size > 0 {
    plain_values(operands[..operands.size - 1], heap, stack, base)
  }
}

pub proof fn values_around(
  operands: [Operand],
  at: Size,
  heap: ListHeap,
  stack: [Cell],
  base: Int,
) {
  require at < operands.size,
    every index, operand in operands { index == at or operand is not :spread(_) }

  spec values = values_of(operands, heap, stack, base)
  spec items = values_from(operands[at], heap, stack, base)
  claim values.size == operands.size - 1 + items.size
  claim every index, item in items { values.get(at + index) == item }
  claim every index, operand in operands {
    index == at
      or values.get(if index < at { index } else { index - 1 + items.size })
        == values_from(operand, heap, stack, base).get(0)
  }

  spec earlier = operands[..operands.size - 1]
  if at < earlier.size { values_around(earlier, at, heap, stack, base) }
}
