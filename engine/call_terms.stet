// The terms that the claims on running a call are written in. None of this is compiled.
import ./binding { collected_names, has_distinct_names }
import ./cells { Cell, has_one_meaning, zero_cell }
import ./code { Code, Function, Key, Operand, Position, Site, only_spread }
import ./heap { CellHeap }
import ./links { long_link }
import ./plans {
  Form, Plans, argument, followed, is_named_rest_for, is_short, names_for, origin_among, parameter,
}
import ./shapes { ShapeId, Shapes }
import ./short_plans { Constants }
import ./values { PlanId }

// Whether the instruction at a position is a call, with this site, target and layout.
pub spec fn is_call_with(
  key: Key,
  code: Code,
  heap: CellHeap,
  stack: [Cell],
  here: Position,
) -> Bool {
  match code.instructions.get(here.address) {
    some(:call(site, target, count)) => key == Key { site, target, positional_count: count }
    some(:call_value(site, callee, count)) => key.site == site
      and is_target(key, stack, here.base + callee)
      and key.positional_count == count
      and key.records == 0
    some(:call_spreading(id, callee)) => key.site == id
      and is_target(key, stack, here.base + callee)
      and code.sites.get(id) is some(site)
      and spreads_only_lists(site.positional(), stack, here.base)
      and spreads_only_records(site.named(), stack, here.base)
      and key.positional_count == values_of(site.positional(), heap, stack, here.base).size
      and stands_for_records(key.records, site, heap, stack, here.base)
    else => false
  }
}

spec fn is_target(key: Key, stack: [Cell], at: Int) -> Bool {
  stack.get(at) is some(cell) and cell.is_function() and cell.function() == key.target
}

pub spec fn spreads_only_lists(operands: [Operand], stack: [Cell], base: Int) -> Bool {
  every operand in operands {
    if operand is :spread(list) {
      stack.get(base + list) is some(cell) and (cell.is_list() or cell.is_rest())
    }
  }
}

pub spec fn spreads_only_records(operands: [Operand], stack: [Cell], base: Int) -> Bool {
  every operand in operands {
    if operand is :spread(record) {
      stack.get(base + record) is some(cell) and (cell.is_record() or cell.is_named_rest())
    }
  }
}

// Each record that's spread has a value for each of its names.
pub spec fn spreads_whole_records(
  operands: [Operand],
  heap: CellHeap,
  stack: [Cell],
  base: Int,
) -> Bool {
  every operand in operands {
    if operand is :spread(record)
        and stack.get(base + record) is some(cell)
        and (cell.is_record() or cell.is_named_rest()) {
      items_of(cell, heap, stack, base).size == heap.names_of(cell).size
    }
  }
}

// Whether a key's `records` is the one for the records that the site is about to spread.
pub spec fn stands_for_records(
  records: Int,
  site: Site,
  heap: CellHeap,
  stack: [Cell],
  base: Int,
) -> Bool {
  if site.record_count == 0 { return records == 0 }
  if only_spread(site.named()) is some((_, from)) {
    return records == shape_from(:spread(from), heap, stack, base)
  }

  heap.shapes.sequences.get(records) is some(sequence)
    and are_shapes_of(sequence, site.named(), heap, stack, base)
}

pub spec fn are_shapes_of(
  shapes: [ShapeId],
  operands: [Operand],
  heap: CellHeap,
  stack: [Cell],
  base: Int,
) -> Bool {
  shapes.size == operands.size
    and every at, shape in shapes { shape == shape_from(operands[at], heap, stack, base) }
}

pub spec fn shape_from(operand: Operand, heap: CellHeap, stack: [Cell], base: Int) -> Int {
  if operand is :spread(record) {
    heap.shape_of(stack.get(base + record) else zero_cell)
  } else {
    0
  }
}

// The names of a site's first `count` named operands, with each record replaced by its own names.
pub spec fn names_given(
  site: Site,
  count: Int,
  heap: CellHeap,
  stack: [Cell],
  base: Int,
) -> [Text] {
  if not (0 < count <= site.names.size) { return [] }
  earlier = names_given(site, count - 1, heap, stack, base)
  if site.names[count - 1] is some(name) { return earlier + [name] }
  :spread(record) = site.named()[count - 1] else return earlier
  earlier + heap.names_of(stack.get(base + record) else zero_cell)
}

// A call's arguments, with each list or record that it spreads replaced by what it holds.
pub spec fn values_of(operands: [Operand], heap: CellHeap, stack: [Cell], base: Int) -> [Cell] {
  last = operands.last() else return []
  values_of(operands[..operands.size - 1], heap, stack, base) + values_from(last, heap, stack, base)
}

pub spec fn values_from(operand: Operand, heap: CellHeap, stack: [Cell], base: Int) -> [Cell] {
  match operand {
    :register(from) => [stack.get(base + from) else zero_cell]
    :constant(cell) => [cell]
    :spread(list) => items_of(stack.get(base + list) else zero_cell, heap, stack, base)
  }
}

// A list's items, or a record's values.
pub spec fn items_of(cell: Cell, heap: CellHeap, stack: [Cell], base: Int) -> [Cell] {
  if cell.is_record() { return heap.fields_of(cell) }
  if cell.is_named_rest() {
    return part_of(stack, base - 1 - heap.names_of(cell).size, heap.names_of(cell).size)
  }

  if cell.is_rest() {
    part_of(stack, base - cell.rest_distance(), cell.rest_size())
  } else {
    heap.items_of(cell)
  }
}

spec fn part_of(stack: [Cell], first: Int, size: Int) -> [Cell] {
  if 0 <= first <= first + size <= stack.size { stack[first..first + size] } else { [] }
}

// What the proof of a call takes from the compiler on trust: that the instruction describes its
// site, and that a rest parameter's cell hasn't left its frame.
pub spec fn suits(site: Site, key: Key, spreads: Bool, stack: [Cell], base: Int) -> Bool {
  spreads == site.operands.any(operand => operand is :spread(_))
    and (spreads
      or (key.positional_count == site.positional_count
        and base + site.window + site.operands.size <= stack.size))
    and has_rests_below(site.operands, stack, base)
}

pub spec fn has_rests_below(operands: [Operand], stack: [Cell], base: Int) -> Bool {
  every operand in operands {
    if operand is :spread(list) and stack.get(base + list) is some(cell) and cell.is_rest() {
      cell.rest_size() <= cell.rest_distance() <= base
    }
  }
}

// The callee's frame, which starts at `frame`, has what a call with these values has to give it.
// Each of the `named` ones has the name at the same position.
pub spec fn has_parameters(
  callee: Function,
  values: [Cell],
  named: [Cell],
  names: [Text],
  shapes: Shapes,
  stack: [Cell],
  frame: Int,
) -> Bool {
  (slots, limit) = (callee.signature.slots, callee.signature.positional_limit)
  (count, kept) = (values.size, collected_names(callee.signature, names))
  (every at in 0..slots.size {
    stack.get(frame + at) is some(value) and match followed(callee, count, names, at) {
      some(other) => stack.get(frame + other) == value
      none => value_for(at, callee, values, named, names) == value
    }
  })
    and (not callee.signature.has_rest
      or (stack.get(frame + slots.size) is some(rest)
        and rest.is_rest()
        and rest.rest_size() == max(count - limit, 0)
        and every index in limit..count {
          stack.get(frame - rest.rest_distance() + index - limit) == values[index]
        }))
    and (not callee.signature.has_named_rest
      or (stack.get(frame + callee.signature.parameter_count() - 1) is some(rest)
        and is_named_rest_for(rest, kept, shapes)))
    and every at, name in kept {
      names.find(name) is some(index)
        and named.get(index) is some(value)
        and stack.get(frame - 1 - kept.size + at) == value
    }
}

spec fn value_for(
  at: Int,
  callee: Function,
  values: [Cell],
  named: [Cell],
  names: [Text],
) -> Cell? {
  if at < values.size and at < callee.signature.positional_limit { return values.get(at) }
  if names.find((try callee.signature.slots.get(at)).name) is some(index) {
    return named.get(index)
  }

  if callee.defaults.get(at) is some(some(:constant(cell))) { cell } else { none }
}

pub spec fn is_same_below(end: Int, before: [Cell], after: [Cell]) -> Bool {
  every at in 0..end { after.get(at) == before.get(at) }
}

pub spec fn has_items(stack: [Cell], first: Int, items: [Cell]) -> Bool {
  every index, item in items { stack.get(first + index) == item }
}

// Each value is where the site's plan expects it.
pub spec fn is_ready(site: Site, values: [Cell], named: [Cell], stack: [Cell], base: Int) -> Bool {
  (every index, value in values {
    argument(site, values.size, named.size, index).gives(value, stack, base)
  })
    and every index, value in named {
      argument(site, values.size, named.size, values.size + index).gives(value, stack, base)
    }
}

pub spec fn is_replay_of(
  form: Form,
  constants: Constants,
  before: [Cell],
  after: [Cell],
  base: Int,
) -> Bool {
  after.size == before.size
    and base + form.stack_needed() <= after.size
    and every at, cell in after { form.origin(constants, at - base).gives(cell, before, base) }
}

// That plan has been replayed, and its link is below the new frame.
pub spec fn has_entered(
  plans: Plans,
  id: PlanId,
  before: [Cell],
  after: [Cell],
  base: Int,
  frame: Int,
) -> Bool {
  form = plans.all.get(id)?.form else return false
  is_replay_of(form, plans.constants, before, after, base)
    and frame == base + form.frame_offset()
    and after.get(frame - 1) == if form is :short(plan, _) { plan.link } else { long_link(id) }
}

// Replaying a call's plan gives each parameter its value, and changes nothing of the caller's.
pub proof fn replay_passes_the_arguments(
  form: Form,
  constants: Constants,
  shapes: Shapes,
  site: Site,
  callee: Function,
  values: [Cell],
  named: [Cell],
  names: [Text],
  before: [Cell],
  after: [Cell],
  base: Size,
) {
  require named.size == names.size,
    form.passes_arguments(constants, shapes, site, callee, values.size, names)
  require is_ready(site, values, named, before, base),
    is_replay_of(form, constants, before, after, base)

  claim has_parameters(callee, values, named, names, shapes, after, base + form.frame_offset())
  claim is_same_below(base + site.window - 1, before, after)
}

// Leaving out an argument whose default is another parameter is the same as passing that one's
// value by name: the frame is right for both calls.
pub proof fn leaving_out_is_passing(
  callee: Function,
  values: [Cell],
  named: [Cell],
  names: [Text],
  shapes: Shapes,
  stack: [Cell],
  frame: Int,
  at: Int,
) {
  require named.size == names.size, has_distinct_names(callee.signature)
  require has_parameters(callee, values, named, names, shapes, stack, frame)
  claim if followed(callee, values.size, names, at) is some(other) {
    stack.get(frame + other) is some(value)
      and has_parameters(
        callee,
        values,
        named + [value],
        names + [callee.signature.slots[at].name],
        shapes,
        stack,
        frame,
      )
  }
}

// Defaults never lead in a circle, so all frames that are right for a call agree on each slot. It
// has the same value in both, or else each frame's own rest parameter.
pub proof fn right_frames_agree(
  callee: Function,
  values: [Cell],
  named: [Cell],
  names: [Text],
  shapes: Shapes,
  first: [Cell],
  first_frame: Int,
  second: [Cell],
  second_frame: Int,
  at: Size,
) {
  spec rest = callee.signature.slots.size

  require at < callee.signature.slots.size
  require has_parameters(callee, values, named, names, shapes, first, first_frame)
  require has_parameters(callee, values, named, names, shapes, second, second_frame)

  claim first.get(first_frame + at) == second.get(second_frame + at)
    or (callee.signature.has_rest
      and first.get(first_frame + at) == first.get(first_frame + rest)
      and second.get(second_frame + at) == second.get(second_frame + rest))

  decreases at

  if followed(callee, values.size, names, at) is some(other) and other < at {
    right_frames_agree(
      callee, values, named, names, shapes, first, first_frame, second, second_frame, other,
    )
  }
}

// Once a wrapper that takes only a rest and a named rest has started, those two hold just what it
// was given. So spreading them gives its target the same values, with the same names.
pub proof fn wrapper_holds_its_arguments(
  wrapper: Function,
  values: [Cell],
  named: [Cell],
  names: [Text],
  heap: CellHeap,
  stack: [Cell],
  frame: Size,
) {
  require wrapper.signature.slots.is_empty(),
    wrapper.signature.has_rest,
    wrapper.signature.has_named_rest
  require named.size == names.size, names.all_distinct(name => name)
  require has_parameters(wrapper, values, named, names, heap.shapes, stack, frame)
  claim stack.get(frame) is some(rest) and items_of(rest, heap, stack, frame) == values
  claim stack.get(frame + 1) is some(rest)
    and items_of(rest, heap, stack, frame) == named
    and heap.names_of(rest) == names

  (rest, named_rest) = (stack[frame], stack[frame + 1])
  has_one_meaning(rest)
  has_one_meaning(named_rest)

  // The items are side by side, below the frame.
  part_has_items(stack, frame - rest.rest_distance(), values)

  // So are the named rest's values, just below the link.
  part_has_items(stack, frame - 1 - names.size, named)
}

proof fn part_has_items(stack: [Cell], first: Int, items: [Cell]) {
  require has_items(stack, first, items)
  claim part_of(stack, first, items.size) == items
}

// A call's key stands for the names that it gives, and each of them has a value.
pub proof fn key_has_the_names(
  key: Key,
  site: Site,
  count: Size,
  heap: CellHeap,
  stack: [Cell],
  base: Int,
) {
  require count <= site.names.size, spreads_only_records(site.named(), stack, base)
  require spreads_whole_records(site.operands, heap, stack, base)
  require stands_for_records(key.records, site, heap, stack, base)

  spec given = names_given(site, count, heap, stack, base)
  claim if names_for(key, site, heap.shapes, count) is some(names) { names == given }
  claim given.size == values_of(site.named()[..count], heap, stack, base).size

  if count > 0 { key_has_the_names(key, site, count - 1, heap, stack, base) }
}

// A call that spreads nothing has nothing to do before its plan is replayed.
pub proof fn plain_call_is_ready(site: Site, heap: CellHeap, stack: [Cell], base: Size) {
  spec values = values_of(site.positional(), heap, stack, base)
  spec named = values_of(site.named(), heap, stack, base)

  require not site.operands.any(operand => operand is :spread(_))
  require base + site.window + site.operands.size <= stack.size

  claim values.size == site.positional_count and site.record_count == 0
  claim is_ready(site, values, named, stack, base)

  plain_values(site.positional(), heap, stack, base)
  plain_values(site.named(), heap, stack, base)
}

// A call that spreads at most one short list and one short record only has to copy what they hold
// to the window.
pub proof fn short_spreads_are_ready(
  site: Site,
  heap: CellHeap,
  before: [Cell],
  after: [Cell],
  base: Size,
) {
  spec values = values_of(site.positional(), heap, before, base)
  spec named = values_of(site.named(), heap, before, base)
  spec window = base + site.window

  require site.operands.any(operand => operand is :spread(_))
  require is_short(site.positional(), values.size), is_short(site.named(), named.size)
  require window <= before.size, is_same_below(window, before, after)
  require has_spread(site.positional(), heap, before, after, base, site.window)
  require has_spread(site.named(), heap, before, after, base, site.window + values.size)

  claim is_ready(site, values, named, after, base)

  short_spread_is_ready(site.positional(), heap, before, after, base, site.window, site.window)
  short_spread_is_ready(
    site.named(),
    heap,
    before,
    after,
    base,
    site.window,
    site.window + values.size,
  )
}

// If just one of the operands is a spread, what it holds is in their part of the window, which
// starts at `first`.
pub spec fn has_spread(
  operands: [Operand],
  heap: CellHeap,
  before: [Cell],
  after: [Cell],
  base: Int,
  first: Int,
) -> Bool {
  (at, from) = only_spread(operands) else return true
  has_items(after, base + first + at, values_from(:spread(from), heap, before, base))
}

proof fn short_spread_is_ready(
  operands: [Operand],
  heap: CellHeap,
  before: [Cell],
  after: [Cell],
  base: Size,
  window: Int,
  first: Int,
) {
  spec values = values_of(operands, heap, before, base)

  require is_short(operands, values.size), has_spread(operands, heap, before, after, base, first)
  require base + window <= before.size, is_same_below(base + window, before, after)
  require every operand in operands {
    if operand is :register(from) { from < window }
  }

  claim every index, value in values {
    origin_among(operands, values.size, first, index).gives(value, after, base)
  }

  if only_spread(operands) is some((at, _)) { values_around(operands, at, heap, before, base) }
}

proof fn plain_values(operands: [Operand], heap: CellHeap, stack: [Cell], base: Int) {
  require every operand in operands { operand is not :spread(_) }

  spec values = values_of(operands, heap, stack, base)
  claim values.size == operands.size
  claim every at, operand in operands {
    values.get(at) == values_from(operand, heap, stack, base).get(0)
  }

  if operands.size > 0 {
    plain_values(operands[..operands.size - 1], heap, stack, base)
  }
}

pub proof fn values_around(
  operands: [Operand],
  at: Size,
  heap: CellHeap,
  stack: [Cell],
  base: Int,
) {
  require at < operands.size,
    every index, operand in operands { index == at or operand is not :spread(_) }

  spec values = values_of(operands, heap, stack, base)
  spec items = values_from(operands[at], heap, stack, base)
  claim values.size == operands.size - 1 + items.size
  claim every index, item in items { values.get(at + index) == item }
  claim every index, operand in operands {
    index == at
      or values.get(if index < at { index } else { index - 1 + items.size })
        == values_from(operand, heap, stack, base).get(0)
  }

  spec earlier = operands[..operands.size - 1]
  if at < earlier.size { values_around(earlier, at, heap, stack, base) }
}

pub proof fn values_in_turn(
  first: [Operand],
  second: [Operand],
  heap: CellHeap,
  stack: [Cell],
  base: Int,
) {
  claim values_of(first + second, heap, stack, base)
    == values_of(first, heap, stack, base) + values_of(second, heap, stack, base)

  if second.size > 0 {
    values_in_turn(first, second[..second.size - 1], heap, stack, base)
  }
}
