// The machine's inner loop. It never allocates: when it needs something, it pauses, and the machine
// deals with that and starts it again.
import ./call_terms {
  are_shapes_of, has_entered, has_parameters, has_rests_below, is_call_with, is_ready,
  is_same_below, items_of, key_has_the_names, names_given, plain_call_is_ready,
  replay_passes_the_arguments, short_spreads_are_ready, spreads_only_lists, spreads_only_records,
  spreads_whole_records, suits, values_around, values_from, values_in_turn, values_of,
}
import ./cells { Cell, false_cell, has_one_meaning, true_cell }
import ./code { Address, Code, Keeping, Key, Operand, Position, Site, SiteId, only_spread }
import ./faults { Problem }
import ./frames { link_place, place_on_stack, values_on_stack }
import ./heap { CellHeap, large_int_size, record_size }
import ./links { host_link, is_short_link, long_link }
import ./plans { Form, Plans, is_short }
import ./returns { caller_of, long_plan_of, return_by_link, return_by_plan }
import ./shapes { ShapeId, Shapes }
import ./short_plans { StepId }
import ./shuffle { Register }
import ./stepper { Cursor, run_steps }
import ./steps { Step, Steps, no_step, settled_plan, stored }
import ./values { FunctionId, PlanId }
import ./views { view_size }

// An instruction that needs something has changed nothing yet, so it can be run again. The machine
// carries out `ask_host` itself.
pub type Pause =
  | finished(first_result: Register)
  | failed(Problem)
  // The machine makes this a Problem, since copying the name allocates.
  | no_field(name: u32)
  | needs_plan(Key)
  // The first `size` of `spread_shapes` aren't a known sequence, so the call can't have a plan yet.
  | needs_sequence(size: Size)
  | needs_stack(Size)
  | needs_heap(item_count: Size)
  | ask_host(FunctionId, first_value: Size, count: Size)

// Runs until it has to pause, and leaves `position` at the instruction that paused.
// `spread_shapes` is scratch space, with room for the named operands of any site that has a record.
pub fn execute(
  code: Code,
  edit steps: Steps,
  edit heap: CellHeap,
  edit plans: Plans,
  edit stack: [Cell],
  edit spread_shapes: [ShapeId],
  edit position: Position,
) -> Pause {
  claim never allocates
  claim plans.is_same_as(old plans) and steps.starting_at == old steps.starting_at

  claim identical(heap.shapes, old heap.shapes)

  // A call that has a plan, and room on the stack, never pauses.
  claim is_needed(result, code, heap, plans, stack, position)

  var here = position
  pause = run_from(
    edit here,
    code,
    edit steps,
    edit heap,
    edit plans,
    edit stack,
    edit spread_shapes,
  ) catch problem {
    :failed(problem)
  }

  position = here
  pause
}

// A call only pauses for a plan that it lacks, or for the room that its own plan needs.
spec fn is_needed(
  pause: Pause,
  code: Code,
  heap: CellHeap,
  plans: Plans,
  stack: [Cell],
  here: Position,
) -> Bool {
  match pause {
    :needs_plan(key) => is_call_with(key, code, heap, stack, here)
      and every plan in plans.all { plan.key != key }
    :needs_stack(size) => size > stack.size - view_size and any plan in plans.all {
      is_call_with(plan.key, code, heap, stack, here)
        and size == here.base + plan.form.stack_needed()
    }
    else => every key: Key { not is_call_with(key, code, heap, stack, here) }
  }
}

inline fn run_from(
  edit here: Position,
  code: Code,
  edit steps: Steps,
  edit heap: CellHeap,
  edit plans: Plans,
  edit stack: [Cell],
  edit spread_shapes: [ShapeId],
) -> Pause fails Problem {
  claim identical(heap.shapes, old heap.shapes)
  claim plans.is_same_as(old plans) and steps.starting_at == old steps.starting_at
  claim if succeeds { is_needed(result, code, heap, plans, stack, here) }
  claim if fails {
    every key: Key { not is_call_with(key, code, heap, stack, here) }
  }

  // Found once here, they needn't be looked up in `code` for each instruction.
  instructions = code.instructions[..]
  loop {
    take_steps(edit here, code, edit steps, edit heap, edit plans, edit stack)
    base = here.base
    match instructions[here.address] {
      :load(to, constant) => stack[base + to] = code.constants[constant]
      :move(to, from) => stack[base + to] = stack[base + from]
      :add(to, left, right) => {
        (a, b) = integers(stack, base, left, right, heap)
        sum = a.checked_add(b) else fail Problem.overflow
        stack[base + to] = heap.try_add_int(sum) else return :needs_heap(large_int_size)
      }
      :add_small(to, left, addend) => {
        sum = integer(stack[base + left], heap).checked_add(addend) else fail Problem.overflow
        stack[base + to] = heap.try_add_int(sum) else return :needs_heap(large_int_size)
      }
      :subtract(to, left, right) => {
        (a, b) = integers(stack, base, left, right, heap)
        difference = a.checked_sub(b) else fail Problem.overflow
        stack[base + to] = heap.try_add_int(difference) else return :needs_heap(large_int_size)
      }
      :multiply(to, left, right) => {
        (a, b) = integers(stack, base, left, right, heap)
        product = a.checked_mul(b) else fail Problem.overflow
        stack[base + to] = heap.try_add_int(product) else return :needs_heap(large_int_size)
      }
      :divide(to, left, right) => {
        (a, b) = integers(stack, base, left, right, heap)
        if b == 0 { fail Problem.division_by_zero }
        quotient = a.checked_div(b) else fail Problem.overflow
        stack[base + to] = heap.try_add_int(quotient) else return :needs_heap(large_int_size)
      }
      :remainder(to, left, right) => {
        (a, b) = integers(stack, base, left, right, heap)
        if b == 0 { fail Problem.division_by_zero }

        // The smallest Int divided by -1 overflows, though its remainder doesn't.
        left_over = if b == -1 { 0 } else { a % b }
        stack[base + to] = heap.try_add_int(left_over) else return :needs_heap(large_int_size)
      }
      :less(to, left, right) => {
        (a, b) = integers(stack, base, left, right, heap)
        stack[base + to] = Cell.of_bool(a < b)
      }
      :equal(to, left, right) =>
        stack[base + to] = Cell.of_bool(are_equal(stack[base + left], stack[base + right], heap))
      :list(to, first_item, size) => {
        stack[base + to] =
          heap.try_add(stack[base + first_item..][..size]) else return :needs_heap(size)
      }
      :keep_rest(rest, keeping) => {
        if keep_rest(rest, keeping, base, edit heap, edit stack) is some(pause) { return pause }
      }
      :size(to, from) => {
        cell = stack[base + from]
        cells = if cell.kind() == :record {
          fields(cell, heap, stack, base)
        } else {
          items(cell, heap, stack, base)
        }

        stack[base + to] = Cell.of_size(cells.size)
      }
      :item(to, list, index) => {
        cells = items(stack[base + list], heap, stack, base)
        at = integer(stack[base + index], heap)
        stack[base + to] = cells.get(at) else fail Problem.out_of_range(at, cells.size)
      }
      :record(to, first_value, id) => {
        cells = stack[base + first_value..][..heap.shapes.all[id].size]
        stack[base + to] =
          heap.try_add_record(id, cells) else return :needs_heap(record_size(cells.size))
      }
      :field(to, record, name) => {
        cell = stack[base + record]
        at = heap.shapes.position(shape(cell, heap), code.field_names[name])
          else return :no_field(name)
        stack[base + to] = fields(cell, heap, stack, base)[at]
      }
      :has_field(to, record, name) => {
        at = heap.shapes.position(shape(stack[base + record], heap), code.field_names[name])
        stack[base + to] = Cell.of_bool(at is not none)
      }
      :jump(target) => {
        here.address = target
        continue
      }
      :jump_unless(condition, target) => if not truth(stack[base + condition]) {
        here.address = target
        continue
      }
      :jump_unless_less(left, right, target) => {
        (a, b) = integers(stack, base, left, right, heap)
        if a >= b {
          here.address = target
          continue
        }
      }
      :jump_unless_equal(left, right, target) => if not are_equal(
        stack[base + left],
        stack[base + right],
        heap,
      ) {
        here.address = target
        continue
      }
      :call(site, target, positional_count) => {
        key = Key { site, target, positional_count }
        if enter(key, code, steps, heap, edit plans, edit stack, edit here) is some(pause) {
          return pause
        }

        continue
      }
      :call_value(site, callee, positional_count) => {
        target = function(stack[base + callee])
        key = Key { site, target, positional_count }
        if enter(key, code, steps, heap, edit plans, edit stack, edit here) is some(pause) {
          return pause
        }

        continue
      }
      :call_spreading(site, callee) => {
        key = spread_key(site, stack[base + callee], code, heap, stack, base, edit spread_shapes)
          else return :needs_sequence(code.sites[site].names.size)
        pause = enter(key, code, steps, heap, edit plans, edit stack, edit here, spreads: true)
        if pause is some(reason) { return reason }
        continue
      }
      :ask_host(id, first_value, count) => return :ask_host(id, base + first_value, count)
      :give(first_result) => {
        if stack[link_place(base)] == host_link { return :finished(first_result) }
        here = leave(base, base + first_result, steps, plans, edit stack)
        continue
      }
    }

    here.address += 1
  }
}

// Runs any steps that start here, and moves on to the first instruction that they leave undone.
inline fn take_steps(
  edit here: Position,
  code: Code,
  edit steps: Steps,
  edit heap: CellHeap,
  edit plans: Plans,
  edit stack: [Cell],
) {
  claim identical(heap.shapes, old heap.shapes)
  claim plans.is_same_as(old plans) and steps.starting_at == old steps.starting_at

  first = steps.starting_at[here.address]
  if first == no_step { return }

  start = Cursor { at: first, base: here.base }
  stop = run_steps(steps.all, steps.divisors, start, edit heap, edit plans, edit stack)
  here = Position { address: steps.origins[stop.at], base: stop.base }
  if steps.all[stop.at] is :first_call {
    settle_call(edit steps.all[stop.at..], code, edit plans, here.address)
  }
}

// Writes the plan of a call whose target and layout never change into its steps, if it has one yet.
fn settle_call(edit steps: [Step], code: Code, edit plans: Plans, address: Address) {
  claim plans.is_same_as(old plans)
  claim every at in 2..steps.size { steps[at] == (old steps)[at] }
  claim every starting_at: List<StepId> {
    every shapes: Shapes {
      if plans.are_right(code, starting_at, shapes) and steps != old steps {
        any id, plan in plans.all {
          code.instructions[address] is :call(site, target, positional_count)
            and plan.key == Key { site, target, positional_count }
            and holds_plan(steps, id, plan.form)
        }
      }
    }
  }

  :call(site, target, positional_count) = code.instructions[address] else panic("it's a call")
  id = plans.find(Key { site, target, positional_count }) else return
  match plans.all[id].form {
    :short(plan, none) if u16.of(plan.first_constant) is some(first_constant) => {
      steps[0] = :call(plan.entry, stored(plan.link))
      steps[1] = :moves(first_constant, plan.stack_needed, plan.parameters.sources)
    }
    else => steps[0] = :call_planned(id)
  }
}

// The steps either name the plan, or have an exact copy of it.
spec fn holds_plan(steps: [Step], id: Int, form: Form) -> Bool {
  match steps {
    [:call_planned(named), ..] => named == id
    [call, moves, ..] => form is :short(plan, none) and settled_plan(call, moves) == plan
    else => false
  }
}

// Starts a call by replaying its plan, or says what's needed first. Its lists and records are only
// spread once the stack is known to have room for them.
inline fn enter(
  key: Key,
  code: Code,
  steps: Steps,
  heap: CellHeap,
  edit plans: Plans,
  edit stack: [Cell],
  edit here: Position,
  spreads: Bool = false,
) -> Pause? {
  proved require is_call_with(key, code, heap, stack, here)
  proved require spreads == (code.instructions.get(here.address) is some(:call_spreading(_, _)))
  claim plans.is_same_as(old plans)
  claim if result is some(pause) {
    stack == old stack and here == old here and is_needed(pause, code, heap, plans, stack, here)
  }

  // Each parameter gets its value, and nothing of the caller's changes.
  claim if result is none
      and (old plans).are_right(code, steps.starting_at, heap.shapes)
      and code.sites.get(key.site) is some(site)
      and suits(site, key, spreads, old stack, old here.base) {
    code.functions.get(key.target) is some(callee)
      and has_parameters(
        callee,
        values_of(site.positional(), heap, old stack, old here.base),
        values_of(site.named(), heap, old stack, old here.base),
        names_given(site, site.names.size, heap, old stack, old here.base),
        heap.shapes,
        stack,
        here.base,
      )
      and is_same_below(old here.base + site.window - 1, old stack, stack)
  }

  id = plans.find(key) else return :needs_plan(key)
  base = here.base
  needed = base + plans.all[id].form.stack_needed()
  if needed > stack.size - view_size { return :needs_stack(needed) }

  site = code.sites[key.site]
  if spreads { spread(site, heap, edit stack, base) }
  spec ready = stack
  here = replay(plans, id, steps, base, edit stack)

  spec values = values_of(site.positional(), heap, old stack, base)
  spec named = values_of(site.named(), heap, old stack, base)
  spec names = names_given(site, site.names.size, heap, old stack, base)
  prove if plans.are_right(code, steps.starting_at, heap.shapes)
      and suits(site, key, spreads, old stack, base) {
    has_parameters(code.functions[key.target], values, named, names, heap.shapes, stack, here.base)
      and is_same_below(base + site.window - 1, old stack, stack)
  } by {
    if not spreads { plain_call_is_ready(site, heap, old stack, base) }
    key_has_the_names(key, site, site.names.size, heap, old stack, base)
    replay_passes_the_arguments(
      plans.all[id].form,
      plans.constants,
      heap.shapes,
      site,
      code.functions[key.target],
      values,
      named,
      names,
      ready,
      stack,
      base,
    )
  }

  none
}

inline fn replay(
  plans: Plans,
  id: PlanId,
  steps: Steps,
  base: Size,
  edit stack: [Cell],
) -> Position {
  proved require id < plans.all.size, base + plans.all[id].form.stack_needed() <= stack.size
  claim has_entered(plans, id, old stack, stack, base, result.base)

  match plans.all[id].form {
    :short(plan, rest) => {
      plan.replay(rest, plans.constants, edit stack[link_place(base)..][..view_size])
      Position { address: steps.origins[plan.entry], base: base + plan.parameters.to }
    }
    :long(plan) => {
      plan.entrance.shuffle.replay(edit stack, base, base)
      callee = base + plan.entrance.frame_offset
      stack[link_place(callee)] = long_link(id)
      Position { address: plan.entry, base: callee }
    }
  }
}

// Moves a frame's results to its caller, and returns where that resumes.
inline fn leave(
  base: Size,
  first_result: Size,
  steps: Steps,
  plans: Plans,
  edit stack: [Cell],
) -> Position {
  link = stack[link_place(base)]
  caller = caller_of(link, base, steps, plans)
  if is_short_link(link) {
    results = [stack[first_result], stack[first_result + 1], stack[first_result + 2]]
    return_by_link(link, results, edit stack[caller.base..])
  } else {
    return_by_plan(long_plan_of(link, plans), first_result, caller.base, edit stack)
  }

  caller
}

// The key for a call that spreads lists or records. Returns none if it has several records, whose
// shapes aren't a known sequence yet, and leaves those in `spread_shapes`.
inline fn spread_key(
  site_id: SiteId,
  callee: Cell,
  code: Code,
  heap: CellHeap,
  stack: [Cell],
  base: Size,
  edit spread_shapes: [ShapeId],
) -> Key? fails Problem {
  target = function(callee)
  site = code.sites[site_id]
  positional_count =
    spread_count(site.positional(), heap, stack, base) else fail wrong_spread(site, stack, base)
  key = Key { site: site_id, target, positional_count }
  if site.record_count == 0 { return key }

  edit shapes = spread_shapes[..site.names.size]
  if not read_shapes(site.named(), heap, stack, base, edit shapes) {
    fail wrong_spread(site, stack, base)
  }

  if only_spread(site.named()) is some((at, _)) { return Key { ..key, records: shapes[at] } }
  Key { ..key, records: try heap.shapes.find_sequence(shapes) }
}

// How many arguments the positional operands make, or none if a spread isn't of a list.
inline fn spread_count(operands: [Operand], heap: CellHeap, stack: [Cell], base: Size) -> Size? {
  claim (result is not none) == spreads_only_lists(operands, stack, base)
  claim if result is some(count) { count == values_of(operands, heap, stack, base).size }

  var count = operands.size
  for done, operand in operands {
    invariant count == operands.size - done + values_of(operands[..done], heap, stack, base).size

    if operand is :spread(list) {
      count += (items(stack[base + list], heap, stack, base) catch _ { return none }).size - 1
    }
  }

  count
}

// Writes a shape for each of the named operands. Returns false if a spread isn't of a record.
inline fn read_shapes(
  operands: [Operand],
  heap: CellHeap,
  stack: [Cell],
  base: Size,
  edit shapes: [ShapeId],
) -> Bool {
  require shapes.size == operands.size
  claim result == spreads_only_records(operands, stack, base)
  claim if result { are_shapes_of(shapes, operands, heap, stack, base) }

  for done, operand in operands {
    shapes[done] = 0
    if operand is :spread(record) {
      shapes[done] = shape(stack[base + record], heap) catch _ { return false }
    }
  }

  true
}

// The problem with the first spread that's of the wrong kind.
fn wrong_spread(site: Site, stack: [Cell], base: Size) -> Problem {
  for (from, expected) in site.spreads {
    found = stack[base + from].kind()
    if found != expected { return :wrong_kind(expected, found) }
  }

  panic("a spread is of the wrong kind")
}

// Copies a site's arguments to its window, with each list or record that it spreads replaced by
// what it holds.
inline fn spread(site: Site, heap: CellHeap, edit stack: [Cell], base: Size) {
  spec window = base + site.window
  spec values = values_of(site.positional(), heap, old stack, base)
  spec named = values_of(site.named(), heap, old stack, base)
  spec is_usual = site.operands.any(operand => operand is :spread(_))
    and has_rests_below(site.operands, old stack, base)
    and window <= stack.size

  claim is_same_below(window, old stack, stack)
  claim if is_usual { is_ready(site, values, named, stack, base) }
  claim if is_usual { spreads_whole_records(site.operands, heap, old stack, base) }

  var to: Size = base + site.window
  for done, operand in site.operands {
    spec earlier = values_of(site.operands[..done], heap, old stack, base)

    invariant to >= window and is_same_below(window, old stack, stack)
    invariant if is_usual { to <= stack.size and stack[window..to] == earlier }
    invariant if is_usual {
      spreads_whole_records(site.operands[..done], heap, old stack, base)
    }

    spec held = values_from(operand, heap, old stack, base)
    match operand {
      :register(from) => put(stack[base + from], edit stack, edit to)
      :constant(value) => put(value, edit stack, edit to)
      :spread(from) => {
        cell = stack[base + from]
        proof has_one_meaning(cell)
        prove if is_usual {
          (old stack).get(base + from) == cell and held == items_of(cell, heap, old stack, base)
        }

        if cell.is_rest() or cell.is_named_rest() {
          (first, size) = place_on_stack(cell, heap, base)

          for at in 0..size {
            invariant if is_usual {
              to <= stack.size and stack[window..to] == earlier + held[..at]
            }

            put(stack[first + at], edit stack, edit to)
          }
        } else {
          cells = if cell.is_record() { heap.fields(cell) } else { heap.items(cell) }
          prove if is_usual { held == cells }
          for at, item in cells {
            invariant if is_usual {
              to <= stack.size and stack[window..to] == earlier + held[..at]
            }

            put(item, edit stack, edit to)
          }
        }
      }
    }
  }

  prove if is_usual { is_ready(site, values, named, stack, base) } by {
    values_in_turn(site.positional(), site.named(), heap, old stack, base)
    if is_short(site.positional(), values.size) and is_short(site.named(), named.size) {
      if only_spread(site.positional()) is some((at, _)) {
        values_around(site.positional(), at, heap, old stack, base)
      }

      if only_spread(site.named()) is some((at, _)) {
        values_around(site.named(), at, heap, old stack, base)
      }

      short_spreads_are_ready(site, heap, old stack, stack, base)
    }
  }
}

// Does that instruction, or says what room it needs first.
inline fn keep_rest(
  rest: Register,
  keeping: Keeping,
  base: Size,
  edit heap: CellHeap,
  edit stack: [Cell],
) -> Pause? {
  on_stack = stack[base + rest]
  if keeping is :record {
    if not on_stack.is_named_rest() { return none }
    values = values_on_stack(on_stack, heap, stack, base)
    stack[base + rest] = heap.try_add_record(on_stack.named_rest_shape(), values)
      else return :needs_heap(record_size(values.size))
    return none
  }

  if not on_stack.is_rest() { return none }
  cells = values_on_stack(on_stack, heap, stack, base)
  in_heap = heap.try_add(cells) else return :needs_heap(cells.size)
  stack[base + rest] = in_heap
  if keeping is :shared_list(count) { replace_all(edit stack[base..][..count], on_stack, in_heap) }
  none
}

fn replace_all(edit registers: [Cell], from: Cell, to: Cell) {
  for edit cell in registers {
    if cell == from { cell = to }
  }
}

inline fn put(cell: Cell, edit stack: [Cell], edit to: Size) {
  stack[to] = cell
  to += 1
}

inline fn integers(
  stack: [Cell],
  base: Size,
  left: Register,
  right: Register,
  heap: CellHeap,
) -> (Int, Int) fails Problem {
  (integer(stack[base + left], heap), integer(stack[base + right], heap))
}

inline fn integer(cell: Cell, heap: CellHeap) -> Int fails Problem {
  if cell.is_small_int() { return cell.small_int() }

  if not cell.is_large_int() { fail Problem.wrong_kind(:int, cell.kind()) }
  heap.large_int(cell)
}

inline fn truth(cell: Cell) -> Bool fails Problem {
  if cell != true_cell and cell != false_cell { fail Problem.wrong_kind(:bool, cell.kind()) }
  cell == true_cell
}

inline fn function(cell: Cell) -> FunctionId fails Problem {
  if not cell.is_function() { fail Problem.wrong_kind(:function, cell.kind()) }
  cell.function()
}

inline fn items(cell: Cell, heap: CellHeap, stack: [Cell], base: Size) -> [Cell] fails Problem {
  claim succeeds == (cell.is_list() or cell.is_rest())
  claim if succeeds { result == items_of(cell, heap, stack, base) }

  if cell.is_list() { return heap.items(cell) }
  if not cell.is_rest() { fail Problem.wrong_kind(:list, cell.kind()) }
  values_on_stack(cell, heap, stack, base)
}

inline fn shape(cell: Cell, heap: CellHeap) -> ShapeId fails Problem {
  if cell.kind() != :record { fail Problem.wrong_kind(:record, cell.kind()) }
  heap.shape(cell)
}

inline fn fields(record: Cell, heap: CellHeap, stack: [Cell], base: Size) -> [Cell] {
  if record.is_named_rest() {
    values_on_stack(record, heap, stack, base)
  } else {
    heap.fields(record)
  }
}

inline fn are_equal(a: Cell, b: Cell, heap: CellHeap) -> Bool fails Problem {
  // Comparing their places would call two lists with the same items unequal.
  if a.is_list() and b.is_list() { fail Problem.lists_compared }
  if a.is_record() and b.is_record() { fail Problem.records_compared }
  if a.is_large_int() and b.is_large_int() {
    heap.large_int(a) == heap.large_int(b)
  } else {
    a == b
  }
}
