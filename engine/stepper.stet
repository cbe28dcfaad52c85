// Runs steps, which is where a script spends nearly all of its time.
import ./call_terms { has_entered, has_items, is_same_below, items_of }
import ./cells { Cell, false_cell, true_cell, zero_cell }
import ./code { Key }
import ./formulas { Divisor }
import ./frames { link_place, named_rest_start, rest_start }
import ./heap { CellHeap }
import ./links { frame_offset_of, is_short_link, long_link, max_short_results, plan_of, resume_of }
import ./plans { Plans }
import ./returns { return_by_link, return_by_plan }
import ./short_plans { fetch }
import ./steps { Fork, Step, loaded, no_step, settled_plan }
import ./values { PlanId }
import ./views { Near, gather_size, max_frame_size, near_count, view_size }

// The step to run next, and where its frame starts on the stack.
pub data Cursor { at: Int, base: Int }

// Stands for the list in a call that only spreads a record.
const no_items = Cell.of_rest(0, 0)

// A long plan needs a function's results side by side, so they're put in the registers from here
// on, which are in the view but above any frame that has steps.
const long_results = near_count
claim max_frame_size <= long_results and 1 + long_results + max_short_results <= view_size

// Returns the first step that it can't do.
pub simd fn run_steps(
  steps: [Step],
  divisors: [Divisor],
  start: Cursor,
  edit heap: CellHeap,
  edit plans: Plans,
  edit stack: [Cell],
) -> Cursor {
  claim plans.is_same_as(old plans)

  var cursor = start
  _ = run_from(edit cursor, steps, divisors, edit heap, edit plans, edit stack)
  cursor
}

// Each `try` gives up, which has to be before the step has changed a register that's in use.
inline fn run_from(
  edit cursor: Cursor,
  steps: [Step],
  divisors: [Divisor],
  edit heap: CellHeap,
  edit plans: Plans,
  edit stack: [Cell],
) -> Bool? {
  claim plans.is_same_as(old plans)

  room = stack.size - view_size
  loop {
    base = cursor.base
    if not (1 <= base <= room) { panic("a frame is within the stack") }
    edit frame = stack[base..base + view_size - 1]
    loop {
      match steps[cursor.at] {
        :load(to, bits) => frame[to] = loaded(bits)
        :move(to, from) => frame[to] = frame[from]
        :offset(to, from, addend) => frame[to] = try plus(try int(frame, from), addend)
        :add(to, left, right) => frame[to] = try added(frame, left, right)
        :add_three(to, sources) => frame[to] = try three_added(fetch(sources, frame))
        :sum(to, left, right, right_scale, scale, addend) =>
          frame[to] = try summed(frame, left, scale, right, right_scale, addend)
        :product(to, left, right, addend) => frame[to] = try product(frame, left, right, addend)
        :reduce(to, from, divisor) => frame[to] = divisors[divisor].remainder(try int(frame, from))
        :reduce_add(to, left, right, divisor) =>
          frame[to] = divisors[divisor].remainder(try added(frame, left, right))
        :reduce_add_three(to, sources, divisor) =>
          frame[to] = divisors[divisor].remainder(try three_added(fetch(sources, frame)))
        :reduce_sum(to, left, right, right_scale, scale, addend, divisor) => frame[to] =
          divisors[divisor].remainder(try summed(frame, left, scale, right, right_scale, addend))
        :reduce_product(to, left, right, addend, divisor) =>
          frame[to] = divisors[divisor].remainder(try product(frame, left, right, addend))
        :divide_by(to, from, divisor) =>
          frame[to] = divisors[divisor].quotient(try int(frame, from))
        // These leave 0 and -1, whose bits are -2, to the interpreter.
        :divide(to, left, right) => {
          (a, b) = try ints(frame, left, right)
          if b == 0 or b == -2 { return none }
          frame[to] = Cell { bits: 2 * (a / b) }
        }
        :remainder(to, left, right) => {
          (a, b) = try ints(frame, left, right)
          if b == 0 or b == -2 { return none }
          frame[to] = Cell { bits: a % b }
        }
        :less(to, left, right) => {
          (a, b) = try ints(frame, left, right)
          frame[to] = Cell.of_bool(a < b)
        }
        :equal(to, left, right) =>
          frame[to] = Cell.of_bool(try are_equal(frame[left], frame[right]))
        :list(to, size, sources) => frame[to] = try heap.try_add_short(size, fetch(sources, frame))
        :size(to, list) => {
          cell = frame[list]
          frame[to] = if cell.is_rest() {
            Cell.of_size(cell.rest_size())
          } else if cell.is_list() {
            heap.start_of(cell)[0]
          } else {
            return none
          }
        }
        :item(to, list, index) => {
          (cell, position) = (frame[list], (try int(frame, index)).small_int())
          if cell.is_list() {
            frame[to] = try heap.items(cell).get(position)
          } else if cell.is_rest() and 0 <= position < cell.rest_size() {
            stack[base + to] = stack[rest_start(cell, base) + position]
            cursor.at += 1
            break
          } else {
            return none
          }
        }
        :pick(to, from, divisor, list_place) => {
          position = divisors[divisor].remainder(try int(frame, from)).small_int()
          frame[to] = try heap.items(Cell.of_list(list_place)).get(position)
        }
        :jump(fork) => {
          cursor.at += fork.yes
          continue
        }
        :if_true(condition, fork) => {
          if frame[condition] != true_cell and frame[condition] != false_cell { return none }
          cursor.at += follow(fork, frame[condition] == true_cell)
          continue
        }
        :if_less(left, right, fork) => {
          (a, b) = try ints(frame, left, right)
          cursor.at += follow(fork, a < b)
          continue
        }
        :if_equal(left, right, fork) => {
          cursor.at += follow(fork, try are_equal(frame[left], frame[right]))
          continue
        }
        :if_below(from, limit, fork) => {
          cursor.at += follow(fork, (try int(frame, from)).bits < limit)
          continue
        }
        :if_is(from, bits, fork) => {
          cursor.at += follow(fork, frame[from].bits == bits)
          continue
        }
        :if_remainder_below(from, divisor, limit, fork) => {
          cursor.at += follow(fork, divisors[divisor].remainder(try int(frame, from)).bits < limit)
          continue
        }
        :if_remainder_is(from, divisor, bits, fork) => {
          cursor.at += follow(fork, divisors[divisor].remainder(try int(frame, from)).bits == bits)
          continue
        }
        :call(_, _) => {
          plan = try settled_plan(steps[cursor.at], steps[cursor.at + 1])
          if base + plan.stack_needed > room { return none }

          plan.replay(none, plans.constants, edit stack[link_place(base)..][..view_size])
          cursor = Cursor { at: plan.entry, base: base + plan.parameters.to }
          break
        }
        :call_planned(id) => {
          cursor = try enter(plans, id, base, edit stack)
          break
        }
        :call_value(site, callee, positional_count) => {
          if not frame[callee].is_function() { return none }
          id = try plans.find(Key { site, target: frame[callee].function(), positional_count })
          cursor = try enter(plans, id, base, edit stack)
          break
        }
        :call_spreading(site, callee, list, first_item, other_count) => {
          if not frame[callee].is_function() { return none }
          key = Key { site, target: frame[callee].function(), positional_count: other_count }
          cursor = try spread(key, frame[list], first_item, base, heap, edit plans, edit stack)
          break
        }
        :call_spreading_to(site, target, list, first_item, other_count) => {
          key = Key { site, target, positional_count: other_count }
          cursor = try spread(key, frame[list], first_item, base, heap, edit plans, edit stack)
          break
        }
        :call_spreading_record(_, _, _, _, _, _, _) => {
          id = try prepare_record_call(steps, cursor.at, base, heap, edit plans, edit stack)
          cursor = try enter(plans, id, base, edit stack)
          break
        }
        :give_one(from) => {
          cursor = try leave([frame[from]], base, plans, edit stack)
          break
        }
        :give(sources) => {
          cursor = try leave(fetch(sources, frame), base, plans, edit stack)
          break
        }
        :give_many(first) => {
          cursor = try if not is_short_link(stack[link_place(base)]) {
            leave_long(base + first, base, plans, edit stack)
          } else {
            leave(fetch([0, 1, 2], stack[base + first..]), base, plans, edit stack)
          }

          break
        }
        :first_call | :moves(_, _, _) | :interpret => return none
      }

      cursor.at += 1
    }
  }
}

// `others` doesn't count the list's items.
inline fn spread(
  others: Key,
  list: Cell,
  first_item: Near,
  base: Int,
  heap: CellHeap,
  edit plans: Plans,
  edit stack: [Cell],
) -> Cursor? {
  // It replays the plan for this many items, once they're in the window.
  claim before enter(known, id, _, ready) {
    known.all.get(id) is some(plan)
      and plan.key.site == others.site
      and plan.key.target == others.target
      and plan.key.records == others.records
      and plan.key.positional_count
        == others.positional_count + items_of(list, heap, old stack, base).size
      and has_items(ready, base + first_item, items_of(list, heap, old stack, base))
      and is_same_below(base + first_item, old stack, ready)
  }

  claim if result is none { is_same_below(base + first_item, old stack, stack) }
  claim plans.is_same_as(old plans)

  var items = [zero_cell; gather_size]
  count = try read_list(list, base, heap, stack, edit items)
  id = try plans.find(Key { ..others, positional_count: others.positional_count + count })
  stack[base + first_item..][..gather_size].copy_from(items)
  enter(plans, id, base, edit stack)
}

// Does a `call_spreading_record` up to the replay, and returns its plan. Inside the loop, this
// would take registers from the other steps, and slow them all.
simd fn prepare_record_call(
  steps: [Step],
  at: Int,
  base: Int,
  heap: CellHeap,
  edit plans: Plans,
  edit stack: [Cell],
) -> PlanId? {
  claim plans.is_same_as(old plans)

  :call_spreading_record(site, callee, list, first_item, other_count, record, first_value) =
    steps[at] else return none
  if not stack[base + callee].is_function() { return none }
  key = Key { site, target: stack[base + callee].function(), positional_count: other_count }
  items = if list is some(from) { stack[base + from] } else { no_items }
  spread_record(
    key,
    items,
    first_item,
    stack[base + record],
    first_value,
    base,
    heap,
    edit plans,
    edit stack,
  )
}

// Puts a list's items and a record's values in the window, and returns their plan. Neither `others`
// nor `first_value` counts the list's items.
inline fn spread_record(
  others: Key,
  list: Cell,
  first_item: Near,
  record: Cell,
  first_value: Near,
  base: Int,
  heap: CellHeap,
  edit plans: Plans,
  edit stack: [Cell],
) -> PlanId? {
  spec listed = items_of(list, heap, old stack, base)

  // It's the plan for this many items and this record's shape.
  claim if result is some(id) {
    plans.all.get(id) is some(plan)
      and plan.key.site == others.site
      and plan.key.target == others.target
      and plan.key.positional_count == others.positional_count + listed.size
      and plan.key.records == heap.shape_of(record)
      and has_items(
        stack,
        base + first_value + listed.size,
        items_of(record, heap, old stack, base),
      )
      and (first_value < first_item
        or (has_items(stack, base + first_item, listed)
          and is_same_below(base + first_item, old stack, stack)))
  }

  claim if result is none { stack == old stack }

  claim plans.is_same_as(old plans)

  if not record.is_record() and not record.is_named_rest() { return none }
  shape = heap.shape(record)
  size = heap.shapes.all[shape].size
  if size > gather_size { return none }

  var items = [zero_cell; gather_size], values = [zero_cell; gather_size]
  values.copy_from(
    if record.is_record() {
      heap.first_values(record)
    } else {
      stack[named_rest_start(size, base)..][..gather_size]
    }
  )
  count = try read_list(list, base, heap, stack, edit items)
  id = try plans.find(Key {
    ..others,
    positional_count: others.positional_count + count,
    records: shape,
  })

  stack[base + first_item..][..gather_size].copy_from(items)
  stack[base + first_value + count..][..gather_size].copy_from(values)
  id
}

// Copies a short list's items and the cells after them, and returns its size.
inline fn read_list(
  list: Cell,
  base: Int,
  heap: CellHeap,
  stack: [Cell],
  edit items: [Cell; gather_size],
) -> Int? {
  var count = 0
  if list.is_list() {
    start = heap.start_of(list)
    count = start[0].small_int()
    items.copy_from(start[1..])
  } else if list.is_rest() {
    count = list.rest_size()
    items.copy_from(stack[rest_start(list, base)..][..gather_size])
  } else {
    return none
  }

  if 0 <= count <= gather_size { count } else { none }
}

inline fn enter(plans: Plans, id: PlanId, base: Int, edit stack: [Cell]) -> Cursor? {
  claim match result {
    some(cursor) => has_entered(plans, id, old stack, stack, base, cursor.base)
      and cursor.at == plans.all[id].form.entry_step()
    none => stack == old stack
  }

  :short(plan, items) = plans.all[id].form else return enter_long(plans, id, base, edit stack)
  if base + plan.stack_needed > stack.size - view_size { return none }

  plan.replay(items, plans.constants, edit stack[link_place(base)..][..view_size])
  Cursor { at: plan.entry, base: base + plan.parameters.to }
}

inline fn leave<count>(
  results: [Cell; count],
  base: Int,
  plans: Plans,
  edit stack: [Cell],
) -> Cursor? {
  link = stack[link_place(base)]
  if not is_short_link(link) {
    for at in 0..count { stack[base + long_results + at] = results[at] }
    return leave_long(base + long_results, base, plans, edit stack)
  }

  caller = base - frame_offset_of(link)
  return_by_link(link, results, edit stack[caller..caller + near_count])
  Cursor { at: resume_of(link), base: caller }
}

fn enter_long(plans: Plans, id: u32, base: Int, edit stack: [Cell]) -> Cursor? {
  :long(plan) = plans.all[id].form else return none
  if plan.entry_step == no_step or base + plan.entrance.stack_needed > stack.size - view_size {
    return none
  }

  plan.entrance.shuffle.replay(edit stack, base, base)
  callee = base + plan.entrance.frame_offset
  stack[link_place(callee)] = long_link(id)
  Cursor { at: plan.entry_step, base: callee }
}

// The host's link has no plan.
fn leave_long(first_result: Int, base: Int, plans: Plans, edit stack: [Cell]) -> Cursor? {
  :long(plan) = (try plans.all.get(plan_of(stack[link_place(base)]))).form else return none
  if plan.resume_step == no_step { return none }

  caller = base - plan.entrance.frame_offset
  return_by_plan(plan, first_result, caller, edit stack)
  Cursor { at: plan.resume_step, base: caller }
}

inline fn follow(fork: Fork, holds: Bool) -> Int {
  if holds { fork.yes } else { fork.no }
}

inline fn int(frame: [Cell], from: Near) -> Cell? {
  if frame[from].is_small_int() { frame[from] } else { none }
}

// Returns the bits of both, if they're small ints.
inline fn ints(frame: [Cell], left: Near, right: Near) -> (Int, Int)? {
  (a, b) = (frame[left].bits, frame[right].bits)
  if (Cell { bits: a | b }).is_small_int() { (a, b) } else { none }
}

// Unless it gave up, its operands were small ints and it has the right answer.
spec fn is_exact(answer: Cell?, operands: [Cell], number: Int) -> Bool {
  cell = answer else return true
  cell.is_small_int()
    and cell.small_int() == number
    and every operand in operands { operand.is_small_int() }
}

inline fn plus(cell: Cell, bits: Int) -> Cell? { Cell { bits: try cell.bits.checked_add(bits) } }

inline fn added(frame: [Cell], left: Near, right: Near) -> Cell? {
  claim is_exact(
    result,
    [frame[left], frame[right]],
    frame[left].small_int() + frame[right].small_int(),
  )

  (a, b) = try ints(frame, left, right)
  plus(Cell { bits: a }, b)
}

inline fn three_added(cells: [Cell; 3]) -> Cell? {
  claim is_exact(result, cells, cells[0].small_int() + cells[1].small_int() + cells[2].small_int())

  if not (Cell { bits: cells[0].bits | cells[1].bits | cells[2].bits }).is_small_int() {
    return none
  }

  plus(try plus(cells[0], cells[1].bits), cells[2].bits)
}

inline fn summed(
  frame: [Cell],
  left: Near,
  scale: i32,
  right: Near,
  right_scale: i8,
  addend: i32,
) -> Cell? {
  spec exact = frame[left].small_int() * scale + frame[right].small_int() * right_scale
  claim if addend % 2 == 0 {
    is_exact(result, [frame[left], frame[right]], exact + addend / 2)
  }

  (a, b) = try ints(frame, left, right)
  terms = try plus(Cell { bits: try a.checked_mul(scale) }, try b.checked_mul(right_scale))
  plus(terms, addend)
}

inline fn product(frame: [Cell], left: Near, right: Near, addend: i32) -> Cell? {
  spec exact = frame[left].small_int() * frame[right].small_int()
  claim if addend % 2 == 0 {
    is_exact(result, [frame[left], frame[right]], exact + addend / 2)
  }

  (a, b) = try ints(frame, left, right)
  plus(Cell { bits: try a.checked_mul(b >> 1) }, addend)
}

inline fn are_equal(a: Cell, b: Cell) -> Bool? {
  if a.is_in_heap() and b.is_in_heap() { none } else { a == b }
}
