// The machine's inner loop. It never allocates: when it needs something, it pauses, and the machine
// deals with that and starts it again.
import ./code { Address, Code, Site }
import ./faults { Problem }
import ./heap { ListHeap }
import ./plans { Key, Plans }
import ./shuffle { Register }
import ./values { Cell, FunctionId }

// The instruction to run next, and where its frame starts on the stack.
pub data Position { address: Address, base: Size }

// An instruction that needs something has changed nothing yet, so it can be run again. The machine
// carries out `make_list` and `ask_host` itself.
pub type Pause =
  | finished(first_result: Register)
  | failed(Problem)
  | needs_plan(Key)
  | needs_stack(Size)
  | make_list(to: Size, first_item: Size, size: Size, live_size: Size)
  | ask_host(first_value: Size, count: Size)

// Runs until it has to pause, and leaves `position` at the instruction that paused.
pub fn execute(
  code: Code,
  heap: ListHeap,
  edit plans: Plans,
  edit stack: [Cell],
  edit position: Position,
) -> Pause {
  claim never allocates

  var here = position
  pause = run_from(edit here, code, heap, edit plans, edit stack) catch problem { :failed(problem) }
  position = here
  pause
}

inline fn run_from(
  edit here: Position,
  code: Code,
  heap: ListHeap,
  edit plans: Plans,
  edit stack: [Cell],
) -> Pause fails Problem {
  loop {
    base = here.base
    match code.instructions[here.address] {
      :load(to, constant) => stack[base + to] = code.constants[constant]
      :move(to, from) => stack[base + to] = stack[base + from]
      :add(to, left, right) => {
        (a, b) = integers(stack, base, left, right)
        stack[base + to] = :int(a.checked_add(b) else fail Problem.overflow)
      }
      :add_small(to, left, addend) => {
        stack[base + to] =
          :int(integer(stack[base + left]).checked_add(addend) else fail Problem.overflow)
      }
      :subtract(to, left, right) => {
        (a, b) = integers(stack, base, left, right)
        stack[base + to] = :int(a.checked_sub(b) else fail Problem.overflow)
      }
      :multiply(to, left, right) => {
        (a, b) = integers(stack, base, left, right)
        stack[base + to] = :int(a.checked_mul(b) else fail Problem.overflow)
      }
      :divide(to, left, right) => {
        (a, b) = integers(stack, base, left, right)
        if b == 0 { fail Problem.division_by_zero }
        stack[base + to] = :int(a.checked_div(b) else fail Problem.overflow)
      }
      :remainder(to, left, right) => {
        (a, b) = integers(stack, base, left, right)
        if b == 0 { fail Problem.division_by_zero }

        // The smallest Int divided by -1 overflows, though its remainder doesn't.
        stack[base + to] = :int(if b == -1 { 0 } else { a % b })
      }
      :less(to, left, right) => {
        (a, b) = integers(stack, base, left, right)
        stack[base + to] = :bool(a < b)
      }
      :equal(to, left, right) =>
        stack[base + to] = :bool(are_equal(stack[base + left], stack[base + right]))
      :list(to, first_item, size) => {
        return :make_list(base + to, base + first_item, size, base + first_item + size)
      }
      :keep_rest(rest, live_size) => if stack[base + rest] is :rest(distance, size) {
        return :make_list(base + rest, base - distance, size, base + live_size)
      }
      :size(to, list) => stack[base + to] = :int(items(stack[base + list], heap, stack, base).size)
      :item(to, list, index) => {
        cells = items(stack[base + list], heap, stack, base)
        at = integer(stack[base + index])
        stack[base + to] = cells.get(at) else fail Problem.out_of_range(at, cells.size)
      }
      :jump(target) => {
        here.address = target
        continue
      }
      :jump_unless(condition, target) => if not truth(stack[base + condition]) {
        here.address = target
        continue
      }
      :jump_unless_less(left, right, target) => {
        (a, b) = integers(stack, base, left, right)
        if a >= b {
          here.address = target
          continue
        }
      }
      :call(site, target, positional_count) => {
        key = Key { site, target, positional_count }
        if enter(key, edit plans, edit stack, edit here, _ => {}) is some(pause) { return pause }
        continue
      }
      :call_value(site, callee, positional_count) => {
        target = function(stack[base + callee])
        key = Key { site, target, positional_count }
        if enter(key, edit plans, edit stack, edit here, _ => {}) is some(pause) { return pause }
        continue
      }
      :call_spreading(site_id, callee) => {
        target = function(stack[base + callee])
        site = code.sites[site_id]
        key = Key { site: site_id, target, positional_count: spread_count(site, heap, stack, base) }
        pause = enter(
          key,
          edit plans,
          edit stack,
          edit here,
          (edit cells) => spread(site, heap, edit cells, base),
        )
        if pause is some(reason) { return reason }
        continue
      }
      :ask_host(first_value, count) => return :ask_host(base + first_value, count)
      :give(first_result) => {
        :link(id) = stack[base - 1] else return :finished(first_result)
        plan = plans.all[id]
        here = Position { address: plan.resume, base: base - plan.entrance.frame_offset }
        plan.results.replay(edit stack, here.base, base + first_result)
        continue
      }
    }

    here.address += 1
  }
}

// Starts a call by replaying its plan, or says what's needed first. `prepare` runs once the stack
// is known to have room for the arguments.
inline fn enter(
  key: Key,
  edit plans: Plans,
  edit stack: [Cell],
  edit here: Position,
  prepare: fn(edit [Cell]),
) -> Pause? {
  id = plans.find(key) else return :needs_plan(key)
  plan = plans.all[id]
  needed = here.base + plan.entrance.stack_needed
  if needed > stack.size { return :needs_stack(needed) }

  prepare(edit stack)
  plan.entrance.shuffle.replay(edit stack, here.base, here.base)
  here = Position { address: plan.entry, base: here.base + plan.entrance.frame_offset }
  stack[here.base - 1] = :link(id)
  none
}

// How many positional arguments a site has once its lists are spread.
inline fn spread_count(site: Site, heap: ListHeap, stack: [Cell], base: Size) -> Size
    fails Problem {
  var count = site.positional_count
  for operand in site.operands {
    if operand is :spread(list) {
      count += items(stack[base + list], heap, stack, base).size - 1
    }
  }

  count
}

// Copies a site's arguments to its window, with each list that it spreads replaced by its items.
inline fn spread(site: Site, heap: ListHeap, edit stack: [Cell], base: Size) {
  var to: Size = base + site.window
  for operand in site.operands {
    match operand {
      :register(from) => put(stack[base + from], edit stack, edit to)
      :constant(value) => put(value, edit stack, edit to)
      :spread(list) => match stack[base + list] {
        :list(place) => for item in heap.items(place) { put(item, edit stack, edit to) }
        :rest(distance, size) => for at in 0..size {
          put(stack[base - distance + at], edit stack, edit to)
        }
        else => panic("spread_count has checked that it's a list")
      }
    }
  }
}

inline fn put(cell: Cell, edit stack: [Cell], edit to: Size) {
  stack[to] = cell
  to += 1
}

inline fn integers(stack: [Cell], base: Size, left: Register, right: Register) -> (Int, Int)
    fails Problem {
  (integer(stack[base + left]), integer(stack[base + right]))
}

inline fn integer(cell: Cell) -> Int fails Problem {
  :int(number) = cell else fail Problem.wrong_kind(:int, cell.kind())
  number
}

inline fn truth(cell: Cell) -> Bool fails Problem {
  :bool(is_true) = cell else fail Problem.wrong_kind(:bool, cell.kind())
  is_true
}

inline fn function(cell: Cell) -> FunctionId fails Problem {
  :function(id) = cell else fail Problem.wrong_kind(:function, cell.kind())
  id
}

inline fn items(cell: Cell, heap: ListHeap, stack: [Cell], base: Size) -> [Cell] fails Problem {
  match cell {
    :list(place) => heap.items(place)
    :rest(distance, size) => stack[base - distance..][..size]
    else => fail Problem.wrong_kind(:list, cell.kind())
  }
}

inline fn are_equal(a: Cell, b: Cell) -> Bool fails Problem {
  // Comparing their places would call two lists with the same items unequal.
  if a is :list(_) and b is :list(_) { fail Problem.lists_compared }
  a == b
}
