// The terms that the claims on running a call are written in. None of this is compiled.
import ./cells { Cell, zero_cell }
import ./code { Code, Key, Operand, Position, Site }
import ./heap { ListHeap }

// Whether the instruction at a position is a call, with this site, target and layout.
pub spec fn is_call_with(
  key: Key,
  code: Code,
  heap: ListHeap,
  stack: [Cell],
  here: Position,
) -> Bool {
  match code.instructions.get(here.address) {
    some(:call(site, target, count)) =>
      key.site == site and key.target == target and key.positional_count == count
    some(:call_value(site, callee, count)) => key.site == site
      and is_target(key, stack, here.base + callee)
      and key.positional_count == count
    some(:call_spreading(id, callee)) => key.site == id
      and is_target(key, stack, here.base + callee)
      and code.sites.get(id) is some(site)
      and spreads_only_lists(site.operands, stack, here.base)
      and key.positional_count + site.names.size
        == values_of(site.operands, heap, stack, here.base).size
    else => false
  }
}

spec fn is_target(key: Key, stack: [Cell], at: Int) -> Bool {
  stack.get(at) is some(cell) and cell.is_function() and cell.function() == key.target
}

pub spec fn spreads_only_lists(operands: [Operand], stack: [Cell], base: Int) -> Bool {
  every operand in operands {
    if operand is :spread(list) {
      stack.get(base + list) is some(cell) and (cell.is_list() or cell.is_rest())
    }
  }
}

// A call's arguments, with each list that it spreads replaced by its items.
pub spec fn values_of(operands: [Operand], heap: ListHeap, stack: [Cell], base: Int) -> [Cell] {
  last = operands.last() else return []
  values_of(operands[..operands.size - 1], heap, stack, base) + values_from(last, heap, stack, base)
}

pub spec fn values_from(operand: Operand, heap: ListHeap, stack: [Cell], base: Int) -> [Cell] {
  match operand {
    :register(from) => [stack.get(base + from) else zero_cell]
    :constant(cell) => [cell]
    :spread(list) => items_of(stack.get(base + list) else zero_cell, heap, stack, base)
  }
}

pub spec fn items_of(list: Cell, heap: ListHeap, stack: [Cell], base: Int) -> [Cell] {
  if not list.is_rest() { return heap.items_of(list) }
  first = base - list.rest_distance()
  if 0 <= first <= stack.size - list.rest_size() {
    stack[first..first + list.rest_size()]
  } else {
    []
  }
}
