// Copies values into and out of the machine.
import ./cells { Cell, nil_cell, true_cell }
import ./code { Code }
import ./faults { Problem }
import ./heap { ListHeap }
import ./values { FunctionId, Value }

pub data UnknownFunction { name: Text }

// allow(deep-input): it follows a value that the host has already built.
pub fn to_cell(value: Value, function_ids: Map<Text, FunctionId>, edit heap: ListHeap) -> Cell
    fails UnknownFunction {
  claim terminates

  match value {
    :nil => nil_cell
    :bool(truth) => Cell.of_bool(truth)
    :int(number) => heap.add_int(number)
    :function(name) => Cell.of_function(function_ids.get(name) else fail UnknownFunction { name })
    :list(items) => {
      var cells = List<Cell>()
      for item in items { cells.push(to_cell(item, function_ids, edit heap)) }
      heap.add(cells)
    }
  }
}

// allow(deep-input): `depth` stops at `max_nesting`.
pub fn to_value(cell: Cell, code: Code, heap: ListHeap, max_nesting: Size, depth: Size = 0) -> Value
    fails Problem {
  decreases max(max_nesting - depth, 0)

  match cell.kind() {
    :nil => :nil
    :bool => :bool(cell == true_cell)
    :int => :int(if cell.is_small_int() { cell.small_int() } else { heap.large_int(cell) })
    :function => :function(code.functions[cell.function()].name)
    :list => {
      if cell.is_rest() { panic("this cell never leaves its frame") }
      if depth >= max_nesting { fail Problem.too_deep(max_nesting) }
      :list(heap.items(cell).map(item => to_value(item, code, heap, max_nesting, depth + 1)))
    }
  }
}
