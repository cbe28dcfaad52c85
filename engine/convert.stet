// Copies values into and out of the machine.
import ./code { Code }
import ./faults { Problem }
import ./heap { ListHeap }
import ./values { Cell, FunctionId, Value }

pub data UnknownFunction { name: Text }

// allow(deep-input): it follows a value that the host has already built.
pub fn to_cell(value: Value, function_ids: Map<Text, FunctionId>, edit heap: ListHeap) -> Cell
    fails UnknownFunction {
  claim terminates

  match value {
    :nil => :nil
    :bool(truth) => :bool(truth)
    :int(number) => :int(number)
    :function(name) => :function(function_ids.get(name) else fail UnknownFunction { name })
    :list(items) => {
      var cells = List<Cell>()
      for item in items { cells.push(to_cell(item, function_ids, edit heap)) }
      heap.add(cells)
    }
  }
}

// allow(deep-input): `depth` stops at `max_nesting`.
pub fn to_value(cell: Cell, code: Code, heap: ListHeap, max_nesting: Size, depth: Size = 0) -> Value
    fails Problem {
  decreases max(max_nesting - depth, 0)

  match cell {
    :nil => :nil
    :bool(truth) => :bool(truth)
    :int(number) => :int(number)
    :function(id) => :function(code.functions[id].name)
    :list(place) => {
      if depth >= max_nesting { fail Problem.too_deep(max_nesting) }
      :list(heap.items(place).map(item => to_value(item, code, heap, max_nesting, depth + 1)))
    }
    :rest(_, _) | :link(_) => panic("this cell never leaves its frame")
  }
}
