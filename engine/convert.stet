// Copies values into and out of the machine. A script decides how deeply they're nested, so nothing
// here recurses.
import ./cells { Cell, nil_cell, true_cell }
import ./code { Code }
import ./faults { Problem }
import ./heap { ListHeap }
import ./values { FunctionId, Value, items_in }

pub data UnknownFunction { name: Text }

pub fn to_cell(value: Value, function_ids: Map<Text, FunctionId>, edit heap: ListHeap) -> Cell
    fails UnknownFunction {
  claim terminates

  // The items so far of the lists that haven't ended.
  var cells = List<Cell>()
  value.walk((part, is_end) => match part {
    :nil => cells.push(nil_cell)
    :bool(truth) => cells.push(Cell.of_bool(truth))
    :int(number) => cells.push(heap.add_int(number))
    :function(name) =>
      cells.push(Cell.of_function(function_ids.get(name) else fail UnknownFunction { name }))
    :list(items) => if is_end {
      first = cells.size - items.size
      list = heap.add(cells[first..])
      cells.truncate(first)
      cells.push(list)
    }
  })

  cells[0]
}

// The limits on values that are copied to the host together, and the list items that they've used.
pub data Allowance { max_nesting: Size, max_items: Size, used: Size = 0 } where used <= max_items

pub fn to_value(cell: Cell, code: Code, heap: ListHeap, edit allowance: Allowance) -> Value
    fails Problem {
  claim if succeeds { allowance.used == old allowance.used + items_in([result]) }
  claim allowance.max_items == old allowance.max_items

  if not cell.is_list() { return to_plain_value(cell, code, heap) }

  var inner = Copying.new(cell, heap, edit allowance), outer = List<Copying>()
  loop {
    // allow(may-not-terminate): each pass copies an item or ends a list, and no list holds itself.
    invariant allowance.used
      == old allowance.used + inner.counted() + outer.sum(each => each.counted())
    invariant inner.values.size <= inner.cells.size
    invariant every each in outer { each.values.size < each.cells.size }

    if outer.size >= allowance.max_nesting { fail Problem.too_deep(allowance.max_nesting) }

    match inner.cells.get(inner.values.size) {
      some(item) if item.is_list() =>
        outer.push(replace(edit inner, Copying.new(item, heap, edit allowance)))
      some(item) => inner.values.push(to_plain_value(item, code, heap))
      none => {
        list = Value.list(take inner.values)
        inner = outer.pop() else return list
        inner.values.push(list)
      }
    }
  }
}

// A list's items, and those of them that have been copied so far.
type Copying { cells: [Cell], values: List<Value> }

spec fn Copying.counted(self) -> Int { @cells.size + items_in(@values) }

// The items are counted before there's room for them, so a refusal costs no more than the limit.
fn Copying.new(list: Cell, heap: ListHeap, edit allowance: Allowance) -> Copying fails Problem {
  var copying = Copying { cells: heap.items(list), values: [] }
  if copying.cells.size > allowance.max_items - allowance.used {
    fail Problem.too_many_items(allowance.max_items)
  }

  allowance.used += copying.cells.size
  copying.values.reserve(copying.cells.size)
  copying
}

fn to_plain_value(cell: Cell, code: Code, heap: ListHeap) -> Value {
  match cell.kind() {
    :nil => :nil
    :bool => :bool(cell == true_cell)
    :int => :int(if cell.is_small_int() { cell.small_int() } else { heap.large_int(cell) })
    :function => :function(code.functions[cell.function()].name)
    :list => panic("a rest parameter's cell never leaves its frame")
  }
}
