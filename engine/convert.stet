// Copies values into and out of the machine. A script decides how deeply they're nested, so nothing
// here recurses.
import ./cells { Cell, nil_cell, true_cell }
import ./code { Code }
import ./faults { Problem }
import ./heap { CellHeap }
import ./shapes { RepeatedName, ShapeId }
import ./values { FunctionId, Value, items_as_part, items_in, items_within }

pub data UnknownFunction { name: Text }

pub fn to_cell(value: Value, function_ids: Map<Text, FunctionId>, edit heap: CellHeap) -> Cell
    fails UnknownFunction | RepeatedName {
  claim terminates
  claim heap.shapes.extends(old heap.shapes)

  // The values so far of the lists and records that haven't ended.
  var cells = List<Cell>()

  // The shapes of those records. The innermost is kept apart, so that one record needs no list.
  var inner_shape: ShapeId? = none, outer_shapes = List<ShapeId>()
  value.walk((part, is_end) => match part {
    :nil => cells.push(nil_cell)
    :bool(truth) => cells.push(Cell.of_bool(truth))
    :int(number) => cells.push(heap.add_int(number))
    :function(name) =>
      cells.push(Cell.of_function(function_ids.get(name) else fail UnknownFunction { name }))
    :list(items) => if is_end {
      first = cells.size - items.size
      list = heap.add(cells[first..])
      cells.truncate(first)
      cells.push(list)
    }
    :record(fields) => if is_end {
      first = cells.size - fields.size
      record = heap.add_record(inner_shape else panic("the record was started"), cells[first..])
      inner_shape = outer_shapes.pop()
      cells.truncate(first)
      cells.push(record)
    } else {
      // This can't wait for its end, since a repeated name is refused before any flaw in a field.
      if inner_shape is some(outer) { outer_shapes.push(outer) }
      inner_shape = shape_for(fields, edit heap)
    }
  })

  cells[0]
}

// Inside `to_cell`'s loop, this would slow it for lists too.
fn shape_for(fields: [(Text, Value)], edit heap: CellHeap) -> ShapeId fails RepeatedName {
  heap.shapes.add(fields.map(field => field.0))
}

// The limits on values that are copied to the host together, and the items that they've used.
// A record counts as a list, and a field as an item.
pub data Allowance { max_nesting: Size, max_items: Size, used: Size = 0 } where used <= max_items

// Items are counted before there's room for them, so a refusal costs no more than the limit.
inline fn Allowance.spend(edit self, count: Size) fails Problem {
  if count > @max_items - @used { fail Problem.too_many_items(@max_items) }
  @used += count
}

// Each copy of a field or a function has its own name, so a long one counts as more items.
const name_bytes_per_item = 64

inline fn Allowance.spend_on_name(edit self, name: Str) fails Problem {
  @spend(name.size / name_bytes_per_item)
}

pub fn to_value(cell: Cell, code: Code, heap: CellHeap, edit allowance: Allowance) -> Value
    fails Problem {
  claim if succeeds { allowance.used == old allowance.used + items_in([result]) }
  claim allowance.max_items == old allowance.max_items

  if not holds_values(cell) { return to_plain_value(cell, code, heap) }

  var inner = Copying.new(cell, heap, edit allowance), outer = List<Copying>()
  loop {
    // allow(may-not-terminate): each pass copies an item or ends a list, and no list holds itself.
    invariant allowance.used
      == old allowance.used + inner.counted() + outer.sum(each => each.counted())
    invariant inner.values.size <= inner.cells.size
    invariant every each in outer { each.values.size < each.cells.size }

    if outer.size >= allowance.max_nesting { fail Problem.too_deep(allowance.max_nesting) }

    match inner.cells.get(inner.values.size) {
      some(item) if item.is_small_int() => inner.values.push(:int(item.small_int()))
      some(item) if holds_values(item) =>
        outer.push(replace(edit inner, Copying.new(item, heap, edit allowance)))
      some(item) => {
        if item.is_function() {
          allowance.spend_on_name(code.functions[item.function()].name)
        }

        inner.values.push(to_plain_value(item, code, heap))
      }
      none => {
        whole = finished(inner.source, take inner.values, heap, edit allowance)
        inner = outer.pop() else return whole
        inner.values.push(whole)
      }
    }
  }
}

inline fn holds_values(cell: Cell) -> Bool { cell.is_list() or cell.is_record() }

// A list or a record, what it holds, and as much of that as has been copied so far.
type Copying { source: Cell, cells: [Cell], values: List<Value> }

spec fn Copying.counted(self) -> Int { @cells.size + @values.sum(value => items_as_part(value)) }

fn Copying.new(source: Cell, heap: CellHeap, edit allowance: Allowance) -> Copying fails Problem {
  cells = if source.is_list() { heap.items(source) } else { heap.fields(source) }
  var copying = Copying { source, cells, values: [] }
  allowance.spend(copying.cells.size)
  copying.values.reserve(copying.cells.size)
  copying
}

inline fn finished(
  source: Cell,
  take values: List<Value>,
  heap: CellHeap,
  edit allowance: Allowance,
) -> Value fails Problem {
  claim if succeeds {
    result is not :function(_)
      and items_within(result)
        == values.size
          + values.sum(value => items_as_part(value))
          + allowance.used
          - old allowance.used
  }

  claim allowance.max_items == old allowance.max_items

  if source.is_list() { return :list(values) }

  names = heap.shapes.all[heap.shape(source)]
  var fields = List<(Text, Value)>()
  fields.reserve(values.size)
  for value in take values {
    allowance.spend_on_name(names[fields.size])
    fields.push((names[fields.size], value))
  }

  :record(fields)
}

fn to_plain_value(cell: Cell, code: Code, heap: CellHeap) -> Value {
  match cell.kind() {
    :nil => :nil
    :bool => :bool(cell == true_cell)
    :int => :int(if cell.is_small_int() { cell.small_int() } else { heap.large_int(cell) })
    :function => :function(code.functions[cell.function()].name)
    :list | :record => panic("a rest parameter's cell never leaves its frame")
  }
}
