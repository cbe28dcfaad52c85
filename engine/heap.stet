// Holds lists, which never change once they're made. Each is a header followed by its items. The
// header is `:int(size)`, or during a collection `:list(new_place)` once the list has been moved.
import ./values { Cell }

// Small heaps aren't worth collecting.
const first_collection = 1 << 12

// The first `permanent_size` cells never move, so code and plans can refer to them.
pub type ListHeap {
  cells: List<Cell> = [],
  old_cells: List<Cell> = [],
  permanent_size: Size = 0,
  collect_at: Size = first_collection,
}

pub fn ListHeap.new() -> ListHeap { ListHeap {} }

pub fn ListHeap.size(self) -> Size { @cells.size }

pub inline fn ListHeap.items(self, place: Size) -> [Cell] {
  :int(size) = @cells[place] else panic("a list starts with its size")
  @cells[place + 1..place + 1 + size]
}

pub fn ListHeap.add(edit self, items: [Cell]) -> Cell {
  place = @cells.size
  @cells.push(:int(items.size))
  @cells.extend(items)
  :list(place)
}

// Keeps every list so far for good.
pub fn ListHeap.make_permanent(edit self) { @permanent_size = @cells.size }

// If enough has been added since last time, frees each list that `stack[..live_size]` doesn't
// reach. The rest of the stack is cleared, so that no register is left pointing at freed memory.
pub fn ListHeap.collect_if_due(edit self, edit stack: [Cell], live_size: Size) {
  if @cells.size < @collect_at { return }

  swap(edit @cells, edit @old_cells)
  @cells.clear()
  @cells.extend(@old_cells[..@permanent_size])
  for edit cell in stack[..live_size] { cell = @moved(cell) }
  stack[live_size..].fill(:nil)

  // The lists that have been moved are the queue of work, so deep nesting needs no recursion.
  var scanned = @permanent_size
  while scanned < @cells.size {
    // allow(may-not-terminate): each list is moved at most once.
    @cells[scanned] = @moved(@cells[scanned])
    scanned += 1
  }

  // The next collection waits until its cost is covered by the cells that have been added.
  @collect_at = first_collection + 2 * @cells.size + stack.size
}

// Returns what a cell should hold after the collection, and moves its list if that's still to do.
fn ListHeap.moved(edit self, cell: Cell) -> Cell {
  :list(place) = cell else return cell
  if place < @permanent_size { return cell }

  :int(size) = @old_cells[place] else return @old_cells[place]
  new_place = @cells.size
  @cells.extend(@old_cells[place..place + 1 + size])
  @old_cells[place] = :list(new_place)
  :list(new_place)
}
