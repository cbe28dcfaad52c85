// Holds what doesn't fit in a cell: lists, records and large ints, and the shapes of the records.
// None of them changes once it's made. A list is a header followed by its items. The header is the
// size, or during a collection the list's new cell once it has been moved. A large int is kept as a
// list of its two halves, and a record as a list of its shape and then its values, so what's said
// here of lists goes for those too.
import ./cells { Cell, zero_cell }
import ./shapes { ShapeId, Shapes }
import ./views { gather_size }

// Small heaps aren't worth collecting.
const first_collection = 1 << 9

// `cells[..size]` is in use, and the rest is room for new lists, apart from `gather_size` cells
// that let a short list be copied in one piece. None of those points at freed memory. The first
// `permanent_size` cells never move, so code and plans can refer to them.
pub type CellHeap {
  cells: List<Cell> = [],
  pub readonly size: Size = 0,
  permanent_size: Size = 0,
  collect_at: Size = first_collection,
  pub shapes: Shapes = Shapes.new(),
}

pub fn CellHeap.new() -> CellHeap { CellHeap {} }

pub inline fn CellHeap.items(self, list: Cell) -> [Cell] {
  claim result == @items_of(list)

  @cells[list.place() + 1..][..@cells[list.place()].small_int()]
}

// Like `items`, for claims, which need an answer for any cell.
pub spec fn CellHeap.items_of(self, list: Cell) -> [Cell] {
  header = @cells.get(list.place()) else return []
  (first, size) = (list.place() + 1, header.small_int())
  if 0 <= size <= @cells.size - first { @cells[first..first + size] } else { [] }
}

// The record may be a named rest's.
pub inline fn CellHeap.shape(self, record: Cell) -> ShapeId {
  claim result == @shape_of(record)

  if record.is_named_rest() { return record.named_rest_shape() }
  u32(@cells[record.place() + 1].small_int())
}

// A record's values, in the order of its names.
pub inline fn CellHeap.fields(self, record: Cell) -> [Cell] {
  claim result == @fields_of(record) and result.size == @names_of(record).size

  @cells[record.place() + 2..][..@shapes.all[@shape(record)].size]
}

pub spec fn CellHeap.shape_of(self, record: Cell) -> Int {
  if record.is_named_rest() { return record.named_rest_shape() }
  (@cells.get(record.place() + 1) else zero_cell).small_int()
}

pub spec fn CellHeap.names_of(self, record: Cell) -> [Text] {
  @shapes.all.get(@shape_of(record)) else []
}

pub spec fn CellHeap.fields_of(self, record: Cell) -> [Cell] {
  (first, size) = (record.place() + 2, @names_of(record).size)
  if size <= @cells.size - first { @cells[first..first + size] } else { [] }
}

pub fn CellHeap.large_int(self, cell: Cell) -> Int {
  claim if cell.is_large_int() { @int_of(cell) == result }

  halves = @items(cell)
  (halves[0].small_int() << 32) + halves[1].small_int()
}

pub spec fn CellHeap.int_of(self, cell: Cell) -> Int? {
  if cell.is_small_int() { return cell.small_int() }
  [high, low, ..] = @items_of(cell) else return none
  if cell.is_large_int() { (high.small_int() << 32) + low.small_int() } else { none }
}

// Returns none if there's no room. It never allocates, and nor does `try_add_int`.
pub inline fn CellHeap.try_add(edit self, items: [Cell]) -> Cell? {
  claim if result is some(list) { list.is_list() and @items_of(list) == items }

  place = @size
  if place + 1 + items.size + gather_size > @cells.size { return none }

  @cells[place] = Cell.of_size(items.size)
  @cells[place + 1..][..items.size].copy_from(items)
  @size = place + 1 + items.size
  Cell.of_list(place)
}

pub fn CellHeap.try_add_record(edit self, shape: ShapeId, values: [Cell]) -> Cell? {
  claim if result is some(record) {
    record.is_record()
      and @shape_of(record) == shape
      and (values.size != @names_of(record).size or @fields_of(record) == values)
  }

  place = @size
  if place + 2 + values.size + gather_size > @cells.size { return none }

  @cells[place] = Cell.of_size(1 + values.size)
  @cells[place + 1] = Cell.of_size(shape)
  @cells[place + 2..][..values.size].copy_from(values)
  @size = place + 2 + values.size
  Cell.of_record(place)
}

// How many items' worth of room a record takes.
pub inline fn record_size(field_count: Size) -> Size { 1 + field_count }

// The list has the first `size` of the cells.
pub inline fn CellHeap.try_add_short(edit self, size: u8, cells: [Cell; gather_size]) -> Cell? {
  claim if result is some(list) and size <= gather_size {
    list.is_list() and @items_of(list) == cells[..size]
  }

  place = @size
  if place + 1 + 2 * gather_size > @cells.size { return none }

  edit room = @cells[place..][..1 + gather_size]
  room[0] = Cell.of_size(size)
  for at in 0..gather_size { room[1 + at] = cells[at] }
  @size = place + 1 + size
  Cell.of_list(place)
}

// Returns a list's header and the cells after it, whether or not they're all its own.
pub inline fn CellHeap.start_of(self, list: Cell) -> [Cell] {
  @cells[list.place()..][..1 + gather_size]
}

// Returns the cells from a record's first value on, whether or not they're all its own.
pub inline fn CellHeap.first_values(self, record: Cell) -> [Cell] {
  @cells[record.place() + 2..][..gather_size]
}

pub inline fn CellHeap.try_add_int(edit self, number: Int) -> Cell? {
  claim if result is some(cell) { @int_of(cell) == number }

  Cell.of_int(number) else @try_add_large_int(number)
}

fn CellHeap.try_add_large_int(edit self, number: Int) -> Cell? {
  list = try @try_add([Cell { bits: 2 * (number >> 32) }, Cell.of_size(number & 0xffff_ffff)])
  Cell.of_large_int(list.place())
}

// How many items' worth of room a large int takes.
pub const large_int_size = 2

pub fn CellHeap.add(edit self, items: [Cell]) -> Cell {
  @make_room(items.size)
  @try_add(items) else panic("there's room")
}

pub fn CellHeap.add_record(edit self, shape: ShapeId, values: [Cell]) -> Cell {
  @make_room(record_size(values.size))
  @try_add_record(shape, values) else panic("there's room")
}

pub inline fn CellHeap.add_int(edit self, number: Int) -> Cell {
  claim @int_of(result) == number

  if Cell.of_int(number) is some(cell) { return cell }
  @make_room(large_int_size)
  @try_add_large_int(number) else panic("there's room")
}

// Makes room for a list of that size. The room runs out by the time that a collection is due.
pub fn CellHeap.make_room(edit self, item_count: Size) {
  needed = @size + 1 + item_count + gather_size
  if needed > @cells.size {
    @cells.grow_to(max(needed, min(2 * needed, @collect_at)), zero_cell)
  }
}

// Keeps every list so far for good.
pub fn CellHeap.make_permanent(edit self) {
  @permanent_size = @size
  @collect_at = @size + first_collection
}

pub inline fn CellHeap.is_due(self, item_count: Size = 0) -> Bool {
  @size + item_count >= @collect_at
}

// Frees each list that no held register reaches. None is held past the end of `is_held`. The other
// registers are cleared, so that none is left pointing at freed memory.
pub fn CellHeap.collect(edit self, edit stack: [Cell], is_held: [Bool]) {
  var kept = List<Cell>()
  for at, edit cell in stack[..is_held.size] {
    cell = if is_held[at] { @moved(cell, edit kept) } else { zero_cell }
  }

  stack[is_held.size..].fill(zero_cell)

  // The lists that have been moved are the queue of work, so deep nesting needs no recursion.
  var scanned = 0
  while scanned < kept.size {
    // allow(may-not-terminate): each list is moved at most once.
    kept[scanned] = @moved(kept[scanned], edit kept)
    scanned += 1
  }

  used = min(@size + gather_size, @cells.size)
  @size = @permanent_size + kept.size
  @cells[@permanent_size..@size].copy_from(kept)
  @cells[@size..used].fill(zero_cell)

  // The next collection waits until its cost is covered by the cells that have been added.
  @collect_at = @size + first_collection + kept.size + stack.size
}

// Returns what a cell should hold after the collection, and moves its list if that's still to do.
inline fn CellHeap.moved(edit self, cell: Cell, edit kept: List<Cell>) -> Cell {
  if not cell.is_in_heap() or cell.place() < @permanent_size { return cell }

  header = @cells[cell.place()]
  if header.is_in_heap() { return header }

  moved = cell.moved_to(@permanent_size + kept.size)
  kept.extend(@cells[cell.place()..][..1 + header.small_int()])
  @cells[cell.place()] = moved
  moved
}
