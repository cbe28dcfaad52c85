// Values as the machine stores them, in one word each.
import ./shapes { ShapeId }
import ./values { FunctionId, Kind }

// It owns no memory, so a move is a plain copy. Its low bits say what it is:
//
//     ....0  an int that fits in 63 bits, doubled
//     00001  a list, by its place in the heap
//     00101  a function, by its id
//     01001  a larger int, by its place in the heap
//     01101  nil, false or true
//     1.001  a record, by its place in the heap
//     10101  a named rest's record, by its shape, whose values are just below its frame's link
//     ...11  a rest parameter's list, whose items are still where the caller put them
pub data Cell { bits: Int }

const tag_bits = 5
const list_tag = 0b00001
const function_tag = 0b00101
const large_int_tag = 0b01001
const record_tag = 0b10001
const named_rest_tag = 0b10101

pub const zero_cell = Cell { bits: 0 }
pub const nil_cell = Cell { bits: 0b00_01101 }
pub const false_cell = Cell { bits: 0b01_01101 }
pub const true_cell = Cell { bits: 0b10_01101 }

// Returns none for an int that needs all 64 bits.
pub inline fn Cell.of_int(number: Int) -> Cell? {
  claim (result is not none) == (-(1 << 62) <= number < 1 << 62)
  claim if result is some(cell) { cell.is_small_int() and cell.small_int() == number }

  Cell { bits: try number.checked_add(number) }
}

pub inline fn Cell.of_size(size: Size) -> Cell {
  claim result.is_small_int() and result.small_int() == size

  Cell { bits: 2 * size }
}

pub inline fn Cell.of_bool(truth: Bool) -> Cell {
  claim result.kind() == :bool and result == if truth { true_cell } else { false_cell }

  Cell { bits: false_cell.bits + (Int(truth) << tag_bits) }
}

pub inline fn Cell.of_function(id: FunctionId) -> Cell {
  claim result.is_function() and result.function() == id

  tagged(id, function_tag)
}

pub inline fn Cell.of_list(place: Size) -> Cell {
  claim result.is_list() and result.place() == place

  tagged(place, list_tag)
}

pub inline fn Cell.of_large_int(place: Size) -> Cell {
  claim result.is_large_int() and result.place() == place

  tagged(place, large_int_tag)
}

pub inline fn Cell.of_record(place: Size) -> Cell {
  claim result.is_record() and result.place() == place

  tagged(place, record_tag)
}

inline fn tagged(number: Size, tag: u8) -> Cell { Cell { bits: (number << tag_bits) + tag } }

// The items start `distance` registers below the frame. The cell never leaves that frame.
pub fn Cell.of_rest(distance: Size, size: Size) -> Cell {
  require distance < 1 << 31, size < 1 << 31
  claim result.is_rest() and result.rest_distance() == distance and result.rest_size() == size

  Cell { bits: Int.wrap(u64(distance) << 33 | u64(size) << 2 | 0b11) }
}

// This cell never leaves its frame either.
pub fn Cell.of_named_rest(shape: ShapeId) -> Cell {
  claim result.is_named_rest() and result.named_rest_shape() == shape

  tagged(shape, named_rest_tag)
}

pub inline fn Cell.is_small_int(self) -> Bool { @bits & 1 == 0 }
pub inline fn Cell.is_large_int(self) -> Bool { @tag() == large_int_tag }
pub inline fn Cell.is_function(self) -> Bool { @tag() == function_tag }
pub inline fn Cell.is_list(self) -> Bool { @tag() == list_tag }
pub inline fn Cell.is_record(self) -> Bool { @bits & 0b10111 == record_tag }
pub inline fn Cell.is_rest(self) -> Bool { @bits & 0b11 == 0b11 }
pub inline fn Cell.is_named_rest(self) -> Bool { @tag() == named_rest_tag }

// Whether it's a list, a record or a large int.
pub inline fn Cell.is_in_heap(self) -> Bool { @bits & 0b111 == list_tag }

inline fn Cell.tag(self) -> Int { @bits & 0b11111 }

pub inline fn Cell.small_int(self) -> Int { @bits >> 1 }
pub inline fn Cell.function(self) -> FunctionId { u32.wrap(@bits >> tag_bits) }
pub inline fn Cell.place(self) -> Int { Int(u64.wrap(@bits) >> tag_bits) }
pub inline fn Cell.rest_distance(self) -> Size { Int(u64.wrap(@bits) >> 33) }
pub inline fn Cell.rest_size(self) -> Size { u32.wrap(@bits >> 2) & 0x7fff_ffff }
pub inline fn Cell.named_rest_shape(self) -> ShapeId { u32.wrap(@bits >> tag_bits) }

// The same list, record or large int, at another place.
pub inline fn Cell.moved_to(self, place: Size) -> Cell {
  claim result.place() == place
  claim result.is_list() == @is_list() and result.is_large_int() == @is_large_int()
  claim result.is_record() == @is_record()

  tagged(place, u8(@tag()))
}

pub fn Cell.kind(self) -> Kind {
  if @is_small_int() or @is_large_int() { return :int }
  if @is_list() or @is_rest() { return :list }
  if @is_record() or @is_named_rest() { return :record }
  if @is_function() { :function } else if self == nil_cell { :nil } else { :bool }
}

// No cell can be taken for two things, and the collector follows just those in the heap.
pub proof fn has_one_meaning(cell: Cell) {
  claim Int(cell.is_small_int())
      + Int(cell.is_large_int())
      + Int(cell.is_function())
      + Int(cell.is_list())
      + Int(cell.is_record())
      + Int(cell.is_rest())
      + Int(cell.is_named_rest())
      + Int(cell == nil_cell)
      + Int(cell == false_cell)
      + Int(cell == true_cell)
    <= 1
  claim cell.is_in_heap() == (cell.is_list() or cell.is_record() or cell.is_large_int())
}
