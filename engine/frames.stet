// Where the parts of a frame are. Its *base* is the place of its first register, and from low on
// the stack to high it has:
//
//     a rest parameter's items   still in the caller's window, as far down as its cell says
//     a named rest's values      ending at the link
//     the link                   just below the base, saying how to return (links.stet)
//     the slots                  from the base on, in declared order
//     a rest parameter's cell    which stands for its items, until they're kept in the heap
//     a named rest's cell        likewise
//     the other variables        those that are in scope, outermost first
//     waiting values             with the link and the window of each call that's being prepared
//
// views.stet has the registers above those, which steps and short plans use for their own work.
// The claims on calls and plans give these places in their own terms, so that they check this file.
import ./binding { Layout, Signature }
import ./cells { Cell }
import ./code { Function }
import ./heap { CellHeap }
import ./shuffle { Register }

pub inline fn link_place(base: Int) -> Int { base - 1 }
pub inline fn rest_start(rest: Cell, base: Int) -> Int { base - rest.rest_distance() }
pub inline fn named_rest_start(size: Size, base: Int) -> Int { link_place(base) - size }

// These two are offsets from the base, for a signature that has such a parameter.
pub inline fn rest_register(signature: Signature) -> Size { signature.slots.size }

pub inline fn named_rest_register(signature: Signature) -> Int {
  signature.slots.size + Int(signature.has_rest)
}

// Where a rest parameter's items or a named rest's values start, and how many there are.
pub inline fn place_on_stack(rest: Cell, heap: CellHeap, base: Size) -> (Size, Size) {
  if rest.is_rest() { return (rest_start(rest, base), rest.rest_size()) }
  size = heap.shapes.all[rest.named_rest_shape()].size
  (named_rest_start(size, base), size)
}

pub inline fn values_on_stack(rest: Cell, heap: CellHeap, stack: [Cell], base: Size) -> [Cell] {
  from stack

  (first, size) = place_on_stack(rest, heap, base)
  stack[first..][..size]
}

// Where a callee's frame goes, as offsets from the caller's base.
pub data Placement { frame_offset: Size, stack_needed: Size, rest_size: Size }

// The callee's frame usually starts in the window, so an argument that was computed in its
// parameter's position needs no move.
pub fn place_frame(
  callee: Function,
  layout: Layout,
  collected_count: Size,
  window: Register,
) -> Placement {
  // A rest parameter's items stay in the window, and a named rest's values go to the end of it. The
  // frame then starts above all of the arguments, and a register for its link.
  rest_size = max(layout.positional_count - callee.signature.positional_limit, 0)
  frame_offset = if rest_size == 0 and collected_count == 0 {
    Int(window)
  } else {
    window + layout.positional_count + layout.names.size + 1
  }

  // One more than the slots leaves a spare register for the moves.
  size =
    max(callee.frame_size, max(callee.signature.slots.size + 1, callee.signature.parameter_count()))
  Placement { frame_offset, stack_needed: frame_offset + size, rest_size }
}

pub fn Placement.rest_cell(self, layout: Layout) -> Cell {
  Cell.of_rest(if @rest_size == 0 { 0 } else { @rest_size + layout.names.size + 1 }, @rest_size)
}
