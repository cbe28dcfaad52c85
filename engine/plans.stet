// Works out the moves that a call needs.
import ./binding { Layout, bind }
import ./code { Function }
import ./faults { Problem }
import ./shuffle { Fill, Move, Register, Shuffle, in_safe_order }
import ./values { Cell }

// How to get from a call's arguments to the callee's frame. All offsets are from the caller's base.
pub data Entrance { shuffle: Shuffle<Cell>, frame_offset: Register, stack_needed: Size }

// The arguments are in the registers from `window` on, with the positional ones first. The callee's
// frame starts there too, so a call that gives every argument by position needs no moves.
pub fn plan_entrance(callee: Function, layout: Layout, window: Register) -> Entrance fails Problem {
  sources = bind(callee.signature, layout) catch mismatch {
    fail Problem.mismatch(callee.name, mismatch)
  }

  first_named = window + u32(layout.positional_count)
  frame_offset = window
  var moves = List<Move>(), fills = List<Fill<Cell>>()
  for slot, source in sources {
    to = frame_offset + u32(slot)
    match source {
      :positional(index) => moves.push(Move { to, from: window + u32(index) })
      :named(index) => moves.push(Move { to, from: first_named + u32(index) })
      :default =>
        fills.push(Fill { to, value: callee.defaults[slot] else panic("the slot has a default") })
    }
  }

  // Every argument lies below the end of the parameters, so the register there is free.
  spare = frame_offset + u32(sources.size)
  Entrance {
    shuffle: Shuffle { moves: in_safe_order(moves, spare), fills },
    frame_offset,
    stack_needed: max(frame_offset + callee.frame_size, Int(spare) + 1),
  }
}
