// Rearranges registers in place. A callee's frame overlaps the arguments that it was given, so the
// order of the moves matters: each register has to be read before it's overwritten.

// An offset from the start of a frame.
pub type Register = u32

pub data Move { to: Register, from: Register }
pub data Fill<T: Plain> { to: Register, value: T }

// The moves run in order, and then the fills, which may overwrite what the moves have read.
pub data Shuffle<T: Plain> { moves: List<Move> = [], fills: List<Fill<T>> = [] }

// Destinations are offsets from `to_base`, and sources from `from_base`.
pub inline fn Shuffle.replay(self, edit stack: [T], to_base: Size, from_base: Size) {
  claim never allocates

  for move in @moves { stack[to_base + move.to] = stack[from_base + move.from] }
  for fill in @fills { stack[to_base + fill.to] = fill.value }
}

// Returns moves that can run one after another, with the effect of making the `wanted` ones all at
// once. A value that's already in place costs nothing, and a cycle costs one extra move, through
// `spare`.
pub fn in_safe_order(wanted: [Move], spare: Register) -> List<Move> {
  require are_independent(wanted, spare)
  tested claim wanted.all(move => origin(result, move.to) == move.from)
  tested claim result.all(move => move.to == spare or wanted.any(each => each.to == move.to))
  tested claim 2 * result.size <= 3 * wanted.count(move => move.to != move.from)

  var pending = Map.of(wanted.filter(move => move.to != move.from), move => (move.to, move.from))
  sources = Set.of(wanted.map(move => move.from))
  var ordered = List<Move>()

  // A chain starts at a register that no move reads.
  for move in wanted {
    if not sources.has(move.to) { follow(move.to, spare, edit pending, edit ordered) }
  }

  // All that's left is cycles.
  for move in wanted {
    if pending.has(move.to) {
      ordered.push(Move { to: spare, from: move.to })
      follow(move.to, spare, edit pending, edit ordered)
    }
  }

  ordered
}

// Makes the move into `start`, then the one into the register that this has freed, and so on. If
// that leads back to `start`, its value has to be waiting in `spare`.
fn follow(
  start: Register,
  spare: Register,
  edit pending: Map<Register, Register>,
  edit ordered: List<Move>,
) {
  var to = start
  while pending.swap_remove(to) is some(from) {
    decreases pending.size

    ordered.push(Move { to, from: if from == start { spare } else { from } })
    to = from
  }
}

// Whether the moves have different sources and different destinations, and leave `spare` alone.
fn are_independent(moves: [Move], spare: Register) -> Bool {
  sources = Set.of(moves.map(move => move.from))
  destinations = Set.of(moves.map(move => move.to))
  sources.size == moves.size
    and destinations.size == moves.size
    and not sources.has(spare)
    and not destinations.has(spare)
}

// Which register's first value is in `register` after the moves have run.
spec fn origin(moves: [Move], register: Register) -> Register {
  last = moves.last() else return register
  origin(moves[..moves.size - 1], if last.to == register { last.from } else { register })
}
