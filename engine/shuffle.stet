// Rearranges registers in place. A callee's frame overlaps the arguments that it was given, so the
// order of the moves matters: each register has to be read before it's overwritten.

// An offset from the start of a frame.
pub type Register = u32

pub data Move { to: Register, from: Register }
pub data Fill<T: Plain> { to: Register, value: T }

// The moves run in order, and then the fills, which may overwrite what the moves have read.
pub data Shuffle<T: Plain> { moves: List<Move> = [], fills: List<Fill<T>> = [] }

// Destinations are offsets from `to_base`, and sources from `from_base`.
pub inline fn Shuffle.replay(self, edit stack: [T], to_base: Size, from_base: Size) {
  claim never allocates
  claim @has_run(old stack, stack, to_base, from_base)

  for done, move in @moves {
    invariant every at, value in stack {
      identical(
        (old stack).get(origin_between(@moves[..done], to_base, from_base, at)),
        some(value),
      )
    }

    stack[to_base + move.to] = stack[from_base + move.from]
  }

  spec moved = stack
  for done, fill in @fills {
    invariant every at, value in stack {
      identical(
        value,
        if last_fill(@fills[..done], at - to_base) is some(index) {
          @fills[index].value
        } else {
          moved[at]
        },
      )
    }

    stack[to_base + fill.to] = fill.value
  }
}

pub spec fn Shuffle.has_run(self, before: [T], after: [T], to_base: Int, from_base: Int) -> Bool {
  after.size == before.size and every at, value in after {
    match last_fill(@fills, at - to_base) {
      some(index) => identical(@fills[index].value, value)
      none => identical(before.get(origin_between(@moves, to_base, from_base, at)), some(value))
    }
  }
}

// Which of the fills is the last to write a register.
pub spec fn last_fill<T: Plain>(fills: [Fill<T>], register: Int) -> Int? {
  claim match result {
    some(index) => 0 <= index < fills.size and fills[index].to == register
    none => every fill in fills { fill.to != register }
  }

  last = try fills.last()
  if last.to == register { fills.size - 1 } else { last_fill(fills[..fills.size - 1], register) }
}

// Returns moves that can run one after another, with the effect of making the `wanted` ones all at
// once. A value that's already in place costs nothing, and a cycle costs one extra move, through
// `spare`.
pub fn in_safe_order(wanted: [Move], spare: Register) -> List<Move> {
  require are_independent(wanted, spare)
  claim wanted.all(move => origin(result, move.to) == move.from)
  claim result.all(move => move.to == spare or wanted.any(each => each.to == move.to))
  claim 2 * result.size <= 3 * wanted.count(move => move.to != move.from)

  var pending = Map.of(wanted.filter(move => move.to != move.from), move => (move.to, move.from))
  sources = Set.of(wanted.map(move => move.from))
  var ordered = List<Move>()
  spec all = pending
  prove every to, from in all { to != from and wanted.has(Move { to, from }) }
  prove every move in wanted {
    if move.to != move.from { all.get(move.to) == move.from } else { not all.has(move.to) }
  }

  prove is_one_to_one(all, spare)
  prove every to, _ in all { not sources.has(to) or is_read(all, to) }

  // A chain starts at a register that no move reads.
  for at, move in wanted {
    invariant is_under_way(all, spare, pending, ordered)
    invariant 2 * ordered.size + 3 * pending.size <= 3 * all.size
    invariant every to, _ in pending { not sources.has(to) or is_read(pending, to) }
    invariant every done in 0..at {
      sources.has(wanted[done].to) or not pending.has(wanted[done].to)
    }

    prove every _, from in pending { sources.has(from) }
    prove if is_read(pending, move.to) { sources.has(move.to) } by {
      unfold is_read(pending, move.to)
    }

    if not sources.has(move.to) { follow(move.to, spare, edit pending, edit ordered) }
  }

  // All that's left is cycles.
  prove every to, from in pending { wanted.has(Move { to, from }) and sources.has(to) }
  proof only_cycles_are_left(pending)
  for at, move in wanted {
    invariant is_under_way(all, spare, pending, ordered)
    invariant 2 * ordered.size + 3 * pending.size <= 3 * all.size
    invariant are_cycles(pending)
    invariant every done in 0..at { not pending.has(wanted[done].to) }

    if pending.has(move.to) {
      ordered.push(Move { to: spare, from: move.to })
      prove is_under_way(all, spare, pending, ordered)
      follow(move.to, spare, edit pending, edit ordered)
    }
  }

  prove every to, _ in all { not pending.has(to) }
  prove every move in wanted { origin(ordered, move.to) == move.from }
  prove every to, from in all { wanted.any(each => each.to == to) } by {
    prove wanted.has(Move { to, from })
  }

  prove every move in ordered { move.to == spare or wanted.any(each => each.to == move.to) }
  ordered
}

// Makes the move into `start`, then the one into the register that this has freed, and so on. If
// that leads back to `start`, its value has to be waiting in `spare`.
fn follow(
  start: Register,
  spare: Register,
  edit pending: Map<Register, Register>,
  edit ordered: List<Move>,
) {
  proved require is_one_to_one(pending, spare)
  proved require every _, from in pending { origin(ordered, from) == from }
  proved require not is_read(pending, start)
    or (are_cycles(pending) and origin(ordered, spare) == start)
  claim every to, from in pending {
    (old pending).get(to) == from and origin(ordered, from) == from
  }

  claim every to, from in old pending {
    pending.has(to)
      or (origin(ordered, to) == from and not pending.has(from) and not is_read(pending, to))
  }

  claim every other: Register {
    (old pending).has(other) or origin(ordered, other) == origin(old ordered, other)
  }

  claim every to, _ in pending { is_read(pending, to) or not is_read(old pending, to) }
  claim every at, move in ordered {
    if at < old ordered.size { move == (old ordered)[at] } else { (old pending).has(move.to) }
  }

  claim not pending.has(start)
  claim ordered.size + pending.size == old ordered.size + old pending.size
  claim pending.size <= old pending.size
  claim if (old pending).has(start) and are_cycles(old pending) {
    pending.size <= old pending.size - 2
  }

  var to = start
  while pending.swap_remove(to) is some(from) {
    decreases pending.size

    spec made = old pending.size - pending.size

    invariant made >= 0 and ordered.size == old ordered.size + made
    invariant if made == 0 {
      to == start and identical(pending, old pending)
    } else {
      not pending.has(start) and not is_read(pending, to) and is_read(old pending, to)
    }

    invariant if made == 1 { to != start }
    invariant to == start or pending.has(to) or not (old pending).has(to)
    invariant every each, source in pending { (old pending).get(each) == source }
    invariant every _, source in pending {
      origin(ordered, source) == source or (source == start and made > 0)
    }

    invariant every each, source in old pending {
      pending.has(each) or origin(ordered, each) == source
    }

    invariant every each, source in old pending {
      pending.has(each) or source == to or not pending.has(source)
    }

    invariant every other: Register {
      (old pending).has(other) or origin(ordered, other) == origin(old ordered, other)
    }

    ordered.push(Move { to, from: if from == start { spare } else { from } })
    to = from
  }
}

// Whether the moves have different sources and different destinations, and leave `spare` alone.
fn are_independent(moves: [Move], spare: Register) -> Bool {
  claim result
    == (moves.all_distinct(move => move.from)
      and moves.all_distinct(move => move.to)
      and every move in moves { move.from != spare and move.to != spare })

  sources = Set.of(moves.map(move => move.from))
  destinations = Set.of(moves.map(move => move.to))
  sources.size == moves.size
    and destinations.size == moves.size
    and not sources.has(spare)
    and not destinations.has(spare)
}

// Which register's first value is in `register` after the moves have run.
pub spec fn origin(moves: [Move], register: Int) -> Int {
  claim result == register or any move in moves { move.to == register }

  last = moves.last() else return register
  origin(moves[..moves.size - 1], if last.to == register { last.from } else { register })
}

// Like `origin`, for a place on the stack, and moves from one frame to another.
pub spec fn origin_between(moves: [Move], to_base: Int, from_base: Int, at: Int) -> Int {
  claim if to_base == from_base { result == to_base + origin(moves, at - to_base) }

  last = moves.last() else return at
  earlier = if to_base + last.to == at { from_base + last.from } else { at }
  origin_between(moves[..moves.size - 1], to_base, from_base, earlier)
}

// The place keeps its value if no move writes it, and otherwise gets what one of those would read
// at the start.
pub spec fn is_moved_once(moves: [Move], to_base: Int, from_base: Int, at: Int) -> Bool {
  from = origin_between(moves, to_base, from_base, at)
  (from == at and every move in moves { to_base + move.to != at })
    or any move in moves { to_base + move.to == at and from_base + move.from == from }
}

// Moves can't get in each other's way if none writes where one reads.
pub proof fn moves_apart(moves: [Move], to_base: Int, from_base: Int, at: Int) {
  require every a in moves {
    every b in moves { to_base + a.to != from_base + b.from }
  }

  claim is_moved_once(moves, to_base, from_base, at)

  if moves.last() is some(last) {
    moves_apart(moves[..moves.size - 1], to_base, from_base, at)
    moves_apart(moves[..moves.size - 1], to_base, from_base, from_base + last.from)
  }
}

pub proof fn moves_in_turn(first: [Move], second: [Move], register: Int) {
  claim origin(first + second, register) == origin(first, origin(second, register))

  if second.last() is some(last) {
    moves_in_turn(
      first,
      second[..second.size - 1],
      if last.to == register { last.from } else { register },
    )
  }
}

// These take moves as a map from each destination to its source.

spec fn is_read(moves: Map<Register, Register>, register: Register) -> Bool {
  opaque
  any _, from in moves { from == register }
}

spec fn are_cycles(moves: Map<Register, Register>) -> Bool {
  every _, from in moves { moves.has(from) }
}

spec fn is_one_to_one(moves: Map<Register, Register>, spare: Register) -> Bool {
  every to, from in moves {
    to != from
      and to != spare
      and from != spare
      and every other, source in moves { source != from or other == to }
  }
}

// Each of `all` the moves has either been made, or is pending and still has its source.
spec fn is_under_way(
  all: Map<Register, Register>,
  spare: Register,
  pending: Map<Register, Register>,
  ordered: [Move],
) -> Bool {
  (every to, from in pending { all.get(to) == from and origin(ordered, from) == from })
    and (every to, from in all { pending.has(to) or origin(ordered, to) == from })
    and every move in ordered { move.to == spare or all.has(move.to) }
}

// There are as many sources as destinations, so if each destination is a source, the reverse is
// true too.
proof fn only_cycles_are_left(moves: Map<Register, Register>) {
  require every to, _ in moves { is_read(moves, to) }
  claim are_cycles(moves)

  pigeonhole(moves.entry_list(), entry => entry.key, moves.entry_list().map(entry => entry.value))
}
