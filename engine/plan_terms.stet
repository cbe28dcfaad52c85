// The terms that the claims on plans are written in. None of this is compiled.
part of plans

// Where a call's argument is when its plan is replayed. The `count` positional ones come first,
// and then the named ones. A list's items have been copied to the window by then, and so has every
// other argument, unless there's just one short list.
pub spec fn argument(site: Site, count: Int, index: Int) -> Origin {
  claim result is not :scratch
  claim if result is :register(from) { from < site.window - 1 or from == site.window + index }

  var written = index
  if site.operands.any(operand => operand is :spread(_)) {
    (at, _) = site.only_spread() else return :register(site.window + index)
    item_count = count - site.positional_count + 1
    if not (0 <= item_count <= gather_size) or at <= index < at + item_count {
      return :register(site.window + index)
    }

    if index >= at { written = index - item_count + 1 }
  }

  if site.operands.get(written) is some(operand) {
    origin_of(operand)
  } else {
    :register(site.window + index)
  }
}

// What a parameter has to get: the argument at its position, or the one with its name, or else its
// default.
pub spec fn parameter(site: Site, callee: Function, count: Int, at: Int) -> Origin {
  slot = callee.signature.slots.get(at) else return :scratch
  if at < count and at < callee.signature.positional_limit { return argument(site, count, at) }
  if site.names.find(slot.name) is some(index) { return argument(site, count, count + index) }
  if callee.defaults.get(at) is some(some(default)) { :constant(default) } else { :scratch }
}

// Whether the moves are those that the call needs.
spec fn Transfer.is_for(self, site: Site, callee: Function, count: Int) -> Bool {
  (slots, limit) = (callee.signature.slots, callee.signature.positional_limit)
  @window == site.window
    and @stack_needed >= @frame_offset + callee.frame_size
    and @parameters.size == slots.size + Int(callee.signature.has_rest)
    and (every at, move in @parameters {
      move.0 == @frame_offset + at and move.1 is not :spread(_)
    })
    and (every at in 0..slots.size {
      origin_of(@parameters[at].1) == parameter(site, callee, count, at)
    })
    and (not callee.signature.has_rest
      or (@parameters[slots.size].1 is :constant(rest)
        and is_rest_for(rest, site, count, limit, @frame_offset)))
    and (every item in @items { origin_of(item.1) == argument(site, count, item.0 - @window) })
    and every index in limit..count {
      @window + index < @frame_offset - 1 and @places_item(site, count, index)
    }
}

spec fn Transfer.places_item(self, site: Site, count: Int, index: Int) -> Bool {
  argument(site, count, index) == :register(site.window + index)
    or any item in @items { item.0 == site.window + index }
}

// Whether a rest parameter's cell lists the window's registers from `limit` up to `count`.
pub spec fn is_rest_for(rest: Cell, site: Site, count: Int, limit: Int, frame_offset: Int) -> Bool {
  rest.is_rest()
    and rest.rest_size() == max(count - limit, 0)
    and (count <= limit or frame_offset - rest.rest_distance() == site.window + limit)
}

spec fn Transfer.moves(self) -> [(Register, Operand)] { @parameters + @items }

// It writes no register twice, and none of the caller's or the link's.
spec fn Transfer.is_sound(self) -> Bool {
  1 <= @window <= @frame_offset <= @spare
    and @moves().all_distinct(move => move.0)
    and (every move in @moves() { move.0 >= @window })
    and (every move in @parameters { move.0 >= @frame_offset })
    and every item in @items {
      item.0 < @frame_offset - 1 and every move in @parameters { move.1 != :register(item.0) }
    }
}

// Whether a plan for this transfer may leave a register with that origin. Below the link, it has
// to leave alone whatever it isn't asked to write.
spec fn Transfer.accepts(self, register: Int, found: Origin) -> Bool {
  (every move in @moves() { move.0 != register or found == origin_of(move.1) })
    and (register >= @frame_offset - 1
      or found == :register(register)
      or any move in @moves() { move.0 == register })
}

spec fn shuffled(shuffle: Shuffle<Cell>, register: Int) -> Origin {
  match last_fill(shuffle.fills, register) {
    some(index) => :constant(shuffle.fills[index].value)
    none => :register(origin(shuffle.moves, register))
  }
}
