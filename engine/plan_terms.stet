// The terms that the claims on plans are written in. None of this is compiled.
part of plans

pub spec fn Plans.are_right(self, code: Code, starting_at: [StepId], shapes: Shapes) -> Bool {
  opaque
  every plan in @all {
    plan.form.is_right_for(plan.key, code, starting_at, @constants, shapes)
  }
}

// All that makes a plan the one for a key. `starting_at` has the step at each address.
pub spec fn Form.is_right_for(
  self,
  key: Key,
  code: Code,
  starting_at: [StepId],
  constants: Constants,
  shapes: Shapes,
) -> Bool {
  site = code.sites.get(key.site) else return false
  callee = code.functions.get(key.target) else return false
  names = names_for(key, site, shapes, site.names.size) else return false
  @passes_arguments(constants, shapes, site, callee, key.positional_count, names)
    and @returns_results(site, callee)
    and match self {
      :short(plan, _) => starting_at.get(callee.entry) == plan.entry
        and plan.entry != no_step
        and starting_at.get(site.address + 1) == resume_of(plan.link)
        and frame_offset_of(plan.link) == plan.parameters.to
      :long(plan) => plan.entry == callee.entry
        and plan.resume == site.address + 1
        and starting_at.get(plan.entry) == plan.entry_step
        and starting_at.get(plan.resume) == plan.resume_step
    }
}

// The caller's registers are left alone, each parameter gets its value, a rest parameter lists the
// positional arguments that are left over, and a named rest has the named ones.
pub spec fn Form.passes_arguments(
  self,
  constants: Constants,
  shapes: Shapes,
  site: Site,
  callee: Function,
  count: Int,
  names: [Text],
) -> Bool {
  (frame, slots, limit) =
    (@frame_offset(), callee.signature.slots, callee.signature.positional_limit)
  kept = collected_names(callee.signature, names)
  frame >= site.window
    and @stack_needed() >= frame + max(callee.frame_size, slots.size + 1)
    and @stack_needed() >= frame + callee.signature.parameter_count()
    and (every register: Int {
      register >= site.window - 1 or @origin(constants, register) == :register(register)
    })
    and (every at in 0..slots.size {
      @origin(constants, frame + at) is not :scratch
        and @origin(constants, frame + at) == match followed(callee, count, names, at) {
          some(other) => @origin(constants, frame + other)
          none => parameter(site, callee, count, names, at)
        }
    })
    and (not callee.signature.has_rest
      or (@origin(constants, frame + slots.size) is :constant(rest)
        and is_rest_for(rest, site, count, limit, frame)))
    and (not callee.signature.has_named_rest
      or (@origin(constants, frame + callee.signature.parameter_count() - 1) is :constant(rest)
        and is_named_rest_for(rest, kept, shapes)))
    and (every at, name in kept {
      frame - 1 - kept.size >= site.window
        and names.find(name) is some(index)
        and @origin(constants, frame - 1 - kept.size + at)
          == argument(site, count, names.size, count + index)
    })
    and every index in limit..count {
      site.window + index < frame - 1
        and @origin(constants, site.window + index) == argument(site, count, names.size, index)
    }
}

pub spec fn Form.origin(self, constants: Constants, register: Int) -> Origin {
  match self {
    :short(plan, items) => plan.origin(items, constants, register)
    // Its link is written after its moves.
    :long(plan) => if register == plan.entrance.frame_offset - 1 {
      :scratch
    } else {
      shuffled(plan.entrance.shuffle, register)
    }
  }
}

pub spec fn Form.frame_offset(self) -> Int {
  match self {
    :short(plan, _) => plan.parameters.to
    :long(plan) => plan.entrance.frame_offset
  }
}

pub spec fn Form.entry_step(self) -> StepId {
  match self {
    :short(plan, _) => plan.entry
    :long(plan) => plan.entry_step
  }
}

// Each destination gets the result that it picks. Any other result goes nowhere, or above the
// caller's registers.
pub spec fn Form.returns_results(self, site: Site, callee: Function) -> Bool {
  match self {
    :short(plan, _) => link_fits_results(plan.link, site, callee)
    :long(plan) => fits_results(plan.results, callee, site.destinations)
  }
}

pub spec fn link_fits_results(link: Cell, site: Site, callee: Function) -> Bool {
  (every destination in site.destinations {
    picked(destination, callee) is some(position)
      and 0 <= position < max_short_results
      and destination_of(link, position) == destination.to
  })
    and every position in 0..max_short_results {
      destination_of(link, position) >= site.window or any destination in site.destinations {
        destination.to == destination_of(link, position) and picked(destination, callee) == position
      }
    }
}

// Each destination has its move or its default, and the shuffle does nothing else.
pub spec fn fits_results(
  shuffle: Shuffle<Cell>,
  callee: Function,
  destinations: [Destination],
) -> Bool {
  (every destination in destinations {
    (any move in shuffle.moves { is_move_for(move, destination, callee) })
      or any fill in shuffle.fills { is_fill_for(fill, destination, callee) }
  })
    and (every move in shuffle.moves {
      any destination in destinations { is_move_for(move, destination, callee) }
    })
    and every fill in shuffle.fills {
      any destination in destinations { is_fill_for(fill, destination, callee) }
    }
}

spec fn is_move_for(move: Move, destination: Destination, callee: Function) -> Bool {
  move.to == destination.to
    and picked(destination, callee) is some(position)
    and position == move.from
}

spec fn is_fill_for(fill: Fill<Cell>, destination: Destination, callee: Function) -> Bool {
  fill.to == destination.to
    and picked(destination, callee) is none
    and destination.default == fill.value
}

// The position of the result that a destination asks for, if the callee has it.
pub spec fn picked(destination: Destination, callee: Function) -> Int? {
  match destination.pick {
    :at(position) => if callee.results.get(position) is none { none } else { position }
    :named(name) => callee.results.find(name)
  }
}

// The names that a key stands for, as far as the site's first `count` named operands.
pub spec fn names_for(key: Key, site: Site, shapes: Shapes, count: Int) -> [Text]? {
  if count <= 0 { return some([]) }
  earlier = try names_for(key, site, shapes, count - 1)
  if (try site.names.get(count - 1)) is some(name) { return earlier + [name] }
  if site.record_count == 1 { return earlier + (try shapes.all.get(key.records)) }
  earlier + (try shapes.all.get(try (try shapes.sequences.get(key.records)).get(count - 1)))
}

pub spec fn is_layout_for(call: Layout, key: Key, code: Code, shapes: Shapes) -> Bool {
  site = code.sites.get(key.site) else return false
  names = names_for(key, site, shapes, site.names.size) else return false
  call.positional_count == key.positional_count and call.names == names
}

pub spec fn is_valid_call(code: Code, key: Key, call: Layout) -> Bool {
  site = code.sites.get(key.site) else return false
  callee = code.functions.get(key.target) else return false
  fits(callee.signature, call)
    and every destination in site.destinations { can_fill(destination, callee) }
}

// A problem with the arguments comes before a missing result.
pub spec fn is_first_problem(problem: Problem, code: Code, key: Key, call: Layout) -> Bool {
  site = code.sites.get(key.site) else return false
  callee = code.functions.get(key.target) else return false
  if fits(callee.signature, call) { return is_first_missing(problem, callee, site.destinations) }
  is_first_mismatch(problem, callee, call)
}

spec fn is_first_mismatch(problem: Problem, callee: Function, call: Layout) -> Bool {
  problem is :mismatch(name, mismatch)
    and name == callee.name
    and is_true_of(mismatch, callee.signature, call)
    and is_first(mismatch, callee.signature, call)
}

spec fn is_first_missing(problem: Problem, callee: Function, destinations: [Destination]) -> Bool {
  problem is :missing_result(name, pick)
    and name == callee.name
    and any at, destination in destinations {
      destination.pick == pick
        and not can_fill(destination, callee)
        and every earlier in 0..at { can_fill(destinations[earlier], callee) }
    }
}

spec fn can_fill(destination: Destination, callee: Function) -> Bool {
  picked(destination, callee) is not none or destination.default is not none
}

// Where a call's argument is when its plan is replayed. The `count` positional ones come first,
// and then the named ones. What's spread has been copied to the window by then, and so has every
// other argument, unless there's at most one list and one record, and they're short.
pub spec fn argument(site: Site, count: Int, name_count: Int, index: Int) -> Origin {
  claim result is not :scratch
  claim if result is :register(from) { from < site.window - 1 or from == site.window + index }

  if not site.operands.any(operand => operand is :spread(_)) {
    return if site.operands.get(index) is some(operand) {
      origin_of(operand)
    } else {
      :register(site.window + index)
    }
  }

  if not is_short(site.positional(), count) or not is_short(site.named(), name_count) {
    return :register(site.window + index)
  }

  if index < count {
    return origin_among(site.positional(), count, site.window, index)
  }

  origin_among(site.named(), name_count, site.window + count, index - count)
}

// The operands say where the call's arguments are. Any that they leave out is in the window.
spec fn are_arguments(operands: [Operand], site: Site, layout: Layout) -> Bool {
  every index: Size {
    argument(site, layout.positional_count, layout.names.size, index)
      == if operands.get(index) is some(operand) {
        origin_of(operand)
      } else {
        :register(site.window + index)
      }
  }
}

// Whether these operands make `count` arguments with no spread, or with just a short one.
pub spec fn is_short(operands: [Operand], count: Int) -> Bool {
  if not operands.any(operand => operand is :spread(_)) { return count == operands.size }
  only_spread(operands) is not none and 0 <= count - operands.size + 1 <= gather_size
}

// Where one of those arguments is, if their part of the window starts at `first`.
pub spec fn origin_among(operands: [Operand], count: Int, first: Int, index: Int) -> Origin {
  var written = index
  if only_spread(operands) is some((at, _)) and index >= at {
    item_count = count - operands.size + 1
    if index < at + item_count { return :register(first + index) }
    written = index - item_count + 1
  }

  if operands.get(written) is some(operand) { origin_of(operand) } else { :register(first + index) }
}

// What a parameter has to get: the argument at its position, or the one with its name, or else its
// default, if that's a constant.
pub spec fn parameter(site: Site, callee: Function, count: Int, names: [Text], at: Int) -> Origin {
  slot = callee.signature.slots.get(at) else return :scratch
  if at < count and at < callee.signature.positional_limit {
    return argument(site, count, names.size, at)
  }

  if names.find(slot.name) is some(index) {
    return argument(site, count, names.size, count + index)
  }

  if callee.defaults.get(at) is some(some(:constant(cell))) { :constant(cell) } else { :scratch }
}

// If a slot is given no argument, and its default is another parameter, this is that parameter's
// place in the frame.
pub spec fn followed(callee: Function, count: Int, names: [Text], at: Int) -> Int? {
  slot = try callee.signature.slots.get(at)
  if (at < count and at < callee.signature.positional_limit) or names.has(slot.name) { return none }
  match try (try callee.defaults.get(at)) {
    :slot(earlier) if earlier < at => earlier
    :rest if callee.signature.has_rest => callee.signature.slots.size
    else => none
  }
}

// Whether the moves are those that the call needs.
spec fn Transfer.is_for(
  self,
  shapes: Shapes,
  site: Site,
  callee: Function,
  count: Int,
  names: [Text],
) -> Bool {
  kept = collected_names(callee.signature, names)
  (slots, limit) = (callee.signature.slots, callee.signature.positional_limit)
  @window == site.window
    and @stack_needed >= @frame_offset + max(callee.frame_size, slots.size + 1)
    and @stack_needed >= @frame_offset + @parameters.size
    and @parameters.size == callee.signature.parameter_count()
    and (every at, move in @parameters {
      move.0 == @frame_offset + at and move.1 is not :spread(_)
    })
    and (every at in 0..slots.size {
      match followed(callee, count, names, at) {
        some(other) => @parameters[at].1 == @parameters[other].1
        none => origin_of(@parameters[at].1) == parameter(site, callee, count, names, at)
      }
    })
    and (not callee.signature.has_rest
      or (@parameters[slots.size].1 is :constant(rest)
        and is_rest_for(rest, site, count, limit, @frame_offset)))
    and (not callee.signature.has_named_rest
      or (@parameters[@parameters.size - 1].1 is :constant(rest)
        and is_named_rest_for(rest, kept, shapes)))
    and (every at, name in kept {
      @frame_offset - 1 - kept.size >= @window
        and names.find(name) is some(index)
        and places(
          @items,
          @frame_offset - 1 - kept.size + at,
          argument(site, count, names.size, count + index),
        )
    })
    and every index in limit..count {
      @window + index < @frame_offset - 1
        and places(@items, @window + index, argument(site, count, names.size, index))
    }
}

// Whether a register is given that value, or already has it and is left alone.
spec fn places(items: [(Register, Operand)], register: Int, wanted: Origin) -> Bool {
  (every item in items { item.0 != register or origin_of(item.1) == wanted })
    and (wanted == :register(register) or any item in items { item.0 == register })
}

pub spec fn is_named_rest_for(rest: Cell, names: [Text], shapes: Shapes) -> Bool {
  rest.is_named_rest() and shapes.all.get(rest.named_rest_shape()) is some(own) and own == names
}

// Whether a rest parameter's cell lists the window's registers from `limit` up to `count`.
pub spec fn is_rest_for(rest: Cell, site: Site, count: Int, limit: Int, frame_offset: Int) -> Bool {
  rest.is_rest()
    and rest.rest_size() == max(count - limit, 0)
    and (count <= limit or frame_offset - rest.rest_distance() == site.window + limit)
}

spec fn Transfer.moves(self) -> [(Register, Operand)] { @parameters + @items }

// It writes no register twice, and none of the caller's or the link's. The items come from below
// the frame, so the parameters can be written first.
spec fn Transfer.is_sound(self) -> Bool {
  1 <= @window <= @frame_offset <= @spare
    and @moves().all_distinct(move => move.0)
    and (every move in @moves() { move.0 >= @window })
    and (every move in @parameters { move.0 >= @frame_offset })
    and every item in @items {
      item.0 < @frame_offset - 1
        and if item.1 is :register(from) { from < @frame_offset } else { true }
    }
}

// Whether a plan for this transfer may leave a register with that origin. Below the link, it has
// to leave alone whatever it isn't asked to write.
spec fn Transfer.accepts(self, register: Int, found: Origin) -> Bool {
  (every move in @moves() { move.0 != register or found == origin_of(move.1) })
    and (register >= @frame_offset - 1
      or found == :register(register)
      or any move in @moves() { move.0 == register })
}

spec fn shuffled(shuffle: Shuffle<Cell>, register: Int) -> Origin {
  match last_fill(shuffle.fills, register) {
    some(index) => :constant(shuffle.fills[index].value)
    none => :register(origin(shuffle.moves, register))
  }
}

// Whether a short link sends the results where the moves would.
spec fn link_makes(link: Cell, results: Shuffle<Cell>) -> Bool {
  results.fills.is_empty()
    and (every move in results.moves {
      move.to == discard
        or (move.from < max_short_results and destination_of(link, move.from) == move.to)
    })
    and every position in 0..max_short_results {
      destination_of(link, position) == discard or any move in results.moves {
        move.to == destination_of(link, position) and move.from == position
      }
    }
}

proof fn transfer_passes_arguments(
  transfer: Transfer,
  form: Form,
  constants: Constants,
  shapes: Shapes,
  site: Site,
  callee: Function,
  layout: Layout,
) {
  require transfer.is_sound(),
    transfer.is_for(shapes, site, callee, layout.positional_count, layout.names),
    form.frame_offset() == transfer.frame_offset
  require form.stack_needed() == transfer.stack_needed
  require every register: Int { transfer.accepts(register, form.origin(constants, register)) }
  claim form.passes_arguments(
    constants, shapes, site, callee, layout.positional_count, layout.names,
  )
}

proof fn names_stay(key: Key, site: Site, earlier: Shapes, later: Shapes, count: Int) {
  require later.extends(earlier)
  claim if names_for(key, site, earlier, count) is some(names) {
    names_for(key, site, later, count) is some(now) and now == names
  }

  if count > 0 { names_stay(key, site, earlier, later, count - 1) }
}

proof fn origins_stay(form: Form, earlier: Constants, later: Constants) {
  require earlier.saved().is_prefix_of(later.saved())
  claim every register: Int {
    form.origin(earlier, register) is :scratch
      or form.origin(later, register) == form.origin(earlier, register)
  }
}

proof fn form_stays_right(
  form: Form,
  key: Key,
  code: Code,
  starting_at: [StepId],
  constants: Constants,
  earlier: Shapes,
  later: Shapes,
) {
  require later.extends(earlier), form.is_right_for(key, code, starting_at, constants, earlier)
  claim form.is_right_for(key, code, starting_at, constants, later)

  site = code.sites[key.site]
  names_stay(key, site, earlier, later, site.names.size)
}

// New shapes don't change what a saved plan's key stands for.
pub proof fn plans_stay_right(
  plans: Plans,
  code: Code,
  starting_at: [StepId],
  earlier: Shapes,
  later: Shapes,
) {
  require later.extends(earlier)
  claim if plans.are_right(code, starting_at, earlier) { plans.are_right(code, starting_at, later) }

  prove every plan in plans.all {
    if plan.form.is_right_for(plan.key, code, starting_at, plans.constants, earlier) {
      plan.form.is_right_for(plan.key, code, starting_at, plans.constants, later)
    }
  } by {
    form_stays_right(plan.form, plan.key, code, starting_at, plans.constants, earlier, later)
  }
}
