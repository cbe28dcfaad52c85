// Works out the moves that a call needs, and remembers them.
import ./binding { Layout, bind, collected, collected_names, fits, is_first, is_true_of }
import ./cells { Cell }
import ./code { Address, Code, Destination, Function, Key, Operand, Site, only_spread }
import ./faults { Problem }
import ./frames { named_rest_register, named_rest_start, place_frame, rest_register }
import ./links { destination_of, frame_offset_of, max_short_results, resume_of, short_link }
import ./origins { Origin, origin_of }
import ./shapes { Shapes }
import ./short_plans { Constants, Gather, ShortPlan, StepId, gather_for, once_staged }
import ./shuffle {
  Fill, Move, Register, Shuffle, in_safe_order, last_fill, moves_apart, moves_in_turn, origin,
}
import ./steps { Steps, no_step }
import ./syntax { Pick }
import ./values { PlanId }
import ./views { discard, gather_size }

part plan_terms

pub data Plan { key: Key, form: Form }
pub type Form = short(ShortPlan, items: Gather?) | long(Box<LongPlan>)

pub inline fn Form.stack_needed(self) -> Size {
  match self {
    :short(plan, _) => plan.stack_needed
    :long(plan) => plan.entrance.stack_needed
  }
}

// A plan of any size.
pub data LongPlan {
  entrance: Entrance,
  entry: Address,
  // Its sources are offsets from the callee's first result.
  results: Shuffle<Cell>,
  resume: Address,
  // The steps at those two addresses, or `no_step`.
  entry_step: StepId,
  resume_step: StepId,
}

// How to get from a call's arguments to the callee's frame. All offsets are from the caller's base.
pub data Entrance { shuffle: Shuffle<Cell>, frame_offset: Register, stack_needed: Size }

// An entrance before its moves are put in order. They say which register the callee will read, and
// where its value is now.
data Transfer {
  parameters: List<(Register, Operand)> = [],
  // Those of a rest parameter's items and a named rest's values that aren't in their place yet.
  items: List<(Register, Operand)> = [],
  window: Register,
  frame_offset: Register,
  spare: Register,
  stack_needed: Size,
}

// A plan is never dropped, since a frame that's still running may need it to return. `hints` has
// the one that was last found for each hash of a key, which usually saves a look in `ids`.
pub type Plans {
  pub readonly all: List<Plan>,
  pub readonly constants: Constants,
  ids: Map<Key, PlanId>,
  hints: List<PlanId>,
}
  claim every key, id in @ids { id < @all.size and @all[id].key == key }
  // No binding is saved twice.
  claim every id, plan in @all { @ids.get(plan.key) is some(found) and found == id }

pub fn Plans.new() -> Plans {
  Plans { all: [], constants: Constants.new(), ids: Map(), hints: [0] }
}

pub inline fn Plans.find(edit self, key: Key) -> PlanId? {
  claim if result is some(id) { id < @all.size and @all[id].key == key }
  claim if result is none {
    every plan in @all { plan.key != key }
  }

  claim @is_same_as(old self)

  place = hint_place(key, @hints.size)
  guess = @hints[place]
  if @all.get(guess) is some(plan) and plan.key == key { return guess }

  id = try @ids.get(key)
  @hints[place] = id
  id
}

// Only the hints may differ.
pub spec fn Plans.is_same_as(self, other: Plans) -> Bool {
  identical(@all, other.all) and identical(@constants, other.constants)
}

// The size is a power of two. A site's plans for one target are side by side.
inline fn hint_place(key: Key, size: Size) -> Int {
  hash = ((u64(key.site) << 32 | key.target) ^ u64(key.records) << 16) *% 0x9e37_79b9_7f4a_7c15
  (Int(hash >> 32) + Int(key.target) + key.positional_count) & (size - 1)
}

// Makes and saves the plan for a key, unless it has one.
pub fn Plans.add(edit self, code: Code, steps: Steps, key: Key, edit shapes: Shapes) fails Problem {
  claim if succeeds {
    any plan in @all { plan.key == key }
  }

  claim shapes.extends(old shapes)
  claim @all.size >= old @all.size and every id, plan in old @all { identical(@all[id], plan) }
  claim if (old self).are_right(code, steps.starting_at, old shapes) {
    @are_right(code, steps.starting_at, shapes)
  }

  // A valid call is never refused, and a refused one saves no plan.
  claim every call: Layout {
    if is_layout_for(call, key, code, old shapes) and is_valid_call(code, key, call) { succeeds }
  }

  claim if fails Problem(problem) {
    identical(@all, old @all) and any call: Layout {
      is_layout_for(call, key, code, old shapes) and is_first_problem(problem, code, key, call)
    }
  }

  // A binding is only worked out once.
  claim if (old @all).any(plan => plan.key == key) { plan_call never called }

  if @ids.has(key) { return }
  layout = layout_for(key, code, shapes)
  form = plan_call(code, steps, key, layout, edit @constants, edit shapes) catch problem {
    proof plans_stay_right(old self, code, steps.starting_at, old shapes, shapes)
    fail problem
  }

  // The plans so far are still right with the new shapes, and then with the new constants.
  proof plans_stay_right(old self, code, steps.starting_at, old shapes, shapes)
  prove every plan in @all {
    if plan.form.is_right_for(plan.key, code, steps.starting_at, old @constants, shapes) {
      plan.form.is_right_for(plan.key, code, steps.starting_at, @constants, shapes)
    }
  } by {
    origins_stay(plan.form, old @constants, @constants)
  }

  @ids[key] = u32(@all.size)
  @all.push(Plan { key, form })
  if @hints.size < 2 * @all.size { @hints.grow_by(@hints.size, 0) }
}

// Puts each spread record's names in its place among the site's own.
fn layout_for(key: Key, code: Code, shapes: Shapes) -> Layout {
  claim is_layout_for(result, key, code, shapes)

  site = code.sites[key.site]
  var names = List<Text>()
  for at, written in site.names {
    invariant names_for(key, site, shapes, at) is some(earlier) and earlier == names

    if written is some(name) {
      names.push(name)
    } else {
      shape = if site.record_count == 1 { key.records } else { shapes.sequences[key.records][at] }
      names.extend(shapes.all[shape])
    }
  }

  Layout { positional_count: key.positional_count, names }
}

fn plan_call(
  code: Code,
  steps: Steps,
  key: Key,
  layout: Layout,
  edit constants: Constants,
  edit shapes: Shapes,
) -> Form fails Problem {
  proved require is_layout_for(layout, key, code, shapes)
  claim succeeds == is_valid_call(code, key, layout)
  claim if fails Problem(problem) { is_first_problem(problem, code, key, layout) }
  claim if succeeds {
    result.is_right_for(key, code, steps.starting_at, constants, shapes)
  }

  claim (old constants).saved().is_prefix_of(constants.saved())
  claim if fails { identical(constants, old constants) }
  claim shapes.extends(old shapes)

  site = code.sites[key.site]
  callee = code.functions[key.target]
  transfer = transfer_for(site, callee, layout, edit shapes)
  proof names_stay(key, site, old shapes, shapes, site.names.size)
  results = plan_results(callee, site.destinations)
  (entry, resume) = (callee.entry, site.address + 1)
  (entry_step, resume_step) = (steps.starting_at[entry], steps.starting_at[resume])
  if shortened(transfer, results, entry_step, resume_step, edit constants) is some(form) {
    proof transfer_passes_arguments(transfer, form, constants, shapes, site, callee, layout)
    return form
  }

  form: Form = :long(Box.of(LongPlan {
    entrance: transfer.in_order(),
    entry,
    results,
    resume,
    entry_step,
    resume_step,
  }))

  proof transfer_passes_arguments(transfer, form, constants, shapes, site, callee, layout)
  form
}

// Returns where each argument is once the site's lists and records have been spread, or nothing if
// they're all in the window. A step only copies a list's items and a record's values there, and
// leaves the rest for the plan to fetch.
fn spread_operands(site: Site, layout: Layout) -> List<Operand> {
  claim are_arguments(result, site, layout)

  if not site.operands.any(operand => operand is :spread(_)) { return site.operands }
  count = layout.positional_count
  positional = expanded(site.positional(), count, site.window) else return []
  named = expanded(site.named(), layout.names.size, site.window + u32(count)) else return []
  positional + named
}

// Does that for the `count` positional or named arguments, whose part of the window is from `first`
// on. Returns none if a step couldn't spread them.
fn expanded(operands: [Operand], count: Size, first: Register) -> List<Operand>? {
  claim (result is not none) == is_short(operands, count)
  claim if result is some(all) {
    all.size == count and every index, operand in all {
      origin_of(operand) == origin_among(operands, count, first, index)
    }
  }

  if not operands.any(operand => operand is :spread(_)) {
    return if count == operands.size { operands.list() } else { none }
  }

  (at, _) = try only_spread(operands)
  item_count = count - operands.size + 1
  if item_count > gather_size { return none }

  items = List.filled_by(item_count, index => Operand.register(first + u32(at + index)))
  operands[..at].list() + items + operands[at + 1..].list()
}

fn shortened(
  transfer: Transfer,
  results: Shuffle<Cell>,
  entry: StepId,
  resume: StepId,
  edit constants: Constants,
) -> Form? {
  proved require transfer.is_sound()
  claim (old constants).saved().is_prefix_of(constants.saved())
  claim if result is some(form) {
    form is :short(plan, _)
      and plan.entry == entry
      and entry != no_step
      and plan.stack_needed == transfer.stack_needed
      and plan.parameters.to == transfer.frame_offset
      and frame_offset_of(plan.link) == transfer.frame_offset
      and resume_of(plan.link) == resume
      and transfer.frame_offset < discard
  }

  claim if result is some(:short(plan, _)) { link_makes(plan.link, results) }
  claim if result is some(form) {
    every register: Int { transfer.accepts(register, form.origin(constants, register)) }
  }

  if entry == no_step or resume >= 1 << 31 or not results.fills.is_empty() { return none }

  var destinations = [discard; max_short_results]
  for done, move in results.moves {
    invariant every at in 0..done {
      results.moves[at].to == discard
        or (destinations.get(results.moves[at].from) is some(to) and to == results.moves[at].to)
    }

    invariant every position, to in destinations {
      to == discard or any each in results.moves { each.to == to and each.from == position }
    }

    if destinations.get(move.from) != discard { return none }
    destinations[move.from] = u8(move.to)
  }

  var staged = List<Cell>()
  parameters = try gather_for(transfer.frame_offset, transfer.parameters, edit staged)
  items: Gather? = if transfer.items.first() is some((first, _)) {
    try gather_for(first, transfer.items, edit staged)
  } else {
    none
  }

  plan = ShortPlan {
    link: short_link(parameters.to, destinations, resume),
    entry,
    first_constant: constants.add(staged),
    stack_needed: u16(transfer.stack_needed),
    parameters,
  }

  :short(plan, items)
}

// `left_over` has the indexes of the names that it collects, in a call that has been bound.
pub fn named_rest_cell(layout: Layout, left_over: [Size], edit shapes: Shapes) -> Cell {
  claim shapes.extends(old shapes)
  claim is_named_rest_for(result, left_over.map(index => layout.names[index]), shapes)

  names = left_over.map(index => layout.names[index])
  Cell.of_named_rest(shapes.add(names) catch _ { panic("the binder refuses a repeated name") })
}

fn transfer_for(site: Site, callee: Function, layout: Layout, edit shapes: Shapes) -> Transfer
    fails Problem {
  claim succeeds == fits(callee.signature, layout)
  claim if fails Problem(problem) { is_first_mismatch(problem, callee, layout) }
  claim if succeeds { result.is_sound() }
  claim if succeeds {
    result.is_for(shapes, site, callee, layout.positional_count, layout.names)
  }

  claim shapes.extends(old shapes)

  (signature, window, positional_count) = (callee.signature, site.window, layout.positional_count)
  operands = spread_operands(site, layout)
  sources = bind(signature, layout) catch mismatch { fail Problem.mismatch(callee.name, mismatch) }

  left_over = collected(signature, layout.names)
  placement = place_frame(callee, layout, left_over.size, window)
  frame_offset = u32(placement.frame_offset)

  // Every argument lies below the end of the parameters, so the register there is free until the
  // fills, when a rest parameter or a named rest takes it.
  spare = frame_offset + u32(sources.size)
  var transfer = Transfer { window, frame_offset, spare, stack_needed: placement.stack_needed }
  for slot, source in sources {
    invariant transfer.parameters.size == slot
    invariant every at, move in transfer.parameters {
      move.0 == frame_offset + at
        and move.1 is not :spread(_)
        and match followed(callee, positional_count, layout.names, at) {
          some(other) if other < at => move.1 == transfer.parameters[other].1
          some(_) => move.1 == :constant(placement.rest_cell(layout))
          none => origin_of(move.1) == parameter(site, callee, positional_count, layout.names, at)
        }
    }

    operand: Operand = match source {
      :positional(index) => operand_at(index, window, operands)
      :named(index) => operand_at(layout.positional_count + index, window, operands)
      :default => match callee.defaults[slot] else panic("the slot has a default") {
        :constant(cell) => :constant(cell)
        :slot(earlier) => transfer.parameters[earlier].1
        :rest => :constant(placement.rest_cell(layout))
      }
    }

    transfer.parameters.push((frame_offset + u32(slot), operand))
  }

  first_value = u32(named_rest_start(left_over.size, frame_offset))
  transfer.items = rest_moves(site, layout, operands, layout.positional_count - placement.rest_size)
    + named_rest_moves(site, layout, operands, left_over, first_value)
  if signature.has_rest {
    cell = placement.rest_cell(layout)
    transfer.parameters.push((frame_offset + u32(rest_register(signature)), :constant(cell)))
  }

  if signature.has_named_rest {
    cell = named_rest_cell(layout, left_over, edit shapes)
    transfer.parameters.push((frame_offset + u32(named_rest_register(signature)), :constant(cell)))
  }

  transfer
}

// Brings the positional arguments from `first` on to their own places in the window.
fn rest_moves(
  site: Site,
  layout: Layout,
  operands: [Operand],
  first: Size,
) -> List<(Register, Operand)> {
  spec count = layout.positional_count

  proved require are_arguments(operands, site, layout)
  claim result.all_distinct(move => move.0)
  claim every move in result {
    site.window + first <= move.0 < site.window + count
      and origin_of(move.1) == argument(site, count, layout.names.size, move.0 - site.window)
  }

  claim every index in first..count {
    places(result, site.window + index, argument(site, count, layout.names.size, index))
  }

  var moves = List<(Register, Operand)>()
  for index in first..min(layout.positional_count, operands.size) {
    invariant every move in moves {
      site.window + first <= move.0 < site.window + min(index, count)
        and origin_of(move.1) == argument(site, count, layout.names.size, move.0 - site.window)
    }

    place = site.window + u32(index)
    if operands[index] != :register(place) { moves.push((place, operands[index])) }
  }

  moves
}

// Brings the named arguments that are left over together, in the registers from `first` on.
fn named_rest_moves(
  site: Site,
  layout: Layout,
  operands: [Operand],
  left_over: [Size],
  first: Register,
) -> List<(Register, Operand)> {
  spec count = layout.positional_count

  proved require are_arguments(operands, site, layout)
  claim result.all_distinct(move => move.0)
  claim every move in result {
    first <= move.0 < first + left_over.size
      and origin_of(move.1)
        == argument(site, count, layout.names.size, count + left_over[move.0 - first])
  }

  claim every at, index in left_over {
    places(result, first + at, argument(site, count, layout.names.size, count + index))
  }

  var moves = List<(Register, Operand)>()
  for at, index in left_over {
    invariant every move in moves {
      first <= move.0 < first + at
        and origin_of(move.1)
          == argument(site, count, layout.names.size, count + left_over[move.0 - first])
    }

    invariant every done in 0..at {
      argument(site, count, layout.names.size, count + left_over[done]) == :register(first + done)
        or any move in moves { move.0 == first + done }
    }

    place = first + u32(at)
    operand = operand_at(layout.positional_count + index, site.window, operands)
    if operand != :register(place) { moves.push((place, operand)) }
  }

  moves
}

// With no `operands`, every argument is in the window.
fn operand_at(index: Size, window: Register, operands: [Operand]) -> Operand {
  if operands.is_empty() { :register(window + u32(index)) } else { operands[index] }
}

// Only the moves within the window can get in each other's way. The copies go after them, and may
// overwrite what they've read. A copy is from one of the caller's variables, or if a register in
// the window is wanted more than once, from where its first move put it.
fn Transfer.in_order(self) -> Entrance {
  proved require @is_sound()
  claim result.frame_offset == @frame_offset and result.stack_needed == @stack_needed
  claim every register: Int { @accepts(register, shuffled(result.shuffle, register)) }

  var within = List<Move>(), copies = List<Move>(), fills = List<Fill<Cell>>()
  var moved_to = Map<Register, Register>()
  spec wanted = @moves()
  for done, (to, operand) in @parameters + @items {
    invariant every move in within {
      move.from >= @window and wanted.has((move.to, :register(move.from)))
    }

    invariant every from, to in moved_to { within.has(Move { to, from }) }
    invariant every move in copies {
      if move.from < @window {
        wanted.has((move.to, :register(move.from)))
      } else {
        any first in within {
          first.to == move.from and wanted.has((move.to, :register(first.from)))
        }
      }
    }

    invariant every move in within {
      any at in 0..done { wanted[at].0 == move.to }
    }

    invariant every move in copies {
      any at in 0..done { wanted[at].0 == move.to }
    }

    invariant every move in copies {
      every first in within { move.to != first.to }
    }

    invariant every fill in fills { wanted.has((fill.to, :constant(fill.value))) }
    invariant every at in 0..done {
      match wanted[at].1 {
        :register(from) if from < @window => copies.has(Move { to: wanted[at].0, from })
        :register(from) => moved_to.get(from) is some(place)
          and (place == wanted[at].0 or copies.has(Move { to: wanted[at].0, from: place }))
        :constant(value) => fills.has(Fill { to: wanted[at].0, value })
        :spread(_) => false
      }
    }

    match operand {
      :register(from) if from < @window => copies.push(Move { to, from })
      :register(from) if moved_to.get(from) is some(place) => copies.push(Move { to, from: place })
      :register(from) => {
        within.push(Move { to, from })
        moved_to[from] = to
      }
      :constant(value) => fills.push(Fill { to, value })
      :spread(_) => panic("a list is spread before the plan is replayed")
    }
  }

  ordered = in_safe_order(within, @spare)
  spec first = ordered
  spec second = copies
  shuffle = Shuffle { moves: ordered + copies, fills }
  prove every register: Int { @accepts(register, shuffled(shuffle, register)) } by {
    moves_in_turn(first, second, register)
    moves_apart(second, 0, 0, register)

    prove every move in first { move.to >= @window }
  }

  Entrance { shuffle, frame_offset: @frame_offset, stack_needed: @stack_needed }
}

// No destination overlaps a result, so the moves can run in any order. Results that nobody picks
// cost nothing.
fn plan_results(callee: Function, destinations: [Destination]) -> Shuffle<Cell> fails Problem {
  claim succeeds == every destination in destinations { can_fill(destination, callee) }
  claim if fails Problem(problem) { is_first_missing(problem, callee, destinations) }
  claim if succeeds { fits_results(result, callee, destinations) }

  var shuffle = Shuffle<Cell> {}
  for destination in destinations {
    to = destination.to
    if find_result(callee.results, destination.pick) is some(position) {
      shuffle.moves.push(Move { to, from: u32(position) })
    } else {
      value = destination.default else fail Problem.missing_result(callee.name, destination.pick)
      shuffle.fills.push(Fill { to, value })
    }
  }

  shuffle
}

fn find_result(results: [Text], pick: Pick) -> Int? {
  match pick {
    :at(position) => if position < results.size { position } else { none }
    :named(name) => results.find(name)
  }
}
