// Works out the moves that a call needs, and remembers them.
import ./binding { Layout, bind }
import ./cells { Cell }
import ./code { Address, Code, Destination, Function, Operand, SiteId }
import ./faults { Problem }
import ./shuffle { Fill, Move, Register, Shuffle, in_safe_order }
import ./syntax { Pick }
import ./values { FunctionId, PlanId }

// All that a plan depends on. A site's names never change, so the count completes the layout.
pub data Key { site: SiteId, target: FunctionId, positional_count: Size }

pub data Plan {
  key: Key,
  entrance: Entrance,
  entry: Address,
  // Its sources are offsets from the callee's first result.
  results: Shuffle<Cell>,
  resume: Address,
}

// How to get from a call's arguments to the callee's frame. All offsets are from the caller's base.
pub data Entrance { shuffle: Shuffle<Cell>, frame_offset: Register, stack_needed: Size }

// A plan is never dropped, since a frame that's still running may need it to return. `latest` has
// the one that each site used last, which usually saves a look in `ids`.
pub type Plans { pub readonly all: List<Plan>, ids: Map<Key, PlanId>, latest: List<PlanId> }
  claim every key, id in @ids { id < @all.size and @all[id].key == key }
  // No binding is saved twice.
  claim every id, plan in @all { @ids.get(plan.key) is some(found) and found == id }

pub fn Plans.new(site_count: Size) -> Plans {
  Plans { all: [], ids: Map(), latest: List.filled(site_count, 0) }
}

pub inline fn Plans.find(edit self, key: Key) -> PlanId? {
  claim if result is some(id) { id < @all.size and @all[id].key == key }
  claim if result is none {
    every plan in @all { plan.key != key }
  }

  claim identical(@all, old @all)

  latest = @latest[key.site]
  if @all.get(latest) is some(plan) and plan.key == key { return latest }

  id = try @ids.get(key)
  @latest[key.site] = id
  id
}

// Makes and saves the plan for a key, unless it has one.
pub fn Plans.add(edit self, code: Code, key: Key) fails Problem {
  claim if succeeds {
    any plan in @all { plan.key == key }
  }

  claim @all.size >= old @all.size and every id, plan in old @all { identical(@all[id], plan) }

  if @ids.has(key) { return }
  plan = plan_call(code, key)
  @ids[key] = u32(@all.size)
  @all.push(plan)
}

fn plan_call(code: Code, key: Key) -> Plan fails Problem {
  claim if succeeds { result.key == key }

  site = code.sites[key.site]
  callee = code.functions[key.target]
  layout = Layout { positional_count: key.positional_count, names: site.names }
  is_spreading = site.operands.any(operand => operand is :spread(_))
  entrance =
    plan_entrance(callee, layout, site.window, if is_spreading { [] } else { site.operands[..] })
  results = plan_results(callee, site.destinations)
  Plan { key, entrance, entry: callee.entry, results, resume: site.address + 1 }
}

// With no `operands`, every argument is in the window. The callee's frame usually starts there too,
// so an argument that was computed in its parameter's position needs no move.
pub fn plan_entrance(
  callee: Function,
  layout: Layout,
  window: Register,
  operands: [Operand] = [],
) -> Entrance fails Problem {
  signature = callee.signature
  sources = bind(signature, layout) catch mismatch { fail Problem.mismatch(callee.name, mismatch) }

  // A rest parameter's items stay in the window. The frame then starts above all of the arguments,
  // and a register for its link.
  rest_size = max(layout.positional_count - signature.positional_limit, 0)
  frame_offset = if rest_size == 0 {
    window
  } else {
    window + u32(layout.positional_count + layout.names.size + 1)
  }

  // Each register that the callee will read, and where its value is now.
  var wanted = List<(Register, Operand)>()
  for slot, source in sources {
    operand: Operand = match source {
      :positional(index) => operand_at(index, window, operands)
      :named(index) => operand_at(layout.positional_count + index, window, operands)
      :default => :constant(callee.defaults[slot] else panic("the slot has a default"))
    }

    wanted.push((frame_offset + u32(slot), operand))
  }

  // Every argument lies below the end of the parameters, so the register there is free until the
  // fills, when a rest parameter takes it.
  spare = frame_offset + u32(sources.size)
  if signature.has_rest {
    // Items that are variables or constants have to be brought into the window.
    first_item = layout.positional_count - rest_size
    for index in first_item..min(layout.positional_count, operands.size) {
      wanted.push((window + u32(index), operands[index]))
    }

    distance = if rest_size == 0 { 0 } else { frame_offset - window - u32(first_item) }
    wanted.push((spare, :constant(Cell.of_rest(distance, rest_size))))
  }

  Entrance {
    shuffle: shuffle_for(wanted, window, spare),
    frame_offset,
    stack_needed: max(frame_offset + callee.frame_size, Int(spare) + 1),
  }
}

fn operand_at(index: Size, window: Register, operands: [Operand]) -> Operand {
  if operands.is_empty() { :register(window + u32(index)) } else { operands[index] }
}

// Only the moves within the window can get in each other's way. Those from the caller's variables
// go after them, and may overwrite what they've read.
fn shuffle_for(wanted: [(Register, Operand)], window: Register, spare: Register) -> Shuffle<Cell> {
  var within = List<Move>(), from_variables = List<Move>(), fills = List<Fill<Cell>>()
  for (to, operand) in wanted {
    match operand {
      :register(from) if from >= window => within.push(Move { to, from })
      :register(from) => from_variables.push(Move { to, from })
      :constant(value) => fills.push(Fill { to, value })
      :spread(_) => panic("a list is spread before the plan is replayed")
    }
  }

  Shuffle { moves: in_safe_order(within, spare) + from_variables, fills }
}

// No destination overlaps a result, so the moves can run in any order. Results that nobody picks
// cost nothing.
fn plan_results(callee: Function, destinations: [Destination]) -> Shuffle<Cell> fails Problem {
  var shuffle = Shuffle<Cell> {}
  for destination in destinations {
    to = destination.to
    if find_result(callee.results, destination.pick) is some(position) {
      shuffle.moves.push(Move { to, from: u32(position) })
    } else {
      value = destination.default else fail Problem.missing_result(callee.name, destination.pick)
      shuffle.fills.push(Fill { to, value })
    }
  }

  shuffle
}

fn find_result(results: [Text], pick: Pick) -> Int? {
  match pick {
    :at(position) => if position < results.size { position } else { none }
    :named(name) => results.find(name)
  }
}
