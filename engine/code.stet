// A program once it's compiled. Nothing here changes while it runs.
import ./binding { Signature }
import ./cells { Cell }
import ./heap { CellHeap }
import ./shapes { ShapeId }
import ./shuffle { Register }
import ./syntax { Pick }
import ./values { FunctionId, Kind }

// The instruction to run next, and where its frame starts on the stack.
pub data Position { address: Address, base: Size }

// An index into the instructions.
pub type Address = u32
pub type SiteId = u32

// Where an instruction writes a register, that one comes first.
pub type Instruction =
  | load(Register, constant: u32)
  | move(Register, Register)
  | add(Register, Register, Register)
  | add_small(Register, Register, i32)
  | subtract(Register, Register, Register)
  | multiply(Register, Register, Register)
  | divide(Register, Register, Register)
  | remainder(Register, Register, Register)
  | less(Register, Register, Register)
  | equal(Register, Register, Register)
  | list(Register, first_item: Register, size: u32)
  | size(Register, Register)
  | item(Register, Register, index: Register)
  | record(Register, first_value: Register, ShapeId)
  // The name is an index into `field_names`.
  | field(Register, Register, name: u32)
  | has_field(Register, Register, name: u32)
  // Moves a rest parameter's list or a named rest's record to the heap, if the register still
  // stands for one that's on the stack.
  | keep_rest(Register, Keeping)
  | jump(Address)
  | jump_unless(Register, Address)
  | jump_unless_less(Register, Register, Address)
  | jump_unless_equal(Register, Register, Address)
  | call(SiteId, FunctionId, positional_count: u32)
  | call_value(SiteId, callee: Register, positional_count: u32)
  | call_spreading(SiteId, callee: Register)
  // The host replaces the values with its results.
  | ask_host(FunctionId, first_value: Register, count: u32)
  | give(first_result: Register)

// What a `keep_rest` moves. If other parameters may have the same list, those that do get its copy
// too.
pub type Keeping = list | shared_list(parameter_count: u32) | record

// frames.stet shows what its `frame_size` registers are for.
pub data Function {
  name: Text,
  signature: Signature,
  defaults: List<Default?>,
  results: List<Text>,
  entry: Address,
  frame_size: Size,
}
  // The proofs about plans rely on this.
  where signature.has_rest or not defaults.has(some(:rest))

// What a slot starts with if it's given no argument: a constant, or what an earlier slot or the
// rest parameter does.
pub type Default = constant(Cell) | slot(Size) | rest

// A place in the code that makes a call. It has a register for each argument from `window` on, with
// the positional ones first, and the register below those is kept for the link.
pub data Site {
  address: Address,
  window: Register,
  // A spread list counts as one here.
  positional_count: Size,
  // A spread record has a none here.
  names: List<Text?>,
  record_count: Size,
  // In the window's order.
  operands: List<Operand>,
  // What each spread has to be, in written order.
  spreads: List<(Register, Kind)>,
  destinations: List<Destination>,
}
  // The proofs about plans rely on these.
  where window >= 1 and operands.size == positional_count + names.size,
    are_in_place(operands, window),
    every at, name in names {
      (name is none) == (operands[positional_count + at] is :spread(_))
    },
    record_count == operands[positional_count..].count(operand => operand is :spread(_)),
    every destination in destinations { destination.to < window - 1 },
    destinations.size < 2 or Set.of(destinations.map(each => each.to)).size == destinations.size

// Each operand is below the link, or if nothing is spread, it may be in its own part of the window.
fn are_in_place(operands: [Operand], window: Register) -> Bool {
  spreads = operands.any(operand => operand is :spread(_))
  every at, operand in operands {
    match operand {
      :register(from) => Int(from) + 1 < window or (not spreads and from == window + at)
      :spread(list) => Int(list) + 1 < window
      :constant(_) => true
    }
  }
}

pub inline fn Site.positional(self) -> [Operand] { @operands[..@positional_count] }
pub inline fn Site.named(self) -> [Operand] { @operands[@positional_count..] }

// If exactly one of the operands is a spread, returns its position among them, and its register.
pub fn only_spread(operands: [Operand]) -> (Size, Register)? {
  claim (result is not none) == (operands.count(operand => operand is :spread(_)) == 1)
  claim if result is some((position, from)) {
    operands.get(position) == :spread(from)
      and every at, operand in operands { at == position or operand is not :spread(_) }
  }

  if operands.count(operand => operand is :spread(_)) != 1 { return none }
  for at, operand in operands {
    if operand is :spread(from) { return (at, from) }
  }

  none
}

// Where an argument is when its call is made. A variable or a constant takes no instruction to
// pass, since the plan fetches it. If a site spreads anything, all its operands are below the link,
// and they're copied to the window before the plan is replayed. A spread is of a list among the
// positional operands, and of a record among the named ones.
pub type Operand = register(Register) | constant(Cell) | spread(Register)

// All that a plan depends on. A site's own names never change, so the last two complete the layout.
pub data Key {
  site: SiteId,
  target: FunctionId,
  positional_count: Size,
  // If the site spreads one record, this is its shape. With more, it's the id of a sequence that
  // has a shape for each named operand, which is 0 unless that's a record.
  records: u32 = 0,
}

// The register is below the site's link, so it's never part of the callee's frame.
pub data Destination { to: Register, pick: Pick, default: Cell? = none }

// The registers that hold something as an instruction starts. The variables that are in scope have
// a frame's first registers. The values that unfinished expressions are waiting to use are a chain,
// which instructions share.
pub data Held { variable_count: u32, last_waiting: WaitingId? }
pub data Waiting { register: Register, earlier: WaitingId? }

// An index into the code's `waiting`.
pub type WaitingId = u32

pub data Code {
  instructions: List<Instruction> = [],
  // For each instruction, whether its result is only there for one later instruction to read, so
  // that a step may join the two.
  is_joinable: List<Bool> = [],
  // For each instruction, what a collection has to keep of its frame.
  held: List<Held> = [],
  waiting: List<Waiting> = [],
  constants: List<Cell> = [],
  // What the constants and defaults refer to, and the shapes of the program's records. A machine's
  // heap starts as a copy of it.
  constant_heap: CellHeap = CellHeap.new(),
  field_names: List<Text> = [],
  sites: List<Site> = [],
  functions: List<Function> = [],
  function_ids: Map<Text, FunctionId> = Map(),
}

pub fn Code.function_at(self, address: Address) -> read Function {
  @functions[@functions.partition_point(function => function.entry <= address) - 1]
}
