// A plan that's small enough to replay without a loop. It always makes the same number of moves,
// and those that it has no use for copy a register to itself.
import ./cells { Cell, zero_cell }
import ./code { Operand }
import ./formulas { Near }
import ./shuffle { Register }

pub type StepId = u32

pub const gather_size = 8

// A plan's constants are put in the registers from here on, so that it can fetch them like any
// other value. When a call is made, nothing above its arguments is in use.
const staging = 248

// Where a result goes if nobody wants it.
pub const discard: Near = 255

// Fills consecutive registers. Every source is read before any is written, so order is no concern.
pub data Gather { to: Near, sources: [Near; gather_size] }

pub inline fn fetch<count>(sources: [Near; count], frame: [Cell]) -> [Cell; count] {
  var values = [zero_cell; count]
  for at in 0..count { values[at] = frame[sources[at]] }
  values
}

pub inline fn Gather.replay(self, edit frame: [Cell]) {
  values = fetch(@sources, frame)
  for at in 0..gather_size { frame[Int(@to) + at] = values[at] }
}

// The callee's frame starts at `parameters.to`. `stack_needed` is from the caller's base.
pub data ShortPlan {
  link: Cell,
  entry: StepId,
  first_constant: u32,
  stack_needed: u16,
  parameters: Gather,
}

// `view` starts at the caller's link. `items` brings a rest parameter's items together.
pub inline fn ShortPlan.replay(self, items: Gather?, constants: Constants, edit view: [Cell]) {
  claim never allocates

  constants.stage(@first_constant, edit view[1..])
  if items is some(gather) { gather.replay(edit view[1..]) }
  @parameters.replay(edit view[1..])
  view[@parameters.to] = @link
}

// The constants of all short plans. It ends with spare cells, since every plan copies the same
// number.
pub type Constants { cells: List<Cell> = List.filled(gather_size, zero_cell) }

pub fn Constants.new() -> Constants { Constants {} }

inline fn Constants.stage(self, first: u32, edit frame: [Cell]) {
  frame[staging..][..gather_size].copy_from(@cells[first..][..gather_size])
}

pub fn Constants.add(edit self, cells: [Cell]) -> u32 {
  if cells.is_empty() { return 0 }
  first = @cells.size - gather_size
  @cells.truncate(first)
  @cells.extend(cells)
  @cells.grow_by(gather_size, zero_cell)
  u32(first)
}

// Returns none unless every move is to one of the registers from `to` on that a gather fills. A
// constant is added to `staged`.
pub fn gather_for(to: Register, wanted: [(Register, Operand)], edit staged: List<Cell>) -> Gather? {
  if to > staging - gather_size { return none }

  var gather = Gather { to: u8(to), sources: [0; gather_size] }
  for at, edit source in gather.sources { source = u8(to + u32(at)) }
  for (register, operand) in wanted {
    if not (to <= register < to + gather_size) { return none }
    gather.sources[register - to] = match operand {
      :register(from) => if from < staging { u8(from) } else { return none }
      :constant(cell) => {
        staged.push_unique(cell)
        try u8.of(staging + (try staged.find(cell)))
      }
      :spread(_) => panic("a list is spread before the plan is replayed")
    }
  }

  gather
}
