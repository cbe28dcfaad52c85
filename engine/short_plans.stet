// A plan that's small enough to replay without a loop. It always makes the same number of moves,
// and those that it has no use for copy a register to itself.
import ./cells { Cell, zero_cell }
import ./code { Operand }
import ./origins { Origin, origin_of }
import ./shuffle { Register }
import ./views { Near, gather_size, staging }

pub type StepId = u32

// Fills consecutive registers. Every source is read before any is written, so order is no concern.
pub data Gather { to: Near, sources: [Near; gather_size] }

pub inline fn fetch<count>(sources: [Near; count], frame: [Cell]) -> [Cell; count] {
  claim every at in 0..count { frame.get(sources[at]) == result[at] }

  var values = [zero_cell; count]
  for at in 0..count { values[at] = frame[sources[at]] }
  values
}

pub spec fn Gather.source_of(self, register: Int) -> Int {
  if @to <= register < @to + gather_size { @sources[register - @to] } else { register }
}

pub inline fn Gather.replay(self, edit frame: [Cell]) {
  claim every register, cell in frame { (old frame).get(@source_of(register)) == cell }

  values = fetch(@sources, frame)
  for at in 0..gather_size { frame[Int(@to) + at] = values[at] }
}

// The callee's frame starts at `parameters.to`. `stack_needed` is from the caller's base.
pub data ShortPlan {
  link: Cell,
  entry: StepId,
  first_constant: u32,
  stack_needed: u16,
  parameters: Gather,
}

// `view` starts at the caller's link. `items` brings a rest parameter's items and a named rest's
// values together. It goes second, since it may overwrite an argument that a parameter takes.
pub inline fn ShortPlan.replay(self, items: Gather?, constants: Constants, edit view: [Cell]) {
  claim never allocates
  claim every at, cell in view { @origin(items, constants, at - 1).gives(cell, old view, 1) }

  constants.stage(@first_constant, edit view[1..])
  @parameters.replay(edit view[1..])
  if items is some(gather) { gather.replay(edit view[1..]) }
  view[@parameters.to] = @link
}

pub spec fn ShortPlan.origin(self, items: Gather?, constants: Constants, register: Int) -> Origin {
  if register == @parameters.to - 1 { return :constant(@link) }
  gathered = if items is some(gather) { gather.source_of(register) } else { register }
  once_staged(@parameters.source_of(gathered), constants.saved(), @first_constant)
}

// What a register holds once the constants from `first` on have been staged.
pub spec fn once_staged(register: Int, constants: [Cell], first: Int) -> Origin {
  if not (staging <= register < staging + gather_size) { return :register(register) }
  if constants.get(first + register - staging) is some(cell) { :constant(cell) } else { :scratch }
}

// The constants of all short plans. It ends with spare cells, since every plan copies the same
// number.
pub type Constants { cells: List<Cell> = List.filled(gather_size, zero_cell) }
  claim @cells.size >= gather_size

pub spec fn Constants.saved(self) -> [Cell] { @cells[..max(@cells.size - gather_size, 0)] }

pub fn Constants.new() -> Constants { Constants {} }

inline fn Constants.stage(self, first: u32, edit frame: [Cell]) {
  claim every register, cell in frame {
    once_staged(register, @saved(), first).gives(cell, old frame, 0)
  }

  frame[staging..][..gather_size].copy_from(@cells[first..][..gather_size])
}

pub fn Constants.add(edit self, cells: [Cell]) -> u32 {
  claim @saved() == (old self).saved() + cells
  claim cells.is_empty() or result == (old self).saved().size

  if cells.is_empty() { return 0 }
  first = @cells.size - gather_size
  @cells.truncate(first)
  @cells.extend(cells)
  @cells.grow_by(gather_size, zero_cell)
  u32(first)
}

// Returns none unless every move is to one of the registers from `to` on that a gather fills. A
// constant is added to `staged`.
pub fn gather_for(to: Register, wanted: [(Register, Operand)], edit staged: List<Cell>) -> Gather? {
  claim (old staged).is_prefix_of(staged)
  claim if result is some(gather) { gather.to == to and to + gather_size <= staging }

  // It makes each move that's wanted.
  claim if result is some(gather) and wanted.all_distinct(move => move.0) {
    every move in wanted { gather.makes(move.0, move.1, staged) }
  }

  // Its spare moves change nothing.
  claim if result is some(gather) {
    every register in to..to + gather_size {
      gather.source_of(register) == register or any move in wanted { move.0 == register }
    }
  }

  if to > staging - gather_size { return none }

  var gather = Gather { to: u8(to), sources: [0; gather_size] }
  for at, edit source in gather.sources { source = u8(to + u32(at)) }
  for done, (register, operand) in wanted {
    invariant if wanted.all_distinct(move => move.0) {
      every at in 0..done { gather.makes(wanted[at].0, wanted[at].1, staged) }
    }

    if not (to <= register < to + gather_size) { return none }
    gather.sources[register - to] = match operand {
      :register(from) => if from < staging { u8(from) } else { return none }
      :constant(cell) => {
        staged.push_unique(cell)
        try u8.of(staging + (try staged.find(cell)))
      }
      :spread(_) => panic("a list is spread before the plan is replayed")
    }
  }

  gather
}

pub spec fn Gather.makes(self, register: Int, operand: Operand, staged: [Cell]) -> Bool {
  @to <= register < @to + gather_size
    and operand is not :spread(_)
    and once_staged(@source_of(register), staged, 0) == origin_of(operand)
}
